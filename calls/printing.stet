// Entries, runs, steps and plans as text. Stet doesn't let another package print them by their
// parts, so these write out the form that it would have used.

part of prefixes

pub Entry<V: Owned + Copy + Shown> is Shown {
  fn text(self) -> Text { "Entry \{ prefix: {@prefix}, value: {quoted(@value)} }" }
}

pub Run<V: Owned + Copy + Shown> is Shown {
  fn text(self) -> Text {
    answers = "before: {quoted_answer(@before)}, after: {quoted_answer(@after)}"
    "Run \{ first: {@first}, last: {@last}, {answers} }"
  }
}

pub Step<V: Owned + Copy + Shown> is Shown {
  fn text(self) -> Text {
    match self {
      :add(prefix, value) => "add({prefix}, {quoted(value)})"
      :change(prefix, before, after) => "change({prefix}, {quoted(before)}, {quoted(after)})"
      :remove(prefix, value) => "remove({prefix}, {quoted(value)})"
    }
  }
}

pub Plan<V: Owned + Copy + Shown> is Shown {
  fn text(self) -> Text { "Plan \{ steps: {@steps}, peak: {@peak} }" }
}

// A value as it prints in a list, where a text has quotes and escapes.
fn quoted<V: Owned + Copy + Shown>(value: V) -> Text {
  "{[value]}".trim_prefix("[").trim_suffix("]")
}

fn quoted_answer<V: Owned + Copy + Shown>(answer: read V?) -> Text {
  if answer is some(value) { "some({quoted(value)})" } else { "none" }
}
