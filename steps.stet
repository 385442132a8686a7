// Steps that each change one entry of a table, and how to apply and undo them.

part of prefixes

// A change holds the value before, and then the value after.
pub type Step<V: Owned + Copy> = add(Prefix, V) | change(Prefix, V, V) | remove(Prefix, V)

pub fn Step.prefix(self) -> Prefix {
  match self {
    :add(prefix, _) | :change(prefix, _, _) | :remove(prefix, _) => prefix
  }
}

// The value that the prefix has to have before the step, or none for an add.
pub fn Step.before(self) -> read V? {
  match self {
    :add(_, _) => none
    :change(_, value, _) | :remove(_, value) => value
  }
}

// The value that the prefix has after the step, or none for a removal.
pub fn Step.after(self) -> read V? {
  match self {
    :add(_, value) | :change(_, _, value) => value
    :remove(_, _) => none
  }
}

// A step didn't find the entry that it expected. `position` counts from 0.
pub data Misfit { position: Size, prefix: Prefix }

Misfit is Shown {
  fn text(self) -> Text {
    "the step at position {@position} doesn't fit the table at {@prefix}"
  }
}

// Takes all the steps in order, or fails and takes none. Each has to fit the table as the earlier
// ones leave it. It doesn't judge whether their order is safe.
pub fn Table.apply<V: Owned + Copy + Equal>(edit self, steps: [Step<V>]) fails WrongWidth | Misfit {
  check_widths(@width, steps)
  if @first_misfit(steps) is some(position) {
    fail Misfit { position, prefix: steps[position].prefix() }
  }

  for step in steps {
    if step.after() is some(value) { @insert(step.prefix(), value) } else { @remove(step.prefix()) }
  }
}

fn check_widths<V: Owned + Copy>(expected: Width, steps: [Step<V>]) fails WrongWidth {
  for step in steps { check_width(expected, step.prefix().width) }
}

// Tries the steps without editing the table, so that a failure has nothing to put back.
fn Table.first_misfit<V: Owned + Copy + Equal>(self, steps: [Step<V>]) -> Size? fails WrongWidth {
  var latest = Map<Prefix, Size>()
  for position, step in steps {
    found = if latest.put(step.prefix(), position) is some(earlier) {
      steps[earlier].after()
    } else {
      @get(step.prefix())
    }

    if found != step.before() { return position }
  }

  none
}

// Returns the steps that go back through the same tables as `done` went through, in reverse.
pub fn undo_steps<V: Owned + Copy>(done: [Step<V>]) -> List<Step<V>> fails WrongWidth {
  if done.first() is some(step) { check_widths(step.prefix().width, done) }
  List.filled_by(done.size, index => done[done.size - 1 - index].opposite())
}

fn Step.opposite(self) -> Step<V> {
  match self {
    :add(prefix, value) => :remove(prefix, value)
    :change(prefix, before, after) => :change(prefix, after, before)
    :remove(prefix, value) => :add(prefix, value)
  }
}
