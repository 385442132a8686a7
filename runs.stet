// The addresses whose answer changes from one table to another.

part of prefixes

// The addresses from `first` to `last`, including both, whose answer changes from `before` to
// `after`. An answer of none means uncovered. The answers are borrowed from the two tables, since a
// broad entry's value may be in a run for each of the entries under it.
pub data Run<V: Owned + Copy> { first: Address, last: Address, before: read V?, after: read V? }

pub fn Run.contains(self, address: Address) -> Bool {
  address.width == @first.width and @first.number <= address.number <= @last.number
}

// Returns the addresses that `target` answers differently, as the longest runs, lowest first.
pub fn Table.changes_to<V: Owned + Copy + Equal>(self, target: Table<V>) -> List<Run<V>>
    fails WrongWidth {
  @changes_in(Prefix.everything(@width), target)
}

// The same as `changes_to`, but only inside one prefix.
pub fn Table.changes_in<V: Owned + Copy + Equal>(
  self,
  within: Prefix,
  target: Table<V>,
) -> List<Run<V>> fails WrongWidth {
  check_width(@width, within.width)
  check_width(@width, target.width)

  var runs = List<Run<V>>()
  add_changes(edit runs, @width, @stretch(within), target.stretch(within))
  runs
}

fn Table.stretch(self, within: Prefix) -> Stretch<V> {
  Stretch.of(@trie, within.block.first, within.block.last, none)
}

// Cuts a range until neither table has an edge inside it, and adds the pieces whose answer changes.
fn add_changes<V: Owned + Copy + Equal>(
  edit runs: List<Run<V>>,
  width: Width,
  before: Stretch<V>,
  after: Stretch<V>,
) {
  from before, after

  if (before.edge() else after.edge()) is some(edge) {
    (lower_before, upper_before) = before.cut(edge)
    (lower_after, upper_after) = after.cut(edge)

    // allow(deep-input): each table has at most 128 levels, and three edges at each.
    add_changes(edit runs, width, lower_before, lower_after)
    add_changes(edit runs, width, upper_before, upper_after)
  } else if before.inherited != after.inherited {
    add_run(edit runs, Run {
      first: Address { width, number: before.first },
      last: Address { width, number: before.last },
      before: before.inherited,
      after: after.inherited,
    })
  }
}

fn add_run<V: Owned + Copy + Equal>(edit runs: List<Run<V>>, take run: Run<V>) {
  if runs.last() is some(previous) and previous.is_continued_by(run) {
    runs[runs.size - 1].last = run.last
  } else {
    runs.push(run)
  }
}

// Whether the two touch and have the same answers, so that they should be one run.
fn Run.is_continued_by<V: Owned + Copy + Equal>(self, next: Run<V>) -> Bool {
  @last.number.checked_add(U128 { low: 1 }) == next.first.number
    and @before == next.before
    and @after == next.after
}
