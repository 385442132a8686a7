// The addresses whose answer changes from one table to another.

part of prefixes

// The addresses from `first` to `last`, including both, whose answer changes from `before` to
// `after`. An answer of none means uncovered. The answers are borrowed from the two tables, since a
// broad entry's value may be in a run for each of the entries under it.
pub data Run<V: Owned + Copy> { first: Address, last: Address, before: read V?, after: read V? }

pub fn Run.contains(self, address: Address) -> Bool {
  address.width == @first.width and @first.number <= address.number <= @last.number
}

// Returns the addresses that `target` answers differently, as the longest runs, lowest first.
pub fn Table.changes_to<V: Owned + Copy + Equal>(self, target: Table<V>) -> List<Run<V>>
    fails WrongWidth {
  @changes_in(Prefix.everything(@width), target)
}

// The same as `changes_to`, but only inside one prefix.
pub fn Table.changes_in<V: Owned + Copy + Equal>(
  self,
  within: Prefix,
  target: Table<V>,
) -> List<Run<V>> fails WrongWidth {
  check_width(@width, within.width)
  check_width(@width, target.width)

  var runs = List<Run<V>>(), first = within.block.first
  loop {
    (before, limit) = @trie.stretch(first, within.block.last, none)
    (after, last) = target.trie.stretch(first, limit, none)
    if before != after {
      add_run(edit runs, Run {
        first: Address { width: @width, number: first },
        last: Address { width: @width, number: last },
        before,
        after,
      })
    }

    if last == within.block.last { return runs }
    first = last.wrapping_add(U128 { low: 1 })
  }
}

fn add_run<V: Owned + Copy + Equal>(edit runs: List<Run<V>>, take run: Run<V>) {
  if runs.last() is some(previous) and previous.is_continued_by(run) {
    runs[runs.size - 1].last = run.last
  } else {
    runs.push(run)
  }
}

// Whether the two touch and have the same answers, so that they should be one run.
fn Run.is_continued_by<V: Owned + Copy + Equal>(self, next: Run<V>) -> Bool {
  @last.number.checked_add(U128 { low: 1 }) == next.first.number
    and @before == next.before
    and @after == next.after
}
