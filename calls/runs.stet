// The addresses whose answer changes from one table to another.

part of prefixes

// The addresses from `first` to `last`, including both, whose answer changes from `before` to
// `after`. An answer of none means uncovered. The answers are borrowed from the two tables, since a
// broad entry's value may be in a run for each of the entries under it.
pub data Run<V: Owned + Copy> { first: Address, last: Address, before: read V?, after: read V? }

pub fn Run.contains(self, address: Address) -> Bool {
  address.width == @first.width and @first.number <= address.number <= @last.number
}

// Returns the addresses that `target` answers differently, as the longest runs, lowest first.
pub fn Table.changes_to<V: Owned + Copy + Equal>(self, target: Table<V>) -> List<Run<V>>
    fails WrongWidth {
  claim fails == (target.width != @width)
  claim if succeeds {
    are_in_order(result) and @has_changes(Prefix.everything(@width), target, result)
  }

  @changes_in(Prefix.everything(@width), target)
}

// The same as `changes_to`, but only inside one prefix.
pub fn Table.changes_in<V: Owned + Copy + Equal>(
  self,
  within: Prefix,
  target: Table<V>,
) -> List<Run<V>> fails WrongWidth {
  claim fails == (within.width != @width or target.width != @width)
  claim if succeeds {
    are_in_order(result) and @has_changes(within, target, result)
  }

  check_width(@width, within.width)
  check_width(@width, target.width)

  var runs = List<Run<V>>()
  add_changes(edit runs, @width, @stretch(within), target.stretch(within))
  proof @reports_are_changes(within, target, runs)
  runs
}

// For claims: whether the runs hold exactly the prefix's addresses whose answer changes, each with
// its true answers.
pub spec fn Table.has_changes<V: Owned + Copy + Equal>(
  self,
  within: Prefix,
  target: Table<V>,
  runs: [Run<V>],
) -> Bool {
  (every run in runs {
    run.first.width == @width and run.last.width == @width and every address: Address {
      if run.contains(address) {
        identical(run.before, @answer(address)) and identical(run.after, target.answer(address))
      }
    }
  })
    and every address: Address {
      (any run in runs { run.contains(address) })
        == (within.contains(address) and @answer(address) != target.answer(address))
    }
}

// For claims: whether no run is empty, each ends before the later ones begin, and two that touch
// differ in an answer.
pub spec fn are_in_order<V: Owned + Copy + Equal>(runs: [Run<V>]) -> Bool {
  every i in 0..runs.size {
    runs[i].first.number <= runs[i].last.number and every j in 0..i {
      runs[j].last.number < runs[i].first.number
        and (runs[j].last.number.value() + 1 < runs[i].first.number.value()
          or runs[j].before != runs[i].before
          or runs[j].after != runs[i].after)
    }
  }
}

// Cuts a range until neither table has an edge inside it, and adds the pieces whose answer changes.
fn add_changes<V: Owned + Copy + Equal>(
  edit runs: List<Run<V>>,
  width: Width,
  before: Stretch<V>,
  after: Stretch<V>,
) {
  from before, after
  proved require after.first == before.first, after.last == before.last
  proved require space(width).contains(before.last), are_below(runs, width, before.first.value())
  claim are_below(runs, width, before.last.value() + 1)
  claim every address: U128 {
    every answers: (V?, V?) {
      reports(runs, address, answers)
        == (reports(old runs, address, answers)
          or before.first <= address <= before.last
            and answers.0 != answers.1
            and identical(answers, (before.answer(address), after.answer(address))))
    }
  }

  claim terminates
  decreases before.last.value() - before.first.value()

  if (before.edge() else after.edge()) is some(edge) {
    (lower_before, upper_before) = before.cut(edge)
    (lower_after, upper_after) = after.cut(edge)

    // allow(deep-input): each table has at most 128 levels, and three edges at each.
    add_changes(edit runs, width, lower_before, lower_after)
    add_changes(edit runs, width, upper_before, upper_after)
  } else if before.inherited != after.inherited {
    add_run(edit runs, Run {
      first: Address { width, number: before.first },
      last: Address { width, number: before.last },
      before: before.inherited,
      after: after.inherited,
    })
  }
}

fn add_run<V: Owned + Copy + Equal>(edit runs: List<Run<V>>, take run: Run<V>) {
  spec width = (old run).first.width
  proved require run.last.width == run.first.width, run.first.number <= run.last.number
  proved require are_below(runs, run.first.width, run.first.number.value())
  claim are_below(runs, width, (old run).last.number.value() + 1)
  claim every address: U128 {
    every answers: (V?, V?) {
      reports(runs, address, answers)
        == (reports(old runs, address, answers) or (old run).says(address, answers))
    }
  }

  if runs.last() is some(previous) and previous.is_continued_by(run) {
    runs[runs.size - 1].last = run.last
  } else {
    runs.push(run)
  }
}

// Whether the two touch and have the same answers, so that they should be one run.
fn Run.is_continued_by<V: Owned + Copy + Equal>(self, next: Run<V>) -> Bool {
  @last.number.checked_add(U128 { low: 1 }) == next.first.number
    and @before == next.before
    and @after == next.after
}

// Whether the runs are in order, are of this width, and are all below `end`.
spec fn are_below<V: Owned + Copy + Equal>(runs: [Run<V>], width: Width, end: Int) -> Bool {
  are_in_order(runs) and every run in runs {
    run.first.width == width and run.last.width == width and run.last.number.value() < end
  }
}

// Whether a run gives the address these answers, before and after.
spec fn reports<V: Owned + Copy>(runs: [Run<V>], address: U128, answers: (V?, V?)) -> Bool {
  any run in runs { run.says(address, answers) }
}

spec fn Run.says(self, address: U128, answers: (V?, V?)) -> Bool {
  @first.number <= address <= @last.number
    and identical(@before, answers.0)
    and identical(@after, answers.1)
}

proof fn Table.reports_are_changes<V: Owned + Copy + Equal>(
  self,
  within: Prefix,
  target: Table<V>,
  runs: [Run<V>],
) {
  require within.width == @width, target.width == @width
  require every run in runs { run.first.width == @width and run.last.width == @width }
  require every address: U128 {
    every answers: (V?, V?) {
      reports(runs, address, answers)
        == (within.block.contains(address)
          and answers.0 != answers.1
          and identical(answers, (@trie.answer(address), target.trie.answer(address))))
    }
  }

  claim @has_changes(within, target, runs)

  prove every run in runs {
    every address: Address {
      if run.contains(address) {
        within.contains(address)
          and run.before != run.after
          and identical(run.before, @answer(address))
          and identical(run.after, target.answer(address))
      }
    }
  } by {
    prove reports(runs, address.number, (run.before, run.after))
  }

  prove every address: Address {
    if within.contains(address) and @answer(address) != target.answer(address) {
      any run in runs { run.contains(address) }
    }
  } by {
    prove reports(runs, address.number, (@answer(address), target.answer(address)))
  }
}
