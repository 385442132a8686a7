// Steps that each change one entry of a table, and how to apply and undo them.

part of prefixes

// A change holds the value before, and then the value after.
pub type Step<V: Owned + Copy> = add(Prefix, V) | change(Prefix, V, V) | remove(Prefix, V)

pub fn Step.prefix(self) -> Prefix {
  match self {
    :add(prefix, _) | :change(prefix, _, _) | :remove(prefix, _) => prefix
  }
}

// The value that the prefix has to have before the step, or none for an add.
pub fn Step.before(self) -> read V? {
  match self {
    :add(_, _) => none
    :change(_, value, _) | :remove(_, value) => value
  }
}

// The value that the prefix has after the step, or none for a removal.
pub fn Step.after(self) -> read V? {
  match self {
    :add(_, value) | :change(_, _, value) => value
    :remove(_, _) => none
  }
}

// A step didn't find the entry that it expected. `position` counts from 0.
pub data Misfit { position: Size, prefix: Prefix }

Misfit is Shown {
  fn text(self) -> Text {
    "the step at position {@position} doesn't fit the table at {@prefix}"
  }
}

// Takes all the steps in order, or fails and takes none. Each has to fit the table as the earlier
// ones leave it. It doesn't judge whether their order is safe.
pub fn Table.apply<V: Owned + Copy + Equal>(edit self, steps: [Step<V>]) fails WrongWidth | Misfit {
  claim succeeds == (have_width(steps, old @width) and (old self).is_fitted_by(steps))
  claim fails WrongWidth == not have_width(steps, old @width)
  claim if fails Misfit(misfit) {
    (old self).is_first_misfit(steps, misfit.position)
      and misfit.prefix == steps[misfit.position].prefix()
  }

  claim if fails { identical(self, old self) }
  claim if succeeds {
    @is_result_of(old self, steps) and @size == old @size + growth(steps)
  }

  check_widths(@width, steps)
  if @first_misfit(steps) is some(position) {
    fail Misfit { position, prefix: steps[position].prefix() }
  }

  for position, step in steps {
    invariant @is_result_of(old self, steps[..position])
    invariant @size == old @size + growth(steps[..position])

    if step.after() is some(value) { @insert(step.prefix(), value) } else { @remove(step.prefix()) }
  }
}

// For claims: whether every step is for a prefix of this width.
pub spec fn have_width<V: Owned + Copy>(steps: [Step<V>], width: Width) -> Bool {
  every step in steps { step.prefix().width == width }
}

// For claims: the value that a prefix has once the steps are taken.
pub spec fn Table.stored_after(self, steps: [Step<V>], prefix: Prefix) -> V? {
  last = steps.last() else return @stored(prefix)
  if last.prefix() == prefix {
    last.after()
  } else {
    @stored_after(steps[..steps.size - 1], prefix)
  }
}

// For claims: whether this table has the entries that the steps leave in `start`.
pub spec fn Table.is_result_of(self, start: Table<V>, steps: [Step<V>]) -> Bool {
  @width == start.width and every prefix: Prefix {
    identical(@stored(prefix), start.stored_after(steps, prefix))
  }
}

// For claims: the number of entries that the steps add, less the number that they remove.
pub spec fn growth<V: Owned + Copy>(steps: [Step<V>]) -> Int {
  steps.sum(step => Int(step is :add(_, _)) - Int(step is :remove(_, _)))
}

// For claims: whether each step finds the value that it expects, once the earlier ones are taken.
pub spec fn Table.is_fitted_by<V: Owned + Copy + Equal>(self, steps: [Step<V>]) -> Bool {
  every i in 0..steps.size {
    @stored_after(steps[..i], steps[i].prefix()) == steps[i].before()
  }
}

// For claims: whether the steps fit up to this position, but not including it.
pub spec fn Table.is_first_misfit<V: Owned + Copy + Equal>(
  self,
  steps: [Step<V>],
  position: Int,
) -> Bool {
  0 <= position < steps.size
    and @is_fitted_by(steps[..position])
    and @stored_after(steps[..position], steps[position].prefix()) != steps[position].before()
}

fn check_widths<V: Owned + Copy>(expected: Width, steps: [Step<V>]) fails WrongWidth {
  claim succeeds == have_width(steps, expected)

  for step in steps { check_width(expected, step.prefix().width) }
}

// Tries the steps without editing the table, so that a failure has nothing to put back.
fn Table.first_misfit<V: Owned + Copy + Equal>(self, steps: [Step<V>]) -> Size? {
  proved require have_width(steps, @width)
  claim if result is some(position) {
    @is_first_misfit(steps, position)
  } else {
    @is_fitted_by(steps)
  }

  var latest = Map<Prefix, Size>()
  for position, step in steps {
    invariant @is_fitted_by(steps[..position])
    invariant every prefix: Prefix {
      if latest.get(prefix) is some(earlier) {
        earlier < position
          and identical(@stored_after(steps[..position], prefix), steps[earlier].after())
      } else {
        identical(@stored_after(steps[..position], prefix), @stored(prefix))
      }
    }

    found = if latest.put(step.prefix(), position) is some(earlier) {
      steps[earlier].after()
    } else {
      @trie.get(step.prefix().block)
    }

    if found != step.before() { return position }
  }

  none
}

// Returns the steps that go back through the same tables as `done` went through, in reverse.
pub fn undo_steps<V: Owned + Copy>(done: [Step<V>]) -> List<Step<V>> fails WrongWidth {
  claim succeeds == (done.is_empty() or have_width(done, done[0].prefix().width))
  claim if succeeds { are_opposite(result, done) }

  if done.first() is some(step) { check_widths(step.prefix().width, done) }
  List.filled_by(done.size, index => done[done.size - 1 - index].opposite())
}

fn Step.opposite(self) -> Step<V> {
  match self {
    :add(prefix, value) => :remove(prefix, value)
    :change(prefix, before, after) => :change(prefix, after, before)
    :remove(prefix, value) => :add(prefix, value)
  }
}

// For claims: whether `back` has the same steps as `done`, last first, with their values swapped.
pub spec fn are_opposite<V: Owned + Copy>(back: [Step<V>], done: [Step<V>]) -> Bool {
  back.size == done.size and every i in 0..back.size {
    step = done[done.size - 1 - i]
    back[i].prefix() == step.prefix()
      and identical(back[i].before(), step.after())
      and identical(back[i].after(), step.before())
  }
}

// The opposite steps fit the table that `done` left, and the first `count` of them bring back the
// entries from before the last `count` of `done`.
pub proof fn Table.is_retraced<V: Owned + Copy + Equal>(
  self,
  start: Table<V>,
  done: [Step<V>],
  back: [Step<V>],
) {
  require start.is_fitted_by(done), @is_result_of(start, done), are_opposite(back, done)
  claim @is_fitted_by(back)
  claim every count in 0..=back.size {
    every prefix: Prefix {
      identical(
        @stored_after(back[..count], prefix),
        start.stored_after(done[..done.size - count], prefix),
      )
    }
  }

  prove every count in 0..=back.size {
    every prefix: Prefix {
      identical(
        @stored_after(back[..count], prefix),
        start.stored_after(done[..done.size - count], prefix),
      )
    }
  } by {
    @retraces(start, done, back, count, prefix)
  }
}

proof fn Table.retraces<V: Owned + Copy + Equal>(
  self,
  start: Table<V>,
  done: [Step<V>],
  back: [Step<V>],
  count: Int,
  prefix: Prefix,
) {
  require start.is_fitted_by(done),
    @is_result_of(start, done),
    are_opposite(back, done),
    0 <= count <= back.size
  decreases count
  claim identical(
    @stored_after(back[..count], prefix),
    start.stored_after(done[..done.size - count], prefix),
  )

  if count > 0 { @retraces(start, done, back, count - 1, prefix) }
}
