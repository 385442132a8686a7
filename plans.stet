// Orders the steps from one table to another, so that no address is misrouted on the way.

part of prefixes

// `peak` is the most entries that the table holds at any point, including the start and the end.
pub data Plan<V: Owned + Copy> { steps: List<Step<V>>, peak: Size }

// Returns the steps that turn this table's entries into the target's. Each address goes straight
// from its old answer to its new one. It begins with removals, until none is left that it can make.
//
// After that, of the prefixes that match an address in either table, the longest has to hide the
// others while they change. So one that stays takes its step before the shorter ones do, and one
// that goes is removed after them.
pub fn Table.plan_to<V: Owned + Copy + Equal>(self, target: Table<V>) -> Plan<V> fails WrongWidth {
  claim fails == (target.width != @width)
  claim if succeeds {
    @has_differences(target, result.steps) and is_in_plan_order(result.steps)
  }

  claim if succeeds {
    have_width(result.steps, @width)
      and @is_fitted_by(result.steps)
      and target.is_result_of(self, result.steps)
  } by {
    @plan_arrives(target, result.steps)
  }

  claim if succeeds { @is_safe(target, result.steps) } by { @plan_is_safe(target, result.steps) }
  claim if succeeds { @has_peak(result.steps, result.peak) }

  check_width(@width, target.width)
  var steps = List<Step<V>>(), late = List<Step<V>>()
  list_removals(
    edit steps,
    edit late,
    @trie,
    target,
    target.stretch(Prefix.everything(@width)),
    none,
  )
  var size = @size - steps.size

  wanted = target.entries()
  for at, entry in reverse wanted {
    invariant is_in_plan_order(steps) and size == @size + growth(steps)
    invariant every step in steps {
      @is_difference(target, step)
        and step is not :remove(_, _)
        and every i in 0..at { wanted[i].prefix.block.precedes(step.prefix().block) }
    }

    invariant every i in at..wanted.size { @is_dealt_with(target, steps, wanted[i].prefix) }

    if @get(entry.prefix) is some(before) {
      if before != entry.value { steps.push(:change(entry.prefix, before, entry.value)) }
    } else {
      steps.push(:add(entry.prefix, entry.value))
      size += 1
    }
  }

  steps.append(late)
  Plan { steps, peak: max(@size, size) }
}

// For claims: whether there's a step for each prefix whose entry differs, and for no other.
pub spec fn Table.has_differences<V: Owned + Copy + Equal>(
  self,
  target: Table<V>,
  steps: [Step<V>],
) -> Bool {
  (every step in steps { @is_difference(target, step) })
    and every prefix: Prefix { @is_dealt_with(target, steps, prefix) }
}

spec fn Table.is_difference<V: Owned + Copy + Equal>(
  self,
  target: Table<V>,
  step: Step<V>,
) -> Bool {
  step.before() != step.after()
    and identical(step.before(), @stored(step.prefix()))
    and identical(step.after(), target.stored(step.prefix()))
}

spec fn Table.is_dealt_with<V: Owned + Copy + Equal>(
  self,
  target: Table<V>,
  steps: [Step<V>],
  prefix: Prefix,
) -> Bool {
  @stored(prefix) == target.stored(prefix) or has_step(steps, prefix)
}

spec fn has_step<V: Owned + Copy>(steps: [Step<V>], prefix: Prefix) -> Bool {
  any step in steps { step.prefix() == prefix }
}

// For claims: whether the adds and changes come first, in the opposite order to `entries`, and then
// the removals, in the same order as `entries`.
pub spec fn is_in_plan_order<V: Owned + Copy>(steps: [Step<V>]) -> Bool {
  every i in 0..steps.size {
    every j in 0..i { steps[j].comes_before(steps[i]) }
  }
}

spec fn Step.comes_before(self, later: Step<V>) -> Bool {
  if later is :remove(_, _) {
    self is not :remove(_, _) or @prefix().block.precedes(later.prefix().block)
  } else {
    self is not :remove(_, _) and later.prefix().block.precedes(@prefix().block)
  }
}

// For claims: whether each address keeps its old answer for some of the steps, and has its new one
// from then on.
pub spec fn Table.is_safe(self, target: Table<V>, steps: [Step<V>]) -> Bool {
  every count in 0..=steps.size {
    every live: Table<V> {
      every address: Address {
        if live.is_result_of(self, steps[..count]) {
          identical(
            live.answer(address),
            if count <= @turning_point(target, steps, address) {
              @answer(address)
            } else {
              target.answer(address)
            },
          )
        }
      }
    }
  }
}

// For claims: whether the table holds this many entries at some point in the steps, and never more.
pub spec fn Table.has_peak(self, steps: [Step<V>], peak: Int) -> Bool {
  (every count in 0..=steps.size { @size + growth(steps[..count]) <= peak })
    and any count in 0..=steps.size { @size + growth(steps[..count]) == peak }
}
