// Orders the steps from one table to another, so that no address is misrouted on the way.
// plan_order.stet states that order, and proofs/plan/ has a file for each promise.

part of prefixes

// `peak` is the most entries that the table holds at any point, including the start and the end.
pub data Plan<V: Owned + Copy> { steps: List<Step<V>>, peak: Size }

// Returns the steps that turn this table's entries into the target's. Each address goes straight
// from its old answer to its new one, and slots are freed before they're filled.
pub fn Table.plan_to<V: Owned + Copy + Equal>(self, target: Table<V>) -> Plan<V> fails WrongWidth {
  claim fails == (target.width != @width)
  claim if succeeds { are_in_plan_order(result.steps) } by {
    @plan_is_in_order(target, result.steps)
  }

  claim if succeeds { @removes_first(target, result.steps) } by {
    @plan_removes_first(target, result.steps)
  }

  claim if succeeds { @is_safe(target, result.steps) } by { @plan_is_safe(target, result.steps) }
  claim if succeeds {
    @has_differences(target, result.steps) and are_distinct(result.steps)
  } by {
    @plan_has_differences(target, result.steps)
  }

  claim if succeeds {
    have_width(result.steps, @width)
      and @is_fitted_by(result.steps)
      and target.is_result_of(self, result.steps)
  } by {
    @plan_arrives(target, result.steps)
  }

  claim if succeeds { @has_peak(result.steps, result.peak) }
  claim if succeeds {
    adds = result.steps.count(step => step is :add(_, _))
    result.peak <= @size + max(0, adds - first_addition(result.steps))
  } by {
    growth_is_bounded(result.steps)
  }

  check_width(@width, target.width)
  steps = @steps_to(target)
  peak = @peak_during(steps)
  Plan { steps, peak }
}

fn Table.steps_to<V: Owned + Copy + Equal>(self, target: Table<V>) -> List<Step<V>> {
  proved require target.width == @width
  claim @is_plan_to(target, result)

  var first = List<Step<V>>(), late = List<Step<V>>()
  everything = target.stretch(Prefix.everything(@width))
  list_removals(edit first, edit late, @trie, target, everything, none)
  additions = @additions_to(target)

  spec wanted = additions
  proof @removals_are_groups(target)
  (second, third) = interleaved(additions, late)
  proof @parts_make_plan(target, wanted, first, second, third)

  // Appending the two parts one at a time takes more memory.
  first.append(second + third)
  first
}

fn Table.peak_during(self, steps: [Step<V>]) -> Size {
  claim @has_peak(steps, result)

  var size: Int = @size, peak = @size
  for at, step in steps {
    invariant size == @size + growth(steps[..at]) and @has_peak(steps[..at], peak)

    size += Int(step is :add(_, _)) - Int(step is :remove(_, _))
    peak = max(peak, size)
  }

  peak
}

// Returns the adds and changes, in the opposite order to `entries`.
fn Table.additions_to<V: Owned + Copy + Equal>(self, target: Table<V>) -> List<Step<V>> {
  proved require target.width == @width
  claim @has_additions(target, result)

  var steps = List<Step<V>>()
  wanted = target.listed()
  for at, (block, value) in reverse wanted {
    invariant every step in steps {
      @is_difference(target, step)
        and step is not :remove(_, _)
        and every i in 0..at { wanted[i].0.precedes(step.prefix().block) }
    }

    invariant every i in at..wanted.size {
      @is_dealt_with(target, steps, Prefix { width: @width, block: wanted[i].0 })
    }

    prefix = Prefix { width: @width, block }
    if @trie.get(block) is some(before) {
      if before != value { steps.push(:change(prefix, before, value)) }
    } else {
      steps.push(:add(prefix, value))
    }
  }

  steps
}

spec fn are_additions<V: Owned + Copy>(steps: [Step<V>]) -> Bool {
  (every step in steps { step is not :remove(_, _) }) and additions_go_backward(steps)
}

spec fn Table.has_additions<V: Owned + Copy + Equal>(
  self,
  target: Table<V>,
  steps: [Step<V>],
) -> Bool {
  are_additions(steps)
    and (every step in steps { @is_difference(target, step) })
    and every prefix: Prefix {
      target.stored(prefix) is none or @is_dealt_with(target, steps, prefix)
    }
}

// For claims: whether there's a step for each prefix whose entry differs, and for no other.
pub spec fn Table.has_differences<V: Owned + Copy + Equal>(
  self,
  target: Table<V>,
  steps: [Step<V>],
) -> Bool {
  (every step in steps { @is_difference(target, step) })
    and every prefix: Prefix { @is_dealt_with(target, steps, prefix) }
}

spec fn Table.is_difference<V: Owned + Copy + Equal>(
  self,
  target: Table<V>,
  step: Step<V>,
) -> Bool {
  step.before() != step.after()
    and identical(step.before(), @stored(step.prefix()))
    and identical(step.after(), target.stored(step.prefix()))
}

spec fn Table.is_dealt_with<V: Owned + Copy + Equal>(
  self,
  target: Table<V>,
  steps: [Step<V>],
  prefix: Prefix,
) -> Bool {
  @stored(prefix) == target.stored(prefix) or has_step(steps, prefix)
}

spec fn has_step<V: Owned + Copy>(steps: [Step<V>], prefix: Prefix) -> Bool {
  any step in steps { step.prefix() == prefix }
}

// For claims: whether no prefix has two steps.
pub spec fn are_distinct<V: Owned + Copy>(steps: [Step<V>]) -> Bool {
  every i in 0..steps.size {
    every j in 0..i { steps[j].prefix() != steps[i].prefix() }
  }
}

// For claims: whether each address keeps its old answer for some of the steps, and has its new one
// from then on.
pub spec fn Table.is_safe<V: Owned + Copy + Equal>(
  self,
  target: Table<V>,
  steps: [Step<V>],
) -> Bool {
  every count in 0..=steps.size {
    every live: Table<V> {
      every address: Address {
        if live.is_result_of(self, steps[..count]) {
          identical(
            live.answer(address),
            if count <= @turning_point(target, steps, address) {
              @answer(address)
            } else {
              target.answer(address)
            },
          )
        }
      }
    }
  }
}

// For claims: whether the table holds this many entries at some point in the steps, and never more.
pub spec fn Table.has_peak(self, steps: [Step<V>], peak: Int) -> Bool {
  (every count in 0..=steps.size { @size + growth(steps[..count]) <= peak })
    and any count in 0..=steps.size { @size + growth(steps[..count]) == peak }
}
