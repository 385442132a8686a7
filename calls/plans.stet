// Orders the steps from one table to another, so that no address is misrouted on the way.

part of prefixes

// `peak` is the most entries that the table holds at any point, including the start and the end.
pub data Plan<V: Owned + Copy> { steps: List<Step<V>>, peak: Size }

// Returns the steps that turn this table's entries into the target's. Each address goes straight
// from its old answer to its new one. It begins with removals, until none is left that it can make.
//
// After that, of the prefixes that match an address in either table, the longest has to hide the
// others while they change. So one that stays takes its step before the shorter ones do, and one
// that goes is removed after them, or as soon as one that stays around it has taken its step.
pub fn Table.plan_to<V: Owned + Copy + Equal>(self, target: Table<V>) -> Plan<V> fails WrongWidth {
  claim fails == (target.width != @width)
  claim if succeeds {
    @has_differences(target, result.steps)
      and are_distinct(result.steps)
      and has_two_stages(result.steps)
  }

  claim if succeeds {
    have_width(result.steps, @width)
      and @is_fitted_by(result.steps)
      and target.is_result_of(self, result.steps)
  } by {
    @plan_arrives(target, result.steps)
  }

  claim if succeeds { @is_safe(target, result.steps) }
  claim if succeeds { @removes_first(target, result.steps) }
  claim if succeeds { removes_promptly(result.steps) }
  claim if succeeds { @has_peak(result.steps, result.peak) }
  claim if succeeds {
    adds = result.steps.count(step => step is :add(_, _))
    result.peak <= @size + max(0, adds - first_addition(result.steps))
  }

  check_width(@width, target.width)
  var steps = List<Step<V>>(), late = List<Step<V>>()
  list_removals(
    edit steps,
    edit late,
    @trie,
    target,
    target.stretch(Prefix.everything(@width)),
    none,
  )
  additions = @additions_to(target)

  spec early = steps
  spec wanted = additions
  proof @late_removals_are_in_order(target)
  steps.append(interleaved(additions, late))
  proof {
    rest = steps[early.size..]
    @early_removals_are_a_stage(target)
    @rest_is_a_stage(target, wanted, rest)
    prove identical(steps[..early.size], early) and identical(steps[early.size..], rest)
    prove @has_stages(target, steps)
    @stages_make_plan(target, steps)
    @plan_is_safe(target, steps)
    @plan_removes_first(target, steps)
    first_removals_stay_prompt(early, rest)
    growth_is_bounded(steps)
  }

  peak = @peak_during(steps)
  Plan { steps, peak }
}

fn Table.peak_during(self, steps: [Step<V>]) -> Size {
  claim @has_peak(steps, result)

  var size: Int = @size, peak = @size
  for at, step in steps {
    invariant size == @size + growth(steps[..at]) and @has_peak(steps[..at], peak)

    size += Int(step is :add(_, _)) - Int(step is :remove(_, _))
    peak = max(peak, size)
  }

  peak
}

// Returns the adds and changes, in the opposite order to `entries`.
fn Table.additions_to<V: Owned + Copy + Equal>(self, target: Table<V>) -> List<Step<V>> {
  proved require target.width == @width
  claim @has_additions(target, result)

  var steps = List<Step<V>>()
  wanted = target.listed()
  for at, (block, value) in reverse wanted {
    invariant every step in steps {
      @is_difference(target, step)
        and step is not :remove(_, _)
        and every i in 0..at { wanted[i].0.precedes(step.prefix().block) }
    }

    invariant every i in at..wanted.size {
      @is_dealt_with(target, steps, Prefix { width: @width, block: wanted[i].0 })
    }

    prefix = Prefix { width: @width, block }
    if @trie.get(block) is some(before) {
      if before != value { steps.push(:change(prefix, before, value)) }
    } else {
      steps.push(:add(prefix, value))
    }
  }

  steps
}

spec fn Table.has_additions<V: Owned + Copy + Equal>(
  self,
  target: Table<V>,
  steps: [Step<V>],
) -> Bool {
  are_additions(steps)
    and (every step in steps { @is_difference(target, step) })
    and every prefix: Prefix {
      target.stored(prefix) is none or @is_dealt_with(target, steps, prefix)
    }
}

// For claims: whether there's a step for each prefix whose entry differs, and for no other.
pub spec fn Table.has_differences<V: Owned + Copy + Equal>(
  self,
  target: Table<V>,
  steps: [Step<V>],
) -> Bool {
  (every step in steps { @is_difference(target, step) })
    and every prefix: Prefix { @is_dealt_with(target, steps, prefix) }
}

spec fn Table.is_difference<V: Owned + Copy + Equal>(
  self,
  target: Table<V>,
  step: Step<V>,
) -> Bool {
  step.before() != step.after()
    and identical(step.before(), @stored(step.prefix()))
    and identical(step.after(), target.stored(step.prefix()))
}

spec fn Table.is_dealt_with<V: Owned + Copy + Equal>(
  self,
  target: Table<V>,
  steps: [Step<V>],
  prefix: Prefix,
) -> Bool {
  @stored(prefix) == target.stored(prefix) or has_step(steps, prefix)
}

spec fn has_step<V: Owned + Copy>(steps: [Step<V>], prefix: Prefix) -> Bool {
  any step in steps { step.prefix() == prefix }
}

// For claims: whether no prefix has two steps.
pub spec fn are_distinct<V: Owned + Copy>(steps: [Step<V>]) -> Bool {
  every i in 0..steps.size {
    every j in 0..i { steps[j].prefix() != steps[i].prefix() }
  }
}

// For claims: whether the steps are a stage of removals alone, and then a stage with the rest.
pub spec fn has_two_stages<V: Owned + Copy>(steps: [Step<V>]) -> Bool {
  any count in 0..=steps.size { is_split_at(steps, count) }
}

spec fn is_split_at<V: Owned + Copy>(steps: [Step<V>], count: Int) -> Bool {
  0 <= count <= steps.size
    and are_removals(steps[..count])
    and is_in_stage_order(steps[..count])
    and is_in_stage_order(steps[count..])
}

spec fn are_removals<V: Owned + Copy>(steps: [Step<V>]) -> Bool {
  every step in steps { step is :remove(_, _) }
}

spec fn are_additions<V: Owned + Copy>(steps: [Step<V>]) -> Bool {
  (every step in steps { step is not :remove(_, _) }) and additions_go_backward(steps)
}

// Whether the adds and changes among the steps are in the opposite order to `entries`.
spec fn additions_go_backward<V: Owned + Copy>(steps: [Step<V>]) -> Bool {
  every i in 0..steps.size {
    every j in 0..i {
      steps[j] is :remove(_, _) or steps[i] is :remove(_, _) or steps[i].precedes(steps[j])
    }
  }
}

// Whether the steps' prefixes are in the order of `entries`.
spec fn are_in_listed_order<V: Owned + Copy>(steps: [Step<V>]) -> Bool {
  opaque

  every i in 0..steps.size {
    every j in 0..i { steps[j].precedes(steps[i]) }
  }
}

// Whether the adds and changes are in the opposite order to `entries`, and the removals come after
// them in the same order as `entries`, unless they've been freed.
spec fn is_in_stage_order<V: Owned + Copy>(steps: [Step<V>]) -> Bool {
  every i in 0..steps.size {
    every j in 0..i { is_in_turn(steps, j, i) }
  }
}

// A removal may go ahead of the steps for prefixes that are listed before the one that freed it.
spec fn is_in_turn<V: Owned + Copy>(steps: [Step<V>], sooner: Int, later: Int) -> Bool {
  0 <= sooner < later < steps.size
    and (steps[sooner].comes_before(steps[later]) or any k in 0..sooner {
      steps[k].frees(steps[sooner]) and steps[later].precedes(steps[k])
    })
}

spec fn Step.comes_before(self, later: Step<V>) -> Bool {
  if later is :remove(_, _) {
    self is not :remove(_, _) or @precedes(later)
  } else {
    self is not :remove(_, _) and later.precedes(self)
  }
}

spec fn Step.precedes(self, other: Step<V>) -> Bool {
  @prefix().block.precedes(other.prefix().block)
}

// For claims: whether each address keeps its old answer for some of the steps, and has its new one
// from then on.
pub spec fn Table.is_safe<V: Owned + Copy + Equal>(
  self,
  target: Table<V>,
  steps: [Step<V>],
) -> Bool {
  every count in 0..=steps.size {
    every live: Table<V> {
      every address: Address {
        if live.is_result_of(self, steps[..count]) {
          identical(
            live.answer(address),
            if count <= @turning_point(target, steps, address) {
              @answer(address)
            } else {
              target.answer(address)
            },
          )
        }
      }
    }
  }
}

// For claims: whether each removal that's left at the first add or change would, in that step's
// place, give some address an answer that's neither its old one nor its new one.
pub spec fn Table.removes_first<V: Owned + Copy + Equal>(
  self,
  target: Table<V>,
  steps: [Step<V>],
) -> Bool {
  count = first_addition(steps)
  every later in count..steps.size {
    every live: Table<V> {
      if steps[later] is :remove(_, _)
          and live.is_result_of(self, steps[..count] + [steps[later]]) {
        any address: Address { live.misroutes(self, target, address) }
      }
    }
  }
}

// Where the first add or change is, or the number of steps if there's none.
spec fn first_addition<V: Owned + Copy>(steps: [Step<V>]) -> Int {
  claim 0 <= result <= steps.size
  claim result == steps.size or steps[result] is not :remove(_, _)
  claim every i in 0..result { steps[i] is :remove(_, _) }

  steps.find_where(step => step is not :remove(_, _)) else steps.size
}

spec fn Table.misroutes<V: Owned + Copy + Equal>(
  self,
  start: Table<V>,
  target: Table<V>,
  address: Address,
) -> Bool {
  @answer(address) != start.answer(address) and @answer(address) != target.answer(address)
}

// For claims: whether each add or change is followed by the removals that are left inside its
// prefix, before any other step.
pub spec fn removes_promptly<V: Owned + Copy>(steps: [Step<V>]) -> Bool {
  every later in 0..steps.size {
    every between in 0..later {
      every sooner in 0..between {
        if steps[sooner].frees(steps[later]) { steps[sooner].frees(steps[between]) }
      }
    }
  }
}

// Whether this is an add or a change, and the other step removes an entry inside its prefix.
spec fn Step.frees(self, other: Step<V>) -> Bool {
  self is not :remove(_, _)
    and other is :remove(_, _)
    and @prefix().block.covers(other.prefix().block)
}

// For claims: whether the table holds this many entries at some point in the steps, and never more.
pub spec fn Table.has_peak(self, steps: [Step<V>], peak: Int) -> Bool {
  (every count in 0..=steps.size { @size + growth(steps[..count]) <= peak })
    and any count in 0..=steps.size { @size + growth(steps[..count]) == peak }
}
