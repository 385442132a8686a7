// The proofs that a plan is two stages, from the old table to the halfway one and from there to the
// target, and of what follows from that.

part of prefixes

// The number of steps in a plan's first part.
spec fn Table.early_count<V: Owned + Copy + Equal>(self, target: Table<V>) -> Int {
  claim result >= 0

  removals(@trie, target, none, true).size
}

// Whether the steps are in a plan's order, with a first part that leads to the halfway table, and
// two more that lead from there to the target.
spec fn Table.is_plan_to<V: Owned + Copy + Equal>(
  self,
  target: Table<V>,
  steps: [Step<V>],
) -> Bool {
  (halfway, second) = (@halfway_to(target), @early_count(target))
  target.width == @width
    and second <= steps.size
    and @has_differences(halfway, steps[..second])
    and halfway.has_differences(target, steps[second..])
    and is_group_of_removals(steps[..second])
    and are_last_two_parts(steps[second..])
}

// A plan's first part meets this too, as a third part with no second.
spec fn are_last_two_parts<V: Owned + Copy>(steps: [Step<V>]) -> Bool {
  any third in 0..=steps.size { are_three_parts([], steps[..third], steps[third..]) }
}

proof fn Table.halfway_keeps_what_stays<V: Owned + Copy + Equal>(self, target: Table<V>) {
  require target.width == @width
  claim every prefix: Prefix {
    left = @halfway_to(target).stored(prefix)
    identical(left, @stored(prefix)) or left is none and target.stored(prefix) is none
  } by {
    pruning_keeps_what_stays(@trie, target.trie, none, prefix.block)
  }
}

proof fn Table.removals_are_groups<V: Owned + Copy + Equal>(self, target: Table<V>) {
  claim every are_early: Bool {
    is_group_of_removals(removals(@trie, target, none, are_early))
  } by {
    removals_are_in_order(@trie, target, none, are_early)
    prove every step in removals(@trie, target, none, are_early) { step is :remove(_, _) } by {
      removals_are_sound(@trie, target, none, are_early, step)
    }
  }
}

proof fn Table.parts_make_plan<V: Owned + Copy + Equal>(
  self,
  target: Table<V>,
  additions: [Step<V>],
  first: [Step<V>],
  second: [Step<V>],
  third: [Step<V>],
) {
  spec late = removals(@trie, target, none, false)

  require target.width == @width, @has_additions(target, additions)
  require identical(first, removals(@trie, target, none, true)),
    are_three_parts(first, second, third)
  require every step: Step<V> {
    (is_among(step, second) or is_among(step, third))
      == (is_among(step, additions) or is_among(step, late))
  }

  claim @is_plan_to(target, first + second + third)

  (steps, rest) = (first + second + third, second + third)
  @early_removals_lead_halfway(target)
  @rest_leads_to_target(target, additions, rest)
  prove identical(steps[..first.size], first) and identical(steps[first.size..], rest)
  prove identical(rest[..second.size], second) and identical(rest[second.size..], third)
  prove are_last_two_parts(rest)
}

proof fn Table.plan_is_in_order<V: Owned + Copy + Equal>(self, target: Table<V>, steps: [Step<V>]) {
  require @is_plan_to(target, steps)
  claim are_in_plan_order(steps)

  second = @early_count(target)
  rest = steps[second..]
  prove every count in 0..=rest.size {
    if are_three_parts([], rest[..count], rest[count..]) { are_in_plan_order(steps) }
  } by {
    third = second + count
    prove identical(rest[..count], steps[second..third])
      and identical(rest[count..], steps[third..])
    prove are_three_parts(steps[..second], steps[second..third], steps[third..])
  }
}

// No step comes before an add or a change that's inside its prefix.
proof fn inner_addition_comes_first<V: Owned + Copy>(steps: [Step<V>], sooner: Int, later: Int) {
  require are_last_two_parts(steps), 0 <= sooner < later < steps.size
  claim steps[later] is :remove(_, _)
    or not steps[sooner].prefix().block.covers(steps[later].prefix().block)
}

// A removal only comes before a step around it if it's been freed by one in between the two.
proof fn inner_removal_was_freed<V: Owned + Copy>(steps: [Step<V>], sooner: Int, later: Int) {
  require are_last_two_parts(steps), 0 <= sooner < later < steps.size
  claim if steps[sooner] is :remove(_, _)
      and steps[later].prefix().block.covers(steps[sooner].prefix().block) {
    any k in 0..sooner {
      steps[k].frees(steps[sooner]) and steps[later].precedes(steps[k])
    }
  }

  (inner, outer) = (steps[sooner], steps[later])
  if inner is :remove(_, _) and outer.prefix().block.covers(inner.prefix().block) {
    prove any k in 0..sooner { steps[k].frees(inner) }
    prove every k in 0..sooner {
      if steps[k].frees(inner) { outer.precedes(steps[k]) }
    } by {
      blocks.nested_or_apart(steps[k].prefix().block, outer.prefix().block)
      prove not steps[k].frees(outer)
    }
  }
}

proof fn Table.early_removals_lead_halfway<V: Owned + Copy + Equal>(self, target: Table<V>) {
  require target.width == @width

  spec early = removals(@trie, target, none, true)
  claim @has_differences(@halfway_to(target), early)

  @halfway_keeps_what_stays(target)
  prove every step in early { @is_difference(@halfway_to(target), step) } by {
    removals_are_sound(@trie, target, none, true, step)
  }

  prove every prefix: Prefix { @is_dealt_with(@halfway_to(target), early, prefix) } by {
    if prefix.width == @width { removals_are_complete(@trie, target, none, true, prefix) }
  }
}

proof fn Table.rest_leads_to_target<V: Owned + Copy + Equal>(
  self,
  target: Table<V>,
  additions: [Step<V>],
  rest: [Step<V>],
) {
  spec late = removals(@trie, target, none, false)

  require target.width == @width, @has_additions(target, additions)
  require every step: Step<V> {
    is_among(step, rest) == (is_among(step, additions) or is_among(step, late))
  }

  claim @halfway_to(target).has_differences(target, rest)

  halfway = @halfway_to(target)
  @halfway_keeps_what_stays(target)
  prove every step in additions { halfway.is_difference(target, step) }
  prove every step in late { halfway.is_difference(target, step) } by {
    removals_are_sound(@trie, target, none, false, step)
  }

  prove every step in rest { halfway.is_difference(target, step) } by { prove is_among(step, rest) }
  prove every step in additions { has_step(rest, step.prefix()) } by { prove is_among(step, rest) }
  prove every step in late { has_step(rest, step.prefix()) } by { prove is_among(step, rest) }
  prove every prefix: Prefix { halfway.is_dealt_with(target, rest, prefix) } by {
    if prefix.width == @width { removals_are_complete(@trie, target, none, false, prefix) }
  }
}

proof fn Table.parts_are_distinct<V: Owned + Copy + Equal>(
  self,
  target: Table<V>,
  steps: [Step<V>],
) {
  require @has_differences(target, steps), are_last_two_parts(steps)
  claim are_distinct(steps)

  prove every i in 0..steps.size {
    every j in 0..i { steps[j].prefix() != steps[i].prefix() }
  } by {
    inner_addition_comes_first(steps, j, i)
    inner_removal_was_freed(steps, j, i)
  }
}

proof fn Table.plan_has_differences<V: Owned + Copy + Equal>(
  self,
  target: Table<V>,
  steps: [Step<V>],
) {
  require @is_plan_to(target, steps)
  claim @has_differences(target, steps) and are_distinct(steps)

  (halfway, split) = (@halfway_to(target), @early_count(target))
  @halfway_keeps_what_stays(target)
  prove are_distinct(steps[..split])
  halfway.parts_are_distinct(target, steps[split..])
  prove every i in 0..split { @is_difference(halfway, steps[i]) }
  prove every i in split..steps.size { halfway.is_difference(target, steps[i]) }
}

proof fn Table.stored_after_more(
  self,
  halfway: Table<V>,
  steps: [Step<V>],
  split: Int,
  count: Int,
  prefix: Prefix,
) {
  require 0 <= split <= count <= steps.size, halfway.is_result_of(self, steps[..split])
  decreases count
  claim identical(
    @stored_after(steps[..count], prefix),
    halfway.stored_after(steps[split..count], prefix),
  )

  if count > split { @stored_after_more(halfway, steps, split, count - 1, prefix) }
}

proof fn Table.first_stage_arrives<V: Owned + Copy + Equal>(
  self,
  target: Table<V>,
  steps: [Step<V>],
) {
  require @is_plan_to(target, steps)
  claim @halfway_to(target).is_result_of(self, steps[..@early_count(target)])

  @plan_arrives(@halfway_to(target), steps[..@early_count(target)])
}

// For claims: the number of steps for which the address keeps its old answer.
pub spec fn Table.turning_point<V: Owned + Copy + Equal>(
  self,
  target: Table<V>,
  steps: [Step<V>],
  address: Address,
) -> Int {
  (halfway, split) = (@halfway_to(target), min(@early_count(target), steps.size))
  if halfway.answer(address) == @answer(address) {
    split + halfway.turn_in_stage(target, steps[split..], address)
  } else {
    @turn_in_stage(halfway, steps[..split], address)
  }
}

proof fn Table.turns_in_one_stage<V: Owned + Copy + Equal>(
  self,
  target: Table<V>,
  steps: [Step<V>],
  count: Int,
  live: Table<V>,
  address: Address,
) {
  require @is_plan_to(target, steps)
  require 0 <= count <= steps.size, live.is_result_of(self, steps[..count])
  claim identical(
    live.answer(address),
    if count <= @turning_point(target, steps, address) {
      @answer(address)
    } else {
      target.answer(address)
    },
  )

  (halfway, split) = (@halfway_to(target), @early_count(target))
  pruning_is_safe(@trie, target.trie, none, address.number)

  // The address has its old answer or its new one halfway, so only one of the stages changes it.
  prove not halfway.misroutes(self, target, address)
  @first_stage_arrives(target, steps)
  if count <= split {
    removals_are_a_third_part(steps[..split])
    @turns_once(halfway, steps[..split], count, live, address)
  } else {
    prove every prefix: Prefix {
      identical(live.stored(prefix), halfway.stored_after(steps[split..][..count - split], prefix))
    } by {
      @stored_after_more(halfway, steps, split, count, prefix)
    }

    halfway.turns_once(target, steps[split..], count - split, live, address)
  }
}

proof fn Table.plan_is_safe<V: Owned + Copy + Equal>(self, target: Table<V>, steps: [Step<V>]) {
  require @is_plan_to(target, steps)
  claim @is_safe(target, steps)

  prove every count in 0..=steps.size {
    every live: Table<V> {
      every address: Address {
        if live.is_result_of(self, steps[..count]) {
          identical(
            live.answer(address),
            if count <= @turning_point(target, steps, address) {
              @answer(address)
            } else {
              target.answer(address)
            },
          )
        }
      }
    }
  } by {
    @turns_in_one_stage(target, steps, count, live, address)
  }
}

// Whether this table has the other's entries, but for one.
spec fn Table.lacks_only(self, other: Table<V>, removed: Prefix) -> Bool {
  @width == other.width and every prefix: Prefix {
    identical(@stored(prefix), if prefix == removed { none } else { other.stored(prefix) })
  }
}

proof fn Table.answers_without(self, other: Table<V>, removed: Prefix, address: Address) {
  require @lacks_only(other, removed), removed.contains(address), address.width == @width
  claim identical(@answer(address), other.trie.answer_without(removed.block, address.number))

  if @deciding(address) is some(found) {
    prove identical(other.trie.stored(found.block), @answer(address))
      and found.block != removed.block
  }

  if other.trie.innermost_without(removed.block, address.number) is some(block) {
    prove space(@width).covers(block)
    next = Prefix { width: @width, block }
    prove next.contains(address) and @stored(next) is not none
    prove @deciding(address) is some(found) and found.block == block
  }
}

proof fn Table.removal_misroutes<V: Owned + Copy + Equal>(
  self,
  target: Table<V>,
  removed: Prefix,
  live: Table<V>,
) {
  require target.width == @width, live.lacks_only(@halfway_to(target), removed)
  require @halfway_to(target).stored(removed) is not none, target.stored(removed) is none
  claim any address: Address { live.misroutes(self, target, address) }

  pruning_leaves_nothing_spare(@trie, target.trie, none, removed.block)
  prove every number: U128 {
    if is_needed_by(@trie, target.trie, none, removed.block, number) {
      any address: Address { live.misroutes(self, target, address) }
    }
  } by {
    needy = Address { width: @width, number }
    live.answers_without(@halfway_to(target), removed, needy)
  }
}

proof fn Table.plan_removes_first<V: Owned + Copy + Equal>(
  self,
  target: Table<V>,
  steps: [Step<V>],
) {
  require @is_plan_to(target, steps)
  claim @removes_first(target, steps)

  (halfway, split) = (@halfway_to(target), @early_count(target))
  count = first_addition(steps)

  // The second stage begins with an add or a change, if it has any.
  prove count == split or count == steps.size by {
    if split < count < steps.size {
      second_part_begins_with_addition(steps[split..], count - split)
    }
  }

  @first_stage_arrives(target, steps)
  prove every later in count..steps.size {
    every live: Table<V> {
      if steps[later] is :remove(_, _)
          and live.is_result_of(self, steps[..count] + [steps[later]]) {
        any address: Address { live.misroutes(self, target, address) }
      }
    }
  } by {
    prove halfway.is_difference(target, steps[later])
    @removal_misroutes(target, steps[later].prefix(), live)
  }
}

proof fn second_part_begins_with_addition<V: Owned + Copy>(steps: [Step<V>], addition: Int) {
  require are_last_two_parts(steps),
    0 <= addition < steps.size,
    steps[addition] is not :remove(_, _)
  claim steps[0] is not :remove(_, _)
}

// The table never holds more than it would if every later removal waited until the end.
proof fn growth_is_bounded<V: Owned + Copy>(steps: [Step<V>]) {
  spec adds = steps.count(step => step is :add(_, _))
  claim every count in 0..=steps.size {
    growth(steps[..count]) <= max(0, adds - first_addition(steps))
  } by {
    split = min(count, first_addition(steps))
    prove growth(steps[..split]) == -split
    prove growth(steps[split..count]) <= steps[split..count].count(step => step is :add(_, _))
  }
}

proof fn removals_are_a_third_part<V: Owned + Copy>(steps: [Step<V>]) {
  require is_group_of_removals(steps)
  claim are_last_two_parts(steps)

  prove are_three_parts([], steps[..0], steps[0..])
}
