// The proofs that a plan is two stages, from the old table to the halfway one and from there to the
// target, and of what follows from that.

part of prefixes

// The number of steps in the first stage.
spec fn Table.early_count<V: Owned + Copy + Equal>(self, target: Table<V>) -> Int {
  claim result >= 0

  removals(@trie, target, none, true).size
}

spec fn Table.is_stage<V: Owned + Copy + Equal>(self, target: Table<V>, steps: [Step<V>]) -> Bool {
  @has_differences(target, steps) and is_in_stage_order(steps)
}

spec fn Table.has_stages<V: Owned + Copy + Equal>(
  self,
  target: Table<V>,
  steps: [Step<V>],
) -> Bool {
  (halfway, split) = (@halfway_to(target), @early_count(target))
  target.width == @width
    and split <= steps.size
    and are_removals(steps[..split])
    and @is_stage(halfway, steps[..split])
    and halfway.is_stage(target, steps[split..])
}

proof fn Table.halfway_keeps_what_stays<V: Owned + Copy + Equal>(self, target: Table<V>) {
  require target.width == @width
  claim every prefix: Prefix {
    left = @halfway_to(target).stored(prefix)
    identical(left, @stored(prefix)) or left is none and target.stored(prefix) is none
  } by {
    pruning_keeps_what_stays(@trie, target.trie, none, prefix.block)
  }
}

proof fn Table.early_removals_are_a_stage<V: Owned + Copy + Equal>(self, target: Table<V>) {
  require target.width == @width

  spec early = removals(@trie, target, none, true)
  claim are_removals(early) and @is_stage(@halfway_to(target), early)

  removals_are_in_order(@trie, target, none, true)
  @halfway_keeps_what_stays(target)
  prove every step in early {
    step is :remove(_, _) and @is_difference(@halfway_to(target), step)
  } by {
    removals_are_sound(@trie, target, none, true, step)
  }

  prove every prefix: Prefix { @is_dealt_with(@halfway_to(target), early, prefix) } by {
    if prefix.width == @width { removals_are_complete(@trie, target, none, true, prefix) }
  }
}

proof fn Table.late_removals_are_in_order<V: Owned + Copy + Equal>(self, target: Table<V>) {
  spec late = removals(@trie, target, none, false)
  claim are_removals(late) and are_in_listed_order(late)

  removals_are_in_order(@trie, target, none, false)
  prove every step in late { step is :remove(_, _) } by {
    removals_are_sound(@trie, target, none, false, step)
  }
}

proof fn Table.rest_is_a_stage<V: Owned + Copy + Equal>(
  self,
  target: Table<V>,
  additions: [Step<V>],
  rest: [Step<V>],
) {
  spec late = removals(@trie, target, none, false)

  require target.width == @width, @has_additions(target, additions), is_in_stage_order(rest)
  require every step: Step<V> {
    is_among(step, rest) == (is_among(step, additions) or is_among(step, late))
  }

  claim @halfway_to(target).is_stage(target, rest)

  halfway = @halfway_to(target)
  @halfway_keeps_what_stays(target)
  prove every step in additions { halfway.is_difference(target, step) }
  prove every step in late { halfway.is_difference(target, step) } by {
    removals_are_sound(@trie, target, none, false, step)
  }

  prove every step in rest { halfway.is_difference(target, step) } by { prove is_among(step, rest) }
  prove every step in additions { has_step(rest, step.prefix()) } by { prove is_among(step, rest) }
  prove every step in late { has_step(rest, step.prefix()) } by { prove is_among(step, rest) }
  prove every prefix: Prefix { halfway.is_dealt_with(target, rest, prefix) } by {
    if prefix.width == @width { removals_are_complete(@trie, target, none, false, prefix) }
  }
}

proof fn Table.stage_is_distinct<V: Owned + Copy + Equal>(
  self,
  target: Table<V>,
  steps: [Step<V>],
) {
  require @is_stage(target, steps)
  claim are_distinct(steps)
}

proof fn Table.stages_make_plan<V: Owned + Copy + Equal>(self, target: Table<V>, steps: [Step<V>]) {
  require @has_stages(target, steps)
  claim @has_differences(target, steps) and are_distinct(steps) and has_two_stages(steps)

  (halfway, split) = (@halfway_to(target), @early_count(target))
  @halfway_keeps_what_stays(target)
  @stage_is_distinct(halfway, steps[..split])
  halfway.stage_is_distinct(target, steps[split..])
  prove every i in 0..split { @is_difference(halfway, steps[i]) }
  prove every i in split..steps.size { halfway.is_difference(target, steps[i]) }
}

proof fn Table.stored_after_more(
  self,
  halfway: Table<V>,
  steps: [Step<V>],
  split: Int,
  count: Int,
  prefix: Prefix,
) {
  require 0 <= split <= count <= steps.size, halfway.is_result_of(self, steps[..split])
  decreases count
  claim identical(
    @stored_after(steps[..count], prefix),
    halfway.stored_after(steps[split..count], prefix),
  )

  if count > split { @stored_after_more(halfway, steps, split, count - 1, prefix) }
}

proof fn Table.first_stage_arrives<V: Owned + Copy + Equal>(
  self,
  target: Table<V>,
  steps: [Step<V>],
) {
  require @has_stages(target, steps)
  claim @halfway_to(target).is_result_of(self, steps[..@early_count(target)])

  @stage_is_distinct(@halfway_to(target), steps[..@early_count(target)])
  @plan_arrives(@halfway_to(target), steps[..@early_count(target)])
}

// For claims: the number of steps for which the address keeps its old answer.
pub spec fn Table.turning_point<V: Owned + Copy + Equal>(
  self,
  target: Table<V>,
  steps: [Step<V>],
  address: Address,
) -> Int {
  (halfway, split) = (@halfway_to(target), min(@early_count(target), steps.size))
  if halfway.answer(address) == @answer(address) {
    split + halfway.turn_in_stage(target, steps[split..], address)
  } else {
    @turn_in_stage(halfway, steps[..split], address)
  }
}

proof fn Table.turns_in_one_stage<V: Owned + Copy + Equal>(
  self,
  target: Table<V>,
  steps: [Step<V>],
  count: Int,
  live: Table<V>,
  address: Address,
) {
  require @has_stages(target, steps)
  require 0 <= count <= steps.size, live.is_result_of(self, steps[..count])
  claim identical(
    live.answer(address),
    if count <= @turning_point(target, steps, address) {
      @answer(address)
    } else {
      target.answer(address)
    },
  )

  (halfway, split) = (@halfway_to(target), @early_count(target))
  pruning_is_safe(@trie, target.trie, none, address.number)

  // The address has its old answer or its new one halfway, so only one of the stages changes it.
  prove not halfway.misroutes(self, target, address)
  @first_stage_arrives(target, steps)
  if count <= split {
    @turns_once(halfway, steps[..split], count, live, address)
  } else {
    prove every prefix: Prefix {
      identical(live.stored(prefix), halfway.stored_after(steps[split..][..count - split], prefix))
    } by {
      @stored_after_more(halfway, steps, split, count, prefix)
    }

    halfway.turns_once(target, steps[split..], count - split, live, address)
  }
}

proof fn Table.plan_is_safe<V: Owned + Copy + Equal>(self, target: Table<V>, steps: [Step<V>]) {
  require @has_stages(target, steps)
  claim @is_safe(target, steps)

  prove every count in 0..=steps.size {
    every live: Table<V> {
      every address: Address {
        if live.is_result_of(self, steps[..count]) {
          identical(
            live.answer(address),
            if count <= @turning_point(target, steps, address) {
              @answer(address)
            } else {
              target.answer(address)
            },
          )
        }
      }
    }
  } by {
    @turns_in_one_stage(target, steps, count, live, address)
  }
}

// Whether this table has the other's entries, but for one.
spec fn Table.lacks_only(self, other: Table<V>, removed: Prefix) -> Bool {
  @width == other.width and every prefix: Prefix {
    identical(@stored(prefix), if prefix == removed { none } else { other.stored(prefix) })
  }
}

proof fn Table.answers_without(self, other: Table<V>, removed: Prefix, address: Address) {
  require @lacks_only(other, removed), removed.contains(address), address.width == @width
  claim identical(@answer(address), other.trie.answer_without(removed.block, address.number))

  if @deciding(address) is some(found) {
    prove identical(other.trie.stored(found.block), @answer(address))
      and found.block != removed.block
  }

  if other.trie.innermost_without(removed.block, address.number) is some(block) {
    prove space(@width).covers(block)
    next = Prefix { width: @width, block }
    prove next.contains(address) and @stored(next) is not none
    prove @deciding(address) is some(found) and found.block == block
  }
}

proof fn Table.removal_misroutes<V: Owned + Copy + Equal>(
  self,
  target: Table<V>,
  removed: Prefix,
  live: Table<V>,
) {
  require target.width == @width, live.lacks_only(@halfway_to(target), removed)
  require @halfway_to(target).stored(removed) is not none, target.stored(removed) is none
  claim any address: Address { live.misroutes(self, target, address) }

  pruning_leaves_nothing_spare(@trie, target.trie, none, removed.block)
  prove every number: U128 {
    if is_needed_by(@trie, target.trie, none, removed.block, number) {
      any address: Address { live.misroutes(self, target, address) }
    }
  } by {
    needy = Address { width: @width, number }
    live.answers_without(@halfway_to(target), removed, needy)
  }
}

proof fn Table.plan_removes_first<V: Owned + Copy + Equal>(
  self,
  target: Table<V>,
  steps: [Step<V>],
) {
  require @has_stages(target, steps)
  claim @removes_first(target, steps)

  (halfway, split) = (@halfway_to(target), @early_count(target))
  count = first_addition(steps)

  // The second stage begins with an add or a change, if it has any.
  prove count == split or count == steps.size by {
    if split < count < steps.size {
      prove steps[split..][0].comes_before(steps[split..][count - split])
    }
  }

  @first_stage_arrives(target, steps)
  prove every later in count..steps.size {
    every live: Table<V> {
      if steps[later] is :remove(_, _)
          and live.is_result_of(self, steps[..count] + [steps[later]]) {
        any address: Address { live.misroutes(self, target, address) }
      }
    }
  } by {
    prove halfway.is_difference(target, steps[later])
    @removal_misroutes(target, steps[later].prefix(), live)
  }
}

proof fn first_removals_stay_prompt<V: Owned + Copy>(early: [Step<V>], rest: [Step<V>]) {
  require are_removals(early), removes_promptly(rest)
  claim removes_promptly(early + rest)
}

// The table never holds more than it would if every later removal waited until the end.
proof fn growth_is_bounded<V: Owned + Copy>(steps: [Step<V>]) {
  spec adds = steps.count(step => step is :add(_, _))
  claim every count in 0..=steps.size {
    growth(steps[..count]) <= max(0, adds - first_addition(steps))
  } by {
    split = min(count, first_addition(steps))
    prove growth(steps[..split]) == -split
    prove growth(steps[split..count]) <= steps[split..count].count(step => step is :add(_, _))
  }
}
