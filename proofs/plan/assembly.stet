// What `steps_to` claims of the steps that it puts together. The proofs of a plan's promises, in
// the files beside this one, all start from `is_plan_to`.

part of prefixes

// Whether the steps are in a plan's order, with a first part that leads to the halfway table, and
// two more that lead from there to the target.
spec fn Table.is_plan_to<V: Owned + Copy + Equal>(
  self,
  target: Table<V>,
  steps: [Step<V>],
) -> Bool {
  (halfway, second) = (@halfway_to(target), @early_count(target))
  target.width == @width
    and second <= steps.size
    and @has_differences(halfway, steps[..second])
    and halfway.has_differences(target, steps[second..])
    and is_group_of_removals(steps[..second])
    and are_last_two_parts(steps[second..])
}

// The number of steps in a plan's first part.
spec fn Table.early_count<V: Owned + Copy + Equal>(self, target: Table<V>) -> Int {
  claim result >= 0

  removals(@trie, target, none, true).size
}

// A plan's first part meets this too, as a third part with no second.
spec fn are_last_two_parts<V: Owned + Copy>(steps: [Step<V>]) -> Bool {
  any third in 0..=steps.size { are_three_parts([], steps[..third], steps[third..]) }
}

spec fn is_among<V: Owned + Copy>(step: Step<V>, steps: [Step<V>]) -> Bool {
  any listed in steps { identical(listed, step) }
}

proof fn Table.parts_make_plan<V: Owned + Copy + Equal>(
  self,
  target: Table<V>,
  additions: [Step<V>],
  first: [Step<V>],
  second: [Step<V>],
  third: [Step<V>],
) {
  spec late = removals(@trie, target, none, false)

  require target.width == @width, @has_additions(target, additions)
  require identical(first, removals(@trie, target, none, true)),
    are_three_parts(first, second, third)
  require every step: Step<V> {
    (is_among(step, second) or is_among(step, third))
      == (is_among(step, additions) or is_among(step, late))
  }

  claim @is_plan_to(target, first + second + third)

  (steps, rest) = (first + second + third, second + third)
  @early_removals_lead_halfway(target)
  @rest_leads_to_target(target, additions, rest)
  prove identical(rest[..second.size], second) and identical(rest[second.size..], third)
  prove are_last_two_parts(rest)
}

proof fn Table.early_removals_lead_halfway<V: Owned + Copy + Equal>(self, target: Table<V>) {
  require target.width == @width

  spec early = removals(@trie, target, none, true)
  claim @has_differences(@halfway_to(target), early)

  @halfway_keeps_what_stays(target)
  prove every step in early { @is_difference(@halfway_to(target), step) } by {
    removals_are_sound(@trie, target, none, true, step)
  }

  prove every prefix: Prefix { @is_dealt_with(@halfway_to(target), early, prefix) } by {
    if prefix.width == @width { removals_are_complete(@trie, target, none, true, prefix) }
  }
}

proof fn Table.rest_leads_to_target<V: Owned + Copy + Equal>(
  self,
  target: Table<V>,
  additions: [Step<V>],
  rest: [Step<V>],
) {
  spec late = removals(@trie, target, none, false)

  require target.width == @width, @has_additions(target, additions)
  require every step: Step<V> {
    is_among(step, rest) == (is_among(step, additions) or is_among(step, late))
  }

  claim @halfway_to(target).has_differences(target, rest)

  halfway = @halfway_to(target)
  @halfway_keeps_what_stays(target)
  prove every step in additions { halfway.is_difference(target, step) }
  prove every step in late { halfway.is_difference(target, step) } by {
    removals_are_sound(@trie, target, none, false, step)
  }

  prove every step in rest { halfway.is_difference(target, step) } by { prove is_among(step, rest) }
  prove every step in additions { has_step(rest, step.prefix()) } by { prove is_among(step, rest) }
  prove every step in late { has_step(rest, step.prefix()) } by { prove is_among(step, rest) }
  prove every prefix: Prefix { halfway.is_dealt_with(target, rest, prefix) } by {
    if prefix.width == @width { removals_are_complete(@trie, target, none, false, prefix) }
  }
}
