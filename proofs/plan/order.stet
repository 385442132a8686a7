// The proof that a plan's steps are in the three parts, and then what the other proofs need to know
// about that order.

part of prefixes

proof fn Table.plan_is_in_order<V: Owned + Copy + Equal>(self, target: Table<V>, steps: [Step<V>]) {
  require @is_plan_to(target, steps)
  claim are_in_plan_order(steps)

  second = @early_count(target)
  rest = steps[second..]
  prove every count in 0..=rest.size {
    if are_three_parts([], rest[..count], rest[count..]) { are_in_plan_order(steps) }
  }
}

proof fn Table.removals_are_groups<V: Owned + Copy + Equal>(self, target: Table<V>) {
  claim every are_early: Bool {
    is_group_of_removals(removals(@trie, target, none, are_early))
  } by {
    removals_are_in_order(@trie, target, none, are_early)
    prove every step in removals(@trie, target, none, are_early) { step is :remove(_, _) } by {
      removals_are_sound(@trie, target, none, are_early, step)
    }
  }
}

proof fn removals_are_in_order<V: Owned + Copy + Equal>(
  held: Trie<V>,
  target: Table<V>,
  fallback: V?,
  are_early: Bool,
) {
  spec steps = removals(held, target, fallback, are_early)
  claim every step in steps { held is :node(top) and top.block.covers(step.prefix().block) }
  claim are_in_listed_order(steps)

  if held is :node(node) {
    background = kept_value(node, target.trie, fallback) else fallback
    removals_are_in_order(node.lower, target, background, are_early)
    removals_are_in_order(node.upper, target, background, are_early)
    lower = removals(node.lower, target, background, are_early)
    upper = removals(node.upper, target, background, are_early)
    own = own_removal(node, target, fallback, are_early)
    prove every step in lower {
      node.block.lower().covers(step.prefix().block) and not node.block.is_single()
    }

    prove every step in upper {
      node.block.upper().covers(step.prefix().block) and not node.block.is_single()
    }

    prove every step in own + lower {
      step.prefix().block == node.block or node.block.lower().covers(step.prefix().block)
    }

    joins_in_order(own, lower)
    joins_in_order(own + lower, upper)
  }
}

spec fn all_precede<V: Owned + Copy>(sooner: [Step<V>], later: [Step<V>]) -> Bool {
  every a in sooner {
    every b in later { a.precedes(b) }
  }
}

proof fn joins_in_order<V: Owned + Copy>(sooner: [Step<V>], later: [Step<V>]) {
  require are_in_listed_order(sooner), are_in_listed_order(later), all_precede(sooner, later)
  claim are_in_listed_order(sooner + later)
}

// Whether no add or change so far should have come after this one.
spec fn may_follow<V: Owned + Copy>(steps: [Step<V>], addition: Step<V>) -> Bool {
  every step in steps { step is :remove(_, _) or addition.precedes(step) }
}

proof fn group_follows<V: Owned + Copy>(steps: [Step<V>], addition: Step<V>, freed: [Step<V>]) {
  require is_second_part(steps), addition is not :remove(_, _), may_follow(steps, addition)
  require is_group_of_removals(freed)
  require every step in freed { addition.frees(step) and not is_freed_by(steps, step) }
  claim is_second_part(steps + [addition] + freed)
}

proof fn second_part_begins_with_addition<V: Owned + Copy>(steps: [Step<V>], addition: Int) {
  require are_last_two_parts(steps),
    0 <= addition < steps.size,
    steps[addition] is not :remove(_, _)
  claim steps[0] is not :remove(_, _)
}

// In the last two parts, no step comes before an add or a change that's inside its prefix.
proof fn inner_addition_comes_first<V: Owned + Copy>(steps: [Step<V>], sooner: Int, later: Int) {
  require are_last_two_parts(steps), 0 <= sooner < later < steps.size
  claim steps[later] is :remove(_, _)
    or not steps[sooner].prefix().block.covers(steps[later].prefix().block)
}

// A removal only comes before a step around it if a prefix between those two has freed it.
proof fn inner_removal_was_freed<V: Owned + Copy>(steps: [Step<V>], sooner: Int, later: Int) {
  require are_last_two_parts(steps), 0 <= sooner < later < steps.size
  claim if steps[sooner] is :remove(_, _)
      and steps[later].prefix().block.covers(steps[sooner].prefix().block) {
    any k in 0..sooner {
      steps[k].frees(steps[sooner]) and steps[later].precedes(steps[k])
    }
  }

  (inner, outer) = (steps[sooner], steps[later])
  if inner is :remove(_, _) and outer.prefix().block.covers(inner.prefix().block) {
    prove any k in 0..sooner { steps[k].frees(inner) }
    prove every k in 0..sooner {
      if steps[k].frees(inner) { outer.precedes(steps[k]) }
    } by {
      blocks.nested_or_apart(steps[k].prefix().block, outer.prefix().block)
      prove not steps[k].frees(outer)
    }
  }
}
