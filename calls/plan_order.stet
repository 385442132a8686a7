// For claims: the order of a plan's steps, in the three parts that README.md gives.

part of prefixes

// For claims: whether the steps can be cut into the three parts.
pub spec fn are_in_plan_order<V: Owned + Copy>(steps: [Step<V>]) -> Bool {
  any second in 0..=steps.size {
    any third in second..=steps.size {
      are_three_parts(steps[..second], steps[second..third], steps[third..])
    }
  }
}

spec fn are_three_parts<V: Owned + Copy>(
  first: [Step<V>],
  second: [Step<V>],
  third: [Step<V>],
) -> Bool {
  // 1. It begins with removals. `removes_first` says that none is left that it could make.
  is_group_of_removals(first)
    // 2. Then come the adds and changes, each followed at once by the removals inside its prefix.
    and is_second_part(second)
    // 3. Last come the other removals, which are inside none of those.
    and is_group_of_removals(third)
    and every step in third { not is_freed_by(second, step) }
}

// The order of `entries` puts a prefix before those inside it.
spec fn is_group_of_removals<V: Owned + Copy>(steps: [Step<V>]) -> Bool {
  are_removals(steps) and are_in_listed_order(steps)
}

// Each removal here is inside an earlier add or change. From any such step up to the removal
// there's just a group of removals, so it's in the group of the first one that frees it.
spec fn is_second_part<V: Owned + Copy>(steps: [Step<V>]) -> Bool {
  additions_go_backward(steps) and every i in 0..steps.size {
    (steps[i] is not :remove(_, _) or is_freed_by(steps[..i], steps[i])) and every k in 0..i {
      if steps[k].frees(steps[i]) { is_group_of_removals(steps[k + 1..i + 1]) }
    }
  }
}

// Whether the adds and changes are in the opposite order to `entries`, which puts a prefix after
// those inside it.
spec fn additions_go_backward<V: Owned + Copy>(steps: [Step<V>]) -> Bool {
  every i in 0..steps.size {
    every j in 0..i {
      steps[j] is :remove(_, _) or steps[i] is :remove(_, _) or steps[i].precedes(steps[j])
    }
  }
}

// Whether the steps' prefixes are in the order of `entries`.
spec fn are_in_listed_order<V: Owned + Copy>(steps: [Step<V>]) -> Bool {
  opaque

  every i in 0..steps.size {
    every j in 0..i { steps[j].precedes(steps[i]) }
  }
}

spec fn Step.precedes(self, other: Step<V>) -> Bool {
  @prefix().block.precedes(other.prefix().block)
}

spec fn are_removals<V: Owned + Copy>(steps: [Step<V>]) -> Bool {
  every step in steps { step is :remove(_, _) }
}

spec fn is_freed_by<V: Owned + Copy>(steps: [Step<V>], removal: Step<V>) -> Bool {
  any step in steps { step.frees(removal) }
}

// Whether this is an add or a change, and the other step removes an entry inside its prefix.
spec fn Step.frees(self, other: Step<V>) -> Bool {
  self is not :remove(_, _)
    and other is :remove(_, _)
    and @prefix().block.covers(other.prefix().block)
}

// For claims: whether each removal that's left at the first add or change would, in that step's
// place, give some address an answer that's neither its old one nor its new one.
pub spec fn Table.removes_first<V: Owned + Copy + Equal>(
  self,
  target: Table<V>,
  steps: [Step<V>],
) -> Bool {
  count = first_addition(steps)
  every later in count..steps.size {
    every live: Table<V> {
      if steps[later] is :remove(_, _)
          and live.is_result_of(self, steps[..count] + [steps[later]]) {
        any address: Address { live.misroutes(self, target, address) }
      }
    }
  }
}

// Where the first add or change is, or the number of steps if there's none.
spec fn first_addition<V: Owned + Copy>(steps: [Step<V>]) -> Int {
  claim 0 <= result <= steps.size
  claim result == steps.size or steps[result] is not :remove(_, _)
  claim every i in 0..result { steps[i] is :remove(_, _) }

  steps.find_where(step => step is not :remove(_, _)) else steps.size
}

spec fn Table.misroutes<V: Owned + Copy + Equal>(
  self,
  start: Table<V>,
  target: Table<V>,
  address: Address,
) -> Bool {
  @answer(address) != start.answer(address) and @answer(address) != target.answer(address)
}
