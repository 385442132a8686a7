// The proof that each address goes straight from its old answer to its new one.
//
// An address has one of those answers in the halfway table, so it either changes in the first part
// or in the other two. There, the longest prefix that matches it in either table hides the others
// while they change. One that stays takes its step before the shorter ones do, and one that goes is
// removed after them, or as soon as one that stays around it has taken its step.

part of prefixes

proof fn Table.plan_is_safe<V: Owned + Copy + Equal>(self, target: Table<V>, steps: [Step<V>]) {
  require @is_plan_to(target, steps)
  claim @is_safe(target, steps)

  prove every count in 0..=steps.size {
    every live: Table<V> {
      every address: Address {
        if live.is_result_of(self, steps[..count]) {
          identical(
            live.answer(address),
            if count <= @turning_point(target, steps, address) {
              @answer(address)
            } else {
              target.answer(address)
            },
          )
        }
      }
    }
  } by {
    @turns_once_in_plan(target, steps, count, live, address)
  }
}

// For claims: the number of steps for which the address keeps its old answer.
pub spec fn Table.turning_point<V: Owned + Copy + Equal>(
  self,
  target: Table<V>,
  steps: [Step<V>],
  address: Address,
) -> Int {
  (halfway, second) = (@halfway_to(target), min(@early_count(target), steps.size))
  if halfway.answer(address) == @answer(address) {
    second + halfway.turn_in_parts(target, steps[second..], address)
  } else {
    @turn_in_parts(halfway, steps[..second], address)
  }
}

proof fn Table.turns_once_in_plan<V: Owned + Copy + Equal>(
  self,
  target: Table<V>,
  steps: [Step<V>],
  count: Int,
  live: Table<V>,
  address: Address,
) {
  require @is_plan_to(target, steps)
  require 0 <= count <= steps.size, live.is_result_of(self, steps[..count])
  claim identical(
    live.answer(address),
    if count <= @turning_point(target, steps, address) {
      @answer(address)
    } else {
      target.answer(address)
    },
  )

  (halfway, second) = (@halfway_to(target), @early_count(target))
  pruning_is_safe(@trie, target.trie, none, address.number)

  // The address has its old answer or its new one halfway, so it changes on only one side of that.
  prove not halfway.misroutes(self, target, address)
  @first_part_arrives(target, steps)
  if count <= second {
    @turns_once(halfway, steps[..second], count, live, address)
  } else {
    prove every prefix: Prefix {
      identical(
        live.stored(prefix),
        halfway.stored_after(steps[second..][..count - second], prefix),
      )
    } by {
      @stored_after_more(halfway, steps, second, count, prefix)
    }

    halfway.turns_once(target, steps[second..], count - second, live, address)
  }
}

proof fn pruning_is_safe<V: Owned + Copy + Equal>(
  held: Trie<V>,
  target: Trie<V>,
  fallback: V?,
  address: U128,
) {
  spec left = pruned(held, target, fallback).answer(address)
  claim if held.answer(address) is none {
    left is none
  } else {
    (left else fallback) == held.answer(address) or (left else fallback) == target.answer(address)
  }

  if held is :node(node) {
    background = kept_value(node, target, fallback) else fallback
    pruning_is_safe(node.lower, target, background, address)
    pruning_is_safe(node.upper, target, background, address)
  }
}

proof fn Table.stored_after_more(
  self,
  halfway: Table<V>,
  steps: [Step<V>],
  second: Int,
  count: Int,
  prefix: Prefix,
) {
  require 0 <= second <= count <= steps.size, halfway.is_result_of(self, steps[..second])
  decreases count
  claim identical(
    @stored_after(steps[..count], prefix),
    halfway.stored_after(steps[second..count], prefix),
  )

  if count > second {
    @stored_after_more(halfway, steps, second, count - 1, prefix)
  }
}

proof fn Table.turns_once<V: Owned + Copy + Equal>(
  self,
  target: Table<V>,
  steps: [Step<V>],
  count: Int,
  live: Table<V>,
  address: Address,
) {
  require @has_differences(target, steps), are_last_two_parts(steps)
  require 0 <= count <= steps.size, live.is_result_of(self, steps[..count])
  claim identical(
    live.answer(address),
    if count <= @turn_in_parts(target, steps, address) {
      @answer(address)
    } else {
      target.answer(address)
    },
  )

  prove every prefix: Prefix {
    identical(
      live.stored(prefix),
      if position_of(steps, prefix) < count { target.stored(prefix) } else { @stored(prefix) },
    )
  } by {
    @stored_partway(target, steps, count, prefix)
  }

  if @deciding_with(target, address) is some(longest) {
    turn = position_of(steps, longest)
    if count <= turn {
      // If the longest prefix is still to be added, then none of the others has had its step.
      prove every prefix: Prefix {
        if @stored(longest) is none and prefix.contains(address) {
          position_of(steps, prefix) >= turn
        }
      } by {
        prove turn < steps.size and steps[turn] is :add(_, _)
        if position_of(steps, prefix) < turn {
          inner_addition_comes_first(steps, position_of(steps, prefix), turn)
        }
      }

      live.same_answer(self, address, longest)
    } else {
      // Any prefix that's still to have its step is hidden by one that stays.
      staying = target.deciding(address)
      prove every prefix: Prefix {
        if prefix.contains(address) and count <= position_of(steps, prefix) < steps.size {
          staying is some(found) and prefix.covers(found) and prefix != found
        }
      } by {
        if target.stored(longest) is none {
          later = steps[position_of(steps, prefix)]
          if staying is some(found) { blocks.nested_or_apart(prefix.block, found.block) }
          inner_removal_was_freed(steps, turn, position_of(steps, prefix))
          prove steps[turn] is :remove(_, _) and later.prefix().block.covers(longest.block)
          prove every k in 0..turn {
            if steps[k].frees(steps[turn]) {
              steps[k].prefix().contains(address) and target.stored(steps[k].prefix()) is not none
            }
          }
        }
      }

      prove every prefix: Prefix {
        if prefix.contains(address) {
          identical(live.stored(prefix), target.stored(prefix))
            or staying is some(found) and prefix.covers(found) and prefix != found
        }
      }

      live.same_answer(target, address, staying else longest)
    }
  } else {
    prove live.deciding(address) is none
      and @deciding(address) is none
      and target.deciding(address) is none
  }
}

// The same as `turning_point`, for just the steps before the halfway table or just those after it.
spec fn Table.turn_in_parts(self, target: Table<V>, steps: [Step<V>], address: Address) -> Int {
  if @deciding_with(target, address) is some(prefix) { position_of(steps, prefix) } else { 0 }
}

// The longest prefix that matches the address and has an entry.
spec fn Table.deciding(self, address: Address) -> Prefix? {
  claim if result is some(found) {
    found.contains(address)
      and @stored(found) is not none
      and identical(@stored(found), @answer(address))
  } else {
    @answer(address) is none
  } by {
    @trie.covering_is_answer(Block.around(address.number, 0))
  }

  claim every prefix: Prefix {
    if prefix.contains(address) and @stored(prefix) is not none {
      result is some(found) and prefix.covers(found)
    }
  }

  if address.width != @width { return none }
  Prefix { width: @width, block: try @trie.innermost(Block.around(address.number, 0)) }
}

// The longest prefix that matches the address and has an entry in either table.
spec fn Table.deciding_with(self, target: Table<V>, address: Address) -> Prefix? {
  claim if result is some(found) {
    found.contains(address) and (@stored(found) is not none or target.stored(found) is not none)
  }

  claim every prefix: Prefix {
    if prefix.contains(address)
        and (@stored(prefix) is not none or target.stored(prefix) is not none) {
      result is some(found) and prefix.covers(found)
    }
  }

  before = @deciding(address) else return target.deciding(address)
  after = target.deciding(address) else return before
  proof blocks.nested_or_apart(before.block, after.block)
  if before.covers(after) { after } else { before }
}

// Two tables agree on an address if they have the same entries for the prefixes that match it, or
// the same entry for the longest of those.
proof fn Table.same_answer(self, other: Table<V>, address: Address, longest: Prefix) {
  require longest.contains(address)
  require every prefix: Prefix {
    if prefix.contains(address)
        and (@stored(prefix) is not none or other.stored(prefix) is not none) {
      prefix.covers(longest)
    }
  }

  require identical(@stored(longest), other.stored(longest))
  require @stored(longest) is not none or every prefix: Prefix {
    if prefix.contains(address) { identical(@stored(prefix), other.stored(prefix)) }
  }

  claim identical(@answer(address), other.answer(address))

  prove @deciding(address) == other.deciding(address)
}
