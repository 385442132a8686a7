// The proofs that a plan's steps fit and end at the target, and that a stage never misroutes.

part of prefixes

// Where the prefix's step is, or the number of steps if it has none.
spec fn position_of<V: Owned + Copy>(steps: [Step<V>], prefix: Prefix) -> Int {
  claim 0 <= result <= steps.size
  claim result == steps.size or steps[result].prefix() == prefix
  claim every i in 0..result { steps[i].prefix() != prefix }

  steps.find_where(step => step.prefix() == prefix) else steps.size
}

// Partway through a plan, a prefix has its new entry if its step is done, and otherwise its old
// one.
proof fn Table.stored_partway<V: Owned + Copy + Equal>(
  self,
  target: Table<V>,
  steps: [Step<V>],
  count: Int,
  prefix: Prefix,
) {
  require every step in steps { identical(step.after(), target.stored(step.prefix())) }
  require 0 <= count <= steps.size
  decreases count
  claim identical(
    @stored_after(steps[..count], prefix),
    if position_of(steps, prefix) < count { target.stored(prefix) } else { @stored(prefix) },
  )

  if count > 0 { @stored_partway(target, steps, count - 1, prefix) }
}

proof fn Table.plan_arrives<V: Owned + Copy + Equal>(self, target: Table<V>, steps: [Step<V>]) {
  require target.width == @width, @has_differences(target, steps), are_distinct(steps)
  claim have_width(steps, @width) and @is_fitted_by(steps) and target.is_result_of(self, steps)

  prove every i in 0..steps.size {
    @stored_after(steps[..i], steps[i].prefix()) == steps[i].before()
  } by {
    prove position_of(steps, steps[i].prefix()) == i
    @stored_partway(target, steps, i, steps[i].prefix())
  }

  prove every prefix: Prefix {
    identical(target.stored(prefix), @stored_after(steps, prefix))
  } by {
    @stored_partway(target, steps, steps.size, prefix)
  }
}

// The longest prefix that matches the address and has an entry.
spec fn Table.deciding(self, address: Address) -> Prefix? {
  claim if result is some(found) {
    found.contains(address)
      and @stored(found) is not none
      and identical(@stored(found), @answer(address))
  } else {
    @answer(address) is none
  } by {
    @trie.covering_is_answer(Block.around(address.number, 0))
  }

  claim every prefix: Prefix {
    if prefix.contains(address) and @stored(prefix) is not none {
      result is some(found) and prefix.covers(found)
    }
  }

  if address.width != @width { return none }
  Prefix { width: @width, block: try @trie.innermost(Block.around(address.number, 0)) }
}

// The longest prefix that matches the address and has an entry in either table.
spec fn Table.deciding_with(self, target: Table<V>, address: Address) -> Prefix? {
  claim if result is some(found) {
    found.contains(address) and (@stored(found) is not none or target.stored(found) is not none)
  }

  claim every prefix: Prefix {
    if prefix.contains(address)
        and (@stored(prefix) is not none or target.stored(prefix) is not none) {
      result is some(found) and prefix.covers(found)
    }
  }

  before = @deciding(address) else return target.deciding(address)
  after = target.deciding(address) else return before
  proof blocks.nested_or_apart(before.block, after.block)
  if before.covers(after) { after } else { before }
}

// The number of a stage's steps for which the address keeps its old answer.
spec fn Table.turn_in_stage(self, target: Table<V>, steps: [Step<V>], address: Address) -> Int {
  if @deciding_with(target, address) is some(prefix) { position_of(steps, prefix) } else { 0 }
}

// Two tables agree on an address if they have the same entries for the prefixes that match it, or
// the same entry for the longest of those.
proof fn Table.same_answer(self, other: Table<V>, address: Address, longest: Prefix) {
  require longest.contains(address)
  require every prefix: Prefix {
    if prefix.contains(address)
        and (@stored(prefix) is not none or other.stored(prefix) is not none) {
      prefix.covers(longest)
    }
  }

  require identical(@stored(longest), other.stored(longest))
  require @stored(longest) is not none or every prefix: Prefix {
    if prefix.contains(address) { identical(@stored(prefix), other.stored(prefix)) }
  }

  claim identical(@answer(address), other.answer(address))

  prove @deciding(address) == other.deciding(address)
}

proof fn Table.turns_once<V: Owned + Copy + Equal>(
  self,
  target: Table<V>,
  steps: [Step<V>],
  count: Int,
  live: Table<V>,
  address: Address,
) {
  require @has_differences(target, steps), are_last_two_parts(steps)
  require 0 <= count <= steps.size, live.is_result_of(self, steps[..count])
  claim identical(
    live.answer(address),
    if count <= @turn_in_stage(target, steps, address) {
      @answer(address)
    } else {
      target.answer(address)
    },
  )

  prove every prefix: Prefix {
    identical(
      live.stored(prefix),
      if position_of(steps, prefix) < count { target.stored(prefix) } else { @stored(prefix) },
    )
  } by {
    @stored_partway(target, steps, count, prefix)
  }

  if @deciding_with(target, address) is some(longest) {
    turn = position_of(steps, longest)
    if count <= turn {
      // If the longest prefix is still to be added, then none of the others has had its step.
      prove every prefix: Prefix {
        if @stored(longest) is none and prefix.contains(address) {
          position_of(steps, prefix) >= turn
        }
      } by {
        prove turn < steps.size and steps[turn] is :add(_, _)
        if position_of(steps, prefix) < turn {
          inner_addition_comes_first(steps, position_of(steps, prefix), turn)
        }
      }

      live.same_answer(self, address, longest)
    } else {
      // Any prefix that's still to have its step is hidden by one that stays.
      staying = target.deciding(address)
      prove every prefix: Prefix {
        if prefix.contains(address) and count <= position_of(steps, prefix) < steps.size {
          staying is some(found) and prefix.covers(found) and prefix != found
        }
      } by {
        if target.stored(longest) is none {
          later = steps[position_of(steps, prefix)]
          if staying is some(found) { blocks.nested_or_apart(prefix.block, found.block) }
          inner_removal_was_freed(steps, turn, position_of(steps, prefix))
          prove steps[turn] is :remove(_, _) and later.prefix().block.covers(longest.block)
          prove every k in 0..turn {
            if steps[k].frees(steps[turn]) {
              steps[k].prefix().contains(address) and target.stored(steps[k].prefix()) is not none
            }
          }
        }
      }

      prove every prefix: Prefix {
        if prefix.contains(address) {
          identical(live.stored(prefix), target.stored(prefix))
            or staying is some(found) and prefix.covers(found) and prefix != found
        }
      }

      live.same_answer(target, address, staying else longest)
    }
  } else {
    prove live.deciding(address) is none
      and @deciding(address) is none
      and target.deciding(address) is none
  }
}
