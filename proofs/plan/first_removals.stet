// The proof that a plan's first part leaves no removal that it could have made. Each entry of the
// halfway table that's still to go is hiding some address from a wrong answer.

part of prefixes

proof fn Table.plan_removes_first<V: Owned + Copy + Equal>(
  self,
  target: Table<V>,
  steps: [Step<V>],
) {
  require @is_plan_to(target, steps)
  claim @removes_first(target, steps)

  (halfway, second) = (@halfway_to(target), @early_count(target))
  count = first_addition(steps)

  // The first add or change, if there is one, comes straight after the first part.
  prove count == second or count == steps.size by {
    if second < count < steps.size {
      second_part_begins_with_addition(steps[second..], count - second)
    }
  }

  @first_part_arrives(target, steps)
  prove every later in count..steps.size {
    every live: Table<V> {
      if steps[later] is :remove(_, _)
          and live.is_result_of(self, steps[..count] + [steps[later]]) {
        any address: Address { live.misroutes(self, target, address) }
      }
    }
  } by {
    prove halfway.is_difference(target, steps[later])
    @removal_misroutes(target, steps[later].prefix(), live)
  }
}

proof fn Table.removal_misroutes<V: Owned + Copy + Equal>(
  self,
  target: Table<V>,
  removed: Prefix,
  live: Table<V>,
) {
  require target.width == @width, live.lacks_only(@halfway_to(target), removed)
  require @halfway_to(target).stored(removed) is not none, target.stored(removed) is none
  claim any address: Address { live.misroutes(self, target, address) }

  pruning_leaves_nothing_spare(@trie, target.trie, none, removed.block)
  prove every number: U128 {
    if is_needed_by(@trie, target.trie, none, removed.block, number) {
      any address: Address { live.misroutes(self, target, address) }
    }
  } by {
    needy = Address { width: @width, number }
    live.answers_without(@halfway_to(target), removed, needy)
  }
}

// Whether this table has the other's entries, but for one.
spec fn Table.lacks_only(self, other: Table<V>, removed: Prefix) -> Bool {
  @width == other.width and every prefix: Prefix {
    identical(@stored(prefix), if prefix == removed { none } else { other.stored(prefix) })
  }
}

proof fn Table.answers_without(self, other: Table<V>, removed: Prefix, address: Address) {
  require @lacks_only(other, removed), removed.contains(address), address.width == @width
  claim identical(@answer(address), answer_without(other.trie, removed.block, address.number))

  if @deciding(address) is some(found) {
    prove identical(other.trie.stored(found.block), @answer(address))
      and found.block != removed.block
  }

  if innermost_without(other.trie, removed.block, address.number) is some(block) {
    prove space(@width).covers(block)
    next = Prefix { width: @width, block }
    prove next.contains(address) and @stored(next) is not none
    prove @deciding(address) is some(found) and found.block == block
  }
}

// An address that the entry for this block still has to hide from its fallback.
spec fn is_needed_by<V: Owned + Copy + Equal>(
  held: Trie<V>,
  target: Trie<V>,
  fallback: V?,
  block: Block,
  address: U128,
) -> Bool {
  exposed = answer_without(pruned(held, target, fallback), block, address) else fallback
  block.contains(address)
    and held.answer(address) is not none
    and exposed != held.answer(address)
    and exposed != target.answer(address)
}

proof fn pruning_leaves_nothing_spare<V: Owned + Copy + Equal>(
  held: Trie<V>,
  target: Trie<V>,
  fallback: V?,
  block: Block,
) {
  require pruned(held, target, fallback).stored(block) is not none, target.stored(block) is none
  claim any address: U128 { is_needed_by(held, target, fallback, block, address) }

  if held is :node(node) {
    background = kept_value(node, target, fallback) else fallback
    lower = pruned(node.lower, target, background)
    if block == node.block {
      prove every address: U128 {
        if decides(node, address) and target.answer(address) != fallback {
          is_needed_by(held, target, fallback, block, address)
        }
      } by {
        pruning_is_safe(node.lower, target, background, address)
        pruning_is_safe(node.upper, target, background, address)
      }
    } else if lower.stored(block) is not none {
      pruning_leaves_nothing_spare(node.lower, target, background, block)
      prove every address: U128 {
        if is_needed_by(node.lower, target, background, block, address) {
          is_needed_by(held, target, fallback, block, address)
        }
      }
    } else {
      pruning_leaves_nothing_spare(node.upper, target, background, block)
      prove every address: U128 {
        if is_needed_by(node.upper, target, background, block, address) {
          is_needed_by(held, target, fallback, block, address)
        }
      }
    }
  }
}

// The answer that an address would have if one block's entry were removed.
spec fn answer_without<V: Owned + Copy>(held: Trie<V>, skipped: Block, address: U128) -> V? {
  claim if held.answer(address) is none { result is none }

  :node(node) = held else return none
  if not node.block.contains(address) { return none }
  answer_without(node.lower, skipped, address)
    else answer_without(node.upper, skipped, address)
    else if node.block == skipped { none } else { node.value }
}

// Where that answer is from, if there is one.
spec fn innermost_without<V: Owned + Copy>(held: Trie<V>, skipped: Block, address: U128) -> Block? {
  claim if result is some(found) {
    found.contains(address)
      and found != skipped
      and held.stored(found) is not none
      and identical(held.stored(found), answer_without(held, skipped, address))
  } else {
    answer_without(held, skipped, address) is none
  }

  claim every outer: Block {
    if outer.contains(address) and outer != skipped and held.stored(outer) is not none {
      result is some(found) and outer.covers(found)
    }
  }

  :node(node) = held else return none
  if not node.block.contains(address) { return none }
  innermost_without(node.lower, skipped, address)
    else innermost_without(node.upper, skipped, address)
    else if node.block == skipped { none } else { node.value.map(_ => node.block) }
}
