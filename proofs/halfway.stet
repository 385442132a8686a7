// The table that a plan's first removals leave, and the proofs that they're safe and that no other
// removal would be.

part of prefixes

// Whether the entry is on its way out, and the fallback is the old answer or the new one of each
// address that it decides.
spec fn is_spare<V: Owned + Copy + Equal>(node: Node<V>, target: Trie<V>, fallback: V?) -> Bool {
  target.stored(node.block) is none
    and (node.value == fallback or every address: U128 {
      if decides(node, address) { target.answer(address) == fallback }
    })
}

spec fn decides<V: Owned + Copy>(node: Node<V>, address: U128) -> Bool {
  node.block.contains(address)
    and node.lower.answer(address) is none
    and node.upper.answer(address) is none
}

spec fn kept_value<V: Owned + Copy + Equal>(node: Node<V>, target: Trie<V>, fallback: V?) -> V? {
  if is_spare(node, target, fallback) { none } else { node.value }
}

// The entries that are left once the spare ones have gone, from the top down.
spec fn pruned<V: Owned + Copy + Equal>(held: Trie<V>, target: Trie<V>, fallback: V?) -> Trie<V> {
  claim every region: Block {
    if held.is_within(region) { result.is_within(region) }
  }

  claim if held is :empty { result is :empty }
  claim result.count() <= held.count()

  :node(node) = held else return :empty
  value = kept_value(node, target, fallback)
  Trie.join(
    node.block,
    value,
    pruned(node.lower, target, value else fallback),
    pruned(node.upper, target, value else fallback),
  )
}

spec fn Table.halfway_to<V: Owned + Copy + Equal>(self, target: Table<V>) -> Table<V> {
  root = pruned(@trie, target.trie, none)
  Table { width: @width, size: root.count(), trie: root }
}

proof fn pruning_keeps_what_stays<V: Owned + Copy + Equal>(
  held: Trie<V>,
  target: Trie<V>,
  fallback: V?,
  block: Block,
) {
  spec left = pruned(held, target, fallback).stored(block)
  claim identical(left, held.stored(block)) or left is none and target.stored(block) is none

  if held is :node(node) {
    background = kept_value(node, target, fallback) else fallback
    pruning_keeps_what_stays(node.lower, target, background, block)
    pruning_keeps_what_stays(node.upper, target, background, block)
  }
}

proof fn pruning_is_safe<V: Owned + Copy + Equal>(
  held: Trie<V>,
  target: Trie<V>,
  fallback: V?,
  address: U128,
) {
  spec left = pruned(held, target, fallback).answer(address)
  claim if held.answer(address) is none {
    left is none
  } else {
    (left else fallback) == held.answer(address) or (left else fallback) == target.answer(address)
  }

  if held is :node(node) {
    background = kept_value(node, target, fallback) else fallback
    pruning_is_safe(node.lower, target, background, address)
    pruning_is_safe(node.upper, target, background, address)
  }
}

// An address that the entry for this block still has to hide from its fallback.
spec fn is_needed_by<V: Owned + Copy + Equal>(
  held: Trie<V>,
  target: Trie<V>,
  fallback: V?,
  block: Block,
  address: U128,
) -> Bool {
  exposed = pruned(held, target, fallback).answer_without(block, address) else fallback
  block.contains(address)
    and held.answer(address) is not none
    and exposed != held.answer(address)
    and exposed != target.answer(address)
}

proof fn pruning_leaves_nothing_spare<V: Owned + Copy + Equal>(
  held: Trie<V>,
  target: Trie<V>,
  fallback: V?,
  block: Block,
) {
  require pruned(held, target, fallback).stored(block) is not none, target.stored(block) is none
  claim any address: U128 { is_needed_by(held, target, fallback, block, address) }

  if held is :node(node) {
    background = kept_value(node, target, fallback) else fallback
    lower = pruned(node.lower, target, background)
    if block == node.block {
      prove every address: U128 {
        if decides(node, address) and target.answer(address) != fallback {
          is_needed_by(held, target, fallback, block, address)
        }
      } by {
        pruning_is_safe(node.lower, target, background, address)
        pruning_is_safe(node.upper, target, background, address)
      }
    } else if lower.stored(block) is not none {
      pruning_leaves_nothing_spare(node.lower, target, background, block)
      prove every address: U128 {
        if is_needed_by(node.lower, target, background, block, address) {
          is_needed_by(held, target, fallback, block, address)
        }
      }
    } else {
      pruning_leaves_nothing_spare(node.upper, target, background, block)
      prove every address: U128 {
        if is_needed_by(node.upper, target, background, block, address) {
          is_needed_by(held, target, fallback, block, address)
        }
      }
    }
  }
}

// The early removals or the late ones, in the order of `entries`.
spec fn removals<V: Owned + Copy + Equal>(
  held: Trie<V>,
  target: Table<V>,
  fallback: V?,
  are_early: Bool,
) -> [Step<V>] {
  :node(node) = held else return []
  background = kept_value(node, target.trie, fallback) else fallback
  own_removal(node, target, fallback, are_early)
    + removals(node.lower, target, background, are_early)
    + removals(node.upper, target, background, are_early)
}

spec fn own_removal<V: Owned + Copy + Equal>(
  node: Node<V>,
  target: Table<V>,
  fallback: V?,
  is_early: Bool,
) -> [Step<V>] {
  claim result.size <= 1 and every step in result { step.prefix().block == node.block }

  value = node.value else return []
  if target.trie.stored(node.block) is not none { return [] }
  if is_spare(node, target.trie, fallback) != is_early { return [] }
  if not space(target.width).covers(node.block) { return [] }
  [Step.remove(Prefix { width: target.width, block: node.block }, value)].list()
}

// Whether the block's entry is removed in that part of the plan.
spec fn goes<V: Owned + Copy + Equal>(
  held: Trie<V>,
  target: Table<V>,
  fallback: V?,
  is_early: Bool,
  block: Block,
) -> Bool {
  held.stored(block) is not none
    and target.trie.stored(block) is none
    and (pruned(held, target.trie, fallback).stored(block) is none) == is_early
}

proof fn removals_are_sound<V: Owned + Copy + Equal>(
  held: Trie<V>,
  target: Table<V>,
  fallback: V?,
  are_early: Bool,
  step: Step<V>,
) {
  require is_among(step, removals(held, target, fallback, are_early))
  claim step is :remove(_, _) and step.prefix().width == target.width
  claim identical(held.stored(step.prefix().block), step.before())
  claim goes(held, target, fallback, are_early, step.prefix().block)

  if held is :node(node) {
    background = kept_value(node, target.trie, fallback) else fallback
    if is_among(step, removals(node.lower, target, background, are_early)) {
      removals_are_sound(node.lower, target, background, are_early, step)
    } else if is_among(step, removals(node.upper, target, background, are_early)) {
      removals_are_sound(node.upper, target, background, are_early, step)
    } else {
      prove step.prefix().block == node.block
    }
  }
}

spec fn all_precede<V: Owned + Copy>(sooner: [Step<V>], later: [Step<V>]) -> Bool {
  every a in sooner {
    every b in later { a.precedes(b) }
  }
}

proof fn joins_in_order<V: Owned + Copy>(sooner: [Step<V>], later: [Step<V>]) {
  require are_in_listed_order(sooner), are_in_listed_order(later), all_precede(sooner, later)
  claim are_in_listed_order(sooner + later)
}

proof fn removals_are_in_order<V: Owned + Copy + Equal>(
  held: Trie<V>,
  target: Table<V>,
  fallback: V?,
  are_early: Bool,
) {
  spec steps = removals(held, target, fallback, are_early)
  claim every step in steps { held is :node(top) and top.block.covers(step.prefix().block) }
  claim are_in_listed_order(steps)

  if held is :node(node) {
    background = kept_value(node, target.trie, fallback) else fallback
    removals_are_in_order(node.lower, target, background, are_early)
    removals_are_in_order(node.upper, target, background, are_early)
    lower = removals(node.lower, target, background, are_early)
    upper = removals(node.upper, target, background, are_early)
    own = own_removal(node, target, fallback, are_early)
    prove every step in lower {
      node.block.lower().covers(step.prefix().block) and not node.block.is_single()
    }

    prove every step in upper {
      node.block.upper().covers(step.prefix().block) and not node.block.is_single()
    }

    prove every step in own + lower {
      step.prefix().block == node.block or node.block.lower().covers(step.prefix().block)
    }

    joins_in_order(own, lower)
    joins_in_order(own + lower, upper)
  }
}

proof fn removals_are_complete<V: Owned + Copy + Equal>(
  held: Trie<V>,
  target: Table<V>,
  fallback: V?,
  are_early: Bool,
  prefix: Prefix,
) {
  require held.is_within(space(target.width)), prefix.width == target.width
  claim if goes(held, target, fallback, are_early, prefix.block) {
    has_step(removals(held, target, fallback, are_early), prefix)
  }

  if held is :node(node) {
    background = kept_value(node, target.trie, fallback) else fallback
    removals_are_complete(node.lower, target, background, are_early, prefix)
    removals_are_complete(node.upper, target, background, are_early, prefix)
  }
}
