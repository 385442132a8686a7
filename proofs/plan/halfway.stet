// The halfway table, which is what a plan's first part leaves, and the removals that come before
// and after it. `list_removals` claims to find just these.

part of prefixes

// Whether the entry is on its way out, and the fallback is the old answer or the new one of each
// address that it decides.
spec fn is_spare<V: Owned + Copy + Equal>(node: Node<V>, target: Trie<V>, fallback: V?) -> Bool {
  target.stored(node.block) is none
    and (node.value == fallback or every address: U128 {
      if decides(node, address) { target.answer(address) == fallback }
    })
}

spec fn decides<V: Owned + Copy>(node: Node<V>, address: U128) -> Bool {
  node.block.contains(address)
    and node.lower.answer(address) is none
    and node.upper.answer(address) is none
}

spec fn kept_value<V: Owned + Copy + Equal>(node: Node<V>, target: Trie<V>, fallback: V?) -> V? {
  if is_spare(node, target, fallback) { none } else { node.value }
}

// The entries that are left once the spare ones have gone, from the top down.
spec fn pruned<V: Owned + Copy + Equal>(held: Trie<V>, target: Trie<V>, fallback: V?) -> Trie<V> {
  claim every region: Block {
    if held.is_within(region) { result.is_within(region) }
  }

  claim if held is :empty { result is :empty }
  claim result.count() <= held.count()

  :node(node) = held else return :empty
  value = kept_value(node, target, fallback)
  Trie.join(
    node.block,
    value,
    pruned(node.lower, target, value else fallback),
    pruned(node.upper, target, value else fallback),
  )
}

spec fn Table.halfway_to<V: Owned + Copy + Equal>(self, target: Table<V>) -> Table<V> {
  root = pruned(@trie, target.trie, none)
  Table { width: @width, size: root.count(), trie: root }
}

proof fn pruning_keeps_what_stays<V: Owned + Copy + Equal>(
  held: Trie<V>,
  target: Trie<V>,
  fallback: V?,
  block: Block,
) {
  spec left = pruned(held, target, fallback).stored(block)
  claim identical(left, held.stored(block)) or left is none and target.stored(block) is none

  if held is :node(node) {
    background = kept_value(node, target, fallback) else fallback
    pruning_keeps_what_stays(node.lower, target, background, block)
    pruning_keeps_what_stays(node.upper, target, background, block)
  }
}

proof fn Table.halfway_keeps_what_stays<V: Owned + Copy + Equal>(self, target: Table<V>) {
  require target.width == @width
  claim every prefix: Prefix {
    left = @halfway_to(target).stored(prefix)
    identical(left, @stored(prefix)) or left is none and target.stored(prefix) is none
  } by {
    pruning_keeps_what_stays(@trie, target.trie, none, prefix.block)
  }
}

// The early removals or the late ones, in the order of `entries`.
spec fn removals<V: Owned + Copy + Equal>(
  held: Trie<V>,
  target: Table<V>,
  fallback: V?,
  are_early: Bool,
) -> [Step<V>] {
  :node(node) = held else return []
  background = kept_value(node, target.trie, fallback) else fallback
  own_removal(node, target, fallback, are_early)
    + removals(node.lower, target, background, are_early)
    + removals(node.upper, target, background, are_early)
}

spec fn own_removal<V: Owned + Copy + Equal>(
  node: Node<V>,
  target: Table<V>,
  fallback: V?,
  is_early: Bool,
) -> [Step<V>] {
  claim result.size <= 1 and every step in result { step.prefix().block == node.block }

  value = node.value else return []
  if target.trie.stored(node.block) is not none { return [] }
  if is_spare(node, target.trie, fallback) != is_early { return [] }
  if not space(target.width).covers(node.block) { return [] }
  [Step.remove(Prefix { width: target.width, block: node.block }, value)].list()
}

// Whether the block's entry is removed in that part of the plan.
spec fn goes<V: Owned + Copy + Equal>(
  held: Trie<V>,
  target: Table<V>,
  fallback: V?,
  is_early: Bool,
  block: Block,
) -> Bool {
  held.stored(block) is not none
    and target.trie.stored(block) is none
    and (pruned(held, target.trie, fallback).stored(block) is none) == is_early
}

proof fn removals_are_sound<V: Owned + Copy + Equal>(
  held: Trie<V>,
  target: Table<V>,
  fallback: V?,
  are_early: Bool,
  step: Step<V>,
) {
  require is_among(step, removals(held, target, fallback, are_early))
  claim step is :remove(_, _) and step.prefix().width == target.width
  claim identical(held.stored(step.prefix().block), step.before())
  claim goes(held, target, fallback, are_early, step.prefix().block)

  if held is :node(node) {
    background = kept_value(node, target.trie, fallback) else fallback
    if is_among(step, removals(node.lower, target, background, are_early)) {
      removals_are_sound(node.lower, target, background, are_early, step)
    } else if is_among(step, removals(node.upper, target, background, are_early)) {
      removals_are_sound(node.upper, target, background, are_early, step)
    } else {
      prove step.prefix().block == node.block
    }
  }
}

proof fn removals_are_complete<V: Owned + Copy + Equal>(
  held: Trie<V>,
  target: Table<V>,
  fallback: V?,
  are_early: Bool,
  prefix: Prefix,
) {
  require held.is_within(space(target.width)), prefix.width == target.width
  claim if goes(held, target, fallback, are_early, prefix.block) {
    has_step(removals(held, target, fallback, are_early), prefix)
  }

  if held is :node(node) {
    background = kept_value(node, target.trie, fallback) else fallback
    removals_are_complete(node.lower, target, background, are_early, prefix)
    removals_are_complete(node.upper, target, background, are_early, prefix)
  }
}
