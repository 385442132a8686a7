// A table's entries, as a binary trie that skips the levels at which nothing happens. A node either
// holds an entry or joins two others, so there are fewer than two nodes for each entry.

import u128 { U128 }
import ./blocks { Block }

pub type Trie<V: Owned + Copy> = empty | node(Node<V>)

pub type Node<V: Owned + Copy> {
  pub readonly block: Block,
  pub readonly value: V?,
  pub readonly lower: Trie<V>,
  pub readonly upper: Trie<V>,
}
  claim @lower.is_within(@block.lower()) and @upper.is_within(@block.upper())
  claim if @block.is_single() { @lower is :empty and @upper is :empty }
  claim @value is not none or @lower is :node(_) and @upper is :node(_)

pub spec fn Trie.is_within(self, region: Block) -> Bool {
  if self is :node(node) { region.covers(node.block) } else { true }
}

// The value of the entry for exactly this block.
pub spec fn Trie.stored(self, block: Block) -> V? {
  :node(node) = self else return none
  if not node.block.covers(block) { return none }
  if node.block == block { return node.value }
  node.lower.stored(block) else node.upper.stored(block)
}

// The value of the deepest entry that contains the address.
pub spec fn Trie.answer(self, address: U128) -> V? {
  :node(node) = self else return none
  if not node.block.contains(address) { return none }
  node.lower.answer(address) else node.upper.answer(address) else node.value
}

// The value of the deepest entry that covers the block, which may be the block's own.
pub spec fn Trie.covering(self, block: Block) -> V? {
  :node(node) = self else return none
  if not node.block.covers(block) { return none }
  node.lower.covering(block) else node.upper.covering(block) else node.value
}

// Where that entry is, if there is one.
pub spec fn Trie.innermost(self, block: Block) -> Block? {
  claim if result is some(found) {
    found.covers(block)
      and @stored(found) is not none
      and identical(@stored(found), @covering(block))
  } else {
    @covering(block) is none
  }

  claim every outer: Block {
    if outer.covers(block) and @stored(outer) is not none {
      result is some(found) and outer.covers(found)
    }
  }

  :node(node) = self else return none
  if not node.block.covers(block) { return none }
  node.lower.innermost(block) else node.upper.innermost(block) else node.value.map(_ => node.block)
}

pub proof fn Trie.covering_is_answer(self, single: Block) {
  require single.is_single()
  claim identical(@covering(single), @answer(single.first))
}

pub spec fn Trie.agrees_in(self, region: Block, other: Trie<V>) -> Bool {
  every address: U128 {
    if region.contains(address) { identical(@answer(address), other.answer(address)) }
  }
}

// The number of entries.
pub spec fn Trie.count(self) -> Int {
  claim result >= 0

  :node(node) = self else return 0
  Int(node.value is not none) + node.lower.count() + node.upper.count()
}

pub proof fn Trie.answers_need_entries(self, address: U128) {
  claim if @answer(address) is not none { @count() > 0 }
}

// For claims: an address that the trie has an answer for, unless it's empty.
pub spec fn Trie.covered_address(self) -> U128 {
  claim self is :empty or @answer(result) is not none

  :node(node) = self else return u128.zero
  if node.value is none { node.lower.covered_address() } else { node.block.first }
}

pub fn Trie.get(self, block: Block) -> read V? {
  claim identical(result, @stored(block))
  claim terminates

  :node(node) = self else return none
  if not node.block.covers(block) { return none }
  if node.block == block { return try node.value }
  proof blocks.in_a_half(node.block, block)
  if node.block.lower().covers(block) { node.lower.get(block) } else { node.upper.get(block) }
}

// Returns the node of the smallest entry that contains the address.
pub fn Trie.longest_match(self, address: U128) -> read Node<V>? {
  claim if result is some(found) {
    found.block.contains(address)
      and found.value is not none
      and identical(found.value, @stored(found.block))
      and identical(found.value, @answer(address))
  } else {
    @answer(address) is none
  }

  claim every block: Block {
    if block.contains(address) and @stored(block) is not none {
      result is some(found) and block.covers(found.block)
    }
  }

  claim terminates

  :node(node) = self else return none
  if not node.block.contains(address) { return none }

  deeper = if node.block.lower().contains(address) {
    node.lower.longest_match(address)
  } else {
    node.upper.longest_match(address)
  }

  if deeper is none and node.value is not none { node } else { deeper }
}

// The entries in order of their first addresses, with a block before those inside it.
pub spec fn Trie.listed(self) -> [(Block, V)] {
  claim result.size == @count()
  claim every item in result { identical(@stored(item.0), some(item.1)) }
  claim every i in 0..result.size {
    every j in 0..i { result[j].0.precedes(result[i].0) }
  }

  :node(node) = self else return []
  own = if node.value is some(value) { [(node.block, value)].list() } else { [] }
  own + node.lower.listed() + node.upper.listed()
}

pub fn Trie.list_into(self, edit items: List<(Block, read V)>) {
  from self
  claim identical(items, old items + @listed())
  claim terminates

  :node(node) = self else return
  if node.value is some(value) { items.push((node.block, value)) }
  node.lower.list_into(edit items)
  node.upper.list_into(edit items)
}

pub proof fn Trie.lists_every_entry(self, block: Block) {
  claim if @stored(block) is not none {
    any item in @listed() { item.0 == block }
  }

  if self is :node(node) {
    node.lower.lists_every_entry(block)
    node.upper.lists_every_entry(block)
  }
}

// Returns the value that the block had before.
pub fn Trie.insert(edit self, block: Block, take value: V) -> V? {
  claim identical(result, (old self).stored(block))
  claim every other: Block {
    identical(
      @stored(other),
      if other == block { some(old value) } else { (old self).stored(other) },
    )
  }

  claim @count() == (old self).count() + Int(result is none)
  claim every region: Block {
    if (old self).is_within(region) and region.covers(block) { @is_within(region) }
  }

  claim terminates

  if edit self is :node(node) and node.block.covers(block) {
    if node.block == block { return replace(edit node.value, value) }
    proof blocks.in_a_half(node.block, block)
    if node.block.lower().covers(block) { return node.lower.insert(block, value) }
    return node.upper.insert(block, value)
  }

  self = :node(replace(edit self, :empty).with_outside(block, value))
  none
}

// Adds an entry for a block that isn't inside the top node.
fn Trie.with_outside(take self, block: Block, take value: V) -> Node<V> {
  proved require not (self is :node(top) and top.block.covers(block))

  :node(node) = take self else return Node.leaf(block, value)
  proof blocks.nested_or_apart(block, node.block)
  proof blocks.in_a_half(block, node.block)
  if block.is_before(node.block) { return Node.fork(Node.leaf(block, value), node) }
  if node.block.is_before(block) { return Node.fork(node, Node.leaf(block, value)) }

  if block.lower().covers(node.block) {
    Node { block, value, lower: :node(node), upper: :empty }
  } else {
    Node { block, value, lower: :empty, upper: :node(node) }
  }
}

fn Node.leaf(block: Block, take value: V) -> Node<V> {
  Node { block, value, lower: :empty, upper: :empty }
}

fn Node.fork(take lower: Node<V>, take upper: Node<V>) -> Node<V> {
  proved require lower.block.is_before(upper.block)

  block = lower.block.span(upper.block)
  Node { block, value: none, lower: :node(lower), upper: :node(upper) }
}

// Returns the value that the block had.
pub fn Trie.remove(edit self, block: Block) -> V? {
  claim identical(result, (old self).stored(block))
  claim every other: Block {
    identical(@stored(other), if other == block { none } else { (old self).stored(other) })
  }

  claim @count() == (old self).count() - Int(result is not none)
  claim every region: Block {
    if (old self).is_within(region) { @is_within(region) }
  }

  claim terminates

  :node(node) = edit self else return none
  if not node.block.covers(block) { return none }

  proof blocks.in_a_half(node.block, block)
  removed = if node.block == block {
    node.value.take()
  } else if node.block.lower().covers(block) {
    node.lower.remove(block)
  } else {
    node.upper.remove(block)
  }

  if node.value is none and (node.lower is :empty or node.upper is :empty) {
    child = if node.lower is :empty {
      replace(edit node.upper, :empty)
    } else {
      replace(edit node.lower, :empty)
    }

    self = child
  }

  removed
}

pub fn Trie.count_entries(self) -> Int {
  claim result == @count()
  claim terminates

  :node(node) = self else return 0
  Int(node.value is not none) + node.lower.count_entries() + node.upper.count_entries()
}

// Whether a trie is made of an entry for the whole region, if there's a value, and of two halves.
pub spec fn Trie.is_made_of(
  self,
  region: Block,
  value: V?,
  lower: Trie<V>,
  upper: Trie<V>,
) -> Bool {
  @is_within(region)
    and lower.is_within(region.lower())
    and upper.is_within(region.upper())
    and (not region.is_single() or lower is :empty and upper is :empty)
    and @count() == Int(value is not none) + lower.count() + upper.count()
    and every address: U128 {
      if region.contains(address) {
        identical(@answer(address), lower.answer(address) else upper.answer(address) else value)
      }
    }
}

// The same, of the entries themselves and not just their answers.
pub spec fn Trie.has_entries_of(
  self,
  region: Block,
  value: V?,
  lower: Trie<V>,
  upper: Trie<V>,
) -> Bool {
  opaque

  every block: Block {
    if region.covers(block) {
      identical(
        @stored(block),
        if block == region { value } else { lower.stored(block) else upper.stored(block) },
      ) and identical(@covering(block), lower.covering(block) else upper.covering(block) else value)
    }
  }
}

// Takes the trie apart, into the region's own value and the entries in each half.
internal fn Trie.split(take self, region: Block) -> (V?, Trie<V>, Trie<V>) {
  proved require @is_within(region)
  claim (old self).is_made_of(region, result.0, result.1, result.2)
  claim (old self).has_entries_of(region, result.0, result.1, result.2)

  :node(node) = take self else return (none, :empty, :empty)
  if node.block == region { return (node.value, node.lower, node.upper) }

  proof blocks.in_a_half(region, node.block)
  if region.lower().covers(node.block) {
    (none, :node(node), :empty)
  } else {
    (none, :empty, :node(node))
  }
}

// The opposite of `split`.
internal fn Trie.join(
  region: Block,
  take value: V?,
  take lower: Trie<V>,
  take upper: Trie<V>,
) -> Trie<V> {
  proved require lower.is_within(region.lower()), upper.is_within(region.upper())
  proved require not region.is_single() or lower is :empty and upper is :empty
  claim result.is_made_of(region, old value, old lower, old upper)
  claim result.has_entries_of(region, old value, old lower, old upper)

  if value is none and lower is :empty { return upper }
  if value is none and upper is :empty { return lower }
  :node(Node { block: region, value, lower, upper })
}

// Makes `value` the answer for the region's uncovered addresses. Returns whether that added an
// entry.
internal fn Trie.fall_back_on(edit self, region: Block, take value: V?) -> Bool {
  proved require @is_within(region)
  claim @is_within(region) and @count() == (old self).count() + Int(result)
  claim result == (old value is not none and (old self).stored(region) is none)
  claim every address: U128 {
    if region.contains(address) {
      identical(@answer(address), (old self).answer(address) else old value)
    }
  }

  claim every block: Block {
    if region.covers(block) {
      identical(
        @stored(block),
        (old self).stored(block) else if block == region { old value } else { none },
      )
    }
  }

  if value is none { return false }
  (own, lower, upper) = replace(edit self, :empty).split(region)
  is_new = own is none
  self = Trie.join(region, own else value, lower, upper)
  is_new
}
