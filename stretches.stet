// A trie as seen from a range of addresses. Unlike a view, it's only ever cut where the trie has an
// edge, so a walk spends nothing on the levels that the trie skips.

import u128 { U128 }
import ./blocks { Block }
import ./trie { Node, Trie }

pub type Stretch<V: Owned + Copy> {
  pub readonly first: U128,
  pub readonly last: U128,
  // The deepest node that has all of the range's edges, if there are any.
  top: read Node<V>?,
  // The answer that the entries above that node give the range.
  pub readonly inherited: read V?,
}
  claim @first <= @last
  claim if @top is some(node) { @first <= edge_of(node.block, @first, @last) < @last }

pub spec fn Stretch.answer(self, address: U128) -> V? {
  if @top is some(node) { Trie.node(node).answer(address) else @inherited } else { @inherited }
}

// Whether the stretch has these ends, and the other's answers between them.
pub spec fn Stretch.is_part_of(self, whole: Stretch<V>, first: U128, last: U128) -> Bool {
  @first == first and @last == last and every address: U128 {
    if first <= address <= last { identical(@answer(address), whole.answer(address)) }
  }
}

internal fn Stretch.of(root: Trie<V>, first: U128, last: U128, inherited: read V?) -> Stretch<V> {
  proved require first <= last
  claim result.first == first and result.last == last
  claim every address: U128 {
    if first <= address <= last {
      identical(result.answer(address), root.answer(address) else inherited)
    }
  }

  :node(node) = root else return Stretch { first, last, top: none, inherited }
  Stretch.under(node, first, last, inherited)
}

fn Stretch.under(node: Node<V>, first: U128, last: U128, inherited: read V?) -> Stretch<V> {
  proved require first <= last
  claim result.first == first and result.last == last
  claim every address: U128 {
    if first <= address <= last {
      identical(result.answer(address), Trie.node(node).answer(address) else inherited)
    }
  }

  claim terminates

  block = node.block
  if last < block.first or block.last < first {
    return Stretch { first, last, top: none, inherited }
  }

  if block.contains(first) and block.contains(last) {
    background: read V? = if node.value is some(value) { value } else { inherited }
    is_leaf = node.lower is :empty and node.upper is :empty
    if is_leaf or last <= block.lower().last {
      return Stretch.of(node.lower, first, last, background)
    }

    if block.lower().last < first { return Stretch.of(node.upper, first, last, background) }
  }

  Stretch { first, last, top: node, inherited }
}

// Returns an address to cut the range after, or none if all of it has the inherited answer.
pub fn Stretch.edge(self) -> U128? {
  claim if result is some(edge) {
    @first <= edge < @last
  } else {
    every address: U128 { identical(@answer(address), @inherited) }
  }

  edge_of((try @top).block, @first, @last)
}

// A range that sticks out of the block is cut where it does, and any other at the block's middle.
fn edge_of(block: Block, first: U128, last: U128) -> U128 {
  if first < block.first { return block.first.wrapping_sub(U128 { low: 1 }) }
  if block.last < last { block.last } else { block.lower().last }
}

// Returns the range up to and including `edge`, and the rest of it.
internal fn Stretch.cut(self, edge: U128) -> (Stretch<V>, Stretch<V>) {
  proved require @first <= edge < @last
  claim result.0.is_part_of(self, @first, edge)
  claim result.1.is_part_of(self, result.1.first, @last)
    and result.1.first.value() == edge.value() + 1

  (@part(@first, edge), @part(edge.wrapping_add(U128 { low: 1 }), @last))
}

// The stretch for some of this one's addresses.
internal fn Stretch.part(self, first: U128, last: U128) -> Stretch<V> {
  proved require @first <= first <= last <= @last
  claim result.is_part_of(self, first, last)

  node = @top else return Stretch { first, last, top: none, inherited: @inherited }
  Stretch.under(node, first, last, @inherited)
}

// Returns the lowest address in the range that the two answer differently.
internal fn Stretch.first_difference<V: Owned + Copy + Equal>(self, other: Stretch<V>) -> U128? {
  proved require other.first == @first, other.last == @last
  claim if result is some(found) {
    @first <= found <= @last and @answer(found) != other.answer(found)
  }

  claim every address: U128 {
    if @first <= address <= @last and @answer(address) != other.answer(address) {
      result is some(found) and found <= address
    }
  }

  claim terminates
  decreases @last.value() - @first.value()

  edge = @edge()
    else other.edge()
    else return if @inherited == other.inherited { none } else { @first }
  (lower, upper) = @cut(edge)
  (other_lower, other_upper) = other.cut(edge)

  // allow(deep-input): each table has at most 128 levels, and three edges at each.
  lower.first_difference(other_lower) else upper.first_difference(other_upper)
}
