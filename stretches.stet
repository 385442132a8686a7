// A trie as seen from a range of addresses. Unlike a view, it's only ever cut where the trie has an
// edge, so a walk spends nothing on the levels that the trie skips.

import u128 { U128 }
import ./trie { Node, Trie }

pub type Stretch<V: Owned + Copy> {
  pub readonly first: U128,
  pub readonly last: U128,
  // The deepest node that has all of the range's edges, if there are any.
  top: read Node<V>?,
  // The answer that the entries above that node give the range.
  pub readonly inherited: read V?,
}
  claim @first <= @last
  claim if @top is some(node) {
    @first < @last and @first <= node.block.last and node.block.first <= @last
  }

pub spec fn Stretch.answer(self, address: U128) -> V? {
  if @top is some(node) { Trie.node(node).answer(address) else @inherited } else { @inherited }
}

internal fn Stretch.of(root: Trie<V>, first: U128, last: U128, inherited: read V?) -> Stretch<V> {
  proved require first <= last

  :node(node) = root else return Stretch { first, last, top: none, inherited }
  Stretch.under(node, first, last, inherited)
}

fn Stretch.under(node: Node<V>, first: U128, last: U128, inherited: read V?) -> Stretch<V> {
  proved require first <= last

  block = node.block
  if last < block.first or block.last < first {
    return Stretch { first, last, top: none, inherited }
  }

  if block.contains(first) and block.contains(last) {
    background: read V? = if node.value is some(value) { value } else { inherited }
    is_leaf = node.lower is :empty and node.upper is :empty
    if is_leaf or last <= block.lower().last {
      return Stretch.of(node.lower, first, last, background)
    }

    if block.lower().last < first { return Stretch.of(node.upper, first, last, background) }
  }

  Stretch { first, last, top: node, inherited }
}

// Returns an address to cut the range after, or none if all of it has the inherited answer.
pub fn Stretch.edge(self) -> U128? {
  block = (try @top).block
  if @first < block.first { return block.first.wrapping_sub(U128 { low: 1 }) }
  if block.last < @last { block.last } else { block.lower().last }
}

// Returns the range up to and including `edge`, and the rest of it.
internal fn Stretch.cut(self, edge: U128) -> (Stretch<V>, Stretch<V>) {
  proved require @first <= edge < @last

  (@part(@first, edge), @part(edge.wrapping_add(U128 { low: 1 }), @last))
}

fn Stretch.part(self, first: U128, last: U128) -> Stretch<V> {
  proved require first <= last

  node = @top else return Stretch { first, last, top: none, inherited: @inherited }
  Stretch.under(node, first, last, @inherited)
}
