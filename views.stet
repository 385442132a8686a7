// A trie as seen from one block of addresses. A view can be halved at every level, even those that
// the trie skips, so a walk needn't care about the trie's shape. It pays for each level that it
// goes through, though, so a walk that only needs the trie's edges should use a Stretch.

import u128 { U128 }
import ./blocks { Block }
import ./trie { Node, Trie }

pub type View<V: Owned + Copy> {
  pub readonly region: Block,
  // The node that all of the region's entries are under, if it has any.
  pub readonly top: read Node<V>?,
  // The answer that the entries above the region give it.
  pub readonly inherited: read V?,
}
  claim if @top is some(node) { @region.covers(node.block) }

// The entries inside the region.
pub spec fn View.trie(self) -> Trie<V> {
  if @top is some(node) { :node(node) } else { :empty }
}

pub spec fn View.answer(self, address: U128) -> V? { @trie().answer(address) else @inherited }

pub spec fn View.count(self) -> Int { @trie().count() }

// A view of a whole trie, which inherits nothing.
internal fn View.of(root: Trie<V>, region: Block) -> View<V> {
  proved require root.is_within(region)
  claim result.region == region and result.inherited is none and identical(result.trie(), root)

  View { region, top: top_of(root), inherited: none }
}

fn top_of<V: Owned + Copy>(root: Trie<V>) -> read Node<V>? {
  if root is :node(node) { node } else { none }
}

// The answer for an address that no entry inside either half contains.
pub fn View.background(self) -> read V? {
  if @top is some(node) and node.block == @region and node.value is some(value) { return value }
  @inherited
}

// Whether neither half has an entry, so that the whole region has the background as its answer.
pub fn View.is_flat(self) -> Bool {
  claim if @region.is_single() { result }
  claim if result {
    every address: U128 {
      if @region.contains(address) { identical(@answer(address), @background()) }
    }
  }

  node = @top else return true
  node.block == @region and node.lower is :empty and node.upper is :empty
}

internal fn View.halves(self) -> (View<V>, View<V>) {
  proved require not @region.is_single()
  claim result.0.region == @region.lower() and result.1.region == @region.upper()
  claim identical(result.0.inherited, @background())
    and identical(result.1.inherited, @background())
  claim result.0.agrees_with(self) and result.1.agrees_with(self)
  claim @count()
    >= result.0.count() + result.1.count() + Int(not identical(@background(), @inherited))

  region = @region
  inherited = @background()
  (lower, upper) = @tops_of_halves()
  (
    View { region: region.lower(), top: lower, inherited },
    View { region: region.upper(), top: upper, inherited },
  )
}

fn View.tops_of_halves(self) -> (read Node<V>?, read Node<V>?) {
  node = @top else return (none, none)
  if node.block == @region { return (top_of(node.lower), top_of(node.upper)) }
  proof blocks.in_a_half(@region, node.block)
  if @region.lower().covers(node.block) { (node, none) } else { (none, node) }
}

// The view of just the block that holds all of this one's entries.
pub fn View.narrowed(self) -> View<V> {
  View { region: @top?.block else @region, top: @top, inherited: @inherited }
}

// Whether the other view gives the same answers throughout this one's region.
pub spec fn View.agrees_with(self, other: View<V>) -> Bool {
  every address: U128 {
    if @region.contains(address) { identical(@answer(address), other.answer(address)) }
  }
}
