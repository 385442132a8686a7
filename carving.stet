// Takes a block of addresses out of a trie.

part proofs/pieces

import u128 { U128 }
import ./blocks { Block }
import ./trie { Trie }

// Leaves the hole without an answer, and returns the change in the number of entries. No entry may
// stay above the hole, so the value of each is handed down as `inherited`, to the halves that the
// path to the hole passes by.
internal fn carve<V: Owned + Copy>(
  edit root: Trie<V>,
  region: Block,
  take inherited: V?,
  hole: Block,
) -> Int {
  proved require root.is_within(region), region.covers(hole)
  claim root.is_within(region) and root.count() == (old root).count() + result
  claim every address: U128 {
    if region.contains(address) {
      identical(
        root.answer(address),
        if hole.contains(address) { none } else { (old root).answer(address) else old inherited },
      )
    }
  }

  claim is_carved(root, old root, region, old inherited, hole)
  claim terminates
  decreases region.size()

  if region == hole { return -replace(edit root, :empty).count_entries() }

  var (own, lower, upper) = replace(edit root, :empty).split(region)
  var change = -Int(own is not none)
  spec before = Parts { own, lower, upper }
  background = own else inherited

  proof blocks.in_a_half(region, hole)
  if region.lower().covers(hole) {
    change += Int(upper.fall_back_on(region.upper(), background))
    proof far_half_is_carved(region, hole, region.upper(), background, before.upper, upper)

    // allow(deep-input): a block can be halved at most 128 times.
    change += carve(edit lower, region.lower(), background, hole)
  } else {
    change += Int(lower.fall_back_on(region.lower(), background))
    proof far_half_is_carved(region, hole, region.lower(), background, before.lower, lower)
    change += carve(edit upper, region.upper(), background, hole)
  }

  spec after = Parts { own: none, lower, upper }
  root = Trie.join(region, none, lower, upper)
  proof halves_are_carved(old root, before, root, after, region, old inherited, hole)
  change
}
