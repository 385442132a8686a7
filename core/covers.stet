// Describes a set of addresses as a list of blocks. Each walk halves a region until it's wholly in
// the set or wholly outside it, so its blocks are as large as they can be.

import u128 { U128 }
import ./blocks { Block }
import ./views { View }

pub spec fn holds(list: [Block], address: U128) -> Bool {
  any block in list { block.contains(address) }
}

// The blocks are in order, don't overlap, and are all inside the region.
pub spec fn is_laid_out(list: [Block], region: Block) -> Bool {
  (every block in list { region.covers(block) }) and every i in 0..list.size {
    every j in 0..i { list[j].is_before(list[i]) }
  }
}

fn joined(take lower: List<Block>, take upper: List<Block>, region: Block) -> List<Block> {
  proved require not region.is_single(),
    is_laid_out(lower, region.lower()),
    is_laid_out(upper, region.upper())
  claim is_laid_out(result, region)
  claim every address: U128 {
    holds(result, address) == (holds(old lower, address) or holds(old upper, address))
  }

  if lower.is_empty() { upper } else { lower + upper }
}

// Returns the region's addresses from `first` to `last`, including both.
pub fn range(region: Block, first: U128, last: U128) -> List<Block> {
  claim is_laid_out(result, region)
  claim every address: U128 {
    holds(result, address) == (region.contains(address) and first <= address <= last)
  }

  claim terminates
  decreases region.size()

  if last < region.first or region.last < first { return [] }
  if first <= region.first and region.last <= last { return [region] }

  // allow(deep-input): a block can be halved at most 128 times.
  joined(range(region.lower(), first, last), range(region.upper(), first, last), region)
}

// Returns the addresses of `within` that the view has no answer for.
pub fn gaps<V: Owned + Copy>(view: View<V>, within: Block) -> List<Block> {
  claim is_laid_out(result, view.region)
  claim every address: U128 {
    holds(result, address)
      == (view.region.contains(address)
        and within.contains(address)
        and view.answer(address) is none)
  }

  claim terminates
  decreases view.region.size()

  region = view.region
  if view.background() is not none or region.is_before(within) or within.is_before(region) {
    return []
  }

  if view.is_flat() and within.covers(region) { return [region] }

  (lower, upper) = view.halves()

  // allow(deep-input): a block can be halved at most 128 times.
  joined(gaps(lower, within), gaps(upper, within), region)
}
