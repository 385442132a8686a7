// Describes a set of addresses as a list of blocks. Each walk halves a region until it's wholly in
// the set or wholly outside it, so its blocks are as large as they can be.

import u128 { U128 }
import ./blocks { Block }
import ./views { View }

pub spec fn holds(list: [Block], address: U128) -> Bool {
  any block in list { block.contains(address) }
}

// The blocks are in order, don't overlap, and are all inside the region.
pub spec fn is_laid_out(list: [Block], region: Block) -> Bool {
  (every block in list { region.covers(block) }) and every i in 0..list.size {
    every j in 0..i { list[j].is_before(list[i]) }
  }
}

// Every address of the block is in the list.
pub spec fn fills(list: [Block], block: Block) -> Bool {
  every address: U128 {
    if block.contains(address) { holds(list, address) }
  }
}

// The list never spends several blocks on what could be one.
pub spec fn is_merged(list: [Block]) -> Bool {
  opaque

  every whole: Block {
    if fills(list, whole) {
      any block in list { block.covers(whole) }
    }
  }
}

// No list with the same addresses is shorter than a merged one, even if its blocks overlap. None of
// them can reach into two of the merged list's, so each of those needs one of its own.
pub proof fn merged_is_fewest(list: [Block], region: Block, rival: [Block]) {
  require is_laid_out(list, region), is_merged(list)
  require every address: U128 { holds(rival, address) == holds(list, address) }
  claim rival.size >= list.size

  prove every block in list {
    0 <= position(rival, block.first) < rival.size
      and block.covers(rival[position(rival, block.first)])
      and rival[position(rival, block.first)].contains(block.first)
  } by {
    prove fills(list, rival[position(rival, block.first)])
  }

  pigeonhole_in_range(list, block => position(rival, block.first), 0, rival.size)
}

spec fn position(list: [Block], address: U128) -> Int {
  list.find_where(block => block.contains(address)) else list.size
}

// A block that isn't the whole region lies in one half, so only the whole can merge the two lists.
proof fn stays_merged(lower: [Block], upper: [Block], both: [Block], region: Block) {
  require not region.is_single(), is_merged(lower), is_merged(upper), not fills(both, region)
  require is_laid_out(lower, region.lower()), is_laid_out(upper, region.upper())
  require both == lower + upper
  claim is_merged(both)

  prove every whole: Block {
    if fills(both, whole) {
      any block in both { block.covers(whole) }
    }
  } by {
    blocks.in_a_half(region, whole)
  }
}

fn joined(take lower: List<Block>, take upper: List<Block>, region: Block) -> List<Block> {
  proved require not region.is_single(),
    is_laid_out(lower, region.lower()),
    is_laid_out(upper, region.upper())
  claim is_laid_out(result, region)
  claim every address: U128 {
    holds(result, address) == (holds(old lower, address) or holds(old upper, address))
  }

  claim if is_merged(old lower) and is_merged(old upper) and not fills(result, region) {
    is_merged(result)
  } by {
    stays_merged(old lower, old upper, result, region)
  }

  if lower.is_empty() { upper } else { lower + upper }
}

// Returns the region's addresses from `first` to `last`, including both.
pub fn range(region: Block, first: U128, last: U128) -> List<Block> {
  claim is_laid_out(result, region) and is_merged(result)
  claim every address: U128 {
    holds(result, address) == (region.contains(address) and first <= address <= last)
  }

  claim terminates
  decreases region.size()

  if last < region.first or region.last < first { return [] }
  if first <= region.first and region.last <= last { return [region] }

  // allow(deep-input): a block can be halved at most 128 times.
  joined(range(region.lower(), first, last), range(region.upper(), first, last), region)
}

// Returns the addresses of `within` that the view has no answer for.
pub fn gaps<V: Owned + Copy>(view: View<V>, within: Block) -> List<Block> {
  claim is_laid_out(result, view.region) and is_merged(result)
  claim every address: U128 {
    holds(result, address)
      == (view.region.contains(address)
        and within.contains(address)
        and view.answer(address) is none)
  }

  claim terminates
  decreases view.region.size()

  region = view.region
  if view.background() is not none or region.is_before(within) or within.is_before(region) {
    return []
  }

  if view.is_flat() and within.covers(region) { return [region] }

  (lower, upper) = view.halves()

  // allow(deep-input): a block can be halved at most 128 times.
  list = joined(gaps(lower, within), gaps(upper, within), region)

  // The region isn't one gap, since it has an entry or reaches outside `within`.
  spec kept = if not view.is_flat() {
    view.trie().covered_address()
  } else if within.contains(region.first) {
    region.last
  } else {
    region.first
  }

  prove region.contains(kept) and not holds(list, kept)
  list
}
