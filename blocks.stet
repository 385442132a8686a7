// The arithmetic of prefixes. A prefix's addresses are a block, whatever the table's width, and
// the other modules only compare blocks, halve them and span them.

part proofs/free_bits

import u128 { U128 }

const all_ones: u64 = 0xffff_ffff_ffff_ffff

pub type BitCount = Int where 0 <= it <= 128

// A run of addresses whose size is a power of two, and that starts at a multiple of that size.
// Keeping both ends makes containment a pair of comparisons.
pub type Block { pub readonly first: U128, pub readonly last: U128 }
  claim is_aligned(@first, @last)
  claim @first <= @last

// Returns the block of the addresses that differ from this one only in their last `free_bits` bits.
pub fn Block.around(address: U128, free_bits: BitCount) -> Block {
  claim result.contains(address)
  claim result.free_bits() == free_bits by { cases free_bits }

  free = u128.max_value.shr(128 - free_bits)
  Block { first: address.bit_and(free.bit_not()), last: address.bit_or(free) }
}

// The number of trailing bits in which the block's addresses differ.
pub fn Block.free_bits(self) -> BitCount { @first.bit_xor(@last).bit_width() }

pub spec fn Block.size(self) -> Int { @last.value() - @first.value() + 1 }

pub fn Block.is_single(self) -> Bool { @first == @last }

pub fn Block.contains(self, address: U128) -> Bool { @first <= address <= @last }

pub fn Block.covers(self, other: Block) -> Bool { @first <= other.first and other.last <= @last }

pub fn Block.is_before(self, other: Block) -> Bool { @last < other.first }

// The order in which entries are listed.
pub fn Block.precedes(self, other: Block) -> Bool {
  @first < other.first or @first == other.first and other.last < @last
}

// The half with the lower addresses. A block of one address is its own half.
pub fn Block.lower(self) -> Block {
  claim result.first == @first
  claim if @is_single() { result.last == @last } else { result.last < @last }

  Block { first: @first, last: @first.bit_or(@first.bit_xor(@last).shr(1)) }
}

pub fn Block.upper(self) -> Block {
  claim result.last == @last
  claim if @is_single() {
    result.first == @first
  } else {
    result.first.value() == @lower().last.value() + 1
  }

  Block { first: @last.bit_xor(@first.bit_xor(@last).shr(1)), last: @last }
}

// Returns the smallest block that covers both, which has one of them in each half.
internal fn Block.span(self, later: Block) -> Block {
  proved require @is_before(later)
  claim result.lower().covers(self) and result.upper().covers(later)
  claim every region: Block {
    if region.covers(self) and region.covers(later) { region.covers(result) }
  } by {
    nested_or_apart(region, result)
    in_a_half(result, region)
  }

  span = Block.between(@first, later.first)

  // Each block has an address in one half, and can't be the whole span, so it lies in that half.
  proof {
    nested_or_apart(span, self)
    nested_or_apart(span, later)
    in_a_half(span, self)
    in_a_half(span, later)
  }

  span
}

fn Block.between(a: U128, b: U128) -> Block {
  proved require a < b
  claim result.lower().contains(a) and result.upper().contains(b)

  if a.high == b.high {
    (first, last) = words_between(a.low, b.low)
    Block { first: U128 { high: a.high, low: first }, last: U128 { high: a.high, low: last } }
  } else {
    (first, last) = words_between(a.high, b.high)
    Block { first: U128 { high: first }, last: U128 { high: last, low: all_ones } }
  }
}

fn words_between(a: u64, b: u64) -> (u64, u64) {
  proved require a < b
  claim is_aligned_word(result.0, result.1)
  claim result.0 <= a <= (result.0 | ((result.0 ^ result.1) >> 1)) by bits
  claim (result.1 ^ ((result.0 ^ result.1) >> 1)) <= b <= result.1 by bits

  free = all_ones >> (a ^ b).leading_zeros()
  (a & ~free, a | free)
}

// Alignment is stated a word at a time, since 128 bits at once are too many for a proof by bits.
spec fn is_aligned(first: U128, last: U128) -> Bool {
  opaque

  is_aligned_word(first.high, last.high)
    and is_aligned_word(first.low, last.low)
    and (first.high == last.high or first.low == 0 and last.low == all_ones)
}

// The two ends share their leading bits, and after those `first` has zeros and `last` has ones.
spec fn is_aligned_word(first: u64, last: u64) -> Bool {
  opaque

  free = first ^ last
  (free & (free +% 1)) == 0 and (first & free) == 0
}

// Two blocks never overlap in part.
pub proof fn nested_or_apart(a: Block, b: Block) {
  claim a.covers(b) or b.covers(a) or a.is_before(b) or b.is_before(a)
}

pub proof fn in_a_half(outer: Block, inner: Block) {
  claim if outer.covers(inner) and outer != inner {
    outer.lower().covers(inner) or outer.upper().covers(inner)
  }

  nested_or_apart(outer.lower(), inner)
  nested_or_apart(outer.upper(), inner)
}

// An address that fits in `width` bits still does when some of those bits are freed.
pub proof fn stays_in_width(address: U128, free_bits: BitCount, width: BitCount) {
  require free_bits <= width, Block.around(u128.zero, width).contains(address)
  claim Block.around(u128.zero, width).covers(Block.around(address, free_bits))

  wide = u128.max_value.shr(128 - width)
  narrow = u128.max_value.shr(128 - free_bits)
  prove narrow.bit_or(wide) == wide by bits
  prove Block.around(u128.zero, width).last == wide
  prove address.bit_or(wide) == wide
}
