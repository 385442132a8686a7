// Proofs that a block's count of free bits says which addresses it holds, and how many.

part of blocks

// A block holds the addresses that only differ from its first in its free bits.
pub proof fn shares_fixed_bits(block: Block, address: U128) {
  spec free_bits = block.free_bits()
  claim block.contains(address) == (address.shr(free_bits) == block.first.shr(free_bits))

  (first, last) = (block.first, block.last)
  if first.high == last.high {
    word_shares_fixed_bits(first.low, last.low, address.low)
    prove free_bits == (first.low ^ last.low).bit_width()
    if free_bits < 64 { shifts_agree(address, first, free_bits) }
  } else {
    word_shares_fixed_bits(first.high, last.high, address.high)
  }
}

proof fn shifts_agree(a: U128, b: U128, count: Int) {
  require 0 <= count < 64
  claim (a.shr(count) == b.shr(count)) == (a.high == b.high and a.low >> count == b.low >> count)
}

proof fn word_shares_fixed_bits(first: u64, last: u64, word: u64) {
  require is_aligned_word(first, last)

  spec free_bits = (first ^ last).bit_width()
  claim if free_bits < 64 {
    (first <= word <= last) == (word >> free_bits == first >> free_bits)
  } by bits

  claim if free_bits == 64 { first == 0 and last == all_ones } by bits
}

proof fn word_size(first: u64, last: u64) {
  require is_aligned_word(first, last)

  spec free_bits = (first ^ last).bit_width()
  claim last - first + 1 == 1 << free_bits

  prove last - first == (first ^ last) by bits
  prove if free_bits > 0 { (first ^ last) == all_ones >> (64 - free_bits) } by bits
}

pub proof fn size_of_free_bits(block: Block) {
  claim block.size() == 1 << block.free_bits()

  (first, last) = (block.first, block.last)
  if first.high != last.high {
    word_size(first.high, last.high)
    high_bits = (first.high ^ last.high).bit_width()
    prove 1 << (64 + high_bits) == (1 << high_bits) * (1 << 64) by { cases high_bits }
  }
}

pub proof fn inner_has_fewer_free_bits(outer: Block, inner: Block) {
  require outer.covers(inner)
  claim inner == outer or inner.free_bits() < outer.free_bits()

  // Each size is a power of two, and the inner one is smaller.
  size_of_free_bits(outer)
  size_of_free_bits(inner)
}
