// A table of fixed-width bit prefixes, in which the longest prefix that matches an address decides
// its answer.

pub module

// The public calls, apart from those on addresses and prefixes, which are in this file.
part calls/notation
part calls/plan_order
part calls/plans
part calls/printing
part calls/runs
part calls/steps
part calls/table

// The work of making a plan. The modules that are imported below do the rest of the work.
part backlog, removals

// These only prove, and none of them is built.
part proofs/plan/arrival
part proofs/plan/assembly
part proofs/plan/first_removals
part proofs/plan/halfway
part proofs/plan/order
part proofs/plan/peak
part proofs/plan/safety

import addr
import u128 { U128 }
import ./blocks { Block }
import ./carving
import ./compression
import ./covers
import ./stretches { Stretch }
import ./trie { Node, Trie }
import ./views { View }

// The number of bits in an address, such as 32 for IPv4 or 128 for IPv6.
pub type Width = Int where 1 <= it <= 128

// A number of `width` bits.
pub type Address { pub readonly width: Width, pub readonly number: U128 }
  claim space(@width).contains(@number)

// The addresses of one width that share their leading bits.
pub type Prefix { pub readonly width: Width, block: Block }
  claim space(@width).covers(@block)

Prefix is Equal

// An address, a prefix or a table was used with one of another width.
pub data WrongWidth { expected: Width, found: Width }

WrongWidth is Shown {
  fn text(self) -> Text { "expected a width of {@expected} bits, but found {@found}" }
}

fn check_width(expected: Width, found: Width) fails WrongWidth {
  if found != expected { fail WrongWidth { expected, found } }
}

// All the addresses of a width.
fn space(width: Width) -> Block {
  // Taking one width at a time makes the proof several times quicker.
  claim result.first == u128.zero and result.size() == 1 << width by { cases width }

  Block.around(u128.zero, width)
}

// Returns none if the number needs more than `width` bits.
pub fn Address.of(width: Width, number: u64) -> Address? {
  claim (result is none) == (number >= 1 << width)
  claim if result is some(address) { address.width == width and address.number.value() == number }

  Address.of_u128(width, U128 { low: number })
}

// Returns none if the number needs more than `width` bits.
pub fn Address.of_u128(width: Width, number: U128) -> Address? {
  claim (result is none) == (number.value() >= 1 << width)
  claim if result is some(address) { address.width == width and address.number == number }

  if space(width).contains(number) { Address { width, number } } else { none }
}

// For claims: whether the two have the same width, and the same first `count` bits.
pub spec fn Address.starts_like(self, other: Address, count: Int) -> Bool {
  dropped = @width - count.clamp(0, @width)
  other.width == @width and @number.shr(dropped) == other.number.shr(dropped)
}

// The prefix of length 0, which matches every address.
pub fn Prefix.everything(width: Width) -> Prefix {
  claim result.length() == 0
  claim every address: Address { result.contains(address) == (address.width == width) }

  Prefix { width, block: space(width) }
}

// Returns the prefix made of the address's first `length` bits, or none if it hasn't that many.
pub fn Prefix.containing(address: Address, length: Int) -> Prefix? {
  claim (result is none) == (length < 0 or length > address.width)
  claim if result is some(prefix) { prefix.contains(address) and prefix.length() == length }
  claim if result is some(prefix) {
    every other: Address { prefix.contains(other) == other.starts_like(address, length) }
  }

  if length < 0 or length > address.width { return none }
  proof blocks.stays_in_width(address.number, address.width - length, address.width)
  Prefix { width: address.width, block: Block.around(address.number, address.width - length) }
}

// The number of leading bits that the prefix fixes.
pub fn Prefix.length(self) -> Int {
  claim 0 <= result <= @width by { blocks.inner_has_fewer_free_bits(space(@width), @block) }
  claim every address: Address { @contains(address) == address.starts_like(@first(), result) } by {
    blocks.shares_fixed_bits(@block, address.number)
  }

  @width - @block.free_bits()
}

pub fn Prefix.first(self) -> Address {
  claim @contains(result)
  claim every address: Address {
    if @contains(address) { result.number <= address.number }
  }

  Address { width: @width, number: @block.first }
}

pub fn Prefix.last(self) -> Address {
  claim @contains(result)
  claim every address: Address {
    if @contains(address) { address.number <= result.number }
  }

  Address { width: @width, number: @block.last }
}

// A prefix contains no address of another width.
pub fn Prefix.contains(self, address: Address) -> Bool {
  address.width == @width and @block.contains(address.number)
}

// Whether every address of `other` is in this prefix.
pub fn Prefix.covers(self, other: Prefix) -> Bool {
  claim result == every address: Address {
    if other.contains(address) { @contains(address) }
  }

  prove other.contains(other.first()) and other.contains(other.last())
  other.width == @width and @block.covers(other.block)
}

// An address has just one prefix of each length.
pub proof fn Prefix.is_only_match(self, other: Prefix, address: Address) {
  claim if @contains(address) and other.contains(address) and @length() == other.length() {
    self == other
  }

  // Two prefixes with an address in common nest, and the inner one would be longer.
  if @covers(other) { blocks.inner_has_fewer_free_bits(@block, other.block) }
  if other.covers(self) { blocks.inner_has_fewer_free_bits(other.block, @block) }
}

// Returns the addresses of this prefix that aren't in `hole`, as the fewest prefixes, lowest first.
pub fn Prefix.subtract(self, hole: Prefix) -> List<Prefix> fails WrongWidth {
  claim fails == (hole.width != @width)
  claim if succeeds {
    is_ascending(result) and is_fewest(result) and every address: Address {
      holds(result, address) == (@contains(address) and not hole.contains(address))
    }
  }

  check_width(@width, hole.width)
  var taken = Table<()>.new(@width)
  taken.insert(hole, ())
  taken.gaps_in(self)
}

// A range's last address is lower than its first.
pub data BackwardRange { first: Address, last: Address }

BackwardRange is Shown {
  fn text(self) -> Text { "the range from {@first} to {@last} runs backward" }
}

// Returns the addresses from `first` to `last`, including both, as the fewest prefixes, lowest
// first.
pub fn from_range(first: Address, last: Address) -> List<Prefix> fails WrongWidth | BackwardRange {
  claim fails == (last.width != first.width or last.number < first.number)
  claim if fails WrongWidth(wrong) {
    wrong.expected == first.width and wrong.found == last.width and last.width != first.width
  }

  claim if fails BackwardRange(range) {
    range.first == first and range.last == last and last.width == first.width
  }

  claim if succeeds {
    is_ascending(result) and is_fewest(result) and every address: Address {
      holds(result, address)
        == (address.width == first.width and first.number <= address.number <= last.number)
    }
  }

  check_width(first.width, last.width)
  if last.number < first.number { fail BackwardRange { first, last } }
  as_prefixes(covers.range(space(first.width), first.number, last.number), first.width)
}

fn as_prefixes(list: [Block], width: Width) -> List<Prefix> {
  proved require covers.is_laid_out(list, space(width)), covers.is_merged(list)
  claim is_ascending(result)
  claim every address: Address {
    holds(result, address) == (address.width == width and covers.holds(list, address.number))
  }

  claim is_fewest(result) by { merged_is_fewest(list, width, result) }

  list.map(block => Prefix { width, block })
}

proof fn merged_is_fewest(list: [Block], width: Width, prefixes: [Prefix]) {
  require covers.is_laid_out(list, space(width)), covers.is_merged(list), prefixes.size == list.size
  require every address: Address {
    holds(prefixes, address) == (address.width == width and covers.holds(list, address.number))
  }

  claim is_fewest(prefixes)

  prove every rival: List<Prefix> {
    if every address: Address { holds(rival, address) == holds(prefixes, address) } {
      rival.size >= list.size
    }
  } by {
    prove every prefix in rival { prefix.width == width } by { prove holds(rival, prefix.first()) }
    rival_blocks = rival.map(prefix => prefix.block)
    prove every number: U128 {
      covers.holds(rival_blocks, number) == covers.holds(list, number)
    } by {
      if space(width).contains(number) {
        address = Address { width, number }
        prove holds(rival, address) == covers.holds(rival_blocks, number)
      }
    }

    covers.merged_is_fewest(list, space(width), rival_blocks)
  }
}

// For claims: whether any of the prefixes contains the address.
pub spec fn holds(list: [Prefix], address: Address) -> Bool {
  any prefix in list { prefix.contains(address) }
}

// For claims: whether each prefix ends before the later ones begin.
pub spec fn is_ascending(list: [Prefix]) -> Bool {
  every i in 0..list.size {
    every j in 0..i { list[j].block.is_before(list[i].block) }
  }
}

// For claims: whether every list with the same addresses is at least as long, in whatever order.
pub spec fn is_fewest(list: [Prefix]) -> Bool {
  opaque

  every rival: List<Prefix> {
    if every address: Address { holds(rival, address) == holds(list, address) } {
      rival.size >= list.size
    }
  }
}
