// A table of fixed-width bit prefixes, in which the longest prefix that matches an address decides
// its answer.

pub module

part notation, table

import addr
import u128 { U128 }
import ./core/blocks { Block }
import ./core/trie { Trie }
import ./core/views { View }

// The number of bits in an address, such as 32 for IPv4 or 128 for IPv6.
pub type Width = Int where 1 <= it <= 128

// A number of `width` bits.
pub type Address { pub readonly width: Width, pub readonly number: U128 }
  claim space(@width).contains(@number)

// The addresses of one width that share their leading bits.
pub type Prefix { pub readonly width: Width, block: Block }
  claim space(@width).covers(@block)

Prefix is Equal

// An address, a prefix or a table was used with one of another width.
pub data WrongWidth { expected: Width, found: Width }

WrongWidth is Shown {
  fn text(self) -> Text { "expected a width of {@expected} bits, but found {@found}" }
}

fn check_width(expected: Width, found: Width) fails WrongWidth {
  if found != expected { fail WrongWidth { expected, found } }
}

// All the addresses of a width.
fn space(width: Width) -> Block { Block.around(u128.zero, width) }

// Returns none if the number needs more than `width` bits.
pub fn Address.of(width: Width, number: u64) -> Address? {
  Address.of_u128(width, U128 { low: number })
}

// Returns none if the number needs more than `width` bits.
pub fn Address.of_u128(width: Width, number: U128) -> Address? {
  if space(width).contains(number) { Address { width, number } } else { none }
}

// The prefix of length 0, which matches every address.
pub fn Prefix.everything(width: Width) -> Prefix { Prefix { width, block: space(width) } }

// Returns the prefix made of the address's first `length` bits, or none if it hasn't that many.
pub fn Prefix.containing(address: Address, length: Int) -> Prefix? {
  claim (result is none) == (length < 0 or length > address.width)
  claim if result is some(prefix) { prefix.contains(address) }

  if length < 0 or length > address.width { return none }
  proof blocks.stays_in_width(address.number, address.width - length, address.width)
  Prefix { width: address.width, block: Block.around(address.number, address.width - length) }
}

// The number of leading bits that the prefix fixes.
pub fn Prefix.length(self) -> Int { @width - @block.free_bits() }

pub fn Prefix.first(self) -> Address { Address { width: @width, number: @block.first } }

pub fn Prefix.last(self) -> Address { Address { width: @width, number: @block.last } }

// A prefix contains no address of another width.
pub fn Prefix.contains(self, address: Address) -> Bool {
  address.width == @width and @block.contains(address.number)
}

// Whether every address of `other` is in this prefix.
pub fn Prefix.covers(self, other: Prefix) -> Bool {
  other.width == @width and @block.covers(other.block)
}
