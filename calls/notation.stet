// Addresses and prefixes as text, and as std's IP addresses and networks.

part of prefixes

// The text isn't an address, or isn't a prefix.
pub data Malformed { text: Text }

Malformed is Shown {
  fn text(self) -> Text { "\"{@text}\" {fault_of(@text)}" }
}

// Why a parser refused the text. If one of the two accepts it, then it was given to the other.
fn fault_of(text: Str) -> Str {
  if addr.parse(text) is not none { return "is an address, and has no prefix length" }
  if parse_prefix(text) is not none { return "is a prefix, and not an address" }
  if addr.parse_net_masked(text) is not none { return "has bits set after its prefix length" }
  "isn't in IP notation or bit notation"
}

// Reads an IP address, such as 10.1.2.3 or 2001:db8::1, or a row of bits, such as 10110011.
pub fn Address.parse(text: Str) -> Address fails Malformed {
  if addr.parse(text) is some(ip) { return Address.from_ip(ip) }
  parse_bits(text) else fail Malformed { text }
}

// Reads a network, such as 10.0.0.0/8 or 2001:db8::/32, or a row of bits with a star for each free
// one, such as 101*****. It refuses 10.1.2.3/8, where either the address or the length is a slip.
pub fn Prefix.parse(text: Str) -> Prefix fails Malformed {
  parse_prefix(text) else fail Malformed { text }
}

fn parse_prefix(text: Str) -> Prefix? {
  if text.has('/') { return Prefix.from_net(try addr.parse_net(text)) }

  (fixed, _) = text.cut('*')
  if not text.bytes[fixed.size..].all(bit => bit == '*') { return none }
  first = try parse_bits(text.replace("*", "0"))
  Prefix.containing(first, fixed.size) else panic("the fixed bits are among the text's")
}

fn parse_bits(text: Str) -> Address? {
  width = try Width.of(text.size)
  var number = u128.zero
  for bit in text.bytes {
    number = number.shl(1).bit_or(U128 { low: u64(try bit.to_digit(2)) })
  }

  Address.of_u128(width, number) else panic("the number has one bit for each of the text's")
}

// The width is 32 for IPv4 and 128 for IPv6, even for an IPv4-mapped address.
pub fn Address.from_ip(ip: addr.Addr) -> Address {
  match ip {
    :v4(number) => Address { width: 32, number: U128 { low: number } }
    :v6(high, low) => Address { width: 128, number: U128 { high, low } }
  }
}

// Returns none unless the width is 32 or 128.
pub fn Address.to_ip(self) -> addr.Addr? {
  match @width {
    32 => :v4(u32(@number.low))
    128 => :v6(@number.high, @number.low)
    else => none
  }
}

pub fn Prefix.from_net(net: addr.Net) -> Prefix {
  Prefix.containing(Address.from_ip(net.first), net.prefix_length)
    else panic("a network's length is at most its width")
}

// Returns none unless the width is 32 or 128.
pub fn Prefix.to_net(self) -> addr.Net? {
  addr.Net.new(try @first().to_ip(), @length()) else panic("a prefix's length is at most its width")
}

// The address in bit notation, whatever its width.
pub fn Address.bits(self) -> Text {
  var text = ""
  for place in reverse 0..@width { text.add_int(Int(@number.shr(place).low & 1)) }
  text
}

// The prefix in bit notation, whatever its width.
pub fn Prefix.bits(self) -> Text { @first().bits().first_bytes(@length()).pad_end(@width, '*') }

// Both print in IP notation if their width is 32 or 128, and otherwise in bit notation.
pub Address is Shown {
  fn text(self) -> Text {
    if @to_ip() is some(ip) { "{ip}" } else { @bits() }
  }
}

pub Prefix is Shown {
  fn text(self) -> Text {
    if @to_net() is some(net) { "{net}" } else { @bits() }
  }
}
