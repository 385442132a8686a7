import prefixes { Address, BackwardRange, Malformed, Prefix, Width, WrongWidth }
import u128 { U128 }
import ./model { all_prefixes, windows }

test "a prefix knows its ends" {
  prefix = Prefix.parse("101*****")
  expect prefix.width == 8 and prefix.length() == 3
  expect prefix.first() == Address.of(8, 160) and prefix.last() == Address.of(8, 191)
  expect "{Prefix.parse("10.0.0.0/8").last()}" == "10.255.255.255"
  expect Prefix.parse("::/0").last().number == u128.max_value
}

test "a number or a length has to fit the width" {
  expect Address.of(8, 256) is none
  expect Address.of_u128(64, U128 { high: 1 }) is none
  expect Prefix.containing(Address.parse("1011"), each(-1, 5, Int.min_value())) is none
}

test "every width takes its highest number, and refuses the next" {
  width = each(1..=128)
  highest = u128.max_value.shr(128 - width)
  expect Address.of_u128(width, highest)?.bits() == "1".repeat(width)
  if width <= 64 {
    expect Address.of(width, highest.low)?.bits() == "1".repeat(width)
  }

  if width < 128 {
    expect Address.of_u128(width, U128 { low: 1 }.shl(width)) is none
  }
}

test "a prefix covers those that start with its bits" {
  expect not Prefix.parse("10.0.0.0/24").covers(Prefix.parse("10.0.0.0/8"))

  window = each(windows)
  for outer in all_prefixes() {
    for inner in all_prefixes() {
      expect window.prefix(outer).covers(window.prefix(inner)) == inner.starts_with(outer)
    }
  }
}

test "a prefix holds nothing of another width" {
  expect not Prefix.everything(32).contains(Address.parse("::1"))
  expect not Prefix.everything(8).covers(Prefix.everything(4))
}

test "text prints as it was read" {
  text = each("*", "0", "10**", "0.0.0.0/0", "192.0.2.1/32", "2001:db8::/32", "::ffff:10.0.0.0/104")
  expect "{Prefix.parse(text)}" == text
}

test "another spelling prints in the usual one" {
  expect "{Prefix.parse("2001:DB8:0:0::/32")}" == "2001:db8::/32"

  in_bits = Prefix.parse("00001010".pad_end(32, '*'))
  expect in_bits == Prefix.parse("10.0.0.0/8") and "{in_bits}" == "10.0.0.0/8"
}

test "any address or prefix reads back" (width: Width, number: U128, length: u8) {
  address = try Address.of_u128(width, number.shr(128 - width))
  expect Address.parse("{address}") == address and Address.parse(address.bits()) == address

  prefix = try Prefix.containing(address, length % (width + 1))
  expect prefix.length() == length % (width + 1)
  expect Prefix.parse("{prefix}") == prefix and Prefix.parse(prefix.bits()) == prefix
}

test "malformed text is refused" {
  text = each("", "1*0", "102", " 1", "é*", "10.1.2.3/8", "10.0.0.0/33", "1".repeat(129))
  expect Prefix.parse(text) fails Malformed(as_prefix) and as_prefix.text == text
  expect Address.parse(text) fails Malformed(as_address) and as_address.text == text
}

test "a prefix can be a key" {
  expect Set.of([Prefix.parse("1*"), Prefix.parse("10"), Prefix.parse("1*")]).size == 2
}

test "a failure's message says what was wrong" {
  expect "{WrongWidth { expected: 32, found: 128 }}" == "expected a width of 32 bits, but found 128"
  expect "{Malformed { text: "102" }}" == "\"102\" isn't in IP notation or bit notation"

  backward = BackwardRange { first: Address.parse("10"), last: Address.parse("01") }
  expect "{backward}" == "the range from 10 to 01 runs backward"
}

fn refusal_as_prefix(text: Str) -> Text {
  _ = Prefix.parse(text) catch e { return "{e}" }
  "accepted"
}

fn refusal_as_address(text: Str) -> Text {
  _ = Address.parse(text) catch e { return "{e}" }
  "accepted"
}

test "a slip in a route isn't blamed on its notation" {
  expect refusal_as_prefix("10.1.2.3") == `"10.1.2.3" is an address, and has no prefix length`
  expect refusal_as_prefix("10.1.2.3/8") == `"10.1.2.3/8" has bits set after its prefix length`
}

test "well-formed text is refused with its real fault" (other: Width, number: U128, count: u8) {
  for width in [32, 128, other] {
    address = try Address.of_u128(width, number.shr(128 - width))
    prefix = try Prefix.containing(address, count % width)
    for text in ["{prefix}", prefix.bits()] {
      expect refusal_as_address(text) == "\"{text}\" is a prefix, and not an address"
    }

    if width is 32 | 128 {
      expect refusal_as_prefix("{address}")
        == "\"{address}\" is an address, and has no prefix length"

      stray = "{prefix.last()}/{prefix.length()}"
      expect refusal_as_prefix(stray) == "\"{stray}\" has bits set after its prefix length"
      expect refusal_as_address(stray) == refusal_as_prefix(stray)
    }
  }
}

// Reading back can't show a slip that parsing and printing share, so these say which number it is.
test "an IP address is a number with its first byte highest" {
  expect Address.parse("1.2.3.4") == Address.of(32, 0x0102_0304)
  expect Address.parse("1:2:3:4:5:6:7:8")
    == Address.of_u128(128, U128 { high: 0x0001_0002_0003_0004, low: 0x0005_0006_0007_0008 })
}

test "only widths of 32 and 128 convert to IP addresses and networks" {
  prefix = Prefix.everything(each(1..=128))
  is_ip = prefix.width is 32 | 128
  expect prefix.last().to_ip().map(ip => Address.from_ip(ip))
    == if is_ip { some(prefix.last()) } else { none }
  expect prefix.to_net().map(net => Prefix.from_net(net)) == if is_ip { some(prefix) } else { none }
}
