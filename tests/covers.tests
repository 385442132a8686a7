import prefixes { Address, BackwardRange, Prefix, Table, WrongWidth, from_range }
import ./model { Color, Leading, all_addresses, all_prefixes, answer, bits_of, model_of, windows }

fn shown(list: [Prefix]) -> Text { list.map(prefix => "{prefix}").join(" ") }

test "every range of five bits" {
  window = each(windows)
  for first in all_addresses() {
    for last in all_addresses().filter(last => first <= last) {
      expect from_range(window.prefix(first).first(), window.prefix(last).last())
        == window.fewest_prefixes(address => first <= address <= last)
    }
  }
}

test "ranges of IP addresses" {
  expect shown(from_range(Address.parse("10.0.0.5"), Address.parse("10.0.0.16")))
    == "10.0.0.5/32 10.0.0.6/31 10.0.0.8/29 10.0.0.16/32"

  all = Prefix.everything(128)
  expect from_range(all.first(), all.last()) == [all]

  almost_last = Address.parse("ffff:ffff:ffff:ffff:ffff:ffff:ffff:fffe")
  expect from_range(Address.parse("::1"), almost_last).size == 254
}

test "a range can't run backward or change its width" {
  high = Address.parse("10")
  low = Address.parse("01")
  expect from_range(high, low) fails BackwardRange(range)
    and (range.first, range.last) == (high, low)
  expect from_range(high, Address.parse(each("000", "111"))) fails WrongWidth {
    expected: 2,
    found: 3,
  }
}

test "every subtraction in four bits" {
  window = each(windows)
  for whole in all_prefixes(4) {
    for hole in all_prefixes(4) {
      expect window.prefix(whole).subtract(window.prefix(hole)) == window.fewest_prefixes(
        address => address.starts_with(whole) and not address.starts_with(hole)
      )
    }
  }

  expect Prefix.parse("1*").subtract(Prefix.parse("1**")) fails WrongWidth { expected: 2, found: 3 }
}

test "the gaps are the uncovered addresses" (entries: List<(Leading, Color)>, within: Leading) {
  model = model_of(entries)
  is_gap = Map.of(all_addresses(), address => (address, answer(model, address) is none))
  expect windows[0].table(model).gaps() == windows[0].fewest_prefixes(address => is_gap[address])

  bits = bits_of(within)
  for window in windows {
    expect window.table(model).gaps_in(window.prefix(bits))
      == window.fewest_prefixes(address => is_gap[address] and address.starts_with(bits))
  }
}

test "an empty table is one gap" {
  expect shown(Table<Int>.new(32).gaps()) == "0.0.0.0/0"
  expect Table<Int>.new(32).gaps_in(Prefix.parse("::/0")) fails WrongWidth {
    expected: 32,
    found: 128,
  }
}
