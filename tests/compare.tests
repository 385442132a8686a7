import prefixes { Address, Prefix, Table, WrongWidth }
import ./model { Color, Leading, all_addresses, answer, model_of, windows }

// The tables share most of their entries, so that they often agree on the lower addresses.
test "the first difference is the lowest" (
  both: List<(Leading, Color)>,
  extra: List<(Leading, Color)>,
) {
  a = model_of(both)
  b = model_of(both + extra.first_items(2))
  lowest = all_addresses().first_where(bits => answer(a, bits) != answer(b, bits))
  for window in windows {
    expected = lowest.map(bits => window.prefix(bits).first())
    expect window.table(a).first_difference(window.table(b)) == expected
    expect window.table(b).first_difference(window.table(a)) == expected
  }
}

test "only the answers count, down to the very last address" {
  var whole = Table<Text>.new(128), halves = Table<Text>.new(128)
  expect whole.first_difference(halves) is none

  whole.insert(Prefix.parse("::/0"), "a")
  halves.insert(Prefix.parse("::/1"), "a")
  expect whole.first_difference(halves) == Address.parse("8000::")

  halves.insert(Prefix.parse("8000::/1"), "a")
  expect whole.first_difference(halves) is none

  last = Prefix.everything(128).last()
  halves.insert(try Prefix.containing(last, 128), "b")
  expect whole.first_difference(halves) == last
}

test "tables of different widths can't be compared" {
  expect Table<Int>.new(32).first_difference(Table<Int>.new(128)) fails WrongWidth {
    expected: 32,
    found: 128,
  }
}
