import prefixes { Prefix, Table, Width }
import random
import ./model {
  Color, Leading, Model, Window, all_addresses, all_prefixes, answer, fewest_entries, model_of,
  model_width, picked_entries, table_of, windows,
}

// Takes and returns entries as text, such as "0** a, 00* b".
fn compress(width: Width, entries: Str) -> Text {
  compressed = table_of(width, entries).compressed()
  compressed.entries().map(entry => "{entry.prefix} {entry.value}").join(", ")
}

test "the common value is stated broadly, and the other is an exception" {
  expect compress(2, "00 a, 01 b, 10 a, 11 a") == "** a, 01 b"
  expect compress(2, "** b, 00 a, 1* a") == "** a, 01 b"
}

test "no entry reaches over a gap" { expect compress(2, "00 a, 10 a, 11 a") == "00 a, 1* a" }

test "a default that means reject lets an entry reach over what was a gap" {
  entries = "00* a, 010 a, 1** a"
  expect compress(3, entries) == entries
  expect table_of(3, entries).compressed().gaps() == [Prefix.parse("011")]

  expect compress(3, "{entries}, *** reject") == "*** a, 011 reject"
  expect table_of(3, "{entries}, *** reject").compressed().gaps().is_empty()
}

test "an entry that's hidden or repeats its parent is dropped" {
  expect compress(1, "* hidden, 0 a, 1 a") == "* a"
  expect compress(128, "::/0 a, ::1/128 a, ::5/128 b") == "::/0 a, ::5/128 b"
}

test "a tie goes to the half with more choices, or else to the lower half" {
  expect compress(2, "0* a, 10 b, 11 c") == "** b, 0* a, 11 c"
  expect compress(2, "00 a, 01 b, 1* c") == "** a, 01 b, 1* c"
  expect compress(2, "00 a, 01 b, 10 c, 11 d") == "** a, 01 b, 1* c, 11 d"
}

test "a tie among the choices that both halves have goes by the lower half's order" {
  expect compress(2, "00 a, 01 b, 10 b, 11 a") == "** a, 01 b, 10 b"
  expect compress(3, "000 a, 001 b, 01* c, 10* b, 11* a") == "*** a, 001 b, 01* c, 10* b"
}

test "a table that can't shrink may still be rewritten" {
  rewritten = "10.0.0.0/23 east, 10.0.1.0/24 west"
  expect compress(32, "10.0.0.0/24 east, 10.0.1.0/24 west") == rewritten
  expect compress(32, "10.0.0.0/23 west, 10.0.0.0/24 east") == rewritten
}

test "a broad entry's value may end up in all but one of the entries" {
  var table = table_of(32, "10.0.0.0/8 broad")
  for number in 0..1 << 16 by 2 {
    table.insert(Prefix.parse("10.{number / 256}.{number % 256}.0/24"), "east")
  }

  entries = table.compressed().entries()
  expect entries.size == 32_769 and entries.count(entry => entry.value == "broad") == 32_768
}

test "an empty table stays empty" { expect Table<Int>.new(32).compressed().size == 0 }

fn expect_best(model: Model, window: Window) {
  compressed = window.table(model).compressed()
  expect compressed.size == fewest_entries(model)
  expect compressed.entries() == window.table(picked_entries(model)).entries()
  for bits in all_addresses() {
    expect compressed.lookup(window.prefix(bits).first()) == answer(model, bits)
  }

  expect compressed.gaps() == window.table(model).gaps()
}

test "any table is compressed as well as it can be" (entries: List<(Leading, Color)>) {
  for window in windows { expect_best(model_of(entries), window) }
}

// Generated entries seldom fill a space with small blocks, which is where the choices are hard.
test "and so is a crowded one" (colors: [Color; 32], gaps: List<u8>) {
  var model = Model()
  for number, bits in all_addresses() { model[bits] = colors[number] }
  for gap in gaps.first_items(2) { _ = model.swap_remove(all_addresses()[gap % 32]) }
  expect_best(model, windows[0])
}

test "the result depends only on the answers" (entries: List<(Leading, Color)>) {
  model = model_of(entries)
  var spelled_out = Model()
  for bits in all_addresses() {
    if answer(model, bits) is some(color) { spelled_out[bits] = color }
  }

  for window in windows {
    expect window.table(model).compressed().entries()
      == window.table(spelled_out).compressed().entries()
  }
}

// Gives the same answers in other words. Each entry is stated again as its two halves, if they had
// no entry, and then hidden under a value that no address gets.
fn restated(table: Table<Int>, edit rng: random.Rng) -> Table<Int> {
  var other = copy table
  for entry in table.entries() {
    length = entry.prefix.length() + 1
    if length > table.width or rng.below(2) == 0 { continue }
    for address in [entry.prefix.first(), entry.prefix.last()] {
      half = Prefix.containing(address, length) else panic("the length fits the width")
      if table.get(half) is none { other.insert(half, entry.value) }
    }

    other.insert(entry.prefix, -1)
  }

  other
}

// Neighbors seldom agree when there are many values, so most regions have several equally good
// ones.
test "ties among many values are broken by the answers alone" (seed: u64) {
  var rng = random.new(seed)
  for window in windows {
    for value_count in [4, 8, 32] {
      var table = Table<Int>.new(window.width())
      share = 1 + rng.below(4)
      for bits in all_prefixes() {
        if rng.below(4) < share { table.insert(window.prefix(bits), rng.below(value_count)) }
      }

      var spelled_out = Table<Int>.new(window.width())
      for prefix in all_addresses().map(bits => window.prefix(bits)) {
        if table.lookup(prefix.first()) is some(value) { spelled_out.insert(prefix, value) }
      }

      compressed = table.compressed()
      for other in [spelled_out, restated(table, edit rng), compressed] {
        expect other.first_difference(table) is none
        expect other.compressed().entries() == compressed.entries()
      }
    }
  }
}

fn renamed<V: Owned + Copy>(table: Table<Int>, name: fn(Int) -> V) -> Table<V> {
  var other = Table<V>.new(table.width)
  for entry in table.entries() { other.insert(entry.prefix, name(entry.value)) }
  other
}

fn expect_same_entries<V: Owned + Copy + Key>(table: Table<Int>, name: fn(Int) -> V) {
  expect renamed(table, name).compressed().entries() == renamed(table.compressed(), name).entries()
}

data Route { interface: Text, metric: Int }

// Compression borrows these values, and has to match them by what they hold and not where they are.
test "values of any type are compressed as numbers are" (values: [u8; 32]) {
  var table = Table<Int>.new(model_width)
  for number, bits in all_addresses() { table.insert(Prefix.parse(bits), values[number] % 6) }

  expect_same_entries(table, number => "hop {number}")
  expect_same_entries(table, number => List.filled(number, true))
  expect_same_entries(table, number => Route { interface: "eth{number / 2}", metric: number % 2 })
  expect_same_entries<Text?>(table, number => if number == 0 { none } else { "hop {number}" })
}

// This needs no reasoning about halves, and so it checks the model's `fewest_entries` too.
test "no table of two bits is smaller than the compressed one with its answers" {
  var smallest = Map<List<Color?>, Int>(), models = List<Model>()
  for digits in 0..4.pow(7) {
    var model = Model()
    for place, bits in all_prefixes(2) {
      if Color.all.get(digits / 4.pow(place) % 4) is some(color) { model[bits] = color }
    }

    answers = all_addresses(2).map(bits => answer(model, bits))
    if not smallest.has(answers) { models.push(model) }
    smallest[answers] = min(smallest.get(answers) else model.size, model.size)
  }

  expect models.size == 256
  for model in models {
    fewest = smallest[all_addresses(2).map(bits => answer(model, bits))]
    expect windows[0].table(model).compressed().size == fewest
      and fewest_entries(model, 2) == fewest
  }
}
