import prefixes { Address, Entry, Prefix, Table, WrongWidth }
import ./model as plain {
  Color, Leading, Model, all_addresses, all_prefixes, bits_of, model_of, windows,
}

type Operation = insert(Leading, Color) | remove(Leading)

test "a table keeps its entries as a Map does" (operations: List<Operation>) {
  for window in windows {
    var table = Table<Color>.new(window.width()), model = Model()
    for operation in operations {
      match operation {
        :insert(leading, color) => {
          bits = bits_of(leading)
          expect table.insert(window.prefix(bits), color) == model.get(bits)
          model[bits] = color
        }
        :remove(leading) => {
          bits = bits_of(leading)
          expect table.remove(window.prefix(bits)) == model.swap_remove(bits)
        }
      }

      expect table.size == model.size
    }

    for bits in all_prefixes() { expect table.get(window.prefix(bits)) == model.get(bits) }
  }
}

test "the longest matching prefix decides" (entries: List<(Leading, Color)>) {
  model = model_of(entries)
  for window in windows {
    table = window.table(model)
    for bits in all_addresses() {
      longest = plain.longest_matching(model, bits).map(found => window.prefix(found))
      for address in [window.prefix(bits).first(), window.prefix(bits).last()] {
        expect table.lookup(address) == plain.answer(model, bits)
        expect table.longest_match(address)?.prefix == longest
      }
    }
  }
}

test "entries are listed in order" (entries: List<(Leading, Color)>) {
  model = model_of(entries)
  sorted = model.entry_list().sorted_by(entry => entry.key[..])
  for window in windows {
    expect window.table(model).entries()
      == sorted.map(entry => Entry { prefix: window.prefix(entry.key), value: entry.value })
  }
}

test "an address or a prefix of another width is refused" {
  var table = Table<Text>.new(32)
  everything = Prefix.parse("::/0")
  expect table.insert(everything, "six") fails WrongWidth { expected: 32, found: 128 }
  expect table.get(everything) fails WrongWidth { expected: 32, found: 128 }
  expect table.remove(everything) fails WrongWidth { expected: 32, found: 128 }
  expect table.lookup(Address.parse("::1")) fails WrongWidth { expected: 32, found: 128 }
  expect table.longest_match(Address.parse("::1")) fails WrongWidth { expected: 32, found: 128 }
  expect table.size == 0
}

test "an IPv4 table refuses an IPv4-mapped address" {
  var table = Table<Text>.new(32)
  table.insert(Prefix.parse("10.0.0.0/8"), "four")
  expect table.lookup(Address.parse("::ffff:10.0.0.1")) fails WrongWidth {
    expected: 32,
    found: 128,
  }
}
