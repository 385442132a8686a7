import prefixes { Address, Prefix, Table, WrongWidth }
import ./model { Color, Leading, Model, all_prefixes, bits_of, windows }

type Step = insert(Leading, Color) | remove(Leading)

test "a table keeps its entries as a Map does" (steps: List<Step>) {
  for window in windows {
    var table = Table<Color>.new(window.width()), model = Model()
    for step in steps {
      match step {
        :insert(leading, color) => {
          bits = bits_of(leading)
          expect table.insert(window.prefix(bits), color) == model.get(bits)
          model[bits] = color
        }
        :remove(leading) => {
          bits = bits_of(leading)
          expect table.remove(window.prefix(bits)) == model.swap_remove(bits)
        }
      }

      expect table.size == model.size
    }

    for bits in all_prefixes() { expect table.get(window.prefix(bits)) == model.get(bits) }
  }
}

test "a prefix of another width is refused" {
  var table = Table<Text>.new(32)
  everything = Prefix.parse("::/0")
  expect table.insert(everything, "six") fails WrongWidth { expected: 32, found: 128 }
  expect table.get(everything) fails WrongWidth { .. }
  expect table.remove(everything) fails WrongWidth { .. }
  expect table.size == 0
}
