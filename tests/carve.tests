import prefixes { Address, Prefix, Table, WrongWidth }
import ./model { Color, Leading, Model, all_addresses, answer, bits_of, model_of, windows }

test "carving uncovers the hole and nothing else" (
  entries: List<(Leading, Color)>,
  leading: Leading,
) {
  model = model_of(entries)
  hole = bits_of(leading)
  for window in windows {
    var table = window.table(model)
    table.carve(window.prefix(hole))
    expect table.size == table.entries().size

    for bits in all_addresses() {
      expected = if bits.starts_with(hole) { none } else { answer(model, bits) }
      expect table.lookup(window.prefix(bits).last()) == expected
    }

    // An entry that's clear of the hole is kept as it was.
    for bits, color in model {
      if not bits.starts_with(hole) and not hole.starts_with(bits) {
        expect table.get(window.prefix(bits)) == color
      }
    }
  }
}

test "the entries around a hole are split, and those inside it are dropped" {
  var table = Table<Text>.new(4)
  for (bits, value) in [("****", "a"), ("01**", "b"), ("0110", "c")] {
    table.insert(Prefix.parse(bits), value)
  }

  table.carve(Prefix.parse("011*"))
  expect table.entries().map(entry => "{entry.prefix}={entry.value}")
    == ["00**=a", "010*=b", "1***=a"]
  expect table.carve(Prefix.parse("011")) fails WrongWidth { expected: 4, found: 3 }
}

// Carves as if one entry at a time, shortest first, so that a longer entry's piece wins.
fn carved(model: Model, hole: Str) -> Model {
  var left = Model()
  for bits in model.keys().sorted_by(bits => bits.size) {
    if hole.starts_with(bits) {
      for at in bits.size..hole.size {
        left["{hole.first_bytes(at)}{if hole[at] == '0' { "1" } else { "0" }}"] = model[bits]
      }
    } else if not bits.starts_with(hole) {
      left[bits] = model[bits]
    }
  }

  left
}

test "carving leaves the pieces and the entries that were clear of the hole" (
  entries: List<(Leading, Color)>,
  leading: Leading,
) {
  model = model_of(entries)
  hole = bits_of(leading)
  for window in windows {
    var table = window.table(model)
    table.carve(window.prefix(hole))
    expect table.entries() == window.table(carved(model, hole)).entries()
  }
}

test "a piece is kept even if longer prefixes hide all of it" {
  var table = Table<Text>.new(2)
  for (bits, value) in [("**", "hidden"), ("10", "a"), ("11", "b")] {
    table.insert(Prefix.parse(bits), value)
  }

  table.carve(Prefix.parse("0*"))
  expect table.entries().map(entry => "{entry.prefix}={entry.value}")
    == ["1*=hidden", "10=a", "11=b"]

  // That's what lets an address fall back on it later.
  table.remove(Prefix.parse("11"))
  expect table.lookup(Address.parse("11")) == "hidden"
}

test "one address is carved out of the widest space" {
  var table = Table<Int>.new(128)
  table.insert(Prefix.everything(128), 1)
  table.carve(Prefix.parse("::1/128"))
  expect table.size == 128 and table.gaps() == [Prefix.parse("::1/128")]
}
