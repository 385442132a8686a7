// A slow, plain table to check the package against. It's written from the spec's words, over rows
// of bits as text, and shares no code with the package.

import prefixes { Prefix, Table, Width }

// With so few bits and values, generated entries often nest, touch and agree.
pub const model_width = 5
pub type Color = red | green | blue
pub type Leading = List<Bool> where it.size <= model_width

// Maps a prefix's leading bits to its value.
pub type Model = Map<Text, Color>

pub fn bits_of(leading: Leading) -> Text {
  leading.map(bit => if bit { "1" } else { "0" }).join("")
}

// A place to try the model's five bits in the package: after `before`, and followed by `after` free
// bits.
pub data Window { before: Text, after: Size }

// The whole of a narrow space, both ends of the widest, and across its two words.
pub const windows: List<Window> = [
  Window { before: "", after: 0 },
  Window { before: "", after: 123 },
  Window { before: "1".repeat(123), after: 0 },
  Window { before: "10".repeat(31), after: 61 },
]

pub fn Window.width(self) -> Int { @before.size + model_width + @after }

pub fn Window.prefix(self, bits: Str) -> Prefix {
  Prefix.parse("{@before}{bits}".pad_end(@width(), '*'))
}

// Every row of at most `width` bits.
pub fn all_prefixes(width: Size = model_width) -> List<Text> {
  var rows: List<Text> = [""]
  for length in 1..=width {
    for number in 0..1 << length { rows.push(number.to_radix(2, length)) }
  }

  rows
}

// Every address, lowest first.
pub fn all_addresses(width: Size = model_width) -> List<Text> {
  List.filled_by(1 << width, number => number.to_radix(2, width))
}

pub fn model_of(entries: [(Leading, Color)]) -> Model {
  Map.of(entries, ((leading, color)) => (bits_of(leading), color))
}

pub fn Window.table(self, model: Model) -> Table<Color> {
  var table = Table<Color>.new(@width())
  for bits, color in model { table.insert(@prefix(bits), color) }
  table
}

pub fn longest_matching(model: Model, address: Str) -> Text? {
  model.keys().filter(bits => address.starts_with(bits)).max_by(bits => bits.size)
}

pub fn answer(model: Model, address: Str) -> Color? {
  model.get(try longest_matching(model, address))
}

// The fewest prefixes for a set of addresses are those that lie in it, and aren't inside another
// that does.
pub fn Window.fewest_prefixes(self, is_in_set: fn(Str) -> Bool) -> List<Prefix> {
  outside = all_addresses().filter(address => not is_in_set(address))
  inside = all_prefixes().filter(bits => not outside.any(address => address.starts_with(bits)))
  largest =
    inside.filter(bits => not inside.any(other => other != bits and bits.starts_with(other)))
  largest.sorted().map(bits => @prefix(bits))
}

// The size of the smallest table with the model's answers, by trying every entry at every prefix.
pub fn fewest_entries(model: Model, width: Size = model_width) -> Int {
  fewest_under(model, "", width)[0] else panic("the model itself is such a table")
}

// What a prefix can inherit, or have as its own entry.
const options: List<Color?> = [none, :red, :green, :blue]

// For each option that `bits` might inherit, the fewest entries at or under it, if any will do.
fn fewest_under(model: Model, bits: Str, width: Size) -> List<Int?> {
  // The entries that are needed strictly below, for each option in force here.
  below: List<Int?> = if bits.size == width {
    options.map(option => if option == answer(model, bits) { some(0) } else { none })
  } else {
    zeros = fewest_under(model, "{bits}0", width)
    ones = fewest_under(model, "{bits}1", width)
    List.filled_by(options.size, i => some((try zeros[i]) + (try ones[i])))
  }

  with_own_entry = below[1..].filter_map(count => (try count) + 1)
  below.map(count => (with_own_entry + [count].filter_map(each => each)).min())
}

// The entries that compressing picks, by the rule in NOTES.md for breaking ties.
pub fn picked_entries(model: Model) -> Model {
  var picked = Model()
  for bits in all_prefixes() {
    equally_good = listed_values(model, bits)
    if not equally_good.has(answer(picked, bits)) and equally_good[0] is some(color) {
      picked[bits] = color
    }
  }

  picked
}

// The values that would serve a prefix equally well. If it has a gap, that's just none.
fn listed_values(model: Model, bits: Str) -> List<Color?> {
  if bits.size == model_width { return [answer(model, bits)] }

  (lower, upper) = (listed_values(model, "{bits}0"), listed_values(model, "{bits}1"))
  if lower.has(none) or upper.has(none) { return [none] }
  shared = lower.filter(value => upper.has(value))
  if not shared.is_empty() { return shared }
  if upper.size > lower.size { upper + lower } else { lower + upper }
}

// A table for a worked case, from text such as "0** a, 00* b".
pub fn table_of(width: Width, entries: Str) -> Table<Text> {
  var table = Table<Text>.new(width)
  for entry in entries.split(',').filter(entry => not entry.is_blank()) {
    (prefix, value) = entry.trim().cut(' ')
    table.insert(Prefix.parse(prefix), value else panic("each entry has a value"))
  }

  table
}

// What an old table and a new one each have for a prefix.
pub type Edit = (Leading, Color?, Color?)

// Two models that often have the same prefixes, with the same values or different ones.
pub fn models_of(edits: [Edit]) -> (Model, Model) {
  (
    model_of(edits.filter_map(((leading, before, _)) => (leading, try before))),
    model_of(edits.filter_map(((leading, _, after)) => (leading, try after))),
  )
}
