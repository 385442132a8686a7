// A slow, plain table to check the package against. It's written from the spec's words, over rows
// of bits as text, and shares no code with the package.

import prefixes { Address, Prefix, Table }

// With so few bits and values, generated entries often nest, touch and agree.
pub const model_width = 5
pub type Color = red | green | blue
pub type Leading = List<Bool> where it.size <= model_width

// Maps a prefix's leading bits to its value.
pub type Model = Map<Text, Color>

pub fn bits_of(leading: Leading) -> Text {
  leading.map(bit => if bit { "1" } else { "0" }).join("")
}

// A place to try the model's five bits in the package: after `before`, and followed by `after` free
// bits.
pub data Window { before: Text, after: Size }

// The whole of a narrow space, both ends of the widest, and across its two words.
pub const windows: List<Window> = [
  Window { before: "", after: 0 },
  Window { before: "", after: 123 },
  Window { before: "1".repeat(123), after: 0 },
  Window { before: "10".repeat(31), after: 61 },
]

pub fn Window.width(self) -> Int { @before.size + model_width + @after }

pub fn Window.prefix(self, bits: Str) -> Prefix {
  Prefix.parse("{@before}{bits}".pad_end(@width(), '*'))
}

// Every row of at most `width` bits.
pub fn all_prefixes(width: Size = model_width) -> List<Text> {
  var rows: List<Text> = [""]
  for length in 1..=width {
    for number in 0..1 << length { rows.push(number.to_radix(2, length)) }
  }

  rows
}
