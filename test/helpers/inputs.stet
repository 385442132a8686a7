// The prefixes and the large tables that the scripts share.

import prefixes { Address, Entry, Prefix, Table }
import random
import u128 { U128 }

// The prefix of this length that holds the address with this number.
pub fn prefix_at_u128(width: Int, number: U128, length: Int) -> Prefix {
  address = Address.of_u128(width, number) else panic("the number fits the width")
  Prefix.containing(address, length) else panic("the length fits the width")
}

pub fn prefix_at(width: Int, number: Int, length: Int) -> Prefix {
  prefix_at_u128(width, U128 { low: u64(number) }, length)
}

pub fn random_number(width: Int, edit rng: random.Rng) -> U128 {
  U128 { high: rng.next(), low: rng.next() }.shr(128 - width)
}

pub fn random_prefix(width: Int, length: Int, edit rng: random.Rng) -> Prefix {
  prefix_at_u128(width, random_number(width, edit rng), length)
}

pub table Workload | width: Int | shortest: Int | longest: Int {
  // Nested routes with a few hundred next hops.
  ipv4_routes      | 32         | 16            | 24
  // Lone addresses under a default, which leave about 100 empty levels above each entry.
  ipv6_hosts       | 128        | 128           | 128
  // Neighbors that all differ, under a staircase of other values. Every value is then a choice at
  // every level, which is the most that compression can have to weigh.
  all_different    | 128        | 128           | 128
}

pub fn Workload.entry(self, index: Int, edit rng: random.Rng) -> Entry<Text> {
  number = match self {
    :all_different => U128 { low: u64(index) }
    :ipv4_routes | :ipv6_hosts => random_number(@width, edit rng)
  }

  length = max(@shortest, @longest - rng.next().trailing_zeros())
  prefix = prefix_at_u128(@width, number, length)
  Entry { prefix, value: "hop {if self is :all_different { index } else { rng.below(300) }}" }
}

pub fn Workload.entries(self, count: Size, edit rng: random.Rng) -> List<Entry<Text>> {
  List.filled_by(count, index => @entry(index, edit rng))
}

pub fn Workload.table(self, entries: [Entry<Text>]) -> Table<Text> {
  var table = Table<Text>.new(@width)
  if @width == 128 { table.insert(Prefix.everything(128), "hop 0") }
  if self is :all_different {
    for zeros in 0..128 {
      table.insert(Prefix.parse("{"0".repeat(zeros)}1".pad_end(128, '*')), "step {zeros}")
    }
  }

  for entry in entries { table.insert(entry.prefix, entry.value) }
  table
}
