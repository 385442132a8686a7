// Times the package on large tables, and checks its answers at that size. It takes the number of
// entries, which is a million by default, about the size of the Internet's IPv4 routing table.

import prefixes { Address, Entry, Prefix, Table }
import random
import u128 { U128 }

table Workload  | width: Int | shortest: Int | longest: Int {
  // Nested routes with a few hundred next hops.
  ipv4_routes   | 32         | 16            | 24
  // Lone addresses under a default, which leave about 100 empty levels above each entry.
  ipv6_hosts    | 128        | 128           | 128
  // Neighbors that all differ, under a staircase of other values. Every value is then a choice at
  // every level, which is the most that compression can have to weigh.
  all_different | 128        | 128           | 128
}

fn Workload.entry(self, index: Int, edit rng: random.Rng) -> Entry<Text> {
  number = match self {
    :all_different => U128 { low: u64(index) }
    :ipv4_routes | :ipv6_hosts => U128 { high: rng.next(), low: rng.next() }.shr(128 - @width)
  }

  address = Address.of_u128(@width, number) else panic("the number fits the width")
  length = max(@shortest, @longest - rng.next().trailing_zeros())
  prefix = Prefix.containing(address, length) else panic("the length fits the width")
  Entry { prefix, value: "hop {if self is :all_different { index } else { rng.below(300) }}" }
}

fn lap(edit start: MonotonicTime, step: Str) {
  now = Clock.monotonic()
  Console.print("  {step}: {(now - start).ms()} ms")
  start = now
}

fn run(workload: Workload, count: Size) {
  var rng = random.new(1), entries = List<Entry<Text>>()
  for index in 0..count { entries.push(workload.entry(index, edit rng)) }

  Console.print(workload.name)
  var table = Table<Text>.new(workload.width), start = Clock.monotonic()
  if workload.width == 128 { table.insert(Prefix.everything(128), "hop 0") }
  if workload is :all_different {
    for zeros in 0..128 {
      table.insert(Prefix.parse("{"0".repeat(zeros)}1".pad_end(128, '*')), "step {zeros}")
    }
  }

  for entry in entries { table.insert(entry.prefix, entry.value) }
  lap(edit start, "insert {count}")

  var compressed = table.compressed()
  lap(edit start, "compress {table.size} to {compressed.size}")

  if table.first_difference(compressed) is some(address) { panic("they differ at {address}") }
  lap(edit start, "compare")

  for entry in entries {
    address = entry.prefix.last()
    if table.lookup(address) != compressed.lookup(address) { panic("they differ at {address}") }
  }

  lap(edit start, "look up {2 * count}")

  gaps = table.gaps()
  lap(edit start, "list {gaps.size} gaps")

  holes = entries.first_items(1000).map(entry => entry.prefix)
  for hole in holes { compressed.carve(hole) }
  lap(edit start, "carve {holes.size}")

  lowest = holes.map(hole => hole.first()).min_by(address => address.number)
  if table.first_difference(compressed) != lowest { panic("the lowest hole wasn't found") }
}

fn main() {
  count = match Env.args() {
    [] => 1_000_000
    [text] => Size.of(text.to_int() else -1) else panic("the argument is a number of entries")
    else => panic("there's at most one argument")
  }

  for workload in Workload.all { run(workload, count) }
}
