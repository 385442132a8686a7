// Checks that a table with ties at every level compresses about as quickly as any other of its
// size.

import prefixes { Table }
import random
import u128 { U128 }
import ./helpers/inputs { prefix_at, prefix_at_u128, random_number }
import ./helpers/timing

// The most that a table may take, compared with as many adjacent hosts that all differ.
const max_ratio = 2.0

// These calls are short, so they get a few more runs than most.
const max_runs = 6

fn bit(place: Int) -> U128 { U128 { low: 1 }.shl(place) }

// The first 2^bits hosts, whose values repeat after `period` of them.
fn hosts(bits: Int, period: Int) -> Table<Text> {
  var table = Table<Text>.new(128)
  for index in 0..1 << bits {
    table.insert(prefix_at(128, index, 128), "hop {index % period}")
  }

  table
}

fn time_to_compress(table: Table<Text>) -> Duration {
  start = Clock.monotonic()
  compressed = table.compressed()
  time = Clock.monotonic() - start
  if compressed.size > table.size { panic("compressing made the table larger") }
  time
}

fn check(name: Str, table: Table<Text>, all_different: Table<Text>) {
  timing.check(name, max_runs, () => {
    (time, usual) = (time_to_compress(table), time_to_compress(all_different))
    Console.print("{name}: {time.ms()} ms, and {usual.ms()} ms for hosts that all differ")
    if time.float_seconds() <= max_ratio * usual.float_seconds() { [] } else { [:compress] }
  })
}

// Two values tie among a million hosts, and at every level above them but the top.
fn check_two_values() {
  var table = hosts(20, 2)
  for level in 20..128 {
    (lower, upper) = (bit(level), bit(level).bit_or(bit(level - 1)))
    length = 128 - (level - 1)
    table.insert(prefix_at_u128(128, lower, length), if level < 127 { "hop 0" } else { "hop 1" })
    table.insert(prefix_at_u128(128, upper, length), "hop 1")
  }

  if table.size != 1_048_792 or table.compressed().size != 524_396 { panic("a size is wrong") }
  check("two values", table, hosts(20, 1 << 20))
}

// What the block beside the hosts holds, at one of the levels above them. It has two of their
// values, which keeps those tied, or else values of its own, which join the tie.
type Stair = shared_values | one_new_value | four_new_values

fn Stair.quarters(self, level: Int, last_value: Text) -> List<Text> {
  match self {
    :shared_values => ["hop 0", last_value, "hop 0", last_value]
    :one_new_value => List.filled(4, "stair {level}")
    :four_new_values => List.filled_by(4, quarter => "stair {level}.{quarter}")
  }
}

// Hosts at a drawn place, under a drawn pattern of stairs. The top level settles the tie for a
// value that seldom is a region's first choice.
fn check_drawn_table(seed: u64) {
  var rng = random.new(seed)
  bits = 16
  period = [2, 3, 256, 1 << bits][rng.below(4)]
  pattern = List.filled_by(1 + rng.below(2), _ => Stair.all[rng.below(3)])
  last_value = "hop {period - 1}"

  var table = hosts(bits, period)
  for level in bits..127 {
    for quarter, value in pattern[level % pattern.size].quarters(level, last_value) {
      start = bit(level).bit_or(U128 { low: u64(quarter) }.shl(level - 2))
      table.insert(prefix_at_u128(128, start, 128 - (level - 2)), value)
    }
  }

  table.insert(prefix_at_u128(128, bit(127), 1), last_value)

  // Flipping bits swaps the halves at those levels.
  flips = [u128.zero, u128.max_value, random_number(128, edit rng)][rng.below(3)]
  var moved = Table<Text>.new(128)
  for entry in table.entries() {
    start = entry.prefix.first().number.bit_xor(flips)
    moved.insert(prefix_at_u128(128, start, entry.prefix.length()), entry.value)
  }

  check("{period} values under {pattern}", moved, hosts(bits, 1 << bits))
}

fn main() {
  for seed in 0..30 { check_drawn_table(u64(seed)) }
  check_two_values()
}
