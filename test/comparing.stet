// Checks that comparing two tables takes about as long as listing the runs between them, or less.

import prefixes { Address, Prefix, Table }
import random
import ./helpers/inputs { random_prefix }
import ./helpers/timing

// The allowance for a clock's noise, and for one call being a little slower than the other.
const slack = 2ms
const max_ratio = 1.5

// A busy machine often holds up a call this short, so it gets more runs than most.
const max_runs = 10

fn check<V: Owned + Copy + Equal>(name: Str, table: Table<V>, other: Table<V>, expected: Address?) {
  timing.check(name, max_runs, () => {
    start = Clock.monotonic()
    runs = table.changes_to(other)
    middle = Clock.monotonic()
    found = table.first_difference(other)
    (listing, comparing) = (middle - start, Clock.monotonic() - middle)
    Console.print("{name}: {comparing.ms()} ms to compare, and {listing.ms()} ms to list the runs")

    if found != expected or runs.first()?.first != expected { panic("the difference is wrong") }
    limit = max_ratio * listing.float_seconds()
    if (comparing - slack).float_seconds() <= limit { [] } else { [:compare] }
  })
}

// A million IPv6 hosts, of which all but every hundredth repeat the default.
fn check_redundant_hosts() {
  var rng = random.new(1), table = Table<Text>.new(128)
  table.insert(Prefix.everything(128), "east")
  for index in 0..1_000_000 {
    table.insert(random_prefix(128, 128, edit rng), if index % 100 == 0 { "west" } else { "east" })
  }

  compressed = table.compressed()
  check("redundant hosts", table, compressed, none)

  last = Prefix.parse("ffff:ffff:ffff:ffff:ffff:ffff:ffff:ffff/128")
  table.insert(last, "north")
  check("redundant hosts, and one that differs", table, compressed, last.first())
}

// Two tables with the same answers, so that a comparison has to go through all of both. They share
// a few broad entries and some exceptions, and each has its own entries that repeat a broad one.
fn check_drawn_tables(seed: u64) {
  var rng = random.new(seed)
  width = [32, 64, 128, 128][rng.below(4)]
  shortest = [9, width / 2, width][rng.below(3)]
  rule_count = [1, 20][rng.below(2)]
  rules = List.filled_by(3, kind => List.filled_by(rule_count, port => "permit {kind} {port}"))

  var broad = Table<List<Text>>.new(width)
  for _ in 0..rng.below(20) {
    broad.insert(random_prefix(width, rng.below(9), edit rng), rules[rng.below(2)])
  }

  var tables = [broad, broad]
  for edit table in tables {
    for _ in 0..[0, 200, 20_000][rng.below(3)] {
      prefix = random_prefix(width, shortest + rng.below(width - shortest + 1), edit rng)
      if broad.lookup(prefix.first()) is some(value) { table.insert(prefix, value) }
    }
  }

  for _ in 0..[0, 200, 20_000][rng.below(3)] {
    host = random_prefix(width, width, edit rng)
    for edit table in tables { table.insert(host, rules[2]) }
  }

  check("{tables[0].size} and {tables[1].size} entries of {width} bits", tables[0], tables[1], none)
}

fn main() {
  for seed in 0..60 { check_drawn_tables(u64(seed)) }
  check_redundant_hosts()
}
