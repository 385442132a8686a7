// Checks that comparing two tables takes about as long as listing the runs between them, or less.

import prefixes { Address, Prefix, Table }
import random
import u128 { U128 }

// The allowance for a clock's noise, and for one call being a little slower than the other.
const slack = 2ms
const max_ratio = 1.5

// A busy machine can hold up any call once, so only one that's slow in every run counts.
const max_runs = 4

fn check<V: Owned + Copy + Equal>(name: Str, table: Table<V>, other: Table<V>, expected: Address?) {
  for _ in 0..max_runs {
    start = Clock.monotonic()
    runs = table.changes_to(other)
    middle = Clock.monotonic()
    found = table.first_difference(other)
    (listing, comparing) = (middle - start, Clock.monotonic() - middle)
    Console.print("{name}: {comparing.ms()} ms to compare, and {listing.ms()} ms to list the runs")

    if found != expected or runs.first()?.first != expected { panic("the difference is wrong") }
    if (comparing - slack).float_seconds() <= max_ratio * listing.float_seconds() { return }
  }

  panic("comparing was too slow in every run")
}

fn random_prefix(width: Int, length: Int, edit rng: random.Rng) -> Prefix {
  number = U128 { high: rng.next(), low: rng.next() }.shr(128 - width)
  address = Address.of_u128(width, number) else panic("the number fits the width")
  Prefix.containing(address, length) else panic("the length fits the width")
}

// A million IPv6 hosts, of which all but every hundredth repeat the default.
fn check_redundant_hosts() {
  var rng = random.new(1), table = Table<Text>.new(128)
  table.insert(Prefix.everything(128), "east")
  for index in 0..1_000_000 {
    table.insert(random_prefix(128, 128, edit rng), if index % 100 == 0 { "west" } else { "east" })
  }

  compressed = table.compressed()
  check("redundant hosts", table, compressed, none)

  last = Prefix.parse("ffff:ffff:ffff:ffff:ffff:ffff:ffff:ffff/128")
  table.insert(last, "north")
  check("redundant hosts, and one that differs", table, compressed, last.first())
}

fn main() { check_redundant_hosts() }
