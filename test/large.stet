// Checks the package's answers and its speed on large tables.

import random
import ./helpers/inputs { Workload }
import ./helpers/timing { Call, Stopwatch }

// Returns the calls that were over their limits.
fn run(workload: Workload, count: Size) -> List<Call> {
  var rng = random.new(1)
  entries = workload.entries(count, edit rng)

  Console.print(workload.name)
  var watch = Stopwatch.new(count)
  var table = workload.table(entries)
  watch.lap(:insert, "{count}")

  var compressed = table.compressed()
  watch.lap(:compress, "{table.size} to {compressed.size}")

  if table.first_difference(compressed) is some(address) { panic("they differ at {address}") }
  watch.lap(:compare, "{table.size} with {compressed.size}")

  for entry in entries {
    address = entry.prefix.last()
    if table.lookup(address) != compressed.lookup(address) { panic("they differ at {address}") }
  }

  watch.lap(:look_up, "{2 * count}")

  gaps = table.gaps()
  watch.lap(:gaps, "{gaps.size}")

  holes = entries.first_items(1000).map(entry => entry.prefix)
  for hole in holes { compressed.carve(hole) }
  watch.lap(:carve, "{holes.size}")

  listed = table.entries()
  watch.lap(:list, "{listed.size}")

  lowest = holes.map(hole => hole.first()).min_by(address => address.number)
  if table.first_difference(compressed) != lowest { panic("the lowest hole wasn't found") }

  watch.restart()
  for entry in listed { table.remove(entry.prefix) }
  if table.size != 0 { panic("an entry wasn't listed, or wasn't removed") }
  watch.lap(:remove, "{listed.size}")

  watch.too_slow
}

fn main() { timing.check_all(run) }
