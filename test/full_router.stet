// Checks that a router with a million routes can be compressed with one spare slot.

import prefixes { Address, Prefix, Table }
import ./timing { Call, Stopwatch }

const route_count = 1_000_000

// The /24 with this number, counting from 0.0.0.0/24.
fn route(number: Int) -> Prefix {
  address = Address.of(32, u64(number * 256)) else panic("the number fits the width")
  Prefix.containing(address, 24) else panic("the length fits the width")
}

fn check(name: Str, table: Table<Text>, step_count: Int) {
  compressed = table.compressed()
  timing.check(name, route_count, () => {
    Console.print(name)
    var watch = Stopwatch.new(route_count)
    plan = table.plan_to(compressed)
    watch.lap(:plan, "{plan.steps.size} with a peak of {plan.peak}")

    if plan.steps.size != step_count { panic("the plan has the wrong number of steps") }
    if plan.peak != route_count + 1 { panic("one spare slot is enough") }
    watch.too_slow
  })
}

fn main() {
  var pairs = Table<Text>.new(32), all_different = Table<Text>.new(32)
  for index in 0..route_count {
    pairs.insert(route(index / 2 * 4 + index % 2), "east")
    all_different.insert(route(index), "hop {index}")
  }

  check("pairs with a gap after each", pairs, 1_500_000)
  check("neighbors that all differ", all_different, 1_000_000)
}
