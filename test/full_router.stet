// Checks that a router with a million routes can be compressed with one spare slot.

import prefixes { Table }
import ./helpers/inputs { prefix_at }
import ./helpers/timing { Call, Stopwatch }

const route_count = 1_000_000

fn check(name: Str, table: Table<Text>, step_count: Int) {
  compressed = table.compressed()
  timing.check(name, timing.usual_runs, () => {
    Console.print(name)
    var watch = Stopwatch.new(route_count)
    plan = table.plan_to(compressed)
    watch.lap(:plan, "{plan.steps.size} with a peak of {plan.peak}")

    if plan.steps.size != step_count { panic("the plan has the wrong number of steps") }
    if plan.peak != route_count + 1 { panic("one spare slot is enough") }
    watch.too_slow
  })
}

fn main() {
  var pairs = Table<Text>.new(32), all_different = Table<Text>.new(32)
  for index in 0..route_count {
    pairs.insert(prefix_at(32, (index / 2 * 4 + index % 2) * 256, 24), "east")
    all_different.insert(prefix_at(32, index * 256, 24), "hop {index}")
  }

  check("pairs with a gap after each", pairs, 1_500_000)
  check("neighbors that all differ", all_different, 1_000_000)
}
