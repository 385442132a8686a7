// Checks the answers and the speed of a review and a rollout on large tables.

import prefixes { Entry, Table, undo_steps }
import random
import ./helpers/inputs { Workload, prefix_at }
import ./helpers/timing { Call, Stopwatch }

// A table without the default, in which a quarter of the entries are kept, a quarter have another
// value, and half have made way for new ones.
fn successor(workload: Workload, entries: [Entry<Text>], edit rng: random.Rng) -> Table<Text> {
  var table = Table<Text>.new(workload.width)
  for index, entry in entries {
    match index % 4 {
      0 => table.insert(entry.prefix, entry.value)
      1 => table.insert(entry.prefix, "moved")
      else => table.insert(workload.entry(entries.size + index, edit rng).prefix, "new")
    }
  }

  table
}

// Returns the calls that were over their limits.
fn run(workload: Workload, count: Size) -> List<Call> {
  var rng = random.new(1)
  entries = workload.entries(count, edit rng)
  table = workload.table(entries)
  target = successor(workload, entries, edit rng)
  samples = entries.first_items(1000).map(entry => entry.prefix)
  var live = copy table

  Console.print(workload.name)
  var watch = Stopwatch.new(count)
  runs = table.changes_to(target)
  watch.lap(:changes, "{runs.size}")

  found = samples.sum(prefix => table.changes_in(prefix, target).size)
  watch.lap(:changes_in, "{found} in {samples.size}")

  plan = table.plan_to(target)
  watch.lap(:plan, "{plan.steps.size} with a peak of {plan.peak}")

  // A call that did any work for each of the table's entries would be far over the limit.
  done = plan.steps.first_items(10_000)
  for few in done.chunks(3) { live.apply(few) }
  watch.lap(:apply_few, "{done.size} in threes")

  live.apply(undo_steps(done))
  if live.entries() != table.entries() { panic("undoing didn't restore the table") }

  watch.restart()
  live.apply(plan.steps)
  watch.lap(:apply, "{plan.steps.size}")

  back = undo_steps(plan.steps)
  watch.lap(:undo, "{back.size}")

  if live.entries() != target.entries() { panic("the plan didn't end at the target") }
  if runs[0].first != table.first_difference(target) { panic("the first run isn't the lowest") }

  time_removals(workload, table, edit watch)
  watch.too_slow
}

// Times two plans that have to weigh a removal for most of the entries.
fn time_removals(workload: Workload, table: Table<Text>, edit watch: Stopwatch) {
  compressed = table.compressed()
  watch.restart()
  plan = table.plan_to(compressed)
  watch.lap(
    :plan,
    "{plan.steps.size} from {table.size} to {compressed.size}, with a peak of {plan.peak}",
  )

  // Every entry goes, and a chain of them is nested around the lowest addresses. A plan that looked
  // at all of each one's addresses would be far over the limit.
  var nested = copy table
  for length in 0..workload.width {
    nested.insert(prefix_at(workload.width, 0, length), "level {length}")
  }

  watch.restart()
  emptying = nested.plan_to(Table.new(workload.width))
  watch.lap(:plan, "{emptying.steps.size} to an empty table")
  if emptying.peak != nested.size { panic("removals took room") }
}

fn main() { timing.check_all(run) }
