// Checks that each entry or step in a call's result holds its own values, and that the call makes
// no other copy of a broad entry's value for each of the entries under it.

import prefixes { Entry, Prefix, Step, Table, undo_steps }
import unix { Process }
import ./helpers/inputs { prefix_at }

const megabyte = 1_000_000
const entry_count = 10_000
const large_value_size = 20_000

// A table and the results of its calls take under 20 MB, and a copy for each entry would take 200.
const allowance = 60 * megabyte

fn peak_memory() -> Int {
  :ok(_, _, bytes) = Process.resource_usage() else panic("a process can measure itself")
  bytes
}

// Makes each call on a table that has one large value, over hosts that are `spacing` apart.
fn check(width: Int, broad_length: Int, spacing: Int, limit: Int) {
  layout = "hosts {spacing} apart, under a /{broad_length} of {width} bits"
  var table = Table<Text>.new(width)
  table.insert(prefix_at(width, 0, broad_length), "x".repeat(large_value_size))
  without_hosts = copy table
  for index in 0..entry_count {
    table.insert(prefix_at(width, index * spacing, width), "hop {index}")
  }

  check_peak("insert", layout, limit)

  entries = table.entries()
  check_peak("entries", layout, limit)

  if not table.gaps().all(gap => table.gaps_in(gap) == [gap]) { panic("a gap is one gap") }
  check_peak("gaps", layout, limit)

  var compressed = table.compressed()
  check_peak("compressed", layout, limit)

  if table.first_difference(compressed) is some(address) { panic("they differ at {address}") }
  check_peak("first_difference", layout, limit)

  // The large value is an answer in each host's run, or in each run between two hosts.
  var repainted = copy table
  repainted.insert(prefix_at(width, 0, broad_length), "y".repeat(large_value_size))
  check_rollout(table, without_hosts, layout, limit)
  check_rollout(without_hosts, table, layout, limit)
  check_rollout(table, repainted, layout, limit)

  // This may keep a copy for each bit, since every piece is an entry.
  compressed.carve(prefix_at(width, 0, width))
  check_peak("carve", layout, limit)

  for entry in reverse entries { table.remove(entry.prefix) }
  check_peak("remove", layout, limit)
}

fn check_rollout(table: Table<Text>, target: Table<Text>, layout: Str, limit: Int) {
  runs = table.changes_to(target)
  check_peak("changes_to", layout, limit)

  if table.changes_in(Prefix.everything(table.width), target) != runs { panic("they're the same") }
  check_peak("changes_in", layout, limit)

  plan = table.plan_to(target)
  check_peak("plan_to", layout, limit)

  var live = copy table
  live.apply(plan.steps)
  check_peak("apply", layout, limit)

  live.apply(undo_steps(plan.steps))
  check_peak("undo_steps", layout, limit)
}

// The peak never falls, so the first call to find it over the limit is the one that took too much.
fn check_peak(call: Str, layout: Str, limit: Int) {
  excess = peak_memory() - limit
  if excess > 0 {
    Console.print("{call} took {excess / megabyte} MB too much, with {layout}")
    panic("a call took too much memory")
  }
}

// This many copies of the large value take 41 MB, which is well over a call's allowance.
const spread_count = 2048
const call_allowance = 10 * megabyte

// Makes a call, and checks that the peak rose only by the large values that `count` finds in its
// result. The caller has to keep that result, or the next call could hide copies in its place.
fn measured<R, E>(name: Str, call: fn() -> R fails E, count: fn(R) -> Int) -> R fails E {
  before = peak_memory()
  result = call()

  // An allocator rounds sizes up, by as much as a quarter.
  limit = before + count(result) * large_value_size * 5 / 4 + call_allowance
  check_peak(name, "a large value that compressing spreads", limit)
  result
}

fn is_large(value: Str?) -> Bool { value?.size == large_value_size }

fn large_values(steps: List<Step<Text>>) -> Int {
  steps.sum(step => Int(is_large(step.before())) + Int(is_large(step.after())))
}

fn large_entries(entries: List<Entry<Text>>) -> Int {
  entries.count(entry => is_large(entry.value))
}

type Kept = table(Table<Text>) | entries(List<Entry<Text>>) | steps(List<Step<Text>>)

// Makes each call on each of four tables, and on each pair of them. Every even /24 under the large
// value is east, so compressing gives that value to every odd one.
fn check_spread_value() {
  var table = Table<Text>.new(32)
  table.insert(prefix_at(32, 0, 12), "x".repeat(large_value_size))
  for index in 0..spread_count { table.insert(prefix_at(32, index * 512, 24), "east") }
  spread = measured("compressed", () => table.compressed(), _ => spread_count)

  // With these as its target, a plan has to keep the odd /24s until the end.
  var hosts = Table<Text>.new(32)
  for index in 0..spread_count { hosts.insert(prefix_at(32, index * 512 + 256, 32), "west") }
  var tables = [table, spread, Table<Text>.new(32), hosts], kept = List<Kept>()

  for start in tables {
    copies = if start.first_difference(table) is none { spread_count } else { 0 }
    kept.push(:table(measured("compressed", () => start.compressed(), _ => copies)))
    kept.push(:entries(measured("entries", () => start.entries(), large_entries)))
    _ = measured("gaps", () => start.gaps(), _ => 0)

    for target in tables {
      _ = measured("first_difference", () => start.first_difference(target), _ => 0)
      _ = measured("changes_to", () => start.changes_to(target).size, _ => 0)
      steps = measured("plan_to", () => start.plan_to(target).steps, large_values)
      kept.push(:steps(measured("undo_steps", () => undo_steps(steps), large_values)))
      kept.push(:steps(steps))
    }
  }

  // The edits come last, since they can free memory.
  filling = tables[2].plan_to(tables[1]).steps
  emptying = undo_steps(filling)
  measured("apply", () => tables[2].apply(filling), _ => spread_count)
  measured("carve", () => tables[1].carve(prefix_at(32, 0, 32)), _ => 0)
  measured("apply", () => tables[2].apply(emptying), _ => 0)
  Console.print("{kept.size} results and {filling.size} steps held only their own values.")
}

fn main() {
  start = peak_memory()
  for width in [32, 128] {
    for broad_length in [0, 8] {
      // The large value is hidden, ties with each host, outvotes them, or leaves each an island.
      for spacing in [1, 2, 3, 1000] { check(width, broad_length, spacing, start + allowance) }
    }
  }

  Console.print("The peak rose by {(peak_memory() - start) / megabyte} MB.")
  check_spread_value()
}
