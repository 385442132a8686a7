// Checks that each entry or step in a call's result holds its own values, and that the call makes
// no other copy of a broad entry's value for each of the entries under it.

import prefixes { Entry, Prefix, Step, Table, undo_steps }
import unix { Process }
import ./helpers/inputs { prefix_at }

const megabyte = 1_000_000
const large_value_size = 20_000

// A copy of the large value for each host would take 200 MB, and for each /24 it would take 41.
// Both are well over a call's allowance.
const host_count = 10_000
const spread_count = 2048
const call_allowance = 10 * megabyte

// The tables of hosts and the results of all their calls take under 20 MB.
const all_hosts_allowance = 60 * megabyte

fn peak_memory() -> Int {
  :ok(_, _, bytes) = Process.resource_usage() else panic("a process can measure itself")
  bytes
}

// Makes a call, and checks that the peak rose only by the large values that `count` finds in its
// result. The caller has to keep those, or the next call could hide copies in their place.
fn measured<R, E>(
  name: Str,
  call: fn() -> R fails E,
  count: fn(R) -> Int,
  allowance: Int = call_allowance,
) -> R fails E {
  before = peak_memory()
  result = call()

  // An allocator rounds sizes up, by as much as a quarter.
  excess = peak_memory() - before - count(result) * large_value_size * 5 / 4 - allowance
  if excess > 0 {
    Console.print("{name} took {excess / megabyte} MB too much")
    panic("a call took too much memory")
  }

  result
}

// Makes each call on a table that has one large value, over hosts that are `spacing` apart.
fn check_hosts(width: Int, broad_length: Int, spacing: Int) {
  Console.print("Hosts {spacing} apart, under a /{broad_length} of {width} bits")
  broad = prefix_at(width, 0, broad_length)
  var table = Table<Text>.new(width)
  table.insert(broad, "x".repeat(large_value_size))
  without_hosts = copy table
  hosts = List.filled_by(host_count, index => prefix_at(width, index * spacing, width))
  measured(
    "insert",
    () => {
      for at, host in hosts { table.insert(host, "hop {at}") }
    },
    _ => 0,
  )

  entries = measured("entries", () => table.entries(), _ => 0)
  are_whole = measured("gaps", () => table.gaps().all(gap => table.gaps_in(gap) == [gap]), _ => 0)
  if not are_whole { panic("a gap is one gap") }

  var compressed = measured("compressed", () => table.compressed(), _ => 0)
  difference = measured("first_difference", () => table.first_difference(compressed), _ => 0)
  if difference is some(address) { panic("they differ at {address}") }

  // The large value is an answer in each host's run, or in each run between two hosts.
  var repainted = copy table
  repainted.insert(broad, "y".repeat(large_value_size))
  check_rollout(table, without_hosts)
  check_rollout(without_hosts, table)
  check_rollout(table, repainted)

  // This may keep a copy for each bit, since every piece is an entry.
  measured("carve", () => compressed.carve(prefix_at(width, 0, width)), _ => 0)
  measured(
    "remove",
    () => {
      for entry in reverse entries { table.remove(entry.prefix) }
    },
    _ => 0,
  )
}

fn check_rollout(table: Table<Text>, target: Table<Text>) {
  everything = Prefix.everything(table.width)
  runs = measured("changes_to", () => table.changes_to(target), _ => 0)
  same_runs = measured("changes_in", () => table.changes_in(everything, target), _ => 0)
  if same_runs != runs { panic("they're the same") }

  steps = measured("plan_to", () => table.plan_to(target).steps, _ => 0)
  var live = copy table
  measured("apply", () => live.apply(steps), _ => 0)
  measured("undo_steps", () => live.apply(undo_steps(steps)), _ => 0)
}

fn check_all_hosts() {
  for width in [32, 128] {
    for broad_length in [0, 8] {
      // The large value is hidden, ties with each host, outvotes them, or leaves each an island.
      for spacing in [1, 2, 3, 1000] { check_hosts(width, broad_length, spacing) }
    }
  }
}

fn is_large(value: Str?) -> Bool { value?.size == large_value_size }

fn large_values(steps: List<Step<Text>>) -> Int {
  steps.sum(step => Int(is_large(step.before())) + Int(is_large(step.after())))
}

fn large_entries(entries: List<Entry<Text>>) -> Int {
  entries.count(entry => is_large(entry.value))
}

type Kind = broad | spread | empty | hosts
type Kept = table(Table<Text>) | entries(List<Entry<Text>>) | steps(List<Step<Text>>)

// Makes each call on each of four tables, and on each pair of them. Every even /24 under the large
// value is east, so compressing gives that value to every odd one.
fn check_spread_value() {
  Console.print("A large value that compressing spreads")
  var table = Table<Text>.new(32)
  table.insert(prefix_at(32, 0, 12), "x".repeat(large_value_size))
  for index in 0..spread_count { table.insert(prefix_at(32, index * 512, 24), "east") }
  spread = measured("compressed", () => table.compressed(), _ => spread_count)

  // With these as its target, a plan has to keep the odd /24s until the end.
  var hosts = Table<Text>.new(32)
  for index in 0..spread_count { hosts.insert(prefix_at(32, index * 512 + 256, 32), "west") }
  var tables = Map<Kind, Table<Text>>(), kept = List<Kept>()
  tables[:broad] = table
  tables[:spread] = spread
  tables[:empty] = Table.new(32)
  tables[:hosts] = hosts

  for _, start in tables {
    copies = if start.first_difference(table) is none { spread_count } else { 0 }
    kept.push(:table(measured("compressed", () => start.compressed(), _ => copies)))
    kept.push(:entries(measured("entries", () => start.entries(), large_entries)))
    _ = measured("gaps", () => start.gaps(), _ => 0)

    for _, target in tables {
      _ = measured("first_difference", () => start.first_difference(target), _ => 0)
      _ = measured("changes_to", () => start.changes_to(target).size, _ => 0)
      steps = measured("plan_to", () => start.plan_to(target).steps, large_values)
      kept.push(:steps(measured("undo_steps", () => undo_steps(steps), large_values)))
      kept.push(:steps(steps))
    }
  }

  // The edits come last, since they can free memory.
  filling = tables[:empty].plan_to(tables[:spread]).steps
  emptying = undo_steps(filling)
  measured("apply", () => tables[:empty].apply(filling), _ => spread_count)
  measured("carve", () => tables[:spread].carve(prefix_at(32, 0, 32)), _ => 0)
  measured("apply", () => tables[:empty].apply(emptying), _ => 0)

  // Stet may free a value after its last use, so this keeps them all until now.
  Console.print("Kept {tables.size} tables, {kept.size} results and {filling.size} steps.")
}

fn main() {
  measured("the calls on hosts together", () => check_all_hosts(), _ => 0, all_hosts_allowance)
  check_spread_value()
}
