// Limits on the time that each call takes on large tables.

import random
import u128 { U128 }
import ./inputs { Workload, random_number }

// Times are counted in yardsticks, so that the limits suit a machine of any speed. Each limit is
// three or four times what the call takes on its slowest workload.
pub table Call | limit: F64 {
  insert       | 35.0
  compress     | 40.0
  compare      | 10.0
  look_up      | 90.0
  gaps         | 25.0
  carve        | 3.0
  list         | 8.0
  remove       | 38.0
  changes      | 22.0
  changes_in   | 2.0
  plan         | 55.0
  apply        | 150.0
  undo         | 5.0
  apply_few    | 15.0
}

// The time that it takes to sort that many random keys and fill a Map with them. It runs none of
// the package's code.
fn yardstick(count: Size) -> Duration {
  var rng = random.new(1), map = Map<U128, Text>()
  keys = List.filled_by(count, _ => random_number(128, edit rng))
  start = Clock.monotonic()
  for index, key in keys.sorted() { map[key] = "hop {index}" }
  if map.size != count { panic("the keys all differ") }
  Clock.monotonic() - start
}

pub type Stopwatch {
  yardstick: Duration,
  start: MonotonicTime,
  pub readonly too_slow: List<Call> = [],
}

pub fn Stopwatch.new(count: Size) -> Stopwatch {
  Stopwatch { yardstick: yardstick(count), start: Clock.monotonic() }
}

pub fn Stopwatch.restart(edit self) { @start = Clock.monotonic() }

pub fn Stopwatch.lap(edit self, call: Call, detail: Str) {
  time = Clock.monotonic() - @start
  yardsticks = time.float_seconds() / @yardstick.float_seconds()
  Console.print(
    "  {call.name} {detail}: {time.ms()} ms, {yardsticks.to_fixed(2)} of {call.limit} yardsticks"
  )
  if yardsticks > call.limit { @too_slow.push(call) }
  @restart()
}

pub const usual_runs = 4

// A busy machine can hold up any call once, so only one that's slow in every run counts. `run`
// returns the calls that were over their limits.
pub fn check<E>(name: Str, max_runs: Int, run: fn() -> List<Call> fails E) {
  var too_slow = run()
  for _ in 1..max_runs {
    if too_slow.is_empty() { return }
    again = run()
    too_slow.retain(call => again.has(call))
  }

  if too_slow.is_empty() { return }
  Console.print("Too slow on {name}: {too_slow}")
  panic("a call was over its limit in every run")
}

// A smaller table is done too soon to judge its times.
const min_timed_count = 100_000

// Checks every workload. The script's argument is the number of entries. By default that's 100,000,
// so that a slow call fails early, and then a million, which is about the size of the Internet's
// IPv4 routing table.
pub fn check_all<E>(run: fn(Workload, Size) -> List<Call> fails E) {
  counts: List<Size> = match Env.args() {
    [] => [100_000, 1_000_000]
    [text] => [Size.of(text.to_int() else -1) else panic("the argument is a number of entries")]
    else => panic("there's at most one argument")
  }

  for count in counts {
    for workload in Workload.all {
      if count < min_timed_count {
        _ = run(workload, count)
      } else {
        check("{count} {workload.name}", usual_runs, () => run(workload, count))
      }
    }
  }
}
