import prefixes { Misfit, Plan, Prefix, Step, Table, WrongWidth, undo_steps }
import random
import ./model {
  Color, Edit, Model, Window, all_addresses, all_prefixes, answer, models_of, table_of, windows,
}

// Takes the plan a step at a time, and looks at every address after each.
fn check_rollout(window: Window, from: Model, to: Model) {
  (start, target) = (window.table(from), window.table(to))
  plan = start.plan_to(target)
  journeys = all_addresses().map(bits => {
    (window.prefix(bits).last(), answer(from, bits), answer(to, bits))
  })

  var table = copy start, peak = start.size, has_arrived = journeys.map(((_, a, b)) => a == b)
  for index, step in plan.steps {
    table.apply([step])
    peak = max(peak, table.size)
    for at, (address, before, after) in journeys {
      if table.lookup(address) == after {
        has_arrived[at] = true
      } else {
        expect table.lookup(address) == before and not has_arrived[at]
      }
    }

    var undone = copy table
    undone.apply(undo_steps(plan.steps[..index + 1]))
    expect undone.entries() == start.entries()
  }

  expect table.entries() == target.entries()
  expect plan.peak == peak
  check_removals_come_first(window, from, to, plan.steps)
  check_slots_are_freed(window, from, to, plan)
}

// Tries each removal that's left in the place of the first add or change.
fn check_removals_come_first(window: Window, from: Model, to: Model, steps: [Step<Color>]) {
  count = steps.find_where(step => step is not :remove(_, _)) else return
  var live = copy from
  live.retain((bits, _) => not steps[..count].any(step => step.prefix() == window.prefix(bits)))

  for bits in live.keys().filter(bits => not to.has(bits)) {
    var next = copy live
    _ = next.swap_remove(bits)
    expect all_addresses().any(address => {
      answer(next, address) != answer(live, address)
        and answer(next, address) != answer(to, address)
    })
  }
}

// Looks at what the table still holds whenever an entry is about to be added or changed.
fn check_slots_are_freed(window: Window, from: Model, to: Model, plan: Plan<Color>) {
  var to_go = from.keys().filter(bits => not to.has(bits)).map(bits => window.prefix(bits))
  var made = List<Prefix>(), size_if_all_wait = from.size
  for step in plan.steps {
    if step is :remove(prefix, _) {
      to_go.retain(other => other != prefix)
      if made.is_empty() { size_if_all_wait -= 1 }
    } else {
      expect not to_go.any(inner => made.any(outer => outer.covers(inner)))
      made.push(step.prefix())
      if step is :add(_, _) { size_if_all_wait += 1 }
    }
  }

  expect plan.peak <= max(from.size, size_if_all_wait)
}

test "a plan never misroutes, ends at the target, and can be undone" (edits: List<Edit>) {
  (from, to) = models_of(edits)
  for window in windows { check_rollout(window, from, to) }
}

test "200 tables of 40 routes are safely replaced with their compressed forms" {
  var rng = random.new(each(0..200))
  window = windows[0]
  var rows = all_prefixes()
  rng.shuffle(edit rows)
  from = Map.of(rows[..40], bits => (bits, Color.all[rng.below(3)]))
  compressed = window.table(from).compressed().entries()
  to = Map.of(compressed, entry => (entry.prefix.bits().replace("*", ""), entry.value))
  check_rollout(window, from, to)
}

test "300 pairs of unrelated tables, from sparse to full, are planned with removals first" {
  var rng = random.new(each(0..300))
  var rows = all_prefixes(), models = List<Model>()
  for _ in 0..2 {
    rng.shuffle(edit rows)
    models.push(Map.of(rows[..rng.below(rows.size + 1)], bits => (bits, Color.all[rng.below(2)])))
  }

  check_rollout(windows[0], models[0], models[1])
}

test "each prefix whose entry differs has one step, and no other has any" (edits: List<Edit>) {
  (from, to) = models_of(edits)
  for window in windows {
    steps = window.table(from).plan_to(window.table(to)).steps
    differing = all_prefixes().filter(bits => from.get(bits) != to.get(bits))
    expect steps.size == differing.size
    for bits in differing {
      step = try steps.first_where(step => step.prefix() == window.prefix(bits))
      expect step.before() == from.get(bits) and step.after() == to.get(bits)
    }
  }
}

// The same entries, put into a full table in the opposite order, before the rest are removed.
fn built_another_way(window: Window, model: Model) -> Table<Color> {
  var table = Table<Color>.new(window.width())
  for bits in all_prefixes() { table.insert(window.prefix(bits), :red) }
  for bits in reverse model.keys() { table.insert(window.prefix(bits), model[bits]) }
  for bits in all_prefixes().filter(bits => not model.has(bits)) {
    table.remove(window.prefix(bits))
  }

  table
}

test "the plan doesn't depend on how the tables were built" (edits: List<Edit>) {
  (from, to) = models_of(edits)
  window = windows[0]
  expect built_another_way(window, from).plan_to(built_another_way(window, to))
    == window.table(from).plan_to(window.table(to))
}

test "an exception is added before its default changes" {
  expect table_of(128, "::/0 a").plan_to(table_of(128, "::/0 b, 2001:db8::1/128 a")) == Plan {
    steps: [:add(Prefix.parse("2001:db8::1/128"), "a"), :change(Prefix.parse("::/0"), "a", "b")],
    peak: 2,
  }
}

test "a summary is added before its parts are removed" {
  table = table_of(32, "10.0.0.0/24 east, 10.0.1.0/24 west, 10.0.2.0/23 east")
  plan = table.plan_to(table.compressed())
  expect plan.steps.size == 3 and plan.peak == 4
  expect plan.steps[0] == :add(Prefix.parse("10.0.0.0/22"), "east")
  expect plan.steps.has(:remove(Prefix.parse("10.0.0.0/24"), "east"))
  expect plan.steps.has(:remove(Prefix.parse("10.0.2.0/23"), "east"))
}

test "a summary's parts go before the next summary is added" {
  table = table_of(32, "10.0.0.0/24 east, 10.0.1.0/24 east, 10.0.4.0/24 east, 10.0.5.0/24 east")
  expect table.plan_to(table_of(32, "10.0.0.0/23 east, 10.0.4.0/23 east")) == Plan {
    steps: [
      :add(Prefix.parse("10.0.4.0/23"), "east"),
      :remove(Prefix.parse("10.0.4.0/24"), "east"),
      :remove(Prefix.parse("10.0.5.0/24"), "east"),
      :add(Prefix.parse("10.0.0.0/23"), "east"),
      :remove(Prefix.parse("10.0.0.0/24"), "east"),
      :remove(Prefix.parse("10.0.1.0/24"), "east"),
    ],
    peak: 5,
  }
}

test "a change frees the entries inside it too, and can be undone after they've gone" {
  plan = table_of(3, "000 a, 001 a, 1** b, 100 c").plan_to(table_of(3, "00* a, 1** c"))
  expect plan == Plan {
    steps: [
      :change(Prefix.parse("1**"), "b", "c"),
      :remove(Prefix.parse("100"), "c"),
      :add(Prefix.parse("00*"), "a"),
      :remove(Prefix.parse("000"), "a"),
      :remove(Prefix.parse("001"), "a"),
    ],
    peak: 4,
  }

  expect undo_steps(plan.steps[..3]) == [
    :remove(Prefix.parse("00*"), "a"),
    :add(Prefix.parse("100"), "c"),
    :change(Prefix.parse("1**"), "c", "b"),
  ]
}

test "a plan may have all three parts, and planning again partway gives the rest of it" {
  var table = table_of(3, "0** a, 100 b, 101 b, 111 z")
  target = table_of(3, "00* a, 010 a, 10* b")
  plan = table.plan_to(target)
  expect plan == Plan {
    steps: [
      :remove(Prefix.parse("111"), "z"),
      :add(Prefix.parse("10*"), "b"),
      :remove(Prefix.parse("100"), "b"),
      :remove(Prefix.parse("101"), "b"),
      :add(Prefix.parse("010"), "a"),
      :add(Prefix.parse("00*"), "a"),
      :remove(Prefix.parse("0**"), "a"),
    ],
    peak: 4,
  }

  table.apply(plan.steps[..2])
  expect table.entries() == table_of(3, "0** a, 10* b, 100 b, 101 b").entries()
  expect table.plan_to(target) == Plan { steps: plan.steps[2..], peak: 4 }
}

test "an entry inside two new ones goes after the inner one" {
  expect table_of(3, "000 a, 001 a, 010 b, 011 b").plan_to(table_of(3, "0** b, 00* a")) == Plan {
    steps: [
      :add(Prefix.parse("00*"), "a"),
      :remove(Prefix.parse("000"), "a"),
      :remove(Prefix.parse("001"), "a"),
      :add(Prefix.parse("0**"), "b"),
      :remove(Prefix.parse("010"), "b"),
      :remove(Prefix.parse("011"), "b"),
    ],
    peak: 5,
  }
}

test "the plan finds the only safe order" {
  expect table_of(3, "0** a, 00* b, 000 c").plan_to(table_of(3, "0** d, 01* a")) == Plan {
    steps: [
      :add(Prefix.parse("01*"), "a"),
      :change(Prefix.parse("0**"), "a", "d"),
      :remove(Prefix.parse("00*"), "b"),
      :remove(Prefix.parse("000"), "c"),
    ],
    peak: 4,
  }
}

test "routes that move to an unused block take no spare slots" {
  plan = table_of(32, "10.0.0.0/24 east, 10.0.1.0/24 west")
    .plan_to(table_of(32, "11.0.0.0/24 east, 11.0.1.0/24 west"))
  expect plan == Plan {
    steps: [
      :remove(Prefix.parse("10.0.0.0/24"), "east"),
      :remove(Prefix.parse("10.0.1.0/24"), "west"),
      :add(Prefix.parse("11.0.1.0/24"), "west"),
      :add(Prefix.parse("11.0.0.0/24"), "east"),
    ],
    peak: 2,
  }
}

test "redundant routes go first, and the peak includes the start" {
  plan = table_of(32, "10.0.0.0/8 east, 10.1.0.0/16 east, 10.2.0.0/16 east")
    .plan_to(table_of(32, "10.0.0.0/8 east, 10.3.0.0/16 west"))
  expect plan == Plan {
    steps: [
      :remove(Prefix.parse("10.1.0.0/16"), "east"),
      :remove(Prefix.parse("10.2.0.0/16"), "east"),
      :add(Prefix.parse("10.3.0.0/16"), "west"),
    ],
    peak: 3,
  }
}

test "an exception that moves is removed first, and can be undone from either step" {
  (source, destination) = (Prefix.parse("2001:db8::/32"), Prefix.parse("2001:db9::/32"))
  var table = table_of(128, "::/0 a, 2001:db8::/32 b")
  plan = table.plan_to(table_of(128, "::/0 a, 2001:db9::/32 b"))
  expect plan == Plan { steps: [:remove(source, "b"), :add(destination, "b")], peak: 2 }

  table.apply(plan.steps[..1])
  expect table.entries() == table_of(128, "::/0 a").entries()
  expect undo_steps(plan.steps[..1]) == [:add(source, "b")]
  expect undo_steps(plan.steps) == [:remove(destination, "b"), :add(source, "b")]
}

test "the peak includes the end" {
  plan = table_of(3, "00* a, 1** b").plan_to(table_of(3, "010 c, 011 d, 1** e"))
  expect plan.steps.size == 4 and plan.peak == 3
  expect plan.steps[0] == :remove(Prefix.parse("00*"), "a")
  expect plan.steps.has(:add(Prefix.parse("010"), "c"))
  expect plan.steps.has(:add(Prefix.parse("011"), "d"))
  expect plan.steps.has(:change(Prefix.parse("1**"), "b", "e"))
}

test "a plan may have no removals, or nothing else" {
  (lower, upper) = (Prefix.parse("0**"), Prefix.parse("1**"))
  table = table_of(3, "0** a, 1** b")
  expect table_of(3, "1** a").plan_to(table)
    == Plan { steps: [:change(upper, "a", "b"), :add(lower, "a")], peak: 2 }
  expect table.plan_to(table_of(3, ""))
    == Plan { steps: [:remove(lower, "a"), :remove(upper, "b")], peak: 2 }
}

// The prefixes that a plan removes before it adds or changes anything.
fn first_removals(from: Str, to: Str) -> List<Text> {
  steps = table_of(3, from).plan_to(table_of(3, to)).steps
  count = steps.find_where(step => step is not :remove(_, _)) else steps.size
  steps[..count].map(step => step.prefix().bits())
}

test "an entry goes first if longer ones hide every address that it would misroute" {
  expect first_removals("0** a, 00* b, 01* c", "00* b, 01* d") == ["0**"]
  expect first_removals("0** a, 00* b", "00* c") == ["0**"]
  expect first_removals("0** a, 00* b", "00* c, 011 a") == []
}

test "one removal can free another, or hold it back" {
  expect first_removals("*** a, 0** b, 00* c", "*** a, 1** d") == ["0**", "00*"]

  // Either of 0** and 00* could go first, but without both, 000 and 001 would fall back on c.
  expect first_removals("*** c, 0** a, 00* a", "*** c, 000 a, 001 b") == ["0**"]
}

test "a value of none isn't mistaken for uncovered when an entry goes" {
  var table = Table<Text?>.new(1), target = Table<Text?>.new(1)
  table.insert(Prefix.parse("0"), none)
  target.insert(Prefix.parse("*"), none)
  expect table.plan_to(target).steps
    == [:add(Prefix.parse("*"), none), :remove(Prefix.parse("0"), none)]
  expect target.plan_to(table).steps
    == [:add(Prefix.parse("0"), none), :remove(Prefix.parse("*"), none)]

  // Under a default of none, the entry is redundant.
  table.insert(Prefix.parse("*"), none)
  target.insert(Prefix.parse("*"), "a")
  expect table.plan_to(target).steps
    == [:remove(Prefix.parse("0"), none), :change(Prefix.parse("*"), none, "a")]
}

test "a table needs no steps to itself, and has no plan to another width" {
  table = table_of(3, "0** a, 00* b, 000 c")
  expect table.plan_to(table) == Plan { steps: [], peak: 3 }
  expect table.plan_to(table_of(4, "")) fails WrongWidth { expected: 3, found: 4 }
}

test "an entry whose value is none has to be added" {
  var target = Table<Text?>.new(3)
  target.insert(Prefix.parse("1**"), none)
  expect Table<Text?>.new(3).plan_to(target)
    == Plan { steps: [:add(Prefix.parse("1**"), none)], peak: 1 }
}

test "values only need ==, so a route can have a set of next hops" {
  var table = Table<Set<Int>>.new(1), target = Table<Set<Int>>.new(1)
  table.insert(Prefix.parse("*"), Set.of([1, 2]))
  target.insert(Prefix.parse("*"), Set.of([2, 1]))
  target.insert(Prefix.parse("1"), Set.of([3]))
  expect table.changes_to(target).size == 1

  plan = table.plan_to(target)
  expect plan.steps == [:add(Prefix.parse("1"), Set.of([3]))]
  table.apply(plan.steps)
  expect table.entries() == target.entries()
}

test "NaN agrees with nothing, so a step that expects it never fits" {
  var table = Table<F64>.new(1)
  table.insert(Prefix.parse("1"), 0.0 / 0.0)
  expect table.first_difference(table) == Prefix.parse("1").first()
  expect table.changes_to(table).size == 1

  plan = table.plan_to(table)
  expect table.apply(plan.steps) fails Misfit { position: 0, .. }
}

test "0.0 and -0.0 are the same answer, so a plan leaves one in the other's place" {
  var table = Table<F64>.new(1), target = Table<F64>.new(1)
  table.insert(Prefix.parse("1"), 0.0)
  target.insert(Prefix.parse("1"), -0.0)
  expect table.first_difference(target) is none and table.changes_to(target).is_empty()
  expect table.plan_to(target) == Plan { steps: [], peak: 1 }
}
