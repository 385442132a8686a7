import prefixes { Address, Prefix, Run, Table, WrongWidth }
import ./model {
  Color, Edit, Leading, Model, Window, all_addresses, answer, bits_of, models_of, table_of, windows,
}

data PlainRun { first: Address, last: Address, before: Color?, after: Color? }

// Asks both models about every address, and groups the neighbors that get the same two answers.
fn expected_runs(window: Window, from: Model, to: Model, within: Str) -> List<PlainRun> {
  addresses = all_addresses().filter(bits => bits.starts_with(within))
  var runs = List<PlainRun>()
  for group in addresses.chunks_by(bits => (answer(from, bits), answer(to, bits))) {
    runs.push(PlainRun {
      first: window.prefix(group[0]).first(),
      last: window.prefix(group[group.size - 1]).last(),
      before: answer(from, group[0]),
      after: answer(to, group[0]),
    })
  }

  runs.filter(run => run.before != run.after)
}

fn plain(runs: [Run<Color>]) -> List<PlainRun> {
  runs.map(run => PlainRun {
    first: run.first,
    last: run.last,
    before: run.before,
    after: run.after,
  })
}

test "the runs are the longest that change in one way" (edits: List<Edit>, leading: Leading) {
  (from, to) = models_of(edits)
  within = bits_of(leading)
  for window in windows {
    (table, target) = (window.table(from), window.table(to))
    expect plain(table.changes_to(target)) == expected_runs(window, from, to, "")
    expect plain(table.changes_in(window.prefix(within), target))
      == expected_runs(window, from, to, within)
  }
}

test "the runs depend on the answers alone" (edits: List<Edit>) {
  (from, to) = models_of(edits)
  for window in windows {
    (table, target) = (window.table(from), window.table(to))
    expect table.compressed().changes_to(target.compressed()) == table.changes_to(target)
    expect table.changes_to(table.compressed()).is_empty()
  }
}

fn shown(runs: [Run<Text>]) -> List<Text> {
  runs.map(run => "{run.first} to {run.last}: {run.before else "-"} {run.after else "-"}")
}

test "a run needn't be a prefix, and is cut at the edges of one" {
  table = table_of(32, "10.0.0.0/8 east")
  target = table_of(32, "10.0.0.0/8 east, 10.1.0.0/16 west, 10.2.0.0/16 west, 11.0.0.0/8 east")
  expect shown(table.changes_to(target))
    == ["10.1.0.0 to 10.2.255.255: east west", "11.0.0.0 to 11.255.255.255: - east"]
  expect shown(table.changes_in(Prefix.parse("10.1.2.0/24"), target))
    == ["10.1.2.0 to 10.1.2.255: east west"]
  expect table.changes_in(Prefix.parse("12.0.0.0/8"), target).is_empty()
}

test "runs reach both ends of the widest space" {
  expect shown(table_of(128, "::/0 a").changes_to(table_of(128, "::/0 b, 2001:db8::1/128 a")))
    == [":: to 2001:db8::: a b", "2001:db8::2 to ffff:ffff:ffff:ffff:ffff:ffff:ffff:ffff: a b"]
}

test "restating a table makes no runs" {
  table = table_of(32, "10.0.0.0/24 east, 10.0.1.0/24 west, 10.0.2.0/23 east")
  expect table.changes_to(table_of(32, "10.0.0.0/22 east, 10.0.1.0/24 west")).is_empty()
}

test "runs that touch differ in an answer" {
  table = table_of(3, "0** a, 00* b, 000 c")
  runs = table.changes_to(table_of(3, "0** d, 01* a"))
  expect shown(runs) == ["000 to 000: c d", "001 to 001: b d"]
  expect table.changes_to(table).is_empty()
}

test "a value of none isn't the same as uncovered" {
  var target = Table<Text?>.new(3)
  target.insert(Prefix.parse("1**"), none)
  empty = Table<Text?>.new(3)
  runs = empty.changes_to(target)
  expect runs.map(run => "{run.first} to {run.last}") == ["100 to 111"]
  expect runs[0].before is none and runs[0].after is some(none)
}

test "there are no runs across widths" {
  table = table_of(3, "0** a, 00* b, 000 c")
  wider = table_of(4, "")
  expect table.changes_to(wider) fails WrongWidth { expected: 3, found: 4 }
  expect table.changes_in(Prefix.parse("0**"), wider) fails WrongWidth { expected: 3, found: 4 }
  expect table.changes_in(Prefix.parse("0***"), table) fails WrongWidth { expected: 3, found: 4 }
}

test "tables can be as deep as addresses are wide" {
  var table = Table<Int>.new(128), target = Table<Int>.new(128)
  address = each(Prefix.everything(128).first(), Address.parse("01".repeat(64)))
  for length in 0..=128 {
    prefix = try Prefix.containing(address, length)
    if length % 2 == 0 { table.insert(prefix, length) } else { target.insert(prefix, length) }
  }

  runs = table.changes_to(target)
  expect runs.size == 129
  for run in runs {
    for end in [run.first, run.last] {
      expect run.before == table.lookup(end) and run.after == target.lookup(end)
    }
  }
}
