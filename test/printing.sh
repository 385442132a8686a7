#!/bin/sh
# Prints the package's results from a project that imports it. Stet prints a record by its parts
# inside the package, but not outside, so no test in this project can show that a user can.

. test/helpers/project.sh

(cd "$package" && stet run demo/main.stet) > ../demo
sed 's|^import prefixes |import net/prefixes |' "$package/demo/main.stet" > src/main.stet
stet run > printed
diff ../demo printed

cat > src/main.stet <<'END'
import net/prefixes { Prefix, Table }

fn main() {
  var live = Table<Text>.new(32), target = Table<Text>.new(32)
  live.insert(Prefix.parse("10.0.0.0/8"), "east")
  target.insert(Prefix.parse("10.0.0.0/8"), "west")
  target.insert(Prefix.parse("11.0.0.0/8"), "east")
  Console.print("{live.entries()[0]}")
  Console.print("{live.changes_to(target)[1]}")
  Console.print("{live.plan_to(target)}")
}
END

stet run > printed
diff - printed <<'END'
Entry { prefix: 10.0.0.0/8, value: "east" }
Run { first: 11.0.0.0, last: 11.255.255.255, before: none, after: some("east") }
Plan { steps: [add(11.0.0.0/8, "east"), change(10.0.0.0/8, "east", "west")], peak: 2 }
END

# The user's own types have the same names and parts, so Stet itself says how each should print.
cat > src/own.stet <<'END'
import net/prefixes { Address, Prefix }

pub data Entry<V> { prefix: Prefix, value: V }
pub data Run<V> { first: Address, last: Address, before: V?, after: V? }
pub type Step<V> = add(Prefix, V) | change(Prefix, V, V) | remove(Prefix, V)
pub data Plan<V> { steps: List<Step<V>>, peak: Int }
END

cat > src/main.stet <<'END'
import net/prefixes { Address, Prefix, Step, Table }
import ./own

type Zone = inside | outside(Text)
data Route { interface: Text, gateway: Address? }

fn expect_same<A: Shown, B: Shown>(found: [A], wanted: [B]) {
  if "{found}" != "{wanted}" { Console.print("{found} should be {wanted}") }
  for index, item in found {
    if "{item}" != "{wanted[index]}" { Console.print("{item} should be {wanted[index]}") }
  }
}

fn own_step<V: Owned + Copy>(step: Step<V>) -> own.Step<V> {
  match step {
    :add(prefix, value) => :add(prefix, value)
    :change(prefix, before, after) => :change(prefix, before, after)
    :remove(prefix, value) => :remove(prefix, value)
  }
}

// Prints what differs, for each kind of step and run.
fn check<V: Owned + Copy + Equal + Shown>(first: V, second: V) {
  var live = Table<V>.new(2), target = Table<V>.new(2)
  live.insert(Prefix.parse("00"), first)
  live.insert(Prefix.parse("01"), first)
  target.insert(Prefix.parse("01"), second)
  target.insert(Prefix.parse("1*"), second)

  entries = live.entries() + target.entries()
  expect_same(entries, entries.map(entry => own.Entry { prefix: entry.prefix, value: entry.value }))

  runs = live.changes_to(target)
  expect_same(runs, runs.map(run => {
    own.Run<V> { first: run.first, last: run.last, before: run.before, after: run.after }
  }))

  plans = [live.plan_to(target), live.plan_to(live)]
  expect_same(plans[0].steps, plans[0].steps.map(step => own_step(step)))
  expect_same(plans, plans.map(plan => {
    own.Plan { steps: plan.steps.map(step => own_step(step)), peak: plan.peak }
  }))
}

fn main() {
  check<Text>("", "a \"quoted\" [line]\n\\ é\u{1b}")
  check<Text>("[east]", "x".repeat(20_000))
  check(-1, 7)
  check(0.5, 3.0)
  check<Char>('a', '\'')
  check(Zone.inside, Zone.outside("west"))
  check(Address.parse("10.0.0.1"), Address.parse("::1"))
  check(Route { interface: "a", gateway: none }, Route { interface: "b", gateway: Address.parse("1") })
  check<List<Text>>([], ["permit", "deny"])
  check<Set<Int>>(Set(), Set.of([1, 2]))
  check<(Int, Text?)>((1, "east"), (1, none))
}
END

stet run > printed
diff /dev/null printed
