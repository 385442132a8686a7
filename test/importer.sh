#!/bin/sh
# Adds the package to a new project, as README.md says to, and releases a program that uses it with
# values of several types.

. test/helpers/project.sh

cat > src/main.stet <<'END'
import net/prefixes { Address, Prefix, Table, from_range, undo_steps }

type Zone = inside | outside
data Route { interface: Text, gateway: Address? }

// This can't be printed, which mustn't keep it out of a table.
type Unprintable { id: Int }
Unprintable is Equal

// Makes every call of a table's, and prints what a few of them say.
fn use_table<V: Owned + Copy + Key>(usual: V, rare: V) {
  var table = Table<V>.new(3)
  for prefix in from_range(Address.parse("000"), Address.parse("110")) {
    table.insert(prefix, usual)
  }

  table.insert(Prefix.parse("111"), rare)
  table.remove(Prefix.parse("000"))
  var small = table.compressed()
  small.carve(Prefix.parse("00*"))

  last = Prefix.everything(3).last()
  is_kept = small.lookup(last) == some(rare)
    and small.longest_match(last)?.value == some(rare)
    and small.get(Prefix.parse("111")) == some(rare)
    and small.first_difference(table) == Address.parse("000")
    and small.gaps_in(Prefix.parse("0**")) == Prefix.parse("0**").subtract(Prefix.parse("01*"))
  Console.print("{small.entries().map(entry => entry.prefix)} {small.gaps()} {is_kept}")

  runs = table.changes_to(small)
  is_uncovered = runs[0].before == some(usual) and runs[0].after is none
    and table.changes_in(Prefix.parse("00*"), small) == runs
  plan = table.plan_to(small)
  var live = copy table
  live.apply(plan.steps)
  has_arrived = live.entries() == small.entries()
  live.apply(undo_steps(plan.steps))
  is_back = live.entries() == table.entries()
  Console.print("{runs.map(run => run.first)} {plan.peak} {is_uncovered} {has_arrived} {is_back}")
}

fn main() {
  use_table<Text>("east", "west")
  use_table(Zone.inside, Zone.outside)
  use_table(Address.parse("10.0.0.1"), Address.parse("::1"))
  use_table(Route { interface: "a", gateway: none }, Route { interface: "b", gateway: none })
  use_table<List<Int>>([], [1])
  use_table(Unprintable { id: 1 }, Unprintable { id: 2 })

  // A value of none is still an entry, and its addresses aren't gaps.
  use_table<Text?>(none, "west")
  use_table<(Int, Text?)>((1, "east"), (1, none))
}
END

stet release > release.log 2>&1 || { cat release.log; exit 1; }

# The program has no claims of its own. If its release proved any, it had to prove the package's
# again for each type of value, and that can fail for a type that isn't tried here.
if grep '^Proved' release.log; then
  echo "An importer had to prove claims of the package's. Is there a proved require on a pub fn?"
  exit 1
fi

out/main > printed
for _ in 1 2 3 4 5 6 7 8; do
  echo "[01*, 1**, 111] [00*] true"
  echo "[000] 5 true true true"
done | diff - printed
