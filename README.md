# prefixes
This is a Stet package for tables that give values to blocks of addresses, such as routes, firewall
zones or a numbering plan. A block is called a prefix, since its addresses share their leading bits, and
a prefix with a value is an entry. The longest prefix that matches an address decides its answer. If
none matches, the address is uncovered.

The package's main job is to compress a table into the fewest entries that give the same answers. It
can also show what a change would do, and plan how to roll it out to a router that's carrying traffic.

## Compressing a table
Add the package to your project with `stet add PATH/TO/THIS/FOLDER net/prefixes`. Then put this program
in src/main.stet, and run it with `stet run`. It fills a table for 32-bit addresses, looks one up, and
compresses three entries into two.

```stet
import net/prefixes { Address, Prefix, Table }

fn main() {
  var routes = Table<Text>.new(32)
  routes.insert(Prefix.parse("10.0.0.0/24"), "east")
  routes.insert(Prefix.parse("10.0.1.0/24"), "west")
  routes.insert(Prefix.parse("10.0.2.0/23"), "east")
  Console.print(routes.lookup(Address.parse("10.0.1.9")) else "no route")

  for entry in routes.compressed().entries() { Console.print("{entry.prefix} {entry.value}") }
}
```
It prints:
```text
west
10.0.0.0/22 east
10.0.1.0/24 west
```

An uncovered address stays uncovered, so no compressed entry reaches over a gap. If your router has
entries that reject traffic, add a default whose value means "reject", and the result may be smaller.

Tables with the same answers compress to the same entries, so a table that can't shrink may still be
rewritten. For example, 10.0.0.0/24 east and 10.0.1.0/24 west become 10.0.0.0/23 east and 10.0.1.0/24
west. Compare the two sizes before you roll a compressed table out.

## Reviewing a change and rolling it out
A router takes a new table one entry at a time, while it carries traffic. A plan orders those steps so
that each address goes straight from its old answer to its new one, and frees slots before it fills
them:

1. It begins with removals, until none is left that it can make. An entry can go if each address that
   it decides would keep its answer or get its new one.
2. Then come the adds and changes, with a prefix after those inside it. Each is followed at once by the
   removal of every entry inside its prefix that's still to go.
3. Last come the other removals that had to wait.

Within each group of removals, a prefix comes before those inside it.

So moving routes to an unused block takes no spare slots, and a summary's parts go as soon as it's in.
But it still has to be added first, so a plan to a smaller table may need some. A plan's peak is the
most entries that the router holds on the way. It isn't always the lowest that a safe order could have.

This program lists the addresses whose answer will change, and then sends a plan's steps to a router.
If the router refuses one, it undoes those that it has sent.

```stet
import net/prefixes { Prefix, Step, Table, undo_steps }

// Stands in for your router, and says whether it took the step.
fn send(step: Step<Text>) -> Bool {
  Console.print("{step.prefix()}: {step.before() else "-"} -> {step.after() else "-"}")
  true
}

fn main() {
  var live = Table<Text>.new(32), target = Table<Text>.new(32)
  live.insert(Prefix.parse("10.0.0.0/8"), "east")
  target.insert(Prefix.parse("10.0.0.0/8"), "west")
  target.insert(Prefix.parse("10.0.0.0/10"), "east")

  for run in live.changes_to(target) {
    Console.print("{run.first} to {run.last}: {run.before else "-"} -> {run.after else "-"}")
  }

  // The /10 is added before the /8 changes, so the router needs room for 2 entries.
  plan = live.plan_to(target)
  Console.print("room for {plan.peak}")
  for done, step in plan.steps {
    if not send(step) {
      for back in undo_steps(plan.steps[..done]) {
        if not send(back) { return }
        live.apply([back])
      }

      return
    }

    live.apply([step])
  }
}
```
It prints:
```text
10.64.0.0 to 10.255.255.255: east -> west
room for 2
10.0.0.0/10: - -> east
10.0.0.0/8: east -> west
```

## The calls
A call that mixes widths fails with `WrongWidth` and changes nothing, except that `contains` and
`covers` just say no.

### Addresses and prefixes
Each has a width, from 1 to 128 bits. `parse` reads IP notation (`10.1.2.3`, `2001:db8::/32`) and bit
notation (`10110011`, `101*****`). They print in IP notation if the width is 32 or 128, and otherwise
in bits. A prefix in IP notation needs its length, so one host is `10.1.2.3/32`.

| Call | What it does |
|-|-|
| `Address.of(width, number)`, `of_u128` | Makes an address from a number, or returns none if it doesn't fit. |
| `Prefix.containing(address, length)` | Keeps an address's first `length` bits. `Prefix.everything(width)` keeps none. |
| `from_ip`, `to_ip`, `from_net`, `to_net` | Convert to and from the types in std's `addr`. |
| `first()`, `last()`, `length()`, `contains(address)`, `covers(prefix)`, `bits()` | Describe a prefix. |
| `prefix.subtract(hole)` | Returns what's left of a prefix without another. |
| `from_range(first, last)` | Returns the prefixes for a range, including both ends. |

### Tables
`Table<V>.new(width)` makes an empty table whose values are of type `V`.

| Call | What it does |
|-|-|
| `insert(prefix, value)`, `get(prefix)`, `remove(prefix)` | Work on the entry for exactly that prefix. |
| `lookup(address)` | Returns the address's answer, or none if it's uncovered. `longest_match` returns the whole entry. |
| `entries()`, `size` | List the entries in address order, and count them. |
| `carve(hole)` | Uncovers a block, by dropping the entries inside it and splitting those around it. |
| `gaps()`, `gaps_in(prefix)` | List the uncovered addresses. |
| `compressed()` | Returns a table with the same answers and the fewest entries. |
| `first_difference(other)` | Returns the lowest address on which two tables disagree, or none. |

`subtract`, `from_range` and the gaps give the fewest prefixes that will do, lowest first.

### Changes and plans
| Call | What it does |
|-|-|
| `changes_to(target)`, `changes_in(prefix, target)` | List the `Run`s of addresses whose answer changes, lowest first. Each has `first`, `last`, `before` and `after`, where an answer of none means uncovered. |
| `plan_to(target)` | Returns the `steps` to the target's entries in a safe order, and their `peak`, which is the most entries held at any point, including the start and the end. |
| `apply(steps)` | Takes all the steps in order, or none. If one doesn't fit, it fails with a `Misfit`, which has that step's `prefix` and its `position`, counted from 0. It doesn't judge safety. |
| `undo_steps(done)` | Returns the steps that go back through the same tables, in reverse. |

A `Step` is `:add(prefix, value)`, `:change(prefix, before, after)` or `:remove(prefix, value)`, and you
can make your own. An add fits only if its prefix has no entry, and the others only if the entry has the
stated old value.

Runs are as long as possible, and needn't be prefixes. They borrow their answers from the two tables, so
copy any that you'll need once a table has changed.

## Limits and costs
### Values
- A table's values can be of any type that can be copied.
- They need `==` to compare tables, list runs, make a plan or apply steps. `undo_steps` doesn't need it.
- To compress a table, they have to be able to be a Map's key, so they can't be floats.
- NaN agrees with nothing, so a table disagrees with itself wherever that's its answer. Keep it out of a
  rollout, since it always counts as changed, and a step that expects it never fits. So a step that adds
  NaN can't be undone.
- A plan leaves 0.0 where the target has -0.0, since those are `==`.
- An `Entry`, a `Run`, a `Step` or a `Plan` prints on one line, as in `add(11.0.0.0/8, "east")`, if its
  values can be printed by themselves. Stet doesn't allow that of an optional, `()` or a list of bytes,
  so with those, print the parts that you need.

### Time
These times are for a million entries in each table, with values that are quick to compare, such as
numbers or short texts.
- An insert or a lookup takes 1 to 2 µs.
- Compressing takes about a second.
- Listing the runs takes about a second, and planning takes two.
- Comparing takes about as long as listing the runs, or less. That's half a second for a table and its
  compressed form, and about a second for two with different prefixes.
- Applying a million steps takes one to three seconds, and a few steps cost about twice as much as a few
  inserts.

### Memory
Each entry or step in a result holds its own values. No call copies a broad entry's value for the entries
under it beyond that, but a result can need far more memory than the table did. If 10.0.0.0/8 has a
value of 20,000 bytes, and every even /24 inside it is east, then compressing gives that value to 32,768
entries, which take 680 MB. Listing those entries, or planning their rollout, takes as much again.

The gaps can far outnumber the entries. There are 11 million around 100,000 scattered IPv6 hosts, and
listing them takes 800 MB. `gaps_in` lists a part at a time.

## Running the demo and the checks
Run these commands in this folder.

| Command | What it does |
|-|-|
| `stet run demo/main.stet` | Runs a longer program, which also carves, compares, lists gaps and rolls a change out. |
| `stet test` | Runs the tests. |
| `stet test --thorough --scripts` | Runs the tests on more inputs, and then the scripts in test/, which check speed, memory and use from another project. It takes about two minutes. |
| `stet prove --thorough` | Proves the claims. It takes about a minute. |

A change has to pass the last two. AGENTS.md says where things are in the code, and NOTES.md has the
rules that must always hold.

## What's proved
- A prefix of length n holds exactly the addresses of its width that share its first n bits.
  `containing` gives the length that was asked for, `first` and `last` are the lowest and highest
  addresses, and `covers` says yes just when every address of the other prefix is in this one.
- `Address.of` and `of_u128` accept every number that fits the width, and no other.
- Of the prefixes that match an address, the one with the most leading bits decides its answer.
- Compressing keeps every address's answer, and an uncovered address stays uncovered.
- No table with those answers has fewer entries than the compressed one.
- Tables with the same answers compress to the same entries.
- Comparing returns the lowest address on which two tables disagree, and none only if there isn't one.
- Carving uncovers the hole, and changes no other address's answer. It drops the entries inside the
  hole or around it, and keeps the rest as they were. It adds only the pieces: the shortest prefixes
  that are clear of the hole, each with the value of the longest entry that covered it, if any did.
- The gaps, a subtraction and a range each hold exactly the right addresses, in ascending prefixes that
  don't overlap. No list of prefixes with those addresses is shorter.
- Inserting or removing an entry leaves the others alone. `entries` lists each one once, in order of
  first address, with a prefix before those inside it.
- The runs hold exactly the addresses whose answer changes, within the prefix if one is given, and each
  has their true answers. They ascend, none is empty, and two that touch differ in an answer.
- A plan has one step for each prefix whose entry differs, and no other. Its steps fit the old table,
  and leave exactly the new entries.
- After every step of a plan, each address has its old answer or its new one, and once it has the new
  one it keeps it. A change counts as one step, so a router mustn't make it by removing and then adding.
- During a plan, the table holds `peak` entries at some point, and never more. That's no more than it
  would be if every removal after the first add or change waited until the end. Another safe order may
  need far fewer.
- A plan's steps are in the three-part order above. It puts a removal off until after the first add or
  change only if making it just before that would give some address neither its old answer nor its new.
  No add or change is made while an entry that's to go remains inside an earlier one.
- Applying takes every step in order, or leaves the table as it was. A `Misfit` names the first step
  that doesn't fit.
- The steps that undo others fit the table that those left, and go back through the same entries.
- A table's calls, `subtract`, `from_range` and `undo_steps` fail only if the widths differ, the range
  runs backward or a step doesn't fit, and then they always do. A `BackwardRange` holds the two ends as
  they were given.

The proofs cover every width, but they have limits:
- They say what a call does if it returns, so they don't rule out a panic.
- They're checked with Text or Int values. Some don't hold for floats, because of NaN and -0.0 (see
  "Values" above).
- They rely on what std says of `U128`, `List`, `Map` and `Set`.
- The proof that the same answers compress to the same entries assumes that merging two sets of values
  returns. `stet prove` lists that under Assumed, as `try_merge`.

proved.stet states some of the rules again, through the calls that a user makes. A claim of your own
that relies on the rules is proved again for your type of value. The prover can't yet do that for
`compressed` if the value is an optional, or a tuple that holds one. Use a record there.

## What's only tested
- Parsing, printing, and converting to and from std's `addr` are tested. test/printing.sh prints the
  results, and runs the demo, from a project that imports the package.
- The programs on this page print what it says that they do (test/readme.sh).
- Compressing breaks ties by the rule in NOTES.md.
- The same answers always give the same runs, and the same entries give the same plan.
- Compressing a million routes in the layouts of test/full_router.stet takes one spare slot.
- A step's `before()` and `after()` each return the right one of its values. The claims about steps rely
  on those.
- The failures have the right messages, and a `WrongWidth` calls the right width the expected one.
- A program that imports the package can be released, with nothing of the package's to prove
  (test/importer.sh).
- A call makes no copies of a broad entry's value for the entries under it, beyond those that its result
  holds (test/memory.stet). Nothing else about memory is checked.
- The main calls are timed. test/large.stet times `insert`, `remove`, `lookup`, `entries`, `carve`,
  `gaps`, `compressed` and `first_difference` on 100,000 and a million entries, and test/rollout.stet
  times the runs, `plan_to`, `apply` and `undo_steps`. They fail if a call gets about four to six times
  slower than it is on its slowest workload, compared with a job of std's that's timed in the same run.
  The other calls aren't timed. test/comparing.stet times `first_difference` against the runs, where
  entries repeat the one above them, and test/compressing.stet times `compressed` where values tie at
  every level.

The table's tests also compare it with a slow model that shares none of its code (tests/model.tests).

## What's checked at run time
Recursion goes down at most a few times for each bit, but the stack's depth isn't proved. Nor are a few
conversions, counts and indexes, or four `panic`s in calls/notation.stet, which say that a length or a number
fits its width.
