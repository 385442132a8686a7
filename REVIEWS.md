# Reviews

## 2027-01-07, of b1afc78
I found no wrong answer, lost entry, panic or slow call. There's one small bug, in the demo.

### What I tried
All of it was from a separate program that added the package as README.md says.
- 120,000 random pairs of tables against a model of my own, at 15 widths from 1 to 128, with eight
  types of value, including `()`, optionals and lists. That covered lookups, compressing, comparing,
  carving, gaps, ranges, runs, each step and the peak of a plan, each removal that it left for later,
  applying a plan twice, and undoing it.
- 50 odd spellings of addresses and prefixes, such as IPv4-mapped ones, zones, masks and huge lengths.
- Seven layouts of a million entries, with many ties, chains 110 deep, a 20 KB default, or a move to an
  unused block. Compressing and planning took at most 1.5 s, and applying or undoing about 3 s.
- Tables nested 128 deep, natively and as JavaScript and Wasm, and the README's two programs.

### Bugs
1. **The demo doesn't compile as a user's program, since a user can't print a `Step`.** (Minor.)
   - Input: in a new project, `stet add` the package as `net/prefixes`. Copy demo/main.stet to
     src/main.stet, change its import to `net/prefixes`, and `stet run`.
   - Right answer: what it prints in this repository, including `add(10.0.4.0/23, "east")`. README.md
     offers it as a longer example, and it calls itself "a program that uses the package".
   - What it did: `src/main.stet:41:23: error: not-printable`, at `Console.print("  {step}")`.

### For the owner to decide
README.md or NOTES.md allows each of these, but they could hurt a user.
1. **Should a plan need so much room to compress a nearly full router?** Take a million /24s to east,
   in 500,000 aligned pairs with a gap after each. They compress to 500,000 /23s, and the plan's peak
   is 1,500,000. The same steps have a peak of 1,000,001, and are still safe, if each /23 is added and
   its two /24s then removed. The plan follows the ticket's order, but doesn't reach its aim here.
2. **Should compressing rewrite a table that it can't shrink?** 10.0.0.0/24 east and 10.0.1.0/24 west
   become 10.0.0.0/23 east and 10.0.1.0/24 west, and the plan to that has a peak of 3. For a million
   adjacent /24s that all differ, it takes a million steps and has a peak of 1,500,000, to save no
   entry. Rule 9 of NOTES.md means that some such tables have to change. Until that's decided, compare
   the sizes before rolling a compressed table out.
3. **Should a step with a NaN be refused?** A plan that adds an entry whose value is NaN applies, but
   undoing it fails with `Misfit`, so that rollout can't be rolled back. Also, since `0.0 == -0.0`, a
   plan from one to the other has no step.

Two other stated limits are as README.md says, and I wouldn't act on them. There are 11 million gaps
around 100,000 IPv6 hosts, and a user's claim about `compressed()` on a `Table<Text?>` isn't proved.

## 2027-01-07, of 2389a3f
A second review of the same code, which looks where the first didn't. I found no wrong answer, lost
entry or panic. Two calls can be far slower than README.md says, and one can take far more memory.

### What I tried
All of it was from separate programs that added the package. The bugs' figures are from release builds.
- 200,000 rounds of editing two tables by inserts, removes, carves and hand-made steps that repeat a
  prefix or don't fit. The same entries gave the same plan and runs, whatever their history. Stopping
  a plan partway, and then rolling back or planning again, was always safe.
- Values of ten types in those rounds, including floats, Sets, a recursive variant, a stored function
  and a record with its own `==`. Also a table of tables, and four tasks that read one table.
- 30,000 cases of parsing, printing, `from_range` and `subtract`, which agreed with Python's `ipaddress`.
- The stack, with values of up to 64 KB inline and tables nested 128 deep, in `main` and in tasks.
- The README's rollout with a router that refuses a step. It rolled back correctly.
- Times on a million IPv6 entries, with redundant hosts, long lists as values, and ties at every level.

### Bugs
1. **Comparing a table of IPv6 hosts with its compressed form takes 5 s, or over a minute with larger
   values.**
   - Input: at width 128, `::/0` east and a million random /128s, of which every hundredth is west and
     the rest are east. Call `table.first_difference(table.compressed())`, timing only the comparison.
   - Right answer: none, in "half a second or less", as README.md says for a million entries.
     `changes_to` does more with the same two tables, and takes 0.35 s.
   - What it did: none, after 4.9 s. With a `List<Text>` of rules such as "permit tcp 7" in place of
     east, it took 28 s for 100 rules and 70 s for 300, where `changes_to` took 1.6 s and 3.5 s. Two
     tables with the same default, and a million different hosts each that repeat it, took 9.8 s.
2. **Compressing can copy a broad entry's value for each entry under it, and save no entry.**
   - Input: a `Table<Text>` in which 10.0.0.0/8 has a value of 20,000 bytes, and every even /24 inside
     it (10.0.0.0/24, 10.0.2.0/24 and so on) is east. Call `compressed()`.
   - Right answer: 32,769 entries, in a few MB. The table is already as small as it can be. Rule 11 of
     NOTES.md says that a call never holds such copies, and README.md lists that as tested.
   - What it did: it returned 32,769 entries, of which 32,768 hold the large value, and the process's
     peak rose from 6 MB to 680 MB. With the odd /24s east instead, there's one copy, and the peak is
     20 MB. The copies are in the result, and rule 9 limits which result it may be, so the owner may
     prefer to reword rule 11.
3. **Compressing a million entries with ties at every level takes 8 s.** (Minor, and an unlikely table.)
   - Input: at width 128, the 2^20 hosts from `::` up, alternately "hop 0" and "hop 1". For each k from
     20 to 126, the addresses from 2^k to 2^(k+1) - 1 are two entries, the lower "hop 0" and the upper
     "hop 1". Both halves of 8000::/1 are "hop 1".
   - Right answer: "about a second", as README.md says.
   - What it did: it took 8.2 s, to go from 1,048,792 entries to 524,396.

The first review's bug is still there, and is wider than `Step`: a user can't print an `Entry<Text>`, a
`Run<Text>` or a `Plan<Text>` either. Its three questions for the owner stand, and I have none to add.
