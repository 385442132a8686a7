# Reviews

## 2027-01-07, of b1afc78
I found no wrong answer, lost entry, panic or slow call. There's one small bug, in the demo.

### What I tried
All of it was from a separate program that added the package as README.md says.
- 120,000 random pairs of tables against a model of my own, at 15 widths from 1 to 128, with eight
  types of value, including `()`, optionals and lists. That covered lookups, compressing, comparing,
  carving, gaps, ranges, runs, each step and the peak of a plan, each removal that it left for later,
  applying a plan twice, and undoing it.
- 50 odd spellings of addresses and prefixes, such as IPv4-mapped ones, zones, masks and huge lengths.
- Seven layouts of a million entries, with many ties, chains 110 deep, a 20 KB default, or a move to an
  unused block. Compressing and planning took at most 1.5 s, and applying or undoing about 3 s.
- Tables nested 128 deep, natively and as JavaScript and Wasm, and the README's two programs.

### Bugs
1. **The demo doesn't compile as a user's program, since a user can't print a `Step`.** (Minor.)
   - Input: in a new project, `stet add` the package as `net/prefixes`. Copy demo/main.stet to
     src/main.stet, change its import to `net/prefixes`, and `stet run`.
   - Right answer: what it prints in this repository, including `add(10.0.4.0/23, "east")`. README.md
     offers it as a longer example, and it calls itself "a program that uses the package".
   - What it did: `src/main.stet:41:23: error: not-printable`, at `Console.print("  {step}")`.

### For the owner to decide
README.md or NOTES.md allows each of these, but they could hurt a user.
1. **Should a plan need so much room to compress a nearly full router?** Take a million /24s to east,
   in 500,000 aligned pairs with a gap after each. They compress to 500,000 /23s, and the plan's peak
   is 1,500,000. The same steps have a peak of 1,000,001, and are still safe, if each /23 is added and
   its two /24s then removed. The plan follows the ticket's order, but doesn't reach its aim here.
2. **Should compressing rewrite a table that it can't shrink?** 10.0.0.0/24 east and 10.0.1.0/24 west
   become 10.0.0.0/23 east and 10.0.1.0/24 west, and the plan to that has a peak of 3. For a million
   adjacent /24s that all differ, it takes a million steps and has a peak of 1,500,000, to save no
   entry. Rule 9 of NOTES.md means that some such tables have to change. Until that's decided, compare
   the sizes before rolling a compressed table out.
3. **Should a step with a NaN be refused?** A plan that adds an entry whose value is NaN applies, but
   undoing it fails with `Misfit`, so that rollout can't be rolled back. Also, since `0.0 == -0.0`, a
   plan from one to the other has no step.

Two other stated limits are as README.md says, and I wouldn't act on them. There are 11 million gaps
around 100,000 IPv6 hosts, and a user's claim about `compressed()` on a `Table<Text?>` isn't proved.
