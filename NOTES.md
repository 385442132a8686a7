# Notes

## Rules that must always hold
Uncovered counts as an answer in all of these.

1. The longest prefix that matches an address decides its answer. That's the one with the most
   leading bits.
2. Compressing never changes an address's answer, and no table with those answers has fewer entries.
   Tables with the same answers compress to the same entries.
3. Comparing two tables gives the lowest address on which they disagree, and nothing only if they
   agree everywhere.
4. An edit reaches only its own prefix. Inserting or removing changes just that entry, and carving
   takes away exactly that block's addresses.
5. The gaps, a subtraction and a range each hold exactly their addresses, in the fewest prefixes that
   will do.
6. The runs hold exactly the addresses whose answer changes, each with its true answers. They're as
   long as possible, and depend on the answers alone.
7. A plan has one step for each prefix whose entry differs, and no other. The same entries always
   give the same plan.
8. After every step of a plan, each address has its old answer or its new one, and once it has the
   new one it keeps it. So an address on which the tables agree is never disturbed.
9. A plan frees slots before it fills them. At its first add or change, no removal is left that it
   could have made in that step's place without breaking rule 8, and no add or change is made while
   an entry that is to go remains inside an earlier one. Its peak is the most entries that it really
   holds, including the start and the end, and is never more than it would be if every removal after
   the first add or change waited until the end.
10. Steps are applied all together or not at all. Applying a plan to its old table gives exactly the
    new entries, and undoing from any point gives exactly the old ones. Values are compared by `==`,
    so there are two exceptions. A step that expects NaN never fits, so one that adds NaN can't be
    undone. And a plan leaves 0.0 where the target has -0.0.
11. A call's memory depends on the table and its result. Each entry or step in a result holds its own
    values, and no call copies a broad entry's value for the entries under it beyond those.
12. A program that imports the package has none of its claims to prove, whatever its values are. So a
    function with a `proved require` is private or `internal`, and never `pub`.

## Other rules
- If several values would serve a prefix equally well, compressing states the first in the prefix's
  list. One address lists its own answer. A larger prefix lists the values that both of its halves
  do, in the lower half's order. If they share none, it joins their lists, with the longer one first,
  or the lower half's if they're equally long.
- A prefix with bits set after its length, such as 10.1.2.3/8, is refused. `Prefix.containing` clears
  them on purpose.
- An IPv4-mapped IPv6 address has a width of 128, so an IPv4 table refuses it.
- Carving doesn't compress. A piece of a split entry is kept even if longer prefixes hide all of it.
- A plan's removals go in the order of `entries` within each group, and its adds and changes in the
  opposite order. If either of two nested entries could go first, but not both, the shorter prefix goes.
- Applying checks every step's width first, so `WrongWidth` wins over an earlier step that doesn't fit.
- Undoing steps of mixed widths fails with `WrongWidth`, and expects the first step's width.
- A user's step that changes a value to the same value fits, if the entry has that value.
