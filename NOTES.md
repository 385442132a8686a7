# Notes

## Open questions about the spec
- Should an entry, a run, a step or a plan print if its values are optionals, `()` or bytes? Stet prints
  those only as part of something else, so they count as values that can't be printed. A type has one
  way to print for all its values, and the one that lets a user print an `Entry<Text>` rules out an
  `Entry<Int?>`, which Stet would otherwise print by its parts.

## Rules that must always hold
1. The longest prefix that matches an address decides its answer. That's the one with the most
   leading bits.
2. Compressing never changes an address's answer, and an uncovered address stays uncovered.
3. No table that gives the same answers has fewer entries than the compressed one.
4. Comparing two tables gives the lowest address on which they disagree, and nothing only if they
   agree everywhere.
5. Carving a block out takes away exactly that block's addresses, and leaves every other alone.
6. The gaps are exactly the uncovered addresses, and a range's prefixes are exactly its addresses.
7. Inserting or removing an entry leaves every other entry alone.
8. The gaps, a subtraction and a range use the fewest prefixes that will do.
9. Tables with the same answers compress to the same entries.
10. A program that imports the package has none of its claims to prove, whatever its values are. So a
    function with a `proved require` is private or `internal`, and never `pub`.
11. A call's memory depends on the table and its result. Each entry or step in a result holds its own
    values, and no call copies a broad entry's value for the entries under it beyond those.
12. After every step of a plan, each address has its old answer or its new one, and once it has the
    new one it keeps it. Uncovered counts as an answer, so an address on which the tables agree is
    never disturbed.
13. Applying a plan to its old table gives exactly the new entries. Undoing from any point gives
    exactly the old ones.
14. The runs hold exactly the addresses whose answer changes, each with its true answers. They're as
    long as possible, and depend on the answers alone.
15. A plan has one step for each prefix whose entry differs, and no other. The same entries always
    give the same plan.
16. Steps are applied all together or not at all.
17. When a plan makes its first add or change, no removal is left that it could have made in that
    step's place without breaking rule 12.
18. A plan's peak is the most entries that it really holds, including the start and the end. That's
    never more than it would be if every removal after the first add or change waited until the end.
19. No add or change is made while an entry that is to go remains inside an earlier one.

## Other rules
- "Fewest" is among tables without reject entries: every entry has a value, and none covers an
  uncovered address. A user who wants them can add a default whose value means "reject".
- A prefix with bits set after its length, such as 10.1.2.3/8, is refused. `Prefix.containing` clears
  them on purpose.
- An IPv4-mapped IPv6 address has a width of 128, so an IPv4 table refuses it.
- A range whose last address is below its first is refused, and isn't taken as empty.
- Subtracting a prefix that doesn't overlap returns the original, and one that covers it returns
  nothing.
- Two tables disagree on an address that only one of them covers.
- Carving doesn't compress. A piece of a split entry is kept even if longer prefixes hide all of it.
- A plan's first removals go in the order of `entries`, so a prefix is tried before those inside it.
  If either of two nested entries could go early, but not both, the shorter prefix goes.
- Applying checks every step's width first, so `WrongWidth` wins over an earlier step that doesn't fit.
- Undoing steps of mixed widths fails with `WrongWidth`, and expects the first step's width.
- A user's step that changes a value to the same value fits, if the entry has that value.
