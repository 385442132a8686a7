# Notes

## Open questions about the spec
- **How wide can an address be?** The spec only says "fixed-width". Each table has a width from 1 to
  128 bits, which is enough for IPv6 and for a 32-digit number at four bits a digit.
- **May a compressed table say "no value here"?** A router could punch a hole in a broad route with
  a reject entry. The spec has no such entry, so every entry has a value, and none may cover an
  uncovered address. "Fewest" is among those tables. A user who wants reject entries can add a
  default whose value means "reject".
- **What is a block carved out of?** It could be another block or a table, so both are offered.
- **Is a bare IP address a prefix?** `Prefix.parse` refuses 10.1.2.3, and says that it has no length.
  It could read it as 10.1.2.3/32, as std's `addr.parse_net` does. That would suit block lists that mix
  hosts with networks, but a forgotten length would then pass unnoticed.
- **Do two NaNs agree?** Values are compared with `==`, so a table of floats disagrees with itself at
  the first address whose answer is NaN. The alternative is to refuse floats, as compression does.
- **Should the gaps come one at a time?** They're returned as one list, which for a million scattered
  IPv6 hosts has over 100 million prefixes, and takes gigabytes. An iterator would avoid that, and
  let a caller stop at the first gap that's large enough.

## Rules that must always hold
1. The longest prefix that matches an address decides its answer. That's the one with the most
   leading bits.
2. Compressing never changes an address's answer, and an uncovered address stays uncovered.
3. No table that gives the same answers has fewer entries than the compressed one.
4. Comparing two tables gives the lowest address on which they disagree, and nothing only if they
   agree everywhere.
5. Carving a block out takes away exactly that block's addresses, and leaves every other alone.
6. The gaps are exactly the uncovered addresses, and a range's prefixes are exactly its addresses.
7. Inserting or removing an entry leaves every other entry alone.
8. The gaps, a subtraction and a range use the fewest prefixes that will do.
9. Tables with the same answers compress to the same entries.
10. A program that imports the package has none of its claims to prove, whatever its values are. So a
    function with a `proved require` is private or `internal`, and never `pub`.
11. A call's memory depends on the table and its result. It never holds a copy of a broad entry's
    value for each of the entries under it.

## Other rules
- A prefix with bits set after its length, such as 10.1.2.3/8, is refused. `Prefix.containing` clears
  them on purpose.
- An IPv4-mapped IPv6 address has a width of 128, so an IPv4 table refuses it.
- A range whose last address is below its first is refused, and isn't taken as empty.
- Subtracting a prefix that doesn't overlap returns the original, and one that covers it returns
  nothing.
- Two tables disagree on an address that only one of them covers.
- Carving doesn't compress. A piece of a split entry is kept even if longer prefixes hide all of it.
