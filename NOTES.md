# Notes

## Open questions about the spec
- **How wide can an address be?** The spec only says "fixed-width". Each table has a width from 0 to
  128 bits, which is enough for IPv6 and for a 32-digit number at four bits a digit.
- **May a compressed table say "no value here"?** A router could punch a hole in a broad route with
  a reject entry. The spec has no such entry, so every entry has a value, and none may cover an
  uncovered address. "Fewest" is among those tables. A user who wants reject entries can add a
  default whose value means "reject".
- **What is a block carved out of?** It could be another block or a table, so both are offered.

## Rules that must always hold
1. The longest prefix that matches an address decides its answer.
2. Compressing never changes an address's answer, and an uncovered address stays uncovered.
3. No table that gives the same answers has fewer entries than the compressed one.
4. Comparing two tables gives the lowest address on which they disagree, and nothing only if they
   agree everywhere.
5. Carving a block out takes away exactly that block's addresses, and leaves every other alone.
6. The gaps are exactly the uncovered addresses, and a range's prefixes are exactly its addresses.
7. Inserting or removing an entry leaves every other entry alone.
