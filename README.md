# prefixes
A table of fixed-width bit prefixes with longest-match lookup, which can be rewritten into the fewest
entries that give the same answers. SPEC.md describes it.
