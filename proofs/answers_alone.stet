// The proof that compression depends only on a table's answers, and not on the entries that gave
// them. It builds just what the plain algorithm would, which halves every region down to single
// addresses and only ever asks the table for an answer.

part of compression

// This is none if there are more choices than a Set can hold, which then counts as every value.
// The proof needs that case because the code skips the unions just above an island, so nothing
// shows that those would fit.
spec fn plain_choices<V: Owned + Copy + Key>(table: Trie<V>, region: Block) -> Choices<read V>? {
  decreases region.size()

  if region.is_single() { return Choices.only(table.answer(region.first)) }
  lower = plain_choices(table, region.lower())
  upper = plain_choices(table, region.upper())
  if lower is some(a) and upper is some(b) { try_merge(a, b) } else { lower else upper }
}

// To a proof, this is none if `merge` doesn't return.
fn try_merge<V: Owned + Copy + Key>(
  take lower: Choices<read V>,
  take upper: Choices<read V>,
) -> Choices<read V>? {
  merge(lower, upper).1
}

// The entry that the plain algorithm gives a block inside the region.
pub spec fn plain_entry<V: Owned + Copy + Key>(
  table: Trie<V>,
  region: Block,
  inherited: V?,
  block: Block,
) -> V? {
  claim result is none or region.covers(block)
  decreases region.size()

  if not region.covers(block) { return none }
  choices = plain_choices(table, region)
  own: V? = if choices is some(found) and not found.accepts(inherited) {
    found.first()
  } else {
    none
  }

  if block == region { return own }
  plain_entry(table, region.lower(), own else inherited, block)
    else plain_entry(table, region.upper(), own else inherited, block)
}

// Whether each region of the outline has the plain algorithm's choices, and would state the same
// one.
spec fn Outline.is_plain(self, table: Trie<V>, region: Block) -> Bool {
  choices = plain_choices(table, region) else return false
  @has_choices(choices) and identical(@best, choices.first()) and match @shape {
    :flat => is_flat(table, region, @best)
    :halves(_, lower, upper) =>
      lower.is_plain(table, region.lower()) and upper.is_plain(table, region.upper())
    :island(block, inner) =>
      is_flat_around(table, region, block, @best) and inner.is_plain(table, block)
  }
}

// Whether the view has the table's answers throughout its region.
spec fn is_view_of<V: Owned + Copy + Key>(view: View<V>, table: Trie<V>) -> Bool {
  every address: U128 {
    if view.region.contains(address) { identical(view.answer(address), table.answer(address)) }
  }
}

spec fn is_flat<V: Owned + Copy + Key>(table: Trie<V>, region: Block, answer: V?) -> Bool {
  every address: U128 {
    if region.contains(address) { identical(table.answer(address), answer) }
  }
}

spec fn is_flat_around<V: Owned + Copy + Key>(
  table: Trie<V>,
  region: Block,
  island: Block,
  sea: V?,
) -> Bool {
  every address: U128 {
    if region.contains(address) and not island.contains(address) {
      identical(table.answer(address), sea)
    }
  }
}

proof fn flat_choices<V: Owned + Copy + Key>(table: Trie<V>, region: Block, answer: V?) {
  require is_flat(table, region, answer)
  decreases region.size()
  claim identical(plain_choices(table, region), some(Choices.only(answer)))

  if not region.is_single() {
    flat_choices(table, region.lower(), answer)
    flat_choices(table, region.upper(), answer)
  }
}

proof fn flat_entries<V: Owned + Copy + Key>(
  table: Trie<V>,
  region: Block,
  answer: V?,
  inherited: V?,
  block: Block,
) {
  require is_flat(table, region, answer), inherited is none or answer is not none
  decreases region.size()
  claim identical(
    plain_entry(table, region, inherited, block),
    if block == region and inherited != answer { answer } else { none },
  )

  flat_choices(table, region, answer)
  if not region.is_single() {
    flat_entries(table, region.lower(), answer, answer, block)
    flat_entries(table, region.upper(), answer, answer, block)
  }
}

// The first flat half above an island makes `sea` a choice, and the second makes it the only one.
proof fn island_choices<V: Owned + Copy + Key>(
  table: Trie<V>,
  region: Block,
  island: Block,
  sea: V?,
) {
  require region.covers(island), region != island, is_flat_around(table, region, island, sea)
  require sea is none or plain_choices(table, island) is not some(:has_gap)
  decreases region.size()
  claim if plain_choices(table, region) is some(choices) {
    choices.accepts(sea)
  } else {
    sea is not none
  }

  claim if is_far_inside(island, region) {
    identical(plain_choices(table, region), some(Choices.only(sea)))
  }

  blocks.in_a_half(region, island)
  (near, far) = if region.lower().covers(island) {
    (region.lower(), region.upper())
  } else {
    (region.upper(), region.lower())
  }

  flat_choices(table, far, sea)
  if near != island { island_choices(table, near, island, sea) }
}

proof fn island_entries<V: Owned + Copy + Key>(
  table: Trie<V>,
  region: Block,
  island: Block,
  sea: V?,
  inherited: V?,
  block: Block,
) {
  require region.covers(island), region != island, is_flat_around(table, region, island, sea)
  require sea is none or plain_choices(table, island) is not some(:has_gap)
  require inherited == sea or is_far_inside(island, region) and sea is not none
  decreases region.size()
  claim identical(
    plain_entry(table, region, inherited, block),
    if block == region and inherited != sea { sea } else { plain_entry(table, island, sea, block) },
  )

  blocks.in_a_half(region, island)
  (near, far) = if region.lower().covers(island) {
    (region.lower(), region.upper())
  } else {
    (region.upper(), region.lower())
  }

  island_choices(table, region, island, sea)
  flat_entries(table, far, sea, sea, block)
  if near != island { island_entries(table, near, island, sea, sea, block) }
}
