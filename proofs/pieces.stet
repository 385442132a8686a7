// Which entries carving leaves, and the lemmas that prove it one level at a time.

part of carving

pub spec fn is_carved<V: Owned + Copy>(
  after: Trie<V>,
  before: Trie<V>,
  region: Block,
  inherited: V?,
  hole: Block,
) -> Bool {
  opaque

  every block: Block {
    if region.covers(block) {
      identical(after.stored(block), left_at(block, before, inherited, hole))
    }
  }
}

// The entry that carving leaves for a block.
pub spec fn left_at<V: Owned + Copy>(
  block: Block,
  before: Trie<V>,
  inherited: V?,
  hole: Block,
) -> V? {
  if block.covers(hole) or hole.covers(block) { return none }
  if is_piece(block, hole) { before.covering(block) else inherited } else { before.stored(block) }
}

// Whether a block that's clear of the hole is as large as it can be.
pub spec fn is_piece(block: Block, hole: Block) -> Bool {
  opaque

  every larger: Block {
    if larger.covers(block) and larger != block { larger.covers(hole) }
  }
}

// A trie, as `Trie.split` takes it apart.
spec data Parts<V: Owned + Copy> { own: V?, lower: Trie<V>, upper: Trie<V> }

spec fn Parts.make(self, root: Trie<V>, region: Block) -> Bool {
  root.has_entries_of(region, @own, @lower, @upper)
    and @lower.is_within(region.lower())
    and @upper.is_within(region.upper())
}

proof fn halves_are_carved<V: Owned + Copy>(
  before: Trie<V>,
  old_parts: Parts<V>,
  after: Trie<V>,
  parts: Parts<V>,
  region: Block,
  inherited: V?,
  hole: Block,
) {
  require region.covers(hole), region != hole
  require old_parts.make(before, region), parts.make(after, region), parts.own is none
  require is_carved(
    parts.lower,
    old_parts.lower,
    region.lower(),
    old_parts.own else inherited,
    hole,
  )
  require is_carved(
    parts.upper,
    old_parts.upper,
    region.upper(),
    old_parts.own else inherited,
    hole,
  )
  claim is_carved(after, before, region, inherited, hole)

  prove every block: Block {
    if region.covers(block) {
      identical(after.stored(block), left_at(block, before, inherited, hole))
    }
  } by {
    blocks.in_a_half(region, block)
  }
}

// The half without the hole only gains an entry for what it inherits.
proof fn far_half_is_carved<V: Owned + Copy>(
  region: Block,
  hole: Block,
  half: Block,
  inherited: V?,
  before: Trie<V>,
  after: Trie<V>,
) {
  require region.covers(hole), region != hole
  require half == if region.lower().covers(hole) { region.upper() } else { region.lower() }
  require before.is_within(half)
  require every block: Block {
    if half.covers(block) {
      identical(
        after.stored(block),
        before.stored(block) else if block == half { inherited } else { none },
      )
    }
  }

  claim is_carved(after, before, half, inherited, hole)

  blocks.in_a_half(region, hole)
  prove identical(before.covering(half), before.stored(half))
  prove every block: Block {
    if half.covers(block) {
      identical(after.stored(block), left_at(block, before, inherited, hole))
    }
  } by {
    other_half_is_piece(region, hole, block)
  }
}

// If the hole is in one half of a region, the other half is a piece, and nothing inside that is.
proof fn other_half_is_piece(region: Block, hole: Block, block: Block) {
  require region.covers(hole), region != hole

  spec other = if region.lower().covers(hole) { region.upper() } else { region.lower() }
  claim if other.covers(block) { is_piece(block, hole) == (block == other) }

  prove every larger: Block {
    if larger.covers(other) and larger != other { larger.covers(region) }
  } by {
    blocks.nested_or_apart(larger, region)
    blocks.in_a_half(region, larger)
  }
}
