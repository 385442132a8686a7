// The table itself. Its methods check widths and state the package's promises, and the private
// modules in the top folder do the work.

part of prefixes

// Values for prefixes of one width. A method fails with WrongWidth if it's given anything of
// another width, and then changes nothing.
pub type Table<V: Owned + Copy> {
  pub readonly width: Width,
  // The number of entries.
  pub readonly size: Size,
  trie: Trie<V>,
}
  claim @trie.is_within(space(@width)) and @size == @trie.count()

pub data Entry<V: Owned + Copy> { prefix: Prefix, value: V }

// For claims: the value of the entry for exactly this prefix.
pub spec fn Table.stored(self, prefix: Prefix) -> V? {
  if prefix.width == @width { @trie.stored(prefix.block) } else { none }
}

// For claims: what the table says of an address. `longest_match` claims which entry that is from.
pub spec fn Table.answer(self, address: Address) -> V? {
  if address.width == @width { @trie.answer(address.number) } else { none }
}

// For claims: the longest prefix that has an entry and covers this one, which may be itself.
pub spec fn Table.longest_covering(self, prefix: Prefix) -> Prefix? {
  claim if result is some(found) { found.covers(prefix) and @stored(found) is not none }
  claim every outer: Prefix {
    if outer.covers(prefix) and @stored(outer) is not none {
      result is some(found) and outer.covers(found)
    }
  }

  if prefix.width != @width { return none }
  Prefix { width: @width, block: try @trie.innermost(prefix.block) }
}

pub fn Table.new(width: Width) -> Table<V> {
  claim result.width == width and result.size == 0
  claim every prefix: Prefix { result.stored(prefix) is none }

  Table { width, size: 0, trie: :empty }
}

// Returns the value of the entry for exactly this prefix.
pub fn Table.get(self, prefix: Prefix) -> read V? fails WrongWidth {
  claim fails == (prefix.width != @width)
  claim if succeeds { identical(result, @stored(prefix)) }

  check_width(@width, prefix.width)
  @trie.get(prefix.block)
}

// Returns the value of the longest prefix that matches the address, or none if it's uncovered.
pub fn Table.lookup(self, address: Address) -> read V? fails WrongWidth {
  claim fails == (address.width != @width)
  claim if succeeds { identical(result, @answer(address)) }

  check_width(@width, address.width)
  node = try @trie.longest_match(address.number)
  try node.value
}

// The same as `lookup`, but also says which prefix it was.
pub fn Table.longest_match(self, address: Address) -> Entry<V>? fails WrongWidth {
  claim fails == (address.width != @width)
  claim if succeeds {
    if result is some(entry) {
      entry.prefix.contains(address)
        and identical(@stored(entry.prefix), some(entry.value))
        and identical(@answer(address), some(entry.value))
    } else {
      @answer(address) is none
    }
  }

  claim if succeeds {
    every prefix: Prefix {
      if prefix.contains(address) and @stored(prefix) is not none {
        result is some(entry)
          and prefix.covers(entry.prefix)
          and (prefix == entry.prefix or prefix.length() < entry.prefix.length())
      }
    }
  } by {
    if result is some(entry) and prefix.covers(entry.prefix) {
      blocks.inner_has_fewer_free_bits(prefix.block, entry.prefix.block)
    }
  }

  check_width(@width, address.width)
  node = try @trie.longest_match(address.number)
  Entry { prefix: Prefix { width: @width, block: node.block }, value: try node.value }
}

// Returns the entries in order of their first addresses, with a prefix before those inside it.
pub fn Table.entries(self) -> List<Entry<V>> {
  claim result.size == @size
  claim every entry in result { identical(@stored(entry.prefix), some(entry.value)) }
  claim every prefix: Prefix {
    if @stored(prefix) is not none {
      any entry in result { entry.prefix == prefix }
    }
  }

  claim every i in 0..result.size {
    every j in 0..i { result[j].prefix.block.precedes(result[i].prefix.block) }
  }

  @listed().map(((block, value)) => Entry { prefix: Prefix { width: @width, block }, value })
}

// The same entries with their values borrowed, so that a caller copies only those that it returns.
fn Table.listed(self) -> List<(Block, read V)> {
  claim identical(result, @trie.listed())
  claim every item in result { space(@width).covers(item.0) }
  claim every block: Block {
    if @trie.stored(block) is not none {
      any item in result { item.0 == block }
    }
  } by {
    @trie.lists_every_entry(block)
  }

  var items = List<(Block, read V)>()
  @trie.list_into(edit items)
  items
}

// Gives a prefix a value, and returns the one that this replaces.
pub fn Table.insert(edit self, prefix: Prefix, take value: V) -> ignorable V? fails WrongWidth {
  claim fails == (prefix.width != @width) and @width == old @width
  claim if fails { identical(self, old self) }
  claim if succeeds {
    identical(result, (old self).stored(prefix))
      and identical(@stored(prefix), some(old value))
      and @size == old @size + Int(result is none)
  }

  claim every other: Prefix {
    other == prefix or identical(@stored(other), (old self).stored(other))
  }

  check_width(@width, prefix.width)
  replaced = @trie.insert(prefix.block, value)
  if replaced is none { @size += 1 }
  replaced
}

// Removes the entry for exactly this prefix, and returns its value. Its addresses fall back on a
// shorter prefix, if there is one.
pub fn Table.remove(edit self, prefix: Prefix) -> ignorable V? fails WrongWidth {
  claim fails == (prefix.width != @width) and @width == old @width
  claim if fails { identical(self, old self) }
  claim if succeeds {
    identical(result, (old self).stored(prefix))
      and @stored(prefix) is none
      and @size == old @size - Int(result is not none)
  }

  claim every other: Prefix {
    other == prefix or identical(@stored(other), (old self).stored(other))
  }

  check_width(@width, prefix.width)
  removed = @trie.remove(prefix.block)
  if removed is not none { @size -= 1 }
  removed
}

// Uncovers the addresses in `hole`, and leaves every other answer as it was. The entries inside the
// hole are dropped, and those around it are split into the pieces that remain.
pub fn Table.carve(edit self, hole: Prefix) fails WrongWidth {
  claim fails == (hole.width != @width) and @width == old @width
  claim if fails { identical(self, old self) }
  claim every address: Address {
    identical(
      @answer(address),
      if hole.contains(address) { none } else { (old self).answer(address) },
    )
  }

  claim if succeeds {
    every prefix: Prefix {
      identical(@stored(prefix), (old self).left_by_carving(hole, prefix))
    }
  } by {
    pieces_agree(prefix, hole)
  }

  check_width(@width, hole.width)
  @size += carving.carve(edit @trie, space(@width), none, hole.block)
}

// For claims: the entry that a prefix has once the hole is carved out. A piece takes the value of
// the longest entry that covered it, even if longer prefixes hide all of it.
pub spec fn Table.left_by_carving(self, hole: Prefix, prefix: Prefix) -> V? {
  if prefix.covers(hole) or hole.covers(prefix) { return none }
  if is_piece(prefix, hole) { @stored(try @longest_covering(prefix)) } else { @stored(prefix) }
}

// For claims: whether a prefix that's clear of the hole is as short as it can be.
pub spec fn is_piece(prefix: Prefix, hole: Prefix) -> Bool {
  every shorter: Prefix {
    if shorter.covers(prefix) and shorter != prefix { shorter.covers(hole) }
  }
}

proof fn pieces_agree(prefix: Prefix, hole: Prefix) {
  claim if prefix.width == hole.width {
    is_piece(prefix, hole) == carving.is_piece(prefix.block, hole.block)
  }

  if prefix.width == hole.width and is_piece(prefix, hole) {
    prove every larger: Block {
      if larger.covers(prefix.block) and larger != prefix.block { larger.covers(hole.block) }
    } by {
      blocks.nested_or_apart(larger, space(hole.width))
      if space(hole.width).covers(larger) {
        prove Prefix { width: hole.width, block: larger }.covers(hole)
      }
    }
  }
}

// Returns a table with the fewest entries that gives every address the same answer as this one, and
// leaves the same addresses uncovered. Its entries depend only on those answers, so they may differ
// from this table's even if there are no fewer. Each holds its own copy of its value.
pub fn Table.compressed<V: Owned + Copy + Key>(self) -> Table<V> {
  claim result.has_same_answers(self)
  claim every rival: Table<V> {
    if rival.has_same_answers(self) { rival.size >= result.size }
  } by {
    if rival.has_same_answers(self) { rival.has_same_trie_answers(self) }
  }

  claim every twin: Table<V> {
    if twin.has_same_answers(self) { result.is_compressed_form_of(twin) }
  }

  root = compression.compress(@trie, space(@width))
  Table { width: @width, size: root.count_entries(), trie: root }
}

// For claims: whether these are the entries that compressing the other table gives, ties included.
pub spec fn Table.is_compressed_form_of<V: Owned + Copy + Key>(self, other: Table<V>) -> Bool {
  other.width == @width and every block: Block {
    identical(@trie.stored(block), compression.plain_entry(other.trie, space(@width), none, block))
  }
}

// For claims: whether the two agree on every address, including on which are uncovered.
pub spec fn Table.has_same_answers(self, other: Table<V>) -> Bool {
  other.width == @width
    and every address: Address { identical(@answer(address), other.answer(address)) }
}

proof fn Table.has_same_trie_answers(self, other: Table<V>) {
  require @has_same_answers(other)
  claim @trie.agrees_in(space(@width), other.trie) by {
    prove every number: U128 {
      if space(@width).contains(number) {
        identical(@trie.answer(number), other.trie.answer(number))
      }
    } by {
      address = Address { width: @width, number }
      prove identical(@answer(address), other.answer(address))
    }
  }
}

// Returns the lowest address that the two tables answer differently, or none if there isn't one. An
// address that only one of them covers counts, and which entries give the answers doesn't.
pub fn Table.first_difference<V: Owned + Copy + Equal>(self, other: Table<V>) -> Address?
    fails WrongWidth {
  claim fails == (other.width != @width)
  claim if succeeds and result is some(found) { @answer(found) != other.answer(found) }
  claim if succeeds {
    every address: Address {
      if @answer(address) != other.answer(address) {
        result is some(found) and found.number <= address.number
      }
    }
  }

  check_width(@width, other.width)
  all = Prefix.everything(@width)
  Address { width: @width, number: try @stretch(all).first_difference(other.stretch(all)) }
}

// Returns the addresses that no entry matches, as the fewest prefixes, lowest first.
pub fn Table.gaps(self) -> List<Prefix> {
  claim is_ascending(result) and is_fewest(result)
  claim every address: Address {
    holds(result, address) == (address.width == @width and @answer(address) is none)
  }

  as_prefixes(covers.gaps(@view(), space(@width)), @width)
}

// The same as `gaps`, but only inside one prefix.
pub fn Table.gaps_in(self, within: Prefix) -> List<Prefix> fails WrongWidth {
  claim fails == (within.width != @width)
  claim if succeeds {
    is_ascending(result) and is_fewest(result) and every address: Address {
      holds(result, address) == (within.contains(address) and @answer(address) is none)
    }
  }

  check_width(@width, within.width)
  as_prefixes(covers.gaps(@view(), within.block), @width)
}

// The two ways to walk a table. Comparing, the runs and plans use a stretch, and the gaps a view.
fn Table.stretch(self, within: Prefix) -> Stretch<V> {
  Stretch.of(@trie, within.block.first, within.block.last, none)
}

fn Table.view(self) -> View<V> { View.of(@trie, space(@width)) }
