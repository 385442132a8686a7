// The table itself. Its methods check widths and state the package's promises, and the modules in
// core/ do the work.

part of prefixes

// Values for prefixes of one width. A method fails with WrongWidth if it's given anything of
// another width, and then changes nothing.
pub type Table<V: Owned + Copy> {
  pub readonly width: Width,
  // The number of entries.
  pub readonly size: Size,
  trie: Trie<V>,
}
  claim @trie.is_within(space(@width)) and @size == @trie.count()

// For claims: the value of the entry for exactly this prefix.
pub spec fn Table.stored(self, prefix: Prefix) -> V? {
  if prefix.width == @width { @trie.stored(prefix.block) } else { none }
}

pub fn Table.new(width: Width) -> Table<V> {
  claim result.width == width and result.size == 0
  claim every prefix: Prefix { result.stored(prefix) is none }

  Table { width, size: 0, trie: :empty }
}

// Returns the value of the entry for exactly this prefix.
pub fn Table.get(self, prefix: Prefix) -> read V? fails WrongWidth {
  claim fails == (prefix.width != @width)
  claim if succeeds { identical(result, @stored(prefix)) }

  check_width(@width, prefix.width)
  @trie.get(prefix.block)
}

// Gives a prefix a value, and returns the one that this replaces.
pub fn Table.insert(edit self, prefix: Prefix, take value: V) -> ignorable V? fails WrongWidth {
  claim fails == (prefix.width != @width) and @width == old @width
  claim if fails { identical(self, old self) }
  claim if succeeds {
    identical(result, (old self).stored(prefix))
      and identical(@stored(prefix), some(old value))
      and @size == old @size + Int(result is none)
  }

  claim every other: Prefix {
    other == prefix or identical(@stored(other), (old self).stored(other))
  }

  check_width(@width, prefix.width)
  replaced = @trie.insert(prefix.block, value)
  if replaced is none { @size += 1 }
  replaced
}

// Removes the entry for exactly this prefix, and returns its value. Its addresses fall back on a
// shorter prefix, if there is one.
pub fn Table.remove(edit self, prefix: Prefix) -> ignorable V? fails WrongWidth {
  claim fails == (prefix.width != @width) and @width == old @width
  claim if fails { identical(self, old self) }
  claim if succeeds {
    identical(result, (old self).stored(prefix))
      and @stored(prefix) is none
      and @size == old @size - Int(result is not none)
  }

  claim every other: Prefix {
    other == prefix or identical(@stored(other), (old self).stored(other))
  }

  check_width(@width, prefix.width)
  removed = @trie.remove(prefix.block)
  if removed is not none { @size -= 1 }
  removed
}
