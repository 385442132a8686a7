// The answers that a region would best inherit from the entries above it. With any of them, the
// region needs its fewest entries. With any other it needs just one more, for the whole region.
//
// The order of a region's choices breaks ties, since a region that needs an entry states the first.
// Any order would give as few entries, but another would change users' compressed tables. It's:
// - If the halves share choices, those in the lower half's order (`intersection`).
// - If not, those of the half that has more, and then the other's. If they have as many, the lower
//   half's come first (`union`).

// V needn't be Owned. Compression makes it a borrow of one of the table's values.
pub type Choices<V: Copy + Key> =
  // The region has an uncovered address, so it can't inherit a value at any price.
  | has_gap
  | one(V)
  | several(Several<V>)

type Several<V: Copy + Key> { values: Set<V> }
  claim @values.size > 0

// The choice for a region whose addresses all have this answer.
pub fn Choices.only(take answer: V?) -> Choices<V> {
  if answer is some(value) { :one(value) } else { :has_gap }
}

pub fn Choices.accepts(self, answer: V?) -> Bool {
  value = answer else return self is :has_gap
  match self {
    :has_gap => false
    :one(only) => only == value
    :several(several) => several.values.has(value)
  }
}

// The choice to state, if the region can't inherit one. This is where a tie is broken.
pub fn Choices.first(self) -> V? {
  claim @accepts(result)

  match self {
    :has_gap => none
    :one(only) => only
    :several(several) => several.values.key_at(0)
  }
}

// Whether any answer suits both. Two halves without one need an extra entry between them.
pub fn Choices.overlaps(self, other: Choices<V>) -> Bool {
  claim result == any value: V { @accepts(value) and other.accepts(value) }

  match (self, other) {
    (:has_gap, _) | (_, :has_gap) => false
    (:one(value), _) => other.accepts(value)
    (_, :one(value)) => @accepts(value)
    (:several(a), :several(b)) => a.values.has_any(b.values)
  }
}

// Keeps this one's order, which breaks ties. So call it on the lower half's choices.
internal fn Choices.intersection(take self, take other: Choices<V>) -> Choices<V> {
  proved require @overlaps(other)
  claim result is not :has_gap
  claim every value: V {
    result.accepts(value) == ((old self).accepts(value) and (old other).accepts(value))
  }

  :several(a) = self else return self
  :several(b) = other else return other
  :several(Several { values: a.values.intersection(b.values) })
}

// Begins with the larger set, or with this one if they're as large. That order breaks ties, so call
// it on the lower half's choices.
internal fn Choices.union(take self, take other: Choices<V>) -> Choices<V> {
  proved require self is not :has_gap, other is not :has_gap
  claim result is not :has_gap
  claim every value: V {
    result.accepts(value) == ((old self).accepts(value) or (old other).accepts(value))
  }

  // Starting from the larger set also means that no value is added more than log n times.
  a = @into_set()
  b = other.into_set()
  :several(Several { values: if a.size >= b.size { a.union(b) } else { b.union(a) } })
}

fn Choices.into_set(take self) -> Set<V> {
  match take self {
    :has_gap => Set()
    :one(value) => Set.of([value])
    :several(several) => several.values
  }
}
