// The answers that a region would best inherit from the entries above it. With any of them, the
// region needs its fewest entries. With any other it needs just one more, for the whole region.

pub type Choices<V: Owned + Copy + Key> =
  // The region has an uncovered address, so it can't inherit a value at any price.
  | has_gap
  | one(V)
  | several(Several<V>)

type Several<V: Owned + Copy + Key> { values: Set<V> }
  claim @values.size > 0

// The choice for a region whose addresses all have this answer.
pub fn Choices.only(answer: read V?) -> Choices<V> {
  if answer is some(value) { :one(value) } else { :has_gap }
}

pub fn Choices.accepts(self, answer: read V?) -> Bool {
  value = answer else return self is :has_gap
  match self {
    :has_gap => false
    :one(only) => only == value
    :several(several) => several.values.has(value)
  }
}

// The choice to state, if the region can't inherit one. A tie goes to the lower half's choice.
pub fn Choices.first(self) -> read V? {
  claim @accepts(result)

  match self {
    :has_gap => none
    :one(only) => only
    :several(several) => several.values.key_at(0)
  }
}

// The extra entries that the region needs if it inherits this answer.
pub spec fn Choices.penalty(self, answer: V?) -> Int { Int(not @accepts(answer)) }

// Whether these are the answers that cost two halves the least between them.
pub spec fn Choices.is_best_for(self, lower: Choices<V>, upper: Choices<V>) -> Bool {
  if lower is :has_gap or upper is :has_gap { return self is :has_gap }

  least = lower.penalty(@first()) + upper.penalty(@first())
  self is not :has_gap and least <= 1 and every value: V {
    penalty = lower.penalty(value) + upper.penalty(value)
    if @accepts(value) { penalty == least } else { penalty > least }
  }
}

// The best choices for a region are those that suit both of its halves, or failing that, either.
pub fn Choices.merge(lower: Choices<V>, upper: Choices<V>) -> Choices<V> {
  claim result.is_best_for(lower, upper)

  match (lower, upper) {
    (:has_gap, _) | (_, :has_gap) => :has_gap
    (:one(value), _) if upper.accepts(value) => :one(value)
    (_, :one(value)) if lower.accepts(value) => :one(value)
    (:several(a), :several(b)) if a.values.has_any(b.values) => {
      :several(Several { values: a.values.intersection(b.values) })
    }
    else => {
      var values = Set<V>()
      lower.add_to(edit values)
      upper.add_to(edit values)
      :several(Several { values })
    }
  }
}

fn Choices.add_to(self, edit values: Set<V>) {
  match self {
    :has_gap => {}
    :one(value) => values.add(value)
    :several(several) => values.add_all(several.values)
  }
}
