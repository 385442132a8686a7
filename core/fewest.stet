// The proof that no trie with a plan's answers has fewer entries than the plan builds. A "rival" is
// any such trie, seen from the plan's region, and whatever the entries above it leave it to
// inherit.

part of compression

// The entries that a plan builds below its region's own.
spec fn Plan.cost(self) -> Int {
  claim result >= 0

  best = @choices.first()
  match @shape {
    :flat => 0
    :halves(lower, upper) =>
      lower.cost() + lower.choices.penalty(best) + upper.cost() + upper.choices.penalty(best)
    :island(_, inner) => inner.cost() + inner.choices.penalty(best)
  }
}

// All the entries that a plan builds, given what its region inherits.
spec fn Plan.entries(self, inherited: V?) -> Int { @cost() + @choices.penalty(inherited) }

proof fn no_rival_is_smaller<V: Owned + Copy + Key>(plan: Plan<V>, rival: View<V>) {
  require plan.is_sound(rival.region)
  require every address: U128 {
    if rival.region.contains(address) {
      identical(rival.answer(address), plan.answer(rival.region, address))
    }
  }

  decreases (rival.region.size(), 1)
  claim rival.count() >= plan.entries(rival.inherited)
  claim if plan.choices is :has_gap { rival.background() is none }

  if plan.shape is :flat { flat_rival(plan.choices.first(), rival) }

  // Whatever the rival hands down to its halves costs them at least what the best choice does. It
  // costs more if it isn't one of the choices, and takes an entry if it wasn't inherited.
  if plan.shape is :halves(lower, upper) {
    no_rival_is_smaller(lower, rival.halves().0)
    no_rival_is_smaller(upper, rival.halves().1)
  }

  if plan.shape is :island(block, inner) { island_rival(plan.choices.first(), block, inner, rival) }
}

// A region with one answer needs an entry unless it inherits that answer.
proof fn flat_rival<V: Owned + Copy + Key>(answer: V?, rival: View<V>) {
  require every address: U128 {
    if rival.region.contains(address) { identical(rival.answer(address), answer) }
  }

  claim rival.count() >= Int(rival.inherited != answer)
  claim if answer is none { rival.background() is none }

  prove identical(rival.answer(rival.region.first), answer)

  rival.trie().answers_need_entries(rival.region.first)
}

// Goes down the levels that an island skips. At each, the half without the island is flat.
proof fn island_rival<V: Owned + Copy + Key>(
  sea: V?,
  block: Block,
  inner: Plan<V>,
  rival: View<V>,
) {
  require rival.region.covers(block), rival.region != block, inner.is_sound(block)
  require every address: U128 {
    if rival.region.contains(address) {
      identical(
        rival.answer(address),
        if block.contains(address) { inner.answer(block, address) } else { sea },
      )
    }
  }

  decreases (rival.region.size(), 0)
  claim rival.count() >= inner.entries(sea)
  claim if is_far_inside(block, rival.region) {
    rival.count() >= inner.entries(sea) + Int(rival.inherited != sea)
  }

  claim if sea is none { rival.background() is none }

  blocks.in_a_half(rival.region, block)
  is_lower = rival.region.lower().covers(block)
  near = if is_lower { rival.halves().0 } else { rival.halves().1 }
  far = if is_lower { rival.halves().1 } else { rival.halves().0 }
  flat_rival(sea, far)
  if near.region == block {
    no_rival_is_smaller(inner, near)
  } else {
    island_rival(sea, block, inner, near)
  }
}
