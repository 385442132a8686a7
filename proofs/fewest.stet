// What an outline means, and the proof that no trie with its answers has fewer entries than it
// builds. A "rival" is any such trie, seen from the outline's region, whatever it inherits there.

part of compression

spec fn Outline.answer(self, region: Block, address: U128) -> V? {
  match @shape {
    :flat => @best
    :halves(_, lower, upper) => if region.lower().contains(address) {
      lower.answer(region.lower(), address)
    } else {
      upper.answer(region.upper(), address)
    }
    :island(block, inner) => if block.contains(address) {
      inner.answer(block, address)
    } else {
      @best
    }
  }
}

spec fn Outline.is_choice(self, answer: V?) -> Bool {
  answer == @best or match @shape {
    :halves(:both, lower, upper) => lower.is_choice(answer) and upper.is_choice(answer)
    :halves(:either, lower, upper) => lower.is_choice(answer) or upper.is_choice(answer)
    :halves(:best_alone, _, _) | :flat | :island(_, _) => false
  }
}

spec fn Outline.has_choices(self, choices: Choices<read V>) -> Bool {
  (@best is none) == (choices is :has_gap)
    and @is_choice(none) == (@best is none)
    and every value: V { @is_choice(value) == choices.accepts(value) }
}

// The extra entries that the region needs if it inherits this answer.
spec fn Outline.penalty(self, inherited: V?) -> Int { Int(not @is_choice(inherited)) }

// Whether the outline's choices are the answers that cost its two halves the least between them.
spec fn Outline.is_best_for(self, lower: Outline<V>, upper: Outline<V>) -> Bool {
  if lower.best is none or upper.best is none {
    return @best is none and @shape is :halves(:best_alone, _, _)
  }

  least = lower.penalty(@best) + upper.penalty(@best)
  @best is not none
    and least <= 1
    and not @is_choice(none)
    and not lower.is_choice(none)
    and not upper.is_choice(none)
    and every value: V {
      penalty = lower.penalty(value) + upper.penalty(value)
      if @is_choice(value) { penalty == least } else { penalty > least }
    }
}

// Whether the rule is right about which halves have this among their choices.
spec fn Rule.allows<V: Owned + Copy + Key>(
  self,
  lower: Outline<V>,
  upper: Outline<V>,
  choice: V?,
) -> Bool {
  match self {
    :best_alone => true
    :both => lower.is_choice(choice) and upper.is_choice(choice)
    :either => lower.is_choice(choice) != upper.is_choice(choice)
  }
}

spec fn Outline.is_sound(self, region: Block) -> Bool {
  match @shape {
    :flat => true
    :halves(rule, lower, upper) => not region.is_single()
      and @is_best_for(lower, upper)
      and rule.allows(lower, upper, @best)
      and lower.is_sound(region.lower())
      and upper.is_sound(region.upper())
    :island(block, inner) => is_far_inside(block, region)
      and inner.is_sound(block)
      and (@best is none or inner.best is not none)
  }
}

// The entries that an outline builds below its region's own.
spec fn Outline.cost(self) -> Int {
  claim result >= 0

  match @shape {
    :flat => 0
    :halves(_, lower, upper) =>
      lower.cost() + lower.penalty(@best) + upper.cost() + upper.penalty(@best)
    :island(_, inner) => inner.cost() + inner.penalty(@best)
  }
}

// All the entries that an outline builds, given what its region inherits.
spec fn Outline.entries(self, inherited: V?) -> Int { @cost() + @penalty(inherited) }

proof fn no_rival_is_smaller<V: Owned + Copy + Key>(outline: Outline<V>, rival: View<V>) {
  require outline.is_sound(rival.region)
  require every address: U128 {
    if rival.region.contains(address) {
      identical(rival.answer(address), outline.answer(rival.region, address))
    }
  }

  decreases (rival.region.size(), 1)
  claim rival.count() >= outline.entries(rival.inherited)
  claim if outline.best is none { rival.background() is none }

  if outline.shape is :flat { flat_rival(outline.best, rival) }

  // Whatever the rival hands down to its halves costs them at least what the best choice does. It
  // costs more if it isn't one of the choices, and takes an entry if it wasn't inherited.
  if outline.shape is :halves(_, lower, upper) {
    no_rival_is_smaller(lower, rival.halves().0)
    no_rival_is_smaller(upper, rival.halves().1)
  }

  if outline.shape is :island(block, inner) { island_rival(outline.best, block, inner, rival) }
}

// A region with one answer needs an entry unless it inherits that answer.
proof fn flat_rival<V: Owned + Copy + Key>(answer: V?, rival: View<V>) {
  require every address: U128 {
    if rival.region.contains(address) { identical(rival.answer(address), answer) }
  }

  claim rival.count() >= Int(rival.inherited != answer)
  claim if answer is none { rival.background() is none }

  rival.trie().answers_need_entries(rival.region.first)
}

// Goes down the levels that an island skips. At each, the half without the island is flat.
proof fn island_rival<V: Owned + Copy + Key>(
  sea: V?,
  block: Block,
  inner: Outline<V>,
  rival: View<V>,
) {
  require rival.region.covers(block), rival.region != block, inner.is_sound(block)
  require every address: U128 {
    if rival.region.contains(address) {
      identical(
        rival.answer(address),
        if block.contains(address) { inner.answer(block, address) } else { sea },
      )
    }
  }

  decreases (rival.region.size(), 0)
  claim rival.count() >= inner.entries(sea)
  claim if is_far_inside(block, rival.region) {
    rival.count() >= inner.entries(sea) + Int(rival.inherited != sea)
  }

  claim if sea is none { rival.background() is none }

  blocks.in_a_half(rival.region, block)
  is_lower = rival.region.lower().covers(block)
  near = if is_lower { rival.halves().0 } else { rival.halves().1 }
  far = if is_lower { rival.halves().1 } else { rival.halves().0 }
  flat_rival(sea, far)
  if near.region == block {
    no_rival_is_smaller(inner, near)
  } else {
    island_rival(sea, block, inner, near)
  }
}
