// Rewrites a trie into the fewest entries that give the same answers. This is the ORTC algorithm
// (Draves, King, Venkatachary and Zill, "Constructing Optimal IP Routing Tables", 1999), with the
// added rule that no entry may cover a gap.
//
// The first pass goes up from the smallest regions, and outlines which answers each would best
// inherit. The second goes down, and gives a region an entry only if it inherits none of those.

part proofs/fewest, proofs/answers_alone

import u128 { U128 }
import ./blocks { Block }
import ./choices { Choices }
import ./trie { Trie }
import ./views { View }

internal fn compress<V: Owned + Copy + Key>(root: Trie<V>, region: Block) -> Trie<V> {
  proved require root.is_within(region)
  claim result.is_within(region) and result.agrees_in(region, root)
  claim every rival: Trie<V> {
    if rival.is_within(region) and rival.agrees_in(region, root) { rival.count() >= result.count() }
  } by {
    no_rival_is_smaller(Outline.of(View.of(root, region)).0, View.of(rival, region))
  }

  claim every table: Trie<V> {
    every block: Block {
      if table.agrees_in(region, root) {
        identical(result.stored(block), plain_entry(table, region, none, block))
      }
    }
  }

  (outline, _) = Outline.of(View.of(root, region))
  outline.build(region, none, outline.accepts(none))
}

// An outline keeps just one of its region's choices, and how to work out the rest. Keeping them all
// would store a value once for each level above it, which can take gigabytes. It borrows that
// choice from the trie, since a broad entry's value may be the choice of every region under it.
type Outline<V: Owned + Copy + Key> {
  // The choice that the region states if it can't inherit one, or none if the region has a gap.
  best: read V?,
  shape: Shape<V>,
  // The most outlines that `accepts` may have to visit, including this one.
  size: Size = 1,
}

type Shape<V: Owned + Copy + Key> =
  // The whole region has the answer `best`.
  | flat
  | halves(Rule, Outline<V>, Outline<V>)
  // The region is flat, apart from one block that's at least two levels down. The two or more flat
  // halves on the way outvote that block, so those levels need no outlines. This keeps the outline
  // as small as the trie, however wide the addresses are.
  | island(Block, Outline<V>)

// A region's choices are `best` alone, or those of both of its halves, or those of either.
type Rule = best_alone | both | either

// Returns the outline for the view's region, and all of that region's choices.
fn Outline.of(view: View<V>) -> (Outline<V>, Choices<read V>) {
  spec outline = result.0
  claim outline.is_sound(view.region) and outline.has_choices(result.1)
  claim view.inherited is none or outline.best is not none
  claim every address: U128 {
    if view.region.contains(address) {
      identical(outline.answer(view.region, address), view.answer(address))
    }
  }

  claim every table: Trie<V> {
    if is_view_of(view, table) {
      outline.is_plain(table, view.region)
        and identical(some(result.1), plain_choices(table, view.region))
    }
  } by {
    if is_view_of(view, table) {
      if view.is_flat() {
        flat_choices(table, view.region, view.background())
      } else if outline.shape is :island(block, _) {
        island_choices(table, view.region, block, view.inherited)
      } else {
        prove is_view_of(view.halves().0, table) and is_view_of(view.halves().1, table)
      }
    }
  }

  claim terminates
  decreases view.region.size()

  if view.is_flat() {
    return (Outline { best: view.background(), shape: :flat }, Choices.only(view.background()))
  }

  if view.top is some(node) and is_far_inside(node.block, view.region) {
    // allow(deep-input): a block can be halved at most 128 times.
    (inner, _) = Outline.of(view.narrowed())
    return (
      Outline { best: view.inherited, shape: :island(node.block, inner) },
      Choices.only(view.inherited),
    )
  }

  (lower_view, upper_view) = view.halves()
  (lower, lower_choices) = Outline.of(lower_view)
  (upper, upper_choices) = Outline.of(upper_view)
  (rule, choices) = merge(lower_choices, upper_choices)
  size = 1 + lower.size + upper.size
  (Outline { best: choices.first(), shape: :halves(rule, lower, upper), size }, choices)
}

// The best choices for a region are those that suit both of its halves, or failing that, either.
// Swapping the halves would break ties differently (see choices.stet).
fn merge<V: Owned + Copy + Key>(
  take lower: Choices<read V>,
  take upper: Choices<read V>,
) -> (Rule, Choices<read V>) {
  if lower is :has_gap or upper is :has_gap { return (:best_alone, :has_gap) }
  if not lower.overlaps(upper) { return (:either, lower.union(upper)) }

  shared = lower.intersection(upper)
  (if shared is :one(_) { :best_alone } else { :both }, shared)
}

fn is_far_inside(block: Block, region: Block) -> Bool {
  region.covers(block) and block != region and block != region.lower() and block != region.upper()
}

// Whether an answer is one of the region's choices.
fn Outline.accepts(self, answer: read V?) -> Bool {
  claim result == @is_choice(answer)
  claim terminates

  answer == @best or match @shape {
    :halves(:both, lower, upper) => lower.accepts(answer) and upper.accepts(answer)
    :halves(:either, lower, upper) => lower.accepts(answer) or upper.accepts(answer)
    :halves(:best_alone, _, _) | :flat | :island(_, _) => false
  }
}

// Says whether each half accepts one of the region's own choices. Asking both would search the same
// outlines again at every level above them. Asking only the smaller searches each at most log n
// times.
fn halves_accept<V: Owned + Copy + Key>(
  rule: Rule,
  lower: Outline<V>,
  upper: Outline<V>,
  choice: read V?,
) -> (Bool, Bool) {
  proved require rule.allows(lower, upper, choice)
  claim result == (lower.is_choice(choice), upper.is_choice(choice))

  match rule {
    // No search from above goes past this rule, so these outlines haven't been searched yet.
    :best_alone => (lower.accepts(choice), upper.accepts(choice))
    :both => (true, true)
    :either => {
      is_lower = if lower.size <= upper.size {
        lower.accepts(choice)
      } else {
        not upper.accepts(choice)
      }

      (is_lower, not is_lower)
    }
  }
}

fn Outline.build(self, region: Block, inherited: read V?, is_accepted: Bool) -> Trie<V> {
  proved require @is_sound(region), inherited is none or @best is not none
  proved require is_accepted == @is_choice(inherited)
  claim result.is_within(region) and result.count() == @entries(inherited)
  claim every address: U128 {
    if region.contains(address) {
      identical(result.answer(address) else inherited, @answer(region, address))
    }
  }

  claim every table: Trie<V> {
    every block: Block {
      if @is_plain(table, region) {
        identical(result.stored(block), plain_entry(table, region, inherited, block))
      }
    }
  } by {
    if @is_plain(table, region) {
      if @shape is :flat { flat_entries(table, region, @best, inherited, block) }
      if @shape is :island(island, _) {
        island_entries(table, region, island, @best, inherited, block)
      }
    }
  }

  claim terminates

  own: read V? = if is_accepted { none } else { @best }
  background = own else inherited
  match @shape {
    :flat => Trie.join(region, own, :empty, :empty)
    :halves(rule, lower, upper) => {
      (lower_accepts, upper_accepts) = halves_accept(rule, lower, upper, background)
      Trie.join(
        region,
        own,
        lower.build(region.lower(), background, lower_accepts),
        upper.build(region.upper(), background, upper_accepts),
      )
    }
    :island(block, inner) => {
      var built = inner.build(block, background, inner.accepts(background))
      _ = built.fall_back_on(region, own)
      built
    }
  }
}
