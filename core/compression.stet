// Rewrites a trie into the fewest entries that give the same answers. This is the ORTC algorithm
// (Draves, King, Venkatachary and Zill, "Constructing Optimal IP Routing Tables", 1999), with the
// added rule that no entry may cover a gap.
//
// The first pass goes up from the smallest regions, and plans which answers each would best
// inherit. The second goes down, and gives a region an entry only if it inherits none of those.

part fewest

import u128 { U128 }
import ./blocks { Block }
import ./choices { Choices }
import ./trie { Trie }
import ./views { View }

pub fn compress<V: Owned + Copy + Key>(root: Trie<V>, region: Block) -> Trie<V> {
  proved require root.is_within(region)
  claim result.is_within(region) and result.agrees_in(region, root)
  claim every rival: Trie<V> {
    if rival.is_within(region) and rival.agrees_in(region, root) { rival.count() >= result.count() }
  } by {
    no_rival_is_smaller(Plan.of(View.of(root, region)), View.of(rival, region))
  }

  Plan.of(View.of(root, region)).build(region, none)
}

type Plan<V: Owned + Copy + Key> { choices: Choices<V>, shape: Shape<V> }

type Shape<V: Owned + Copy + Key> =
  // The whole region has one answer, which is its only choice.
  | flat
  | halves(Plan<V>, Plan<V>)
  // The same, apart from one block that's at least two levels down. The two or more flat halves on
  // the way outvote that block, so those levels need no plans. This keeps the plan as small as the
  // trie, however wide the addresses are.
  | island(Block, Plan<V>)

spec fn Plan.answer(self, region: Block, address: U128) -> V? {
  match @shape {
    :flat => @choices.first()
    :halves(lower, upper) => if region.lower().contains(address) {
      lower.answer(region.lower(), address)
    } else {
      upper.answer(region.upper(), address)
    }
    :island(block, inner) => if block.contains(address) {
      inner.answer(block, address)
    } else {
      @choices.first()
    }
  }
}

spec fn Plan.is_sound(self, region: Block) -> Bool {
  match @shape {
    :flat => @choices is not :several(_)
    :halves(lower, upper) => not region.is_single()
      and @choices.is_best_for(lower.choices, upper.choices)
      and lower.is_sound(region.lower())
      and upper.is_sound(region.upper())
    :island(block, inner) => @choices is not :several(_)
      and is_far_inside(block, region)
      and inner.is_sound(block)
      and (@choices is :has_gap or inner.choices is not :has_gap)
  }
}

fn is_far_inside(block: Block, region: Block) -> Bool {
  region.covers(block) and block != region and block != region.lower() and block != region.upper()
}

fn Plan.of(view: View<V>) -> Plan<V> {
  claim result.is_sound(view.region)
  claim view.inherited is none or result.choices is not :has_gap
  claim every address: U128 {
    if view.region.contains(address) {
      identical(result.answer(view.region, address), view.answer(address))
    }
  }

  claim terminates
  decreases view.region.size()

  if view.is_flat() {
    return Plan { choices: Choices.only(view.background()), shape: :flat }
  }

  if view.top is some(node) and is_far_inside(node.block, view.region) {
    // allow(deep-input): a block can be halved at most 128 times.
    inner = Plan.of(view.narrowed())
    return Plan { choices: Choices.only(view.inherited), shape: :island(node.block, inner) }
  }

  (lower_view, upper_view) = view.halves()
  lower = Plan.of(lower_view)
  upper = Plan.of(upper_view)
  Plan { choices: Choices.merge(lower.choices, upper.choices), shape: :halves(lower, upper) }
}

fn Plan.build(self, region: Block, inherited: read V?) -> Trie<V> {
  proved require @is_sound(region), inherited is none or @choices is not :has_gap
  claim result.is_within(region) and result.count() == @entries(inherited)
  claim every address: U128 {
    if region.contains(address) {
      identical(result.answer(address) else inherited, @answer(region, address))
    }
  }

  claim terminates

  own = if @choices.accepts(inherited) { none } else { @choices.first() }
  background = own else inherited
  match @shape {
    :flat => Trie.join(region, own, :empty, :empty)
    :halves(lower, upper) => {
      Trie.join(
        region,
        own,
        lower.build(region.lower(), background),
        upper.build(region.upper(), background),
      )
    }
    :island(block, inner) => {
      var built = inner.build(block, background)
      _ = built.fall_back_on(region, own)
      built
    }
  }
}
