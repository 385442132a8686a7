// Finds the entries that a plan removes, and which of them can go before anything is added.

part of prefixes

// Lists the removals for a trie's entries that the target lacks, in the order of `entries`.
// `fallback` is the answer of the entries around the trie, once the early ones among them have
// gone. `around` has the target's answers, and is narrowed on the way down to save searching it.
//
// One pass is enough, since an entry is tried before those inside it. Removing them leaves its
// fallback alone and only gives it more addresses to decide, so it can't become free to go.
fn list_removals<V: Owned + Copy + Equal>(
  edit early: List<Step<V>>,
  edit late: List<Step<V>>,
  held: Trie<V>,
  target: Table<V>,
  around: Stretch<V>,
  fallback: read V?,
) {
  proved require held.is_within(space(target.width)), is_stretch_of(around, target.trie)
  proved require if held is :node(top) {
    around.first <= top.block.first and top.block.last <= around.last
  }

  claim identical(early, old early + removals(held, target, fallback, true))
  claim identical(late, old late + removals(held, target, fallback, false))
  claim terminates
  decreases if held is :node(top) { top.block.size() } else { 0 }

  :node(node) = held else return
  wanted = around.part(node.block.first, node.block.last)
  var background = fallback

  if node.value is some(value) {
    prefix = Prefix { width: target.width, block: node.block }
    if target.trie.get(node.block) is not none {
      background = value
    } else if can_go(node, wanted, fallback) {
      early.push(:remove(prefix, value))
    } else {
      late.push(:remove(prefix, value))
      background = value
    }
  }

  list_removals(edit early, edit late, node.lower, target, wanted, background)
  list_removals(edit early, edit late, node.upper, target, wanted, background)
}

spec fn is_stretch_of<V: Owned + Copy>(stretch: Stretch<V>, target: Trie<V>) -> Bool {
  every address: U128 {
    if stretch.first <= address <= stretch.last {
      identical(stretch.answer(address), target.answer(address))
    }
  }
}

// Whether the fallback is the old answer or the new one of each address that the entry decides.
fn can_go<V: Owned + Copy + Equal>(node: Node<V>, wanted: Stretch<V>, fallback: read V?) -> Bool {
  proved require wanted.first == node.block.first, wanted.last == node.block.last
  claim result
    == (node.value == fallback or every address: U128 {
      if decides(node, address) { wanted.answer(address) == fallback }
    })

  if node.value == fallback { return true }

  (lower, upper) = (node.block.lower(), node.block.upper())
  shows_only(
    wanted.part(lower.first, lower.last),
    Stretch.of(node.lower, lower.first, lower.last, none),
    fallback,
  )
    and shows_only(
      wanted.part(upper.first, upper.last),
      Stretch.of(node.upper, upper.first, upper.last, none),
      fallback,
    )
}

// Whether `wanted` gives this answer to every address that `hiding` leaves uncovered. It doesn't
// look under the entries of `hiding`, so nested entries don't each walk the same addresses.
fn shows_only<V: Owned + Copy + Equal>(
  wanted: Stretch<V>,
  hiding: Stretch<V>,
  answer: read V?,
) -> Bool {
  proved require hiding.first == wanted.first, hiding.last == wanted.last
  claim result == every address: U128 {
    if wanted.first <= address <= wanted.last and hiding.answer(address) is none {
      wanted.answer(address) == answer
    }
  }

  claim terminates
  decreases wanted.last.value() - wanted.first.value()

  if hiding.inherited is not none { return true }
  edge = hiding.edge() else wanted.edge() else return wanted.inherited == answer
  (lower_wanted, upper_wanted) = wanted.cut(edge)
  (lower_hiding, upper_hiding) = hiding.cut(edge)

  // allow(deep-input): each table has at most 128 levels, and three edges at each.
  shows_only(lower_wanted, lower_hiding, answer) and shows_only(upper_wanted, upper_hiding, answer)
}
