// Harms that must never happen, stated through the calls that a user makes and not through the
// package's own definitions. This file is only here for its proofs, and users can't import it.

import ./prefixes { Address, Prefix, Step, Table, from_range, holds, undo_steps }

// A lookup never passes over a longer match, nor finds what nobody stored. It gives the answer that
// a user would get by trying each length in turn, longest first.
pub fn lookup_misroutes(table: Table<Text>, address: Address) -> Bool {
  require address.width == table.width
  claim succeeds and not result

  spec found = table.longest_match(address)
  for length in reverse 0..address.width + 1 {
    invariant if found is some(entry) { entry.prefix.length() < length }

    prefix = Prefix.containing(address, length) else return true
    proof if found is some(entry) { prefix.is_only_match(entry.prefix, address) }
    if table.get(prefix) is some(value) { return table.lookup(address) != value }
  }

  table.lookup(address) is not none
}

// Compressing never sends an address somewhere else, nor starts or stops covering it.
pub fn compressing_misroutes(table: Table<Text>, address: Address) -> Bool {
  require address.width == table.width
  claim succeeds and not result

  table.compressed().lookup(address) != table.lookup(address)
}

// Compressing never makes a table larger, and a comparison never raises a false alarm about it.
pub fn compressing_backfires(table: Table<Text>) -> Bool {
  claim succeeds and not result

  compressed = table.compressed()
  compressed.size > table.size or compressed.first_difference(table) is not none
}

// Two tables that compare as equal never compress to different entries, so restating a table can't
// make the compressed one churn.
pub fn compressing_churns(a: Table<Text>, b: Table<Text>, prefix: Prefix) -> Bool {
  require b.width == a.width, prefix.width == a.width
  claim succeeds and not result

  if a.first_difference(b) is not none { return false }
  a.compressed().get(prefix) != b.compressed().get(prefix)
}

// A gap is safe to hand out, since no entry uses any of its addresses.
pub fn gap_is_in_use(table: Table<Text>, within: Prefix, address: Address) -> Bool {
  require within.width == table.width, address.width == table.width
  claim succeeds and not result

  table.gaps_in(within).any(gap => gap.contains(address)) and table.lookup(address) is not none
}

// A range that's exactly one prefix never comes back in pieces.
pub fn range_is_fragmented(prefix: Prefix) -> Bool {
  claim succeeds and not result

  pieces = from_range(prefix.first(), prefix.last())
  spec whole: List<Prefix> = [prefix]
  prove every address: Address { holds(whole, address) == holds(pieces, address) }
  pieces.size != 1
}

// A new entry never captures an address outside its prefix.
pub fn inserting_hijacks(
  take table: Table<Text>,
  prefix: Prefix,
  value: Text,
  address: Address,
) -> Bool {
  require prefix.width == table.width, address.width == table.width, not prefix.contains(address)
  claim succeeds and not result

  before = table.longest_match(address)
  table.insert(prefix, value)
  table.longest_match(address) != before
}

// Undoing never fails, and leaves no trace of the steps, whoever made them.
pub fn undoing_leaves_a_trace(table: Table<Text>, steps: [Step<Text>], prefix: Prefix) -> Bool {
  require prefix.width == table.width
  claim succeeds and not result

  var live = copy table
  live.apply(steps) catch _ { return live.get(prefix) != table.get(prefix) }
  back = undo_steps(steps)
  proof live.is_retraced(table, steps, back)
  live.apply(back)
  live.get(prefix) != table.get(prefix)
}

// A review never hides a change, nor reports one that a lookup wouldn't show.
pub fn review_misleads(table: Table<Text>, target: Table<Text>, address: Address) -> Bool {
  require target.width == table.width, address.width == table.width
  claim succeeds and not result

  (before, after) = (table.lookup(address), target.lookup(address))
  runs = table.changes_to(target)
  run = runs.first_where(each => each.contains(address)) else return before != after
  before == after or run.before != before or run.after != after
}

// However far a rollout has got, no address is sent where neither table sends it, none goes back to
// its old answer, and the table is within the plan's peak.
pub fn rollout_misroutes(
  table: Table<Text>,
  target: Table<Text>,
  sooner: Size,
  later: Size,
  address: Address,
) -> Bool {
  require target.width == table.width, address.width == table.width, sooner <= later
  claim succeeds and not result

  plan = table.plan_to(target)
  if later > plan.steps.size { return false }
  var first = copy table, second = copy table
  first.apply(plan.steps[..sooner])
  second.apply(plan.steps[..later])

  (before, after) = (table.lookup(address), target.lookup(address))
  first.size > plan.peak
    or first.lookup(address) != before and first.lookup(address) != after
    or first.lookup(address) == after and second.lookup(address) != after
}

// A router is never asked to add or change an entry while one that's on its way out, and that no
// address would miss, still holds a slot.
pub fn rollout_wastes_a_slot(table: Table<Text>, target: Table<Text>, prefix: Prefix) -> Bool {
  require target.width == table.width, prefix.width == table.width
  claim succeeds and not result

  steps = table.plan_to(target).steps
  count = steps.find_where(step => step is not :remove(_, _)) else return false
  var live = copy table
  live.apply(steps[..count])
  if target.get(prefix) is not none or live.get(prefix) is none { return false }

  var smaller = copy live
  smaller.remove(prefix)
  proof removals_only_remove(table, steps[..count], prefix)
  spec later = steps.find_where(step => step.prefix() == prefix) else -1
  prove count <= later < steps.size and steps[later] is :remove(_, _)
  prove smaller.is_result_of(table, steps[..count] + [steps[later]])
  prove any address: Address {
    smaller.answer(address) != table.answer(address)
      and smaller.answer(address) != target.answer(address)
  }

  prove every address: Address {
    live.answer(address) == table.answer(address) or live.answer(address) == target.answer(address)
  }

  smaller.first_difference(live) is none
}

proof fn removals_only_remove(table: Table<Text>, steps: [Step<Text>], prefix: Prefix) {
  require every step in steps { step is :remove(_, _) }
  decreases steps.size
  claim if table.stored_after(steps, prefix) is not none {
    table.stored(prefix) is not none and every step in steps { step.prefix() != prefix }
  }

  if steps.size > 0 { removals_only_remove(table, steps[..steps.size - 1], prefix) }
}

// Nor while one that's on its way out still holds a slot inside a prefix that's already been added
// or changed.
pub fn rollout_strands_a_part(
  table: Table<Text>,
  target: Table<Text>,
  sooner: Size,
  later: Size,
  prefix: Prefix,
) -> Bool {
  require target.width == table.width, prefix.width == table.width, sooner < later
  claim succeeds and not result

  steps = table.plan_to(target).steps
  if later >= steps.size or steps[sooner] is :remove(_, _) or steps[later] is :remove(_, _) {
    return false
  }

  var live = copy table
  live.apply(steps[..later])
  proof stays_without_a_step(table, steps, later, prefix)
  steps[sooner].prefix().covers(prefix)
    and live.get(prefix) is not none
    and target.get(prefix) is none
}

proof fn stays_without_a_step(table: Table<Text>, steps: [Step<Text>], count: Int, prefix: Prefix) {
  require 0 <= count <= steps.size
  decreases steps.size
  claim table.stored_after(steps, prefix) == table.stored_after(steps[..count], prefix)
    or any i in count..steps.size { steps[i].prefix() == prefix }

  if count < steps.size {
    stays_without_a_step(table, steps[..steps.size - 1], count, prefix)
  }
}

// A plan always fits its own table, and leaves no entry wrong or missing, and none to spare.
pub fn rollout_falls_short(table: Table<Text>, target: Table<Text>, prefix: Prefix) -> Bool {
  require target.width == table.width, prefix.width == table.width
  claim succeeds and not result

  var live = copy table
  live.apply(table.plan_to(target).steps)
  live.get(prefix) != target.get(prefix)
}
