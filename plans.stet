// Orders the steps from one table to another, so that no address is misrouted on the way.

part of prefixes

// `peak` is the most entries that the table holds at any point, including the start and the end.
pub data Plan<V: Owned + Copy> { steps: List<Step<V>>, peak: Size }

// Returns the steps that turn this table's entries into the target's. Each address goes straight
// from its old answer to its new one.
//
// Of the prefixes that match an address in either table, the longest has to hide the others while
// they change. So one that stays takes its step before the shorter ones do, and one that goes is
// removed after them.
pub fn Table.plan_to<V: Owned + Copy + Equal>(self, target: Table<V>) -> Plan<V> fails WrongWidth {
  check_width(@width, target.width)
  var steps = List<Step<V>>(), peak = @size

  for entry in reverse target.entries() {
    if @get(entry.prefix) is some(before) {
      if before != entry.value { steps.push(:change(entry.prefix, before, entry.value)) }
    } else {
      steps.push(:add(entry.prefix, entry.value))
      peak += 1
    }
  }

  for entry in @entries() {
    if target.get(entry.prefix) is none { steps.push(:remove(entry.prefix, entry.value)) }
  }

  Plan { steps, peak }
}
