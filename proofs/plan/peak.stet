// The proof of the limit on a plan's peak.

part of prefixes

// The table never holds more than it would if every later removal waited until the end.
proof fn growth_is_bounded<V: Owned + Copy>(steps: [Step<V>]) {
  spec adds = steps.count(step => step is :add(_, _))
  claim every count in 0..=steps.size {
    growth(steps[..count]) <= max(0, adds - first_addition(steps))
  } by {
    split = min(count, first_addition(steps))
    prove growth(steps[..split]) == -split
    prove growth(steps[split..count]) <= steps[split..count].count(step => step is :add(_, _))
  }
}
