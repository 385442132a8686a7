// The proof that a plan has one step for each difference, and that those fit the old table and end
// at the target.

part of prefixes

proof fn Table.plan_has_differences<V: Owned + Copy + Equal>(
  self,
  target: Table<V>,
  steps: [Step<V>],
) {
  require @is_plan_to(target, steps)
  claim @has_differences(target, steps) and are_distinct(steps)

  (halfway, second) = (@halfway_to(target), @early_count(target))
  @halfway_keeps_what_stays(target)
  prove are_distinct(steps[..second])
  halfway.parts_are_distinct(target, steps[second..])
  prove every i in 0..second { @is_difference(halfway, steps[i]) }
  prove every i in second..steps.size { halfway.is_difference(target, steps[i]) }
}

proof fn Table.parts_are_distinct<V: Owned + Copy + Equal>(
  self,
  target: Table<V>,
  steps: [Step<V>],
) {
  require @has_differences(target, steps), are_last_two_parts(steps)
  claim are_distinct(steps)

  prove every i in 0..steps.size {
    every j in 0..i { steps[j].prefix() != steps[i].prefix() }
  } by {
    inner_addition_comes_first(steps, j, i)
    inner_removal_was_freed(steps, j, i)
  }
}

proof fn Table.plan_arrives<V: Owned + Copy + Equal>(self, target: Table<V>, steps: [Step<V>]) {
  require target.width == @width, @has_differences(target, steps), are_distinct(steps)
  claim have_width(steps, @width) and @is_fitted_by(steps) and target.is_result_of(self, steps)

  prove every i in 0..steps.size {
    @stored_after(steps[..i], steps[i].prefix()) == steps[i].before()
  } by {
    @stored_partway(target, steps, i, steps[i].prefix())
  }

  prove every prefix: Prefix {
    identical(target.stored(prefix), @stored_after(steps, prefix))
  } by {
    @stored_partway(target, steps, steps.size, prefix)
  }
}

proof fn Table.first_part_arrives<V: Owned + Copy + Equal>(
  self,
  target: Table<V>,
  steps: [Step<V>],
) {
  require @is_plan_to(target, steps)
  claim @halfway_to(target).is_result_of(self, steps[..@early_count(target)])

  @plan_arrives(@halfway_to(target), steps[..@early_count(target)])
}

// Where the prefix's step is, or the number of steps if it has none.
spec fn position_of<V: Owned + Copy>(steps: [Step<V>], prefix: Prefix) -> Int {
  claim 0 <= result <= steps.size
  claim result == steps.size or steps[result].prefix() == prefix
  claim every i in 0..result { steps[i].prefix() != prefix }

  steps.find_where(step => step.prefix() == prefix) else steps.size
}

// Partway through a plan, a prefix has its new entry if its step is done, and otherwise its old
// one.
proof fn Table.stored_partway<V: Owned + Copy + Equal>(
  self,
  target: Table<V>,
  steps: [Step<V>],
  count: Int,
  prefix: Prefix,
) {
  require every step in steps { identical(step.after(), target.stored(step.prefix())) }
  require 0 <= count <= steps.size
  decreases count
  claim identical(
    @stored_after(steps[..count], prefix),
    if position_of(steps, prefix) < count { target.stored(prefix) } else { @stored(prefix) },
  )

  if count > 0 { @stored_partway(target, steps, count - 1, prefix) }
}
