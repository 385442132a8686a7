// Makes each removal that had to wait as soon as an add or a change around it is in.

part of prefixes

// Returns a plan's second and third parts: the adds and changes, each followed by the removals that
// are left inside its prefix, and then the other removals.
fn interleaved<V: Owned + Copy>(
  take additions: List<Step<V>>,
  take late: List<Step<V>>,
) -> (List<Step<V>>, List<Step<V>>) {
  proved require are_additions(additions), is_group_of_removals(late)
  claim are_three_parts([], result.0, result.1)
  claim every step: Step<V> {
    (is_among(step, result.0) or is_among(step, result.1))
      == (is_among(step, old additions) or is_among(step, old late))
  }

  var steps = List<Step<V>>(), backlog = Backlog { ahead: late, passed: [] }
  for at, addition in take additions {
    // The steps so far are in order, none is lost, and any that's left may still come next.
    invariant is_second_part(steps)
    invariant every step: Step<V> {
      (is_among(step, steps) or backlog.holds(step))
        == (is_among(step, (old additions)[..at]) or is_among(step, old late))
    }

    invariant every i in at..(old additions).size {
      backlog.can_reach((old additions)[i].prefix().block) and may_follow(steps, (old additions)[i])
    }

    invariant every step: Step<V> {
      if backlog.holds(step) { not is_freed_by(steps, step) }
    }

    freed = backlog.take_inside(addition.prefix().block)
    proof group_follows(steps, addition, freed)
    steps.push(addition)
    steps.append(freed)
  }

  (steps, backlog.into_list())
}

// The removals that are still to be made. The adds and changes go backward through the order of
// `entries`, and the removals are split where those have got to, so that none has to be searched
// for. Each list ends with the removal that's nearest to that place.
type Backlog<V: Owned + Copy> { ahead: List<Step<V>>, passed: List<Step<V>> }
  claim are_removals(@ahead) and are_removals(@passed)
  claim are_in_listed_order(@ahead) and are_in_listed_order(@passed.reversed())
  claim all_precede(@ahead, @passed)

spec fn Backlog.holds(self, step: Step<V>) -> Bool {
  is_among(step, @ahead) or is_among(step, @passed)
}

// Whether the backlog hasn't gone past the block yet.
spec fn Backlog.can_reach(self, block: Block) -> Bool {
  every step in @passed { not step.prefix().block.precedes(block) }
}

// Takes out the removals inside the block, in the order of `entries`.
fn Backlog.take_inside(edit self, block: Block) -> List<Step<V>> {
  proved require @can_reach(block)
  claim @can_reach(block) and is_group_of_removals(result)
  claim every step: Step<V> {
    is_among(step, result) == ((old self).holds(step) and block.covers(step.prefix().block))
  }

  claim every step: Step<V> {
    @holds(step) == ((old self).holds(step) and not block.covers(step.prefix().block))
  }

  @pass_to(block)
  inside = pop_while(edit @passed, step => block.covers(step.prefix().block))

  // The nearest removal that's left is past the end of the block, so the others are too.
  proof if @passed.last() is some(nearest) { blocks.nested_or_apart(block, nearest.prefix().block) }
  prove every step in @passed { block.is_before(step.prefix().block) }
  inside
}

fn Backlog.pass_to(edit self, block: Block) {
  proved require @can_reach(block)
  claim @can_reach(block) and every step in @ahead { step.prefix().block.precedes(block) }
  claim every step: Step<V> { @holds(step) == (old self).holds(step) }

  @passed.append(pop_while(edit @ahead, step => not step.prefix().block.precedes(block)))
}

fn Backlog.into_list(take self) -> List<Step<V>> {
  claim is_group_of_removals(result)
  claim every step: Step<V> { is_among(step, result) == (old self).holds(step) }

  var Backlog { ahead, passed } = take self
  passed.reverse()
  ahead + passed
}

// Takes steps off the end of a list until one fails the test, and returns them last first.
fn pop_while<V: Owned + Copy>(
  edit steps: List<Step<V>>,
  test: pure fn(Step<V>) -> Bool,
) -> List<Step<V>> {
  claim is_moved(old steps, steps, result)
  claim every step in result { test(step) }
  claim not (steps.last() is some(step) and test(step))

  var popped = List<Step<V>>()
  while steps.last() is some(step) and test(step) { popped.push(steps.remove(steps.size - 1)) }

  popped
}

spec fn is_moved<V: Owned + Copy>(all: [Step<V>], left: [Step<V>], popped: [Step<V>]) -> Bool {
  left.size + popped.size == all.size
    and identical(left, all[..left.size])
    and (every i in 0..popped.size { identical(popped[i], all[all.size - 1 - i]) })
    and every step: Step<V> {
      is_among(step, all) == (is_among(step, left) or is_among(step, popped))
    }
}
