// Makes each removal that had to wait as soon as an add or a change around it is in.

part of prefixes

// Returns the adds and changes in their order, each followed by the removals that are left inside
// its prefix, and then the other removals.
fn interleaved<V: Owned + Copy>(
  take additions: List<Step<V>>,
  take late: List<Step<V>>,
) -> List<Step<V>> {
  proved require are_additions(additions), are_removals(late), are_in_listed_order(late)
  claim is_in_stage_order(result) and removes_promptly(result)
  claim every step: Step<V> {
    is_among(step, result) == (is_among(step, old additions) or is_among(step, old late))
  }

  var steps = List<Step<V>>(), backlog = Backlog { ahead: late, passed: [] }
  for addition in take additions {
    block = addition.prefix().block
    steps.push(addition)
    steps.append(backlog.take_inside(block))
  }

  steps.append(backlog.into_list())
  steps
}

// The removals that are still to be made. The adds and changes go backward through the order of
// `entries`, and the removals are split where those have got to, so that none has to be searched
// for. Each list ends with the removal that's nearest to that place.
type Backlog<V: Owned + Copy> { ahead: List<Step<V>>, passed: List<Step<V>> }

// Takes out the removals inside the block, in the order of `entries`.
fn Backlog.take_inside(edit self, block: Block) -> List<Step<V>> {
  @passed.append(pop_while(edit @ahead, step => not step.prefix().block.precedes(block)))
  pop_while(edit @passed, step => block.covers(step.prefix().block))
}

fn Backlog.into_list(take self) -> List<Step<V>> {
  @passed.reverse()
  @ahead + @passed
}

// Takes items off the end of a list until one fails the test, and returns them last first.
fn pop_while<T>(edit items: List<T>, test: pure fn(T) -> Bool) -> List<T> {
  var popped = List<T>()
  while items.last() is some(item) and test(item) { popped.push(items.remove(items.size - 1)) }
  popped
}

spec fn is_among<V: Owned + Copy>(step: Step<V>, steps: [Step<V>]) -> Bool {
  any listed in steps { identical(listed, step) }
}
