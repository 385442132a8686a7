import prefixes { Misfit, Prefix, Step, Table, WrongWidth, undo_steps }
import ./model { Color, Leading, Model, Window, bits_of, model_of, table_of, windows }

// With so few prefixes, the steps often meet one that an earlier step has changed.
type Short = List<Bool> where it.size <= 2

// A step either expects what its prefix really has by then, or makes a guess.
type Expectation = right | also_right | guess(Color?)
type Draft = (Short, Expectation, Color?)

fn step_between(prefix: Prefix, before: Color?, after: Color?) -> Step<Color>? {
  match (before, after) {
    (none, none) => none
    (none, some(value)) => :add(prefix, value)
    (some(value), none) => :remove(prefix, value)
    (some(from), some(to)) => :change(prefix, from, to)
  }
}

// `models` has what there is before each step and after the last, if every step is forced through.
data Script { steps: List<Step<Color>>, models: List<Model>, misfit: Misfit? }

fn script_of(window: Window, start: Model, drafts: [Draft]) -> Script {
  var model = copy start, script = Script { steps: [], models: [start], misfit: none }
  for (leading, expectation, after) in drafts {
    bits = bits_of(leading)
    before: Color? = if expectation is :guess(color) { color } else { model.get(bits) }
    step = step_between(window.prefix(bits), before, after) else continue
    if script.misfit is none and before != model.get(bits) {
      script.misfit = Misfit { position: script.steps.size, prefix: window.prefix(bits) }
    }

    if after is some(color) { model[bits] = color } else { _ = model.swap_remove(bits) }
    script.steps.push(step)
    script.models.push(model)
  }

  script
}

fn failure_of(edit table: Table<Color>, steps: [Step<Color>]) -> Misfit? {
  table.apply(steps) catch Misfit(misfit) { return misfit }
  none
}

test "steps are all applied, or the first misfit is named and none is" (
  entries: List<(Leading, Color)>,
  drafts: List<Draft>,
) {
  start = model_of(entries)
  for window in windows {
    script = script_of(window, start, drafts)
    var table = window.table(start)
    expect failure_of(edit table, script.steps) == script.misfit

    expected = if script.misfit is none { script.models[script.steps.size] } else { start }
    expect table.entries() == window.table(expected).entries() and table.size == expected.size
  }
}

test "undoing goes back through the same tables" (
  entries: List<(Leading, Color)>,
  drafts: List<Draft>,
) {
  for window in windows {
    script = script_of(window, model_of(entries), drafts)
    done = script.steps.first_items(script.misfit?.position else script.steps.size)
    back = undo_steps(done)
    expect back.size == done.size

    var table = window.table(script.models[done.size])
    for index, step in back {
      table.apply([step])
      expect table.entries() == window.table(script.models[done.size - 1 - index]).entries()
    }
  }
}

fn rollout() -> List<Step<Text>> {
  [
    :add(Prefix.parse("01*"), "a"),
    :change(Prefix.parse("0**"), "a", "d"),
    :remove(Prefix.parse("00*"), "b"),
    :remove(Prefix.parse("000"), "c"),
  ]
}

test "half a rollout is applied and undone" {
  var table = table_of(3, "0** a, 00* b, 000 c")
  done = copy rollout()[..2]
  table.apply(done)
  expect table.entries() == table_of(3, "0** d, 00* b, 000 c, 01* a").entries()

  back = undo_steps(done)
  expect back == [:change(Prefix.parse("0**"), "d", "a"), :remove(Prefix.parse("01*"), "a")]
  table.apply(back)
  expect table.entries() == table_of(3, "0** a, 00* b, 000 c").entries()
}

test "a step that doesn't fit takes the earlier ones with it" {
  var table = table_of(3, "0** a, 00* x, 000 c")
  misfit = Misfit { position: 2, prefix: Prefix.parse("00*") }
  expect table.apply(rollout()) fails Misfit(found) and found == misfit
  expect table.entries() == table_of(3, "0** a, 00* x, 000 c").entries()
  expect "{misfit}" == "the step at position 2 doesn't fit the table at 00*"
}

test "steps fit a table that has other entries too, but only once" {
  var table = table_of(3, "0** a, 00* b, 000 c, 1** z")
  table.apply(rollout())
  expect table.entries() == table_of(3, "0** d, 01* a, 1** z").entries()
  expect table.apply(rollout()) fails Misfit { position: 0, .. }
}

test "a step meets the table as the earlier ones left it" {
  var table = table_of(3, "")
  table.apply([:add(Prefix.parse("1**"), "a"), :change(Prefix.parse("1**"), "a", "b")])
  expect table.entries() == table_of(3, "1** b").entries()
}

test "an entry whose value is none is still an entry" {
  var table = Table<Text?>.new(3)
  prefix = Prefix.parse("1**")
  expect table.apply([:remove(prefix, none)]) fails Misfit { position: 0, .. }
  expect table.apply([:add(prefix, none), :add(prefix, "a")]) fails Misfit { position: 1, .. }
  table.apply([:add(prefix, none)])
  expect table.get(prefix) is some(none)
}

test "steps of another width are refused, even after one that doesn't fit" {
  var table = table_of(3, "0** a, 00* b, 000 c")
  first = each("1**", "0**")
  steps: List<Step<Text>> = [:add(Prefix.parse(first), "z"), :add(Prefix.parse("1***"), "z")]
  expect table.apply(steps) fails WrongWidth { expected: 3, found: 4 }
  expect table.entries() == table_of(3, "0** a, 00* b, 000 c").entries()
  expect undo_steps(steps) fails WrongWidth { expected: 3, found: 4 }
}

test "a step that adds NaN can't be undone" {
  var table = Table<F64>.new(1)
  steps: List<Step<F64>> = [:add(Prefix.parse("1"), 0.0 / 0.0)]
  table.apply(steps)
  expect table.apply(undo_steps(steps)) fails Misfit { position: 0, .. }
  expect table.size == 1 and table.get(Prefix.parse("1")) is some(value) and value.is_nan()
}
