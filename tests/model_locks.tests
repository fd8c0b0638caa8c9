// Mixes locks with the other calls on random firmware. An edit is judged by a twin that has no
// locks, whose own answers model.tests checks, and reverting everything by the plain reading.

import calibration { Definition, Problem, Tune }
import random { Rng }
import ./model {
  any_firmware, awkward_value, blames_table, expect_kept, expect_readable, may_change, open,
}
import ./plain { Firmware, pick }

// What the tune should hold. The locked items are in order of address.
data State { working: Firmware, reference: Firmware, locked: List<Definition> }

fn State.twin(self, tune: Tune) -> Tune {
  var twin = copy tune
  for item in @locked { twin.unlock(item.name) }
  twin
}

// The problems are compared as text, since they may hold a NaN.
fn refusal(edit tune: Tune, call: fn(edit Tune) fails Problem) -> Text? {
  call(edit tune) catch problem { return "{problem}" }
  none
}

fn expect_like_twin(
  edit tune: Tune,
  state: State,
  item: Definition,
  call: fn(edit Tune) fails Problem,
) {
  var twin = state.twin(tune)
  expected = refusal(edit twin, call)
  unhindered = Firmware { ..state.working, bytes: twin.working.bytes }
  in_the_way = state.locked.filter(each => {
    each == item or unhindered.words(each) != state.working.words(each)
  })

  found = refusal(edit tune, call)
  if in_the_way.is_empty() and expected is none {
    expect found is none and tune.working.bytes == twin.working.bytes
    return
  }

  // If the twin is refused too, a locked table of the axis may have been met first.
  suspects = if expected is none {
    in_the_way
  } else {
    state.locked.filter(each => each == item or state.working.axes(each).has(item))
  }

  expect tune.working.bytes == state.working.bytes
  expect found is some(text)
    and (text == expected or suspects.any(each => text == "{each.name} is locked"))
}

fn edit_at_random(edit rng: Rng, edit tune: Tune, state: State, item: Definition) {
  cells = state.working.positions(item)
  values = cells.map(_ => awkward_value(edit rng, item)).sorted()
  index = rng.below(cells.size)
  choice = rng.below(4)
  expect_like_twin(edit tune, state, item, t => match choice {
    0 => t.revert(item.name)
    1 => t.set(item.name, values[index], cells[index])
    else => t.set_values(item.name, values)
  })
}

// Returns the working image with these axes, and nothing else, as the reference has them.
fn State.with_reverted(self, axes: [Definition]) -> Firmware {
  var planned = copy @working
  for axis in axes {
    for at in planned.positions(axis) { planned.put(axis, at, u32(@reference.bits(axis, at))) }
  }

  planned
}

fn State.unlocked_axes(self) -> List<Definition> {
  @working.description.items.filter(item => item.shape is :axis(_) and not @locked.has(item))
}

// Whether an axis may stay: reverting all the axes would change a locked table, and one of this
// axis's own would change by its revert, alone or with the others.
fn State.may_hold(self, axis: Definition) -> Bool {
  all_reverted = @with_reverted(@unlocked_axes())
  @locked.any(table => may_change(@working, all_reverted, table)) and @locked.any(table => {
    @working.axes(table).has(axis)
      and [all_reverted, @with_reverted([axis])].any(
        planned => may_change(@working, planned, table)
      )
  })
}

fn revert_everything(edit tune: Tune, state: State) {
  State { working, reference, locked } = state
  tune.revert_all() catch problem {
    expect tune.working.bytes == working.bytes
    expect not locked.any(item => item.name == problem.item)
    var choices: List<List<Definition>> = [[]]
    for axis in state.unlocked_axes() {
      reverting = choices.map(axes => axes + [axis])
      choices = if state.may_hold(axis) { choices + reverting } else { reverting }
    }

    expect choices.any(axes => blames_table(problem, reference, state.with_reverted(axes)))
    return
  }

  after = expect_readable(tune, working)
  for item in after.description.items {
    is_held = item.shape is :axis(_) and after.words(item) != reference.words(item)
    expect not is_held or locked.has(item) or state.may_hold(item)
    expect_kept(if is_held or locked.has(item) { working } else { reference }, after, item)
  }
}

test "locked items never change, and locks stop only what would change them" (seed: u64) {
  var rng = random.new(seed)
  factory = any_firmware(edit rng, rng.below(2) == 0, [])
  items = factory.description.items
  source = open(factory).working
  var tune = open(factory), state = State { working: factory, reference: factory, locked: [] }
  for _ in 0..40 {
    item = pick(edit rng, items)
    before = copy state
    match rng.below(24) {
      0..=2 => {
        tune.lock(item.name)
        state.locked = items.filter(each => each == item or before.locked.has(each))
      }
      3..=6 => {
        tune.unlock(item.name)
        state.locked.retain(each => each != item)
      }
      7 => {
        tune.keep_as_reference()
        state.reference = before.working
      }
      8 => {
        expect refusal(edit tune, t => { _ = t.transfer_from(source) })
          == before.locked.first().map(lowest => "{lowest.name} is locked")
        if before.locked.is_empty() { state.working = factory }
      }
      9..=11 => {
        revert_everything(edit tune, before)
        state.working.bytes = tune.working.bytes
      }
      else => {
        edit_at_random(edit rng, edit tune, before, item)
        state.working.bytes = tune.working.bytes
      }
    }

    expect tune.working.bytes == state.working.bytes
    expect tune.reference.bytes == state.reference.bytes
    expect tune.locked() == state.locked.map(each => each.name)
    expect tune.changed() == state.twin(tune).changed()
    for each in before.locked {
      expect state.working.words(each) == before.working.words(each)
    }
  }
}
