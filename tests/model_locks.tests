// Mixes locks with the other calls on random firmware. An edit is judged by a twin that has no
// locks, whose own answers model.tests checks, and reverting everything by the plain reading.

import calibration { Definition, Problem, Tune }
import random { Rng }
import ./helpers { open, refusal }
import ./model { any_firmware, awkward_value, blames_table, expect_kept, expect_readable }
import ./plain { Firmware, pick }

// What the tune should hold. The locked items are in order of address.
data State { working: Firmware, reference: Firmware, locked: List<Definition> }

// Returns the locked tables that use an axis, in order of address.
fn State.holders(self, axis: Definition) -> List<Definition> {
  @locked.filter(table => @working.axes(table).has(axis))
}

fn State.is_held(self, item: Definition) -> Bool {
  @locked.has(item) or not @holders(item).is_empty()
}

fn State.twin(self, tune: Tune) -> Tune {
  var twin = copy tune
  for item in @locked { twin.unlock(item.name) }
  twin
}

fn expect_like_twin(
  edit tune: Tune,
  state: State,
  item: Definition,
  call: fn(edit Tune) fails Problem,
) {
  var twin = state.twin(tune)
  expected = refusal(edit twin, call)
  unhindered = Firmware { ..state.working, bytes: twin.working.bytes }

  // Where several reasons apply, any of them may be given.
  var reasons = List<Text>()
  if expected is some(reason) { reasons.push(reason) }
  if state.locked.has(item) { reasons.push("{item.name} is locked") }
  if state.holders(item).first() is some(table)
      and (expected is not none or unhindered.words(item) != state.working.words(item)) {
    reasons.push("{table.name} is locked")
  }

  found = refusal(edit tune, call)
  if reasons.is_empty() {
    expect found is none and tune.working.bytes == twin.working.bytes
  } else {
    expect found is some(text) and reasons.has(text)
    expect tune.working.bytes == state.working.bytes
  }
}

fn edit_at_random(edit rng: Rng, edit tune: Tune, state: State, item: Definition) {
  cells = state.working.positions(item)
  values = cells.map(_ => awkward_value(edit rng, item)).sorted()
  index = rng.below(cells.size)
  choice = rng.below(4)
  expect_like_twin(edit tune, state, item, t => match choice {
    0 => t.revert(item.name)
    1 => t.set(item.name, values[index], cells[index])
    else => t.set_values(item.name, values)
  })
}

// Returns the working image with the points that its axes have after reverting everything.
fn State.with_reverted_axes(self) -> Firmware {
  var planned = copy @working
  for axis in @working.description.items {
    if axis.shape is not :axis(_) or @is_held(axis) { continue }
    for at in planned.positions(axis) { planned.put(axis, at, u32(@reference.bits(axis, at))) }
  }

  planned
}

fn revert_everything(edit tune: Tune, state: State) {
  State { working, reference, locked } = state
  tune.revert_all() catch problem {
    expect tune.working.bytes == working.bytes
    expect not locked.any(item => item.name == problem.item)
    expect blames_table(problem, reference, state.with_reverted_axes())
    return
  }

  after = expect_readable(tune, working)
  for item in after.description.items {
    expect_kept(if state.is_held(item) { working } else { reference }, after, item)
  }
}

test "locked items and their axes never change, and locks stop nothing else" (seed: u64) {
  var rng = random.new(seed)
  factory = any_firmware(edit rng, rng.below(2) == 0, [])
  items = factory.description.items
  source = open(factory).working
  var tune = open(factory), state = State { working: factory, reference: factory, locked: [] }
  for _ in 0..40 {
    item = pick(edit rng, items)
    before = copy state
    match rng.below(24) {
      0..=2 => {
        tune.lock(item.name)
        state.locked = items.filter(each => each == item or before.locked.has(each))
      }
      3..=6 => {
        tune.unlock(item.name)
        state.locked.retain(each => each != item)
      }
      7 => {
        tune.keep_as_reference()
        state.reference = before.working
      }
      8 => {
        expect refusal(edit tune, t => { _ = t.transfer_from(source) })
          == before.locked.first().map(lowest => "{lowest.name} is locked")
        if before.locked.is_empty() { state.working = factory }
      }
      9..=11 => {
        revert_everything(edit tune, before)
        state.working.bytes = tune.working.bytes
      }
      else => {
        edit_at_random(edit rng, edit tune, before, item)
        state.working.bytes = tune.working.bytes
      }
    }

    expect tune.working.bytes == state.working.bytes
    expect tune.reference.bytes == state.reference.bytes
    expect tune.locked() == state.locked.map(each => each.name)
    expect tune.changed() == state.twin(tune).changed()
    for each in items.filter(held => before.is_held(held)) {
      expect state.working.words(each) == before.working.words(each)
    }
  }
}
