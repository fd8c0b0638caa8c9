// Works out from the rules alone what each call has to do, and judges the package's bytes by that.

import calibration { Definition, Problem, Tune }
import random { Rng }
import ./helpers { open }
import ./plain { Firmware, pick, random_firmware }
import ./realistic { realistic_firmware, typical_value }
import ./steps { bits_at, limits, meant, number_at, reading, rough_step, step_for }

// A value that a cell should get. Interpolation isn't exact, so it's known to be in a tiny range.
// Both ends nearly always give the same step, except near 0 in a float.
pub data Wanted { low: F64, high: F64, slack: F64 = 0.0 }

pub fn exactly(value: F64) -> Wanted { Wanted { low: value, high: value } }

// Returns what each end of the range would read as once it's stored, unless it's refused.
fn Wanted.stored(self, item: Definition) -> List<F64?> {
  [@low, @high].map(value => {
    step_for(item, value, @slack).map(step => reading(item, number_at(item, step)))
  })
}

pub fn Wanted.may_be_refused(self, item: Definition) -> Bool {
  @stored(item).any(end => end is none)
}

// Returns what the controller would look up in a table.
pub fn looked_up(firmware: Firmware, table: Definition, inputs: [F64], into: Definition) -> Wanted {
  cells = firmware.weighted_cells(table, inputs).map(cell => (cell.0, meant(cell.1, table, into)))
  values = cells.map(cell => cell.1)
  if not values.all(value => value.is_finite()) { return exactly(F64.nan()) }

  sum = cells.sum(cell => cell.0 * cell.1)
  (least, most) = (values.min() else sum, values.max() else sum)
  error = 8.0 * F64.epsilon() * (max(-least, most) + into.offset.abs())
  (low, high) = limits(into)
  ends = [sum - error, sum + error].map(end => {
    value = end.clamp(least, most)
    within = value.clamp(low, high)
    if value.is_near(within, 1e-12 * max(-least, most)) { within } else { value }
  })

  Wanted { low: ends[0], high: ends[1], slack: 1e-6 }
}

pub fn expect_stored(after: Firmware, item: Definition, wanted: [Wanted]) {
  (low, high) = limits(item)
  for index, value in after.values(item) {
    ends = wanted[index].stored(item)
    expect ends != [none, none]
    expect (ends[0] else low) <= value <= (ends[1] else high)
  }
}

// Returns an item's own values at the points that it has afterward, or none if those haven't moved.
fn moved(before: Firmware, after: Firmware, item: Definition) -> List<Wanted>? {
  if before.points(item) == after.points(item) { return none }
  after.positions(item).map(at => looked_up(before, item, after.inputs(item, at), item))
}

// Expects an item to have its exact words from before, or to be resampled if its points have moved.
pub fn expect_kept(before: Firmware, after: Firmware, item: Definition) {
  if moved(before, after, item) is some(wanted) {
    expect_stored(after, item, wanted)
  } else {
    expect after.words(item) == before.words(item)
  }
}

// Whether a refusal names a cell that really can't hold its value.
pub fn blames_cell(
  problem: Problem,
  firmware: Firmware,
  item: Definition,
  wanted: [Wanted],
) -> Bool {
  problem.item == item.name
    and problem.reason is :out_of_range(refused)
    and firmware.positions(item).find(refused.at) is some(index)
    and wanted[index].may_be_refused(item)
}

// Whether a refusal names a table that can't follow its axes to their planned points.
pub fn blames_table(problem: Problem, before: Firmware, planned: Firmware) -> Bool {
  planned.named(problem.item) is some(table)
    and moved(before, planned, table) is some(wanted)
    and blames_cell(problem, planned, table, wanted)
}

// Returns the firmware with some of an item's cells given values, or none if that isn't allowed.
pub fn with_values(
  take firmware: Firmware,
  item: Definition,
  cells: [List<Int>],
  values: [F64],
) -> Firmware? {
  for index, at in cells {
    firmware.put(item, at, bits_at(item, try step_for(item, values[index])))
  }

  if item.shape is not :axis(_) { return firmware }
  points = firmware.values(item)
  if every i in 1..points.size { points[i - 1] < points[i] } { firmware } else { none }
}

// Expects the package to read every item as we do, and the bytes between items to be as they were.
pub fn expect_readable(tune: Tune, before: Firmware) -> Firmware {
  after = Firmware { description: before.description, bytes: tune.working.bytes }
  var restored = copy after
  for item in after.description.items {
    values = after.values(item)
    for index, value in tune.working.values(item.name) {
      expect value == values[index] or (value.is_nan() and values[index].is_nan())
    }

    for at in after.positions(item) { restored.put(item, at, u32(before.bits(item, at))) }
  }

  expect restored.bytes == before.bytes
  after
}

// The simple firmware is good at ties, and at axes that happen to have the same points.
pub fn any_firmware(edit rng: Rng, is_realistic: Bool, earlier: [Definition]) -> Firmware {
  if is_realistic {
    realistic_firmware(edit rng, earlier)
  } else {
    random_firmware(edit rng, earlier)
  }
}

// Favors the values that are hard to get right: limits, ties, and the floats beside those.
pub fn awkward_value(edit rng: Rng, item: Definition) -> F64 {
  typical = typical_value(edit rng, item)
  step = rough_step(item, typical)
  tie = reading(item, (number_at(item, step) + number_at(item, step + 1)) / 2.0)
  value = pick(edit rng, [typical, typical, tie, tie, tie, item.min, item.max])
  if rng.below(4) > 0 { value } else { value.nextafter(pick(edit rng, [-1e99, 1e99])) }
}

fn edit_at_random(edit rng: Rng, edit tune: Tune, before: Firmware) {
  item = pick(edit rng, before.description.items)
  is_one_cell = rng.below(2) == 0
  cells = if is_one_cell {
    [pick(edit rng, before.positions(item))]
  } else {
    before.positions(item)
  }

  var values = cells.map(_ => awkward_value(edit rng, item))
  if rng.below(4) > 0 { values.sort() }

  planned = with_values(before, item, cells, values)
  {
    if is_one_cell {
      tune.set(item.name, values[0], cells[0])
    } else {
      tune.set_values(item.name, values)
    }
  } catch problem {
    expect tune.working.bytes == before.bytes
    expect if planned is some(plan) {
      blames_table(problem, before, plan)
    } else {
      problem.item == item.name
    }

    return
  }

  plan = planned else panic("an edit was accepted that had to be refused")
  after = expect_readable(tune, before)
  for at in after.positions(item) {
    if cells.has(at) {
      expect after.value(item, at) == plan.value(item, at)
    } else {
      expect after.bits(item, at) == before.bits(item, at)
    }
  }

  expect_others_kept(before, after, item)
}

fn expect_others_kept(before: Firmware, after: Firmware, item: Definition) {
  for other in after.description.items {
    if other.name != item.name { expect_kept(before, after, other) }
  }
}

fn revert_at_random(edit rng: Rng, edit tune: Tune, before: Firmware, reference: Firmware) {
  item = pick(edit rng, before.description.items)
  tune.revert(item.name) catch problem {
    expect tune.working.bytes == before.bytes
    if item.shape is :axis(_) {
      var planned = copy before
      for at in before.positions(item) { planned.put(item, at, u32(reference.bits(item, at))) }
      expect blames_table(problem, before, planned)
    } else {
      expect problem.item == item.name and blames_table(problem, reference, before)
    }

    return
  }

  after = expect_readable(tune, before)
  expect_kept(reference, after, item)
  expect_others_kept(before, after, item)
}

test "edits and reverts are accepted if the rules allow, and do just what they say" (seed: u64) {
  var rng = random.new(seed)
  var reference = any_firmware(edit rng, rng.below(4) > 0, [])
  var tune = open(reference)
  in_order = reference.description.items
  for _ in 0..24 {
    before = Firmware { ..reference, bytes: tune.working.bytes }
    expect tune.changed()
      == in_order.filter(item => before.words(item) != reference.words(item)).map(item => item.name)

    match rng.below(16) {
      0 => {
        tune.revert_all()
        expect tune.working.bytes == reference.bytes
      }
      1 => {
        tune.keep_as_reference()
        reference = before
        expect tune.working.bytes == before.bytes
      }
      2..=6 => revert_at_random(edit rng, edit tune, before, reference)
      else => edit_at_random(edit rng, edit tune, before)
    }

    expect tune.reference.bytes == reference.bytes
  }
}
