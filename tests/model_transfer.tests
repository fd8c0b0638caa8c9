// Works out from the rules alone what a transfer has to do with each item, and judges the bytes and
// the report by that.

import calibration { Definition, Entry, Obstacle, OutOfRange, Outcome, Warning }
import random
import ./helpers { open }
import ./model {
  Wanted, any_firmware, blames_cell, blames_table, exactly, expect_kept, expect_readable,
  expect_stored, looked_up, with_values,
}
import ./plain { Firmware }
import ./steps { limits, meant, step_for }

// What has to become of an item, as long as its values fit. A conversion holds the values to store,
// and then the values as they were read.
type Plan =
  | add
  | leave(Obstacle)
  | copy_words
  | convert(List<F64>, List<F64>)
  | resample(List<Wanted>)

fn kind(item: Definition) -> Text {
  match item.shape {
    :constant => "constant"
    :axis(points) => "axis of {points}"
    :curve(_) => "curve"
    :map(_) => "map"
  }
}

// `planned` is the new firmware, with the points that its axes have after the transfer.
fn plan_for(source: Firmware, planned: Firmware, item: Definition) -> Plan {
  earlier = source.named(item.name) else return :add
  if kind(item) != kind(earlier) { return :leave(:different_shape) }
  if item.unit != earlier.unit { return :leave(:different_unit) }

  before = source.axes(earlier).map(axis => (axis.name, axis.unit))
  after = planned.axes(item).map(axis => (axis.name, axis.unit))
  is_turned = after != before
  if is_turned and after != before.reversed() { return :leave(:different_axes) }

  cells = planned.positions(item)
  if turned(planned.points(item), is_turned) != source.points(earlier) {
    return :resample(cells.map(at => {
      looked_up(source, earlier, turned(planned.inputs(item, at), is_turned), item)
    }))
  }

  is_same = Definition { ..item, address: earlier.address, shape: earlier.shape } == earlier
  if is_same and not is_turned { return :copy_words }
  readings = cells.map(at => source.value(earlier, turned(at, is_turned)))
  :convert(readings.map(value => meant(value, earlier, item)), readings)
}

fn turned<T: Copy + Owned>(items: [T], is_turned: Bool) -> List<T> {
  if is_turned { items.reversed() } else { items }
}

fn earlier_words(source: Firmware, item: Definition) -> List<Int> {
  source.words(source.named(item.name) else panic("a copy has an original"))
}

fn with_planned_axes(source: Firmware, factory: Firmware) -> Firmware {
  var planned = copy factory
  for axis in factory.description.items.filter(item => item.shape is :axis(_)) {
    match plan_for(source, factory, axis) {
      :copy_words => for point, word in earlier_words(source, axis) {
        planned.put(axis, [point], u32(word))
      }
      :convert(values, _) => if with_values(planned, axis, factory.positions(axis), values)
          is some(next) {
        planned = next
      }
      else => {}
    }
  }

  planned
}

// Whether the rules let an item go without its tuned values.
fn may_stay(plan: Plan, planned: Firmware, item: Definition) -> Bool {
  match plan {
    :add | :leave(_) => true
    :copy_words => false
    :convert(values, _) => with_values(planned, item, planned.positions(item), values) is none
    :resample(wanted) => wanted.any(cell => cell.may_be_refused(item))
  }
}

fn expect_true_reason(obstacle: Obstacle, plan: Plan, after: Firmware, item: Definition) {
  match (obstacle, plan) {
    (:refused(problem), :resample(wanted)) => expect blames_cell(problem, after, item, wanted)
    (:refused(problem), :convert(values, _)) => if problem.reason is :not_increasing(point) {
      expect problem.item == item.name and item.shape is :axis(_)
      (first, second) = (values[point - 1], values[point])
      expect step_for(item, first) is some(step) and step_for(item, second) == step
    } else {
      expect blames_cell(problem, after, item, values.map(exactly))
    }
    else => expect plan is :leave(reason) and reason == obstacle
  }
}

fn expect_true_outcome(
  outcome: Outcome,
  source: Firmware,
  factory: Firmware,
  after: Firmware,
  item: Definition,
) {
  plan = plan_for(source, after, item)
  match (outcome, plan) {
    (:added, :add) => expect_kept(factory, after, item)
    (:copied, :copy_words) => expect after.words(item) == earlier_words(source, item)
    (:resampled, :resample(wanted)) => expect_stored(after, item, wanted)
    (:converted(rounding), :convert(values, readings)) => {
      expect not may_stay(plan, after, item)
      expect_stored(after, item, values.map(exactly))
      stored = after.values(item)
      expect List.filled_by(stored.size, at => (stored[at] - readings[at]).abs()).max() == rounding
    }
    (:left_behind(obstacle), _) => {
      expect may_stay(plan, after, item)
      expect_true_reason(obstacle, plan, after, item)
      expect_kept(factory, after, item)
    }
    else => panic("the report shouldn't say that {Entry { item: item.name, outcome }}")
  }
}

fn warnings_for(
  factory: Firmware,
  after: Firmware,
  item: Definition,
  outcome: Outcome,
) -> List<Warning> {
  var warnings = List<Warning>()
  if outcome is :added | :left_behind(_) and after.points(item) != factory.points(item) {
    warnings.push(Warning { item: item.name, reason: :other_points })
  }

  (low, high) = limits(item)
  if after.positions(item).first_where(cell => not low <= after.value(item, cell) <= high)
      is some(at) {
    value = after.value(item, at)
    outside = OutOfRange { at, value, min: item.min, max: item.max }
    warnings.push(Warning {
      item: item.name,
      reason: if value.is_nan() { :not_a_number(at) } else { :outside_limits(outside) },
    })
  }

  warnings
}

test "whatever can follow does, and the report says truly what became of each item" (seed: u64) {
  var rng = random.new(seed)
  is_realistic = rng.below(4) > 0
  source = any_firmware(edit rng, is_realistic, [])
  factory = any_firmware(edit rng, is_realistic, source.description.items)
  planned = with_planned_axes(source, factory)
  tuned = open(source)
  var tune = open(factory)
  report = tune.transfer_from(tuned.working) catch problem {
    table = factory.named(problem.item) else panic("a refusal names an item")
    expect may_stay(plan_for(source, planned, table), planned, table)
    expect blames_table(problem, factory, planned) and tune.working.bytes == factory.bytes
    return
  }

  after = expect_readable(tune, factory)
  items = after.description.items
  var warnings = List<Warning>()
  for index, item in items {
    expect report.entries[index].item == item.name
    expect_true_outcome(report.entries[index].outcome, source, factory, after, item)
    warnings += warnings_for(factory, after, item, report.entries[index].outcome)
  }

  expect report.warnings == warnings

  removed = source.description.items.filter(item => after.named(item.name) is none)
  expect report.entries[items.size..]
    == removed.map(item => Entry { item: item.name, outcome: :left_behind(:removed) })

  // The entries are compared as text, since they may hold a NaN.
  lines = report.entries.map(entry => "{entry}")
  expect report.left_behind().map(entry => "{entry}")
    == lines.filter(line => line.contains("could not follow"))
}
