// Makes random edits and transfers on simple firmware, and judges the bytes by the plain reading.
//
// The model in model.tests and model_transfer.tests follows the package's rules for ties and
// limits, and lets a call be refused if those rules blame a table. So a mistake in a rule could be
// in both. These tests use none of those rules, and ask for what a team would notice: each table
// still gives what the controller looked up before, to half a step, and on firmware with only good
// values, no table ever stops an edit or a transfer. They also try values that are well outside the
// limits.

import calibration { Definition, Tune }
import random { Rng }
import ./helpers { open }
import ./plain { Firmware, half_step, random_firmware }

fn is_increasing(points: [F64]) -> Bool {
  every i in 1..points.size { points[i - 1] < points[i] }
}

// Returns a multiple of 1/8 that is now and then a little outside the item's limits.
fn random_value(edit rng: Rng, item: Definition) -> F64 {
  item.min + ((item.max - item.min) * (rng.float() * 1.06 - 0.03) * 8.0).round() / 8.0
}

fn rounded(item: Definition, value: F64) -> F64 {
  if item.storage is :float32 { return value }
  ((value - item.offset) / item.factor).round_half_even() * item.factor + item.offset
}

// Expects each cell to have what the controller would have looked up there before.
fn expect_follows(before: Firmware, earlier: Definition, after: Firmware, item: Definition) {
  names = (before.axes(earlier).map(axis => axis.name), after.axes(item).map(axis => axis.name))
  expect names.0 == names.1 or names.0 == names.1.reversed()
  for at in after.positions(item) {
    inputs = after.inputs(item, at)
    expected = if item.shape is :axis(_) {
      before.value(earlier, at)
    } else {
      before.look_up(earlier, if names.0 == names.1 { inputs } else { inputs.reversed() })
    }

    expect (after.value(item, at) - expected).abs() <= half_step(item)
  }
}

fn expect_sound(tune: Tune, firmware: Firmware) {
  for item in firmware.description.items {
    values = firmware.values(item)
    expect tune.working.values(item.name) == values
    expect values.all(value => item.min <= value <= item.max)
    expect item.shape is not :axis(_) or is_increasing(values)
  }
}

// Expects no byte to have changed outside these items.
fn expect_only(before: Firmware, after: Firmware, items: [Definition]) {
  offsets = items.flat_map(item => after.positions(item).flat_map(at => after.offsets(item, at)))
  expect after.bytes.size == before.bytes.size
  for offset, byte in after.bytes { expect byte == before.bytes[offset] or offsets.has(offset) }
}

fn edit_at_random(edit rng: Rng, edit tune: Tune, before: Firmware) -> Firmware {
  item = before.description.items[rng.below(before.description.items.size)]
  var wanted = before.values(item), is_accepted = true
  if rng.below(2) == 0 {
    index = rng.below(wanted.size)
    wanted[index] = random_value(edit rng, item)
    tune.set(item.name, wanted[index], before.positions(item)[index]) catch _ {
      is_accepted = false
    }
  } else {
    for edit value in wanted { value = random_value(edit rng, item) }
    if rng.below(4) > 0 { wanted.sort() }
    tune.set_values(item.name, wanted) catch _ { is_accepted = false }
  }

  stored = wanted.map(value => rounded(item, value))
  is_in_range = wanted.all(value => item.min <= value <= item.max)
  expect is_accepted == (is_in_range and (item.shape is not :axis(_) or is_increasing(stored)))

  after = Firmware { description: before.description, bytes: tune.working.bytes }
  if is_accepted {
    tables = after.description.items.filter(each => after.axes(each).has(item))
    expect after.values(item) == stored
    for user in tables { expect_follows(before, user, after, user) }
    expect_only(before, after, tables + [item])
  } else {
    expect after.bytes == before.bytes
  }

  after
}

test "an edit is refused or stored just as the plain reading says" (seed: u64) {
  var rng = random.new(seed)
  factory = random_firmware(edit rng, [])
  var tune = open(factory), firmware = factory
  for _ in 0..12 {
    firmware = edit_at_random(edit rng, edit tune, firmware)
    expect_sound(tune, firmware)
    expect tune.reference.bytes == factory.bytes
  }
}

// Returns an item's definition and those of its axes, without what only says where bytes lie.
fn meaning(firmware: Firmware, item: Definition) -> List<Definition> {
  var definitions = firmware.axes(item) + [item]
  for edit definition in definitions {
    definition.address = 0
    if edit definition.shape is :map(axes) { axes.order = :rows_first }
  }

  definitions
}

test "after a transfer, each item has the values that the report says" (seed: u64) {
  var rng = random.new(seed)
  source = random_firmware(edit rng, [])
  factory = random_firmware(edit rng, source.description.items)
  var tune = open(factory)
  report = tune.transfer_from(open(source).working)
  after = Firmware { description: factory.description, bytes: tune.working.bytes }
  expect_sound(tune, after)
  expect_only(factory, after, after.description.items)

  names = Set.of((source.description.items + after.description.items).map(item => item.name))
  expect report.entries.map(entry => entry.item).sorted() == names.keys().sorted()
  for entry in report.entries {
    match (source.named(entry.item), after.named(entry.item)) {
      (_, none) => expect entry.outcome is :left_behind(:removed)
      (none, some(item)) => {
        expect entry.outcome is :added
        expect_follows(factory, item, after, item)
      }
      (some(earlier), some(item)) => {
        expect meaning(source, earlier) != meaning(after, item) or entry.outcome is :copied
        if entry.outcome is :left_behind(_) {
          expect_follows(factory, item, after, item)
        } else {
          expect entry.outcome is not :added and item.unit == earlier.unit
          expect_follows(source, earlier, after, item)
        }

        if entry.outcome is :copied {
          expect after.positions(item).all(at => after.bits(item, at) == source.bits(earlier, at))
        }
      }
    }
  }
}
