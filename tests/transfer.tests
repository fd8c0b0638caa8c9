import calibration { Definition, Description, Entry, Layout, MapAxes, Problem, Tune }
import ./controllers { steering }
import ./helpers { firmware_of, open, patched, redefined, tune_of }
import ./plain { Firmware }

// The speeds are 0, 81 and 120.
fn tuned() -> Tune {
  var tune = open(steering())
  tune.set("max_torque", 9.27)
  tune.set("speed", 81.0, at: [1])
  tune.set_values("damping", [0.0, 8.1, 2.0])
  tune.set_values("assist", [0.0, 81.0, -81.0, 0.0, 5.0, 6.0])
  tune
}

// Transfers the tune into other firmware. Returns the result, and the report's lines for the items
// that weren't copied.
fn transferred(firmware: Firmware) -> (Tune, List<Text>) {
  var tune = open(firmware)
  report = tune.transfer_from(tuned().working)
  (tune, report.entries.filter(entry => entry.outcome is not :copied).map(entry => "{entry}"))
}

test "stored values survive new addresses, another byte order and another order of rows" {
  axes = MapAxes { rows: "speed", columns: "torque", order: :rows_first }
  var items = redefined(steering(), "assist", item => item.shape = :map(axes)).description.items
  for index, address in [15, 12, 9, 6, 0] {
    items[index].address = calibration.Address(u32(address))
  }

  layout = Layout(Description { base_address: 0, byte_order: :big, items })
  blank = List.filled_by(18, at => u8(at))

  var tune = Tune(layout, blank)
  report = tune.transfer_from(tuned().working)
  expect report.entries.size == 5 and report.entries.all(entry => entry.outcome is :copied)
  expect tune.working.bytes
    == [0, 81, 0xaf, 0, 5, 6, 0, 81, 20, 0xf8, 8, 11, 0, 81, 120, 3, 0x9f, 17]
  expect tune.reference.bytes == blank
}

test "a copy keeps every bit of a float, even a NaN or a value outside its limits" {
  gain = Definition {
    name: "gain",
    address: 0x1000,
    shape: :constant,
    storage: :float32,
    min: 0.0,
    max: 1.0,
  }

  bits: u32 = each(0x7fa1_2345, 0x8000_0000, 0x4120_0000)
  var tune = Tune(Layout(Description { base_address: 0x1000, byte_order: :big, items: [gain] }), [
    0, 0, 0, 0,
  ])
  expect tune.transfer_from(tune_of([gain], bits.le_bytes()).working).left_behind() == []
  expect tune.working.bytes == bits.be_bytes()
}

test "a new scale keeps the physical value, and the report says how far it was rounded" {
  (finer, exact) = transferred(redefined(steering(), "max_torque", item => item.factor = 0.001))
  expect finer.working.get("max_torque") == 9.27 and exact == ["max_torque was converted exactly"]
  (coarser, lines) = transferred(redefined(steering(), "max_torque", item => item.factor = 0.5))
  expect coarser.working.get("max_torque") == 9.5
  expect lines == ["max_torque was converted, and rounded by up to 0.23"]
}

test "a value that is halfway between two steps of its new scale goes to the even one" {
  thousandths = redefined(steering(), "max_torque", item => item.factor = 0.001)
  var source = open(thousandths), tune = open(steering())
  source.set("max_torque", 1.015)
  _ = tune.transfer_from(source.working)
  expect tune.working.get("max_torque") == 1.02
}

test "a table with one value over its new limit stays behind, but still follows its axis" {
  (tune, lines) = transferred(redefined(steering(), "damping", item => item.max = 8.0))
  expect lines == ["damping could not follow, because 8.1 at [1] is outside 0 to 8"]
  expect tune.working.values("damping") == [1.0, 5.0, 7.0]
}

test "a renamed table is listed as new and as removed" {
  (tune, lines) = transferred(redefined(steering(), "damping", item => item.name = "friction"))
  expect lines
    == ["friction is new", "damping could not follow, because the new firmware doesn't have it"]
  expect tune.working.values("friction") == [1.0, 5.0, 7.0]
}

test "nothing is guessed about another unit, shape or axis" {
  (name, field, reason) = each(
    ("max_torque", "unit", "its unit has changed"),
    ("assist", "unit", "its unit has changed"),
    ("damping", "constant", "its shape has changed"),
    ("assist", "curve", "its shape has changed"),
    ("max_torque", "curve", "its shape has changed"),
    ("damping", "curve", "it has other axes now"),
  )

  (_, lines) = transferred(redefined(steering(), name, item => match field {
    "unit" => item.unit = "other"
    "constant" => item.shape = :constant
    else => (item.shape, item.storage) = (:curve("torque"), :uint8)
  }))

  expect lines == ["{name} could not follow, because {reason}"]
}

test "an axis in another unit takes its tables out of the transfer" {
  (tune, lines) = transferred(redefined(steering(), "speed", item => item.unit = "mph"))
  expect lines == [
    "speed could not follow, because its unit has changed",
    "damping could not follow, because it has other axes now",
    "assist could not follow, because it has other axes now",
  ]
  expect tune.changed() == ["max_torque"]
}

test "tables are copied exactly if their axis is redefined but gets the same points" {
  (tune, lines) = transferred(redefined(steering(), "speed", item => item.max = 250.0))
  expect lines == ["speed was converted exactly"] and tune.working.bytes == tuned().working.bytes
}

test "if an axis can't follow, the tuned tables are read at the new firmware's points" {
  (tune, lines) = transferred(redefined(steering(), "speed", item => item.shape = :axis(2)))
  expect lines == [
    "speed could not follow, because its shape has changed",
    "damping was resampled onto new points",
    "assist was resampled onto new points",
  ]
  expect tune.working.values("speed") == [0.0, 40.0]
  expect tune.working.values("damping") == [0.0, 4.0]
  expect tune.working.values("assist") == [0.0, 81.0, -40.0, 41.0]
}

test "a table follows if it is resampled to exactly its new limit" {
  // Halfway from 0.1 to 0.5 works out as 0.30000000000000004.
  var source = open(steering())
  source.set("speed", 80.0, at: [1])
  source.set_values("damping", [0.1, 0.5, 0.5])

  var items = copy steering().description.items[..4]
  items[1].shape = :axis(2)
  items[3] = Definition { ..items[3], storage: each(:uint8, :float32), factor: 0.05, max: 0.3 }
  var tune = tune_of(items, steering().bytes)
  _ = tune.transfer_from(source.working)
  expect tune.working.values("damping") == [0.1, 0.3]
}

test "an axis stays behind if its new scale would round two points together" {
  (tune, lines) = transferred(redefined(steering(), "speed", item => item.factor = 100.0))
  expect lines[0]
    == "speed could not follow, because the axis speed isn't strictly increasing at point 2"
  expect tune.working.values("speed") == [0.0, 4000.0, 12_000.0]
}

test "a map follows when its rows and columns change places" {
  axes = MapAxes { rows: "torque", columns: "speed", order: :columns_first }
  (tune, lines) = transferred(redefined(steering(), "assist", item => item.shape = :map(axes)))
  expect lines == ["assist was converted exactly"]
  expect tune.working.values("assist") == [0.0, -81.0, 5.0, 81.0, 0.0, 6.0]
}

test "if a new table can't follow a tuned axis, nothing is transferred until it is mended" {
  renamed = redefined(steering(), "damping", item => item.name = "friction")
  var tune = open(patched(renamed, 0x1008, [255]))
  expect tune.transfer_from(tuned().working) fails Problem {
    item: "friction",
    reason: :out_of_range(_),
  }

  expect tune.working.bytes == tune.reference.bytes
  tune.set("friction", 1.0, at: [0])
  expect tune.transfer_from(tuned().working).left_behind().map(entry => entry.item) == ["damping"]
}

test "a changed unit and changed axes are among what was left behind" {
  var tune = open(redefined(steering(), "torque", item => item.unit = "lb ft"))
  expect tune.transfer_from(tuned().working).left_behind() == [
    Entry { item: "torque", outcome: :left_behind(:different_unit) },
    Entry { item: "assist", outcome: :left_behind(:different_axes) },
  ]
}

test "a constant and an axis follow into other storage" {
  var items = steering().description.items
  (items[0].storage, items[1].storage) = (:int16, :int8)
  (tune, lines) = transferred(firmware_of(items, steering().bytes))
  expect lines == ["max_torque was converted exactly", "speed was converted exactly"]
  expect tune.working.bytes == tuned().working.bytes
}

test "the report gives a table's largest rounding, which needn't be its last" {
  (_, lines) = transferred(redefined(steering(), "damping", item => item.factor = 0.5))
  expect lines == ["damping was converted, and rounded by up to 0.1"]
}

test "a map counts as resampled if only its columns have moved" {
  (_, lines) = transferred(redefined(steering(), "torque", item => item.factor = 1.5))
  expect lines
    == ["torque was converted, and rounded by up to 0.5", "assist was resampled onto new points"]
}

test "a value outside its limits is copied, even if its table's axis is redefined" {
  source = open(patched(steering(), 0x1008, [255]))
  var tune = open(redefined(steering(), "speed", item => item.max = 250.0))
  expect tune.transfer_from(source.working).left_behind() == []
  expect tune.working.bytes == source.working.bytes
}

test "a limit of -0 is the same as a limit of 0" {
  source = open(patched(steering(), 0x1008, [255]))
  var tune = open(redefined(steering(), "damping", item => item.min = -0.0))
  expect tune.transfer_from(source.working).entries.all(entry => entry.outcome is :copied)
  expect tune.working.bytes == source.working.bytes
}

test "a float table follows if it is resampled to exactly its new limit of 0" {
  // The new firmware only looks up torques from 0. A third of the way from -3 to 6 tenths works
  // out as -5.6e-17.
  var items = copy steering().description.items[..4]
  items[3] = Definition { ..items[3], shape: :curve("torque"), storage: :int8, min: -10.0 }
  var source = tune_of(items, steering().bytes)
  source.set_values("torque", [-1.0, 2.0])
  source.set_values("damping", [-0.3, 0.6])

  items[2].min = 0.0
  items[3] = Definition { ..items[3], storage: :float32, min: 0.0 }
  var tune = tune_of(items, steering().bytes[..6] + [0, 4] + [0; 8])
  expect tune.transfer_from(source.working).left_behind().map(entry => entry.item) == ["torque"]
  expect tune.working.values("damping") == [0.0, 0.6]
}

test "a float that was tuned to its limit follows into whole numbers with the same limit" {
  fixed = Definition { ..steering().description.items[0], factor: 0.001, max: 0.1 }
  var source = tune_of([Definition { ..fixed, storage: :float32, factor: 1.0 }], [0; 5])
  source.set("max_torque", 0.1)

  var tune = tune_of([fixed], [0; 3])
  expect tune.transfer_from(source.working).entries.map(entry => "{entry}")
    == ["max_torque was converted, and rounded by up to 1.49012e-9"]
  expect tune.working.get("max_torque") == 0.1
}

test "the report shows a tiny rounding, and doesn't call it 0" {
  fine = Definition { ..steering().description.items[0], factor: 1e-13, max: 1e-9 }
  var source = tune_of([fine], [0; 3])
  source.set("max_torque", 4e-13)

  var tune = tune_of([Definition { ..fine, factor: 1e-12 }], [0; 3])
  expect "{tune.transfer_from(source.working).entries[0]}"
    == "max_torque was converted, and rounded by up to 4e-13"
}
