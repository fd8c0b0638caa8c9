import calibration { Definition, MapAxes }
import ./controllers { steering }
import ./helpers { open, patched, redefined, refusal, tune_of }

test "an edit changes just its own bytes, and not the reference" {
  var tune = open(steering()), expected = steering().bytes
  tune.set("max_torque", 10.004)
  tune.set("assist", -7.0, at: [1, 1])
  tune.set_values("damping", [0.0, 0.3, 10.0])
  expected[1..3].copy_from([0xe8, 0x03])
  expected[16] = 0xf9
  expected[8..11].copy_from([0, 3, 100])
  expect tune.working.bytes == expected and tune.reference.bytes == steering().bytes
}

test "a whole map is given row by row, and stored in its own order" {
  var tune = open(steering())
  tune.set_values("assist", [1.0, 2.0, 3.0, 4.0, 5.0, 6.0])
  expect tune.working.bytes[12..18] == [1, 3, 5, 2, 4, 6]
}

test "an edit that is out of range changes no bytes" {
  var tune = open(steering())
  expect refusal(edit tune, t => t.set("max_torque", 12.001))
    == "max_torque: 12.001 is outside 0 to 12"
  expect refusal(edit tune, t => t.set("max_torque", F64.nan()))
    == "max_torque: NaN is outside 0 to 12"
  expect refusal(edit tune, t => t.set("speed", 201.0, [2]))
    == "speed: 201 at [2] is outside 0 to 200"
  expect refusal(edit tune, t => t.set_values("assist", [1.0, 2.0, 3.0, 4.0, 5.0, 101.0]))
    == "assist: 101 at [2, 1] is outside -100 to 100"

  var loose = open(redefined(steering(), "damping", item => item.max = 99.0))
  expect refusal(edit loose, t => t.set("damping", 26.0, [0]))
    == "damping: 26 at [0] doesn't fit its storage"
}

test "an edit of the wrong shape changes no bytes" {
  var tune = open(steering())
  expect refusal(edit tune, t => t.set("boost", 1.0)) == "no item is named boost"
  expect refusal(edit tune, t => t.set("assist", 1.0))
    == "that position isn't in assist, whose shape is [3, 2]"
  expect refusal(edit tune, t => t.set_values("speed", [1.0, 2.0])) == "speed needs 3 values"
  expect refusal(edit tune, t => t.set_values("max_torque", [])) == "max_torque needs 1 value"
}

test "a shared axis takes all of its tables with it" {
  var tune = open(steering())
  tune.set_values("speed", [20.0, 80.0, 200.0])
  expect tune.working.values("speed") == [20.0, 80.0, 200.0]
  expect tune.working.values("damping") == [2.0, 5.0, 7.0]
  expect tune.working.values("assist") == [-50.0, 50.0, -30.0, 30.0, -20.0, 20.0]
  expect tune.reference.bytes == steering().bytes
}

test "one point moves its own tables, which are read where the point was stored" {
  var tune = open(steering())
  tune.set("torque", 2.2, at: [1])
  expect tune.working.values("torque") == [-4.0, 2.0]
  expect tune.working.values("assist") == [-60.0, 30.0, -40.0, 20.0, -20.0, 10.0]
  expect tune.working.values("damping") == [1.0, 3.0, 7.0]
}

test "a map that has one axis for both directions is resampled in both" {
  axes = MapAxes { rows: "torque", columns: "torque", order: :rows_first }
  var tune = open(redefined(steering(), "assist", item => item.shape = :map(axes)))
  tune.set_values("assist", [0.0, 20.0, 40.0, 100.0])
  tune.set("torque", 0.0, at: [0])
  expect tune.working.values("assist") == [40.0, 60.0, 70.0, 100.0]
}

test "an axis has to increase, even after it is rounded" {
  var tune = open(steering())
  message = "the axis speed isn't strictly increasing at point 2"
  expect refusal(edit tune, t => t.set("speed", each(120.0, 119.6, 150.0), [1])) == message
  expect refusal(edit tune, t => t.set_values("speed", [0.0, 9.8, each(10.2, 9.8, 5.0)])) == message
}

test "if the last table can't follow its axis, nothing changes until it is mended" {
  var tune = open(patched(steering(), 0x1011, [127]))
  expect refusal(edit tune, t => t.set("speed", 20.0, [1]))
    == "assist: 127 at [2, 1] is outside -100 to 100"

  tune.set("assist", 20.0, at: [2, 1])
  tune.set("speed", 20.0, at: [1])
  expect tune.working.values("damping") == [1.0, 2.0, 7.0]
}

test "giving an axis the points that it has leaves its tables alone" {
  var tune = open(patched(steering(), 0x1011, [127]))
  tune.set_values("speed", [0.0, 40.0, 120.0])
  expect tune.working.bytes == tune.reference.bytes
}

test "a resampled value that is halfway between two steps goes to the even one" {
  for tenths in 0..100 {
    var tune = open(steering())
    tune.set_values("damping", [F64(tenths) / 10.0, F64(tenths + 1) / 10.0, 0.0])
    tune.set("speed", 20.0, at: [1])
    expect tune.working.get("damping", [1]) == F64(tenths + tenths % 2) / 10.0
  }
}

test "a float on its limit stays there when its axis moves" {
  var items = copy steering().description.items[..4]
  items[3] = Definition {
    ..items[3],
    storage: :float32,
    factor: 1.8,
    offset: 9.1,
    max: 9.100_000_05,
  }

  var tune = tune_of(items, steering().bytes + [0])
  tune.set_values("damping", [9.100_000_05, 9.100_000_05, 9.100_000_05])
  tune.set("speed", 20.0, at: [1])
  for value in tune.working.values("damping") { expect value.is_near(9.100_000_05, 1e-12) }
}
