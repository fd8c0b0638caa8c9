// What README.md warns a user of. These answers may surprise, but they are meant to stay.

import calibration { Definition, Entry, OutOfRange }
import ./controllers { bench, bench_with_new_speeds }
import ./helpers { define, open, plan_lines, tune_of }

test "many small moves of an axis differ from one large one" {
  var tune = open(bench())
  for speed in 41..=60 { tune.set("speed", F64(speed), [1]) }
  expect tune.working.values("damping") == [10.0, 20.0, 30.0, 40.0]
  expect tune.changed() == ["speed"]

  tune.revert_all()
  tune.set("speed", 60.0, [1])
  expect tune.working.values("damping") == [10.0, 25.0, 30.0, 40.0]
}

test "a table that is reverted before its axis has to be reverted again" {
  var tune = bench_with_new_speeds()
  tune.revert("damping")
  tune.revert("speed")
  expect tune.working.values("damping") == [10.0, 20.0, 30.0, 38.0]
  expect tune.changed() == ["damping"]

  tune.revert("damping")
  expect tune.changed() == []
}

test "a plan only tells a car on the old firmware by a byte that is in no item" {
  max_torque = define("max_torque", 0, :constant, :uint8, 12.0)
  assist = define("assist", 1, :constant, :uint8, 100.0)
  swapped = [Definition { ..assist, address: 0 }, Definition { ..max_torque, address: 1 }]

  var without_id = tune_of(swapped, [50, 5], 0)
  _ = without_id.transfer_from(tune_of([max_torque, assist], [9, 80], 0).working)
  expect plan_lines(without_id.working, [9, 80], 8) == ["assist: 50 at 0", "max_torque: 09 at 1"]

  var with_id = tune_of(swapped, [50, 5, 2], 0)
  _ = with_id.transfer_from(tune_of([max_torque, assist], [9, 80, 1], 0).working)
  expect with_id.working.plan_for([9, 80, 1], 8) fails :other_firmware(2)
}

test "no plan sends back a default that reads a hair past its limit" {
  duty = Definition { ..define("duty", 0, :constant, :uint8, 100.0), factor: 0.392_156_9 }
  var tune = tune_of([duty], [255], 0)
  expect tune.working.get("duty") == 100.000_009_5
  expect tune.working.plan_for([127], 8) fails :outside_limits("duty", OutOfRange { at: [], .. })

  tune.set("duty", 100.0)
  expect plan_lines(tune.working, [127], 8) == ["duty: fe at 0"]
}

test "a table can lose its peak to an axis with fewer points, and is only reported as resampled" {
  curve = define("c", 3, :curve("x"), :uint8, 100.0)
  source = tune_of([define("x", 0, :axis(3), :uint8, 100.0), curve], [0, 50, 100, 10, 90, 10], 0)
  items = [define("x", 0, :axis(2), :uint8, 100.0), Definition { ..curve, address: 2 }]
  var tune = tune_of(items, [0, 100, 0, 0], 0)
  report = tune.transfer_from(source.working)
  expect tune.working.values("c") == [10.0, 10.0]

  axis_entry = Entry { item: "x", outcome: :left_behind(:different_shape) }
  expect report.entries == [axis_entry, Entry { item: "c", outcome: :resampled }]
  expect report.left_behind() == [axis_entry] and report.warnings == []
}

test "an old default replaces the new one, and a new item keeps its edit" {
  current = define("current", 0, :constant, :uint8, 100.0)
  var tune = tune_of([current, define("boost", 1, :constant, :uint8, 100.0)], [45, 3], 0)
  tune.set("current", 50.0)
  tune.set("boost", 7.0)
  report = tune.transfer_from(tune_of([current], [60], 0).working)
  expect tune.working.bytes == [60, 7] and tune.reference.bytes == [45, 3]
  expect report.entries
    == [Entry { item: "current", outcome: :copied }, Entry { item: "boost", outcome: :added }]
  expect report.warnings == []
}
