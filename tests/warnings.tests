// The cases that came with the request for a transfer's warnings, and the edges of each.

import calibration { Definition, Entry, OutOfRange, Report, Warning }
import ./controllers { bench, steering }
import ./helpers { define, open, patched, redefined, tune_of }

fn speed() -> Definition { define("speed", 0x1000, :axis(4), :uint8, 200.0) }

fn friction() -> Definition { define("friction", 0x1004, :curve("speed"), :uint8, 100.0) }

fn lines(report: Report) -> List<Text> { report.warnings.map(warning => "{warning}") }

test "a table with no tuned values is warned of if it's put on other points" {
  is_new = each(true, false)
  var old_items: List<Definition> = [speed()]
  if not is_new { old_items.push(Definition { ..friction(), unit: "Nm" }) }
  source = tune_of(old_items, [0, 40, 80, 120, 1, 2, 3, 4])
  var tune = tune_of([speed(), friction()], [0, 60, 120, 200, 40, 30, 20, 0])
  report = tune.transfer_from(source.working)
  expect tune.working.bytes == [0, 40, 80, 120, 40, 33, 27, 20]
  expect report.entries == [
    Entry { item: "speed", outcome: :copied },
    Entry {
      item: "friction",
      outcome: if is_new { :added } else { :left_behind(:different_unit) },
    },
  ]

  expect report.left_behind().size == if is_new { 0 } else { 1 }
  expect report.warnings == [Warning { item: "friction", reason: :other_points }]
  expect lines(report) == ["friction was resampled onto other points"]
}

test "a new table that keeps its points has no warning" {
  var tune = tune_of([speed(), friction()], [0, 40, 80, 120, 40, 30, 20, 0])
  expect tune.transfer_from(tune_of([speed()], [0, 40, 80, 120]).working).warnings == []
  expect tune.working.values("friction") == [40.0, 30.0, 20.0, 0.0]
}

test "a new table is warned of if its points change, even if its values don't" {
  var tune = tune_of([speed(), friction()], [0, 40, 80, 120, 10, 20, 30, 40])
  report = tune.transfer_from(tune_of([speed()], [0, 40, 80, 200]).working)
  expect tune.working.values("friction") == [10.0, 20.0, 30.0, 40.0]
  expect report.warnings == [Warning { item: "friction", reason: :other_points }]
}

test "a new map is warned of once, whichever of its axes move" {
  (speed_point, torque_point) = each((41.0, 4.0), (40.0, 5.0), (41.0, 5.0))
  var source = open(steering())
  source.set("speed", speed_point, [1])
  source.set("torque", torque_point, [1])
  var tune = open(redefined(steering(), "assist", item => item.name = "boost"))
  expect tune.transfer_from(source.working).warnings
    == [Warning { item: "boost", reason: :other_points }]
}

fn gain(max: F64) -> Definition { define("gain", 0x1000, :constant, :float32, max) }

fn max_torque() -> Definition { define("max_torque", 0x1004, :constant, :uint8, 12.0) }

fn float(value: F64) -> List<u8> { copy F32(value).bits().le_bytes()[..] }

// Returns the report of a transfer into firmware that is just like its source.
fn transferred_alike(items: [Definition], bytes: [u8]) -> Report {
  var tune = tune_of(items, bytes)
  tune.transfer_from(tune_of(items, bytes).working)
}

test "erased flash is still copied, but with a warning for each item" {
  var tune = tune_of([gain(5.0), max_torque()], float(1.0) + [9])
  report = tune.transfer_from(tune_of([gain(5.0), max_torque()], [0xff; 5]).working)
  expect tune.working.bytes == [0xff; 5]
  expect report.entries.map(entry => entry.outcome) == [:copied, :copied]
  expect report.left_behind() == []

  outside = OutOfRange { at: [], value: 255.0, min: 0.0, max: 12.0 }
  expect report.warnings == [
    Warning { item: "gain", reason: :not_a_number([]) },
    Warning { item: "max_torque", reason: :outside_limits(outside) },
  ]

  expect lines(report) == ["gain isn't a number", "max_torque: 255 is outside 0 to 12"]
}

test "a value on its limit has no warning, even if it replaces erased flash" {
  var tune = tune_of([gain(5.0), max_torque()], float(1.0) + [each(9, 0xff)])
  expect tune.transfer_from(tune_of([gain(5.0), max_torque()], float(2.0) + [12]).working).warnings
    == []
}

test "a map's warning gives its first bad cell row by row, and not the first in memory" {
  var tune = open(bench())
  report = tune.transfer_from(open(patched(bench(), 0x1013, [200, 5, 5, 101])).working)
  expect report.entries.size == 5 and report.entries.all(entry => entry.outcome is :copied)

  outside = OutOfRange { at: [0, 1], value: 101.0, min: 0.0, max: 100.0 }
  expect report.warnings == [Warning { item: "assist", reason: :outside_limits(outside) }]
  expect lines(report) == ["assist: 101 at [0, 1] is outside 0 to 100"]
}

test "the first bad cell decides the reason, and an infinity is outside the limits" {
  (first, second, line) = each(
    (F64.nan(), 101.0, "friction at [1] isn't a number"),
    (-1.0, F64.nan(), "friction: -1 at [1] is outside 0 to 100"),
    (F64.infinity(), 0.0, "friction: {F64.infinity()} at [1] is outside 0 to 100"),
  )

  bytes = concat([[0, 40, 80, 120], float(1.0), float(first), float(second), float(1.0)])
  report = transferred_alike([speed(), Definition { ..friction(), storage: :float32 }], bytes)
  expect lines(report) == [line]
}

test "a warning goes by the limits that an edit has" {
  expect transferred_alike([gain(0.1)], float(0.1)).warnings == []

  past = Definition { ..max_torque(), factor: 8.3 / 255.0, offset: -5.0, min: -5.0, max: 3.3 }
  expect lines(transferred_alike([past], [0, 0, 0, 0, 255]))
    == ["max_torque: 3.3000000000000007 is outside -5 to 3.3"]
}

test "an axis and the new firmware's own values are warned of too, all in order of address" {
  items = [
    speed(),
    friction(),
    define("left", 0x1008, :constant, :uint8, 12.0),
    define("new", 0x1009, :constant, :uint8, 12.0),
  ]

  source = tune_of([speed(), define("left", 0x1004, :constant, :uint8, 50.0)], [0, 40, 80, 255, 30])
  var tune = tune_of(items, [0, 60, 120, 200, 40, 30, 20, 0, 13, 14])
  expect lines(tune.transfer_from(source.working)) == [
    "speed: 255 at [3] is outside 0 to 200",
    "friction was resampled onto other points",
    "left: 13 is outside 0 to 12",
    "new: 14 is outside 0 to 12",
  ]
}
