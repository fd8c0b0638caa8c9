// The cases that came with the request for a transfer's warnings, and the edges of each.

import calibration { Address, Definition, Entry, Report, Shape, Warning }
import ./steering { open }

fn byte(name: Str, address: Address, take shape: Shape, max: F64) -> Definition {
  Definition { name, address, shape, storage: :uint8, min: 0.0, max }
}

fn speed() -> Definition { byte("speed", 0x1000, :axis(4), 200.0) }

fn friction() -> Definition { byte("friction", 0x1004, :curve("speed"), 100.0) }

fn lines(report: Report) -> List<Text> { report.warnings.map(warning => "{warning}") }

test "a table with no tuned values is warned of if it's put on other points" {
  is_new = each(true, false)
  var old_items: List<Definition> = [speed()]
  if not is_new { old_items.push(Definition { ..friction(), unit: "Nm" }) }
  source = open(old_items, [0, 40, 80, 120, 1, 2, 3, 4])
  var tune = open([speed(), friction()], [0, 60, 120, 200, 40, 30, 20, 0])
  report = tune.transfer_from(source.working)
  expect tune.working.bytes == [0, 40, 80, 120, 40, 33, 27, 20]
  expect report.entries == [
    Entry { item: "speed", outcome: :copied },
    Entry {
      item: "friction",
      outcome: if is_new { :added } else { :left_behind(:different_unit) },
    },
  ]

  expect report.left_behind().size == if is_new { 0 } else { 1 }
  expect report.warnings == [Warning { item: "friction", reason: :other_points }]
  expect lines(report) == ["friction was resampled onto other points"]
}

test "a new table that keeps its points has no warning" {
  var tune = open([speed(), friction()], [0, 40, 80, 120, 40, 30, 20, 0])
  expect tune.transfer_from(open([speed()], [0, 40, 80, 120]).working).warnings == []
  expect tune.working.values("friction") == [40.0, 30.0, 20.0, 0.0]
}

test "a new table is warned of if its points change, even if its values don't" {
  var tune = open([speed(), friction()], [0, 40, 80, 120, 10, 20, 30, 40])
  report = tune.transfer_from(open([speed()], [0, 40, 80, 200]).working)
  expect tune.working.values("friction") == [10.0, 20.0, 30.0, 40.0]
  expect report.warnings == [Warning { item: "friction", reason: :other_points }]
}

test "a new map is warned of once, whichever of its axes move" {
  (speed_point, torque_point) = each((41.0, 4.0), (40.0, 5.0), (41.0, 5.0))
  var source = steering.tune()
  source.set("speed", speed_point, [1])
  source.set("torque", torque_point, [1])
  var tune = open(steering.redefined("assist", item => item.name = "boost"), steering.firmware())
  expect tune.transfer_from(source.working).warnings
    == [Warning { item: "boost", reason: :other_points }]
}
