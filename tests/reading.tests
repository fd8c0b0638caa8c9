import calibration { Definition, MapAxes, Problem }
import ./controllers { steering }
import ./helpers { open, patched, redefined, tune_of }

test "items read in physical units" {
  image = open(steering()).working
  expect image.get("max_torque") == 8.0 and image.shape("max_torque") == []
  expect image.values("torque") == [-4.0, 4.0] and image.shape("torque") == [2]
  expect image.values("damping") == [1.0, 3.0, 7.0] and image.get("damping", [2]) == 7.0
}

test "a map reads row by row, whichever comes first in memory" {
  by_columns = open(steering()).working
  expect by_columns.shape("assist") == [3, 2]
  expect by_columns.values("assist") == [-60.0, 60.0, -40.0, 40.0, -20.0, 20.0]
  expect by_columns.get("assist", [1, 0]) == -40.0

  axes = MapAxes { rows: "speed", columns: "torque", order: :rows_first }
  by_rows = open(redefined(steering(), "assist", item => item.shape = :map(axes))).working
  expect by_rows.values("assist") == [-60.0, -40.0, -20.0, 60.0, 40.0, 20.0]
  expect by_rows.get("assist", [1, 0]) == -20.0
}

test "a position has to match the item's shape" {
  image = open(steering()).working
  at: List<Int> = each([], [0], [3, 0], [0, 2], [-1, 0], [0, Int.min_value()], [0, 0, 0])
  expect image.get("assist", at) fails Problem { item: "assist", reason: :bad_position([3, 2]) }
  expect image.get("max_torque", [0]) fails Problem { reason: :bad_position([]), .. }
  expect image.get("speed", [3]) fails Problem { reason: :bad_position([3]), .. }
  expect image.values("boost") fails Problem { item: "boost", reason: :unknown_item }
}

test "an image has to hold every item" {
  expect tune_of(steering().description.items, steering().bytes[..18]) succeeds
  expect tune_of(steering().description.items, steering().bytes[..17]) fails Problem {
    item: "assist",
    reason: :past_end_of_image,
  }
}

test "an image whose axis doesn't increase is refused" {
  expect open(patched(steering(), 0x1005, [each(40, 39)])) fails Problem {
    item: "speed",
    reason: :not_increasing(2),
  }
}

test "it is the physical points that have to increase, and not the stored numbers" {
  var firmware = redefined(steering(), "speed", item => item.factor = -1.0)
  expect open(firmware) fails Problem { reason: :not_increasing(1), .. }

  firmware.bytes[3..6].reverse()
  expect open(firmware).working.values("speed") == [-120.0, -40.0, 0.0]
}

test "an axis of floats has to be finite, even if it has one point" {
  axis = Definition {
    name: "x",
    address: 0x1000,
    shape: :axis(1),
    storage: :float32,
    min: 0.0,
    max: 1.0,
  }

  bits: u32 = each(0xffff_ffff, 0x7f80_0000, 0xff80_0000)
  expect tune_of([axis], bits.le_bytes()) fails Problem { reason: :not_increasing(0), .. }
}

test "a value outside its limits can still be read" {
  expect open(patched(steering(), 0x1008, [255])).working.get("damping", [0]) == 25.5
}

test "a tool can list the items" {
  expect open(steering()).working.layout.definitions() == steering().description.items
}
