// Checks and times each call on far more than a steering controller has: 10,000 constants, and
// 1,000 maps of 32 by 32 that all share their axes, in an image of 2 MB.

import calibration {
  Address, ByteOrder, Definition, Description, Layout, MapAxes, Order, Shape, Tune,
}

const points = 32
const maps = 1_000
const constants = 10_000

data WrongAnswer { what: Text }

fn check(is_right: Bool, what: Str) {
  if not is_right { fail WrongAnswer { what } }
}

// The axes count up in tens, and everything else is 0.
fn build(byte_order: ByteOrder, order: Order, factor: F64) -> (Description, List<u8>) {
  var items = List<Definition>(), bytes = List<u8>()
  for name in ["speed", "torque"] {
    items.push(define(name, bytes.size, :axis(points), 1.0))
    for point in 0..points {
      word = u16(10 * point)
      if byte_order is :big { bytes.put_be16(word) } else { bytes.put_le16(word) }
    }
  }

  for index in 0..constants {
    items.push(define("constant {index}", bytes.size, :constant, factor))
    bytes.grow_by(2, 0)
  }

  for index in 0..maps {
    shape: Shape = :map(MapAxes { rows: "speed", columns: "torque", order })
    items.push(define("map {index}", bytes.size, shape, factor))
    bytes.grow_by(2 * points * points, 0)
  }

  (Description { base_address: 0, byte_order, items }, bytes)
}

fn define(name: Str, at: Int, take shape: Shape, factor: F64) -> Definition {
  Definition {
    name,
    address: Address(u32(at)),
    shape,
    storage: :int16,
    factor,
    min: 0.0,
    max: 999.0,
  }
}

fn open(byte_order: ByteOrder, order: Order, factor: F64) -> Tune {
  (description, bytes) = build(byte_order, order, factor)
  Tune(Layout(description), bytes)
}

fn timed<T: Owned, E>(what: Str, work: fn() -> T fails E) -> T fails E {
  start = Clock.monotonic()
  answer = work()
  Console.print("{what}: {Clock.monotonic() - start}")
  answer
}

// A map whose value is its speed plus its torque, when the speeds are this far apart.
fn slope(step: Int) -> List<F64> {
  List.filled_by(points * points, index => F64(step * (index / points) + 10 * (index % points)))
}

fn main() {
  var tune = timed("build and open", () => open(:little, :rows_first, 0.1))
  values = slope(10)
  timed("fill every map", () => {
    for index in 0..maps { tune.set_values("map {index}", values) }
  })

  timed("a million edits of a cell", () => {
    for count in 0..1_000_000 {
      at = [count % points, (count / points) % points]
      tune.set("map 7", F64(10 * (at[0] + at[1])), at)
    }
  })

  timed(
    "move the shared axis",
    () => tune.set_values("speed", List.filled_by(points, at => F64(7 * at))),
  )
  check(timed("compare", () => tune.changed()).size == maps + 1, "the changes")

  for (what, byte_order, order, factor) in [
    ("transfer as it is", ByteOrder.little, Order.rows_first, 0.1),
    ("transfer to other orders", :big, :columns_first, 0.1),
    ("transfer to another scale", :big, :columns_first, 0.5),
  ] {
    var next = open(byte_order, order, factor)
    report = timed(what, () => next.transfer_from(tune.working))
    check(report.left_behind().is_empty() and report.warnings.is_empty(), what)
    for index in 0..maps { check(next.working.values("map {index}") == slope(7), what) }
  }

  check_warnings(tune)
  check_locks(edit tune)
}

// The old constants are erased, and every map is new and is put on the tuned speeds.
fn check_warnings(tuned: Tune) {
  var description = build(:little, :rows_first, 0.1).0, bytes = copy tuned.working.bytes
  description.items.truncate(2 + constants)
  for edit byte in bytes[4 * points..] { byte = 0xff }
  source = Tune(Layout(description), bytes)

  var next = open(:little, :rows_first, 0.1)
  report =
    timed("transfer with a warning for all but the axes", () => next.transfer_from(source.working))
  check(report.warnings.count(each => each.reason is :outside_limits(_)) == constants, "the erased")
  check(report.warnings.count(each => each.reason is :other_points) == maps, "the new maps")
}

// The speeds have moved, so the one map that's locked holds them back, and the rest are resampled.
fn check_locks(edit tune: Tune) {
  last = "map {maps - 1}"
  timed("lock every constant", () => {
    for index in 0..constants { tune.lock("constant {index}") }
  })

  tune.lock(last)
  check(timed("list the locks", () => tune.locked()).size == constants + 1, "the locks")
  timed("a million edits beside locks", () => {
    for count in 0..1_000_000 { tune.set("map 7", 1.0, [count % points, 0]) }
  })

  timed("revert all but the locked", () => tune.revert_all())
  check(tune.changed() == ["speed", last], "what stays")
  check(tune.working.values(last) == slope(7), "the locked map")

  for name in tune.locked() { tune.unlock(name) }
  timed("revert all", () => tune.revert_all())
  check(tune.changed().is_empty(), "the last revert")
}
