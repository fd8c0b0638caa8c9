// Draws tunes that land exactly on a limit of the new firmware, which random firmware seldom does.

import calibration { Definition, Shape, Storage, Tune }
import random
import ./helpers { tune_of }
import ./plain { pick }

fn axis(points: u32) -> Definition {
  Definition {
    name: "x",
    address: 0x1000,
    shape: :axis(points),
    storage: :uint16,
    factor: 0.1,
    min: 0.0,
    max: 999.0,
  }
}

fn item(take shape: Shape, storage: Storage, factor: F64, limits: (F64, F64)) -> Definition {
  Definition { name: "y", address: 0x1004, shape, storage, factor, min: limits.0, max: limits.1 }
}

// The axis has these points, in tenths, and the other item is all zeros.
fn tune_on(points: [Int], other: Definition) -> Tune {
  var bytes = List<u8>()
  for point in points { bytes.put_le16(u16(point)) }
  bytes.grow_to(12, 0)
  tune_of([axis(u32(points.size)), other], bytes)
}

fn follows(source: Tune, edit target: Tune) -> Bool {
  target.transfer_from(source.working).left_behind().all(entry => entry.item != "y")
}

fn thousandths(count: Int) -> F64 { F64.from_decimal(count, -3) }

// Returns limits that a value is on, or is `gap` past. Both are in thousandths.
fn limits_near(value: Int, is_max: Bool, gap: Int) -> (F64, F64) {
  if is_max { (-9.0, thousandths(value - gap)) } else { (thousandths(value + gap), 9.0) }
}

test "a curve follows if it's resampled onto its new limit, and not if it's past it" (seed: u64) {
  var rng = random.new(seed)
  for _ in 0..20 {
    // A straight line, whose value at `point` is `limit`.
    (point, before, after) = (rng.between(9, 1_000), rng.between(1, 9), rng.between(1, 9))
    limit = rng.between(0, 99) * rng.below(2)
    slope = rng.between(-99, 99) * 10.pow(rng.below(7))
    var source =
      tune_on([point - before, point + after], item(:curve("x"), :int32, 0.001, (-3e6, 3e6)))
    source.set_values("y", [limit - slope * before, limit + slope * after].map(thousandths))

    (storage, is_max, gap) = (pick(edit rng, Storage.all), rng.below(2) == 0, rng.below(2))
    var target =
      tune_on([point], item(:curve("x"), storage, 0.001, limits_near(limit, is_max, gap)))
    expect follows(source, edit target) == (gap == 0)
    if gap == 0 {
      expect target.working.get("y", [0]).is_near(thousandths(limit), 1e-6)
    }
  }
}

test "a value follows if it was tuned to its new limit, and not if it's past it" (seed: u64) {
  var rng = random.new(seed)
  for _ in 0..20 {
    // Whole numbers get a factor that has a step for every limit.
    storages = [Storage.float32, :float32, :int16, :int32]
    (before, after) = (pick(edit rng, storages), pick(edit rng, storages))
    factors = [before, after].map(storage => {
      pick(edit rng, if storage is :float32 { [1.0, -0.3] } else { [0.001, -0.0005] })
    })

    // As a curve, it's converted if the axis keeps its points, and resampled if it loses one.
    (shape, points): (Shape, List<Int>) =
      pick(edit rng, [(:constant, [1, 3]), (:curve("x"), [1, 3]), (:curve("x"), [2])])

    (limit, is_max, gap) = (rng.between(-8_000, 8_000), rng.below(2) == 0, rng.below(2))
    var source = tune_on([1, 3], item(shape, before, factors[0], (-9.0, 9.0)))
    source.set_values("y", source.working.values("y").map(_ => thousandths(limit)))

    var target = tune_on(points, item(shape, after, factors[1], limits_near(limit, is_max, gap)))
    expect follows(source, edit target) == (gap == 0)
    if gap == 0 {
      expect target.working.values("y").all(value => value.is_near(thousandths(limit), 2e-6))
    }
  }
}
