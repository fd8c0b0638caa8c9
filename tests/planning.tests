// The cases that came with the request for plans, and the edges of each refusal.

import calibration { Definition, OutOfRange, Refusal, Tune }
import ./controllers { bench, bench_with_new_speeds }
import ./helpers { define, open, patched, plan_lines, tune_of }

fn edit_assist(edit tune: Tune) {
  tune.set("assist", 8.0, [3, 0])
  tune.set("assist", 7.0, [0, 1])
  tune.set("assist", 9.0, [2, 1])
}

test "with no edit the plan is empty, even if no value would fit in a write" {
  expect open(bench()).working.plan_for(bench().bytes, each(1, 2)) == []
}

test "a value is written whole or not at all" {
  var tune = open(bench())
  tune.set("gain", 2.54)
  expect plan_lines(tune.working, bench().bytes, 2) == ["gain: fe00 at 1000"]
  expect tune.working.plan_for(bench().bytes, 1) fails :value_too_wide("gain")
}

test "a map's writes follow its order in memory" {
  var tune = open(bench())
  edit_assist(edit tune)
  expect plan_lines(tune.working, bench().bytes, 4) == ["assist: 08070509 at 1015"]
  expect plan_lines(tune.working, bench().bytes, 3) == ["assist: 0807 at 1015, 09 at 1018"]
}

test "an axis that moves up is written from the top" {
  image = bench_with_new_speeds().working
  expect plan_lines(image, bench().bytes, 2)
    == ["speed damping: a000 at 100a, 8200 at 1008, 6400 at 1006, 2328 at 100f"]
  expect plan_lines(image, bench().bytes, 5)
    == ["speed damping: a000 at 100a, 64008200 at 1006, 2328 at 100f"]
}

test "the reference's plan takes the car back, and the working image keeps its edit" {
  tune = bench_with_new_speeds()
  expect plan_lines(tune.reference, tune.working.bytes, 5)
    == ["speed damping: 28005000 at 1006, 7800 at 100a, 141e at 100f"]
  expect tune.working.values("speed") == [0.0, 100.0, 130.0, 160.0]
}

test "after the link drops, a new plan has the writes that are left" {
  expect plan_lines(bench_with_new_speeds().working, patched(bench(), 0x100a, [0xa0, 0]).bytes, 2)
    == ["speed damping: 8200 at 1008, 6400 at 1006, 2328 at 100f"]
}

test "the axes of an unchanged map share a batch" {
  var tune = bench_with_new_speeds()
  tune.set_values("torque", [0.0, 20.0])
  tune.set("gain", 3.0)
  expect plan_lines(tune.working, bench().bytes, 8) == [
    "gain: 2c01 at 1000",
    "speed torque damping: 64008200a000 at 1006, 14 at 100d, 2328 at 100f",
  ]
}

test "tables on an unchanged axis get a batch each" {
  var tune = open(bench())
  tune.set("damping", 11.0, [0])
  edit_assist(edit tune)
  expect plan_lines(tune.working, bench().bytes, 8)
    == ["damping: 0b at 100e", "assist: 08070509 at 1015"]
}

test "an axis is ordered by its physical points" {
  car: List<u8> = [0, 0xf6, 0xec]
  var tune =
    tune_of([Definition { ..define("x", 0, :axis(3), :int8, 100.0), factor: -1.0 }], car, 0)
  tune.set_values("x", [15.0, 25.0, 35.0])
  expect plan_lines(tune.working, car, 1) == ["x: dd at 2, e7 at 1, f1 at 0"]
}

test "a write's size has to be at least 1" {
  expect open(bench()).working
    .plan_for(bench().bytes, each(0, -1, Int.min_value())) fails :write_size_below_one
}

test "the car has to hold as many bytes as the image" {
  car = (bench().bytes + [0])[..each(0, 25, 27)]
  expect open(bench()).working.plan_for(car, 8) fails :wrong_car_size(26)
}

test "other firmware is refused at the lowest address that differs" {
  image = open(bench()).working
  expect image.plan_for(patched(bench(), 0x1003, [1]).bytes, 8) fails :other_firmware(0x1003)
  expect image.plan_for(patched(bench(), 0x1001, [1, 1, 1]).bytes, 8) fails :other_firmware(0x1002)
}

test "bytes are compared before the first item, after the last, and past the last address" {
  items = each([define("x", 0xffff_ffff, :constant, :uint8, 9.0)].list(), [])
  image = tune_of(items, [0, 0, 0], 0xffff_fffe).working
  expect image.plan_for([1, 0, 1], 1) fails :other_firmware(0xffff_fffe)
  expect image.plan_for([0, 0, 1], 1) fails :other_firmware(0x1_0000_0000)
}

test "an item at the last address can be written" {
  image = tune_of([define("x", 0xffff_fffe, :axis(2), :uint8, 9.0)], [1, 2], 0xffff_fffe).working
  expect plan_lines(image, [0, 1], 1) == ["x: 02 at ffffffff, 01 at fffffffe"]
}

test "an axis in the car has to be finite and strictly increasing" {
  expect open(bench()).working
    .plan_for(patched(bench(), 0x1006, [each(100, 80)]).bytes, 8) fails :car_axis_not_increasing(
      "speed",
      2,
    )

  image = tune_of([define("x", 0, :axis(1), :float32, 9.0)], [0; 4], 0).working
  bits: u32 = each(0xffff_ffff, 0x7f80_0000)
  expect image.plan_for(bits.le_bytes(), 8) fails :car_axis_not_increasing("x", 0)
}

test "a value outside its limits is refused, unless the car already holds it" {
  firmware = patched(bench(), 0x1011, [200])
  var tune = open(firmware)
  expect tune.working.plan_for(bench().bytes, 8) fails :outside_limits("damping", OutOfRange {
    at: [3],
    ..,
  })

  expect tune.working.plan_for(firmware.bytes, 8) == []
  expect plan_lines(open(bench()).working, firmware.bytes, 8) == ["damping: 28 at 1011"]
}

test "a write may carry an unchanged value that is outside its limits" {
  image = open(patched(bench(), 0x100e, [1, 200, 2])).working
  expect plan_lines(image, patched(bench(), 0x100f, [200]).bytes, 8) == ["damping: 01c802 at 100e"]
}

test "a refusal names a map's cell by its row and column" {
  expect open(patched(bench(), 0x1018, [101])).working
    .plan_for(bench().bytes, 8) fails :outside_limits("assist", OutOfRange { at: [2, 1], .. })
}

test "a float that an edit put on its limit can be sent" {
  var tune = tune_of([define("x", 0, :constant, :float32, 0.1)], [0; 4], 0)
  tune.set("x", 0.1)
  expect plan_lines(tune.working, [0; 4], 4) == ["x: cdcccc3d at 0"]
}

test "a person can read each refusal" {
  refusals: List<Refusal> = [
    :write_size_below_one,
    :wrong_car_size(26),
    :other_firmware(0x1003),
    :car_axis_not_increasing("speed", 2),
    :value_too_wide("gain"),
    :outside_limits("damping", OutOfRange { at: [3], value: 200.0, min: 0.0, max: 100.0 }),
  ]

  expect refusals.map(refusal => "{refusal}") == [
    "a write has to be able to carry at least 1 byte",
    "the car has to hold 26 bytes, as the image does",
    "the car runs other firmware, since it differs at 0x00001003, which is in no item",
    "in the car, the axis speed isn't finite and strictly increasing at point 2",
    "a changed value of gain is wider than a write",
    "damping: 200 at [3] is outside 0 to 100",
  ]
}
