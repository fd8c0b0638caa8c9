// The cases that came with the request for locks, and what a lock means for a table and its axes.

import calibration { OutOfRange, Problem }
import ./controllers { bench, bench_with_new_speeds }
import ./helpers { define, open, patched, plan_lines, redefined, refusal, tune_of }

test "a locked item can't be set or reverted until it's unlocked" {
  var tune = open(bench())
  tune.lock("gain")
  expect refusal(edit tune, t => t.set("gain", 3.0)) == "gain is locked"
  expect refusal(edit tune, t => t.set("gain", 2.55)) == "gain is locked"
  expect refusal(edit tune, t => t.set_values("gain", [3.0])) == "gain is locked"
  expect refusal(edit tune, t => t.revert("gain")) == "gain is locked"
  tune.unlock("gain")
  tune.set("gain", 3.0)
  expect tune.working.get("gain") == 3.0
}

test "a lock's refusal has the reason `locked`, whichever call it stops" {
  var tune = open(bench())
  tune.lock("damping")
  locked = Problem { item: "damping", reason: :locked }
  expect tune.set("damping", 11.0, [0]) fails problem and problem == locked
  expect tune.set("speed", 41.0, [1]) fails problem and problem == locked
  expect tune.transfer_from(open(bench()).working) fails problem and problem == locked
}

test "locks are listed in order of address, and don't add up" {
  var tune = open(bench())
  expect tune.locked() == []
  for name in ["assist", "gain", "gain"] { tune.lock(name) }
  expect tune.locked() == ["gain", "assist"]
  for name in ["damping", "gain"] { tune.unlock(name) }
  expect tune.locked() == ["assist"]
  expect tune.lock("boost") fails Problem { item: "boost", reason: :unknown_item }
  expect tune.unlock("boost") fails Problem { item: "boost", reason: :unknown_item }
  expect tune.locked() == ["assist"]
  expect tune.working.bytes == bench().bytes and tune.reference.bytes == bench().bytes
}

test "other items are edited as before, even the tables of a locked axis" {
  var tune = open(bench())
  tune.lock("gain")
  tune.set_values("speed", [0.0, 100.0, 130.0, 160.0])
  expect tune.working.values("damping") == [10.0, 35.0, 40.0, 40.0]
  tune.lock("speed")
  expect refusal(edit tune, t => t.set("speed", 90.0, [1])) == "speed is locked"
  tune.set("damping", 12.0, [0])
  expect tune.working.values("damping") == [12.0, 35.0, 40.0, 40.0]
}

test "a locked item is planned for, and kept as the reference, like any other" {
  var tune = open(bench())
  tune.set("gain", 3.0)
  tune.lock("gain")
  expect plan_lines(tune.working, bench().bytes, 2) == ["gain: 2c01 at 1000"]
  tune.keep_as_reference()
  expect tune.reference.get("gain") == 3.0
  expect tune.changed() == [] and tune.locked() == ["gain"]
}

test "a transfer is refused by the lowest lock in its target, and carries no locks" {
  var first = open(bench()), second = open(bench())
  first.set("gain", 3.0)
  first.lock("gain")
  for name in ["assist", "torque"] { second.lock(name) }
  expect refusal(edit second, t => { _ = t.transfer_from(first.working) }) == "torque is locked"
  for name in ["assist", "torque"] { second.unlock(name) }
  report = second.transfer_from(first.working)
  expect report.entries.size == 5 and report.entries.all(entry => entry.outcome is :copied)
  expect second.working.get("gain") == 3.0 and second.locked() == []
}

test "a locked table holds its axes until it's unlocked, whatever its values are" {
  // Moving the last speed outward would change none of these, and no move changes the flat map.
  (name, values): (Str, List<F64>) = each(
    ("damping", [10.0, 20.0, 30.0, 40.0]),
    ("damping", [10.0, 20.0, 30.0, 60.0]),
    ("assist", [5.0, 5.0, 7.0, 5.0, 5.0, 5.0, 5.0, 5.0]),
    ("assist", [5.0, 5.0, 5.0, 5.0, 5.0, 5.0, 5.0, 5.0]),
  )

  var tune = open(bench())
  tune.set_values(name, values)
  tune.lock(name)
  message = "{name} is locked"
  for (speed, point) in [(41.0, 1), (60.0, 1), (200.0, 3)] {
    expect refusal(edit tune, t => t.set("speed", speed, [point])) == message
  }

  expect refusal(edit tune, t => t.set_values("speed", [0.0, 100.0, 130.0, 160.0])) == message
  expect tune.locked() == [name]

  tune.unlock(name)
  tune.set("speed", 200.0, [3])
  expect tune.working.values(name) == values
  tune.set_values("speed", [0.0, 100.0, 130.0, 160.0])
}

test "an axis is held until the last of its tables is unlocked, and the lowest is named" {
  var tune = open(bench())
  for name in ["assist", "damping"] { tune.lock(name) }
  expect refusal(edit tune, t => t.set("speed", 200.0, [3])) == "damping is locked"
  tune.unlock("damping")
  expect refusal(edit tune, t => t.set("speed", 60.0, [1])) == "assist is locked"
  tune.unlock("assist")
  tune.set("speed", 60.0, [1])
  expect tune.changed() == ["speed", "damping"]
}

test "a held axis can be set or reverted if its bytes stay the same" {
  var tune = open(bench())
  tune.lock("damping")
  tune.set("speed", each(40.0, 40.4), [1])
  tune.set_values("speed", [0.0, 40.0, 80.0, 120.0])
  tune.revert("speed")
  expect tune.changed() == []
}

test "a held axis can't have its -0 turned into 0, since that changes its bytes" {
  items = [define("x", 0, :axis(2), :float32, 100.0), define("c", 8, :curve("x"), :uint8, 100.0)]
  var tune = tune_of(items, [0, 0, 0, 0x80, 0, 0, 0x80, 0x3f, 1, 2], 0)
  tune.lock("c")
  expect refusal(edit tune, t => t.set("x", 0.0, [0])) == "c is locked"

  tune.unlock("c")
  tune.set("x", 0.0, [0])
  expect tune.working.bytes == [0, 0, 0, 0, 0, 0, 0x80, 0x3f, 1, 2]
  expect tune.changed() == ["x"]
}

test "a locked table doesn't hold an axis that it doesn't use" {
  var tune = open(bench())
  tune.lock("damping")
  tune.set("torque", 20.0, [1])
  expect tune.changed() == ["torque"]
}

test "reverting everything passes over a locked item" {
  var tune = open(bench())
  tune.set("gain", 3.0)
  tune.set("damping", 12.0, [0])
  tune.set("assist", 7.0, [0, 0])
  tune.lock("damping")
  tune.revert_all()
  expect tune.working.get("gain") == 2.55
  expect tune.working.values("assist") == List.filled(8, 5.0)
  expect tune.working.values("damping") == [12.0, 20.0, 30.0, 40.0]
  expect tune.locked() == ["damping"] and tune.changed() == ["damping"]
}

test "reverting everything resamples the tables of a locked axis onto its points" {
  var tune = bench_with_new_speeds()
  tune.set_values("damping", [1.0, 2.0, 3.0, 4.0])
  tune.lock("speed")
  tune.revert_all()
  expect tune.working.values("speed") == [0.0, 100.0, 130.0, 160.0]
  expect tune.working.values("damping") == [10.0, 35.0, 40.0, 40.0]
}

test "no revert moves a locked table's axis, even if its values would stay" {
  (speeds, values) = each(
    ([0.0, 100.0, 130.0, 160.0], [10.0, 35.0, 40.0, 40.0]),
    ([0.0, 40.0, 80.0, 90.0], [10.0, 20.0, 30.0, 80.0]),
  )

  var tune = open(bench())
  tune.set_values("speed", speeds)
  tune.set_values("damping", values)
  signed_off = copy tune.working.bytes
  tune.set("gain", 3.0)
  tune.set("torque", 20.0, [1])
  tune.set("assist", 7.0, [0, 0])
  tune.lock("damping")
  expect refusal(edit tune, t => t.revert("speed")) == "damping is locked"
  tune.revert_all()
  expect tune.working.bytes == signed_off
  expect tune.working.values("speed") == speeds and tune.working.values("damping") == values
  expect tune.locked() == ["damping"] and tune.changed() == ["speed", "damping"]
}

test "reverting everything keeps both axes of a locked map, and puts their other tables on them" {
  values = each(
    [5, 5, 5, 5, 5, 5, 5, 5],
    [0, 0, 10, 10, 20, 20, 30, 30],
    [0, 10, 0, 10, 0, 10, 0, 10],
    [0, 10, 10, 20, 20, 30, 30, 40],
  )

  var tune = bench_with_new_speeds()
  tune.set("gain", 3.0)
  tune.set("torque", 20.0, [1])
  tune.set("damping", 50.0, [0])
  tune.set_values("assist", values.map(value => F64(value)))
  for name in ["gain", "assist"] { tune.lock(name) }
  tune.revert_all()
  expect tune.working.values("speed") == [0.0, 100.0, 130.0, 160.0]
  expect tune.working.values("torque") == [0.0, 20.0]
  expect tune.working.values("damping") == [10.0, 35.0, 40.0, 40.0]
  expect tune.working.get("gain") == 3.0
  expect tune.working.values("assist") == values.map(value => F64(value))
}

test "nothing is reverted if a table can't be resampled onto a locked axis" {
  var tune = open(patched(bench(), 0x1011, [200]))
  tune.set("damping", 40.0, [3])
  tune.set("speed", 60.0, [1])
  tune.set("gain", 3.0)
  tune.lock("speed")
  before = copy tune.working.bytes
  expect tune.revert_all() fails Problem {
    item: "damping",
    reason: :out_of_range(OutOfRange { at: [3], .. }),
  }

  expect tune.working.bytes == before
  tune.lock("damping")
  tune.revert_all()
  expect tune.changed() == ["speed", "damping"]
}

test "reverting everything does the same wherever the locked tables lie" {
  is_damping_last = each(false, true)
  var firmware = bench()
  if is_damping_last {
    firmware = redefined(firmware, "damping", item => item.address = 0x101a)
    firmware.bytes.extend([10, 20, 30, 40])
  }

  (speed, torque, assist) = each(
    (44.0, 11.0, [10.0, 13.0, 14.0, 17.0, 18.0, 21.0, 22.0, 25.0]),
    (50.0, 20.0, [12.0, 12.0, 10.0, 11.0, 5.0, 5.0, 5.0, 5.0]),
  )

  var tune = open(firmware)
  tune.set("speed", speed, [1])
  tune.set("torque", torque, [1])
  tune.set_values("assist", assist)
  tune.lock("assist")

  var with_only_the_map_locked = copy tune
  with_only_the_map_locked.revert_all()
  expect with_only_the_map_locked.working.bytes == tune.working.bytes

  tune.set("damping", 90.0, [1])
  tune.lock("damping")
  before = copy tune.working.bytes
  tune.revert_all()
  expect tune.working.values("speed") == [0.0, speed, 80.0, 120.0]
  expect tune.working.values("torque") == [0.0, torque]
  expect tune.working.bytes == before and tune.changed().size == 4
  expect refusal(edit tune, t => t.revert("torque")) == "assist is locked"
  lowest = if is_damping_last { "assist" } else { "damping" }
  expect refusal(edit tune, t => t.revert("speed")) == "{lowest} is locked"
}
