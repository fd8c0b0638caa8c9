import calibration { Definition, Problem }
import ./controllers { steering }
import ./helpers { open, patched, tune_of }

test "changed lists the items that differ from the reference" {
  var tune = open(steering())
  tune.set("max_torque", 8.0)
  expect tune.changed() == []
  tune.set("torque", 2.0, at: [1])
  expect tune.changed() == ["torque", "assist"]
}

test "reverting one item leaves the others as they are" {
  var tune = open(steering())
  tune.set("max_torque", 1.0)
  tune.set("damping", 9.0, at: [0])
  tune.revert("damping")
  expect tune.changed() == ["max_torque"]
  expect tune.revert("boost") fails Problem { item: "boost", reason: :unknown_item }
}

test "a constant is reverted to its exact bytes" {
  var tune = open(steering())
  tune.set("max_torque", 1.0)
  tune.revert("max_torque")
  expect tune.working.bytes == steering().bytes
}

test "a table whose axis has moved is reverted onto the new points" {
  var tune = open(steering())
  tune.set("speed", 80.0, at: [1])
  tune.set_values("damping", [0.0, 0.0, 0.0])
  tune.revert("damping")
  expect tune.working.values("damping") == [1.0, 5.0, 7.0]
}

test "reverting an axis resamples its tables, and reverting those then gives the exact bytes" {
  var tune = open(steering())
  tune.set("speed", 80.0, at: [2])
  tune.revert("speed")
  expect tune.working.values("damping") == [1.0, 3.0, 5.0]
  expect tune.changed() == ["damping", "assist"]
  tune.revert("damping")
  tune.revert("assist")
  expect tune.working.bytes == steering().bytes
}

test "a revert brings back a value that was outside its limits" {
  var tune = open(patched(steering(), 0x1008, [255]))
  tune.set("damping", 1.0, at: [0])
  tune.revert("damping")
  expect tune.working.bytes == patched(steering(), 0x1008, [255]).bytes
}

test "the whole image can be kept as the reference, and gone back to" {
  var tune = open(steering())
  tune.set("speed", 80.0, at: [1])
  kept = copy tune.working.bytes
  tune.keep_as_reference()
  expect tune.changed() == []
  tune.set("speed", 10.0, at: [1])
  tune.revert_all()
  expect tune.working.bytes == kept and tune.reference.bytes == kept
}

test "setting a float to the 0 that it already has isn't a change" {
  (factor, offset) = each((-1.0, 0.0), (10.0, -128.73))
  gain = Definition {
    name: "gain",
    address: 0x1000,
    shape: :constant,
    storage: :float32,
    factor,
    offset,
    min: -200.0,
    max: 200.0,
  }

  var tune = tune_of([gain], [0, 0, 0, 0])
  tune.set("gain", tune.working.get("gain"))
  expect tune.changed() == []
}
