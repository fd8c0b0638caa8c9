// The two small controllers that the examples share. Their bytes are written out by hand.

import calibration { Definition, MapAxes, Tune }
import ./helpers { define, firmware_of, open }
import ./plain { Firmware }

// This one has units, scales and signed numbers, for the tests of values.
pub fn steering() -> Firmware {
  items = [
    Definition {
      name: "max_torque",
      address: 0x1001,
      shape: :constant,
      storage: :uint16,
      factor: 0.01,
      min: 0.0,
      max: 12.0,
      unit: "Nm",
    },
    Definition {
      name: "speed",
      address: 0x1003,
      shape: :axis(3),
      storage: :uint8,
      min: 0.0,
      max: 200.0,
      unit: "km/h",
    },
    Definition {
      name: "torque",
      address: 0x1006,
      shape: :axis(2),
      storage: :int8,
      factor: 0.5,
      min: -10.0,
      max: 10.0,
      unit: "Nm",
    },
    Definition {
      name: "damping",
      address: 0x1008,
      shape: :curve("speed"),
      storage: :uint8,
      factor: 0.1,
      min: 0.0,
      max: 10.0,
    },
    Definition {
      name: "assist",
      address: 0x100c,
      shape: :map(MapAxes { rows: "speed", columns: "torque", order: :columns_first }),
      storage: :int8,
      min: -100.0,
      max: 100.0,
      unit: "A",
    },
  ]

  firmware_of(items, concat([
    [0xaa],
    [0x20, 0x03],  // max_torque
    [0, 40, 120],  // speed
    [0xf8, 8],     // torque
    [10, 30, 70],  // damping
    [0xbb],
    [0xc4, 0xd8, 0xec, 60, 40, 20],  // assist
    [0xcc],
  ]))
}

// This one has 26 bytes, for the tests of plans and locks. Its speeds take two bytes each, so a
// write could split one, and its map is flat, so moving an axis leaves that unchanged.
pub fn bench() -> Firmware {
  axes = MapAxes { rows: "speed", columns: "torque", order: :columns_first }
  items = [
    Definition { ..define("gain", 0x1000, :constant, :uint16, 5.0), factor: 0.01 },
    define("speed", 0x1004, :axis(4), :uint16, 200.0),
    define("torque", 0x100c, :axis(2), :uint8, 100.0),
    define("damping", 0x100e, :curve("speed"), :uint8, 100.0),
    define("assist", 0x1012, :map(axes), :uint8, 100.0),
  ]

  firmware_of(items, concat([
    [0xff, 0],  // gain
    [0, 0],
    [0, 0, 40, 0, 80, 0, 120, 0],  // speed
    [0, 10],                       // torque
    [10, 20, 30, 40],              // damping
    [5, 5, 5, 5, 5, 5, 5, 5],      // assist
  ]))
}

pub fn bench_with_new_speeds() -> Tune {
  var tune = open(bench())
  tune.set_values("speed", [0.0, 100.0, 130.0, 160.0])
  tune
}
