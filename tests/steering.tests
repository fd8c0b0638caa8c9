// A small controller that the other tests share. Its bytes are written out by hand.

import calibration { Definition, Description, Layout, MapAxes, Tune }

pub fn definitions() -> List<Definition> {
  [
    Definition {
      name: "max_torque",
      address: 0x1001,
      shape: :constant,
      storage: :uint16,
      factor: 0.01,
      min: 0.0,
      max: 12.0,
      unit: "Nm",
    },
    Definition {
      name: "speed",
      address: 0x1003,
      shape: :axis(3),
      storage: :uint8,
      min: 0.0,
      max: 200.0,
      unit: "km/h",
    },
    Definition {
      name: "torque",
      address: 0x1006,
      shape: :axis(2),
      storage: :int8,
      factor: 0.5,
      min: -10.0,
      max: 10.0,
      unit: "Nm",
    },
    Definition {
      name: "damping",
      address: 0x1008,
      shape: :curve("speed"),
      storage: :uint8,
      factor: 0.1,
      min: 0.0,
      max: 10.0,
    },
    Definition {
      name: "assist",
      address: 0x100c,
      shape: :map(MapAxes { rows: "speed", columns: "torque", order: :columns_first }),
      storage: :int8,
      min: -100.0,
      max: 100.0,
      unit: "A",
    },
  ]
}

pub fn firmware() -> List<u8> {
  concat([
    [0xaa],
    [0x20, 0x03],  // max_torque
    [0, 40, 120],  // speed
    [0xf8, 8],     // torque
    [10, 30, 70],  // damping
    [0xbb],
    [0xc4, 0xd8, 0xec, 60, 40, 20],  // assist
    [0xcc],
  ])
}

pub fn open(items: [Definition], bytes: [u8]) -> Tune {
  Tune(Layout(Description { base_address: 0x1000, byte_order: :little, items }), bytes)
}

pub fn tune() -> Tune { open(definitions(), firmware()) }

// Returns the definitions with one of them changed.
pub fn redefined(name: Str, change: fn(edit Definition)) -> List<Definition> {
  var items = definitions()
  for edit item in items {
    if item.name == name { change(edit item) }
  }

  items
}

// Returns the firmware with one byte changed.
pub fn patched(at: Int, byte: u8) -> List<u8> {
  var bytes = firmware()
  bytes[at] = byte
  bytes
}
