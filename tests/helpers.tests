// What the tests share for making a tune, and for looking at what a call does to it.

import calibration {
  Address, Batch, Definition, Description, Image, Layout, Problem, Shape, Storage, Tune,
}
import codec
import ./plain { Firmware }

// Returns an item with no scale, whose limits begin at 0.
pub fn define(
  name: Str,
  address: Address,
  take shape: Shape,
  storage: Storage,
  max: F64,
) -> Definition {
  Definition { name, address, shape, storage, min: 0.0, max }
}

pub fn firmware_of(items: [Definition], bytes: [u8], base_address: Address = 0x1000) -> Firmware {
  Firmware { description: Description { base_address, byte_order: :little, items }, bytes }
}

// Returns the firmware with one of its definitions changed.
pub fn redefined(take firmware: Firmware, name: Str, change: fn(edit Definition)) -> Firmware {
  for edit item in firmware.description.items {
    if item.name == name { change(edit item) }
  }

  firmware
}

// Returns the firmware with other bytes at an address.
pub fn patched(take firmware: Firmware, address: Int, bytes: [u8]) -> Firmware {
  start = address - Int(firmware.description.base_address)
  firmware.bytes[start..][..bytes.size].copy_from(bytes)
  firmware
}

pub fn open(firmware: Firmware) -> Tune { Tune(Layout(firmware.description), firmware.bytes) }

pub fn tune_of(items: [Definition], bytes: [u8], base_address: Address = 0x1000) -> Tune {
  open(firmware_of(items, bytes, base_address))
}

// Makes a call, and returns its message if it's refused, in which case it must have changed
// nothing. Messages can be compared even if their problems hold a NaN.
pub fn refusal(edit tune: Tune, call: fn(edit Tune) fails Problem) -> Text? {
  before = copy tune
  call(edit tune) catch problem {
    expect tune.working.bytes == before.working.bytes and tune.locked() == before.locked()
    return "{problem}"
  }

  none
}

// Returns a line for each batch of a plan.
pub fn plan_lines(image: Image, car: [u8], max_write: Int) -> List<Text> {
  image.plan_for(car, max_write).map(line)
}

fn line(batch: Batch) -> Text {
  writes = batch.writes.map(write => "{codec.hex(write.bytes)} at {u32(write.address).hex(1)}")
  "{batch.items.join(" ")}: {writes.join(", ")}"
}
