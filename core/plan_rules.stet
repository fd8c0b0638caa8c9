// What a plan has to do, for claims to use. None of this calls the planner's own code.

import ./image { Image }
import ./item { Item }

// Whether none of the reasons to refuse a plan applies.
pub spec fn can_plan(image: Image, car: [u8], max_write: Int) -> Bool {
  max_write >= 1 and has_same_firmware(image, car) and every item in image.layout.items {
    held = car[item.start..item.end]
    held == image.bytes_of(item) or can_change(item, held, image.bytes_of(item), max_write)
  }
}

// Whether the car has the image's size, and its bytes wherever there's no item.
pub spec fn has_same_firmware(image: Image, car: [u8]) -> Bool {
  car.size == image.bytes.size and every offset in 0..car.size {
    car[offset] == image.bytes[offset] or any item in image.layout.items { item.covers(offset) }
  }
}

// Whether an item that differs can be taken from the bytes that the car holds to those wanted.
pub spec fn can_change(item: Item, held: [u8], wanted: [u8], max_write: Int) -> Bool {
  held.size == wanted.size == item.end - item.start
    and (not item.is_axis() or item.is_increasing(held))
    and item.packing.width <= max_write
    and every row in 0..item.rows {
      every column in 0..item.columns { is_allowed_at(item, held, wanted, row, column) }
    }
}

// Whether a cell is unchanged, or gets a value that is within the limits.
pub spec fn is_allowed_at(item: Item, held: [u8], wanted: [u8], row: Int, column: Int) -> Bool {
  opaque

  require held.size == wanted.size == item.end - item.start
  require 0 <= row < item.rows, 0 <= column < item.columns

  item.word(held, row, column) == item.word(wanted, row, column)
    or item.encoding.allows(item.value(wanted, row, column))
}
