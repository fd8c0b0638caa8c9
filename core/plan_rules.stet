// What a plan has to do, for claims to use. None of this calls the planner's own code.

import ./batch { Batch, Write }
import ./image { Image }
import ./item { Item }
import ./tie_rules { are_tied }
import ./write_rules { is_write_of, is_safely_updated_by, is_untouched_by_all }

// Whether none of the reasons to refuse a plan applies.
pub spec fn can_plan(image: Image, car: [u8], max_write: Int) -> Bool {
  max_write >= 1 and has_same_firmware(image, car) and every item in image.layout.items {
    held = car[item.start..item.end]
    held == image.bytes_of(item) or can_change(item, held, image.bytes_of(item), max_write)
  }
}

// Whether the car has the image's size, and its bytes wherever there's no item.
pub spec fn has_same_firmware(image: Image, car: [u8]) -> Bool {
  car.size == image.bytes.size and every offset in 0..car.size {
    car[offset] == image.bytes[offset] or any item in image.layout.items { item.covers(offset) }
  }
}

// Whether an item that differs can be taken from the bytes that the car holds to those wanted.
pub spec fn can_change(item: Item, held: [u8], wanted: [u8], max_write: Int) -> Bool {
  held.size == wanted.size == item.end - item.start
    and (not item.is_axis() or item.is_increasing(held))
    and item.packing.width <= max_write
    and every row in 0..item.rows {
      every column in 0..item.columns { is_allowed_at(item, held, wanted, row, column) }
    }
}

// Whether a cell is unchanged, or gets a value that is within the limits.
pub spec fn is_allowed_at(item: Item, held: [u8], wanted: [u8], row: Int, column: Int) -> Bool {
  opaque

  require held.size == wanted.size == item.end - item.start
  require 0 <= row < item.rows, 0 <= column < item.columns

  item.word(held, row, column) == item.word(wanted, row, column)
    or item.encoding.allows(item.value(wanted, row, column))
}

// Whether each changed item is brought to the image by one batch, which also has whatever else has
// changed of a table and its axes.
pub spec fn is_sound_plan(image: Image, car: [u8], max_write: Int, plan: [Batch]) -> Bool {
  opaque

  car.size == image.bytes.size
    and (every batch in plan { is_sound_batch(image, car, max_write, batch) })
    and (every batch in plan { batch_keeps_ties(image, car, batch) })
    and (every item in image.layout.items {
      differs(image, car, item) == any batch in plan { names(batch, item) }
    })
    and every later in 0..plan.size {
      every earlier in 0..later {
        every item in image.layout.items {
          not (names(plan[earlier], item) and names(plan[later], item))
        }
      }
    }
}

pub spec fn names(batch: Batch, item: Item) -> Bool { batch.items.has(item.name()) }

pub spec fn differs(image: Image, car: [u8], item: Item) -> Bool {
  item.end <= car.size == image.bytes.size
    and car[item.start..item.end] != image.bytes[item.start..item.end]
}

// Whether a batch changes just the items that it names, with writes that the link can carry.
pub spec fn is_sound_batch(image: Image, car: [u8], max_write: Int, batch: Batch) -> Bool {
  opaque

  car.size == image.bytes.size
    and (every write in batch.writes {
      write.bytes.size <= max_write and is_in_an_item(image, write)
    })
    and every item in image.layout.items {
      if names(batch, item) {
        is_safely_updated_by(item, car[item.start..item.end], image.bytes_of(item), batch.writes)
      } else {
        is_untouched_by_all(item, batch.writes)
      }
    }
}

pub spec fn is_in_an_item(image: Image, write: Write) -> Bool {
  any item in image.layout.items { is_write_of(item, image.bytes_of(item), write) }
}

// Whether a batch names both of two tied items, or neither.
pub spec fn batch_keeps_ties(image: Image, car: [u8], batch: Batch) -> Bool {
  opaque

  items = image.layout.items
  every first in 0..items.size {
    every second in 0..items.size {
      if are_tied(items, changes(image, car), first, second) {
        names(batch, items[first]) == names(batch, items[second])
      }
    }
  }
}

// Says by id which items differ between the car and the image.
pub spec fn changes(image: Image, car: [u8]) -> [Bool] {
  image.layout.items.map(item => differs(image, car, item))
}
