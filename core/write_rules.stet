// What the writes for one item have to do, for claims to use. `held` is the item's bytes in the car
// when the plan was made, and `wanted` is its bytes in the image.

import ./batch { Write }
import ./item { Item }

pub spec fn covers(write: Write, address: Int) -> Bool {
  Int(write.address) <= address < Int(write.address) + write.bytes.size
}

pub spec fn is_written(writes: [Write], address: Int) -> Bool {
  any write in writes { covers(write, address) }
}

// Returns the address of the first byte of the value in a slot.
pub spec fn address_of(item: Item, slot: Int) -> Int {
  Int(item.definition.address) + slot * item.packing.width
}

// Whether a write lies inside an item, and has whole values from the image.
pub spec fn is_write_of(item: Item, wanted: [u8], write: Write) -> Bool {
  start = Int(write.address) - Int(item.definition.address)
  0 <= start < start + write.bytes.size <= wanted.size
    and start % item.packing.width == 0
    and write.bytes.size % item.packing.width == 0
    and write.bytes == wanted[start..start + write.bytes.size]
}

pub spec fn covers_changes(item: Item, held: [u8], wanted: [u8], writes: [Write]) -> Bool {
  held.size == wanted.size and every offset in 0..held.size {
    held[offset] == wanted[offset] or is_written(writes, Int(item.definition.address) + offset)
  }
}

// Whether a point, as `upper` has it, is above the point before it, as `lower` has that.
pub spec fn rises(item: Item, lower: [u8], upper: [u8], point: Int) -> Bool {
  opaque

  lower.size == upper.size == item.end - item.start
    and 1 <= point < item.columns
    and item.value(lower, 0, point - 1) < item.value(upper, 0, point)
}

// Whether an axis would still increase where two writes meet, if only the first had been taken.
pub spec fn may_precede(item: Item, held: [u8], wanted: [u8], first: Write, second: Write) -> Bool {
  not item.is_axis() or every point in 1..item.columns {
    (below, above) = (address_of(item, point - 1), address_of(item, point))
    (if covers(first, below) and covers(second, above) { rises(item, wanted, held, point) })
      and if covers(first, above) and covers(second, below) { rises(item, held, wanted, point) }
  }
}

pub spec fn is_safe_order(item: Item, held: [u8], wanted: [u8], writes: [Write]) -> Bool {
  every later in 0..writes.size {
    every earlier in 0..later {
      may_precede(item, held, wanted, writes[earlier], writes[later])
    }
  }
}

// Whether a write lies wholly before an item or wholly after it.
pub spec fn is_untouched_by(item: Item, write: Write) -> Bool {
  Int(write.address) + write.bytes.size <= Int(item.definition.address)
    or Int(item.definition.address) + item.end - item.start <= Int(write.address)
}

pub spec fn is_untouched_by_all(item: Item, writes: [Write]) -> Bool {
  every write in writes { is_untouched_by(item, write) }
}

// Whether these writes, some of which may be for other items, bring this one safely to the image.
pub spec fn is_safely_updated_by(item: Item, held: [u8], wanted: [u8], writes: [Write]) -> Bool {
  opaque

  held.size == wanted.size == item.end - item.start
    and (every write in writes {
      is_write_of(item, wanted, write) or is_untouched_by(item, write)
    })
    and covers_changes(item, held, wanted, writes)
    and is_safe_order(item, held, wanted, writes)
}
