// What becomes of a car that is sent a plan, or any part of one. This is only for claims to use.

part proofs/sending

import ./batch { Batch, Write }
import ./image { Image }
import ./item { Id, Item }
import ./plan_rules {
  batch_keeps_ties, can_change, can_plan, changes, differs, has_same_firmware, is_sound_plan, names,
}
import ./tie_rules { are_tied, is_part_of }
import ./write_rules {
  address_of, covers, is_write_of, is_written, is_untouched_by, rises, is_safely_updated_by,
  is_untouched_by_all,
}

// A car that has taken the first `counts[index]` writes of each batch, and now holds `bytes`.
pub data Progress { counts: List<Size>, bytes: List<u8> }

// Whether the car holds the bytes of each write that it has taken, and its own everywhere else. It
// doesn't matter in what order the batches went.
pub spec fn has_taken(image: Image, car: [u8], plan: [Batch], now: Progress) -> Bool {
  opaque

  now.counts.size == plan.size
    and now.bytes.size == car.size
    and (every index, batch in plan { now.counts[index] <= batch.writes.size })
    and every offset, byte in now.bytes {
      address = Int(image.layout.base_address) + offset
      (every index, batch in plan {
        every write in batch.writes[..now.counts[index]] {
          if covers(write, address) { byte == write.bytes[address - Int(write.address)] }
        }
      })
        and (byte == car[offset]
          or any index, batch in plan { is_written(batch.writes[..now.counts[index]], address) })
    }
}

pub spec fn is_finished(plan: [Batch], now: Progress) -> Bool {
  every index, batch in plan { now.counts.get(index) == batch.writes.size }
}

pub spec fn is_between_batches(plan: [Batch], now: Progress) -> Bool {
  every index, batch in plan {
    now.counts.get(index) is some(count) and (count == 0 or count == batch.writes.size)
  }
}

// Whether every axis is strictly increasing, and each value is either the car's or the image's.
pub spec fn is_safe(image: Image, car: [u8], now: [u8]) -> Bool {
  now.size == car.size == image.bytes.size and every item in image.layout.items {
    is_safe_item(item, car[item.start..item.end], image.bytes_of(item), now[item.start..item.end])
  }
}

spec fn is_safe_item(item: Item, held: [u8], wanted: [u8], bytes: [u8]) -> Bool {
  opaque

  held.size == wanted.size == bytes.size == item.end - item.start
    and (not item.is_axis() or item.is_increasing(bytes))
    and every row in 0..item.rows {
      every column in 0..item.columns {
        item.word(bytes, row, column) == item.word(held, row, column)
          or item.word(bytes, row, column) == item.word(wanted, row, column)
      }
    }
}

// Whether each table, with its axes, is wholly as the car had it or wholly as the image has it.
pub spec fn has_whole_tables(image: Image, car: [u8], now: [u8]) -> Bool {
  every id, item in image.layout.items {
    is_as_in(car, image, now, id, item) or is_as_in(image.bytes, image, now, id, item)
  }
}

spec fn is_as_in(other: [u8], image: Image, now: [u8], id: Id, item: Item) -> Bool {
  matches(other, image, now, id)
    and matches(other, image, now, item.row_axis)
    and matches(other, image, now, item.column_axis)
}

spec fn matches(other: [u8], image: Image, now: [u8], part: Id?) -> Bool {
  id = part else return true
  image.layout.items.get(id) is some(item)
    and item.end <= now.size == other.size
    and now[item.start..item.end] == other[item.start..item.end]
}
