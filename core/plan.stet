// Plans the writes that bring a running car to an image.

part proofs/plan

import ./batch { Batch, Refusal, Write }
import ./image { Image }
import ./item { Id, Item }
import ./plan_rules {
  batch_keeps_ties, can_change, can_plan, changes, differs, has_same_firmware, is_allowed_at,
  is_sound_batch, is_sound_plan, names,
}
import ./tie_rules { are_groups, groups_keep_ties, is_rising }
import ./ties { tied_groups }
import ./write_rules { is_write_of, is_safely_updated_by, is_untouched_by_all }
import ./writes { writes_for }

pub fn plan(image: Image, car: [u8], max_write: Int) -> List<Batch> fails Refusal {
  claim succeeds == can_plan(image, car, max_write)
  claim if succeeds { is_sound_plan(image, car, max_write, result) }

  if max_write < 1 { fail Refusal.write_size_below_one }
  if car.size != image.bytes.size { fail Refusal.wrong_car_size(image.bytes.size) }
  check_firmware(image, car)

  var is_changed = List<Bool>()
  for id, item in image.layout.items {
    invariant is_changed.size == id

    (held, wanted) = (car[item.start..item.end], image.bytes_of(item))
    if held != wanted { check_change(item, held, wanted, max_write) }
    is_changed.push(held != wanted)
  }

  groups = tied_groups(image.layout.items, is_changed)
  var batches = List<Batch>()
  for done, ids in groups {
    invariant batches.size == done

    batches.push(batch_of(image, car, ids, max_write))
  }

  proof groups_make_a_plan(image, car, max_write, is_changed, groups, batches)
  batches
}

// Compares the bytes before each item, and then those after the last.
fn check_firmware(image: Image, car: [u8]) fails Refusal {
  require car.size == image.bytes.size
  claim succeeds == has_same_firmware(image, car)

  var start = 0
  for id, item in image.layout.items {
    invariant start == if id == 0 { 0 } else { image.item(id - 1).end }
    invariant every offset in 0..start {
      car[offset] == image.bytes[offset] or any each in image.layout.items { each.covers(offset) }
    }

    check_gap(image, car, start, item.start)
    start = item.end
  }

  check_gap(image, car, start, car.size)
}

fn check_gap(image: Image, car: [u8], start: Int, end: Int) fails Refusal {
  for offset in start..end {
    if car[offset] != image.bytes[offset] {
      fail Refusal.other_firmware(Int(image.layout.base_address) + offset)
    }
  }
}

// An unchanged item needs no check. If it's an axis, it increases in the car as in the image.
fn check_change(item: Item, held: [u8], wanted: [u8], max_write: Int) fails Refusal {
  require held.size == wanted.size == item.end - item.start
  claim succeeds == can_change(item, held, wanted, max_write)

  if item.is_axis() and item.find_not_increasing(held) is some(point) {
    fail Refusal.car_axis_not_increasing(item.name(), point)
  }

  if item.packing.width > max_write { fail Refusal.value_too_wide(item.name()) }
  for row in 0..item.rows {
    for column in 0..item.columns {
      if item.word(held, row, column) == item.word(wanted, row, column) { continue }
      value = item.value(wanted, row, column)
      if not item.encoding.allows(value) {
        prove not is_allowed_at(item, held, wanted, row, column)
        fail Refusal.outside_limits(item.name(), item.out_of_range(row, column, value))
      }
    }
  }
}

fn batch_of(image: Image, car: [u8], ids: [Id], max_write: Int) -> Batch {
  proved require can_plan(image, car, max_write), is_rising(ids)
  claim is_sound_batch(image, car, max_write, result) and names_just(image, result, ids)

  var batch = Batch { items: [], writes: [] }
  for done, id in ids {
    invariant names_just(image, batch, ids[..done])

    item = image.item(id)
    writes = writes_for(item, car[item.start..item.end], image.bytes_of(item), max_write)
    spec before = batch
    spec added = writes
    batch.items.push(item.name())
    batch.writes.append(writes)
    proof adds_an_item(image, car, max_write, before, batch, id, added)
  }

  batch
}
