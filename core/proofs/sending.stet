// The lemmas that lead from a sound plan to what the car holds.

part of sending

pub proof fn ends_at_the_image(
  image: Image,
  car: [u8],
  max_write: Int,
  plan: [Batch],
  now: Progress,
) {
  require can_plan(image, car, max_write), is_sound_plan(image, car, max_write, plan)
  require has_taken(image, car, plan, now), is_finished(plan, now)
  claim now.bytes == image.bytes

  prove every item in image.layout.items {
    now.bytes[item.start..item.end] == image.bytes_of(item)
  } by {
    follows_its_batch(image, car, max_write, plan, now, item)
  }
}

pub proof fn stays_safe(image: Image, car: [u8], max_write: Int, plan: [Batch], now: Progress) {
  require can_plan(image, car, max_write), is_sound_plan(image, car, max_write, plan)
  require has_taken(image, car, plan, now)
  claim is_safe(image, car, now.bytes) and can_plan(image, now.bytes, max_write)

  keeps_firmware(image, car, max_write, plan, now)
  prove every item in image.layout.items {
    is_safe_item(
      item,
      car[item.start..item.end],
      image.bytes_of(item),
      now.bytes[item.start..item.end],
    )
  } by {
    item_stays_safe(image, car, max_write, plan, now, item)
  }

  prove every item in image.layout.items {
    if now.bytes[item.start..item.end] != image.bytes_of(item) {
      can_change(item, now.bytes[item.start..item.end], image.bytes_of(item), max_write)
    }
  } by {
    follows_its_batch(image, car, max_write, plan, now, item)
    can_still_change(
      item,
      car[item.start..item.end],
      image.bytes_of(item),
      now.bytes[item.start..item.end],
      max_write,
    )
  }
}

pub proof fn leaves_whole_tables(
  image: Image,
  car: [u8],
  max_write: Int,
  plan: [Batch],
  now: Progress,
) {
  require is_sound_plan(image, car, max_write, plan)
  require has_taken(image, car, plan, now), is_between_batches(plan, now)
  claim has_whole_tables(image, car, now.bytes)

  prove every id, item in image.layout.items {
    is_as_in(car, image, now.bytes, id, item) or is_as_in(image.bytes, image, now.bytes, id, item)
  } by {
    prove every first: Id, second: Id {
      if is_part_of(first, id, item) and is_part_of(second, id, item) {
        are_in_step(image, car, now.bytes, first, second)
      }
    } by {
      move_together(image, car, max_write, plan, now, id, first, second)
    }
  }
}

// Whether two items are both as the car had them, or both as the image has them.
spec fn are_in_step(image: Image, car: [u8], now: [u8], first: Id, second: Id) -> Bool {
  (matches(car, image, now, first) and matches(car, image, now, second))
    or (matches(image.bytes, image, now, first) and matches(image.bytes, image, now, second))
}

proof fn move_together(
  image: Image,
  car: [u8],
  max_write: Int,
  plan: [Batch],
  now: Progress,
  id: Id,
  first: Id,
  second: Id,
) {
  require is_sound_plan(image, car, max_write, plan)
  require has_taken(image, car, plan, now), is_between_batches(plan, now)
  require max(id, max(first, second)) < image.layout.items.size
  require is_part_of(first, id, image.item(id)), is_part_of(second, id, image.item(id))
  claim are_in_step(image, car, now.bytes, first, second)

  spec a = image.item(first)
  spec b = image.item(second)
  if differs(image, car, a) and differs(image, car, b) {
    prove are_tied(image.layout.items, changes(image, car), first, second)
    prove every batch in plan { batch_keeps_ties(image, car, batch) }
  }

  follows_its_batch(image, car, max_write, plan, now, a)
  follows_its_batch(image, car, max_write, plan, now, b)
}

spec fn is_one_of(item: Item, image: Image) -> Bool {
  any each in image.layout.items { identical(each, item) }
}

// Whether an item has the image's bytes where the writes have gone, and the car's elsewhere.
spec fn is_mixture(item: Item, held: [u8], wanted: [u8], taken: [Write], bytes: [u8]) -> Bool {
  held.size == wanted.size == bytes.size == item.end - item.start and every offset, byte in bytes {
    byte
      == if is_written(taken, Int(item.definition.address) + offset) {
        wanted[offset]
      } else {
        held[offset]
      }
  }
}

proof fn keeps_firmware(image: Image, car: [u8], max_write: Int, plan: [Batch], now: Progress) {
  require has_same_firmware(image, car),
    is_sound_plan(image, car, max_write, plan),
    has_taken(image, car, plan, now)
  claim has_same_firmware(image, now.bytes)
}

proof fn follows_its_batch(
  image: Image,
  car: [u8],
  max_write: Int,
  plan: [Batch],
  now: Progress,
  item: Item,
) {
  require is_sound_plan(image, car, max_write, plan),
    has_taken(image, car, plan, now),
    is_one_of(item, image)

  spec held = car[item.start..item.end]
  spec wanted = image.bytes_of(item)
  spec bytes = now.bytes[item.start..item.end]
  claim if held == wanted { bytes == held }
  claim every index, batch in plan {
    if names(batch, item) {
      (now.counts[index] > 0 or bytes == held)
        and (now.counts[index] < batch.writes.size or bytes == wanted)
    }
  }

  if held == wanted { is_left_alone(image, car, max_write, plan, now, item) }
  prove every index, batch in plan {
    if names(batch, item) {
      (now.counts[index] > 0 or bytes == held)
        and (now.counts[index] < batch.writes.size or bytes == wanted)
    }
  } by {
    gets_a_mixture(image, car, max_write, plan, now, item, index)
  }
}

proof fn is_left_alone(
  image: Image,
  car: [u8],
  max_write: Int,
  plan: [Batch],
  now: Progress,
  item: Item,
) {
  require is_sound_plan(image, car, max_write, plan),
    has_taken(image, car, plan, now),
    is_one_of(item, image)
  require not differs(image, car, item)
  claim now.bytes[item.start..item.end] == car[item.start..item.end]

  prove every batch in plan { is_untouched_by_all(item, batch.writes) }
  prove every offset in item.start..item.end { now.bytes[offset] == car[offset] }
}

proof fn gets_a_mixture(
  image: Image,
  car: [u8],
  max_write: Int,
  plan: [Batch],
  now: Progress,
  item: Item,
  index: Int,
) {
  require is_sound_plan(image, car, max_write, plan),
    has_taken(image, car, plan, now),
    is_one_of(item, image)
  require 0 <= index < plan.size, names(plan[index], item)

  spec held = car[item.start..item.end]
  spec wanted = image.bytes_of(item)
  spec taken = plan[index].writes[..now.counts[index]]
  claim is_safely_updated_by(item, held, wanted, plan[index].writes)
  claim is_mixture(item, held, wanted, taken, now.bytes[item.start..item.end])

  prove every other, batch in plan { other == index or not names(batch, item) }
  prove every other, batch in plan { other == index or is_untouched_by_all(item, batch.writes) }
  prove is_safely_updated_by(item, held, wanted, plan[index].writes)
  prove every write in taken {
    is_write_of(item, wanted, write) or is_untouched_by(item, write)
  }

  prove every offset in item.start..item.end {
    if is_written(taken, Int(image.layout.base_address) + offset) {
      now.bytes[offset] == image.bytes[offset]
    }
  }

  prove every offset in item.start..item.end {
    is_written(taken, Int(image.layout.base_address) + offset) or now.bytes[offset] == car[offset]
  }
}

proof fn item_stays_safe(
  image: Image,
  car: [u8],
  max_write: Int,
  plan: [Batch],
  now: Progress,
  item: Item,
) {
  require can_plan(image, car, max_write), is_sound_plan(image, car, max_write, plan)
  require has_taken(image, car, plan, now), is_one_of(item, image)

  spec held = car[item.start..item.end]
  spec wanted = image.bytes_of(item)
  spec bytes = now.bytes[item.start..item.end]
  claim is_safe_item(item, held, wanted, bytes)

  if plan.find_where(batch => names(batch, item)) is some(index) {
    gets_a_mixture(image, car, max_write, plan, now, item, index)
    mixture_is_safe(item, held, wanted, plan[index].writes, now.counts[index], bytes)
  } else {
    is_left_alone(image, car, max_write, plan, now, item)
  }
}

proof fn mixture_is_safe(
  item: Item,
  held: [u8],
  wanted: [u8],
  writes: [Write],
  count: Int,
  bytes: [u8],
) {
  require is_safely_updated_by(item, held, wanted, writes), 0 <= count <= writes.size
  require is_mixture(item, held, wanted, writes[..count], bytes)
  require not item.is_axis() or (item.is_increasing(held) and item.is_increasing(wanted))
  claim is_safe_item(item, held, wanted, bytes)

  prove every slot in 0..item.rows * item.columns {
    item.packing.load(bytes, slot) == item.packing.load(held, slot)
      or item.packing.load(bytes, slot) == item.packing.load(wanted, slot)
  }

  if item.is_axis() {
    prove every point in 1..item.columns {
      item.value(bytes, 0, point - 1) < item.value(bytes, 0, point)
    } by {
      point_rises(item, held, wanted, writes, count, bytes, point)
    }
  }
}

proof fn value_is_whole(
  item: Item,
  held: [u8],
  wanted: [u8],
  writes: [Write],
  count: Int,
  bytes: [u8],
  slot: Int,
) {
  require is_safely_updated_by(item, held, wanted, writes), 0 <= count <= writes.size
  require is_mixture(item, held, wanted, writes[..count], bytes),
    0 <= slot < item.rows * item.columns

  spec source = if is_written(writes[..count], address_of(item, slot)) { wanted } else { held }
  claim item.packing.load(bytes, slot) == item.packing.load(source, slot)

  prove every byte in 0..item.packing.width {
    bytes[slot * item.packing.width + byte] == source[slot * item.packing.width + byte]
  } by {
    prove every write in writes {
      covers(write, address_of(item, slot) + byte) == covers(write, address_of(item, slot))
    }
  }
}

proof fn point_is_whole(
  item: Item,
  held: [u8],
  wanted: [u8],
  writes: [Write],
  count: Int,
  bytes: [u8],
  point: Int,
) {
  require is_safely_updated_by(item, held, wanted, writes), 0 <= count <= writes.size
  require is_mixture(item, held, wanted, writes[..count], bytes),
    item.is_axis(),
    0 <= point < item.columns
  claim if is_written(writes[..count], address_of(item, point)) {
    identical(item.value(bytes, 0, point), item.value(wanted, 0, point))
  } else {
    identical(item.value(bytes, 0, point), item.value(held, 0, point))
  }

  value_is_whole(item, held, wanted, writes, count, bytes, point)
}

// If just one of two neighbors has been written, the other is either unchanged or in a later write.
proof fn point_rises(
  item: Item,
  held: [u8],
  wanted: [u8],
  writes: [Write],
  count: Int,
  bytes: [u8],
  point: Int,
) {
  require is_safely_updated_by(item, held, wanted, writes), 0 <= count <= writes.size
  require is_mixture(item, held, wanted, writes[..count], bytes),
    item.is_axis(),
    1 <= point < item.columns
  require item.is_increasing(held), item.is_increasing(wanted)
  claim item.value(bytes, 0, point - 1) < item.value(bytes, 0, point)

  point_is_whole(item, held, wanted, writes, count, bytes, point - 1)
  point_is_whole(item, held, wanted, writes, count, bytes, point)
  point_is_whole(item, held, wanted, writes, writes.size, wanted, point - 1)
  point_is_whole(item, held, wanted, writes, writes.size, wanted, point)
  (below, above) = (address_of(item, point - 1), address_of(item, point))
  prove if is_written(writes[..count], below)
      and not is_written(writes[..count], above)
      and is_written(writes, above) {
    rises(item, wanted, held, point)
  }

  prove if is_written(writes[..count], above)
      and not is_written(writes[..count], below)
      and is_written(writes, below) {
    rises(item, held, wanted, point)
  }
}

proof fn can_still_change(item: Item, held: [u8], wanted: [u8], bytes: [u8], max_write: Int) {
  require can_change(item, held, wanted, max_write), is_safe_item(item, held, wanted, bytes)
  claim can_change(item, bytes, wanted, max_write)
}
