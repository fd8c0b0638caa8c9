// The lemmas behind the claims in plan.stet.

part of plan

spec fn names_just(image: Image, batch: Batch, ids: [Id]) -> Bool {
  every id, item in image.layout.items { names(batch, item) == ids.has(id) }
}

proof fn adds_an_item(
  image: Image,
  car: [u8],
  max_write: Int,
  before: Batch,
  after: Batch,
  id: Id,
  added: [Write],
) {
  require id < image.layout.items.size, car.size == image.bytes.size
  require is_sound_batch(image, car, max_write, before), not names(before, image.item(id))
  require after.writes == before.writes + added
  require every other, item in image.layout.items {
    names(after, item) == (other == id or names(before, item))
  }

  require every write in added {
    is_write_of(image.item(id), image.bytes_of(image.item(id)), write)
      and write.bytes.size <= max_write
  }

  require is_safely_updated_by(
    image.item(id),
    car[image.item(id).start..image.item(id).end],
    image.bytes_of(image.item(id)),
    added,
  )
  claim is_sound_batch(image, car, max_write, after)

  prove every item in image.layout.items {
    if names(after, item) {
      is_safely_updated_by(item, car[item.start..item.end], image.bytes_of(item), after.writes)
    }
  } by {
    others_do_no_harm(
      item,
      car[item.start..item.end],
      image.bytes_of(item),
      before.writes,
      added,
      after.writes,
    )
  }
}

// An item's writes may have those of other items before or after them.
proof fn others_do_no_harm(
  item: Item,
  held: [u8],
  wanted: [u8],
  first: [Write],
  second: [Write],
  both: [Write],
) {
  require both == first + second
  require (is_safely_updated_by(item, held, wanted, first) and is_untouched_by_all(item, second))
    or (is_untouched_by_all(item, first) and is_safely_updated_by(item, held, wanted, second))
  claim is_safely_updated_by(item, held, wanted, both)
}

proof fn groups_make_a_plan(
  image: Image,
  car: [u8],
  max_write: Int,
  is_changed: [Bool],
  groups: [List<Id>],
  batches: [Batch],
) {
  require car.size == image.bytes.size, is_changed.size == image.layout.items.size
  require every id, item in image.layout.items { is_changed[id] == differs(image, car, item) }
  require are_groups(groups, is_changed), batches.size == groups.size
  require groups_keep_ties(groups, image.layout.items, is_changed)
  require every index, batch in batches {
    is_sound_batch(image, car, max_write, batch) and names_just(image, batch, groups[index])
  }

  claim is_sound_plan(image, car, max_write, batches)

  // A batch names just the items of its group, so it keeps the same ties.
  prove every batch in batches { batch_keeps_ties(image, car, batch) }
  prove every id, item in image.layout.items {
    differs(image, car, item) == any batch in batches { names(batch, item) }
  } by {
    prove if groups.find_where(group => group.has(id)) is some(index) {
      names(batches[index], item)
    }
  }
}
