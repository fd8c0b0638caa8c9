// The terms and lemmas behind the claims in revert.stet.

part of revert

// Whether the held items have the working image's bytes, and all the others have the reference's.
spec fn has_held_items(image: Image, working: Image, reference: Image, locks: Locks) -> Bool {
  identical(image.layout, working.layout) and every id, item in working.layout.items {
    image.bytes_of(item)
      == if locks.is_held(working.layout, id) {
        working.bytes_of(item)
      } else {
        reference.bytes_of(item)
      }
  }
}

// Whether, of the items before `end`, these patch just the unlocked tables, and give each the
// reference's values at the image's points.
spec fn are_table_patches(
  patches: [Patch],
  image: Image,
  reference: Image,
  locks: Locks,
  end: Int,
) -> Bool {
  is_in_order(patches)
    and (every patch in patches {
      patch.id < end and image.item(patch.id).is_table() and not locks.has(patch.id)
    })
    and every id in 0..end {
      item = image.item(id)
      not item.is_table() or locks.has(id) or any patch in patches {
        patch.id == id and reference.gives(item, image.grid(item), patch.bytes)
      }
    }
}

// An unlocked table has the reference's points, unless one of its axes is held and has moved.
proof fn only_held_axes_differ(image: Image, working: Image, reference: Image, locks: Locks) {
  require identical(working.layout, reference.layout), locks.are_for(working.layout)
  require has_held_items(image, working, reference, locks)
  claim has_table_to_resample(working, reference, locks) or every id, item in image.layout.items {
    locks.has(id) or image.grid(item) == reference.grid(item)
  }

  if not has_table_to_resample(working, reference, locks) {
    prove every id, item in image.layout.items {
      if not locks.has(id) { image.grid(item) == reference.grid(item) }
    } by {
      same_axes_give_same_grid(image, reference, id)
    }
  }
}

// The patches change no axis, so the tables end up at the points that they were worked out for.
proof fn tables_finish_the_revert(
  before: Image,
  after: Image,
  working: Image,
  reference: Image,
  locks: Locks,
  patches: [Patch],
) {
  require identical(working.layout, reference.layout), locks.are_for(working.layout)
  require identical(after.layout, working.layout), has_held_items(before, working, reference, locks)
  require are_table_patches(patches, before, reference, locks, before.layout.items.size)
  require every patch in patches { after.bytes_of(after.item(patch.id)) == patch.bytes }
  require every id, item in after.layout.items {
    after.bytes_of(item) == before.bytes_of(item) or any patch in patches { patch.id == id }
  }

  claim after.keeps_held(working, locks)
  claim is_revert(after, working, reference, locks)

  prove every id, item in after.layout.items {
    if item.is_table() { locks.is_held(working.layout, id) == locks.has(id) }
  }

  prove every id, item in after.layout.items {
    (item.is_table() and not locks.has(id)) or after.bytes_of(item) == before.bytes_of(item)
  }

  prove every id, item in after.layout.items { identical(after.grid(item), before.grid(item)) } by {
    same_axes_give_same_grid(after, before, id)
  }
}

proof fn same_axes_give_same_grid(first: Image, second: Image, id: Id) {
  require identical(first.layout, second.layout), id < first.layout.items.size

  spec item = first.item(id)

  require every each, axis in first.layout.items {
    if item.uses_axis(each) { first.bytes_of(axis) == second.bytes_of(axis) }
  }

  claim identical(first.grid(item), second.grid(item))
  claim first.grid(item) == second.grid(item)
}
