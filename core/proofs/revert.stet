// The terms and lemmas behind the claims in revert.stet.

part of revert

// Whether these are the bytes that an item should end up with.
spec fn is_mixed(working: Image, reference: Image, stays: [Bool], id: Id, bytes: [u8]) -> Bool {
  item = working.item(id)
  if stays[id] {
    bytes == working.bytes_of(item)
  } else if item.is_table() {
    reference.gives(item, grid_after(working, reference, item, stays), bytes)
  } else {
    bytes == reference.bytes_of(item)
  }
}

spec fn uses_moved_axis(working: Image, reference: Image, item: Item, stays: [Bool]) -> Bool {
  any id, axis in working.layout.items {
    item.uses_axis(id) and stays[id] and working.bytes_of(axis) != reference.bytes_of(axis)
  }
}

// A table has the reference's points, unless one of its axes stays and has moved.
proof fn keeps_grid(working: Image, reference: Image, stays: [Bool], id: Id) {
  require are_alike(working, reference, stays), id < stays.size

  spec item = working.item(id)
  claim uses_moved_axis(working, reference, item, stays)
    or grid_after(working, reference, item, stays) == reference.grid(item)
}

// The axes end up with the points that their tables were worked out for.
proof fn ends_up_with_grid(working: Image, reference: Image, after: Image, stays: [Bool], id: Id) {
  require are_alike(working, reference, stays),
    identical(after.layout, working.layout),
    id < stays.size
  require every each, item in working.layout.items {
    is_mixed(working, reference, stays, each, after.bytes_of(item))
  }

  spec item = working.item(id)
  claim identical(after.grid(item), grid_after(working, reference, item, stays))
}
