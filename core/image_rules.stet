// What may be true of an image and of new bytes for its items, for claims to use.

part of image

// Whether an item is one of this image's own.
internal spec fn Image.has(self, item: Item) -> Bool {
  @has_axes_of(item)
    and item.end <= @bytes.size
    and @layout.find(item.name()) is some(id)
    and id < @layout.items.size
    and identical(@layout.items[id], item)
}

spec fn Image.are_points_of(self, axis: Id?, points: [F64]) -> Bool {
  id = axis else return points.size == 1
  @layout.items.get(id) is some(item) and identical(points, item.values(@bytes_of(item))[..])
}

// Whether these bytes have an item's values from this image, at the given points. They are its
// exact bytes if it has those points already.
internal spec fn Image.gives(self, item: Item, grid: Grid, bytes: [u8]) -> Bool {
  if grid == @grid(item) {
    bytes == @bytes_of(item)
  } else {
    item.resamples_to(item.values(@bytes_of(item)), @grid(item), grid, bytes)
  }
}

// Whether an item can be given these bytes without spoiling an axis.
internal spec fn Image.accepts(self, id: Id, bytes: [u8]) -> Bool {
  id < @layout.items.size and (not @item(id).is_axis() or @item(id).is_increasing(bytes))
}

internal spec fn is_in_order(patches: [Patch]) -> Bool {
  every later in 0..patches.size {
    every earlier in 0..later { patches[earlier].id < patches[later].id }
  }
}
