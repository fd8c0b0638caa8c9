// The lemmas behind the claims about an image.

part of image

// An axis that is given the bytes that it has leaves its tables' points as they are.
proof fn same_bytes_keep_grid(image: Image, id: Id, axis: Id, bytes: [u8]) {
  require id < image.layout.items.size, axis < image.layout.items.size

  spec item = image.item(id)
  claim if bytes == image.bytes_of(image.item(axis)) {
    image.grid_with(item, axis, bytes) == image.grid(item)
  }
}
