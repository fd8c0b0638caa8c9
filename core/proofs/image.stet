// The lemmas behind the claims about an image.

part of image

// A NaN isn't equal to itself, but no axis has one. So an item is always at its own points, and
// needs no resampling to be read there.
internal proof fn gives_its_own_bytes(image: Image) {
  claim every item in image.layout.items {
    image.gives(item, image.grid(item), image.bytes_of(item))
  }
}

// Whether, of the items before `end`, these patch just an axis and the tables that follow it.
spec fn Image.are_patches_to_move(self, patches: [Patch], axis: Id, bytes: [u8], end: Int) -> Bool {
  is_in_order(patches)
    and (every patch in patches {
      patch.id < end
        and @accepts(patch.id, patch.bytes)
        and (patch.id == axis or @item(patch.id).uses_axis(axis))
    })
    and (end <= axis or any patch in patches { patch.id == axis and patch.bytes == bytes })
    and every id in 0..end {
      id == axis or not @item(id).uses_axis(axis) or any patch in patches {
        patch.id == id and @follows(@item(id), patch.bytes, axis, bytes)
      }
    }
}

// Whether a table's new bytes are this image's table, resampled for an axis's new bytes.
spec fn Image.follows(self, item: Item, bytes: [u8], axis: Id, axis_bytes: [u8]) -> Bool {
  @resampled(item, @grid_with(item, axis, axis_bytes)) returns expected and bytes == expected
}
