// Writes whole items into an image, once their new bytes have been worked out and checked.

part of image

// New bytes for one item.
internal data Patch { id: Id, bytes: List<u8> }

internal fn Image.apply(edit self, patches: [Patch]) {
  proved require every patch in patches { @accepts(patch.id, patch.bytes) }
  proved require is_in_order(patches)
  claim identical(@layout, old @layout) and @bytes.size == old @bytes.size
  claim every patch in patches { @bytes_of(@item(patch.id)) == patch.bytes }
  claim every offset in 0..@bytes.size {
    @bytes[offset] == (old @bytes)[offset]
      or any patch in patches { @item(patch.id).covers(offset) }
  }

  claim every id, item in @layout.items {
    @bytes_of(item) == (old self).bytes_of(item) or any patch in patches { patch.id == id }
  }

  for patch in patches { @put(patch.id, patch.bytes) }
}

internal fn Image.put(edit self, id: Id, bytes: [u8]) {
  proved require @accepts(id, bytes)
  claim identical(@layout, old @layout) and @bytes.size == old @bytes.size
  claim every offset in 0..@bytes.size {
    @item(id).covers(offset) or @bytes[offset] == (old @bytes)[offset]
  }

  claim @bytes_of(@item(id)) == bytes
  claim every other, item in @layout.items {
    other == id or @bytes_of(item) == (old self).bytes_of(item)
  }

  item = @layout.items[id]
  @bytes[item.start..item.end].copy_from(bytes)
}
