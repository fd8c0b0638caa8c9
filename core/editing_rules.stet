// What an edit has to do, and when it may be refused, for claims to use.

part of image

// Whether this image came from `before` by an edit of one item. If that's an axis, every table that
// uses it has its earlier values, read at the points that it has now. No other byte has changed.
internal spec fn Image.is_edit_of(self, before: Image, id: Id) -> Bool {
  identical(@layout, before.layout)
    and @bytes.size == before.bytes.size
    and id < @layout.items.size
    and (every item in @layout.items {
      if @item(id).is_axis() and item.uses_axis(id) {
        before.gives(item, @grid(item), @bytes_of(item))
      }
    })
    and every offset in 0..@bytes.size {
      @bytes[offset] == before.bytes[offset]
        or @item(id).covers(offset)
        or (@item(id).is_axis()
          and any item in @layout.items { item.uses_axis(id) and item.covers(offset) })
    }
}

// Whether the cell at a position has been given a value, and the item's other cells are as before.
internal spec fn Image.has_set(self, before: Image, id: Id, at: [Int], value: F64) -> Bool {
  item = @item(id)
  item.cell_at(at) returns (row, column)
    and item.is_set(@bytes_of(item), before.bytes_of(item), row, column, value)
}

// Whether the position is wrong, the value has no word, or an axis can't take the new point.
internal spec fn Image.cannot_set(self, id: Id, at: [Int], value: F64, locks: Locks) -> Bool {
  item = @item(id)
  item.cell_at(at) fails
    or item.encoding.encode(value) is none
    or (item.cell_at(at) returns (row, column) and any bytes: List<u8> {
      bytes.size == item.end - item.start
        and item.is_set(bytes, @bytes_of(item), row, column, value)
        and not @can_take(id, bytes, locks)
    })
}

// Whether an item may be given these bytes. An axis that moves has to increase, and each of its
// tables has to be unlocked and able to follow.
internal spec fn Image.can_take(self, id: Id, bytes: [u8], locks: Locks) -> Bool {
  not @item(id).is_axis()
    or bytes == @bytes_of(@item(id))
    or (@item(id).is_increasing(bytes)
      and @can_tables_follow(id, bytes)
      and not locks.has_table_on(@layout, id))
}

spec fn Image.can_tables_follow(self, axis: Id, bytes: [u8]) -> Bool {
  every item in @layout.items {
    if item.uses_axis(axis) { @resampled(item, @grid_with(item, axis, bytes)) succeeds }
  }
}

// Whether each held item has the bytes that it had before.
internal spec fn Image.keeps_held(self, before: Image, locks: Locks) -> Bool {
  identical(@layout, before.layout) and every id, item in @layout.items {
    if locks.is_held(@layout, id) { @bytes_of(item) == before.bytes_of(item) }
  }
}
