// Edits one item of an image. If that's an axis, its tables follow it. The caller has to refuse an
// item that is itself locked.

part of image

import ./locks { Locks }

// Changes one value. Nothing depends on a constant or a table, so that's done in place.
internal fn Image.set(edit self, id: Id, at: [Int], value: F64, locks: Locks) fails Problem {
  proved require locks.are_for(@layout)
  claim if fails { identical(self, old self) } else { @is_edit_of(old self, id) }
  claim if not locks.has(id) { @keeps_held(old self, locks) }
  claim if succeeds { @has_set(old self, id, at, value) }
  claim if fails { (old self).cannot_set(id, at, value, locks) }

  item = @layout.items[id]
  (row, column) = item.cell_at(at)
  word = item.word_for(row, column, value)
  if item.is_axis() {
    var points = copy @bytes_of(item)
    item.store(edit points, row, column, word)
    @move_axis(id, points, locks)
  } else {
    item.store(edit @bytes[item.start..item.end], row, column, word)
  }
}

// Replaces all of an item's bytes.
internal fn Image.replace(edit self, id: Id, bytes: [u8], locks: Locks) fails Problem {
  proved require locks.are_for(@layout)
  claim if fails {
    identical(self, old self)
  } else {
    @is_edit_of(old self, id) and @bytes_of(@item(id)) == bytes
  }

  claim succeeds == (old self).can_take(id, bytes, locks)
  claim if not locks.has(id) { @keeps_held(old self, locks) }

  if @item(id).is_axis() { @move_axis(id, bytes, locks) } else { @put(id, bytes) }
}

// Every table is worked out before anything is written, so a refusal changes nothing.
fn Image.move_axis(edit self, axis: Id, bytes: [u8], locks: Locks) fails Problem {
  require @item(axis).is_axis()
  proved require locks.are_for(@layout)
  claim if fails {
    identical(self, old self)
  } else {
    @is_edit_of(old self, axis) and @bytes_of(@item(axis)) == bytes
  }

  claim succeeds == (old self).can_take(axis, bytes, locks)
  claim if not locks.has(axis) { @keeps_held(old self, locks) }

  // An axis that keeps its bytes hasn't moved, so no table is resampled and no lock is in the way.
  if bytes == @bytes_of(@item(axis)) {
    proof gives_its_own_bytes(self)
    return
  }

  @item(axis).check_increasing(bytes)
  if locks.first_table_on(@layout, axis) is some(table) { fail @item(table).problem(:locked) }
  @apply(@patches_to_move(axis, bytes))
}

// Returns a patch for an axis and one for each of its tables. It fails if a table can't follow.
fn Image.patches_to_move(self, axis: Id, bytes: [u8]) -> List<Patch> fails Problem {
  proved require @accepts(axis, bytes) and @item(axis).is_axis()
  claim succeeds == @can_tables_follow(axis, bytes)
  claim if succeeds {
    @are_patches_to_move(result, axis, bytes, @layout.items.size)
  }

  var patches = List<Patch>()
  for id, item in @layout.items {
    invariant @are_patches_to_move(patches, axis, bytes, id)

    if id == axis {
      patches.push(Patch { id, bytes })
    } else if item.uses_axis(axis) {
      patches.push(Patch { id, bytes: @resampled(item, @grid_with(item, axis, bytes)) })
    }
  }

  patches
}

// Returns the points that an item's axes would have if one axis had these bytes.
fn Image.grid_with(self, item: Item, axis: Id, bytes: [u8]) -> Grid {
  item.grid(id => @item(id).values(if id == axis { bytes } else { @bytes_of(@item(id)) }))
}
