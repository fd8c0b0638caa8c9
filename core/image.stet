// A controller's memory, together with the layout that gives it meaning.

import ./item { Id, Item }
import ./layout { Layout }
import ./problem { Problem }
import ./resample { Grid, resample }

pub type Image { pub readonly layout: Frozen<Layout>, pub readonly bytes: List<u8> }

// The bytes start at the base address, and may go on past the last item. Values that are outside
// their limits are accepted, since otherwise they couldn't be mended.
pub fn open(take layout: Layout, take bytes: List<u8>) -> Image fails Problem {
  for item in layout.items {
    if item.end > bytes.size { fail item.problem(:past_end_of_image) }
    if item.is_axis() { item.check_increasing(bytes[item.start..item.end]) }
  }

  Image { layout: Frozen.of(layout), bytes }
}

// Returns one physical value. `at` is [] for a constant, [point] for an axis or a curve, and
// [row, column] for a map.
pub fn Image.get(self, name: Str, at: [Int] = []) -> F64 fails Problem {
  item = @item(@id_of(name))
  (row, column) = item.cell_at(at)
  item.value(@bytes_of(item), row, column)
}

// Returns all of an item's physical values. A map's go row by row, whichever order memory has.
pub fn Image.values(self, name: Str) -> List<F64> fails Problem {
  item = @item(@id_of(name))
  item.values(@bytes_of(item))
}

// Returns [] for a constant, [points] for an axis or a curve, and [rows, columns] for a map.
pub fn Image.shape(self, name: Str) -> List<Int> fails Problem { @item(@id_of(name)).shape() }

internal fn Image.id_of(self, name: Str) -> Id fails Problem {
  @layout.find(name) else fail Problem { item: name, reason: :unknown_item }
}

internal fn Image.item(self, id: Id) -> read Item { @layout.items[id] }

internal fn Image.bytes_of(self, item: Item) -> [u8] { @bytes[item.start..item.end] }

// Returns the points that an item's axes have in this image.
internal fn Image.grid(self, item: Item) -> Grid {
  item.grid(axis => @item(axis).values(@bytes_of(@item(axis))))
}

// Returns the bytes that an item would have if its axes had these points.
internal fn Image.resampled(self, item: Item, grid: Grid) -> List<u8> fails Problem {
  current = @grid(item)
  if grid == current { return copy @bytes_of(item) }
  item.encode(resample(item.values(@bytes_of(item)), current, grid))
}

// Changes one value. Nothing depends on a constant or a table, so that's done in place.
internal fn Image.set(edit self, id: Id, at: [Int], value: F64) fails Problem {
  item = @layout.items[id]
  (row, column) = item.cell_at(at)
  word = item.word_for(row, column, value)
  if item.is_axis() {
    var points = copy @bytes_of(item)
    item.store(edit points, row, column, word)
    @move_axis(id, points)
  } else {
    item.store(edit @bytes[item.start..item.end], row, column, word)
  }
}

// Replaces all of an item's bytes.
internal fn Image.replace(edit self, id: Id, take bytes: List<u8>) fails Problem {
  if @item(id).is_axis() { @move_axis(id, bytes) } else { @apply([Patch { id, bytes }]) }
}

// Every table is worked out before anything is written, so a refusal changes nothing.
fn Image.move_axis(edit self, axis: Id, bytes: [u8]) fails Problem {
  @item(axis).check_increasing(bytes)
  var patches = List<Patch>()
  for id, item in @layout.items {
    if id == axis {
      patches.push(Patch { id, bytes })
    } else if item.uses_axis(axis) {
      patches.push(Patch { id, bytes: @resampled(item, @grid_with(item, axis, bytes)) })
    }
  }

  @apply(patches)
}

// Returns the points that an item's axes would have if one axis had these bytes.
fn Image.grid_with(self, item: Item, axis: Id, bytes: [u8]) -> Grid {
  item.grid(id => @item(id).values(if id == axis { bytes } else { @bytes_of(@item(id)) }))
}

// New bytes for one item.
internal data Patch { id: Id, bytes: List<u8> }

internal fn Image.apply(edit self, patches: [Patch]) {
  for patch in patches {
    item = @layout.items[patch.id]
    @bytes[item.start..item.end].copy_from(patch.bytes)
  }
}
