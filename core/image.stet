// A controller's memory, together with the layout that gives it meaning. This file opens and reads
// an image. Only its parts editing.stet and patches.stet change one.

part editing, patches, plan_for, image_rules, editing_rules, proofs/image

import ./item { Id, Item }
import ./layout { Layout }
import ./problem { Problem }
import ./resample { Grid }

pub type Image { pub readonly layout: Frozen<Layout>, pub readonly bytes: List<u8> }
  claim every item in @layout.items { item.end <= @bytes.size }
  // Every axis is strictly increasing, as it's stored.
  claim every item in @layout.items {
    if item.is_axis() { item.is_increasing(@bytes[item.start..item.end]) }
  }

// The bytes start at the base address, and may go on past the last item. Values that are outside
// their limits are accepted, since otherwise they couldn't be mended.
pub fn open(take layout: Layout, take bytes: List<u8>) -> Image fails Problem {
  for item in layout.items {
    if item.end > bytes.size { fail item.problem(:past_end_of_image) }
    if item.is_axis() { item.check_increasing(bytes[item.start..item.end]) }
  }

  Image { layout: Frozen.of(layout), bytes }
}

// Returns one physical value. `at` is [] for a constant, [point] for an axis or a curve, and
// [row, column] for a map.
pub fn Image.get(self, name: Str, at: [Int] = []) -> F64 fails Problem {
  claim if @layout.find(name) is some(id) {
    item = @item(id)
    if item.cell_at(at) succeeds {
      item.cell_at(at) returns (row, column)
        and succeeds
        and identical(result, item.value(@bytes_of(item), row, column))
    } else {
      fails
    }
  } else {
    fails
  }

  item = @item(@id_of(name))
  (row, column) = item.cell_at(at)
  item.value(@bytes_of(item), row, column)
}

// Returns all of an item's physical values. A map's go row by row, whichever order memory has.
pub fn Image.values(self, name: Str) -> List<F64> fails Problem {
  claim if @layout.find(name) is some(id) {
    succeeds and identical(result, @item(id).values(@bytes_of(@item(id))))
  } else {
    fails
  }

  item = @item(@id_of(name))
  item.values(@bytes_of(item))
}

// Returns [] for a constant, [points] for an axis or a curve, and [rows, columns] for a map.
pub fn Image.shape(self, name: Str) -> List<Int> fails Problem { @item(@id_of(name)).shape() }

internal fn Image.id_of(self, name: Str) -> Id fails Problem {
  @layout.find(name) else fail Problem { item: name, reason: :unknown_item }
}

internal fn Image.item(self, id: Id) -> read Item { @layout.items[id] }

internal fn Image.has_axes_of(self, item: Item) -> Bool {
  max(item.row_axis else -1, item.column_axis else -1) < @layout.items.size
}

internal fn Image.bytes_of(self, item: Item) -> [u8] { @bytes[item.start..item.end] }

// Returns the points that an item's axes have in this image.
internal fn Image.grid(self, item: Item) -> Grid {
  require @has_axes_of(item)
  claim never panics
  claim terminates
  claim @are_points_of(item.row_axis, result.rows)
    and @are_points_of(item.column_axis, result.columns)

  item.grid(axis => @item(axis).values(@bytes_of(@item(axis))))
}

// Returns the bytes that an item would have if its axes had these points.
internal fn Image.resampled(self, item: Item, grid: Grid) -> List<u8> fails Problem {
  claim if succeeds { result == @bytes_of(item) or item.is_within_limits(result) }
  claim if succeeds { @gives(item, grid, result) }
  claim if grid == @grid(item) { succeeds }

  current = @grid(item)
  if grid == current { return copy @bytes_of(item) }
  item.encode_resampled(item.values(@bytes_of(item)), current, grid)
}
