// A controller's memory, together with the layout that gives it meaning.

import ./item { Id, Item }
import ./layout { Layout }
import ./problem { Problem }

pub type Image { pub readonly layout: Frozen<Layout>, pub readonly bytes: List<u8> }

// The bytes start at the base address, and may go on past the last item. Values that are outside
// their limits are accepted, since otherwise they couldn't be mended.
pub fn open(take layout: Layout, take bytes: List<u8>) -> Image fails Problem {
  for item in layout.items {
    if item.end > bytes.size { fail item.problem(:past_end_of_image) }
    if item.is_axis() { item.check_increasing(bytes[item.start..item.end]) }
  }

  Image { layout: Frozen.of(layout), bytes }
}

// Returns one physical value. `at` is [] for a constant, [point] for an axis or a curve, and
// [row, column] for a map.
pub fn Image.get(self, name: Str, at: [Int] = []) -> F64 fails Problem {
  item = @item(@id_of(name))
  (row, column) = item.cell_at(at)
  item.value(@bytes_of(item), row, column)
}

// Returns all of an item's physical values. A map's go row by row, whichever order memory has.
pub fn Image.values(self, name: Str) -> List<F64> fails Problem {
  item = @item(@id_of(name))
  item.values(@bytes_of(item))
}

// Returns [] for a constant, [points] for an axis or a curve, and [rows, columns] for a map.
pub fn Image.shape(self, name: Str) -> List<Int> fails Problem { @item(@id_of(name)).shape() }

internal fn Image.id_of(self, name: Str) -> Id fails Problem {
  @layout.find(name) else fail Problem { item: name, reason: :unknown_item }
}

internal fn Image.item(self, id: Id) -> read Item { @layout.items[id] }

internal fn Image.bytes_of(self, item: Item) -> [u8] { @bytes[item.start..item.end] }
