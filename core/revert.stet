// Reverts all of an image but its locked items. A table's values only mean something at its axes'
// points, so a lock on either one has a bearing on the other.

import ./image { Image, Patch }
import ./item { Id, Item }
import ./problem { Problem }
import ./resample { Grid }

// Returns the reference, apart from the items that have to stay as they are in the working image.
// The tables of an axis that stays are resampled onto its points, and it fails if one can't be.
pub fn reverted(working: Image, reference: Image, locks: [Bool]) -> Image fails Problem {
  if not locks.has(true) { return reference }

  stays = staying(working, reference, locks)
  var patches = List<Patch>()
  for id, item in working.layout.items {
    if stays[id] {
      patches.push(Patch { id, bytes: working.bytes_of(item) })
    } else if item.is_table() {
      grid = grid_after(working, reference, item, stays)
      patches.push(Patch { id, bytes: reference.resampled(item, grid) })
    }
  }

  var image = copy reference
  image.apply(patches)
  image
}

// Says by id which items stay: the locked ones, and each axis that a locked table needs.
fn staying(working: Image, reference: Image, locks: [Bool]) -> List<Bool> {
  var stays = copy locks

  // An axis that stays for one table changes the points of the others, so they're looked at again.
  loop {
    var is_settled = true
    for id, item in working.layout.items {
      if locks[id] and needed_axis(working, reference, item, stays) is some(axis) {
        stays[axis] = true
        is_settled = false
      }
    }

    if is_settled { return stays }
  }
}

// Returns one more axis that has to stay, if an item would change otherwise.
fn needed_axis(working: Image, reference: Image, item: Item, stays: [Bool]) -> Id? {
  column_axis = try item.column_axis
  var grid = grid_after(working, reference, item, stays)
  if working.is_unchanged_at(item, grid) { return none }

  grid.columns = working.grid(item).columns
  if working.is_unchanged_at(item, grid) { column_axis } else { item.row_axis }
}

// Returns the points that an item's axes have once those that don't stay are reverted.
fn grid_after(working: Image, reference: Image, item: Item, stays: [Bool]) -> Grid {
  item.grid(id => {
    axis = working.item(id)
    axis.values(if stays[id] { working.bytes_of(axis) } else { reference.bytes_of(axis) })
  })
}
