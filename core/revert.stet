// Reverts all of an image but its locked items. A table's values only mean something at its axes'
// points, so a locked table holds its axes, and the other tables of an axis that stays follow it.

part proofs/revert

import ./image { Image, Patch, is_in_order }
import ./item { Id, Item }
import ./problem { Problem }
import ./resample { Grid }

// Returns the reference, apart from the items that have to stay as they are in the working image.
// The tables of an axis that stays are resampled onto its points, and it fails if one can't be.
pub fn reverted(working: Image, reference: Image, locks: [Bool]) -> Image fails Problem {
  proved require are_alike(working, reference, locks)
  claim if succeeds { result.keeps_locked(working, locks) }
  claim if succeeds { is_revert(result, working, reference, locks) }
  claim if fails { has_moved_axis_under_lock(working, reference, locks) }
  claim if not locks.has(true) { succeeds and identical(result, reference) }

  if not locks.has(true) {
    prove every item in reference.layout.items { reference.grid(item) == reference.grid(item) }
    prove every id in 0..locks.size { not working.is_under_lock(id, locks) }
    return reference
  }

  stays = staying(working, locks)
  image = mixed(working, reference, stays)
  prove every id, item in working.layout.items {
    identical(image.grid(item), grid_after(working, reference, item, stays))
  } by {
    ends_up_with_grid(working, reference, image, stays, id)
  }

  image
}

// Returns the reference with the working image's bytes for the items that stay, and with its other
// tables at the points that their axes then have.
fn mixed(working: Image, reference: Image, stays: [Bool]) -> Image fails Problem {
  proved require are_alike(working, reference, stays)
  claim if succeeds { identical(result.layout, working.layout) }
  claim if succeeds {
    every id, item in working.layout.items {
      is_mixed(working, reference, stays, id, result.bytes_of(item))
    }
  }

  claim if fails {
    any id, item in working.layout.items {
      not stays[id] and uses_moved_axis(working, reference, item, stays)
    }
  }

  var patches = List<Patch>()
  for id, item in working.layout.items {
    invariant every patch in patches {
      patch.id < id
        and reference.accepts(patch.id, patch.bytes)
        and (stays[patch.id] or working.item(patch.id).is_table())
    }

    invariant is_in_order(patches)
    invariant every done in 0..id {
      not (stays[done] or working.item(done).is_table()) or any patch in patches {
        patch.id == done and is_mixed(working, reference, stays, done, patch.bytes)
      }
    }

    if stays[id] {
      patches.push(Patch { id, bytes: working.bytes_of(item) })
    } else if item.is_table() {
      grid = grid_after(working, reference, item, stays)
      proof keeps_grid(working, reference, stays, id)
      patches.push(Patch { id, bytes: reference.resampled(item, grid) })
    }
  }

  var image = copy reference
  image.apply(patches)
  prove every id, item in working.layout.items {
    stays[id] or item.is_table() or image.bytes_of(item) == reference.bytes_of(item)
  }

  image
}

// Says by id which items stay: the locked ones, and the axes of the locked tables.
fn staying(image: Image, locks: [Bool]) -> List<Bool> {
  proved require locks.size == image.layout.items.size
  claim result.size == locks.size
  claim every id in 0..locks.size { result[id] == image.is_under_lock(id, locks) }

  var stays = copy locks
  for id, item in image.layout.items {
    if not locks[id] { continue }
    if item.row_axis is some(axis) { stays[axis] = true }
    if item.column_axis is some(axis) { stays[axis] = true }
  }

  stays
}

// Returns the points that an item's axes have once those that don't stay are reverted.
fn grid_after(working: Image, reference: Image, item: Item, stays: [Bool]) -> Grid {
  proved require are_alike(working, reference, stays) and working.has_axes_of(item)
  claim never panics
  claim terminates

  item.grid(id => {
    axis = working.item(id)
    axis.values(if stays[id] { working.bytes_of(axis) } else { reference.bytes_of(axis) })
  })
}

spec fn are_alike(working: Image, reference: Image, locks: [Bool]) -> Bool {
  identical(working.layout, reference.layout) and locks.size == working.layout.items.size
}

// Whether each item has the working image's bytes if a lock bears on it, and otherwise the
// reference's values. A table has those at the points that its axes end up with, so none is left on
// the wrong axes. This leaves no choice that could depend on where the items lie.
pub spec fn is_revert(after: Image, working: Image, reference: Image, locks: [Bool]) -> Bool {
  identical(after.layout, working.layout) and every id, item in after.layout.items {
    bytes = after.bytes_of(item)
    if working.is_under_lock(id, locks) {
      bytes == working.bytes_of(item)
    } else if item.is_table() {
      reference.gives(item, after.grid(item), bytes)
    } else {
      bytes == reference.bytes_of(item)
    }
  }
}

// Whether a table that isn't locked uses an axis that has moved, and that a lock bears on.
pub spec fn has_moved_axis_under_lock(working: Image, reference: Image, locks: [Bool]) -> Bool {
  any user, item in working.layout.items {
    not locks[user] and any id, axis in working.layout.items {
      item.uses_axis(id)
        and working.bytes_of(axis) != reference.bytes_of(axis)
        and working.is_under_lock(id, locks)
    }
  }
}
