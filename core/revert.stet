// Reverts all of an image but its held items, which locks.stet defines.

part proofs/revert

import ./image { Image, Patch, gives_its_own_bytes, is_in_order }
import ./item { Id }
import ./locks { Locks }
import ./problem { Problem }
import ./revert_rules { has_table_to_resample, is_revert }

// Returns the reference, but with the working image's bytes for the held items. The other tables of
// a held axis are resampled onto its points, and it fails if one can't be.
pub fn reverted(working: Image, reference: Image, locks: Locks) -> Image fails Problem {
  proved require identical(working.layout, reference.layout), locks.are_for(working.layout)
  claim if succeeds { result.keeps_held(working, locks) }
  claim if succeeds { is_revert(result, working, reference, locks) }
  claim if fails { has_table_to_resample(working, reference, locks) }
  claim if locks.is_empty() { succeeds and identical(result, reference) }

  if locks.first() is none {
    // Each table is already at its own points, so its bytes count as the reference's values there.
    proof gives_its_own_bytes(reference)
    return reference
  }

  var image = with_held_items(working, reference, locks)
  spec before = image
  proof only_held_axes_differ(before, working, reference, locks)
  patches = unlocked_tables_for(image, reference, locks)
  image.apply(patches)
  proof tables_finish_the_revert(before, image, working, reference, locks, patches)
  image
}

// Returns the reference with the working image's bytes for the held items. That settles every axis,
// but leaves the unlocked tables as they were for the reference's points.
fn with_held_items(working: Image, reference: Image, locks: Locks) -> Image {
  proved require identical(working.layout, reference.layout), locks.are_for(working.layout)
  claim has_held_items(result, working, reference, locks)

  var image = copy reference
  held = locks.held(working.layout)
  for done, id in held {
    invariant every each, item in working.layout.items {
      image.bytes_of(item)
        == if held[..done].has(each) { working.bytes_of(item) } else { reference.bytes_of(item) }
    }

    image.put(id, working.bytes_of(working.item(id)))
  }

  image
}

// Returns a patch for each unlocked table, with the reference's values at the image's points.
fn unlocked_tables_for(image: Image, reference: Image, locks: Locks) -> List<Patch> fails Problem {
  proved require identical(image.layout, reference.layout), locks.are_for(image.layout)
  claim if succeeds {
    are_table_patches(result, image, reference, locks, image.layout.items.size)
  }

  claim if fails {
    any id, item in image.layout.items {
      not locks.has(id) and image.grid(item) != reference.grid(item)
    }
  }

  var patches = List<Patch>()
  for id, item in image.layout.items {
    invariant are_table_patches(patches, image, reference, locks, id)

    if item.is_table() and not locks.has(id) {
      patches.push(Patch { id, bytes: reference.resampled(item, image.grid(item)) })
    }
  }

  patches
}
