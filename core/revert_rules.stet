// What reverting everything has to do, for claims to use. None of this calls the revert's own code.

import ./image { Image }
import ./locks { Locks }

// Whether each item has the working image's bytes if it's held, and otherwise the reference's
// values. A table has those at the points that its axes end up with, so none is left on the wrong
// axes. This leaves no choice that could depend on where the items lie.
pub spec fn is_revert(after: Image, working: Image, reference: Image, locks: Locks) -> Bool {
  identical(after.layout, working.layout) and every id, item in after.layout.items {
    bytes = after.bytes_of(item)
    if locks.is_held(working.layout, id) {
      bytes == working.bytes_of(item)
    } else if item.is_table() {
      reference.gives(item, after.grid(item), bytes)
    } else {
      bytes == reference.bytes_of(item)
    }
  }
}

// Whether a table that isn't locked uses a held axis that has moved.
pub spec fn has_table_to_resample(working: Image, reference: Image, locks: Locks) -> Bool {
  any user, item in working.layout.items {
    not locks.has(user) and any id, axis in working.layout.items {
      item.uses_axis(id)
        and working.bytes_of(axis) != reference.bytes_of(axis)
        and locks.is_held(working.layout, id)
    }
  }
}
