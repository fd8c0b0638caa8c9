// What may be true of a set of locks, for claims to use.

part of locks

// Whether there's a flag for each of a layout's items.
pub spec fn Locks.are_for(self, layout: Layout) -> Bool { @is_locked.size == layout.items.size }

pub spec fn Locks.is_empty(self) -> Bool { not @is_locked.has(true) }

// Whether a locked table uses an axis.
pub spec fn Locks.has_table_on(self, layout: Layout, axis: Id) -> Bool {
  any id, item in layout.items { @has(id) and item.uses_axis(axis) }
}

pub spec fn Locks.is_held(self, layout: Layout, id: Id) -> Bool {
  @has(id) or @has_table_on(layout, id)
}
