// Which items are locked, and which are held. An item is locked if the user has locked it. It's
// held if it's locked or is an axis of a locked table, since a table's values only mean something
// at its axes' points. Nothing may change the bytes of a held item.

part lock_rules

import ./item { Id }
import ./layout { Layout }

// It has a flag for each item of a layout, by id.
pub type Locks { is_locked: List<Bool> }

pub fn Locks.new(layout: Layout) -> Locks {
  claim result.are_for(layout) and result.is_empty()

  Locks { is_locked: List.filled(layout.items.size, false) }
}

pub fn Locks.has(self, id: Id) -> Bool {
  require id < @is_locked.size
  claim never panics

  @is_locked[id]
}

pub fn Locks.set(edit self, id: Id, is_locked: Bool) { @is_locked[id] = is_locked }

// Returns the locked item with the lowest address.
pub fn Locks.first(self) -> Id? { @is_locked.find(true) }

// Returns the locked table with the lowest address, of those that use an axis.
pub fn Locks.first_table_on(self, layout: Layout, axis: Id) -> Id? {
  proved require @are_for(layout)
  claim (result is not none) == @has_table_on(layout, axis)
  claim if result is some(id) {
    id < layout.items.size and @has(id) and layout.items[id].uses_axis(axis)
  }

  for id, item in layout.items {
    if @has(id) and item.uses_axis(axis) { return id }
  }

  none
}

// Returns the held items. An axis is repeated if it has several locked tables.
pub fn Locks.held(self, layout: Layout) -> List<Id> {
  proved require @are_for(layout)
  claim every id in result { id < layout.items.size }
  claim every id in 0..layout.items.size { result.has(id) == @is_held(layout, id) }

  var held = List<Id>()
  for id, item in layout.items {
    invariant every done in 0..id {
      if @has(done) {
        held.has(done) and every axis in 0..layout.items.size {
          if layout.items[done].uses_axis(axis) { held.has(axis) }
        }
      }
    }

    invariant every each in held { each < layout.items.size and @is_held(layout, each) }

    if not @has(id) { continue }
    held.push(id)
    if item.row_axis is some(axis) { held.push(axis) }
    if item.column_axis is some(axis) { held.push(axis) }
  }

  held
}
