// Works out which changed items have to go to the car together.

import graph { UnionFind }
import ./item { Id, Item }

// Returns the changed items in groups. Each group is in order of address, and the groups are in the
// order of their first items.
pub fn tied_groups(items: [Item], is_changed: [Bool]) -> List<List<Id>> {
  require is_changed.size == items.size

  var ties = UnionFind.new()
  for id, item in items {
    tie(edit ties, is_changed, id, item.row_axis)
    tie(edit ties, is_changed, id, item.column_axis)
    tie(edit ties, is_changed, item.row_axis, item.column_axis)
  }

  lowest = ties.labels(items.size)
  changed = List.filled_by(items.size, id => Id(id)).filter(id => is_changed[id])
  changed.group_by(id => lowest[id]).values()
}

// An item that hasn't changed is tied to nothing, so no chain of ties goes through it.
fn tie(edit ties: UnionFind, is_changed: [Bool], first: Id?, second: Id?) {
  if first is some(a) and second is some(b) and is_changed[a] and is_changed[b] {
    _ = ties.union(a, b)
  }
}
