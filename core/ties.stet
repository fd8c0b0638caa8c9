// Works out which changed items have to go to the car together.

import graph { UnionFind }
import ./item { Id, Item }

// Returns the changed items in groups. Each group is in order of address, and the groups are in the
// order of their first items.
pub fn tied_groups(items: [Item], is_changed: [Bool]) -> List<List<Id>> {
  require is_changed.size == items.size

  var ties = UnionFind.new()
  for id, item in items {
    tie(edit ties, is_changed, id, item.row_axis)
    tie(edit ties, is_changed, id, item.column_axis)
    tie(edit ties, is_changed, item.row_axis, item.column_axis)
  }

  lowest = ties.labels(items.size)
  var groups = List.filled(items.size, List<Id>())
  for id in 0..items.size {
    if is_changed[id] { groups[lowest[id]].push(id) }
  }

  groups.retain(group => not group.is_empty())
  groups
}

// An item that hasn't changed is tied to nothing, so no chain of ties goes through it.
fn tie(edit ties: UnionFind, is_changed: [Bool], first: Id?, second: Id?) {
  if first is some(a) and second is some(b) and is_changed[a] and is_changed[b] {
    _ = ties.union(a, b)
  }
}
