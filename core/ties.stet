// Works out which changed items have to go to the car together.

import graph { UnionFind }
import ./item { Id, Item }
import ./tie_rules { are_groups, are_tied, groups_keep_ties, is_rising }

// Returns the changed items in groups. Each group is in order of address, and the groups are in the
// order of their first items.
pub fn tied_groups(items: [Item], is_changed: [Bool]) -> List<List<Id>> {
  require is_changed.size == items.size
  claim are_groups(result, is_changed)
  claim groups_keep_ties(result, items, is_changed)

  var ties = UnionFind.new()
  for id, item in items {
    invariant every first: Id, second: Id {
      if are_tied(items[..id], is_changed, first, second) {
        ties.smallest_in_set(first) == ties.smallest_in_set(second)
      }
    }

    tie(edit ties, is_changed, id, item.row_axis)
    tie(edit ties, is_changed, id, item.column_axis)
    tie(edit ties, is_changed, item.row_axis, item.column_axis)
  }

  grouped_by(ties.labels(items.size), is_changed)
}

// An item that hasn't changed is tied to nothing, so no chain of ties goes through it.
fn tie(edit ties: UnionFind, is_changed: [Bool], first: Id?, second: Id?) {
  if first is some(a) and second is some(b) and is_changed[a] and is_changed[b] {
    _ = ties.union(a, b)
  }
}

// Groups the changed items, given the lowest item that each one is tied to.
fn grouped_by(lowest: [Id], is_changed: [Bool]) -> List<List<Id>> {
  require lowest.size == is_changed.size
  claim are_groups(result, is_changed)
  claim every group in result {
    every id in group {
      every other in 0..lowest.size {
        if is_changed[other] and lowest[other] == lowest[id] { group.has(other) }
      }
    }
  }

  var groups = List.filled(lowest.size, List<Id>())
  for id, first in lowest {
    invariant every label, group in groups {
      is_rising(group) and every member in group {
        member < id and is_changed[member] and lowest[member] == label
      }
    }

    invariant every done in 0..id {
      if is_changed[done] {
        lowest[done] < groups.size and groups[lowest[done]].has(done)
      }
    }

    if is_changed[id] { groups[first].push(id) }
  }

  groups.retain(group => not group.is_empty())
  groups
}
