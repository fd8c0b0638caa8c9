// Works out which changed items have to go to the car together.

import graph { UnionFind }
import ./item { Id, Item }

// Returns the changed items in groups. Each group is in order of address, and the groups are in the
// order of their first items.
pub fn tied_groups(items: [Item], is_changed: [Bool]) -> List<List<Id>> {
  require is_changed.size == items.size
  claim are_groups(result, is_changed)
  claim every group in result {
    every id, item in items { keeps_whole(group, is_changed, id, item) }
  }

  var ties = UnionFind.new()
  for id, item in items {
    invariant every done in 0..id {
      are_tied(ties, is_changed, done, items[done].row_axis)
        and are_tied(ties, is_changed, done, items[done].column_axis)
        and are_tied(ties, is_changed, items[done].row_axis, items[done].column_axis)
    }

    tie(edit ties, is_changed, id, item.row_axis)
    tie(edit ties, is_changed, id, item.column_axis)
    tie(edit ties, is_changed, item.row_axis, item.column_axis)
  }

  grouped_by(ties.labels(items.size), is_changed)
}

// An item that hasn't changed is tied to nothing, so no chain of ties goes through it.
fn tie(edit ties: UnionFind, is_changed: [Bool], first: Id?, second: Id?) {
  if first is some(a) and second is some(b) and is_changed[a] and is_changed[b] {
    _ = ties.union(a, b)
  }
}

// Groups the changed items, given the lowest item that each one is tied to.
fn grouped_by(lowest: [Id], is_changed: [Bool]) -> List<List<Id>> {
  require lowest.size == is_changed.size
  claim are_groups(result, is_changed)
  claim every group in result {
    every id in group {
      every other in 0..lowest.size {
        if is_changed[other] and lowest[other] == lowest[id] { group.has(other) }
      }
    }
  }

  var groups = List.filled(lowest.size, List<Id>())
  for id, first in lowest {
    invariant every label, group in groups {
      is_rising(group) and every member in group {
        member < id and is_changed[member] and lowest[member] == label
      }
    }

    invariant every done in 0..id {
      if is_changed[done] {
        lowest[done] < groups.size and groups[lowest[done]].has(done)
      }
    }

    if is_changed[id] { groups[first].push(id) }
  }

  groups.retain(group => not group.is_empty())
  groups
}

// Whether each changed item is in just one group, once, and no other item is in any.
pub spec fn are_groups(groups: [List<Id>], is_changed: [Bool]) -> Bool {
  (every group in groups {
    is_rising(group) and every id in group { id < is_changed.size and is_changed[id] }
  })
    and (every id in 0..is_changed.size {
      not is_changed[id] or any group in groups { group.has(id) }
    })
    and every later in 0..groups.size {
      every earlier in 0..later {
        every id in groups[earlier] { not groups[later].has(id) }
      }
    }
}

pub spec fn is_rising(ids: [Id]) -> Bool {
  every later in 0..ids.size {
    every earlier in 0..later { ids[earlier] < ids[later] }
  }
}

// Whether a group has all that has changed of an item and its axes, or none of it.
pub spec fn keeps_whole(group: [Id], is_changed: [Bool], id: Id, item: Item) -> Bool {
  has_both_or_neither(group, is_changed, id, item.row_axis)
    and has_both_or_neither(group, is_changed, id, item.column_axis)
    and has_both_or_neither(group, is_changed, item.row_axis, item.column_axis)
}

pub spec fn has_both_or_neither(group: [Id], is_changed: [Bool], first: Id?, second: Id?) -> Bool {
  if first is some(a)
      and second is some(b)
      and is_changed.get(a) == true
      and is_changed.get(b) == true {
    group.has(a) == group.has(b)
  }
}

spec fn are_tied(ties: UnionFind, is_changed: [Bool], first: Id?, second: Id?) -> Bool {
  if first is some(a)
      and second is some(b)
      and is_changed.get(a) == true
      and is_changed.get(b) == true {
    ties.smallest_in_set(a) == ties.smallest_in_set(b)
  }
}
