// Which items have to go to the car together, for claims to use. None of this calls the code that
// groups them. `is_changed` says by id which items differ between the car and the image.

import ./item { Id, Item }

// Two items are tied if both have changed and they are parts of one table. They share a batch.
pub spec fn are_tied(items: [Item], is_changed: [Bool], first: Id, second: Id) -> Bool {
  is_changed.get(first) == true
    and is_changed.get(second) == true
    and any id, item in items { is_part_of(first, id, item) and is_part_of(second, id, item) }
}

// An item's parts are itself and its axes.
pub spec fn is_part_of(member: Id, id: Id, item: Item) -> Bool {
  member == id or item.uses_axis(member)
}

// Whether each group has both of two tied items, or neither.
pub spec fn groups_keep_ties(groups: [List<Id>], items: [Item], is_changed: [Bool]) -> Bool {
  every group in groups {
    every first: Id, second: Id {
      if are_tied(items, is_changed, first, second) { group.has(first) == group.has(second) }
    }
  }
}

// Whether each changed item is in just one group, once, and no other item is in any.
pub spec fn are_groups(groups: [List<Id>], is_changed: [Bool]) -> Bool {
  (every group in groups {
    is_rising(group) and every id in group { id < is_changed.size and is_changed[id] }
  })
    and (every id in 0..is_changed.size {
      not is_changed[id] or any group in groups { group.has(id) }
    })
    and every later in 0..groups.size {
      every earlier in 0..later {
        every id in groups[earlier] { not groups[later].has(id) }
      }
    }
}

pub spec fn is_rising(ids: [Id]) -> Bool {
  every later in 0..ids.size {
    every earlier in 0..later { ids[earlier] < ids[later] }
  }
}
