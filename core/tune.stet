// The calls that a tuning tool makes.

import ./image { Image }
import ./item { Id }
import ./layout { Layout }
import ./locks { Locks }
import ./problem { Problem }
import ./report { Report }
import ./revert { reverted }
import ./revert_rules { has_table_to_resample, is_revert }
import ./transfer { transfer }
import ./transfer_rules {
  are_true_warnings, is_accounted_for, is_only_moved, is_true_report, keeps_if_unchanged,
  keeps_other_bytes,
}

// A tuning session. Edits go to the working image, and the reference image is there to compare it
// with and to go back to.
pub type Tune { pub readonly working: Image, pub readonly reference: Image, locks: Locks }
  claim identical(@working.layout, @reference.layout)
  claim every pub method except [keep_as_reference] { identical(@reference, old @reference) }
  claim @locks.are_for(@working.layout)
  claim every pub method except [lock, unlock] { @locks == old @locks }
  // No call changes the bytes of a held item: one that is locked, or is an axis of a locked table.
  claim every pub method { @working.keeps_held(old @working, old @locks) }

// Both images start as `bytes`, whose first byte is at the description's base address. It fails if
// an item goes past their end, or if an axis in them isn't strictly increasing.
pub fn Tune.new(take layout: Layout, take bytes: List<u8>) -> Tune fails Problem {
  claim if succeeds {
    result.working.bytes == bytes
      and result.reference.bytes == bytes
      and identical(result.working.layout.items, layout.items)
      and result.locks.is_empty()
  }

  opened = image.open(layout, bytes)
  Tune { working: opened, reference: opened, locks: Locks(opened.layout) }
}

// Stores one physical value, as the nearest step that is within the item's limits. `at` is [] for a
// constant, [point] for an axis or a curve, and [row, column] for a map. Moving a point of an axis
// resamples every table that uses it, and is refused if one of those is locked. A refused edit
// changes nothing.
pub fn Tune.set(edit self, name: Str, value: F64, at: [Int] = []) fails Problem {
  claim if fails { identical(self, old self) }
  claim if succeeds {
    @working.layout.find(name) is some(id)
      and not @locks.has(id)
      and @working.is_edit_of(old @working, id)
      and @working.has_set(old @working, id, at, value)
  }

  claim if @working.layout.find(name) is some(id) and not @working.item(id).is_axis() {
    item = @working.item(id)
    succeeds
      == (not @locks.has(id)
        and item.cell_at(at) succeeds
        and item.encoding.encode(value) is not none)
  }

  claim if fails and @working.layout.find(name) is some(id) {
    @locks.has(id) or @working.cannot_set(id, at, value, @locks)
  }

  @working.set(@unlocked_id(name), at, value, @locks)
}

// Stores all of an item's values, as `set` stores one. A map's go row by row, whichever order
// memory has. If one value is refused, none is stored.
pub fn Tune.set_values(edit self, name: Str, values: [F64]) fails Problem {
  claim if fails { identical(self, old self) }
  claim if succeeds {
    @working.layout.find(name) is some(id)
      and not @locks.has(id)
      and @working.is_edit_of(old @working, id)
      and @working.item(id).holds(@working.bytes_of(@working.item(id)), values)
  }

  claim if @working.layout.find(name) is some(id)
      and not @locks.has(id)
      and @working.item(id).can_hold(values) {
    @working.item(id).encode(values) returns bytes
      and succeeds == (old @working).can_take(id, bytes, @locks)
  }

  id = @unlocked_id(name)
  @working.replace(id, @working.item(id).encode(values), @locks)
}

// Returns the names of the items whose bytes differ from the reference, in order of address.
pub fn Tune.changed(self) -> List<Text> {
  claim every item in @working.layout.items {
    result.has(item.name()) == (@working.bytes_of(item) != @reference.bytes_of(item))
  }

  var names = List<Text>()
  for id, item in @working.layout.items {
    // Without this, the proof takes a long search.
    invariant every other, each in @working.layout.items {
      names.has(each.name())
        == (other < id and @working.bytes_of(each) != @reference.bytes_of(each))
    }

    if @working.bytes_of(item) != @reference.bytes_of(item) { names.push(item.name()) }
  }

  names
}

// Gives one item its reference values. If a table's axes have moved since, those are resampled onto
// the points that it has now. Reverting an axis resamples its tables like any other change to it,
// so revert them afterward to get their exact values back.
pub fn Tune.revert(edit self, name: Str) fails Problem {
  claim if fails { identical(self, old self) }
  claim if succeeds {
    @working.layout.find(name) is some(id)
      and not @locks.has(id)
      and @working.is_edit_of(old @working, id)
  }

  claim if @working.layout.find(name) is some(id) {
    item = @working.item(id)
    if item.is_table() {
      fails or @reference.gives(item, (old @working).grid(item), @working.bytes_of(item))
    } else {
      (fails and (item.is_axis() or @locks.has(id)))
        or (succeeds and @working.bytes_of(item) == @reference.bytes_of(item))
    }
  }

  // It's refused only by a lock, or if a table can't be resampled.
  claim if @working.layout.find(name) is some(id) {
    item = @working.item(id)
    succeeds
      == if @locks.has(id) {
        false
      } else if item.is_table() {
        @reference.resampled(item, (old @working).grid(item)) succeeds
      } else {
        (old @working).can_take(id, @reference.bytes_of(item), @locks)
      }
  }

  id = @unlocked_id(name)
  item = @working.item(id)
  bytes = @reference.resampled(item, @working.grid(item))
  @working.replace(id, bytes, @locks)
}

// Reverts every item but the held ones, which are those that are locked and the axes of locked
// tables. The other tables of a held axis are resampled onto its points, as `revert` does. It
// fails, and changes nothing, only if that would give one of them a value outside its limits.
pub fn Tune.revert_all(edit self) fails Problem {
  claim if fails { identical(self, old self) }
  claim if succeeds { is_revert(@working, old @working, @reference, @locks) }
  claim if fails { has_table_to_resample(old @working, @reference, @locks) }
  claim if @locks.is_empty() { succeeds and identical(@working, old @reference) }

  @working = reverted(@working, @reference, @locks)
}

// Makes the reference a copy of the working image.
pub fn Tune.keep_as_reference(edit self) {
  claim identical(@reference, old @working) and identical(@working, old @working)

  @reference = @working
}

// Carries the values in another firmware's image into the working image, and reports what became of
// each item. Look at the report's warnings before you flash the image, since they refuse nothing.
// It fails, and changes nothing, only if this tune has a lock, or if one of its own tables has to
// follow a tuned axis but holds a value outside its limits. Mend that, and try again.
pub fn Tune.transfer_from(edit self, source: Image) -> Report fails Problem {
  claim if fails { identical(self, old self) }
  claim keeps_other_bytes(old @working, @working)

  claim if not @locks.is_empty() { fails }

  // Without locks, firmware whose tables were only rearranged is never refused.
  claim if fails and @locks.is_empty() {
    any item in @working.layout.items {
      item.is_table() and not is_only_moved(source, @working, item)
    }
  }

  claim if succeeds {
    every item in @working.layout.items {
      keeps_if_unchanged(source, old @working, item, @working.bytes_of(item))
    }
  }

  claim if succeeds { is_true_report(result, source, old @working, @working) }
  claim if succeeds {
    are_true_warnings(result.warnings, result.entries, old @working, @working)
  }

  // Nothing is lost silently.
  claim if succeeds {
    every item in source.layout.items {
      is_accounted_for(item, result.left_behind(), source, @working)
    }
  }

  if @locks.first() is some(id) { fail @working.item(id).problem(:locked) }
  transfer(source, edit @working)
}

// Keeps an item's bytes in the working image as they are now, until it's unlocked. A table holds
// its axes too.
pub fn Tune.lock(edit self, name: Str) fails Problem {
  claim succeeds == (@working.layout.find(name) is not none)
  claim @has_set_lock(old self, name, true)

  @locks.set(@working.id_of(name), true)
}

pub fn Tune.unlock(edit self, name: Str) fails Problem {
  claim succeeds == (@working.layout.find(name) is not none)
  claim @has_set_lock(old self, name, false)

  @locks.set(@working.id_of(name), false)
}

// Whether any item of this name is locked or unlocked as given, and all else is as it was.
spec fn Tune.has_set_lock(self, before: Tune, name: Str, is_locked: Bool) -> Bool {
  identical(@working, before.working)
    and identical(@reference, before.reference)
    and every id, item in @working.layout.items {
      @locks.has(id) == if item.name() == name { is_locked } else { before.locks.has(id) }
    }
}

// Returns the names of the locked items, in order of address.
pub fn Tune.locked(self) -> List<Text> {
  claim every id, item in @working.layout.items { result.has(item.name()) == @locks.has(id) }

  var names = List<Text>()
  for id, item in @working.layout.items {
    if @locks.has(id) { names.push(item.name()) }
  }

  names
}

fn Tune.unlocked_id(self, name: Str) -> Id fails Problem {
  id = @working.id_of(name)
  if @locks.has(id) { fail @working.item(id).problem(:locked) }
  id
}
