// Carries a tune from one firmware's image into another's. Items are matched by name.
//
// An item takes one of two paths: a constant or an axis depends on no other item, and a table
// depends on the points that its axes end up with. On each path, `carry_` settles what becomes of
// the item, and `fit_` tries to store the tuned values of one that has been redefined.

part proofs/transfer

import ./image { Image, Patch }
import ./item { Id, Item, same_words_increase_alike, same_words_read_alike }
import ./matching { check_comparable, is_turned, is_unchanged }
import ./problem { Problem }
import ./report { Entry, Obstacle, Outcome, Report }
import ./resample { Grid, transpose }
import ./transfer_rules {
  are_true_warnings, has_same_axes, is_largest_change, is_only_moved, keeps_other_bytes,
  is_same_definition, is_true_outcome, is_true_report, keeps_if_unchanged, lists_removed, pair_of,
  rounded, would_increase,
}
import ./warnings { warnings_for }

// The bytes that an item of the new firmware gets, and where they came from.
type Carried { bytes: List<u8>, outcome: Outcome }

// Every item is worked out before anything is written, so a failure changes nothing.
pub fn transfer(source: Image, edit target: Image) -> Report fails Problem {
  claim if fails { identical(target, old target) }
  claim if fails {
    any item in target.layout.items { item.is_table() and not is_only_moved(source, target, item) }
  }

  claim identical(target.layout, old target.layout) and keeps_other_bytes(old target, target)
  claim if succeeds {
    every item in target.layout.items {
      keeps_if_unchanged(source, old target, item, target.bytes_of(item))
    }
  }

  claim if succeeds { is_true_report(result, source, old target, target) }
  claim if succeeds {
    are_true_warnings(result.warnings, result.entries, old target, target)
  }

  var patches = List<Patch>(), entries = List<Entry>()
  for id, item in target.layout.items {
    invariant patches.size == id and entries.size == id

    invariant every done in 0..id {
      is_carried_axis(source, target, target.item(done), patches[done].bytes)
    }

    invariant every done in 0..id {
      keeps_if_unchanged(source, target, target.item(done), patches[done].bytes)
    }

    invariant every done, patch in patches {
      patch.id == done and target.accepts(done, patch.bytes)
    }

    Carried { bytes, outcome } = work_out(source, target, id)
    patches.push(Patch { id, bytes })
    entries.push(Entry { item: item.name(), outcome })
  }

  before = copy target
  target.apply(patches)

  prove every id, item in target.layout.items {
    is_true_outcome(
      entries[id].outcome,
      source,
      before,
      item,
      target.grid(item),
      target.bytes_of(item),
    )
  } by {
    ends_up_with_grid(source, before, target, item)
    prove target.bytes_of(item) == patches[id].bytes
    ends_up_true(source, before, target, id, entries[id].outcome, patches[id].bytes)
  }

  entries.append(removed(source, target))
  warnings = warnings_for(entries, before, target)
  Report { entries, warnings }
}

// Returns an entry for each item that only the old firmware has.
fn removed(source: Image, target: Image) -> List<Entry> {
  claim lists_removed(result, source, target)

  var entries = List<Entry>()
  for item in source.layout.items {
    if target.layout.find(item.name()) is none {
      entries.push(Entry { item: item.name(), outcome: :left_behind(:removed) })
    }
  }

  entries
}

// Returns what an item will get, by the path for its kind.
fn work_out(source: Image, target: Image, id: Id) -> Carried fails Problem {
  proved require id < target.layout.items.size
  claim if fails {
    target.item(id).is_table() and not is_only_moved(source, target, target.item(id))
  }

  claim if succeeds { target.accepts(id, result.bytes) }
  claim if succeeds {
    keeps_if_unchanged(source, target, target.item(id), result.bytes)
  }

  claim if succeeds { is_carried(source, target, id, result.outcome, result.bytes) }
  claim if succeeds {
    is_carried_axis(source, target, target.item(id), result.bytes)
  }

  item = target.item(id)
  if item.is_table() {
    carry_table(source, target, item)
  } else {
    carry_constant_or_axis(source, target, item)
  }
}

// One that is new or can't follow keeps its own bytes, so this never fails.
fn carry_constant_or_axis(source: Image, target: Image, item: Item) -> Carried {
  proved require target.has(item) and not item.is_table()
  claim result.bytes.size == item.end - item.start
  claim if item.is_axis() { item.is_increasing(result.bytes) }
  claim keeps_if_unchanged(source, target, item, result.bytes)
  claim is_true_outcome(result.outcome, source, target, item, target.grid(item), result.bytes)

  id = source.layout.find(item.name())
    else return Carried { bytes: target.bytes_of(item), outcome: :added }

  tuned = source.item(id)
  if item.is_defined_like(tuned) { return copied(source, tuned, item) }
  fit_constant_or_axis(source, tuned, target, item) catch obstacle {
    Carried { bytes: target.bytes_of(item), outcome: :left_behind(obstacle) }
  }
}

// Converts the tuned values, or fails with what leaves the item behind.
fn fit_constant_or_axis(source: Image, tuned: Item, target: Image, item: Item) -> Carried
    fails Obstacle {
  proved require source.has(tuned) and target.has(item)
  proved require not item.is_table() and not is_same_definition(tuned.definition, item.definition)
  spec pair = pair_of(source, tuned, target, item)
  claim if succeeds {
    pair.has_followed(result.outcome, target.grid(item), result.bytes)
  }

  claim if succeeds and item.is_axis() { item.is_increasing(result.bytes) }
  claim if fails obstacle { pair.is_stopped_by(obstacle, target.grid(item)) }

  check_comparable(source, tuned, target, item)
  values = tuned.values(source.bytes_of(tuned))
  carried = converted(tuned, item, values)
  if item.is_axis() {
    proof increases_as_stored(item, carried.bytes, item.adopted(values, tuned))
    item.check_increasing(carried.bytes) catch problem { fail Obstacle.refused(problem) }
  }

  carried
}

// A table that is new or can't follow has its own values resampled onto the points that its axes
// end up with. It fails if those can't follow either.
fn carry_table(source: Image, target: Image, item: Item) -> Carried fails Problem {
  proved require target.has(item) and item.is_table()
  claim if fails { not is_only_moved(source, target, item) }
  claim if succeeds { result.bytes.size == item.end - item.start }
  claim if succeeds { keeps_if_unchanged(source, target, item, result.bytes) }
  claim if succeeds and carried_grid(source, target, item) returns grid {
    is_true_outcome(result.outcome, source, target, item, grid, result.bytes)
  }

  id = source.layout.find(item.name()) else return Carried {
    bytes: target.resampled(item, carried_grid(source, target, item)),
    outcome: :added,
  }

  tuned = source.item(id)
  proof finds_unchanged(source, tuned, target, item)
  if is_unchanged(source, tuned, target, item) {
    proof keeps_grid(source, tuned, target, item)
    return copied(source, tuned, item)
  }

  grid = carried_grid(source, target, item)
  fit_table(source, tuned, target, item, grid) catch obstacle {
    Carried { bytes: target.resampled(item, grid), outcome: :left_behind(obstacle) }
  }
}

// Puts the tuned values on the points in `grid`, or fails with what leaves the table behind. They
// are resampled if those points are new, and otherwise copied or converted.
fn fit_table(source: Image, tuned: Item, target: Image, item: Item, grid: Grid) -> Carried
    fails Obstacle {
  proved require source.has(tuned) and target.has(item) and item.is_table()
  proved require item.is_sized_for(grid)
  spec pair = pair_of(source, tuned, target, item)
  claim if succeeds { pair.has_followed(result.outcome, grid, result.bytes) }
  claim if fails obstacle { pair.is_stopped_by(obstacle, grid) }

  check_comparable(source, tuned, target, item)
  var values = tuned.values(source.bytes_of(tuned)), tuned_grid = source.grid(tuned)
  if is_turned(source, tuned, target, item) {
    values = transpose(values, tuned.rows, tuned.columns)
    swap(edit tuned_grid.rows, edit tuned_grid.columns)
  }

  prove identical(tuned_grid, pair.tuned_grid) and identical(values[..], pair.tuned_values)
  if grid != tuned_grid {
    bytes = item.encode_resampled(item.adopted(values, tuned), tuned_grid, grid) catch problem {
      fail Obstacle.refused(problem)
    }

    Carried { bytes, outcome: :resampled }
  } else if item.is_defined_like(tuned) {
    copied(source, tuned, item)
  } else {
    converted(tuned, item, values)
  }
}

// Returns the points that a table's axes will have after the transfer.
fn carried_grid(source: Image, target: Image, item: Item) -> Grid {
  proved require target.has(item)
  claim if item.is_table() { item.is_sized_for(result) }

  item.grid(id => carried_points(source, target, id))
}

// The axis is carried afresh for each of its tables, since it may lie after them in memory, and
// nothing is written until every item is worked out. It gets the same points each time, and has no
// more of them than the table has cells.
fn carried_points(source: Image, target: Image, axis: Id) -> List<F64> {
  proved require axis < target.layout.items.size and target.item(axis).is_axis()

  target.item(axis).values(carry_constant_or_axis(source, target, target.item(axis)).bytes)
}

// Gives an item exactly the stored values that it had.
fn copied(source: Image, tuned: Item, item: Item) -> Carried {
  claim result.outcome is :copied and item.has_words_of(result.bytes, tuned, source.bytes_of(tuned))
  claim if item.is_axis() and tuned.is_increasing(source.bytes_of(tuned)) {
    item.is_increasing(result.bytes)
  }

  bytes = item.repack(tuned, source.bytes_of(tuned))
  proof same_words_increase_alike(item, bytes, tuned, source.bytes_of(tuned))
  Carried { bytes, outcome: :copied }
}

// Stores physical values in an item's new encoding, and measures how far that rounds them.
fn converted(tuned: Item, item: Item, values: [F64]) -> Carried fails Obstacle {
  claim succeeds == item.can_hold(item.adopted(values, tuned))
  claim if fails obstacle { obstacle is :refused(_) }
  claim if succeeds { item.holds(result.bytes, item.adopted(values, tuned)) }
  claim if succeeds {
    result.outcome is :converted(rounding)
      and is_largest_change(rounding, values, item.values(result.bytes))
  }

  bytes = item.encode(item.adopted(values, tuned)) catch problem { fail Obstacle.refused(problem) }
  var rounding = 0.0
  for index, stored in item.values(bytes) {
    rounding = max(rounding, (stored - values[index]).abs())
  }

  Carried { bytes, outcome: :converted(rounding) }
}
