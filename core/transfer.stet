// Carries a tune from one firmware's image into another's. Items are matched by name.

import ./image { Image, Patch }
import ./item { Id, Item, same_words_increase_alike }
import ./problem { Problem }
import ./report { Entry, Obstacle, Outcome, Report }
import ./resample { Grid, transpose }
import ./transfer_rules { has_same_axes, is_same_definition, keeps_if_unchanged }

// The bytes that an item of the new firmware gets, and where they came from.
type Carried { bytes: List<u8>, outcome: Outcome }

// Every item is worked out before anything is written, so a failure changes nothing.
pub fn transfer(source: Image, edit target: Image) -> Report fails Problem {
  claim if fails { identical(target, old target) }
  claim identical(target.layout, old target.layout)
  claim if succeeds {
    every item in target.layout.items {
      keeps_if_unchanged(source, old target, item, target.bytes_of(item))
    }
  }

  claim if succeeds {
    (every item in target.layout.items {
      any entry in result.entries { entry.item == item.name() }
    }) and every item in source.layout.items { is_listed_if_removed(result.entries, target, item) }
  }

  var patches = List<Patch>(), entries = List<Entry>()
  for id, item in target.layout.items {
    invariant patches.size == id and entries.size == id
    invariant every done in 0..id { entries[done].item == target.item(done).name() }
    invariant every done in 0..id {
      keeps_if_unchanged(source, target, target.item(done), patches[done].bytes)
    }

    invariant every done, patch in patches {
      patch.id == done and target.accepts(done, patch.bytes)
    }

    Carried { bytes, outcome } = carry(source, target, id)
    patches.push(Patch { id, bytes })
    entries.push(Entry { item: item.name(), outcome })
  }

  for id, item in source.layout.items {
    invariant entries.size >= target.layout.items.size
    invariant every done, each in target.layout.items { entries[done].item == each.name() }
    invariant every done in 0..id { is_listed_if_removed(entries, target, source.item(done)) }

    if target.layout.find(item.name()) is none {
      entries.push(Entry { item: item.name(), outcome: :left_behind(:removed) })
    }
  }

  target.apply(patches)
  Report { entries }
}

pub spec fn is_listed_if_removed(entries: [Entry], target: Image, item: Item) -> Bool {
  target.layout.find(item.name()) is not none or any entry in entries {
    entry.item == item.name() and entry.outcome is :left_behind(:removed)
  }
}

fn carry(source: Image, target: Image, id: Id) -> Carried fails Problem {
  proved require id < target.layout.items.size
  spec item = target.item(id)
  claim if succeeds and item.is_axis() { item.is_increasing(result.bytes) }
  claim if succeeds { keeps_if_unchanged(source, target, item, result.bytes) }

  if target.item(id).is_table() {
    carry_table(source, target, target.item(id))
  } else {
    carry_alone(source, target, target.item(id))
  }
}

// Carries a constant or an axis, which depend on no other item.
fn carry_alone(source: Image, target: Image, item: Item) -> Carried {
  id = source.layout.find(item.name())
    else return Carried { bytes: target.bytes_of(item), outcome: :added }

  tuned = source.item(id)
  if item.is_defined_like(tuned) { return copied(source, tuned, item) }
  convert(source, tuned, item) catch obstacle {
    Carried { bytes: target.bytes_of(item), outcome: :left_behind(obstacle) }
  }
}

fn convert(source: Image, tuned: Item, item: Item) -> Carried fails Obstacle {
  if item.definition.shape != tuned.definition.shape { fail Obstacle.different_shape }
  if item.definition.unit != tuned.definition.unit { fail Obstacle.different_unit }
  carried = converted(item, tuned.values(source.bytes_of(tuned)))
  if item.is_axis() {
    item.check_increasing(carried.bytes) catch problem { fail Obstacle.refused(problem) }
  }

  carried
}

// Fails if the table gets no tuned values, and its own can't follow its axes either.
fn carry_table(source: Image, target: Image, item: Item) -> Carried fails Problem {
  id = source.layout.find(item.name()) else return Carried {
    bytes: target.resampled(item, carried_grid(source, target, item)),
    outcome: :added,
  }

  tuned = source.item(id)
  if is_unchanged(source, tuned, target, item) { return copied(source, tuned, item) }
  grid = carried_grid(source, target, item)
  convert_table(source, tuned, target, item, grid) catch obstacle {
    Carried { bytes: target.resampled(item, grid), outcome: :left_behind(obstacle) }
  }
}

// Whether an item and all of its axes are defined as they were.
fn is_unchanged(source: Image, tuned: Item, target: Image, item: Item) -> Bool {
  item.is_defined_like(tuned)
    and is_same_axis(source, tuned.row_axis, target, item.row_axis)
    and is_same_axis(source, tuned.column_axis, target, item.column_axis)
}

fn is_same_axis(source: Image, tuned: Id?, target: Image, axis: Id?) -> Bool {
  match (tuned, axis) {
    (some(before), some(after)) => target.item(after).is_defined_like(source.item(before))
    else => tuned is none and axis is none
  }
}

// Returns the points that a table's axes will have after the transfer.
fn carried_grid(source: Image, target: Image, item: Item) -> Grid {
  item.grid(id => target.item(id).values(carry_alone(source, target, target.item(id)).bytes))
}

fn convert_table(source: Image, tuned: Item, target: Image, item: Item, grid: Grid) -> Carried
    fails Obstacle {
  if item.shape().size != tuned.shape().size or not tuned.is_table() {
    fail Obstacle.different_shape
  }

  if item.definition.unit != tuned.definition.unit { fail Obstacle.different_unit }

  var values = tuned.values(source.bytes_of(tuned)), tuned_grid = source.grid(tuned)
  before = quantities(source, tuned)
  after = quantities(target, item)
  if after != before {
    if after != before.reversed() { fail Obstacle.different_axes }
    values = transpose(values, tuned.rows, tuned.columns)
    swap(edit tuned_grid.rows, edit tuned_grid.columns)
  }

  if grid != tuned_grid {
    bytes = item.encode_resampled(values, tuned_grid, grid) catch problem {
      fail Obstacle.refused(problem)
    }

    Carried { bytes, outcome: :resampled }
  } else if item.is_defined_like(tuned) {
    copied(source, tuned, item)
  } else {
    converted(item, values)
  }
}

// Returns the name and unit of each of a table's axes. A unit alone can't show that two axes
// measure the same thing, as with the angles of the steering wheel and of the road wheels.
fn quantities(image: Image, item: Item) -> List<(Text, Text)> {
  [item.row_axis, item.column_axis].filter_map(axis => {
    definition = image.item(try axis).definition
    (definition.name, definition.unit)
  })
}

fn copied(source: Image, tuned: Item, item: Item) -> Carried {
  claim result.outcome is :copied and item.has_words_of(result.bytes, tuned, source.bytes_of(tuned))
  claim if item.is_axis() and tuned.is_increasing(source.bytes_of(tuned)) {
    item.is_increasing(result.bytes)
  }

  bytes = item.repack(tuned, source.bytes_of(tuned))
  proof same_words_increase_alike(item, bytes, tuned, source.bytes_of(tuned))
  Carried { bytes, outcome: :copied }
}

fn converted(item: Item, values: [F64]) -> Carried fails Obstacle {
  bytes = item.encode(values) catch problem { fail Obstacle.refused(problem) }
  var rounding = 0.0
  for index, stored in item.values(bytes) {
    rounding = max(rounding, (stored - values[index]).abs())
  }

  Carried { bytes, outcome: :converted(rounding) }
}
