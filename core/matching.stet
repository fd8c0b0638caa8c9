// Compares an item's definitions in two firmwares. `tuned` is the item in the source, which is the
// old firmware, and `item` has the same name in the target.

import ./image { Image }
import ./item { Id, Item }
import ./report { Obstacle }
import ./transfer_rules { pair_of }

// Whether an item and all of its axes are defined as they were.
pub fn is_unchanged(source: Image, tuned: Item, target: Image, item: Item) -> Bool {
  item.is_defined_like(tuned)
    and is_same_axis(source, tuned.row_axis, target, item.row_axis)
    and is_same_axis(source, tuned.column_axis, target, item.column_axis)
}

fn is_same_axis(source: Image, tuned: Id?, target: Image, axis: Id?) -> Bool {
  match (tuned, axis) {
    (some(before), some(after)) => target.item(after).is_defined_like(source.item(before))
    else => tuned is none and axis is none
  }
}

// Fails with what leaves an item behind whatever its values are: it's another kind of item now, or
// it or its axes measure something else. A map's rows and columns may have changed places.
pub fn check_comparable(source: Image, tuned: Item, target: Image, item: Item) fails Obstacle {
  proved require source.has(tuned) and target.has(item)
  spec pair = pair_of(source, tuned, target, item)
  claim if succeeds { pair.is_comparable() }
  claim if fails obstacle { pair.differs_by(obstacle) }

  if not is_same_kind(tuned, item) { fail Obstacle.different_shape }
  if item.definition.unit != tuned.definition.unit { fail Obstacle.different_unit }
  if not has_axes(source, tuned.row_axis, tuned.column_axis, target, item)
      and not is_turned(source, tuned, target, item) {
    fail Obstacle.different_axes
  }
}

// A table may have another size, since it can be resampled. An axis can't be.
fn is_same_kind(tuned: Item, item: Item) -> Bool {
  if item.is_table() {
    tuned.is_table() and item.shape().size == tuned.shape().size
  } else {
    item.definition.shape == tuned.definition.shape
  }
}

// Whether a map's rows and columns have changed places.
pub fn is_turned(source: Image, tuned: Item, target: Image, item: Item) -> Bool {
  proved require source.has(tuned) and target.has(item)
  claim result == pair_of(source, tuned, target, item).is_turned

  not has_axes(source, tuned.row_axis, tuned.column_axis, target, item)
    and has_axes(source, tuned.column_axis, tuned.row_axis, target, item)
}

// Whether an item's rows and columns measure what these two axes of the source did.
fn has_axes(source: Image, rows: Id?, columns: Id?, target: Image, item: Item) -> Bool {
  quantity(target, item.row_axis) == quantity(source, rows)
    and quantity(target, item.column_axis) == quantity(source, columns)
}

// Returns an axis's name and unit. A unit alone can't show that two axes measure the same thing, as
// with the angles of the steering wheel and of the road wheels.
fn quantity(image: Image, axis: Id?) -> (Str, Str)? {
  definition = image.item(try axis).definition
  (definition.name, definition.unit)
}
