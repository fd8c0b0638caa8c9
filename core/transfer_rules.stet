// What a transfer has to do, for claims to use. None of this asks the transfer's own code what has
// changed, since a slip there would then be in the rule too.

import ./description { Definition, Shape }
import ./encoding { Encoding }
import ./image { Image }
import ./item { Id, Item }
import ./report { Concern, Entry, Obstacle, Outcome, Report, Warning }
import ./resample { Grid, transposed }

// Whether two definitions are equal, apart from the address and a map's order.
pub spec fn is_same_definition(before: Definition, after: Definition) -> Bool {
  Definition { ..before, address: after.address, shape: after.shape } == after
    and match (before.shape, after.shape) {
      (:map(first), :map(second)) => first.rows == second.rows and first.columns == second.columns
      else => before.shape == after.shape
    }
}

spec fn is_defined_alike(source: Image, target: Image, name: Str) -> Bool {
  source.layout.find(name) is some(before)
    and target.layout.find(name) is some(after)
    and is_same_definition(source.item(before).definition, target.item(after).definition)
}

// Whether the axes that a shape names have the same definitions in both firmwares.
pub spec fn has_same_axes(source: Image, target: Image, shape: Shape) -> Bool {
  match shape {
    :constant | :axis(_) => true
    :curve(axis) => is_defined_alike(source, target, axis)
    :map(axes) =>
      is_defined_alike(source, target, axes.rows) and is_defined_alike(source, target, axes.columns)
  }
}

// Whether the old firmware has this item too, with the same definitions for it and for its axes.
pub spec fn is_only_moved(source: Image, target: Image, item: Item) -> Bool {
  source.layout.find(item.name()) is some(id)
    and is_same_definition(source.item(id).definition, item.definition)
    and has_same_axes(source, target, item.definition.shape)
}

// Whether every byte that belongs to no item, such as the firmware's code, is as it was.
pub spec fn keeps_other_bytes(before: Image, after: Image) -> Bool {
  after.bytes.size == before.bytes.size and every offset in 0..after.bytes.size {
    after.bytes[offset] == before.bytes[offset]
      or any item in before.layout.items { item.covers(offset) }
  }
}

// Whether these bytes have the source's exact words, if the item and its axes are unchanged.
pub spec fn keeps_if_unchanged(source: Image, target: Image, item: Item, bytes: [u8]) -> Bool {
  if is_only_moved(source, target, item) and source.layout.find(item.name()) is some(id) {
    item.has_words_of(bytes, source.item(id), source.bytes_of(source.item(id)))
  }
}

// Whether a report has a true entry for each item of the new firmware, and then lists the removed.
pub spec fn is_true_report(report: Report, source: Image, before: Image, after: Image) -> Bool {
  count = after.layout.items.size
  identical(before.layout, after.layout)
    and report.entries.size >= count
    and lists_removed(report.entries[count..], source, after)
    and every id, item in after.layout.items {
      entry = report.entries[id]
      entry.item == item.name()
        and is_true_outcome(
          entry.outcome,
          source,
          before,
          item,
          after.grid(item),
          after.bytes_of(item),
        )
    }
}

// Whether an item of the old firmware has its values in the new one, or else is in the list.
pub spec fn is_accounted_for(tuned: Item, listed: [Entry], source: Image, after: Image) -> Bool {
  (any entry in listed { entry.item == tuned.name() })
    or (after.layout.find(tuned.name()) is some(id)
      and source.has(tuned)
      and after.layout.items.get(id) is some(item)
      and after.has(item)
      and any outcome: Outcome {
        pair_of(source, tuned, after, item)
          .has_followed(outcome, after.grid(item), after.bytes_of(item))
      })
}

// Whether these entries are for just the items that only the old firmware has.
pub spec fn lists_removed(entries: [Entry], source: Image, target: Image) -> Bool {
  (every entry in entries {
    entry.outcome is :left_behind(:removed)
      and source.layout.find(entry.item) is not none
      and target.layout.find(entry.item) is none
  })
    and every item in source.layout.items {
      target.layout.find(item.name()) is not none
        or any entry in entries { entry.item == item.name() }
    }
}

// Whether an outcome is true of an item of the new firmware, which ended up with these bytes and
// with axes at these points. `target` is that firmware's image before the transfer.
pub spec fn is_true_outcome(
  outcome: Outcome,
  source: Image,
  target: Image,
  item: Item,
  grid: Grid,
  bytes: [u8],
) -> Bool {
  opaque

  if not target.has(item) { return false }
  id = source.layout.find(item.name())
    else return outcome is :added and target.gives(item, grid, bytes)

  tuned = source.layout.items.get(id) else return false
  if not source.has(tuned) { return false }
  pair = pair_of(source, tuned, target, item)
  if outcome is :left_behind(obstacle) {
    pair.is_stopped_by(obstacle, grid) and target.gives(item, grid, bytes)
  } else {
    pair.has_followed(outcome, grid, bytes)
  }
}

// Whether just the items that need a warning have one, and each warning is true. `before` and
// `after` are the new firmware's image, and the entries begin with those of its items.
pub spec fn are_true_warnings(
  warnings: [Warning],
  entries: [Entry],
  before: Image,
  after: Image,
) -> Bool {
  identical(before.layout, after.layout)
    and entries.size >= after.layout.items.size
    and is_in_order_of_address(warnings, after)
    and (every id, item in after.layout.items {
      needs_warning(entries[id].outcome, before, after, item)
        == any warning in warnings { warning.item == item.name() }
    })
    and every warning in warnings {
      after.layout.find(warning.item) is some(id)
        and is_true_concern(warning.reason, entries[id].outcome, before, after, after.item(id))
    }
}

// The order is strict, so no item is warned of twice.
pub spec fn is_in_order_of_address(warnings: [Warning], image: Image) -> Bool {
  every later in 0..warnings.size {
    every earlier in 0..later {
      image.layout.find(warnings[earlier].item) is some(first)
        and image.layout.find(warnings[later].item) is some(second)
        and first < second
    }
  }
}

pub spec fn needs_warning(outcome: Outcome, before: Image, after: Image, item: Item) -> Bool {
  opaque
  after.has(item)
    and (is_untuned_and_moved(outcome, before, after, item)
      or not item.is_within_limits(after.bytes_of(item)))
}

pub spec fn is_true_concern(
  concern: Concern,
  outcome: Outcome,
  before: Image,
  after: Image,
  item: Item,
) -> Bool {
  opaque

  if not after.has(item) { return false }
  bytes = after.bytes_of(item)
  match concern {
    :other_points =>
      is_untuned_and_moved(outcome, before, after, item) and item.is_within_limits(bytes)
    :not_a_number(at) => item.cell_at(at) returns (row, column)
      and item.is_first_outside(bytes, row, column)
      and item.value(bytes, row, column).is_nan()
    :outside_limits(outside) => item.cell_at(outside.at) returns (row, column)
      and item.is_first_outside(bytes, row, column)
      and outside.value == item.value(bytes, row, column)
      and identical((outside.min, outside.max), (item.definition.min, item.definition.max))
  }
}

// Whether an item is a table that got no tuned values, and whose points have changed.
spec fn is_untuned_and_moved(outcome: Outcome, before: Image, after: Image, item: Item) -> Bool {
  item.is_table()
    and outcome is not :copied | :converted(_) | :resampled
    and before.has_axes_of(item)
    and after.has_axes_of(item)
    and before.grid(item) != after.grid(item)
}

// An item that both firmwares have, as `tuned` in the old one and as `item` in the new one.
pub data Pair {
  tuned: Item,
  item: Item,
  // Whether the rows and the columns each measure what they did, or else have changed places.
  is_straight: Bool,
  is_turned: Bool,
  tuned_bytes: List<u8>,
  // These two are turned if the map is.
  tuned_values: List<F64>,
  tuned_grid: Grid,
}

pub spec fn pair_of(source: Image, tuned: Item, target: Image, item: Item) -> Pair {
  require source.has(tuned)

  is_straight = is_same_quantity(source, tuned.row_axis, target, item.row_axis)
    and is_same_quantity(source, tuned.column_axis, target, item.column_axis)
  is_turned = not is_straight
    and is_same_quantity(source, tuned.row_axis, target, item.column_axis)
    and is_same_quantity(source, tuned.column_axis, target, item.row_axis)

  tuned_bytes = source.bytes_of(tuned)
  values = tuned.values(tuned_bytes)
  grid = source.grid(tuned)
  Pair {
    tuned,
    item,
    is_straight,
    is_turned,
    tuned_bytes,
    tuned_values: if is_turned { transposed(values, tuned.rows, tuned.columns) } else { values },
    tuned_grid: if is_turned { Grid { rows: grid.columns, columns: grid.rows } } else { grid },
  }
}

spec fn is_same_quantity(source: Image, tuned_axis: Id?, target: Image, axis: Id?) -> Bool {
  match (tuned_axis, axis) {
    (some(before), some(after)) => source.layout.items.get(before) is some(first)
      and target.layout.items.get(after) is some(second)
      and first.name() == second.name()
      and first.definition.unit == second.definition.unit
    else => tuned_axis is none and axis is none
  }
}

// The tuned values, with each float that stands for one of the new limits replaced by that limit.
spec fn Pair.wanted_values(self) -> [F64] { @item.adopted(@tuned_values, @tuned) }

// Whether these bytes have the tuned values, in the way that the outcome says.
pub spec fn Pair.has_followed(self, outcome: Outcome, grid: Grid, bytes: [u8]) -> Bool {
  opaque
  @is_comparable() and match outcome {
    :copied => @has_same_points(grid)
      and not @is_turned
      and identical(@item.encoding, @tuned.encoding)
      and @item.has_words_of(bytes, @tuned, @tuned_bytes)
    :converted(rounding) => @has_same_points(grid)
      and not @must_copy(grid)
      and @item.holds(bytes, @wanted_values())
      and is_largest_change(rounding, @tuned_values, @item.values(bytes))
    :resampled =>
      not @has_same_points(grid) and @item.resamples_to(@wanted_values(), @tuned_grid, grid, bytes)
    :added | :left_behind(_) => false
  }
}

// Whether the obstacle is really there. So an item that can follow has to.
pub spec fn Pair.is_stopped_by(self, obstacle: Obstacle, grid: Grid) -> Bool {
  opaque
  if obstacle is :refused(_) {
    @is_comparable() and not @must_copy(grid) and @cannot_store(grid)
  } else {
    @differs_by(obstacle)
  }
}

// An unchanged item has to be copied if it has the same points, even when its axes were redefined.
pub spec fn Pair.must_copy(self, grid: Grid) -> Bool {
  is_same_definition(@tuned.definition, @item.definition) and @has_same_points(grid)
}

// Whether one of the tuned values has no word, or an axis's words wouldn't increase.
pub spec fn Pair.cannot_store(self, grid: Grid) -> Bool {
  values = @wanted_values()
  if not @has_same_points(grid) { return @item.resamples_to(values, @tuned_grid, grid, none) }
  not @item.can_hold(values) or (@item.is_axis() and not would_increase(@item.encoding, values))
}

pub spec fn would_increase(encoding: Encoding, points: [F64]) -> Bool {
  (every at in 0..points.size { rounded(encoding, points[at]).is_finite() })
    and every at in 1..points.size {
      rounded(encoding, points[at - 1]) < rounded(encoding, points[at])
    }
}

pub spec fn rounded(encoding: Encoding, value: F64) -> F64 {
  if encoding.encode(value) is some(word) { encoding.decode(word) } else { F64.nan() }
}

// Whether the two are the same kind of item, and measure the same things.
pub spec fn Pair.is_comparable(self) -> Bool {
  @has_same_kind() and @has_same_unit() and (@is_straight or @is_turned)
}

pub spec fn Pair.differs_by(self, obstacle: Obstacle) -> Bool {
  match obstacle {
    :different_shape => not @has_same_kind()
    :different_unit => not @has_same_unit()
    :different_axes => @has_same_kind() and not @is_straight and not @is_turned
    :removed | :refused(_) => false
  }
}

spec fn Pair.has_same_kind(self) -> Bool {
  match (@tuned.definition.shape, @item.definition.shape) {
    (:constant, :constant) | (:curve(_), :curve(_)) | (:map(_), :map(_)) => true
    (:axis(before), :axis(after)) => before == after
    else => false
  }
}

spec fn Pair.has_same_unit(self) -> Bool { @tuned.definition.unit == @item.definition.unit }

pub spec fn Pair.has_same_points(self, grid: Grid) -> Bool {
  not @item.is_table() or grid == @tuned_grid
}

pub spec fn is_largest_change(largest: F64, before: [F64], after: [F64]) -> Bool {
  before.size == after.size
    and (every index in 0..after.size { not (after[index] - before[index]).abs() > largest })
    and (largest == 0.0
      or any index in 0..after.size { identical((after[index] - before[index]).abs(), largest) })
}
