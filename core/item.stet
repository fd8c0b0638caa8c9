// One constant, axis or table: its shape, its axes and its place in the image.

part cells, item_rules, proofs/item

import ./description { Definition }
import ./encoding { Encoding }
import ./problem { OutOfRange, Problem, Reason }
import ./resample { Grid, resample }
import ./words { Packing }

pub const address_space = 1 << 32

// A distance in bytes from the start of the image.
pub type Offset = Int where 0 <= it <= address_space
pub type Count = Int where 1 <= it <= address_space

// An item's position in its layout's list.
pub type Id = Size

// Every item is a grid of values. A constant has one, and an axis or a curve has one row.
pub data Item {
  definition: Definition,
  start: Offset,
  end: Offset,
  rows: Count,
  columns: Count,
  row_axis: Id?,
  column_axis: Id?,
  packing: Packing,
  encoding: Encoding,
}
  where end == start + rows * columns * packing.width,
    (row_axis is not none) == (definition.shape is :map(_)),
    (column_axis is not none) == (definition.shape is :curve(_) | :map(_))

pub fn Item.name(self) -> Str { @definition.name }

pub fn Item.is_axis(self) -> Bool { @definition.shape is :axis(_) }

pub fn Item.problem(self, take reason: Reason) -> Problem { Problem { item: @name(), reason } }

pub fn Item.is_table(self) -> Bool { @column_axis is not none }

// Whether two items have the same size and definition, apart from where and in what order their
// bytes lie.
pub fn Item.is_defined_like(self, other: Item) -> Bool {
  @rows == other.rows
    and @columns == other.columns
    and @definition.shape.is_like(other.definition.shape)
    and @definition.unit == other.definition.unit
    and @encoding.is_same_as(other.encoding)
}

pub fn Item.uses_axis(self, axis: Id) -> Bool { @row_axis == axis or @column_axis == axis }

// Returns the points of the item's axes. A direction that has no axis gets a single point.
pub fn Item.grid(self, points_of: fn(Id) -> List<F64>) -> Grid {
  Grid {
    rows: if @row_axis is some(axis) { points_of(axis) } else { [0.0] },
    columns: if @column_axis is some(axis) { points_of(axis) } else { [0.0] },
  }
}

// Returns [] for a constant, [points] for an axis or a curve, and [rows, columns] for a map.
pub fn Item.shape(self) -> List<Int> {
  match @definition.shape {
    :constant => []
    :axis(_) | :curve(_) => [@columns]
    :map(_) => [@rows, @columns]
  }
}

// Returns the row and column of a position, which needs an index for each number in the shape.
pub fn Item.cell_at(self, position: [Int]) -> (Int, Int) fails Problem {
  claim if succeeds { 0 <= result.0 < @rows and 0 <= result.1 < @columns }
  claim if succeeds { position == [result.0, result.1].last_items(@shape().size) }
  claim succeeds
    == (position.size == @shape().size
      and every index, size in @shape() { 0 <= position[index] < size })

  (row, column) = match (@definition.shape, position) {
    (:constant, []) => (0, 0)
    (:axis(_) | :curve(_), [point]) => (0, point)
    (:map(_), [row, column]) => (row, column)
    else => fail @problem(:bad_position(@shape()))
  }

  if not (0 <= row < @rows and 0 <= column < @columns) { fail @problem(:bad_position(@shape())) }
  (row, column)
}

pub fn Item.out_of_range(self, row: Int, column: Int, value: F64) -> OutOfRange {
  at: List<Int> = match @definition.shape {
    :constant => []
    :axis(_) | :curve(_) => [column]
    :map(_) => [row, column]
  }

  OutOfRange { at, value, min: @definition.min, max: @definition.max }
}
