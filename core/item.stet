// One constant, axis or table, and its place in the image. Here `bytes` always means the item's own
// bytes, and a list of values or words goes row by row, whichever order memory has.

import ./description { Definition }
import ./encoding { Encoding }
import ./problem { OutOfRange, Problem, Reason }
import ./resample { Grid, resample }
import ./words { Packing }

pub const address_space = 1 << 32

// A distance in bytes from the start of the image.
pub type Offset = Int where 0 <= it <= address_space
pub type Count = Int where 1 <= it <= address_space

// An item's position in its layout's list.
pub type Id = Size

// Every item is a grid of values. A constant has one, and an axis or a curve has one row.
pub data Item {
  definition: Definition,
  start: Offset,
  end: Offset,
  rows: Count,
  columns: Count,
  row_axis: Id?,
  column_axis: Id?,
  packing: Packing,
  encoding: Encoding,
}
  where end == start + rows * columns * packing.width,
    (row_axis is not none) == (definition.shape is :map(_)),
    (column_axis is not none) == (definition.shape is :curve(_) | :map(_))

pub fn Item.name(self) -> Str { @definition.name }

pub fn Item.is_axis(self) -> Bool { @definition.shape is :axis(_) }

pub fn Item.problem(self, take reason: Reason) -> Problem { Problem { item: @name(), reason } }

pub fn Item.is_table(self) -> Bool { @column_axis is not none }

// Whether two items have the same size and definition, apart from where and in what order their
// bytes lie.
pub fn Item.is_defined_like(self, other: Item) -> Bool {
  @rows == other.rows
    and @columns == other.columns
    and @definition.shape.is_like(other.definition.shape)
    and @definition.unit == other.definition.unit
    and @encoding.is_same_as(other.encoding)
}

pub spec fn Item.covers(self, offset: Int) -> Bool { @start <= offset < @end }

pub fn Item.uses_axis(self, axis: Id) -> Bool { @row_axis == axis or @column_axis == axis }

// Returns the points of the item's axes. A direction that has no axis gets a single point.
pub fn Item.grid(self, points_of: fn(Id) -> List<F64>) -> Grid {
  Grid {
    rows: if @row_axis is some(axis) { points_of(axis) } else { [0.0] },
    columns: if @column_axis is some(axis) { points_of(axis) } else { [0.0] },
  }
}

pub spec fn Item.is_sized_for(self, grid: Grid) -> Bool {
  grid.columns.size == @columns and grid.rows.size == @rows
}

// Returns [] for a constant, [points] for an axis or a curve, and [rows, columns] for a map.
pub fn Item.shape(self) -> List<Int> {
  match @definition.shape {
    :constant => []
    :axis(_) | :curve(_) => [@columns]
    :map(_) => [@rows, @columns]
  }
}

// Returns the row and column of a position, which needs an index for each number in the shape.
pub fn Item.cell_at(self, position: [Int]) -> (Int, Int) fails Problem {
  claim if succeeds { 0 <= result.0 < @rows and 0 <= result.1 < @columns }
  claim if succeeds { position == [result.0, result.1].last_items(@shape().size) }
  claim succeeds
    == (position.size == @shape().size
      and every index, size in @shape() { 0 <= position[index] < size })

  (row, column) = match (@definition.shape, position) {
    (:constant, []) => (0, 0)
    (:axis(_) | :curve(_), [point]) => (0, point)
    (:map(_), [row, column]) => (row, column)
    else => fail @problem(:bad_position(@shape()))
  }

  if not (0 <= row < @rows and 0 <= column < @columns) { fail @problem(:bad_position(@shape())) }
  (row, column)
}

inline fn Item.is_columns_first(self) -> Bool {
  @definition.shape is :map(axes) and axes.order is :columns_first
}

inline fn Item.slot(self, row: Int, column: Int) -> Int {
  if @is_columns_first() { column * @rows + row } else { row * @columns + column }
}

pub inline fn Item.word(self, bytes: [u8], row: Int, column: Int) -> u32 {
  require bytes.size == @end - @start, 0 <= row < @rows, 0 <= column < @columns
  claim never panics

  @packing.load(bytes, @slot(row, column))
}

pub inline fn Item.value(self, bytes: [u8], row: Int, column: Int) -> F64 {
  require bytes.size == @end - @start, 0 <= row < @rows, 0 <= column < @columns
  claim never panics

  @encoding.decode(@word(bytes, row, column))
}

pub fn Item.values(self, bytes: [u8]) -> List<F64> {
  require bytes.size == @end - @start
  claim never panics
  claim terminates
  claim result.size == @rows * @columns
  claim every row in 0..@rows {
    every column in 0..@columns {
      identical(result[row * @columns + column], @value(bytes, row, column))
    }
  }

  var values = List<F64>()
  values.reserve(@rows * @columns)
  for row in 0..@rows {
    invariant values.size == row * @columns

    for column in 0..@columns {
      invariant values.size == row * @columns + column
      invariant every r in 0..row {
        every c in 0..@columns { identical(values[r * @columns + c], @value(bytes, r, c)) }
      }

      invariant every c in 0..column {
        identical(values[row * @columns + c], @value(bytes, row, c))
      }

      values.push(@value(bytes, row, column))
    }
  }

  values
}

pub inline fn Item.store(self, edit bytes: [u8], row: Int, column: Int, word: u32) {
  require bytes.size == @end - @start, 0 <= row < @rows, 0 <= column < @columns
  claim bytes.size == old bytes.size and @word(bytes, row, column) == word
  claim every r in 0..@rows {
    every c in 0..@columns {
      (r == row and c == column) or @word(bytes, r, c) == @word(old bytes, r, c)
    }
  }

  @packing.store(edit bytes, @slot(row, column), word)
}

// Returns the word to store for a value. The row and column only say where a refused value was.
pub inline fn Item.word_for(self, row: Int, column: Int, value: F64) -> u32 fails Problem {
  @encoding.encode(value) else fail @problem(:out_of_range(@out_of_range(row, column, value)))
}

pub fn Item.out_of_range(self, row: Int, column: Int, value: F64) -> OutOfRange {
  at: List<Int> = match @definition.shape {
    :constant => []
    :axis(_) | :curve(_) => [column]
    :map(_) => [row, column]
  }

  OutOfRange { at, value, min: @definition.min, max: @definition.max }
}

// Whether a value is within the limits, and a cell holds its word, which is within them too.
pub spec fn Item.holds_at(self, bytes: [u8], row: Int, column: Int, value: F64) -> Bool {
  @encoding.allows(value)
    and @encoding.encode(value) == @word(bytes, row, column)
    and @encoding.allows(@value(bytes, row, column))
}

// Whether one cell has been given a value, and the others have the words that they had before.
pub spec fn Item.is_set(
  self,
  bytes: [u8],
  before: [u8],
  row: Int,
  column: Int,
  value: F64,
) -> Bool {
  @holds_at(bytes, row, column, value) and every r in 0..@rows {
    every c in 0..@columns {
      (r == row and c == column) or @word(bytes, r, c) == @word(before, r, c)
    }
  }
}

pub spec fn Item.holds(self, bytes: [u8], values: [F64]) -> Bool {
  bytes.size == @end - @start and values.size == @rows * @columns and every row in 0..@rows {
    every column in 0..@columns {
      values.get(row * @columns + column) is some(value) and @holds_at(bytes, row, column, value)
    }
  }
}

pub spec fn Item.is_within_limits(self, bytes: [u8]) -> Bool {
  bytes.size == @end - @start and every row in 0..@rows {
    every column in 0..@columns { @is_within_limits_at(bytes, row, column) }
  }
}

spec fn Item.is_within_limits_at(self, bytes: [u8], row: Int, column: Int) -> Bool {
  opaque

  require bytes.size == @end - @start, 0 <= row < @rows, 0 <= column < @columns

  @encoding.allows(@value(bytes, row, column))
}

// Returns the first cell, row by row, whose value isn't within the limits. A NaN never is.
pub fn Item.find_outside(self, bytes: [u8]) -> (Int, Int)? {
  require bytes.size == @end - @start
  claim (result is none) == @is_within_limits(bytes)
  claim if result is some((row, column)) { @is_first_outside(bytes, row, column) }

  for row in 0..@rows {
    for column in 0..@columns {
      if not @encoding.allows(@value(bytes, row, column)) {
        prove not @is_within_limits_at(bytes, row, column)
        return (row, column)
      }
    }
  }

  none
}

// Whether a cell is the first, row by row, whose value isn't within the limits.
pub spec fn Item.is_first_outside(self, bytes: [u8], row: Int, column: Int) -> Bool {
  bytes.size == @end - @start
    and 0 <= row < @rows
    and 0 <= column < @columns
    and not @is_within_limits_at(bytes, row, column)
    and (every r in 0..row {
      every c in 0..@columns { @is_within_limits_at(bytes, r, c) }
    })
    and every c in 0..column { @is_within_limits_at(bytes, row, c) }
}

// Whether each cell holds exactly the word that it does in another item.
pub spec fn Item.has_words_of(self, bytes: [u8], other: Item, other_bytes: [u8]) -> Bool {
  @rows == other.rows
    and @columns == other.columns
    and bytes.size == @end - @start
    and other_bytes.size == other.end - other.start
    and every row in 0..@rows {
      every column in 0..@columns { @has_word_of(bytes, other, other_bytes, row, column) }
    }
}

spec fn Item.has_word_of(
  self,
  bytes: [u8],
  other: Item,
  other_bytes: [u8],
  row: Int,
  column: Int,
) -> Bool {
  opaque

  require bytes.size == @end - @start, 0 <= row < @rows, 0 <= column < @columns
  require other_bytes.size == other.end - other.start, row < other.rows, column < other.columns

  @word(bytes, row, column) == other.word(other_bytes, row, column)
}

// Whether there's a value for each cell, and a word for each value.
pub spec fn Item.can_hold(self, values: [F64]) -> Bool {
  values.size == @rows * @columns and every row in 0..@rows {
    every column in 0..@columns {
      values.get(row * @columns + column) is some(value) and @encoding.encode(value) is not none
    }
  }
}

// Returns the bytes that would hold these values.
pub fn Item.encode(self, values: [F64]) -> List<u8> fails Problem {
  claim succeeds == @can_hold(values)
  claim if succeeds { @holds(result, values) and @is_within_limits(result) }

  if values.size != @rows * @columns { fail @problem(:wrong_count(@rows * @columns)) }

  var bytes = List.filled(@end - @start, u8(0))
  for row in 0..@rows {
    for column in 0..@columns {
      invariant every r in 0..row {
        every c in 0..@columns { @holds_at(bytes, r, c, values[r * @columns + c]) }
      }

      invariant every c in 0..column { @holds_at(bytes, row, c, values[row * @columns + c]) }

      @store(edit bytes, row, column, @word_for(row, column, values[row * @columns + column]))
    }
  }

  bytes
}

// Returns what to store for values that were read from another item.
pub fn Item.adopted(self, values: [F64], from: Item) -> List<F64> {
  claim never panics
  claim terminates
  claim result.size == values.size

  values.map(value => @encoding.adopted(value, from.encoding))
}

// Returns the bytes that would hold a table of these values, once it's read at other points.
pub fn Item.encode_resampled(self, values: [F64], from: Grid, to: Grid) -> List<u8> fails Problem {
  claim if succeeds { @is_within_limits(result) }

  @encode(resample(values, from, to).map(each => @encoding.settled(each.value, each.error)))
}

// Whether resampling gives these bytes, or for none, is refused.
pub spec fn Item.resamples_to(self, values: [F64], from: Grid, to: Grid, bytes: [u8]?) -> Bool {
  values.size <= Size.max_items()
    and if @try_encode_resampled(values, from, to) returns answer {
      match (answer, bytes) {
        (some(found), some(expected)) => found == expected
        else => answer is none and bytes is none
      }
    }
}

// A claim can leave out the calls that panic only if a refusal isn't a failure.
fn Item.try_encode_resampled(self, values: [F64], from: Grid, to: Grid) -> List<u8>? {
  @encode_resampled(values, from, to) catch _ { none }
}

// Returns the bytes that would hold exactly the words that another item has.
pub fn Item.repack(self, other: Item, other_bytes: [u8]) -> List<u8> {
  require @is_defined_like(other), other_bytes.size == other.end - other.start
  claim @has_words_of(result, other, other_bytes)

  if @packing == other.packing and @is_columns_first() == other.is_columns_first() {
    return copy other_bytes
  }

  var bytes = List.filled(@end - @start, u8(0))
  for row in 0..@rows {
    for column in 0..@columns {
      invariant every r in 0..row {
        every c in 0..@columns { @word(bytes, r, c) == other.word(other_bytes, r, c) }
      }

      invariant every c in 0..column { @word(bytes, row, c) == other.word(other_bytes, row, c) }

      @store(edit bytes, row, column, other.word(other_bytes, row, column))
    }
  }

  bytes
}

// Whether an axis's physical points are finite, and each is above the one before it.
pub spec fn Item.is_increasing(self, bytes: [u8]) -> Bool {
  bytes.size == @end - @start
    and (every point in 0..@columns { @value(bytes, 0, point).is_finite() })
    and every point in 1..@columns { @value(bytes, 0, point - 1) < @value(bytes, 0, point) }
}

// Looks at the points as they are stored, so it also refuses two that were rounded together.
pub fn Item.check_increasing(self, bytes: [u8]) fails Problem {
  require bytes.size == @end - @start
  claim succeeds == @is_increasing(bytes)

  if @find_not_increasing(bytes) is some(point) { fail @problem(:not_increasing(point)) }
}

// Returns the first point that isn't finite or isn't above the one before it.
pub fn Item.find_not_increasing(self, bytes: [u8]) -> Int? {
  require bytes.size == @end - @start
  claim (result is none) == @is_increasing(bytes)

  var previous = -F64.infinity()
  for point in 0..@columns {
    invariant identical(
      previous,
      if point == 0 { -F64.infinity() } else { @value(bytes, 0, point - 1) },
    )
    invariant every done in 1..point { @value(bytes, 0, done - 1) < @value(bytes, 0, done) }

    value = @value(bytes, 0, point)
    if not (value.is_finite() and previous < value) { return point }
    previous = value
  }

  none
}

// An exact copy of an axis needs no check of its own.
pub proof fn same_words_increase_alike(item: Item, bytes: [u8], other: Item, other_bytes: [u8]) {
  require item.is_defined_like(other), other_bytes.size == other.end - other.start
  require item.has_words_of(bytes, other, other_bytes)
  claim if other.is_increasing(other_bytes) { item.is_increasing(bytes) }

  prove every point in 1..item.columns {
    identical(item.value(bytes, 0, point - 1), other.value(other_bytes, 0, point - 1))
  } by {
    same_value(item, bytes, other, other_bytes, 0, point - 1)
  }
}

pub proof fn same_words_read_alike(item: Item, bytes: [u8], other: Item, other_bytes: [u8]) {
  require item.is_defined_like(other), item.rows == 1, other.is_increasing(other_bytes)
  require item.has_words_of(bytes, other, other_bytes)
  claim item.values(bytes) == other.values(other_bytes)
}

proof fn same_value(
  item: Item,
  bytes: [u8],
  other: Item,
  other_bytes: [u8],
  row: Int,
  column: Int,
) {
  require item.is_defined_like(other), other_bytes.size == other.end - other.start
  require item.has_words_of(bytes, other, other_bytes),
    0 <= row < item.rows,
    0 <= column < item.columns
  claim identical(item.value(bytes, row, column), other.value(other_bytes, row, column))

  prove item.has_word_of(bytes, other, other_bytes, row, column)
}
