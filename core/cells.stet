// Reads, stores and checks the values of one item. Here `bytes` always means the item's own bytes,
// and a list of values or words goes row by row, whichever order memory has.

part of item

inline fn Item.is_columns_first(self) -> Bool {
  @definition.shape is :map(axes) and axes.order is :columns_first
}

inline fn Item.slot(self, row: Int, column: Int) -> Int {
  if @is_columns_first() { column * @rows + row } else { row * @columns + column }
}

pub inline fn Item.word(self, bytes: [u8], row: Int, column: Int) -> u32 {
  require bytes.size == @end - @start, 0 <= row < @rows, 0 <= column < @columns
  claim never panics

  @packing.load(bytes, @slot(row, column))
}

pub inline fn Item.value(self, bytes: [u8], row: Int, column: Int) -> F64 {
  require bytes.size == @end - @start, 0 <= row < @rows, 0 <= column < @columns
  claim never panics

  @encoding.decode(@word(bytes, row, column))
}

pub fn Item.values(self, bytes: [u8]) -> List<F64> {
  require bytes.size == @end - @start
  claim never panics
  claim terminates
  claim result.size == @rows * @columns
  claim every row in 0..@rows {
    every column in 0..@columns {
      identical(result[row * @columns + column], @value(bytes, row, column))
    }
  }

  var values = List<F64>()
  values.reserve(@rows * @columns)
  for row in 0..@rows {
    invariant values.size == row * @columns

    for column in 0..@columns {
      invariant values.size == row * @columns + column
      invariant every r in 0..row {
        every c in 0..@columns { identical(values[r * @columns + c], @value(bytes, r, c)) }
      }

      invariant every c in 0..column {
        identical(values[row * @columns + c], @value(bytes, row, c))
      }

      values.push(@value(bytes, row, column))
    }
  }

  values
}

pub inline fn Item.store(self, edit bytes: [u8], row: Int, column: Int, word: u32) {
  require bytes.size == @end - @start, 0 <= row < @rows, 0 <= column < @columns
  claim bytes.size == old bytes.size and @word(bytes, row, column) == word
  claim every r in 0..@rows {
    every c in 0..@columns {
      (r == row and c == column) or @word(bytes, r, c) == @word(old bytes, r, c)
    }
  }

  @packing.store(edit bytes, @slot(row, column), word)
}

// Returns the word to store for a value. The row and column only say where a refused value was.
pub inline fn Item.word_for(self, row: Int, column: Int, value: F64) -> u32 fails Problem {
  @encoding.encode(value) else fail @problem(:out_of_range(@out_of_range(row, column, value)))
}

// Returns the bytes that would hold these values.
pub fn Item.encode(self, values: [F64]) -> List<u8> fails Problem {
  claim succeeds == @can_hold(values)
  claim if succeeds { @holds(result, values) and @is_within_limits(result) }

  if values.size != @rows * @columns { fail @problem(:wrong_count(@rows * @columns)) }

  var bytes = List.filled(@end - @start, u8(0))
  for row in 0..@rows {
    for column in 0..@columns {
      invariant every r in 0..row {
        every c in 0..@columns { @holds_at(bytes, r, c, values[r * @columns + c]) }
      }

      invariant every c in 0..column { @holds_at(bytes, row, c, values[row * @columns + c]) }

      @store(edit bytes, row, column, @word_for(row, column, values[row * @columns + column]))
    }
  }

  bytes
}

// Returns what to store for values that were read from another item.
pub fn Item.adopted(self, values: [F64], from: Item) -> List<F64> {
  claim never panics
  claim terminates
  claim result.size == values.size

  values.map(value => @encoding.adopted(value, from.encoding))
}

// Returns the bytes that would hold a table of these values, once it's read at other points.
pub fn Item.encode_resampled(self, values: [F64], from: Grid, to: Grid) -> List<u8> fails Problem {
  claim if succeeds { @is_within_limits(result) }

  @encode(resample(values, from, to).map(each => @encoding.settled(each.value, each.error)))
}

// Returns the bytes that would hold exactly the words that another item has.
pub fn Item.repack(self, other: Item, other_bytes: [u8]) -> List<u8> {
  require @is_defined_like(other), other_bytes.size == other.end - other.start
  claim @has_words_of(result, other, other_bytes)

  if @packing == other.packing and @is_columns_first() == other.is_columns_first() {
    return copy other_bytes
  }

  var bytes = List.filled(@end - @start, u8(0))
  for row in 0..@rows {
    for column in 0..@columns {
      invariant every r in 0..row {
        every c in 0..@columns { @word(bytes, r, c) == other.word(other_bytes, r, c) }
      }

      invariant every c in 0..column { @word(bytes, row, c) == other.word(other_bytes, row, c) }

      @store(edit bytes, row, column, other.word(other_bytes, row, column))
    }
  }

  bytes
}

// Returns the first cell, row by row, whose value isn't within the limits. A NaN never is.
pub fn Item.find_outside(self, bytes: [u8]) -> (Int, Int)? {
  require bytes.size == @end - @start
  claim (result is none) == @is_within_limits(bytes)
  claim if result is some((row, column)) { @is_first_outside(bytes, row, column) }

  for row in 0..@rows {
    for column in 0..@columns {
      if not @encoding.allows(@value(bytes, row, column)) {
        prove not @is_within_limits_at(bytes, row, column)
        return (row, column)
      }
    }
  }

  none
}

// Looks at the points as they are stored, so it also refuses two that were rounded together.
pub fn Item.check_increasing(self, bytes: [u8]) fails Problem {
  require bytes.size == @end - @start
  claim succeeds == @is_increasing(bytes)

  if @find_not_increasing(bytes) is some(point) { fail @problem(:not_increasing(point)) }
}

// Returns the first point that isn't finite or isn't above the one before it.
pub fn Item.find_not_increasing(self, bytes: [u8]) -> Int? {
  require bytes.size == @end - @start
  claim (result is none) == @is_increasing(bytes)

  var previous = -F64.infinity()
  for point in 0..@columns {
    invariant identical(
      previous,
      if point == 0 { -F64.infinity() } else { @value(bytes, 0, point - 1) },
    )
    invariant every done in 1..point { @value(bytes, 0, done - 1) < @value(bytes, 0, done) }

    value = @value(bytes, 0, point)
    if not (value.is_finite() and previous < value) { return point }
    previous = value
  }

  none
}
