// What may be true of an item and of its own bytes, for claims to use.

part of item

pub spec fn Item.covers(self, offset: Int) -> Bool { @start <= offset < @end }

pub spec fn Item.is_sized_for(self, grid: Grid) -> Bool {
  grid.columns.size == @columns and grid.rows.size == @rows
}

// Whether a value is within the limits, and a cell holds its word, which is within them too.
pub spec fn Item.holds_at(self, bytes: [u8], row: Int, column: Int, value: F64) -> Bool {
  @encoding.allows(value)
    and @encoding.encode(value) == @word(bytes, row, column)
    and @encoding.allows(@value(bytes, row, column))
}

// Whether one cell has been given a value, and the others have the words that they had before.
pub spec fn Item.is_set(
  self,
  bytes: [u8],
  before: [u8],
  row: Int,
  column: Int,
  value: F64,
) -> Bool {
  @holds_at(bytes, row, column, value) and every r in 0..@rows {
    every c in 0..@columns {
      (r == row and c == column) or @word(bytes, r, c) == @word(before, r, c)
    }
  }
}

pub spec fn Item.holds(self, bytes: [u8], values: [F64]) -> Bool {
  bytes.size == @end - @start and values.size == @rows * @columns and every row in 0..@rows {
    every column in 0..@columns {
      values.get(row * @columns + column) is some(value) and @holds_at(bytes, row, column, value)
    }
  }
}

// Whether there's a value for each cell, and a word for each value.
pub spec fn Item.can_hold(self, values: [F64]) -> Bool {
  values.size == @rows * @columns and every row in 0..@rows {
    every column in 0..@columns {
      values.get(row * @columns + column) is some(value) and @encoding.encode(value) is not none
    }
  }
}

pub spec fn Item.is_within_limits(self, bytes: [u8]) -> Bool {
  bytes.size == @end - @start and every row in 0..@rows {
    every column in 0..@columns { @is_within_limits_at(bytes, row, column) }
  }
}

spec fn Item.is_within_limits_at(self, bytes: [u8], row: Int, column: Int) -> Bool {
  opaque

  require bytes.size == @end - @start, 0 <= row < @rows, 0 <= column < @columns

  @encoding.allows(@value(bytes, row, column))
}

// Whether a cell is the first, row by row, whose value isn't within the limits.
pub spec fn Item.is_first_outside(self, bytes: [u8], row: Int, column: Int) -> Bool {
  bytes.size == @end - @start
    and 0 <= row < @rows
    and 0 <= column < @columns
    and not @is_within_limits_at(bytes, row, column)
    and (every r in 0..row {
      every c in 0..@columns { @is_within_limits_at(bytes, r, c) }
    })
    and every c in 0..column { @is_within_limits_at(bytes, row, c) }
}

// Whether an axis's physical points are finite, and each is above the one before it.
pub spec fn Item.is_increasing(self, bytes: [u8]) -> Bool {
  bytes.size == @end - @start
    and (every point in 0..@columns { @value(bytes, 0, point).is_finite() })
    and every point in 1..@columns { @value(bytes, 0, point - 1) < @value(bytes, 0, point) }
}

// Whether each cell holds exactly the word that it does in another item.
pub spec fn Item.has_words_of(self, bytes: [u8], other: Item, other_bytes: [u8]) -> Bool {
  @rows == other.rows
    and @columns == other.columns
    and bytes.size == @end - @start
    and other_bytes.size == other.end - other.start
    and every row in 0..@rows {
      every column in 0..@columns { @has_word_of(bytes, other, other_bytes, row, column) }
    }
}

spec fn Item.has_word_of(
  self,
  bytes: [u8],
  other: Item,
  other_bytes: [u8],
  row: Int,
  column: Int,
) -> Bool {
  opaque

  require bytes.size == @end - @start, 0 <= row < @rows, 0 <= column < @columns
  require other_bytes.size == other.end - other.start, row < other.rows, column < other.columns

  @word(bytes, row, column) == other.word(other_bytes, row, column)
}

// Whether resampling gives these bytes, or for none, is refused.
pub spec fn Item.resamples_to(self, values: [F64], from: Grid, to: Grid, bytes: [u8]?) -> Bool {
  values.size <= Size.max_items()
    and if @try_encode_resampled(values, from, to) returns answer {
      match (answer, bytes) {
        (some(found), some(expected)) => found == expected
        else => answer is none and bytes is none
      }
    }
}

// A claim can leave out the calls that panic only if a refusal isn't a failure.
fn Item.try_encode_resampled(self, values: [F64], from: Grid, to: Grid) -> List<u8>? {
  @encode_resampled(values, from, to) catch _ { none }
}
