// Moves a table to new axis points, by reading it there as a controller would: in a straight line
// between two points, and holding the first or last value beyond the ends.

// A table's axis points, which are strictly increasing. A curve has one row, at any point.
pub data Grid { rows: List<F64>, columns: List<F64> }

// A place that is `fraction` of the way from the point at `index` to the next one.
type Position { index: Int, fraction: F64 }

// A resampled value, and how far rounding errors may have moved it. That depends on the cells that
// it lies between, and not on the value: from -0.3 to 0.6, a third of the way gives -5.6e-17.
pub data Estimate { value: F64, error: F64 }

// As a share of the largest of those cells. It leaves room for the errors in the axis points too.
const relative_error = 1e-12

// The values go row by row, and so does the result.
pub fn resample(values: [F64], from: Grid, to: Grid) -> List<Estimate> {
  require values.size == from.rows.size * from.columns.size

  width = from.columns.size
  columns = locate(from.columns, to.columns)
  var resampled = List<Estimate>()
  resampled.reserve(to.rows.size * to.columns.size)
  for row in locate(from.rows, to.rows) {
    for column in columns {
      resampled.push(interpolate(row, index => {
        interpolate(column, at => {
          value = values[index * width + at]
          Estimate { value, error: value.abs() * relative_error }
        })
      }))
    }
  }

  resampled
}

// Turns a table's rows into its columns.
pub fn transpose(values: [F64], rows: Int, columns: Int) -> List<F64> {
  require rows >= 1, columns >= 1, values.size == rows * columns
  claim identical(result[..], transposed(values, rows, columns))

  List.filled_by(values.size, index => values[(index % rows) * columns + index / rows])
}

pub spec fn transposed(values: [F64], rows: Int, columns: Int) -> [F64] {
  require rows >= 1
  claim result.size == values.size

  range_list(0, values.size).map(index => {
    (row, column) = (index % rows, index / rows)
    values.get(row * columns + column) else F64.nan()
  })
}

// Both lists increase, so one pass finds every position.
fn locate(points: [F64], wanted: [F64]) -> List<Position> {
  var positions = List<Position>(), index = 0
  for point in wanted {
    while index + 1 < points.size and points[index + 1] <= point { index += 1 }
    is_between = index + 1 < points.size and points[index] < point
    fraction = if is_between {
      (point - points[index]) / (points[index + 1] - points[index])
    } else {
      0.0
    }

    positions.push(Position { index, fraction })
  }

  positions
}

inline fn interpolate(position: Position, estimate_at: fn(Int) -> Estimate) -> Estimate {
  first = estimate_at(position.index)
  if position.fraction == 0.0 { return first }
  second = estimate_at(position.index + 1)
  Estimate {
    value: between(first.value, second.value, position.fraction),
    error: max(first.error, second.error),
  }
}

inline fn between(first: F64, second: F64, fraction: F64) -> F64 {
  value = first + (second - first) * fraction

  // Rounding can carry the sum just past the second value, and so past a limit.
  if first <= second < value or value < second <= first { second } else { value }
}
