fn curve(values: [F64], from: [F64], to: [F64]) -> List<F64> {
  resample(values, Grid { rows: [0.0], columns: from }, Grid { rows: [0.0], columns: to })
    .map(each => each.value)
}

test "a curve is read in straight lines, and holds its ends" {
  expect curve([1.0, 3.0, -5.0], [0.0, 10.0, 50.0], [-7.0, 0.0, 5.0, 10.0, 20.0, 50.0, 99.0])
    == [1.0, 1.0, 2.0, 3.0, 1.0, -5.0, -5.0]
}

test "a curve with one point is flat" {
  expect curve([4.0], [1.0], [0.0, 1.0, 2.0]) == [4.0, 4.0, 4.0]
}

test "a map is read along both axes" {
  from = Grid { rows: [0.0, 4.0], columns: [0.0, 1.0, 2.0] }
  to = Grid { rows: [-1.0, 1.0, 4.0], columns: [0.5, 2.0] }
  expect resample([0.0, 2.0, 4.0, 40.0, 42.0, 84.0], from, to).map(each => each.value)
    == [1.0, 4.0, 11.0, 24.0, 41.0, 84.0]
}

test "a point that stays keeps its value, even beside a NaN" {
  expect curve([0.1, F64.nan(), 0.7], [1.0, 2.0, 3.0], [1.0, 3.0]) == [0.1, 0.7]
}

test "rounding doesn't overshoot" {
  // The fraction rounds to 1, and -0.1 + (0.3 + 0.1) is over 0.3.
  sign = each(1.0, -1.0)
  expect curve([-0.1 * sign, 0.3 * sign], [-1e20, 1.0], [0.5]) == [0.3 * sign]
}

test "a value stays between its two neighbors" (first: i32, second: i32, point: u16) {
  (a, b) = (F64(first) / 10.0, F64(second) / 10.0)
  value = curve([a, b], [0.0, 65_535.0], [F64(point)])[0]
  expect a <= value <= b or b <= value <= a
}
