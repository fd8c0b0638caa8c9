// What became of each item in a transfer.

import ./problem { OutOfRange, Problem }

// There is an entry for each item of the new firmware, in order of address, and then one for each
// item that only the old firmware has. The warnings are in order of address too.
pub data Report { entries: List<Entry>, warnings: List<Warning> }

pub data Entry { item: Text, outcome: Outcome }

// An item that is `added` or `left_behind` keeps the values that the working image had. If
// it's a table whose axis has moved, they are resampled.
pub type Outcome =
  // It has exactly the stored values that it had.
  | copied
  // Its definition changed, so its physical values were stored anew. This holds the furthest that
  // rounding moved any of them.
  | converted(F64)
  // It's a table whose axes have other points now, so the tuned table was read at those.
  | resampled
  // The old firmware had no item of this name.
  | added
  | left_behind(Obstacle)

pub type Obstacle =
  | removed
  // It's another kind of item now, or an axis with another number of points.
  | different_shape
  | different_unit
  // It's a table, and one of its axes has another name or unit.
  | different_axes
  // A value is out of range now, or two points of an axis would be rounded together.
  | refused(Problem)

// Something to look at in an item of the new firmware, before the image is flashed.
pub data Warning { item: Text, reason: Concern }

pub type Concern =
  // It's a table that got no tuned values, and its own were resampled because its axes have moved.
  | other_points
  // These two hold the item's first cell, row by row, that isn't within the limits that an edit
  // has.
  | not_a_number(List<Int>)
  | outside_limits(OutOfRange)

// Returns the entries for what could not follow.
pub fn Report.left_behind(self) -> List<Entry> {
  claim every entry in @entries {
    entry.outcome is not :left_behind(_) or any listed in result { identical(listed, entry) }
  }

  claim every listed in result {
    listed.outcome is :left_behind(_) and any entry in @entries { identical(listed, entry) }
  }

  @entries.filter(entry => entry.outcome is :left_behind(_))
}

pub Entry is Shown {
  fn text(self) -> Text {
    match @outcome {
      :copied => "{@item} was copied exactly"
      :converted(rounding) => if rounding == 0.0 {
        "{@item} was converted exactly"
      } else {
        "{@item} was converted, and rounded by up to {to_six_digits(rounding)}"
      }
      :resampled => "{@item} was resampled onto new points"
      :added => "{@item} is new"
      :left_behind(obstacle) => "{@item} could not follow, because {obstacle}"
    }
  }
}

// A rounding is a difference of two values, so 0.23 comes out as 0.23000000000000043.
fn to_six_digits(number: F64) -> F64 {
  (digits, exponent) = number.decimal_digits() else return number
  extra = max(0, "{digits.abs()}".size - 6)
  unit = 10.pow(extra)
  F64.from_decimal((digits + unit / 2).floor_div(unit), exponent + extra)
}

pub Obstacle is Shown {
  fn text(self) -> Text {
    match self {
      :removed => "the new firmware doesn't have it"
      :different_shape => "its shape has changed"
      :different_unit => "its unit has changed"
      :different_axes => "it has other axes now"
      :refused(Problem { reason: :out_of_range(refused), .. }) => "{refused}"
      :refused(problem) => "{problem}"
    }
  }
}

pub Warning is Shown {
  fn text(self) -> Text {
    match @reason {
      :other_points => "{@item} was resampled onto other points"
      :not_a_number([]) => "{@item} isn't a number"
      :not_a_number(at) => "{@item} at {at} isn't a number"
      :outside_limits(outside) => "{@item}: {outside}"
    }
  }
}
