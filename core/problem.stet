// Why an image, a read or an edit was refused.

// If an axis can't change because of one of its tables, `item` is that table.
pub data Problem { item: Text, reason: Reason }

pub type Reason =
  | unknown_item
  | past_end_of_image
  // Holds the position of the first point that isn't finite or isn't above the one before it.
  | not_increasing(Int)
  // Holds the item's shape.
  | bad_position(List<Int>)
  // Holds the number of values that the item has.
  | wrong_count(Int)
  | out_of_range(OutOfRange)
  | locked

// A value that is outside the limits, or that is within them but too large for the item's storage.
pub data OutOfRange { at: List<Int>, value: F64, min: F64, max: F64 }

pub OutOfRange is Shown {
  fn text(self) -> Text {
    place = if @at.is_empty() { "" } else { " at {@at}" }
    if @min <= @value <= @max {
      "{@value}{place} doesn't fit its storage"
    } else {
      "{@value}{place} is outside {@min} to {@max}"
    }
  }
}

pub Problem is Shown {
  fn text(self) -> Text {
    match @reason {
      :unknown_item => "no item is named {@item}"
      :past_end_of_image => "{@item} goes past the end of the image"
      :not_increasing(point) => "the axis {@item} isn't strictly increasing at point {point}"
      :bad_position(shape) => "that position isn't in {@item}, whose shape is {shape}"
      :wrong_count(count) => "{@item} needs {count.with_noun("value", "values")}"
      :out_of_range(refused) => "{@item}: {refused}"
      :locked => "{@item} is locked"
    }
  }
}
