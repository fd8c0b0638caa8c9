// What a tool sends to a running car, and why there may be nothing that's safe to send.

import ./description { Address }
import ./problem { OutOfRange }

// Changed items that belong together, in order of address, and the writes that change them.
pub data Batch { items: List<Text>, writes: List<Write> }

// The car has to take these bytes all at once. `address` is the controller's, of the first byte.
pub data Write { address: Address, bytes: List<u8> }

pub type Refusal =
  | write_size_below_one
  // Holds the number of bytes that the image has.
  | wrong_car_size(Int)
  // Holds the lowest address that differs and belongs to no item. It's an Int because the bytes
  // after the last item may run past the last Address.
  | other_firmware(Int)
  // Holds an axis, and its first point in the car that isn't finite or isn't above the one before.
  | car_axis_not_increasing(Text, Int)
  // Holds an item with a changed value that doesn't fit in one write.
  | value_too_wide(Text)
  // Holds an item, and a changed value that is outside its limits in the image.
  | outside_limits(Text, OutOfRange)

pub Refusal is Shown {
  fn text(self) -> Text {
    match self {
      :write_size_below_one => "a write has to be able to carry at least 1 byte"
      :wrong_car_size(size) =>
        "the car has to hold {size.with_noun("byte", "bytes")}, as the image does"
      :other_firmware(address) =>
        "the car runs other firmware, since it differs at 0x{address.hex(8)}, which is in no item"
      :car_axis_not_increasing(axis, point) =>
        "in the car, the axis {axis} isn't finite and strictly increasing at point {point}"
      :value_too_wide(item) => "a changed value of {item} is wider than a write"
      :outside_limits(item, refused) => "{item}: {refused}"
    }
  }
}
