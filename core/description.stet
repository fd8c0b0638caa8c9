// What a team writes down about one build of its firmware, in code or in JSON. Nothing here has
// been checked yet. That happens when a Layout is made from it.

import format
import json { Json }
import ./encoding { Encoding, Storage }
import ./words { ByteOrder }

pub data Description {
  // The address of the image's first byte.
  base_address: Address,
  byte_order: ByteOrder,
  items: List<Definition>,
}

pub Description is Json

// A physical value is the stored number times `factor`, plus `offset`. The limits are physical
// values too, and both are allowed.
pub data Definition {
  name: Text,
  address: Address,
  shape: Shape,
  storage: Storage,
  factor: F64 = 1.0,
  offset: F64 = 0.0,
  min: F64,
  max: F64,
  unit: Text = "",
}

// Returns none if the scale is no use. Definitions that are equal get the very same encoding.
internal fn Definition.encoding(self) -> Encoding? {
  claim if result is some(encoding) and @storage is not :float32 {
    every value: F64 { encoding.allows(value) == (@min <= value <= @max) }
  }

  Encoding(@storage, one_zero(@factor), one_zero(@offset), one_zero(@min), one_zero(@max))
}

// A tool may write a limit of 0 as -0, and that doesn't make it another definition.
fn one_zero(number: F64) -> F64 {
  if number == 0.0 { 0.0 } else { number }
}

// An axis has a number of points. A curve and a map are tables, which name their axes, and have a
// value for each point or each pair of points.
pub type Shape = constant | axis(u32) | curve(Text) | map(MapAxes)

// Whether two shapes are the same, apart from a map's order.
internal fn Shape.is_like(self, other: Shape) -> Bool {
  if self is :map(mine) and other is :map(theirs) {
    mine.rows == theirs.rows and mine.columns == theirs.columns
  } else {
    self == other
  }
}

pub data MapAxes { rows: Text, columns: Text, order: Order }

// With `rows_first`, memory has all of the first row and then all of the second, as in a C array.
pub type Order = rows_first | columns_first

// JSON has an address as a number, or as text such as "0x0800C000".
pub type Address = distinct u32

const address_misfit = "must be an address of 32 bits, as a number or as text that begins with 0x"

pub Address is Shown, FromText {
  misfit = address_misfit

  fn text(self) -> Text { "0x{u32(self).hex(8)}" }

  // Without the 0x, nothing says whether "20000010" is hex, as in a symbol list, or decimal.
  fn read(text: Str) -> Address? { address_in(try text.strip_prefix("0x"), 16) }
}

// FromText's `is_number` would give `read` a number's digits, just as if they had been in quotes.
pub Address is Json {
  fn put_to(self, edit out: json.Out, _: format.Levels) { out.put_text("{self}") }

  fn get_from<I: format.Reader of json.In>(edit input: I, _: format.Levels) -> Address? {
    // The cases are in the order of format.Kind: a boolean, a number, a string, a list and a map.
    (number, text) = (0, 1)
    written_as = try input.case_by_kind([none, number, text, none, none], [:number, :string])
    address = if written_as == number {
      address_in(try input.digits(), 10)
    } else {
      Address.read(try input.text_to_read())
    }

    input.read_or_unfit(address, address_misfit)
  }
}

fn address_in(digits: Str, radix: Int) -> Address? {
  Address(try u32.of(try digits.parse_digits(radix)))
}
