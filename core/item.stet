// One constant, axis or table, and its place in the image.

import ./description { Definition }
import ./encoding { Encoding }
import ./words { Packing }

pub const address_space = 1 << 32

// A distance in bytes from the start of the image.
pub type Offset = Int where 0 <= it <= address_space
pub type Count = Int where 1 <= it <= address_space

// An item's position in its layout's list.
pub type Id = Size

// Every item is a grid of values. A constant has one, and an axis or a curve has one row.
pub data Item {
  definition: Definition,
  start: Offset,
  end: Offset,
  rows: Count,
  columns: Count,
  row_axis: Id?,
  column_axis: Id?,
  packing: Packing,
  encoding: Encoding,
}

pub fn Item.name(self) -> Str { @definition.name }

pub fn Item.is_axis(self) -> Bool { @definition.shape is :axis(_) }
