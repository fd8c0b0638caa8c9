// A slow, plain reading of a description and an image, which calls none of the package's code, and
// random firmware to try it on.

import calibration { Address, ByteOrder, Definition, Description, MapAxes, Order, Shape, Storage }
import random { Rng }
import ./steps { reading }

pub data Firmware { description: Description, bytes: List<u8> }

pub fn width(item: Definition) -> Int {
  match item.storage {
    :uint8 | :int8 => 1
    :uint16 | :int16 => 2
    :uint32 | :int32 | :float32 => 4
  }
}

pub fn Firmware.named(self, name: Str) -> Definition? {
  @description.items.first_where(item => item.name == name)
}

// Returns a table's axes, with the rows first.
pub fn Firmware.axes(self, item: Definition) -> List<Definition> {
  names: List<Text> = match item.shape {
    :constant | :axis(_) => []
    :curve(axis) => [axis]
    :map(axes) => [axes.rows, axes.columns]
  }

  names.map(name => @named(name) else panic("a table's axis exists"))
}

pub fn Firmware.shape(self, item: Definition) -> List<Int> {
  if item.shape is :axis(points) { [points] } else { @axes(item).map(axis => @shape(axis)[0]) }
}

// Returns every position in an item, row by row.
pub fn Firmware.positions(self, item: Definition) -> List<List<Int>> {
  var positions: List<List<Int>> = [[]]
  for size in @shape(item) {
    positions = positions.flat_map(start => List.filled_by(size, index => start + [index]))
  }

  positions
}

// Returns where a value's bytes are in the image, with the most significant first.
pub fn Firmware.offsets(self, item: Definition, at: [Int]) -> List<Int> {
  slot = match item.shape {
    :constant => 0
    :axis(_) | :curve(_) => at[0]
    :map(MapAxes { order: :rows_first, .. }) => at[0] * @shape(item)[1] + at[1]
    :map(MapAxes { order: :columns_first, .. }) => at[1] * @shape(item)[0] + at[0]
  }

  start = Int(item.address) - Int(@description.base_address) + slot * width(item)
  offsets = List.filled_by(width(item), index => start + index)
  if @description.byte_order is :big { offsets } else { offsets.reversed() }
}

pub fn Firmware.bits(self, item: Definition, at: [Int]) -> Int {
  var bits = 0
  for offset in @offsets(item, at) { bits = bits * 256 + @bytes[offset] }
  bits
}

pub fn Firmware.put(edit self, item: Definition, at: [Int], bits: u32) {
  for index, offset in @offsets(item, at).reversed() { @bytes[offset] = bits.le_bytes()[index] }
}

pub fn Firmware.value(self, item: Definition, at: [Int]) -> F64 {
  bits = @bits(item, at)
  span = 1 << (8 * width(item))
  number = match item.storage {
    :uint8 | :uint16 | :uint32 => F64(bits)
    :int8 | :int16 | :int32 => F64(if bits >= span / 2 { bits - span } else { bits })
    :float32 => F64(F32.from_bits(u32(bits)))
  }

  reading(item, number)
}

pub fn Firmware.values(self, item: Definition) -> List<F64> {
  @positions(item).map(at => @value(item, at))
}

pub fn Firmware.words(self, item: Definition) -> List<Int> {
  @positions(item).map(at => @bits(item, at))
}

// Returns the points of each of a table's axes.
pub fn Firmware.points(self, item: Definition) -> List<List<F64>> {
  @axes(item).map(axis => @values(axis))
}

// Returns the physical inputs that a table's cell is for.
pub fn Firmware.inputs(self, item: Definition, at: [Int]) -> List<F64> {
  axes = @axes(item)
  List.filled_by(axes.size, index => @value(axes[index], [at[index]]))
}

// Returns what the controller would look up: a sum of the cells, each with its weight.
pub fn Firmware.look_up(self, item: Definition, inputs: [F64]) -> F64 {
  @weighted_cells(item, inputs).sum(cell => cell.0 * cell.1)
}

// Returns the weight and the value of each cell that counts toward a look-up.
pub fn Firmware.weighted_cells(self, item: Definition, inputs: [F64]) -> List<(F64, F64)> {
  axes = @points(item)
  var cells = List<(F64, F64)>()
  for at in @positions(item) {
    var share = 1.0
    for index, points in axes { share *= weight(points, at[index], inputs[index]) }
    if share > 0.0 { cells.push((share, @value(item, at))) }
  }

  cells
}

// A point counts fully at its own input, and fades to nothing at its neighbors'.
fn weight(points: [F64], at: Int, input: F64) -> F64 {
  neighbor = points.get(if input < points[at] { at - 1 } else { at + 1 }) else return 1.0
  max(0.0, 1.0 - (input - points[at]) / (neighbor - points[at]))
}

// The furthest that rounding to the nearest step can move a value.
pub fn half_step(item: Definition) -> F64 {
  if item.storage is :float32 { 1e-4 } else { item.factor.abs() / 2.0 + 1e-9 }
}

pub fn pick<T: Copy + Owned>(edit rng: Rng, choices: [T]) -> T { choices[rng.below(choices.size)] }

pub fn random_shape(edit rng: Rng, name: Str) -> Shape {
  (first, second) = (pick(edit rng, ["x", "y"]), pick(edit rng, ["x", "y"]))
  match name {
    "x" | "y" => :axis(u32(1 + rng.below(4)))
    "constant" => :constant
    "curve" => :curve(first)
    else => :map(MapAxes { rows: first, columns: second, order: :rows_first })
  }
}

// The factors are exact in binary, and the limits are the values of the numbers from 0 up to at
// least 20. So this reading has no rounding of its own, and the limits are on steps.
fn random_item(edit rng: Rng, name: Str) -> Definition {
  factor = pick(edit rng, [1.0, 0.5, 2.0, -1.0, -0.25])
  offset = if factor < 0.0 { 20.0 } else { pick(edit rng, [0.0, -4.0]) }
  far = offset + factor * pick(edit rng, [20.0, 60.0, 127.0])
  Definition {
    name,
    address: 0,
    shape: random_shape(edit rng, name),
    storage: pick(edit rng, Storage.all),
    factor,
    offset,
    min: min(offset, far),
    max: max(offset, far),
    unit: if rng.below(8) == 0 { "other" } else { "" },
  }
}

// Keeps most of the earlier definitions, and makes up or leaves out the others. It then scatters
// the items over memory, and gives them values that are within their limits.
pub fn random_firmware(edit rng: Rng, earlier: [Definition]) -> Firmware {
  var items = List<Definition>()
  for name in ["x", "y", "constant", "curve", "map", "other map"] {
    if name.size > 1 and rng.below(6) == 0 { continue }
    kept = if rng.below(4) > 0 { earlier.first_where(item => item.name == name) } else { none }
    items.push(kept else random_item(edit rng, name))
  }

  var firmware = scattered(edit rng, items)
  for item in copy firmware.description.items { firmware.fill(edit rng, item) }
  firmware
}

// Gives the items random places and orders, with gaps between them. All their words are 0.
pub fn scattered(edit rng: Rng, take items: List<Definition>) -> Firmware {
  rng.shuffle(edit items)
  byte_order = pick(edit rng, ByteOrder.all)
  description = Description { base_address: 0x4000, byte_order, items }
  var firmware = Firmware { description, bytes: [] }
  for index, item in items {
    var placed = copy item
    if edit placed.shape is :map(axes) { axes.order = pick(edit rng, Order.all) }
    firmware.bytes.grow_by(rng.below(3), 0xee)
    placed.address = Address(u32(0x4000 + firmware.bytes.size))
    firmware.bytes.grow_by(firmware.positions(placed).size * width(placed), 0)
    firmware.description.items[index] = placed
  }

  firmware
}

fn Firmware.fill(edit self, edit rng: Rng, item: Definition) {
  for at in @positions(item) {
    number = if item.shape is :axis(_) {
      5 * (if item.factor > 0.0 { at[0] } else { 3 - at[0] }) + rng.below(5)
    } else {
      rng.below(21)
    }

    @put(item, at, if item.storage is :float32 { F32(number).bits() } else { u32(number) })
  }
}
