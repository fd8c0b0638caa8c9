// Random firmware like a real team's. It has decimal factors, limits that are between steps or
// beyond the storage, stored numbers of every size, and now and then a value outside its limits.

import calibration { Definition, MapAxes, Shape, Storage }
import random { Rng }
import ./plain { Firmware, pick, random_shape, scattered }
import ./steps { bits_at, number_at, reading, rough_step, step_range }

const factors = [0.01, 0.01, 0.001, 0.1, 0.05, 0.3, 1.0, 0.5, -0.1, -0.25, 360.0 / 65_536.0]

fn new_item(edit rng: Rng, name: Str) -> Definition {
  storage = pick(edit rng, Storage.all)
  var item = Definition {
    name,
    address: 0,
    shape: random_shape(edit rng, name),
    storage,
    factor: pick(edit rng, factors),
    // With an offset, a float's reading is rounded twice. encoding.tests covers those.
    offset: if storage is :float32 { 0.0 } else { pick(edit rng, [0.0, 0.0, -40.0, -273.15]) },
    min: 0.0,
    max: 0.0,
  }

  (first, last) = step_range(item)
  reach = pick(edit rng, [20, 120, 30_000, 1 << 33])
  low = F64(max(first, -reach)) - pick(edit rng, [0.0, 0.0, 0.25, 0.5, 0.75, 9.0])
  high = F64(min(last, reach)) + pick(edit rng, [0.0, 0.0, 0.25, 0.5, 0.75, 9.0])
  ends = [reading(item, low), reading(item, high)]
  (item.min, item.max) = (min(ends[0], ends[1]), max(ends[0], ends[1]))
  item
}

// Changes one thing, as a new build would, so that the values often can follow.
fn redefine(edit rng: Rng, edit item: Definition) {
  cut = ((item.max - item.min) * pick(edit rng, [0.25, -0.25])).round_to(2)
  match rng.below(12) {
    0 | 1 | 2 => item.storage = pick(edit rng, Storage.all)
    3 | 4 => item.factor = pick(edit rng, factors)
    5 => item.offset = pick(edit rng, [0.0, 0.005, -40.0])
    6 => item.min = min(item.min + cut, item.max)
    7 => item.max = max(item.max - cut, item.min)
    8 => item.unit += "other"
    9 => if item.shape is :map(axes) {
      item.shape = :map(MapAxes { ..axes, rows: axes.columns, columns: axes.rows })
    }
    else => item.shape = another_shape(edit rng, item)
  }

  if item.storage is :float32 { item.offset = 0.0 }
}

// Tables need x and y to stay axes, but any other item can become any kind.
fn another_shape(edit rng: Rng, item: Definition) -> Shape {
  if item.name is "x" | "y" or rng.below(2) == 0 { return random_shape(edit rng, item.name) }
  random_shape(edit rng, ["x", "constant", "curve", "map"][rng.below(4)])
}

// Returns a first build if there are no earlier definitions, and otherwise the next one.
pub fn realistic_firmware(edit rng: Rng, earlier: [Definition]) -> Firmware {
  var items = List<Definition>()
  for name in ["x", "y", "constant", "curve", "map", "other map"] {
    if name.size > 1 and rng.below(8) == 0 { continue }
    var item = earlier.first_where(each => each.name == name) else new_item(edit rng, name)
    while rng.below(5) < 2 { redefine(edit rng, edit item) }
    items.push(item)
  }

  var firmware = scattered(edit rng, items)
  for item in copy firmware.description.items {
    positions = firmware.positions(item)
    for index, bits in random_words(edit rng, item, positions.size) {
      firmware.put(item, positions[index], bits)
    }
  }

  firmware
}

// Returns a value within the limits. Round shares of the range make resampling give ties.
pub fn typical_value(edit rng: Rng, item: Definition) -> F64 {
  share = if rng.below(2) == 0 { F64(rng.below(9)) / 8.0 } else { rng.float() }
  (item.min + (item.max - item.min) * share).clamp(item.min, item.max)
}

pub fn random_words(edit rng: Rng, item: Definition, count: Int) -> List<u32> {
  (first, last) = step_range(item)
  var steps = List<Int>()
  for _ in 0..count {
    var step = rough_step(item, typical_value(edit rng, item))
    if not first <= step <= last { step = rng.between(first, last) }
    while item.shape is :axis(_) and steps.has(step) {
      step += if step > 1 { -1 } else { 5 }
    }

    steps.push(step)
  }

  if item.shape is :axis(_) {
    steps.sort_by(step => number_at(item, step) * item.factor)
    return steps.map(step => bits_at(item, step))
  }

  var words = steps.map(step => bits_at(item, step))
  if rng.below(8) == 0 {
    // Erased flash, a float's infinity, or anything.
    words[rng.below(count)] = pick(edit rng, [0xffff_ffff, 0x7f80_0000, u32.wrap(rng.next())])
  }

  words
}
