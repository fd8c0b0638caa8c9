import ./description { Definition, Description, Shape }
import ./encoding { Storage }
import ./layout { Layout }

fn define(name: Str, address: Address, take shape: Shape, storage: Storage) -> Definition {
  Definition { name, address, shape, storage, min: 0.0, max: 999.0 }
}

// Returns the writes for the first of these items, as "address: bytes".
fn writes(items: [Definition], held: [u8], wanted: [u8], max_write: Int) -> List<Text> {
  item = Layout(Description { base_address: 90, byte_order: :little, items }).items[0]
  writes_for(item, held, wanted, max_write)
    .map(write => { "{u32(write.address)}: {write.bytes.map(byte => Int(byte))}" })
}

fn curve(storage: Storage, points: u32) -> List<Definition> {
  [define("curve", 100, :curve("axis"), storage), define("axis", 200, :axis(points), :uint8)]
}

test "a write goes from a changed value to the last changed one that fits" {
  cut = [1, 2, 4, Int.max_value()].map(size => {
    writes(curve(:uint8, 8), [0; 8], [0, 1, 2, 0, 3, 0, 4, 0], size)
  })

  expect cut[0] == ["101: [1]", "102: [2]", "104: [3]", "106: [4]"]
  expect cut[1] == ["101: [1, 2]", "104: [3]", "106: [4]"]
  expect cut[2] == ["101: [1, 2, 0, 3]", "106: [4]"]
  expect cut[3] == ["101: [1, 2, 0, 3, 0, 4]"]
}

test "a write carries whole values, even if only one byte of each differs" {
  expect writes(curve(:uint16, 3), [0; 6], [0, 1, 2, 0, 3, 0], each(4, 5))
    == ["100: [0, 1, 2, 0]", "104: [3, 0]"]
}

test "floats are compared by their bytes" {
  nan: List<u8> = [0xff, 0xff, 0xff, 0xff]
  expect writes(curve(:float32, 2), nan + [0, 0, 0, 0], nan + [0, 0, 0, 0x80], 8)
    == ["104: [0, 0, 0, 128]"]
}

fn axis(points: u32) -> List<Definition> { [define("axis", 100, :axis(points), :uint8)] }

test "a point waits for the one that it would reach or pass" {
  expect writes(axis(3), [10, 20, 30], [20, 35, 40], 1) == ["102: [40]", "101: [35]", "100: [20]"]
  expect writes(axis(3), [20, 35, 40], [10, 20, 30], 1) == ["100: [10]", "101: [20]", "102: [30]"]
}

test "a table's writes go in order of address, however its values move" {
  expect writes(curve(:uint8, 2), [10, 20], [30, 40], 1) == ["100: [30]", "101: [40]"]
}

// Returns the positions of the bits that are set, which are increasing.
fn points_in(bits: Int) -> List<u8> {
  List.filled_by(7, point => u8(point)).filter(point => ((bits >> point) & 1) == 1)
}

test "every small axis increases after each write on its way to every other" {
  (count, max_write) = (each(1..7), each(1..4))
  axes = List.filled_by(1 << 7, points_in).filter(points => points.size == count)
  item =
    Layout(Description { base_address: 100, byte_order: :little, items: axis(u32(count)) }).items[0]
  for held in axes {
    for wanted in axes {
      var car = copy held
      for write in writes_for(item, held, wanted, max_write) {
        for index, byte in write.bytes { car[Int(write.address) - 100 + index] = byte }
        expect every point in 1..count { car[point - 1] < car[point] }
      }

      expect car == wanted
    }
  }
}
