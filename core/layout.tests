import ./description { Address, MapAxes, Shape }

fn word(name: Str, address: Address, take shape: Shape = :constant) -> Definition {
  Definition { name, address, shape, storage: :uint16, min: 0.0, max: 100.0 }
}

fn square(axis: Str) -> Shape {
  :map(MapAxes { rows: axis, columns: axis, order: :rows_first })
}

fn refusal(items: [Definition]) -> Text {
  _ = Layout(Description { base_address: 100, byte_order: :little, items }) catch e { return "{e}" }
  "accepted"
}

const sample = """
  \{
    "base_address": "0x8000",
    "byte_order": "big",
    "items": [
      \{ "name": "assist", "address": "0x8010", "storage": "int16", "min": -5, "max": 5,
        "shape": \{ "map": \{ "rows": "speed", "columns": "torque", "order": "columns_first" } } },
      \{ "name": "torque", "address": 32772, "shape": \{ "axis": 3 }, "storage": "uint8",
        "factor": 0.5, "offset": -10, "min": -10, "max": 10, "unit": "Nm" },
      \{ "name": "speed", "address": "0x8000", "shape": \{ "axis": 2 }, "storage": "uint16",
        "min": 0, "max": 200 },
      \{ "name": "damping", "address": "0x8008", "shape": \{ "curve": "speed" },
        "storage": "float32", "min": 0, "max": 1 },
      \{ "name": "gain", "address": "0x8007", "shape": "constant", "storage": "int8",
        "min": 0, "max": 1 }
    ]
  }
  """

test "a description in JSON gives each item its place, its size and its axes" {
  layout = Layout.from_json(sample)
  expect layout.items.map(item => "{item.name()} {item.start}..{item.end}")
    == ["speed 0..4", "torque 4..7", "gain 7..8", "damping 8..16", "assist 16..28"]

  assist = layout.items[4]
  expect (assist.rows, assist.columns) == (2, 3)
  expect assist.row_axis == layout.find("speed") and assist.column_axis == layout.find("torque")
  expect layout.find("assist") == 4 and layout.find("Assist") is none
}

test "a misspelled name, a missing order and a bad address are refused" {
  (good, bad) = each(
    ("factor", "facter"),
    (`, "order": "columns_first"`, ""),
    ("0x8010", "0x100000000"),
    ("32772", "-4"),
  )

  expect Layout.from_json(sample.replace(good, bad)) fails json.Error { .. }
}

test "items may touch, but not overlap" {
  expect refusal([]) == "accepted"
  expect refusal([word("a", 102), word("b", 100)]) == "accepted"
  expect refusal([word("a", 101), word("b", 100)]) == "a overlaps b"
  expect refusal([word("a", 100), word("b", 100)]) == "b overlaps a"
  expect refusal([word("x", 200, :axis(3)), word("m", 100, square("x")), word("a", 117)])
    == "a overlaps m"
}

test "an item has to be inside memory" {
  outside = "a is below the base address, or goes past the last address"
  expect refusal([word("a", 99)]) == outside
  expect refusal([word("a", 0xffff_fffe)]) == "accepted"
  expect refusal([word("a", 0xffff_ffff)]) == outside
  expect refusal([word("a", 100, square("x")), word("x", 200, :axis(0xffff_ffff))]) == outside
}

test "names are unique, and a table's axes are axes with points" {
  expect refusal([word("a", 100), word("a", 102)]) == "two items are named a"
  expect refusal([word("c", 100, :curve("x"))]) == "c uses x, but no axis has that name"
  expect refusal([word("c", 100, :curve("c"))]) == "c uses c, but no axis has that name"
  expect refusal([word("x", 100, :axis(0))]) == "the axis x has no points"
  expect refusal([word("c", 100, :curve("x")), word("x", 200, :axis(0))])
    == "the axis x has no points"
}

test "scales and limits have to be usable" {
  expect refusal([Definition { ..word("a", 100), factor: 0.0 }])
    == "the scale of a gives one value for everything, or overflows"
  expect refusal([Definition { ..word("a", 100), max: each(-1.0, F64.nan(), F64.infinity()) }])
    == "the limits of a have to be finite, with min no more than max"
}
