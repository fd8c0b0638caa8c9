import ./description { Address, Definition, Description, MapAxes, Shape }
import ./layout { Layout }

fn map_on(rows: Str, columns: Str) -> Shape { :map(MapAxes { rows, columns, order: :rows_first }) }

// A table's name is the names of its axes, and then a number.
fn groups(changed: Str) -> Text {
  shapes: List<(Text, Shape)> = [
    ("z1", :curve("z")),
    ("gain", :constant),
    ("x", :axis(1)),
    ("y", :axis(1)),
    ("z", :axis(1)),
    ("x1", :curve("x")),
    ("x2", :curve("x")),
    ("xx1", map_on("x", "x")),
    ("xy1", map_on("x", "y")),
    ("yz1", map_on("y", "z")),
  ]

  var definitions = List<Definition>()
  for at, (name, shape) in shapes {
    address = Address(u32(at))
    definitions.push(Definition { name, address, shape, storage: :uint8, min: 0.0, max: 9.0 })
  }

  items = Layout(Description { base_address: 0, byte_order: :little, items: definitions }).items
  tied_groups(items, items.map(item => changed.words().has(item.name())))
    .map(group => group.map(id => items[id].name()).join(" "))
    .join(", ")
}

test "a changed axis goes with each changed table that uses it" {
  expect groups("") == ""
  expect groups("x x1 x2 xx1 xy1") == "x x1 x2 xx1 xy1"
  expect groups("y xy1 x1") == "y xy1, x1"
}

test "two changed axes of a map go together, even if the map is unchanged" {
  expect groups("x y") == "x y"
}

test "an unchanged axis ties nothing together" {
  expect groups("x1 x2 xy1") == "x1, x2, xy1"
  expect groups("x z xy1 yz1") == "x xy1, z yz1"
}

test "ties chain, and a group goes where its lowest item is" {
  expect groups("z1 gain x y z x2") == "z1 x y z x2, gain"
}
