// Checks a description, and works out where each item is in the image.

import json
import ./description { Address, Definition, Description }
import ./encoding { Encoding, packing_of }
import ./item { Count, Id, Item, address_space }

// A description that has been checked. Its items are in order of address.
pub type Layout {
  internal readonly base_address: Address,
  internal readonly items: List<Item>,
  ids: Map<Text, Id>,
}
  // No two items share a byte.
  claim every later in 0..@items.size {
    every earlier in 0..later { @items[earlier].end <= @items[later].start }
  }
  claim every item in @items {
    Int(@base_address) + item.start == Int(item.definition.address)
  }
  // A name finds its own item, and a table is linked to the axes that it names.
  claim every id, item in @items { @ids.get(item.name()) == id and is_linked(item, @ids) }
  claim every name, id in @ids { id < @items.size and @items[id].name() == name }
  // An item has the size, the scale and the limits that its definition gives.
  claim every item in @items { is_as_defined(item, @items.map(each => each.definition)) }

spec fn is_as_defined(item: Item, definitions: [Definition]) -> Bool {
  identical(item.definition.encoding(), some(item.encoding)) and match item.definition.shape {
    :constant => item.rows == 1 and item.columns == 1
    :axis(points) => item.rows == 1 and item.columns == points
    :curve(_) => item.rows == 1 and has_points(definitions, item.column_axis, item.columns)
    :map(_) => has_points(definitions, item.row_axis, item.rows)
      and has_points(definitions, item.column_axis, item.columns)
  }
}

spec fn has_points(definitions: [Definition], axis: Id?, count: Int) -> Bool {
  axis is some(id)
    and id < definitions.size
    and definitions[id].shape is :axis(points)
    and points == count
}

spec fn is_linked(item: Item, ids: Map<Text, Id>) -> Bool {
  match item.definition.shape {
    :constant | :axis(_) => true
    :curve(axis) => item.column_axis == ids.get(axis)
    :map(axes) => item.row_axis == ids.get(axes.rows) and item.column_axis == ids.get(axes.columns)
  }
}

spec fn is_in_place(item: Item, description: Description) -> Bool {
  Int(description.base_address) + item.start == Int(item.definition.address)
    and item.packing == packing_of(item.definition.storage, description.byte_order)
}

// The claims about edits find axes and their tables by these two calls, just as the code does.
pub proof fn tables_use_the_axes_that_they_name(layout: Layout, item_id: Id, axis_id: Id) {
  require item_id < layout.items.size, axis_id < layout.items.size

  spec item = layout.items[item_id]
  spec name = layout.items[axis_id].name()
  claim item.is_axis() == (item.definition.shape is :axis(_))
  claim item.uses_axis(axis_id) == match item.definition.shape {
    :constant | :axis(_) => false
    :curve(axis) => axis == name
    :map(axes) => axes.rows == name or axes.columns == name
  }
}

pub data InvalidDescription { item: Text, flaw: Flaw }

pub type Flaw =
  | duplicate_name
  | no_points
  | no_such_axis(Text)
  | unusable_scale
  | unusable_limits
  | outside_memory
  | overlaps(Text)

pub InvalidDescription is Shown {
  fn text(self) -> Text {
    match @flaw {
      :duplicate_name => "two items are named {@item}"
      :no_points => "the axis {@item} has no points"
      :no_such_axis(name) => "{@item} uses {name}, but no axis has that name"
      :unusable_scale => "the scale of {@item} gives one value for everything, or overflows"
      :unusable_limits => "the limits of {@item} have to be finite, with min no more than max"
      :outside_memory => "{@item} is below the base address, or goes past the last address"
      :overlaps(other) => "{@item} overlaps {other}"
    }
  }
}

pub fn Layout.new(description: Description) -> Layout fails InvalidDescription {
  // Each definition gets an item, at its own address and in the description's byte order.
  claim if succeeds {
    result.items.size == description.items.size
      and (every definition in description.items {
        any item in result.items { identical(item.definition, definition) }
      })
      and every item in result.items { is_in_place(item, description) }
  }

  var definitions = copy description.items
  definitions.sort_by_int(definition => Int(definition.address))
  ids = ids_by_name(definitions)

  var items = List<Item>()
  for id, definition in definitions {
    invariant items.size == id
    invariant every done, item in items {
      identical(item.definition, definitions[done])
        and is_linked(item, ids)
        and is_as_defined(item, definitions)
        and is_in_place(item, description)
    }

    item = place(definition, description, definitions, ids)
    if items.last() is some(previous) and previous.end > item.start {
      fail InvalidDescription { item: item.name(), flaw: :overlaps(previous.name()) }
    }

    items.push(item)
  }

  Layout { base_address: description.base_address, items, ids }
}

// Unknown names are refused, since a misspelled "factor" would silently give a scale of 1.
pub fn Layout.from_json(text: [u8]) -> Layout fails json.Error | InvalidDescription {
  Layout.new(json.decode_strict<Description>(text))
}

// Returns every item's definition, in order of address.
pub fn Layout.definitions(self) -> List<Definition> { @items.map(item => item.definition) }

internal fn Layout.find(self, name: Str) -> Id? { @ids.get(name) }

fn ids_by_name(definitions: [Definition]) -> Map<Text, Id> fails InvalidDescription {
  claim if succeeds {
    every id, definition in definitions { result.get(definition.name) == id }
  }

  claim if succeeds {
    every name, id in result { id < definitions.size and definitions[id].name == name }
  }

  var ids = Map<Text, Id>()
  for id, definition in definitions {
    if ids.has(definition.name) { fail flawed(definition, :duplicate_name) }
    ids[definition.name] = id
  }

  ids
}

fn place(
  definition: Definition,
  description: Description,
  definitions: [Definition],
  ids: Map<Text, Id>,
) -> Item fails InvalidDescription {
  var rows: Count = 1, columns: Count = 1, row_axis: Id? = none, column_axis: Id? = none
  match definition.shape {
    :constant => {}
    :axis(points) => columns = Count.of(points) else fail flawed(definition, :no_points)
    :curve(axis) => (column_axis, columns) = find_axis(axis, definition, definitions, ids)
    :map(axes) => {
      (row_axis, rows) = find_axis(axes.rows, definition, definitions, ids)
      (column_axis, columns) = find_axis(axes.columns, definition, definitions, ids)
    }
  }

  packing = packing_of(definition.storage, description.byte_order)
  address = Int(definition.address)
  base = Int(description.base_address)
  if address < base or address + i128(rows) * columns * packing.width > address_space {
    fail flawed(definition, :outside_memory)
  }

  start = address - base
  end = start + rows * columns * packing.width
  encoding = encoding_of(definition)
  Item { definition, start, end, rows, columns, row_axis, column_axis, packing, encoding }
}

// Returns the id of a table's axis, and how many points it has.
fn find_axis(
  name: Str,
  user: Definition,
  definitions: [Definition],
  ids: Map<Text, Id>,
) -> (Id, Count) fails InvalidDescription {
  id = ids.get(name) else fail flawed(user, :no_such_axis(name))
  :axis(points) = definitions[id].shape else fail flawed(user, :no_such_axis(name))
  (id, Count.of(points) else fail flawed(definitions[id], :no_points))
}

fn encoding_of(definition: Definition) -> Encoding fails InvalidDescription {
  Definition { min, max, .. } = definition
  if not (min.is_finite() and max.is_finite() and min <= max) {
    fail flawed(definition, :unusable_limits)
  }

  definition.encoding() else fail flawed(definition, :unusable_scale)
}

fn flawed(definition: Definition, take flaw: Flaw) -> InvalidDescription {
  InvalidDescription { item: definition.name, flaw }
}
