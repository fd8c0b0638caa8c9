// What a transfer has to do, for claims to use. None of this asks the transfer's own code what has
// changed, since a slip there would then be in the rule too.

import ./description { Definition, Shape }
import ./image { Image }
import ./item { Item }

// Whether two definitions are equal, apart from the address and a map's order.
pub spec fn is_same_definition(before: Definition, after: Definition) -> Bool {
  Definition { ..before, address: after.address, shape: after.shape } == after
    and match (before.shape, after.shape) {
      (:map(first), :map(second)) => first.rows == second.rows and first.columns == second.columns
      else => before.shape == after.shape
    }
}

spec fn is_defined_alike(source: Image, target: Image, name: Str) -> Bool {
  source.layout.find(name) is some(before)
    and target.layout.find(name) is some(after)
    and is_same_definition(source.item(before).definition, target.item(after).definition)
}

// Whether the axes that a shape names have the same definitions in both firmwares.
pub spec fn has_same_axes(source: Image, target: Image, shape: Shape) -> Bool {
  match shape {
    :constant | :axis(_) => true
    :curve(axis) => is_defined_alike(source, target, axis)
    :map(axes) =>
      is_defined_alike(source, target, axes.rows) and is_defined_alike(source, target, axes.columns)
  }
}

// Whether these bytes have the source's exact words, if the item and its axes are unchanged.
pub spec fn keeps_if_unchanged(source: Image, target: Image, item: Item, bytes: [u8]) -> Bool {
  if source.layout.find(item.name()) is some(id)
      and is_same_definition(source.item(id).definition, item.definition)
      and has_same_axes(source, target, item.definition.shape) {
    item.has_words_of(bytes, source.item(id), source.bytes_of(source.item(id)))
  }
}
