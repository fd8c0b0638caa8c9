// The lemmas behind the claims in transfer.stet.

part of transfer

// Whether an outcome will be true, if the item's axes get the points that it was worked out for.
spec fn is_carried(source: Image, target: Image, id: Id, outcome: Outcome, bytes: [u8]) -> Bool {
  opaque
  target.layout.items.get(id) is some(item) and every grid: Grid {
    if is_carried_grid(source, target, item, grid) {
      is_true_outcome(outcome, source, target, item, grid, bytes)
    }
  }
}

spec fn is_carried_grid(source: Image, target: Image, item: Item, grid: Grid) -> Bool {
  opaque
  target.has(item)
    and carried_grid(source, target, item) returns _
    and identical(carried_grid(source, target, item), grid)
}

spec fn is_carried_axis(source: Image, target: Image, item: Item, bytes: [u8]) -> Bool {
  opaque
  not item.is_axis()
    or (target.has(item)
      and carry_constant_or_axis(source, target, item) returns _
      and bytes == carry_constant_or_axis(source, target, item).bytes)
}

// The axes end up with the points that their tables were worked out for.
proof fn ends_up_with_grid(source: Image, before: Image, after: Image, item: Item) {
  require identical(before.layout, after.layout), after.has(item), before.has(item)
  require every each in after.layout.items {
    is_carried_axis(source, before, each, after.bytes_of(each))
  }

  claim is_carried_grid(source, before, item, after.grid(item))

  if item.row_axis is some(axis) { ends_up_with_points(source, before, after, axis) }
  if item.column_axis is some(axis) { ends_up_with_points(source, before, after, axis) }
  prove carried_grid(source, before, item) returns _
  prove identical(after.grid(item), carried_grid(source, before, item))
}

proof fn ends_up_with_points(source: Image, before: Image, after: Image, id: Id) {
  require identical(before.layout, after.layout), id < after.layout.items.size

  spec axis = after.item(id)

  require axis.is_axis(), is_carried_axis(source, before, axis, after.bytes_of(axis))

  claim carried_points(source, before, id) returns _
  claim identical(carried_points(source, before, id), axis.values(after.bytes_of(axis)))
}

proof fn ends_up_true(
  source: Image,
  before: Image,
  after: Image,
  id: Id,
  outcome: Outcome,
  bytes: [u8],
) {
  require identical(before.layout, after.layout), id < after.layout.items.size

  spec item = after.item(id)

  require is_carried(source, before, id, outcome, bytes), after.bytes_of(item) == bytes
  require is_carried_grid(source, before, item, after.grid(item))

  claim is_true_outcome(outcome, source, before, item, after.grid(item), after.bytes_of(item))
}

proof fn finds_unchanged(source: Image, tuned: Item, target: Image, item: Item) {
  require source.has(tuned), target.has(item)
  claim if is_same_definition(tuned.definition, item.definition)
      and has_same_axes(source, target, item.definition.shape) {
    is_unchanged(source, tuned, target, item)
  }
}

proof fn keeps_grid(source: Image, tuned: Item, target: Image, item: Item) {
  require source.has(tuned), target.has(item), is_unchanged(source, tuned, target, item)
  claim if carried_grid(source, target, item) returns grid { grid == source.grid(tuned) }

  if item.row_axis is some(axis) and tuned.row_axis is some(tuned_axis) {
    keeps_points(source, tuned_axis, target, axis)
  }

  if item.column_axis is some(axis) and tuned.column_axis is some(tuned_axis) {
    keeps_points(source, tuned_axis, target, axis)
  }
}

// An axis that is defined as it was gets the same points.
proof fn keeps_points(source: Image, tuned_id: Id, target: Image, id: Id) {
  require tuned_id < source.layout.items.size, id < target.layout.items.size

  spec tuned = source.item(tuned_id)
  spec axis = target.item(id)

  require axis.is_axis(), axis.name() == tuned.name(), axis.is_defined_like(tuned)

  claim if carried_points(source, target, id) returns points {
    points == tuned.values(source.bytes_of(tuned))
  }

  if carry_constant_or_axis(source, target, axis) returns carried {
    same_words_read_alike(axis, carried.bytes, tuned, source.bytes_of(tuned))
  }
}

proof fn increases_as_stored(axis: Item, bytes: [u8], points: [F64]) {
  require axis.rows == 1, axis.holds(bytes, points)
  claim axis.is_increasing(bytes) == would_increase(axis.encoding, points)

  prove every at in 0..points.size {
    identical(axis.value(bytes, 0, at), rounded(axis.encoding, points[at]))
  }
}
