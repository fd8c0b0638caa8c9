// A controller's memory, together with the layout that gives it meaning.

import ./batch { Batch, Refusal }
import ./item { Id, Item }
import ./layout { Layout }
import ./plan { plan }
import ./plan_rules { can_plan, is_sound_plan }
import ./problem { Problem }
import ./resample { Grid }
import ./sending {
  Progress, ends_at_the_image, has_taken, has_whole_tables, is_between_batches, is_finished,
  is_safe, leaves_whole_tables, stays_safe,
}

pub type Image { pub readonly layout: Frozen<Layout>, pub readonly bytes: List<u8> }
  claim every item in @layout.items { item.end <= @bytes.size }
  // Every axis is strictly increasing, as it's stored.
  claim every item in @layout.items {
    if item.is_axis() { item.is_increasing(@bytes[item.start..item.end]) }
  }

// The bytes start at the base address, and may go on past the last item. Values that are outside
// their limits are accepted, since otherwise they couldn't be mended.
pub fn open(take layout: Layout, take bytes: List<u8>) -> Image fails Problem {
  for item in layout.items {
    if item.end > bytes.size { fail item.problem(:past_end_of_image) }
    if item.is_axis() { item.check_increasing(bytes[item.start..item.end]) }
  }

  Image { layout: Frozen.of(layout), bytes }
}

// Returns one physical value. `at` is [] for a constant, [point] for an axis or a curve, and
// [row, column] for a map.
pub fn Image.get(self, name: Str, at: [Int] = []) -> F64 fails Problem {
  claim if @layout.find(name) is some(id) {
    item = @item(id)
    if item.cell_at(at) succeeds {
      item.cell_at(at) returns (row, column)
        and succeeds
        and identical(result, item.value(@bytes_of(item), row, column))
    } else {
      fails
    }
  } else {
    fails
  }

  item = @item(@id_of(name))
  (row, column) = item.cell_at(at)
  item.value(@bytes_of(item), row, column)
}

// Returns all of an item's physical values. A map's go row by row, whichever order memory has.
pub fn Image.values(self, name: Str) -> List<F64> fails Problem {
  claim if @layout.find(name) is some(id) {
    succeeds and identical(result, @item(id).values(@bytes_of(@item(id))))
  } else {
    fails
  }

  item = @item(@id_of(name))
  item.values(@bytes_of(item))
}

// Returns [] for a constant, [points] for an axis or a curve, and [rows, columns] for a map.
pub fn Image.shape(self, name: Str) -> List<Int> fails Problem { @item(@id_of(name)).shape() }

// Returns the batches that bring a running car to this image. `car` is what it holds now, from the
// base address on, and `max_write` is the most bytes that one write may carry. Batches can be sent
// in any order, but the writes of each have to go in the order given.
pub fn Image.plan_for(self, car: [u8], max_write: Int) -> List<Batch> fails Refusal {
  claim succeeds == can_plan(self, car, max_write)
  claim if succeeds { is_sound_plan(self, car, max_write, result) }

  // After all of the writes, the car holds exactly this image.
  claim if succeeds {
    every now: Progress {
      if has_taken(self, car, result, now) and is_finished(result, now) { now.bytes == @bytes }
    }
  } by {
    ends_at_the_image(self, car, max_write, result, now)
  }

  // After any write the car is safe, and there's a plan from there if the link drops.
  claim if succeeds {
    every now: Progress {
      if has_taken(self, car, result, now) {
        is_safe(self, car, now.bytes) and can_plan(self, now.bytes, max_write)
      }
    }
  } by {
    stays_safe(self, car, max_write, result, now)
  }

  // Whichever whole batches have been sent, no table is mixed with axes that it wasn't tuned for.
  claim if succeeds {
    every now: Progress {
      if has_taken(self, car, result, now) and is_between_batches(result, now) {
        has_whole_tables(self, car, now.bytes)
      }
    }
  } by {
    leaves_whole_tables(self, car, max_write, result, now)
  }

  plan(self, car, max_write)
}

internal fn Image.id_of(self, name: Str) -> Id fails Problem {
  @layout.find(name) else fail Problem { item: name, reason: :unknown_item }
}

internal fn Image.item(self, id: Id) -> read Item { @layout.items[id] }

// Whether an item is one of this image's own.
internal spec fn Image.has(self, item: Item) -> Bool {
  @has_axes_of(item)
    and item.end <= @bytes.size
    and @layout.find(item.name()) is some(id)
    and id < @layout.items.size
    and identical(@layout.items[id], item)
}

internal fn Image.has_axes_of(self, item: Item) -> Bool {
  max(item.row_axis else -1, item.column_axis else -1) < @layout.items.size
}

internal fn Image.bytes_of(self, item: Item) -> [u8] { @bytes[item.start..item.end] }

// Returns the points that an item's axes have in this image.
internal fn Image.grid(self, item: Item) -> Grid {
  require @has_axes_of(item)
  claim never panics
  claim terminates
  claim @are_points_of(item.row_axis, result.rows)
    and @are_points_of(item.column_axis, result.columns)

  item.grid(axis => @item(axis).values(@bytes_of(@item(axis))))
}

spec fn Image.are_points_of(self, axis: Id?, points: [F64]) -> Bool {
  id = axis else return points.size == 1
  @layout.items.get(id) is some(item) and identical(points, item.values(@bytes_of(item))[..])
}

// Returns the bytes that an item would have if its axes had these points.
internal fn Image.resampled(self, item: Item, grid: Grid) -> List<u8> fails Problem {
  claim if succeeds { result == @bytes_of(item) or item.is_within_limits(result) }
  claim if succeeds { @gives(item, grid, result) }
  claim if grid == @grid(item) { succeeds }

  current = @grid(item)
  if grid == current { return copy @bytes_of(item) }
  item.encode_resampled(item.values(@bytes_of(item)), current, grid)
}

// Whether these bytes have an item's values from this image, at the given points. They are its
// exact bytes if it has those points already.
internal spec fn Image.gives(self, item: Item, grid: Grid, bytes: [u8]) -> Bool {
  if grid == @grid(item) {
    bytes == @bytes_of(item)
  } else {
    item.resamples_to(item.values(@bytes_of(item)), @grid(item), grid, bytes)
  }
}

// Changes one value. Nothing depends on a constant or a table, so that's done in place.
// Here and below, `locks` says by id which items are locked.
internal fn Image.set(edit self, id: Id, at: [Int], value: F64, locks: [Bool]) fails Problem {
  require locks.size == @layout.items.size
  claim if fails { identical(self, old self) } else { @is_edit_of(old self, id) }
  claim if not locks[id] { @keeps_locked(old self, locks) }
  claim if succeeds { @has_set(old self, id, at, value) }
  claim if fails { (old self).cannot_set(id, at, value, locks) }

  item = @layout.items[id]
  (row, column) = item.cell_at(at)
  word = item.word_for(row, column, value)
  if item.is_axis() {
    var points = copy @bytes_of(item)
    item.store(edit points, row, column, word)
    @move_axis(id, points, locks)
  } else {
    item.store(edit @bytes[item.start..item.end], row, column, word)
  }
}

// Replaces all of an item's bytes.
internal fn Image.replace(edit self, id: Id, bytes: [u8], locks: [Bool]) fails Problem {
  require locks.size == @layout.items.size
  claim if fails {
    identical(self, old self)
  } else {
    @is_edit_of(old self, id) and @bytes_of(@item(id)) == bytes
  }

  claim succeeds == (old self).can_take(id, bytes, locks)
  claim if not locks[id] { @keeps_locked(old self, locks) }

  if @item(id).is_axis() { @move_axis(id, bytes, locks) } else { @put(id, bytes) }
}

// Every table is worked out before anything is written, so a refusal changes nothing.
fn Image.move_axis(edit self, axis: Id, bytes: [u8], locks: [Bool]) fails Problem {
  require @item(axis).is_axis(), locks.size == @layout.items.size
  claim if fails {
    identical(self, old self)
  } else {
    @is_edit_of(old self, axis) and @bytes_of(@item(axis)) == bytes
  }

  claim succeeds == (old self).can_take(axis, bytes, locks)
  claim if not locks[axis] { @keeps_locked(old self, locks) }

  @item(axis).check_increasing(bytes)
  if bytes != @bytes_of(@item(axis)) and @locked_table_of(axis, locks) is some(table) {
    fail @item(table).problem(:locked)
  }

  var patches = List<Patch>()
  for id, item in @layout.items {
    invariant every patch in patches {
      patch.id < id
        and @accepts(patch.id, patch.bytes)
        and (patch.id == axis or @item(patch.id).uses_axis(axis))
        and (patch.id == axis or not locks[patch.id] or patch.bytes == @bytes_of(@item(patch.id)))
    }

    invariant id <= axis or any patch in patches { patch.id == axis and patch.bytes == bytes }
    invariant every done in 0..id {
      done == axis or not @item(done).uses_axis(axis) or any patch in patches {
        patch.id == done and @follows(@item(done), patch.bytes, axis, bytes)
      }
    }

    if id == axis {
      patches.push(Patch { id, bytes })
    } else if item.uses_axis(axis) {
      proof same_bytes_keep_grid(self, id, axis, bytes)
      patches.push(Patch { id, bytes: @resampled(item, @grid_with(item, axis, bytes)) })
    }
  }

  @apply(patches)
}

// Returns the locked table with the lowest address, of those that use an axis.
fn Image.locked_table_of(self, axis: Id, locks: [Bool]) -> Id? {
  require locks.size == @layout.items.size
  claim if result is some(id) {
    id < locks.size and locks[id] and @item(id).uses_axis(axis)
  } else {
    every id, item in @layout.items { not (locks[id] and item.uses_axis(axis)) }
  }

  for id, item in @layout.items {
    if locks[id] and item.uses_axis(axis) { return id }
  }

  none
}

// Returns the points that an item's axes would have if one axis had these bytes.
fn Image.grid_with(self, item: Item, axis: Id, bytes: [u8]) -> Grid {
  item.grid(id => @item(id).values(if id == axis { bytes } else { @bytes_of(@item(id)) }))
}

// An axis that is given the bytes that it has leaves its tables' points as they are.
proof fn same_bytes_keep_grid(image: Image, id: Id, axis: Id, bytes: [u8]) {
  require id < image.layout.items.size, axis < image.layout.items.size

  spec item = image.item(id)
  claim if bytes == image.bytes_of(image.item(axis)) {
    image.grid_with(item, axis, bytes) == image.grid(item)
  }
}

// New bytes for one item.
internal data Patch { id: Id, bytes: List<u8> }

internal fn Image.apply(edit self, patches: [Patch]) {
  proved require every patch in patches { @accepts(patch.id, patch.bytes) }
  proved require is_in_order(patches)
  claim identical(@layout, old @layout) and @bytes.size == old @bytes.size
  claim every patch in patches { @bytes_of(@item(patch.id)) == patch.bytes }
  claim every offset in 0..@bytes.size {
    @bytes[offset] == (old @bytes)[offset]
      or any patch in patches { @item(patch.id).covers(offset) }
  }

  for patch in patches { @put(patch.id, patch.bytes) }
}

internal spec fn is_in_order(patches: [Patch]) -> Bool {
  every later in 0..patches.size {
    every earlier in 0..later { patches[earlier].id < patches[later].id }
  }
}

// Whether this image came from `before` by an edit of one item. If that's an axis, every table that
// uses it has its earlier values, read at the points that it has now. No other byte has changed.
internal spec fn Image.is_edit_of(self, before: Image, id: Id) -> Bool {
  identical(@layout, before.layout)
    and @bytes.size == before.bytes.size
    and id < @layout.items.size
    and (every item in @layout.items {
      if @item(id).is_axis() and item.uses_axis(id) {
        before.gives(item, @grid(item), @bytes_of(item))
      }
    })
    and every offset in 0..@bytes.size {
      @bytes[offset] == before.bytes[offset]
        or @item(id).covers(offset)
        or (@item(id).is_axis()
          and any item in @layout.items { item.uses_axis(id) and item.covers(offset) })
    }
}

// Whether an item is locked, or is an axis of a locked table.
internal spec fn Image.is_under_lock(self, id: Id, locks: [Bool]) -> Bool {
  locks[id] or any user, item in @layout.items { locks[user] and item.uses_axis(id) }
}

// Whether each locked item, and each axis of a locked table, has the bytes that it had before.
internal spec fn Image.keeps_locked(self, before: Image, locks: [Bool]) -> Bool {
  identical(@layout, before.layout) and every id, item in @layout.items {
    if @is_under_lock(id, locks) { @bytes_of(item) == before.bytes_of(item) }
  }
}

// Whether the cell at a position has been given a value, and the item's other cells are as before.
internal spec fn Image.has_set(self, before: Image, id: Id, at: [Int], value: F64) -> Bool {
  item = @item(id)
  item.cell_at(at) returns (row, column)
    and item.is_set(@bytes_of(item), before.bytes_of(item), row, column, value)
}

// Whether the position is wrong, the value has no word, or an axis can't take the new point.
internal spec fn Image.cannot_set(self, id: Id, at: [Int], value: F64, locks: [Bool]) -> Bool {
  item = @item(id)
  item.cell_at(at) fails
    or item.encoding.encode(value) is none
    or (item.cell_at(at) returns (row, column) and any bytes: List<u8> {
      bytes.size == item.end - item.start
        and item.is_set(bytes, @bytes_of(item), row, column, value)
        and not @can_take(id, bytes, locks)
    })
}

// Whether a table's new bytes are this image's table, resampled for an axis's new bytes.
internal spec fn Image.follows(self, item: Item, bytes: [u8], axis: Id, axis_bytes: [u8]) -> Bool {
  @resampled(item, @grid_with(item, axis, axis_bytes)) returns expected and bytes == expected
}

// Whether an item may be given these bytes. An axis has to increase, and each of its tables has to
// be able to follow. If one of those is locked, the axis has to keep the bytes that it has.
internal spec fn Image.can_take(self, id: Id, bytes: [u8], locks: [Bool]) -> Bool {
  not @item(id).is_axis()
    or (@item(id).is_increasing(bytes) and every user, item in @layout.items {
      if item.uses_axis(id) {
        @resampled(item, @grid_with(item, id, bytes)) succeeds
          and (not locks[user] or bytes == @bytes_of(@item(id)))
      }
    })
}

// Whether an item can be given these bytes without spoiling an axis.
internal spec fn Image.accepts(self, id: Id, bytes: [u8]) -> Bool {
  id < @layout.items.size and (not @item(id).is_axis() or @item(id).is_increasing(bytes))
}

fn Image.put(edit self, id: Id, bytes: [u8]) {
  proved require @accepts(id, bytes)
  claim identical(@layout, old @layout) and @bytes.size == old @bytes.size
  claim every offset in 0..@bytes.size {
    @item(id).covers(offset) or @bytes[offset] == (old @bytes)[offset]
  }

  claim @bytes_of(@item(id)) == bytes
  claim every other, item in @layout.items {
    other == id or @bytes_of(item) == (old self).bytes_of(item)
  }

  item = @layout.items[id]
  @bytes[item.start..item.end].copy_from(bytes)
}
