# calibration

A Stet package that edits a controller's constants and lookup tables in its memory image, in physical
units, plans how to send a tune to the running car, and carries a tune over to rearranged firmware. It
works on bytes that you pass in, and leaves files and the link to the car to you.

Add it with `stet add DIR team/calibration`, where DIR is this folder.

```stet
import io
import team/calibration { Layout, Tune }

fn main() {
  var tune = Tune(Layout.from_json(io.read("old.json")), io.read("old.bin"))
  tune.set("max_torque", 9.5)
  tune.set("assist", 25.0, at: [2, 1])
  tune.set_values("speed", [0.0, 60.0, 100.0])  // Resamples every table that uses this axis.

  var next = Tune(Layout.from_json(io.read("new.json")), io.read("new.bin"))
  report = next.transfer_from(tune.working)
  for entry in report.left_behind() { Console.print("{entry}") }
  for warning in report.warnings { Console.print("Warning: {warning}") }
  io.save("tuned.bin", next.working.bytes)
}
```

That program's package.stet needs `may read old.json, old.bin, new.json, new.bin` and
`may edit tuned.bin` in its limits. With the four files from demo/, it prints:

    max_torque could not follow, because 9.5 is outside 0 to 9
    deadband could not follow, because the new firmware doesn't have it
    Warning: friction was resampled onto other points

demo/main.stet shows more. Build it with `stet build demo/main.stet -o tmp/demo`, and run tmp/demo.

## Describing a firmware

Write JSON like demo/old.json, or build a `Description` in code and call `Layout(description)`. It has
the `base_address` of the image's first byte, a `byte_order` of `little` or `big`, and `items`:

| Field | Meaning |
|-|-|
| `name` | Unique. A transfer matches items by it. |
| `address` | A number, or hex text such as `"0x0800C000"`. Text without the `0x` is refused, here and in `base_address`. Items may not overlap. |
| `shape` | `"constant"`, `{"axis": 8}`, `{"curve": "speed"}` or `{"map": {"rows": "speed", "columns": "torque", "order": "rows_first"}}`. The other order is `columns_first`. Tables share an axis by naming it. |
| `storage` | `uint8`, `int8`, `uint16`, `int16`, `uint32`, `int32` or `float32` |
| `factor`, `offset` | The physical value is the stored number times `factor`, plus `offset`. They default to 1 and 0. |
| `min`, `max` | The limits, as physical values. Both are allowed. |
| `unit` | Optional. A value never follows into another unit. |

## Calls

A position is `[]` for a constant, `[point]` for an axis or a curve, and `[row, column]` for a map,
counting from 0. A map's values go row by row, whichever order memory has. A refusal is a `Problem`,
with the item and the reason.

| Call | What it does |
|-|-|
| `Tune(layout, bytes)` | Starts with a working image and a reference image that both have these bytes. |
| `tune.working`, `tune.reference` | Each has `get(name, at)`, `values(name)`, `shape(name)`, `bytes` and `layout.definitions()`. |
| `set(name, value, at)`, `set_values(name, values)` | Store one value or all of an item's, as the nearest steps within the limits. |
| `changed()` | Lists the items that differ from the reference. |
| `revert(name)`, `revert_all()` | Go back to the reference. `revert_all` passes over locked items and the axes of locked tables. |
| `keep_as_reference()` | Makes the working image the reference. |
| `lock(name)`, `unlock(name)`, `locked()` | Protect an item's working values, end that, and list the locked items in order of address. |
| `tune.working.plan_for(car, max_write)` | Returns the batches of writes that bring a running car to that image. The reference has it too. |
| `transfer_from(image)` | Carries another firmware's values into the working image, and returns a `Report`. |

When an axis changes, its tables are read at the new points, in straight lines between the old ones.
Beyond the old ends they hold the first or last value.

A report has an entry for each item of either firmware:

| Outcome | Meaning |
|-|-|
| `copied` | It has exactly the same stored values, even at a new address, byte order or order of rows. |
| `converted` | Its storage, scale or limits changed, or a map's axes changed places. The entry says how far the values were rounded. |
| `resampled` | The table's axes have other points now, so it was read at those. |
| `added` | It's new, and keeps the new firmware's values. As a table, it follows its tuned axes. |
| `left_behind` | It could not follow, and the entry says why. If it still exists, it's treated like a new item. |

A report also has `warnings`, in order of address. They refuse nothing, so read them before you flash the
image. Each has the `item` and a `reason`, and prints as a sentence:

| Reason | Meaning |
|-|-|
| `other_points` | It's a table that is new or could not follow, and the transfer changed the points of one of its axes. Its values were resampled, which can cut off an end. |
| `not_a_number(at)` | The item now holds a value that isn't a number, as erased flash does in a float. `at` is its cell. |
| `outside_limits(value)` | The item now holds a value outside the limits that an edit has. `value.at` is its cell, and `value.value` is what it holds. |

An item gets one warning at most. If it has several bad values, that's for the first, row by row. A bad
value may have been copied, or may be the new firmware's own.

## Locking what's signed off

```stet
tune.lock("damping")
tune.set("damping", 4.0, at: [0]) catch problem { Console.print("{problem}") }  // damping is locked
tune.revert_all()  // Throws away the experiments, and keeps damping.
```

Setting or reverting a locked item is refused with the reason `locked`, even if its values would stay the
same, and so is any transfer into a tune that has a lock. Locks aren't stored anywhere, so a tune opens
with none, and they don't follow in a transfer.

A table's values only mean something at its axes' points, so a locked table holds its axes too:
- Setting or reverting one of them is refused with the reason `locked` if any of its bytes would change.
  The refusal names the table, or of several, the one with the lowest address.
- Such an axis isn't listed by `locked()`, and it's free again once none of its tables is locked.
- `revert_all` leaves it where it is, and `changed()` still lists it if it has moved.
- If an axis stays, for that reason or by its own lock, `revert_all` gives its other tables the reference's
  values at the points that it has now. If one of those would be outside its limits, `revert_all` is
  refused and changes nothing. Lock that table, or unlock what holds the axis.

## Sending a tune to the running car

Give `plan_for` the bytes that the car holds now, from the base address on, and the most bytes that one
write may carry. It changes neither image. Here `link` is your own:

```stet
for batch in tune.working.plan_for(link.read_all(), 8) {
  Console.print("Sending {batch.items.join(", ")}")
  for write in batch.writes { link.send(write.address, write.bytes) }
}
```

Send a batch's writes in the order given, since that's what keeps each axis increasing. You may send only
some batches, in any order. Partway through a batch, a table may not yet match its axes, so hold the
controller for the batch if you can. If the link drops, read the car back and plan again. NOTES.md says
how values are put into writes, and items into batches.

If there's no plan, the call fails with a `Refusal`, which also prints as a sentence:

| Refusal | Meaning |
|-|-|
| `write_size_below_one` | `max_write` is 0 or less, even if nothing has changed. |
| `wrong_car_size(size)` | The car's bytes are longer or shorter than the image, which has this size. |
| `other_firmware(address)` | A byte that belongs to no item differs, and this is the lowest. |
| `car_axis_not_increasing(axis, point)` | An axis in the car isn't finite and strictly increasing. |
| `value_too_wide(item)` | A changed value is wider than a write. |
| `outside_limits(item, value)` | A changed value is outside its limits in the image. `value.at` is its cell. |

## What's proved

The arithmetic is only tested, and all of these rules rest on it. So it's proved that an edit stores a value
within the limits, but not that it's the nearest step, or that a good value always finds a step. It's
proved which tables are resampled and onto which points, but not that the new values are right. The rules
also say nothing about a call that panics.

Of images and edits:
- Every axis in a working or reference image is strictly increasing, as it's stored and read.
- A refused edit, revert or transfer changes nothing.
- `set` and `set_values` accept only values within the limits, and what they store reads back within the
  limits. For whole-number storage, those are exactly the description's. `set` leaves the item's other
  cells alone.
- An edit of an unlocked item is accepted if its position and count are right and a step was found for
  each value. For an axis, the stored points also have to increase, and its tables have to be able to
  follow. If one of those is locked, the axis's bytes have to stay the same.
- When `set`, `set_values` or `revert` changes an axis, every table that names it is resampled from the
  points that its axes had to the points that they now have. It gets either the same bytes or only values
  within the limits. No byte changes outside the edited item and those tables.
- A revert gives a constant or an axis the reference's exact bytes. It gives a table those bytes too if
  its points are the reference's, and otherwise their resampled version. An item's revert is refused
  only if it's locked, a locked table holds it, or a table can't follow. `keep_as_reference` copies the
  whole image, and so does `revert_all` if nothing is locked. `changed` has an item's name just if its
  bytes differ.
- `get` and `values` read the same cells that edits store, and refuse only a wrong name or position.
- Only `keep_as_reference` changes the reference image.
- A layout has an item for each definition, at its address, and with as many rows and columns as it
  gives. Items never overlap, and each name finds its own item.
- A transfer changes no byte that is outside the items. It's never refused if nothing is locked and each
  table of the new firmware is defined as it was, and so are its axes.

Of locks:
- No call changes the working image's bytes of a locked item, or of a locked table's axes.
- A tune opens with no locks. `lock` and `unlock` change just the named item's lock and neither image,
  and refuse only an unknown name. No other call changes a lock, and `locked` has an item's name just if
  it's locked.
- Setting or reverting a locked item is refused, and so is a transfer into a tune that has a lock.
- After `revert_all`, each constant and axis that isn't locked or held by a locked table has the
  reference's bytes, wherever the items lie. Each unlocked table has the reference's values at the points
  that it now has.
- `revert_all` is refused only if an unlocked table uses an axis that has moved, and that is locked or has
  a locked table.

Of a call of `transfer_from` that succeeds (core/transfer_rules.stet has the rules in full):
- An item keeps its exact stored values if its definition and those of its axes are equal in the two
  descriptions, apart from addresses and orders. So does an unchanged table whose axes were redefined,
  if they keep their names and units and get the same points.
- Each item of the old firmware is copied, converted or resampled, or else is in `left_behind()`. Coarser
  steps or fewer points can lose much of a tune without putting the item in that list, so read the
  `converted` and `resampled` entries too.
- A float that is just past a new limit may count as that limit, but only if the limit rounds to it.
- The report has an entry for each item of either firmware, and each outcome is true of the bytes and
  the axis points that its item ends up with. `converted` gives the largest rounding of any cell, and a
  table that follows is `resampled` just if its points have changed.
- An item is left behind only if it was removed, or its shape, unit or axes really differ, or no step
  was found for one of its values, or its points would no longer increase. Like an added item, it then
  keeps the values that the working image had before the transfer, resampled if its axes have moved.
- An item has a warning just if it holds a value that isn't a number or is outside its limits, or is a
  table that got no tuned values and whose points have changed. It has only one, and they're in order of
  address. Each reason is true, and if the item has such a value, it gives the first one, row by row.

Of `plan_for`, if the car takes each write whole and each batch's writes in order, and nothing else changes
its bytes after you read them (core/sending.stet has the rules in full):
- After all of the writes, the car holds exactly the image.
- After any write, every axis in the car is finite and strictly increasing, and each value is either the
  one that it had or the image's. Planning again from there, with the same size of write, is never refused.
- Whichever whole batches have been sent, each table with its axes is wholly as the car had it, or wholly
  as the image has it.
- Each write is at most `max_write` bytes, and has whole values of one item that its batch names. Each
  changed item is named by just one batch, and an unchanged one by none.
- It's refused just if one of the six reasons applies.

## What's only tested

- The arithmetic: scales, a float's widened limits, finding the nearest step and breaking a tie, which of
  an item's bytes a row and column lead to and in what order, and the values that resampling gives.
  Resampling is done in F64, so its errors can still decide a tie between two large 32-bit numbers.
- That a sound description and a sound image are accepted.
- That a transfer with new or redefined tables fails only when one of them can't follow its axes.
- That `revert_all` is refused only if a table really can't be resampled, and that with locks it spares the
  bytes between items. The order of `locked()`, and that a lock's refusal has the reason `locked`.
- That a plan has the fewest writes, where each begins and ends, that no byte is written twice, that only
  tied items share a batch, and the order of batches, of their items and of a table's writes.
- Which reason a plan's refusal gives, which item, cell or address any refusal names, the wording of
  messages, and the reading of JSON.

Besides examples, the tests make random edits, reverts and transfers on random firmware, with decimal
factors, limits between steps, numbers of every size and values outside their limits. A separate model
says which calls have to be accepted, which step each cell has to get, and what the report has to say.
Other tests draw floats with offsets, and tunes that land exactly on a new limit. Plans for random
cars are compared with a slow model, and sent in shuffled batches, with a new plan after every write.
Locks are mixed with the other calls at random, and each edit is compared with that of a twin with none.
Addresses are drawn at random, and written in JSON as numbers and as text with and without `0x`.
Indexes and integer arithmetic that aren't proved are checked at run time.

## Speed

test/large.stet times a 2 MB image with 10,000 constants and 1,000 maps of 32 by 32. On one core, an
edit of a cell took about 40 ns, moving an axis that all the maps share took 30 ms, and a transfer took
from 10 ms (nothing changed) to 30 ms (everything rescaled), of which about 6 ms is looking for warnings.
Looking for a lock adds about 2 ns to an edit, and `revert_all` took 30 ms when a locked map held back the
shared axis.

test/large_plan.stet times plans for 2 MB images in which every value has changed. With maps of 32 by 32,
a plan took 25 ms for writes of 8 bytes and 90 ms for writes of 1. The slowest was two million constants
of one byte, each with its own batch, which took 0.5 to 0.7 s.
