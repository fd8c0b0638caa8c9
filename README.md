# calibration

This Stet package is for tuning a race car's controller. The controller keeps its constants and lookup
tables at fixed addresses in its memory. Given a description of those and a copy of that memory, called an
image, the package lets you read and edit them in physical units. It also plans how to send your tune to
the running car, and carries the tune over when new firmware rearranges the memory. It works on bytes that
you pass in, and leaves files and the link to the car to you.

## A first tune

This program makes three edits, carries them over to new firmware, and saves the result.

```stet
import io
import team/calibration { Layout, Tune }

fn main() {
  var tune = Tune(Layout.from_json(io.read("old.json")), io.read("old.bin"))
  tune.set("max_torque", 9.5)
  tune.set("assist", 25.0, at: [2, 1])
  tune.set_values("speed", [0.0, 60.0, 100.0])  // Resamples every table that uses this axis.

  var next = Tune(Layout.from_json(io.read("new.json")), io.read("new.bin"))
  report = next.transfer_from(tune.working)
  for entry in report.left_behind() { Console.print("{entry}") }
  for warning in report.warnings { Console.print("Warning: {warning}") }
  io.save("tuned.bin", next.working.bytes)
}
```

To run it, start in the folder above this one, which these commands take to be named calibration. Make a
project, and give it the package and the demo's two firmwares:

```sh
stet new tuner tool empty
cd tuner
stet add ../calibration team/calibration
cp ../calibration/demo/*.json ../calibration/demo/*.bin .
```

Save the program as src/main.stet. Then allow it to use its five files, and run it:

```sh
stet needs src/main.stet --fix
stet run
```

It writes tuned.bin, and prints what needs your attention before you flash that:

    max_torque could not follow, because 9.5 is outside 0 to 9
    deadband could not follow, because the new firmware doesn't have it
    Warning: friction was resampled onto other points

For a longer example that needs no setup, run `stet run demo/main.stet` in this folder.

## Limits to know about

- **Put a build id in the image.** A plan knows other firmware only by its size and by the bytes outside
  the items, so the id has to be among those bytes. Without one, if new firmware only swaps two constants,
  a plan for a car on the old firmware is accepted, and writes each value where that car keeps the other.
- **Move an axis in one edit.** Each move resamples values that were already rounded, so many small moves
  differ from one large one. Take a curve of whole numbers that is 20 at a speed of 40, and 30 at 80.
  Moving the first of those points to 60 gives 25 there, but twenty moves of 1 leave it at 20.
- **Revert an axis before its tables.** Reverting an axis resamples its tables like any other move, so a
  table that was reverted first may end up differing from the reference. If so, revert it again.
- **Some things can't be sent by a plan.** No plan mends a car whose axis isn't increasing, so you need
  another way to write to such a car. Nor does a plan send back a default that reads a hair past its
  limit, such as a byte of 255 that reads as 100.0000095 under a limit of 100. Setting that item to 100
  stores 254, which can be sent.
- **A transfer carries over old defaults too.** It can't tell which values were tuned, so an old default
  that nobody touched replaces the new one, even if they differ, and there's no warning.

## Describing a firmware

Write JSON like demo/old.json, or build a `Description` in code and call `Layout(description)`. It has
the `base_address` of the image's first byte, a `byte_order` of `little` or `big`, and a list of `items`.
An item is a constant, an axis or a table. A table is a curve, which has a value for each point of one
axis, or a map, which has one for each pair of points of two axes. Each item has these fields:

| Field | Meaning |
|-|-|
| `name` | Unique. A transfer matches items by it. |
| `address` | A number, or hex text such as `"0x0800C000"`. Text without the `0x` is refused, here and in `base_address`. Items may not overlap. |
| `shape` | `"constant"`, `{"axis": 8}`, `{"curve": "speed"}` or `{"map": {"rows": "speed", "columns": "torque", "order": "rows_first"}}`. The other order is `columns_first`. Tables share an axis by naming it. |
| `storage` | `uint8`, `int8`, `uint16`, `int16`, `uint32`, `int32` or `float32` |
| `factor`, `offset` | The physical value is the stored number times `factor`, plus `offset`. They default to 1 and 0. |
| `min`, `max` | The limits, as physical values. Both are allowed. |
| `unit` | Optional. A value never follows into another unit. |

## Calls

A `Tune` has two images. Edits go to the working image, and the reference is there to compare it with and
to go back to.

A position is `[]` for a constant, `[point]` for an axis or a curve, and `[row, column]` for a map,
counting from 0. A map's values go row by row, whichever order memory has. A refusal is a `Problem`,
with the item and the reason.

| Call | What it does |
|-|-|
| `Tune(layout, bytes)` | Starts with a working image and a reference image that both have these bytes. |
| `tune.working`, `tune.reference` | Each has `get(name, at)`, `values(name)`, `shape(name)`, `bytes` and `layout.definitions()`. |
| `set(name, value, at)`, `set_values(name, values)` | Store one value or all of an item's, as the nearest steps within the limits. |
| `changed()` | Lists the items that differ from the reference. |
| `revert(name)`, `revert_all()` | Go back to the reference's values. `revert_all` passes over the items that locks hold. |
| `keep_as_reference()` | Makes the working image the reference. |
| `lock(name)`, `unlock(name)`, `locked()` | Protect an item's working values, end that, and list the locked items in order of address. |
| `tune.working.plan_for(car, max_write)` | Returns the batches of writes that bring a running car to that image. The reference has it too. |
| `transfer_from(image)` | Carries another firmware's values into the working image, and returns a `Report`. |

When an axis changes, its tables are read at the new points, in straight lines between the old ones.
Beyond the old ends they hold the first or last value. This is called resampling. If you revert a table
whose axis has moved, it gets the reference's table, resampled onto the points that it has now.

## Carrying a tune to new firmware

Open a tune on the new firmware, and give the old image to its `transfer_from`, as the first example does.
The report has an entry for each item of either firmware:

| Outcome | Meaning |
|-|-|
| `copied` | It has exactly the same stored values, even at a new address, byte order or order of rows. |
| `converted` | Its storage, scale or limits changed, or a map's axes changed places. The entry says how far the values were rounded. |
| `resampled` | The table's axes have other points now, so it was read at those. |
| `added` | It's new, so it keeps what the working image had, including any edit that you made first. If it's a table, it's resampled when its axes move. |
| `left_behind` | It could not follow, and the entry says why. If it still exists, it's treated like a new item. |

A report also has `warnings`, in order of address. They refuse nothing, so read them before you flash the
image. Each has the `item` and a `reason`, and prints as a sentence:

| Reason | Meaning |
|-|-|
| `other_points` | It's a table that is new or could not follow, and the transfer changed the points of one of its axes. Its values were resampled, which can cut off an end. |
| `not_a_number(at)` | The item now holds a value that isn't a number, as erased flash does in a float. `at` is its cell. |
| `outside_limits(value)` | The item now holds a value outside the limits that an edit has. `value.at` is its cell, and `value.value` is what it holds. |

An item gets one warning at most. If it has several bad values, that's for the first, row by row. A bad
value may have been copied, or may have been in the working image already.

## Locking what's signed off

```stet
tune.lock("damping")
tune.set("damping", 4.0, at: [0]) catch problem { Console.print("{problem}") }  // damping is locked
tune.revert_all()  // Throws away the experiments, and keeps damping.
```

Setting or reverting a locked item is refused with the reason `locked`, even if its values would stay the
same, and so is any transfer into a tune that has a lock. Locks aren't stored anywhere, so a tune opens
with none, and they don't follow in a transfer.

An item is *held* if it's locked, or is an axis of a locked table. That's because a table's values only
mean something at its axes' points. For an axis that a locked table holds:
- Setting or reverting it is refused with the reason `locked` if any of its bytes would change.
  The refusal names the table, or of several, the one with the lowest address.
- It isn't listed by `locked()`, and it's free again once none of its tables is locked.
- `revert_all` leaves it where it is, and `changed()` still lists it if it has moved.

`revert_all` gives the unlocked tables of any held axis the reference's values, at the points that the axis
has now. If one of those would be outside its limits, `revert_all` is refused and changes nothing. Lock
that table, or unlock what holds the axis.

## Sending a tune to the running car

Give `plan_for` the bytes that the car holds now, from the base address on, and the most bytes that one
write may carry. It changes neither image. Here `link` is your own:

```stet
for batch in tune.working.plan_for(link.read_all(), 8) {
  Console.print("Sending {batch.items.join(", ")}")
  for write in batch.writes { link.send(write.address, write.bytes) }
}
```

Send a batch's writes in the order given, since that's what keeps each axis increasing. You may send only
some batches, in any order. Partway through a batch, a table may not yet match its axes, so hold the
controller for the batch if you can. If the link drops, read the car back and plan again. NOTES.md says
how values are put into writes, and items into batches.

If there's no plan, the call fails with a `Refusal`, which also prints as a sentence:

| Refusal | Meaning |
|-|-|
| `write_size_below_one` | `max_write` is 0 or less, even if nothing has changed. |
| `wrong_car_size(size)` | The car's bytes are longer or shorter than the image, which has this size. |
| `other_firmware(address)` | A byte that belongs to no item differs, and this is the lowest. |
| `car_axis_not_increasing(axis, point)` | An axis in the car isn't finite and strictly increasing. |
| `value_too_wide(item)` | A changed value is wider than a write. |
| `outside_limits(item, value)` | A changed value is outside its limits in the image. `value.at` is its cell. |

## What's proved

You can rely on these things, whatever the firmware is and whichever calls you make:
- An axis in a tune always increases strictly. When you move one, all of its tables follow, or nothing changes.
- You can't set a value outside its limits, and a refused edit, revert or transfer changes nothing.
- What you have locked stays as it is until you unlock it, and so do a locked table's axes.
- In new firmware, an item keeps its exact stored values if it and its axes are defined as before.
  Whatever can't follow is listed in the report.
- A plan, sent as described above, brings the car to exactly your image. The car's axes increase after
  every write, and if the link drops, you can plan again from there.

The arithmetic is only tested, and all of these rules rest on it. So it's proved that an edit stores a value
within the limits, but not that it's the nearest step, or that a good value always finds a step. It's
proved which tables are resampled and onto which points, but not that the new values are right. The proofs
also say nothing about a call that panics. The rest of this part says in more detail what they do cover.

**Reading.** Each definition gets an item at its own address, with as many rows and columns as it gives.
Items never overlap, and each name finds its own item. `get` and `values` read the same cells that edits
store, and they refuse only a wrong name or position. `changed` lists exactly the items whose bytes differ
from the reference.

**Editing.** What `set` and `set_values` store reads back within the limits, which for whole-number storage
are exactly the description's. `set` leaves the item's other cells alone. When an edit or a revert moves an
axis, each of its tables is resampled from the old points to the new ones, and either keeps its bytes or
gets only values within its limits. Nothing else in the image changes.

An edit of an unlocked item isn't refused without a reason. It's accepted if its position and count are
right and a step was found for each value. To move an axis, its stored points also have to increase, and
all of its tables have to be unlocked and able to follow.

**Reverting.** A revert gives an item the reference's exact bytes, except that a table whose points have
moved gets them resampled. It's refused only if the item is held or a table can't follow. `revert_all` does
the same for every item that isn't held, wherever the items lie, and with no locks it restores the whole
image. It can be refused only if an unlocked table uses a held axis that has moved. The reference itself is
changed only by `keep_as_reference`, which copies the whole working image.

**Locking.** A tune opens with no locks. Only `lock` and `unlock` change them, and those touch just the
named item's lock, change neither image, and refuse only an unknown name. `locked` lists exactly the locked
items. Setting or reverting a locked item is always refused, and so is a transfer into a tune with a lock.

**Transferring.** A transfer changes no byte outside the items. It's never refused if nothing is locked,
and the new firmware's tables and their axes are all defined as they were. Addresses and orders don't count
as part of a definition here. An unchanged table also keeps its exact values when its axes are redefined,
if they keep their names and units and get the same points.

The report has an entry for each item of either firmware, and each entry is true of what its item got.
`converted` gives the largest rounding of any cell, and a table that follows is `resampled` exactly when
its points have changed. Coarser steps or fewer points can lose much of a tune without putting its item in
`left_behind()`, so read those entries too.

An item is left behind only if it was removed, its shape, unit or axes really differ, no step was found for
one of its values, or its points would no longer increase. A float that is just past a new limit may count
as that limit, but only if the limit rounds to it. An item that is left behind or added keeps what the
working image had, resampled if its axes have moved. An item gets a warning exactly when one of the three
reasons above applies. It gets only one, which is true and gives its first bad cell if it has any, and the
warnings are in order of address.

**Sending.** These proofs assume that the car takes each write whole and each batch's writes in order, and
that nothing else changes its bytes after you read them. After any write, the car's axes are finite and
strictly increasing, and each value is either the one that it had or the image's. Planning again with the
same size of write is then never refused. Whichever whole batches you have sent, each table with its axes
is wholly as the car had it, or wholly as the image has it.

Each write has at most `max_write` bytes, which are whole values of one item that its batch names. Each
changed item is in exactly one batch, and an unchanged one is in none. A plan is refused exactly when one
of the six reasons above applies.

## What's only tested

- The arithmetic is only tested. That covers scales, a float's widened limits, finding the nearest step and
  breaking a tie, which of an item's bytes a row and column lead to and in what order, and the values that
  resampling gives. Resampling is done in F64, so its errors can still decide a tie between two large
  32-bit numbers.
- Tests show that a sound description and a sound image are accepted, and that a transfer with new or
  redefined tables fails only when one of them can't follow its axes.
- For locks, they show that `revert_all` is refused only if a table really can't be resampled, and that it
  leaves the bytes between items alone. They also check the order of `locked()`, and that a lock's refusal
  has the reason `locked`.
- For plans, they check that there are as few writes as possible, where each begins and ends, that no byte
  is written twice, and that only tied items share a batch. They also check the order of batches, of their
  items and of a table's writes.
- They check which reason a plan's refusal gives, which item, cell or address any refusal names, the
  wording of messages, and the reading of JSON.

Besides examples, the tests make random edits, reverts and transfers on random firmware, with decimal
factors, limits between steps, numbers of every size and values outside their limits. A separate model
says which calls have to be accepted, which step each cell has to get, and what the report has to say.
Other tests draw floats with offsets, and tunes that land exactly on a new limit. Plans for random
cars are compared with a slow model, and sent in shuffled batches, with a new plan after every write.
Locks are mixed with the other calls at random, and each edit is compared with that of a twin with none.
Addresses are drawn at random, and written in JSON as numbers and as text with and without `0x`.
Indexes and integer arithmetic that aren't proved are checked at run time.

## Speed

test/large.stet times a 2 MB image with 10,000 constants and 1,000 maps of 32 by 32. On one core, an
edit of a cell took about 40 ns, moving an axis that all the maps share took 30 ms, and a transfer took
from 10 ms (nothing changed) to 30 ms (everything rescaled), of which about 6 ms is looking for warnings.
Looking for a lock adds about 2 ns to an edit, and `revert_all` took 30 ms when a locked map held back the
shared axis.

test/large_plan.stet times plans for 2 MB images in which every value has changed. With maps of 32 by 32,
a plan took 25 ms for writes of 8 bytes and 90 ms for writes of 1. The slowest was two million constants
of one byte, each with its own batch, which took 0.5 to 0.7 s.

## Changing the package

Run `stet test` after an edit. Before you finish, run `stet prove --thorough` and
`stet test --thorough --scripts`. NOTES.md has the rules that must always hold, and the smaller ones that
this page leaves out.

calibration.stet lists the public names, and core/tune.stet has the calls that a tool makes. The rest of
core/ goes by job:

| Job | Where to start |
|-|-|
| Checking a description | layout.stet |
| Turning bytes into physical values, and back | cells.stet and encoding.stet |
| Reading and editing an image | image.stet and editing.stet |
| Locking, and reverting everything | locks.stet and revert.stet |
| Transferring | transfer.stet, matching.stet and warnings.stet |
| Planning | plan_for.stet, plan.stet, ties.stet and writes.stet |

The files whose names end in _rules.stet, and sending.stet, define the terms that claims use. They are kept
apart from the code that they check, so that one slip can't change both. The lemmas are in core/proofs/.
In tests/, helpers.tests and controllers.tests have what the examples share.
