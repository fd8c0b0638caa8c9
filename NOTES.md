# Notes

## Open questions about the spec
None.

## Rules that must always hold
1. Every axis is strictly increasing, in physical units and after rounding.
2. An edit that is out of range, or refused for any other reason, changes no bytes. So changing an axis
   updates every table that uses it, or changes nothing at all.
3. An edit that is accepted stores a value within the item's limits, in the right cell, and touches
   no other item's bytes, apart from the tables of an axis.
4. The reference image changes only when the caller asks for that.
5. An item whose definition is unchanged keeps its exact stored values in new firmware.
6. In a transfer, whatever can follow does follow, and whatever can't is listed, with the reason. The
   report is true of the bytes that each item got.
7. After a transfer, an item has a warning just if it holds a value outside its limits or one that isn't
   a number, or is a table that got no tuned values and whose points have changed.
8. After all of a plan's writes, the car holds exactly the image.
9. After any single write, every axis in the car is strictly increasing, and each value is either the
   one that it had or the image's. So planning again from there always works.
10. Whichever whole batches have been sent, each table with its axes is wholly as the car had it, or
    wholly as the image has it.
11. From when an item is locked until it's unlocked, its bytes in the working image don't change. If it's
    a table, neither do those of its axes.
12. Locking and unlocking change neither image, and nothing else changes which items are locked.

## Other rules

### Descriptions and images
- A description in JSON is refused if it has a field that we don't know.
- A factor may be negative. An axis's stored numbers then have to fall, so that its points rise.
- A limit or an offset of -0 is the same as 0.
- An image is refused if an axis in it isn't finite and strictly increasing. An axis may have one point.
- An image that holds a value outside its limits opens, so that the value can be mended. A transfer of
  an unchanged definition and a revert keep it, but nothing works out a new value outside the limits.
  So an axis can't move while that would give one of its tables such a value, and a transfer fails as a
  whole if that table gets no tuned values. These refusals, and `revert_all`'s, name the table and the cell.

### Rounding and limits
- A value halfway between two steps goes to the even stored number. With 32-bit numbers of many
  millions, the errors of resampling can send a tie to the odd one.
- A resampled value that is within a millionth of a step of such a tie, or of a limit, counts as being
  on it, since the arithmetic isn't exact. So does one that is past a limit by no more than a trillionth
  of the largest cell that it lies between. A value that is given or converted gets neither allowance.
- A value just outside a limit is refused, even if it would round to a step inside. Limits may be wider
  than the storage, and a value that the storage can't hold is refused too.
- A step that reads as past a limit, by however little, is outside the limits, and so is an infinity. A
  value whose nearest step is outside gets the next step inside. With a factor of 8.3 / 255 and an offset
  of -5, the step 255 reads as 3.3000000000000007. Under a limit of 3.3, that step gets a warning in a
  transfer, 3.3 is stored as 254, and moving an axis turns a 255 into 254.
- The float that is nearest to a limit counts as that limit, so that a value that was read can be written
  back. A `float32` with a limit of 0.1 accepts 0.100000001 and stores 0.1f, and in a transfer, 0.1f
  follows into a limit of 0.1.
- A `float32` that is given the value that 0 reads as is stored as all zero bits, and never as -0. Plans
  and locks compare bytes, so to them -0 differs from 0, and a NaN is equal to the same NaN.

### Transfers
- An item follows in a transfer whole or not at all, and is never clamped to new limits.
- An axis follows only if it has as many points as before, and a table only if its axes have the same
  names and units.
- A transfer that is refused because of locks names the locked item with the lowest address.

### Plans
- An item takes as few writes as it can. Each has whole values of that item only, begins at its lowest
  changed value that isn't yet covered, and reaches the last changed one that fits. It carries the
  unchanged values between those, even if they are outside their limits.
- A table's writes go in order of address. So do an axis's, except that a write whose last point would
  reach the car's next point is held back. Those that are held back go last, from the highest down.
- A changed axis shares a batch with each changed table that uses it, and two changed axes of one map
  share a batch even if the map is unchanged. These ties chain, and nothing else puts items together.
- Batches go in order of their lowest item, and a batch's names and writes go item by item, lowest first.
