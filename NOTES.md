# Notes

## Open questions about the spec
None.

## Rules that must always hold
1. Every axis is strictly increasing, in physical units and after rounding.
2. Changing an axis updates every table that uses it, or changes nothing at all.
3. An edit that is out of range, or refused for any other reason, changes no bytes.
4. An edit that is accepted stores a value within the item's limits, in the right cell, and touches
   no other item's bytes, apart from the tables of an axis.
5. The reference image changes only when I ask for that.
6. An item whose definition is unchanged keeps its exact stored values in new firmware.
7. Nothing is lost silently in a transfer: whatever could not follow is listed, with the reason.
8. Whatever can follow does follow, and the report is true of the bytes that each item got.
9. After all of a plan's writes, the car holds exactly the image.
10. After any single write, every axis in the car is strictly increasing, and each value is either the
    one that it had or the image's. So planning again from there always works.
11. Whichever whole batches have been sent, each table with its axes is wholly as the car had it, or
    wholly as the image has it.
12. From when an item is locked until it's unlocked, its bytes in the working image don't change. If it's
    a table, neither do those of its axes.
13. Locking and unlocking change neither image, and nothing else changes which items are locked.
14. After a transfer, an item has a warning just if it holds a value outside its limits or one that isn't
    a number, or is a table that got no tuned values and whose points have changed.

## Other rules
- A value halfway between two steps goes to the even stored number. With 32-bit numbers of many
  millions, the errors of resampling can send a tie to the odd one.
- A resampled value that is within a millionth of a step of such a tie, or of a limit, counts as being
  on it, since the arithmetic isn't exact. So does one that is past a limit by no more than a trillionth
  of the largest cell that it lies between. A value that is given or converted gets neither allowance.
- A value just outside a limit is refused, even if it would round to a step inside.
- If a value's nearest step reads as past a limit, by however little, it gets the next step inside.
  With a factor of 8.3 / 255 and an offset of -5, the step 255 reads as 3.3000000000000007. Under a
  limit of 3.3, that value is stored as 254, and moving an axis turns a 255 into 254.
- Limits may be wider than the storage. A value that the storage can't hold is then refused.
- The limit of a `float32` item is widened to the nearest float, so that a value that was read can be
  written back. With a limit of 0.1, it accepts 0.100000001 and stores 0.1f.
- A `float32` that is given the value that 0 reads as is stored as all zero bits, and never as -0.
- A factor may be negative. An axis's stored numbers then have to fall, so that its points rise.
- An image is refused if an axis in it isn't finite and strictly increasing. An axis may have one point.
- An image that holds a value outside its limits opens, so that the value can be mended. A transfer of
  an unchanged definition and a revert keep it, but nothing works out a new value outside the limits.
- An axis can't move while that would give one of its tables a value outside its limits. The refusal
  names the table and the cell. A transfer fails as a whole in the same way, if that table gets no
  tuned values of its own.
- Reverting an axis resamples its tables. Reverting a table whose axis has moved resamples the
  reference's table onto the points that it has now.
- Setting or reverting a locked item is refused, even if its values would stay the same.
- Setting or reverting an axis of a locked table is refused just if the axis's bytes would change. So a
  value that rounds to the point that it has is accepted, and a float's -0 can't become 0.
- The other tables of an axis that stays get the reference's values, resampled onto its points. If that
  would give one a value outside its limits, nothing is reverted, and the refusal names the table and cell.
- A transfer into a tune that has a lock is refused, and names the locked item with the lowest address.
- Locks belong to the open tune alone. It opens with none, and they don't follow in a transfer.
- An item follows in a transfer whole or not at all, and is never clamped to new limits. But the float
  that is nearest to a new limit counts as that limit, so 0.1f follows into a limit of 0.1.
- A table whose axis is redefined and gets other points, by however little, is resampled and not copied.
- An infinity is warned of as outside the limits, and so is a step that reads a hair past one.
- An unchanged definition keeps its old value, even if nobody tuned it and the new default differs.
- An axis whose number of points has changed keeps the new firmware's points.
- A table follows only if its axes have the same names and units as before.
- A limit or an offset of -0 is the same as 0.
- A description in JSON is refused if it has a field that we don't know.
- A plan compares stored bytes, so a float's -0 differs from its 0, and a NaN is equal to the same NaN.
- An item takes as few writes as it can. Each has whole values of that item only, begins at its lowest
  changed value that isn't yet covered, and reaches the last changed one that fits.
- A table's writes go in order of address. So do an axis's, except that a write whose last point would
  reach the car's next point is held back. Those that are held back go last, from the highest down.
- A changed axis shares a batch with each changed table that uses it, and two changed axes of one map
  share a batch even if the map is unchanged. These ties chain, and nothing else puts items together.
- Batches go in order of their lowest item, and a batch's names and writes go item by item, lowest first.
- A plan is refused if a write's size is below 1, even if nothing has changed, or if the car has another
  size, differs outside the items or has an axis that isn't finite and strictly increasing.
- A plan is refused if a changed value is wider than a write, or is outside the limits that an edit has.
  A value that the car already holds is no obstacle, even if a write carries it between changed ones.
