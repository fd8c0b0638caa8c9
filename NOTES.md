# Notes

## Open questions about the spec
- **Is a table's definition "unchanged" when the definition of one of its axes has changed?** We say
  no. Its exact values would then sit at other points than the ones they were tuned for, and the car
  would steer differently with no warning. So such a table is resampled, and the report says so. If
  the axis still gets the same points, the table still gets the same values. But they have to be exactly
  the same: if an axis in tenths becomes a `float32`, its tables are resampled, and a float cell of 0 can
  become 4e-8. The alternative is the spec's own words: copy the table, wherever its points are.
- **What if the new firmware has a different default for an item that nobody tuned?** The spec says
  that unchanged definitions keep their values, so the old value wins.
- **What if an image already holds a value outside its limits?** It opens, so that the value can be
  mended. A transfer of an unchanged definition and a revert keep that value as it is, but nothing
  works out a new value that is outside the limits. So one such cell in a new table, such as erased
  flash, makes the whole transfer fail if the table's axis was tuned. It could be listed instead.
- **Is an edit out of range if it's within a float's rounding of the limit?** We say no, so that a value
  that was read can be written back. With a limit of 0.1, a `float32` accepts 0.100000001 and stores 0.1f.
- **Should a whole number that reads a hair past its limit count as on it?** We say no. With a factor of
  8.3 / 255 and an offset of -5, the step 255 reads as 3.3000000000000007. Under a limit of 3.3, that
  value is stored as 254, and moving an axis turns a 255 into 254. A slightly wider limit avoids it.
- **Does it matter which way a resampled tie goes?** With 32-bit numbers of many millions, the errors of
  resampling can send it to the odd number. Both are equally near, so we don't pay for exact arithmetic.

## Rules that must always hold
1. Every axis is strictly increasing, in physical units and after rounding.
2. Changing an axis updates every table that uses it, or changes nothing at all.
3. An edit that is out of range, or refused for any other reason, changes no bytes.
4. An edit that is accepted stores a value within the item's limits, in the right cell, and touches
   no other item's bytes, apart from the tables of an axis.
5. The reference image changes only when I ask for that.
6. An item whose definition is unchanged keeps its exact stored values in new firmware.
7. Nothing is lost silently in a transfer: whatever could not follow is listed, with the reason.
8. Whatever can follow does follow, and the report is true of the bytes that each item got.

## Other rules
- A value halfway between two steps goes to the even stored number.
- A resampled value that is within a millionth of a step of such a tie, or of a limit, counts as being
  on it, since the arithmetic isn't exact. So does one that is past a limit by no more than a trillionth
  of the largest cell that it lies between. A value that is given or converted gets neither allowance.
- A value just outside a limit is refused, even if it would round to a step inside.
- If a value's nearest step reads as past a limit, by however little, it gets the next step inside.
- Limits may be wider than the storage. A value that the storage can't hold is then refused.
- The limit of a `float32` item is widened to the nearest float, so that 0.1f is within a limit of 0.1.
- A `float32` that is given the value that 0 reads as is stored as all zero bits, and never as -0.
- A factor may be negative. An axis's stored numbers then have to fall, so that its points rise.
- An image is refused if an axis in it isn't finite and strictly increasing. An axis may have one point.
- An axis can't move while that would give one of its tables a value outside its limits. The refusal
  names the table and the cell. A transfer fails as a whole in the same way, if that table gets no
  tuned values of its own.
- Reverting an axis resamples its tables. Reverting a table whose axis has moved resamples the
  reference's table onto the points that it has now.
- An item follows in a transfer whole or not at all, and is never clamped to new limits. But the float
  that is nearest to a new limit counts as that limit, so 0.1f follows into a limit of 0.1.
- An axis whose number of points has changed keeps the new firmware's points.
- A table follows only if its axes have the same names and units as before.
- A limit or an offset of -0 is the same as 0.
- A description in JSON is refused if it has a field that we don't know.
