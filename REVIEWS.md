# Reviews

## 2027-01-07, at 2b41eea

Two bugs, both in how a locked table treats its axes. The cases start from the 26-byte image in the
ticket on locks (commit 7cf2104): speed is 0, 40, 80, 120, torque is 0, 10, damping is a curve on speed
with 10, 20, 30, 40, and assist is a map on speed and torque.

### Bug 1: a slip on a locked curve's axis is accepted, and then can't be undone

```stet
tune.set("damping", 60.0, [3])  // Signed off as 10, 20, 30, 60, so it's 60 at a speed of 120.
tune.lock("damping")
tune.set("speed", 200.0, [3])   // The slip. It's accepted, and the car would now read 40 at 120.
tune.revert_all()
```

**Right answer:** speed is 0, 40, 80, 120 and damping is 10, 20, 30, 60, whether the slip is refused or
undone. Those points are both the reference's and the ones that damping was locked on. The ticket says
that reverting everything "passes over the locked items, and reverts the rest", and README.md says that it
"throws away the experiments" and leaves an axis only if a locked table needs it.

**What it did:** `revert_all` succeeded and left speed at 0, 40, 80, 200, so the lock now protects the slip.
`revert("speed")` and `set("speed", 120.0, [3])` are both refused with "damping is locked". Unlocking
damping and reverting speed turns the signed-off 60 into 40, and neither image has the 60 any more.

It isn't only the last point. Lock damping as 10, 10, 60, 60, and speed can be set to 0, 1, 199, 200. Or
lock it as it starts, and raise speed's point 1 by 1 at a time: each edit from 41 to 61 is accepted. In
both cases `revert_all` then keeps the moved axis.

NOTES.md's rule about bytes allows each step here, and its first open question has the outward move. It
doesn't say that there's no way back, which no owner would want of a lock.

### Bug 2: `revert_all` keeps an axis that no locked table needs, depending on addresses

Move damping to 0x101A, so that it comes after assist, and add its four bytes to the image.

```stet
tune.set("speed", 44.0, [1])
tune.set("torque", 11.0, [1])
tune.set_values("assist", [10.0, 13.0, 14.0, 17.0, 18.0, 21.0, 22.0, 25.0])
tune.set("damping", 90.0, [1])
tune.lock("assist")
tune.lock("damping")
tune.revert_all()
```

**Right answer:** torque goes back to 0, 10. Speed has to stay for damping, and then reverting torque
changes no locked table. NOTES.md passes over only "an axis whose revert would change a locked table". Its
rule for when either axis of a map would do doesn't apply, since speed stays in any case.

**What it did:** torque stayed at 0, 11, and did so after a second `revert_all` too. Yet `revert("torque")`
is then accepted and changes no table. With damping at its usual 0x100E, the same calls do revert torque.

### For the owner to decide
These were all seen, and all follow the written rules.
- **`revert_all` can itself change what a locked curve does.** Set speed's last point to 100 and damping's
  last cell to 60, lock damping, and revert everything. Speed's last point goes back to 120, so the car
  reads 45 at 100, where 60 was signed off. Nothing warns of it. This bears on NOTES.md's first question.
- **Small moves of an axis drag its tables along, even without locks.** Each edit resamples the rounded
  values. Raising speed's point 1 from 40 to 60 in one edit gives damping 25 there, but twenty edits of 1,
  as a slider would make, leave it at 20.
- **`left_behind()` doesn't list all that a transfer loses.** A constant of 0.4 whose factor goes from 0.1
  to 1 becomes 0, as `converted`. A curve of 10, 90, 10 whose axis goes from three points to two becomes
  10, 10, as `resampled` and with no measure of the loss, though its axis is listed. README.md's first
  example prints only `left_behind()`.
- **A car whose axis isn't increasing can't be mended by a plan,** since every plan for it is refused. The
  ticket asked for that, but a tool then needs another way to write to the car.

### What else was tried, with no fault found
All calls were made from a separate package, which can't reach the images or the locks directly.
- 4,000 random pairs of firmware, against a model in exact fractions: 31,000 edits, then a transfer and a
  plan for each pair. They had every storage, both byte orders, negative and decimal factors, offsets,
  ties, values on limits, axes of one point, turned maps, and maps with one axis used twice.
- Odd JSON (repeated, null and misspelled fields, bad addresses, huge axes and scales), an empty layout,
  NaN and infinite values, extreme positions and write sizes, and transferring twice or from a tune's copy.
- A 2 MB image with 1,000 maps, 2,000 axes and 50,000 constants. Opening it twice, moving every axis, 500
  locks, a plan, a transfer and `revert_all` took 0.35 s in all.
