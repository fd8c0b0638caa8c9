# Reviews

## 2027-01-07, at 2b41eea

Two bugs, both in how a locked table treats its axes. The cases start from the 26-byte image in the
ticket on locks (commit 7cf2104): speed is 0, 40, 80, 120, torque is 0, 10, damping is a curve on speed
with 10, 20, 30, 40, and assist is a map on speed and torque.

### Bug 1: a slip on a locked curve's axis is accepted, and then can't be undone

```stet
tune.set("damping", 60.0, [3])  // Signed off as 10, 20, 30, 60, so it's 60 at a speed of 120.
tune.lock("damping")
tune.set("speed", 200.0, [3])   // The slip. It's accepted, and the car would now read 40 at 120.
tune.revert_all()
```

**Right answer:** speed is 0, 40, 80, 120 and damping is 10, 20, 30, 60, whether the slip is refused or
undone. Those points are both the reference's and the ones that damping was locked on. The ticket says
that reverting everything "passes over the locked items, and reverts the rest", and README.md says that it
"throws away the experiments" and leaves an axis only if a locked table needs it.

**What it did:** `revert_all` succeeded and left speed at 0, 40, 80, 200, so the lock now protects the slip.
`revert("speed")` and `set("speed", 120.0, [3])` are both refused with "damping is locked". Unlocking
damping and reverting speed turns the signed-off 60 into 40, and neither image has the 60 any more.

It isn't only the last point. Lock damping as 10, 10, 60, 60, and speed can be set to 0, 1, 199, 200. Or
lock it as it starts, and raise speed's point 1 by 1 at a time: each edit from 41 to 61 is accepted. In
both cases `revert_all` then keeps the moved axis.

NOTES.md's rule about bytes allows each step here, and its first open question has the outward move. It
doesn't say that there's no way back, which no owner would want of a lock.

### Bug 2: `revert_all` keeps an axis that no locked table needs, depending on addresses

Move damping to 0x101A, so that it comes after assist, and add its four bytes to the image.

```stet
tune.set("speed", 44.0, [1])
tune.set("torque", 11.0, [1])
tune.set_values("assist", [10.0, 13.0, 14.0, 17.0, 18.0, 21.0, 22.0, 25.0])
tune.set("damping", 90.0, [1])
tune.lock("assist")
tune.lock("damping")
tune.revert_all()
```

**Right answer:** torque goes back to 0, 10. Speed has to stay for damping, and then reverting torque
changes no locked table. NOTES.md passes over only "an axis whose revert would change a locked table". Its
rule for when either axis of a map would do doesn't apply, since speed stays in any case.

**What it did:** torque stayed at 0, 11, and did so after a second `revert_all` too. Yet `revert("torque")`
is then accepted and changes no table. With damping at its usual 0x100E, the same calls do revert torque.

### For the owner to decide
These were all seen, and all follow the written rules.
- **`revert_all` can itself change what a locked curve does.** Set speed's last point to 100 and damping's
  last cell to 60, lock damping, and revert everything. Speed's last point goes back to 120, so the car
  reads 45 at 100, where 60 was signed off. Nothing warns of it. This bears on NOTES.md's first question.
- **Small moves of an axis drag its tables along, even without locks.** Each edit resamples the rounded
  values. Raising speed's point 1 from 40 to 60 in one edit gives damping 25 there, but twenty edits of 1,
  as a slider would make, leave it at 20.
- **`left_behind()` doesn't list all that a transfer loses.** A constant of 0.4 whose factor goes from 0.1
  to 1 becomes 0, as `converted`. A curve of 10, 90, 10 whose axis goes from three points to two becomes
  10, 10, as `resampled` and with no measure of the loss, though its axis is listed. README.md's first
  example prints only `left_behind()`.
- **A car whose axis isn't increasing can't be mended by a plan,** since every plan for it is refused. The
  ticket asked for that, but a tool then needs another way to write to the car.

### What else was tried, with no fault found
All calls were made from a separate package, which can't reach the images or the locks directly.
- 4,000 random pairs of firmware, against a model in exact fractions: 31,000 edits, then a transfer and a
  plan for each pair. They had every storage, both byte orders, negative and decimal factors, offsets,
  ties, values on limits, axes of one point, turned maps, and maps with one axis used twice.
- Odd JSON (repeated, null and misspelled fields, bad addresses, huge axes and scales), an empty layout,
  NaN and infinite values, extreme positions and write sizes, and transferring twice or from a tune's copy.
- A 2 MB image with 1,000 maps, 2,000 axes and 50,000 constants. Opening it twice, moving every axis, 500
  locks, a plan, a transfer and `revert_all` took 0.35 s in all.

## 2027-01-07, a second review, at 5df7a91

No new bug. The code hasn't changed since the review above, so its two bugs are still open. This one looked
at what that one didn't: the reference and reverts, images with bad values, awkward scales, and the steps
between one call and the next.

### For the owner to decide
These were all seen, and none breaks a written rule. The worst is first.
- **A plan can send a new layout to a car that still runs the old firmware.** Only the size and the bytes
  outside the items show other firmware, and the demo's images have no such bytes. Take a uint8 max_torque
  of 9, with a limit of 12, and a uint8 assist of 80, and let the new firmware swap their addresses. After a
  transfer, the plan for the old car is accepted, and writes 80 where that car keeps max_torque. Having a
  build id among the image's bytes would stop it, but README.md doesn't say that one is needed.
- **A transfer can cut off a new table, though nobody tuned its axis.** The old speed is 0, 40, 80, 120. The
  new firmware defines it alike, but has 0, 60, 120, 200, and adds a curve, friction, of 40, 30, 20, 0. The
  old points win, so friction becomes 40, 33, 27, 20, and the car reads 20 at 200, where 0 was meant. The
  report says only "speed was copied exactly" and "friction is new".
- **A hex address without `0x` is read as decimal if it has no letters.** That's how `nm` prints them. With
  a base of `"20000000"` and a constant at `"20000010"`, an edit changes byte 10 of the image and not byte
  16, with no warning. README.md doesn't mention decimal text, so it could be refused.
- **Reverting each name in `changed()` may not give the reference.** On the 26-byte image, set speed to
  0, 100, 130, 160. If damping's address is below speed's, it's reverted first, and ends as 10, 20, 30, 38
  and not 10, 20, 30, 40. A second revert mends it. The comment on `revert` gives the right order, but
  README.md says just "Go back to the reference".
- **A car can't be sent back to a default that is a hair past its limit.** A uint8 with a factor of
  0.3921569 and a limit of 100 is built as 255. Set it to 50, send that, and revert. Every plan is then
  refused with "100.0000095 is outside 0 to 100", and setting it to 100 gives 99.6.
- **A transfer copies erased flash over a good default, with no warning.** A float that is NaN, or a 255
  under a limit of 12, is "copied exactly" if its definition is unchanged. A plan would refuse it, but
  README.md's first example saves the bytes to a file, and no call lists the values outside their limits.

### What was tried, with no fault found
All calls were made from a separate package, added by `stet add`.
- 6,000 sessions of 40 calls, against a model in exact fractions. They mixed edits, locks, both kinds of
  revert, `keep_as_reference` and plans, on uint8 items in any order, with erased cells, shared axes, and
  images that end at the last address. They didn't happen on Bug 2, so its test needs to be written by hand.
- 45,000 curves of every storage, with factors such as 100/255, 180/pi and 0.1f, and limits cut to six
  digits. Each was set, written back, resampled, planned, and transferred to wider limits and another scale.
- Times for 200,000 items read from JSON, a chain of 100,000 maps that share axes, a chain of 1,000 locked
  maps, a map of 700 by 700, and an axis of 250,000 points with writes of 4 bytes to 1 GB. Each took seconds
  at most.
- Writing a `Description` as JSON and reading it back, a transfer from a tune's own two images, and
  README.md's first example, which prints what it says and passes `stet release`.
