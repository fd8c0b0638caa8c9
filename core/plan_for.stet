// The call that plans for a running car, and what it promises. plan.stet does the work.

part of image

import ./batch { Batch, Refusal }
import ./plan { plan }
import ./plan_rules { can_plan, is_sound_plan }
import ./sending {
  Progress, ends_at_the_image, has_taken, has_whole_tables, is_between_batches, is_finished,
  is_safe, leaves_whole_tables, stays_safe,
}

// Returns the batches that bring a running car to this image. `car` is what it holds now, from the
// base address on, and `max_write` is the most bytes that one write may carry. Batches can be sent
// in any order, but the writes of each have to go in the order given.
pub fn Image.plan_for(self, car: [u8], max_write: Int) -> List<Batch> fails Refusal {
  claim succeeds == can_plan(self, car, max_write)
  claim if succeeds { is_sound_plan(self, car, max_write, result) }

  // After all of the writes, the car holds exactly this image.
  claim if succeeds {
    every now: Progress {
      if has_taken(self, car, result, now) and is_finished(result, now) { now.bytes == @bytes }
    }
  } by {
    ends_at_the_image(self, car, max_write, result, now)
  }

  // After any write the car is safe, and there's a plan from there if the link drops.
  claim if succeeds {
    every now: Progress {
      if has_taken(self, car, result, now) {
        is_safe(self, car, now.bytes) and can_plan(self, now.bytes, max_write)
      }
    }
  } by {
    stays_safe(self, car, max_write, result, now)
  }

  // Whichever whole batches have been sent, no table is mixed with axes that it wasn't tuned for.
  claim if succeeds {
    every now: Progress {
      if has_taken(self, car, result, now) and is_between_batches(result, now) {
        has_whole_tables(self, car, now.bytes)
      }
    }
  } by {
    leaves_whole_tables(self, car, max_write, result, now)
  }

  plan(self, car, max_write)
}
