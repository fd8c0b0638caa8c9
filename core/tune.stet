// The calls that a tuning tool makes.

import ./image { Image }
import ./layout { Layout }
import ./problem { Problem }

// A tuning session. Edits go to the working image, and the reference image is there to compare it
// with and to go back to.
pub type Tune { pub readonly working: Image, pub readonly reference: Image }

// Both images start as `bytes`, whose first byte is at the description's base address. It fails if
// an item goes past their end, or if an axis in them isn't strictly increasing.
pub fn Tune.new(take layout: Layout, take bytes: List<u8>) -> Tune fails Problem {
  opened = image.open(layout, bytes)
  Tune { working: opened, reference: opened }
}
