// Finds what a team has to look at before it flashes the image that a transfer gave.

import ./image { Image }
import ./item { Item }
import ./report { Concern, Entry, Outcome, Warning }
import ./transfer_rules {
  are_true_warnings, is_in_order_of_address, is_true_concern, needs_warning,
}

// `before` and `after` are the new firmware's image, and the entries begin with those of its items.
pub fn warnings_for(entries: [Entry], before: Image, after: Image) -> List<Warning> {
  proved require identical(before.layout, after.layout), entries.size >= after.layout.items.size
  claim are_true_warnings(result, entries, before, after)

  var warnings = List<Warning>()
  for id, item in after.layout.items {
    invariant every done in 0..id {
      needs_warning(entries[done].outcome, before, after, after.item(done))
        == any warning in warnings { warning.item == after.item(done).name() }
    }

    invariant every warning in warnings {
      after.layout.find(warning.item) is some(done)
        and done < id
        and is_true_concern(warning.reason, entries[done].outcome, before, after, after.item(done))
    }

    invariant is_in_order_of_address(warnings, after)

    if concern_about(item, entries[id].outcome, before, after) is some(reason) {
      warnings.push(Warning { item: item.name(), reason })
    }
  }

  warnings
}

// An item has one concern at most, since resampling never gives a value outside the limits.
fn concern_about(item: Item, outcome: Outcome, before: Image, after: Image) -> Concern? {
  proved require before.has(item), after.has(item)
  claim (result is not none) == needs_warning(outcome, before, after, item)
  claim if result is some(concern) { is_true_concern(concern, outcome, before, after, item) }

  bytes = after.bytes_of(item)
  if item.find_outside(bytes) is some((row, column)) {
    outside = item.out_of_range(row, column, item.value(bytes, row, column))
    return if outside.value.is_nan() { :not_a_number(outside.at) } else { :outside_limits(outside) }
  }

  is_untuned = outcome is :added | :left_behind(_)
  if is_untuned and item.is_table() and before.grid(item) != after.grid(item) {
    return :other_points
  }

  none
}
