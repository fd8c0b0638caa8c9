// Works out the writes that bring one item in the car to the image. `held` is the item's bytes in
// the car, and `wanted` is its bytes in the image.

part proofs/writes

import ./batch { Write }
import ./description { Address }
import ./item { Count, Item }
import ./write_rules { address_of, covers_changes, is_safe_order, is_write_of, may_precede }

// The values that one write carries, by their slots in memory. `end` is just past the last one.
data Span { start: Size, end: Count }

pub fn writes_for(item: Item, held: [u8], wanted: [u8], max_write: Int) -> List<Write> {
  require held.size == wanted.size == item.end - item.start, max_write >= item.packing.width
  proved require not item.is_axis() or (item.is_increasing(held) and item.is_increasing(wanted))
  claim every write in result {
    is_write_of(item, wanted, write) and write.bytes.size <= max_write
  }

  claim covers_changes(item, held, wanted, result)
  claim is_safe_order(item, held, wanted, result)

  width = item.packing.width
  spans = in_safe_order(item, held, wanted, changed_spans(item, held, wanted, max_write / width))
  var writes = List<Write>()
  for span in spans {
    writes.push(Write {
      address: Address(u32(Int(item.definition.address) + span.start * width)),
      bytes: wanted[span.start * width..span.end * width],
    })
  }

  proof covers_every_byte(item, held, wanted, spans, writes)
  prove every later in 0..writes.size {
    every earlier in 0..later {
      may_precede(item, held, wanted, writes[earlier], writes[later])
    }
  } by {
    meet_safely(item, held, wanted, spans[earlier], spans[later], writes[earlier], writes[later])
  }

  writes
}

// Covers the changed values with as few spans as it can, in order of address.
fn changed_spans(item: Item, held: [u8], wanted: [u8], max_values: Int) -> List<Span> {
  require held.size == wanted.size == item.end - item.start, max_values >= 1
  claim every span in result { span.start < span.end <= span.start + max_values }
  claim are_in_order(result) and has_changes(item, held, wanted, result, item.rows * item.columns)

  var spans = List<Span>()
  for slot in 0..item.rows * item.columns {
    invariant every span in spans { span.start < span.end <= min(slot, span.start + max_values) }

    if item.packing.load(held, slot) == item.packing.load(wanted, slot) { continue }
    if edit spans.last() is some(last) and slot - last.start < max_values {
      last.end = slot + 1
    } else {
      spans.push(Span { start: slot, end: slot + 1 })
    }
  }

  spans
}

// A span that has to wait goes after the one above it, and every other span goes before that one.
// That's safe both ways, since a point that has to be passed moves up, away from the span below it.
fn in_safe_order(item: Item, held: [u8], wanted: [u8], spans: [Span]) -> List<Span> {
  proved require are_in_order(spans)
  claim (every span in result { spans.has(span) }) and every span in spans { result.has(span) }
  claim every later in 0..result.size {
    every earlier in 0..later {
      goes_before(item, held, wanted, result[earlier], result[later])
    }
  }

  ready = spans.filter(span => not has_to_wait(item, held, wanted, span))
  waiting = spans.filter(span => has_to_wait(item, held, wanted, span))
  prove are_in_order(ready)
  prove are_in_order(waiting)
  ready + waiting.reversed()
}

// Whether a span of an axis would reach or pass the next point, as the car has it. Physical values
// are compared, since the stored numbers may be signed or floats, and the factor may be negative.
fn has_to_wait(item: Item, held: [u8], wanted: [u8], span: Span) -> Bool {
  require held.size == wanted.size == item.end - item.start

  item.is_axis()
    and span.end < item.columns
    and item.value(wanted, 0, span.end - 1) >= item.value(held, 0, span.end)
}
