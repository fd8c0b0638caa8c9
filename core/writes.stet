// Works out the writes that bring one item in the car to the image. `held` is the item's bytes in
// the car, and `wanted` is its bytes in the image.

import ./batch { Write }
import ./description { Address }
import ./item { Item }

// The values that one write carries, by their slots in memory. `end` is just past the last one.
data Span { start: Size, end: Size }

pub fn writes_for(item: Item, held: [u8], wanted: [u8], max_write: Int) -> List<Write> {
  require held.size == wanted.size == item.end - item.start, max_write >= item.packing.width

  width = item.packing.width
  spans = changed_spans(item, held, wanted, max_write / width)
  in_safe_order(item, held, wanted, spans).map(span => Write {
    address: Address(u32(Int(item.definition.address) + span.start * width)),
    bytes: wanted[span.start * width..span.end * width],
  })
}

// Covers the changed values with as few spans as it can, in order of address.
fn changed_spans(item: Item, held: [u8], wanted: [u8], max_values: Int) -> List<Span> {
  var spans = List<Span>()
  for slot in 0..item.rows * item.columns {
    if item.packing.load(held, slot) == item.packing.load(wanted, slot) { continue }
    if edit spans.last() is some(last) and slot - last.start < max_values {
      last.end = slot + 1
    } else {
      spans.push(Span { start: slot, end: slot + 1 })
    }
  }

  spans
}

// A span that has to wait goes after the one above it, and every other span goes before that one.
// That's safe both ways, since a point that has to be passed moves up, away from the span below it.
fn in_safe_order(item: Item, held: [u8], wanted: [u8], spans: [Span]) -> List<Span> {
  ready = spans.filter(span => not has_to_wait(item, held, wanted, span))
  waiting = spans.filter(span => has_to_wait(item, held, wanted, span))
  ready + waiting.reversed()
}

// Whether a span of an axis would reach or pass the next point, as the car has it. Physical values
// are compared, since the stored numbers may be signed or floats, and the factor may be negative.
fn has_to_wait(item: Item, held: [u8], wanted: [u8], span: Span) -> Bool {
  item.is_axis()
    and span.end < item.columns
    and item.value(wanted, 0, span.end - 1) >= item.value(held, 0, span.end)
}
