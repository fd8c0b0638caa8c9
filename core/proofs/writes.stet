// The lemmas behind the claims in writes.stet.

part of writes

spec fn are_in_order(spans: [Span]) -> Bool {
  every later in 0..spans.size {
    every earlier in 0..later { spans[earlier].end <= spans[later].start }
  }
}

// Whether each changed value before a slot is in one of the spans.
spec fn has_changes(item: Item, held: [u8], wanted: [u8], spans: [Span], end: Int) -> Bool {
  every slot in 0..end {
    is_same_at(item, held, wanted, slot) or any span in spans { span.start <= slot < span.end }
  }
}

spec fn is_same_at(item: Item, held: [u8], wanted: [u8], slot: Int) -> Bool {
  opaque

  held.size == wanted.size == item.end - item.start
    and 0 <= slot < item.rows * item.columns
    and item.packing.load(held, slot) == item.packing.load(wanted, slot)
}

// Whether two spans are apart, and the lower one goes second just if it has to wait.
spec fn goes_before(item: Item, held: [u8], wanted: [u8], first: Span, second: Span) -> Bool {
  held.size == wanted.size == item.end - item.start
    and ((first.end <= second.start and not has_to_wait(item, held, wanted, first))
      or (second.end <= first.start and has_to_wait(item, held, wanted, second)))
}

spec fn carries(item: Item, wanted: [u8], span: Span, write: Write) -> Bool {
  opaque

  width = item.packing.width
  span.start < span.end
    and span.start * width <= span.end * width <= wanted.size
    and Int(write.address) == address_of(item, span.start)
    and write.bytes == wanted[span.start * width..span.end * width]
}

proof fn has_whole_values(item: Item, wanted: [u8], span: Span, write: Write, max_write: Int) {
  require carries(item, wanted, span, write), max_write >= 1
  require span.end <= span.start + max_write / item.packing.width
  claim is_write_of(item, wanted, write) and write.bytes.size <= max_write by { cases item.packing }
}

proof fn covers_its_slots(
  item: Item,
  wanted: [u8],
  span: Span,
  write: Write,
  slot: Int,
  byte: Int,
) {
  require carries(item, wanted, span, write), 0 <= byte < item.packing.width
  claim covers(write, address_of(item, slot) + byte) == (span.start <= slot < span.end) by {
    cases item.packing
  }
}

proof fn same_word_same_byte(item: Item, held: [u8], wanted: [u8], offset: Int) {
  require 0 <= offset < held.size, held.size == wanted.size
  require is_same_at(item, held, wanted, offset / item.packing.width)
  claim held[offset] == wanted[offset] by { cases item.packing }
}

proof fn covers_every_byte(item: Item, held: [u8], wanted: [u8], spans: [Span], writes: [Write]) {
  require held.size == wanted.size == item.end - item.start, writes.size == spans.size
  require has_changes(item, held, wanted, spans, item.rows * item.columns)
  require every index, span in spans { carries(item, wanted, span, writes[index]) }
  claim covers_changes(item, held, wanted, writes)

  prove every offset in 0..held.size {
    held[offset] == wanted[offset] or is_written(writes, Int(item.definition.address) + offset)
  } by {
    covers_byte(item, held, wanted, spans, writes, offset)
  }
}

proof fn covers_byte(
  item: Item,
  held: [u8],
  wanted: [u8],
  spans: [Span],
  writes: [Write],
  offset: Int,
) {
  require held.size == wanted.size == item.end - item.start, writes.size == spans.size
  require has_changes(item, held, wanted, spans, item.rows * item.columns), 0 <= offset < held.size
  require every index, span in spans { carries(item, wanted, span, writes[index]) }
  claim held[offset] == wanted[offset] or is_written(writes, Int(item.definition.address) + offset)

  (slot, byte) = (offset / item.packing.width, offset % item.packing.width)
  prove slot < item.rows * item.columns by { cases item.packing }
  if spans.find_where(span => span.start <= slot < span.end) is some(index) {
    covers_its_slots(item, wanted, spans[index], writes[index], slot, byte)
  } else {
    same_word_same_byte(item, held, wanted, offset)
  }
}

proof fn meet_safely(
  item: Item,
  held: [u8],
  wanted: [u8],
  first_span: Span,
  second_span: Span,
  first: Write,
  second: Write,
) {
  require not item.is_axis() or (item.is_increasing(held) and item.is_increasing(wanted))
  require carries(item, wanted, first_span, first), carries(item, wanted, second_span, second)
  require goes_before(item, held, wanted, first_span, second_span)
  claim may_precede(item, held, wanted, first, second)

  if not item.is_axis() { return }
  prove every point in 1..item.columns {
    if covers(first, address_of(item, point - 1)) and covers(second, address_of(item, point)) {
      rises(item, wanted, held, point)
    }
  } by {
    covers_its_slots(item, wanted, first_span, first, point - 1, 0)
    covers_its_slots(item, wanted, second_span, second, point, 0)
    prove first_span.end == point and not has_to_wait(item, held, wanted, first_span)
  }

  prove every point in 1..item.columns {
    if covers(first, address_of(item, point)) and covers(second, address_of(item, point - 1)) {
      rises(item, held, wanted, point)
    }
  } by {
    covers_its_slots(item, wanted, first_span, first, point, 0)
    covers_its_slots(item, wanted, second_span, second, point - 1, 0)
    prove second_span.end == point and has_to_wait(item, held, wanted, second_span)
  }
}
