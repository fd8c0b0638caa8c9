// The lemmas behind the claims in writes.stet.

part of writes

spec fn are_in_order(spans: [Span]) -> Bool {
  every later in 0..spans.size {
    every earlier in 0..later { spans[earlier].end <= spans[later].start }
  }
}

// Whether each changed value before a slot is in one of the spans.
spec fn has_changes(item: Item, held: [u8], wanted: [u8], spans: [Span], end: Int) -> Bool {
  every slot in 0..end {
    is_same_at(item, held, wanted, slot) or any span in spans { span.start <= slot < span.end }
  }
}

spec fn is_same_at(item: Item, held: [u8], wanted: [u8], slot: Int) -> Bool {
  opaque

  held.size == wanted.size == item.end - item.start
    and 0 <= slot < item.rows * item.columns
    and item.packing.load(held, slot) == item.packing.load(wanted, slot)
}

// Whether two spans are apart, and the lower one goes second just if it has to wait.
spec fn goes_before(item: Item, held: [u8], wanted: [u8], first: Span, second: Span) -> Bool {
  held.size == wanted.size == item.end - item.start
    and ((first.end <= second.start and not has_to_wait(item, held, wanted, first))
      or (second.end <= first.start and has_to_wait(item, held, wanted, second)))
}

spec fn carries(item: Item, wanted: [u8], span: Span, write: Write) -> Bool {
  opaque

  width = item.packing.width
  span.start < span.end
    and span.start * width <= span.end * width <= wanted.size
    and Int(write.address) == address_of(item, span.start)
    and write.bytes == wanted[span.start * width..span.end * width]
}

proof fn covers_every_byte(item: Item, held: [u8], wanted: [u8], spans: [Span], writes: [Write]) {
  require held.size == wanted.size == item.end - item.start, writes.size == spans.size
  require has_changes(item, held, wanted, spans, item.rows * item.columns)
  require every index, span in spans { carries(item, wanted, span, writes[index]) }
  claim covers_changes(item, held, wanted, writes)
}

proof fn meet_safely(
  item: Item,
  held: [u8],
  wanted: [u8],
  first_span: Span,
  second_span: Span,
  first: Write,
  second: Write,
) {
  require not item.is_axis() or (item.is_increasing(held) and item.is_increasing(wanted))
  require carries(item, wanted, first_span, first), carries(item, wanted, second_span, second)
  require goes_before(item, held, wanted, first_span, second_span)
  claim may_precede(item, held, wanted, first, second)
}
