// Lemmas about an item that has the same words as another.

part of item

// An exact copy of an axis needs no check of its own.
pub proof fn same_words_increase_alike(item: Item, bytes: [u8], other: Item, other_bytes: [u8]) {
  require item.is_defined_like(other), other_bytes.size == other.end - other.start
  require item.has_words_of(bytes, other, other_bytes)
  claim if other.is_increasing(other_bytes) { item.is_increasing(bytes) }

  prove every point in 1..item.columns {
    identical(item.value(bytes, 0, point - 1), other.value(other_bytes, 0, point - 1))
  } by {
    same_value(item, bytes, other, other_bytes, 0, point - 1)
  }
}

pub proof fn same_words_read_alike(item: Item, bytes: [u8], other: Item, other_bytes: [u8]) {
  require item.is_defined_like(other), item.rows == 1, other.is_increasing(other_bytes)
  require item.has_words_of(bytes, other, other_bytes)
  claim item.values(bytes) == other.values(other_bytes)
}

proof fn same_value(
  item: Item,
  bytes: [u8],
  other: Item,
  other_bytes: [u8],
  row: Int,
  column: Int,
) {
  require item.is_defined_like(other), other_bytes.size == other.end - other.start
  require item.has_words_of(bytes, other, other_bytes),
    0 <= row < item.rows,
    0 <= column < item.columns
  claim identical(item.value(bytes, row, column), other.value(other_bytes, row, column))

  prove item.has_word_of(bytes, other, other_bytes, row, column)
}
