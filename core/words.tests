test "each packing puts the bytes in its own order" {
  bytes: List<u8> = [1, 2, 3, 4, 5, 6, 7, 8]
  expect Packing.byte.load(bytes, 1) == 0x02
  expect Packing.little_16.load(bytes, 1) == 0x0403
  expect Packing.big_16.load(bytes, 1) == 0x0304
  expect Packing.little_32.load(bytes, 1) == 0x0807_0605
  expect Packing.big_32.load(bytes, 1) == 0x0506_0708
}

test "a stored word reads back, and leaves its neighbors alone" (packing: Packing, bits: u32) {
  word = bits >> (32 - 8 * packing.width)
  var bytes = List.filled(3 * packing.width, u8(0))
  packing.store(edit bytes, 1, word)
  expect [0, 1, 2].map(slot => packing.load(bytes, slot)) == [0, word, 0]
}
