// Reads and writes runs of stored values. A word is the bit pattern of one value, with zeros above
// its width, so moving words never changes a value, even if it's a NaN.

pub type ByteOrder = little | big

pub table Packing | width: Int {
  byte            | 1
  little_16       | 2
  big_16          | 2
  little_32       | 4
  big_32          | 4
}

// Returns the word in the given slot, where the first word is in slot 0.
pub inline fn Packing.load(self, bytes: [u8], slot: Int) -> u32 {
  match self {
    :byte => bytes[slot]
    :little_16 => bytes.load_le16(2 * slot)
    :big_16 => bytes.load_be16(2 * slot)
    :little_32 => bytes.load_le32(4 * slot)
    :big_32 => bytes.load_be32(4 * slot)
  }
}

pub inline fn Packing.store(self, edit bytes: [u8], slot: Int, word: u32) {
  claim bytes.size == old bytes.size and @load(bytes, slot) == word
  claim every other in 0..bytes.size / @width {
    other == slot or @load(bytes, other) == @load(old bytes, other)
  }

  match self {
    :byte => bytes[slot] = u8(word)
    :little_16 => bytes.store_le16(2 * slot, u16(word))
    :big_16 => bytes.store_be16(2 * slot, u16(word))
    :little_32 => bytes.store_le32(4 * slot, word)
    :big_32 => bytes.store_be32(4 * slot, word)
  }
}
