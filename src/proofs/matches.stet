part of matches

// Why a match can be measured eight bytes at a time.

proof fn same_low_bytes(block: [u8], at: Size, from: Size) {
  require max(at, from) + 8 <= block.size
  claim agree(block, at, from, (block.load_le64(at) ^ block.load_le64(from)).trailing_zeros() / 8)

  (first, second) = (block.load_le64(at), block.load_le64(from))
  prove every k in 0..8 {
    if k < (first ^ second).trailing_zeros() / 8 {
      (first >> (8 * k)) & 255 == (second >> (8 * k)) & 255
    }
  } by bits
}
