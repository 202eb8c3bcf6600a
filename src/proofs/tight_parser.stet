part of tight

// Why a window's masks give true matches.

proof fn mask_gives_a_match(mask: u64, block: [u8], start: Int, distance: Int, offset: Int) {
  require is_true_mask(mask, block, start, distance), 0 <= offset < 32

  spec length = (mask >> offset).trailing_zeros()
  claim length == 64 or is_match(block, start + offset, distance, length)

  prove length == 64 or (mask != 0 and offset + length < 64) by bits
}
