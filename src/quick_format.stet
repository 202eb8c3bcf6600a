part of quick

// The format that's described at the top of quick.stet, for claims to use. `encode` is proved to
// write it, and `decode` to read it.

// Whether the steps from `from` on stand for the block's bytes from `to` on.
pub spec fn spells(packed: [u8], from: Int, block: [u8], to: Int) -> Bool {
  decreases packed.size - from

  if not (0 <= from < packed.size and 0 <= to) { return false }
  token = packed[from]
  literals = count_at(packed, from + 1, token / 16)
  (end, match_at) = (literals.end + literals.value, to + literals.value)
  if end > packed.size or match_at > block.size { return false }
  if packed[literals.end..end] != block[to..match_at] { return false }
  if end == packed.size { return match_at == block.size }

  code = count_at(packed, end + 2, token % 16)
  length = min_length + code.value
  code.end <= packed.size
    and is_match(block, match_at, packed[end] + 256 * packed[end + 1], length)
    and spells(packed, code.end, block, match_at + length)
}

// A count, and where its bytes end. That's past the end of `packed` if they're cut short.
spec data Count { value: Int, end: Int }

spec fn count_at(packed: [u8], at: Int, bits: Int) -> Count {
  claim result.value >= 0 and result.end >= at

  if bits < long { return Count { value: max(bits, 0), end: at } }
  excess = excess_at(packed, at)
  Count { value: long + excess.value, end: excess.end }
}

spec fn excess_at(packed: [u8], at: Int) -> Count {
  decreases packed.size - at
  claim result.value >= 0 and result.end > at

  byte = packed.get(at) else return Count { value: 0, end: max(at, packed.size) + 1 }
  if byte < 255 { return Count { value: byte, end: at + 1 } }
  rest = excess_at(packed, at + 1)
  Count { value: 255 + rest.value, end: rest.end }
}
