part of quick

// The format that's described at the top of quick.stet, for claims to use. `encode` is proved to
// write it, and `decode` to read it.

// Whether the steps from `from` on stand for the block's bytes from `to` on.
pub spec fn spells(packed: [u8], from: Int, block: [u8], to: Int) -> Bool {
  decreases packed.size - from

  if not (0 <= from < packed.size and 0 <= to) { return false }
  token = packed[from]
  literals = count_at(packed, from + 1, token / 16)
  (end, match_at) = (literals.end + literals.value, to + literals.value)
  if end > packed.size or match_at > block.size { return false }
  if packed[literals.end..end] != block[to..match_at] { return false }
  if end == packed.size { return match_at == block.size }

  code = count_at(packed, end + 2, token % 16)
  length = min_length + code.value
  code.end <= packed.size
    and is_match(block, match_at, packed[end] + 256 * packed[end + 1], length)
    and spells(packed, code.end, block, match_at + length)
}

// A count, and where its bytes end. That's past the end of `packed` if they're cut short.
spec data Count { value: Int, end: Int }

spec fn count_at(packed: [u8], at: Int, bits: Int) -> Count {
  claim result.value >= 0 and result.end >= at

  if bits < long { return Count { value: max(bits, 0), end: at } }
  excess = excess_at(packed, at)
  Count { value: long + excess.value, end: excess.end }
}

spec fn excess_at(packed: [u8], at: Int) -> Count {
  decreases packed.size - at
  claim result.value >= 0 and result.end > at

  byte = packed.get(at) else return Count { value: 0, end: max(at, packed.size) + 1 }
  if byte < 255 { return Count { value: byte, end: at + 1 } }
  rest = excess_at(packed, at + 1)
  Count { value: 255 + rest.value, end: rest.end }
}

// ## What the encoder writes

spec fn excess_bytes(count: Int) -> List<u8> {
  if count < long { return [] }
  repeated_byte(255, (count - long) / 255) + [u8((count - long) % 255)]
}

spec fn literal_bytes(literals: [u8], length_code: Int) -> List<u8> {
  token = min(literals.size, long) * 16 + length_code.clamp(0, long)
  [u8(token)] + excess_bytes(literals.size) + literals
}

spec fn step_bytes(literals: [u8], step: Step) -> List<u8> {
  length_code = step.length - min_length
  literal_bytes(literals, length_code)
    + [u8(step.distance % 256), u8(step.distance / 256)]
    + excess_bytes(length_code)
}

proof fn excess_reads_back(packed: [u8], at: Int, full: Int, last: Int) {
  require 0 <= at, 0 <= full, at + full < packed.size, last < 255
  require packed[at + full] == last, every k in at..at + full { packed[k] == 255 }
  claim excess_at(packed, at) == Count { value: 255 * full + last, end: at + full + 1 }
  decreases full

  if full > 0 { excess_reads_back(packed, at + 1, full - 1, last) }
}

proof fn count_reads_back(packed: [u8], at: Int, count: Int) {
  require count >= 0, appears_at(packed, excess_bytes(count), at)
  claim count_at(packed, at, min(count, long))
    == Count { value: count, end: at + excess_bytes(count).size }

  if count >= long {
    full = (count - long) / 255
    excess_reads_back(packed, at, full, (count - long) % 255)
  }
}

proof fn literals_read_back(packed: [u8], from: Int, literals: [u8], length_code: Int) {
  require length_code >= 0, appears_at(packed, literal_bytes(literals, length_code), from)

  spec end = from + literal_bytes(literals, length_code).size
  claim packed[from] % 16 == min(length_code, long)
  claim count_at(packed, from + 1, packed[from] / 16)
    == Count { value: literals.size, end: end - literals.size }
  claim packed[end - literals.size..end] == literals

  count_reads_back(packed, from + 1, literals.size)
}

proof fn step_reads_back(packed: [u8], from: Int, block: [u8], to: Int, step: Step) {
  spec match_at = to + step.literals

  require to >= 0, step.is_true_at(block, to)
  require appears_at(packed, step_bytes(block[to..match_at], step), from)
  require spells(
    packed,
    from + step_bytes(block[to..match_at], step).size,
    block,
    match_at + step.length,
  )

  claim spells(packed, from, block, to)

  length_code = step.length - min_length
  head = literal_bytes(block[to..match_at], length_code)
  literals_read_back(packed, from, block[to..match_at], length_code)
  count_reads_back(packed, from + head.size + 2, length_code)
}
