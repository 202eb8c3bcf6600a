part of quick

// The bytes that the encoder writes for a step, and why the format reads them as that step.

spec fn excess_bytes(count: Int) -> List<u8> {
  if count < long { return [] }
  repeated_byte(255, (count - long) / 255) + [u8((count - long) % 255)]
}

spec fn literal_bytes(literals: [u8], length_code: Int) -> List<u8> {
  token = min(literals.size, long) * 16 + length_code.clamp(0, long)
  [u8(token)] + excess_bytes(literals.size) + literals
}

spec fn step_bytes(literals: [u8], step: Step) -> List<u8> {
  length_code = step.length - min_length
  literal_bytes(literals, length_code)
    + [u8(step.distance % 256), u8(step.distance / 256)]
    + excess_bytes(length_code)
}

proof fn excess_reads_back(packed: [u8], at: Int, full: Int, last: Int) {
  require 0 <= at, 0 <= full, at + full < packed.size, last < 255
  require packed[at + full] == last, every k in at..at + full { packed[k] == 255 }
  claim excess_at(packed, at) == Count { value: 255 * full + last, end: at + full + 1 }
  decreases full

  if full > 0 { excess_reads_back(packed, at + 1, full - 1, last) }
}

proof fn count_reads_back(packed: [u8], at: Int, count: Int) {
  require count >= 0, appears_at(packed, excess_bytes(count), at)
  claim count_at(packed, at, min(count, long))
    == Count { value: count, end: at + excess_bytes(count).size }

  if count >= long {
    full = (count - long) / 255
    excess_reads_back(packed, at, full, (count - long) % 255)
  }
}

proof fn literals_read_back(packed: [u8], from: Int, literals: [u8], length_code: Int) {
  require length_code >= 0, appears_at(packed, literal_bytes(literals, length_code), from)

  spec end = from + literal_bytes(literals, length_code).size
  claim packed[from] % 16 == min(length_code, long)
  claim count_at(packed, from + 1, packed[from] / 16)
    == Count { value: literals.size, end: end - literals.size }
  claim packed[end - literals.size..end] == literals

  count_reads_back(packed, from + 1, literals.size)
}

proof fn step_reads_back(packed: [u8], from: Int, block: [u8], to: Int, step: Step) {
  spec match_at = to + step.literals

  require to >= 0, step.is_true_at(block, to)
  require appears_at(packed, step_bytes(block[to..match_at], step), from)
  require spells(
    packed,
    from + step_bytes(block[to..match_at], step).size,
    block,
    match_at + step.length,
  )

  claim spells(packed, from, block, to)

  length_code = step.length - min_length
  head = literal_bytes(block[to..match_at], length_code)
  literals_read_back(packed, from, block[to..match_at], length_code)
  count_reads_back(packed, from + head.size + 2, length_code)
}
