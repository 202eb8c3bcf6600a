// The quick coder. Everything in it is a whole number of bytes, so decoding is mostly copying.
//
// A block is a series of steps, each of which adds some literal bytes and then a match:
//
//   1 byte    the count of literals in the high four bits, and the match's length less 4 in the low
//   more      if the count is 15, bytes to add to it, up to and including the first that isn't 255
//   literals
//   2 bytes   the match's distance, low byte first
//   more      if the length's bits are 15, bytes to add to it in the same way
//
// The last step ends after its literals, which fill the block. The block's size isn't stored.
import ./buckets { Buckets }
import ./matches { Finder, Limits, Malformed, Match, min_length }
import ./search { Search }

const max_distance = 0xffff
const max_tries = 32
const long = 15  // The value of four bits that says that more bytes follow.

// A match, and the count of literals before it.
pub type Step { literals: u32, length: u32, distance: u16 }

// Chooses a block's matches. One more literal is worth it if a longer match starts after it.
pub fn parse(prepared: Search) -> List<Step> {
  match prepared {
    :small(table) => parse_small(table)
    :large(finder) => parse_large(finder)
  }
}

fn parse_large(finder: Finder) -> List<Step> {
  limits = Limits { tries: max_tries, distance: max_distance }
  var steps = List<Step>(), held = Match {}, written = 0, at = 0
  while at < finder.block.size {
    consider(finder.longest(at, limits), edit held, edit at, edit written, edit steps)
  }

  steps
}

simd fn parse_small(table: Buckets) -> List<Step> {
  var steps = List<Step>(), held = Match {}, written = 0, at = 0
  while at < table.size {
    if held.length == 0 {
      literals = table.have_candidates(at).trailing_zeros()
      at += literals
      if literals == 32 or at >= table.size { continue }
    }

    found = table.longest(at, max_tries, max(held.length, min_length - 1))
    consider(found, edit held, edit at, edit written, edit steps)
  }

  steps
}

// `held` is the match at the position before `at`, which becomes a step unless `found` is longer.
inline fn consider(
  found: Match,
  edit held: Match,
  edit at: Int,
  edit written: Int,
  edit steps: List<Step>,
) {
  if found.length > held.length or held.length == 0 {
    held = found
    at += 1
    return
  }

  steps.push(Step {
    literals: u32(at - 1 - written),
    length: u32(held.length),
    distance: u16(held.distance),
  })

  at += held.length - 1
  written = at
  held = Match {}
}

pub fn encode(block: [u8], steps: [Step]) -> List<u8> {
  var packed = List<u8>(), at = 0
  packed.reserve(encoded_size(block.size, steps))
  for step in steps {
    length_code = Int(step.length) - min_length
    put_literals(edit packed, block[at..at + step.literals], length_code)
    packed.put_le16(step.distance)
    put_excess(edit packed, length_code)
    at += step.literals + step.length
  }

  put_literals(edit packed, block[at..], 0)
  packed
}

// Returns the size of what `encode` would.
pub fn encoded_size(block_size: Size, steps: [Step]) -> Size {
  var size = 0, rest = block_size
  for step in steps {
    size += 3 + step.literals + excess_size(step.literals) + excess_size(step.length - min_length)
    rest -= step.literals + step.length
  }

  size + 1 + rest + excess_size(rest)
}

fn excess_size(count: Size) -> Size { (count + 255 - long) / 255 }

inline fn put_literals(edit packed: List<u8>, literals: [u8], length_code: Size) {
  packed.push(u8(min(literals.size, long) * 16 + min(length_code, long)))
  put_excess(edit packed, literals.size)
  packed.extend(literals)
}

// Writes the part of a count that didn't fit in its four bits, if any.
fn put_excess(edit packed: List<u8>, count: Size) {
  if count < long { return }
  packed.grow_by((count - long) / 255, 255)
  packed.push(u8((count - long) % 255))
}

// Fills the block, and fails unless `packed` holds exactly that many bytes.
pub fn decode(packed: [u8], edit block: [u8]) fails Malformed {
  require block.size <= matches.max_block_size
  claim never panics

  var from = 0, to = 0
  loop {
    token = packed.get(from) else fail Malformed {}
    from += 1

    var count = Int(token >> 4)
    if count < long and from + 16 <= packed.size and to + 16 <= block.size {
      // A copy of a fixed size is one load and one store. Later steps overwrite the excess.
      block[to..to + 16].copy_from(packed[from..from + 16])
    } else {
      if count == long { count += read_excess(packed, edit from) }
      if count > packed.size - from or count > block.size - to { fail Malformed {} }
      block[to..to + count].copy_from(packed[from..from + count])
    }

    from += count
    to += count
    if from == packed.size { break }

    distance = Int(packed.le16(from) else fail Malformed {})
    from += 2
    var length = Int(token & 15) + min_length
    if length == long + min_length { length += read_excess(packed, edit from) }
    if distance == 0 or distance > to or length > block.size - to { fail Malformed {} }
    matches.copy_match(edit block, to, distance, length)
    to += length
  }

  if to != block.size { fail Malformed {} }
}

inline fn read_excess(packed: [u8], edit from: Int) -> Size {
  var excess = 0
  loop {
    byte = packed.get(from) else fail Malformed {}
    from += 1
    excess += byte
    if byte < 255 { return excess }
  }
}
