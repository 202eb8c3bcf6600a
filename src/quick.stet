// The quick coder. Everything in it is a whole number of bytes, so decoding is mostly copying.
//
// A block is a series of steps, each of which adds some literal bytes and then a match:
//
//   1 byte    the count of literals in the high four bits, and the match's length less 4 in the low
//   more      if the count is 15, bytes to add to it, up to and including the first that isn't 255
//   literals
//   2 bytes   the match's distance, low byte first
//   more      if the length's bits are 15, bytes to add to it in the same way
//
// The last step ends after its literals, which fill the block. The block's size isn't stored.
import ./matches { Finder, Malformed, Match, min_length }

const max_distance = 0xffff
const max_tries = 32
const long = 15  // The value of four bits that says that more bytes follow.

pub fn encode(block: [u8]) -> List<u8> {
  require block.size <= matches.max_block_size

  finder = Finder.new(block, max_distance, max_tries)
  var packed = List<u8>(), written = 0, at = 0
  while at < block.size {
    var found = finder.longest(at, block.size)
    if found.length == 0 {
      at += 1
      continue
    }

    // One more literal is worth it if a longer match starts after it.
    loop {
      next = finder.longest(at + 1, block.size)
      if next.length <= found.length { break }
      found = next
      at += 1
    }

    put_step(edit packed, block[written..at], found)
    at += found.length
    written = at
  }

  put_step(edit packed, block[written..], none)
  packed
}

fn put_step(edit packed: List<u8>, literals: [u8], found: Match?) {
  length_code = found.map(it => it.length - min_length) else 0
  packed.push(u8(min(literals.size, long) * 16 + min(length_code, long)))
  put_excess(edit packed, literals.size)
  packed.extend(literals)
  if found is some(repeat) {
    packed.put_le16(u16(repeat.distance))
    put_excess(edit packed, length_code)
  }
}

// Writes the part of a count that didn't fit in its four bits, if any.
fn put_excess(edit packed: List<u8>, count: Size) {
  if count < long { return }
  packed.grow_by((count - long) / 255, 255)
  packed.push(u8((count - long) % 255))
}

// Fills the block, and fails unless `packed` holds exactly that many bytes.
pub fn decode(packed: [u8], edit block: [u8]) fails Malformed {
  require block.size <= matches.max_block_size
  claim never panics

  var from = 0, to = 0
  loop {
    token = packed.get(from) else fail Malformed {}
    from += 1

    var count = Int(token >> 4)
    if count < long and from + 16 <= packed.size and to + 16 <= block.size {
      // A copy of a fixed size is one load and one store. Later steps overwrite the excess.
      block[to..to + 16].copy_from(packed[from..from + 16])
    } else {
      if count == long { count += read_excess(packed, edit from) }
      if count > packed.size - from or count > block.size - to { fail Malformed {} }
      block[to..to + count].copy_from(packed[from..from + count])
    }

    from += count
    to += count
    if from == packed.size { break }

    distance = Int(packed.le16(from) else fail Malformed {})
    from += 2
    var length = Int(token & 15) + min_length
    if length == long + min_length { length += read_excess(packed, edit from) }
    if distance == 0 or distance > to or length > block.size - to { fail Malformed {} }
    matches.copy_match(edit block, to, distance, length)
    to += length
  }

  if to != block.size { fail Malformed {} }
}

inline fn read_excess(packed: [u8], edit from: Int) -> Size {
  var excess = 0
  loop {
    byte = packed.get(from) else fail Malformed {}
    from += 1
    excess += byte
    if byte < 255 { return excess }
  }
}
