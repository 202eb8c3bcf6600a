// The quick coder. Everything in it is a whole number of bytes, so decoding is mostly copying.
//
// A block is a series of steps, each of which adds some literal bytes and then a match:
//
//   1 byte    the count of literals in the high four bits, and the match's length less 4 in the low
//   more      if the count is 15, bytes to add to it, up to and including the first that isn't 255
//   literals
//   2 bytes   the match's distance, low byte first
//   more      if the length's bits are 15, bytes to add to it in the same way
//
// The last step ends after its literals, which fill the block. The block's size isn't stored.
part quick_format, proofs/quick_encoder

import ./buckets { Buckets }
import ./matches { Finder, Limits, Malformed, Match, are_same_up_to, is_match, min_length }
import ./search { Search }

const max_distance = 0xffff
const max_tries = 32
const long = 15  // The value of four bits that says that more bytes follow.

// A match, and the count of literals before it.
pub type Step { literals: u32, length: u32, distance: u16 }

// Whether it has a true match, if its literals start at `at`.
spec fn Step.is_true_at(self, block: [u8], at: Int) -> Bool {
  @length >= min_length and is_match(block, at + @literals, @distance, @length)
}

spec fn reach(steps: [Step]) -> Int { steps.sum(step => step.literals + step.length) }

pub spec fn are_steps_of(steps: [Step], block: [u8]) -> Bool {
  every i, step in steps { step.is_true_at(block, reach(steps[..i])) }
}

// Returns a size that the block can't be encoded in less than, without choosing its matches. A byte
// that starts four bytes not seen before is either a literal or one of a match's last three, and a
// match takes three bytes.
pub fn size_floor(prepared: Search) -> Size { prepared.count_novel(0, prepared.size()) }

// The block would take at least this many bytes.
pub data TooLarge { floor: Size }

// Chooses a block's matches. It may give up, if they're sure to take more than `max_size` bytes.
pub fn parse(prepared: Search, max_size: Int) -> List<Step> fails TooLarge {
  claim if succeeds { are_steps_of(result, prepared.block()) }

  var parser = Parser {}, floor = size_floor(prepared)
  while parser.at < prepared.size() {
    if floor > max_size { fail TooLarge { floor } }
    (start, done) = (parser.written, parser.steps.size)
    end = min(parser.at + 2048, prepared.size())
    parser = match prepared {
      :small(table) => parse_small(parser, table, end)
      :large(finder) | :huge(finder) => parse_large(parser, finder, end)
    }

    floor += parser.steps[done..].sum(step => 3 + Int(step.literals))
      - prepared.count_novel(start, parser.written)
  }

  take parser.steps
}

// The steps reach as far as `written`. `held` is the match at the position before `at`.
type Parser { steps: List<Step> = [], written: Size = 0, at: Size = 0, held: Match = Match {} }

spec fn Parser.is_true_to(self, block: [u8]) -> Bool {
  are_steps_of(@steps, block) and @written == reach(@steps) and @held.is_true_at(block, @at - 1)
}

fn parse_large(take parser: Parser, finder: Finder, end: Size) -> Parser {
  proved require parser.is_true_to(finder.block)
  claim result.is_true_to(finder.block)

  limits = Limits { tries: max_tries, distance: max_distance }
  while parser.at < end { parser.consider(finder.longest(parser.at, limits)) }

  parser
}

simd fn parse_small(take parser: Parser, table: Buckets, end: Size) -> Parser {
  require end <= table.size
  proved require parser.is_true_to(table.block())
  claim result.is_true_to(table.block())

  while parser.at < end {
    if parser.held.length == 0 {
      literals = table.have_candidates(parser.at).trailing_zeros()
      parser.at += literals
      if literals == 32 or parser.at >= end { continue }
    }

    parser.consider(table.longest(parser.at, max_tries, max(parser.held.length, min_length - 1)))
  }

  parser
}

// One more literal is worth it if a longer match starts after it.
inline fn Parser.consider(edit self, found: Match) {
  claim every block: List<u8> {
    if (old self).is_true_to(block) and found.is_true_at(block, old @at) { @is_true_to(block) }
  }

  if found.length > @held.length or @held.length == 0 {
    @held = found
    @at += 1
    return
  }

  literals = u32(@at - 1 - @written)
  @steps.push(Step { literals, length: u32(@held.length), distance: u16(@held.distance) })
  @at += @held.length - 1
  @written = @at
  @held = Match {}
}

pub fn encode(block: [u8], steps: [Step]) -> List<u8> {
  proved require are_steps_of(steps, block)
  claim spells(result, 0, block, 0)

  var packed = List<u8>(), at = 0
  for done, step in steps {
    invariant at == reach(steps[..done])
    invariant every whole: List<u8> {
      if packed.is_prefix_of(whole) and spells(whole, packed.size, block, at) {
        spells(whole, 0, block, 0)
      }
    }

    spec before = packed
    length_code = Int(step.length) - min_length
    put_literals(edit packed, block[at..at + step.literals], length_code)
    packed.put_le16(step.distance)
    put_excess(edit packed, length_code)
    prove every whole: List<u8> {
      if packed.is_prefix_of(whole)
          and spells(whole, packed.size, block, at + step.literals + step.length) {
        before.is_prefix_of(whole) and spells(whole, before.size, block, at)
      }
    } by {
      if packed.is_prefix_of(whole)
          and spells(whole, packed.size, block, at + step.literals + step.length) {
        step_reads_back(whole, before.size, block, at, step)
      }
    }

    at += step.literals + step.length
  }

  spec last_step = packed.size
  put_literals(edit packed, block[at..], 0)
  proof literals_read_back(packed, last_step, block[at..], 0)
  packed
}

inline fn put_literals(edit packed: List<u8>, literals: [u8], length_code: Size) {
  claim packed == old packed + literal_bytes(literals, length_code)

  packed.push(u8(min(literals.size, long) * 16 + min(length_code, long)))
  put_excess(edit packed, literals.size)
  packed.extend(literals)
}

// Writes the part of a count that didn't fit in its four bits, if any.
fn put_excess(edit packed: List<u8>, count: Size) {
  claim packed == old packed + excess_bytes(count)

  if count < long { return }
  packed.grow_by((count - long) / 255, 255)
  packed.push(u8((count - long) % 255))
}

// Fills the block, and fails unless `packed` holds exactly that many bytes.
pub fn decode(packed: [u8], edit block: [u8]) fails Malformed {
  require block.size <= matches.max_block_size
  claim never panics
  claim terminates
  claim every original: List<u8> {
    if original.size == block.size and spells(packed, 0, original, 0) {
      succeeds and block == original
    }
  }

  var from = 0, to = 0
  loop {
    invariant every original: List<u8> {
      if original.size == block.size and spells(packed, 0, original, 0) {
        spells(packed, from, original, to) and are_same_up_to(block, original, to)
      }
    }

    token = packed.get(from) else fail Malformed {}
    from += 1

    var count = Int(token >> 4)
    if count < long and from + 16 <= packed.size and to + 16 <= block.size {
      // A copy of a fixed size is one load and one store. Later steps overwrite the excess.
      block[to..to + 16].copy_from(packed[from..from + 16])
    } else {
      if count == long { count += read_excess(packed, edit from) }
      if count > packed.size - from or count > block.size - to { fail Malformed {} }
      block[to..to + count].copy_from(packed[from..from + count])
    }

    from += count
    to += count
    if from == packed.size { break }

    distance = Int(packed.le16(from) else fail Malformed {})
    from += 2
    var length = Int(token & 15) + min_length
    if length == long + min_length { length += read_excess(packed, edit from) }
    if distance == 0 or distance > to or length > block.size - to { fail Malformed {} }
    matches.copy_match(edit block, to, distance, length)
    to += length
  }

  if to != block.size { fail Malformed {} }
}

inline fn read_excess(packed: [u8], edit from: Int) -> Size {
  claim succeeds == (old from >= 0 and excess_at(packed, old from).end <= packed.size)
  claim if succeeds {
    excess_at(packed, old from) == Count { value: result, end: from }
  }

  var excess = 0
  loop {
    invariant from == old from or (old from >= 0 and from <= packed.size)

    byte = packed.get(from) else fail Malformed {}
    from += 1
    excess += byte
    if byte < 255 { return excess }
  }
}
