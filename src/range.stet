// A binary range coder, which spends less than a bit on a choice that it expects.
//
// The output is one long fraction, highest byte first. Each choice narrows the range that the
// fraction can be in. The range is kept in 64 bits and topped up 32 at a time, so that the test for
// a top-up is seldom true and is well predicted.
import ./matches { Malformed }

const chance_bits = 12
const certain = 1 << chance_bits
const learning_shift = 4  // Blocks are short, so each choice moves its chance a 16th of the way.
const min_range: u64 = 1 << 32

// The chance that a bit is 0, in 4,096ths.
pub type Chance = u16 where 0 < it < certain

pub const even: Chance = certain / 2

// The most bits that can be coded in one call as they are, with no chances.
pub type RawWidth = Int where 0 <= it <= 30

// Returns the part of the range that stands for a 0.
inline fn zero_part(range: u64, chance: Chance) -> u64 { (range >> chance_bits) * u64(chance) }

inline fn after_zero(chance: Chance) -> Chance { chance + ((certain - chance) >> learning_shift) }

inline fn after_one(chance: Chance) -> Chance { chance - (chance >> learning_shift) }

pub type Encoder { packed: List<u8>, low: u64, range: u64 }

pub fn Encoder.new() -> Encoder { Encoder { packed: [], low: 0, range: u64.max_value() } }

pub inline fn Encoder.put_bit(edit self, edit chance: Chance, bit: Bool) {
  zero = zero_part(@range, chance)
  @narrow(if bit { zero } else { 0 }, if bit { @range - zero } else { zero })
  chance = if bit { after_one(chance) } else { after_zero(chance) }
}

// Codes a number below the tree's size, which is a power of two. Each bit, from the highest, has a
// chance of its own for each value of the bits above it.
pub inline fn Encoder.put_number(edit self, edit tree: [Chance], number: Size) {
  require number < tree.size

  path = tree.size + number
  for shift in reverse 0..tree.size.trailing_zeros() {
    @put_bit(edit tree[path >> (shift + 1)], (path >> shift) & 1 == 1)
  }
}

pub fn Encoder.put_raw(edit self, number: Size, width: RawWidth) {
  require number < 1 << width

  step = @range >> width
  @narrow(step * u64(number), step)
}

pub fn Encoder.finish(take self) -> List<u8> {
  @packed.put_be64(@low)
  take @packed
}

inline fn Encoder.narrow(edit self, start: u64, range: u64) {
  @low = @low +% start
  if @low < start { carry(edit @packed) }
  @range = range
  if range < min_range {
    @packed.put_be32(u32(@low >> 32))
    @low = @low <<% 32
    @range = range << 32
  }
}

// Adds one to the bytes that are already written.
fn carry(edit packed: [u8]) {
  last = packed.find_last_where(byte => byte < 255) else panic("the fraction stays below 1")
  packed[last] += 1
  packed[last + 1..].fill(0)
}

// `offset` is how far the fraction is above the bottom of the range.
pub type Decoder { packed: [u8], at: Size, offset: u64, range: u64 }
  claim @offset < @range and @range >= min_range

pub inline fn Decoder.new(packed: [u8]) -> Decoder fails Malformed {
  offset = packed.be64(0) else fail Malformed {}
  if offset == u64.max_value() { fail Malformed {} }
  Decoder { packed, at: 8, offset, range: u64.max_value() }
}

pub inline fn Decoder.bit(edit self, edit chance: Chance) -> Bool fails Malformed {
  zero = zero_part(@range, chance)
  bit = @offset >= zero
  @narrow(if bit { zero } else { 0 }, if bit { @range - zero } else { zero })
  chance = if bit { after_one(chance) } else { after_zero(chance) }
  bit
}

pub inline fn Decoder.number(edit self, edit tree: [Chance]) -> Size fails Malformed {
  var path = 1
  while path < tree.size { path = 2 * path + Int(@bit(edit tree[path])) }
  path - tree.size
}

pub inline fn Decoder.raw(edit self, width: RawWidth) -> Size fails Malformed {
  step = @range >> width
  number = @offset / step
  if number >> width != 0 { fail Malformed {} }
  @narrow(step * number, step)
  Int(number)
}

// Whether the bytes end here, just as an encoder would have ended them.
pub inline fn Decoder.is_finished(self) -> Bool { @at == @packed.size and @offset == 0 }

inline fn Decoder.narrow(edit self, start: u64, range: u64) fails Malformed {
  proved require start <= @offset and @offset - start < range

  offset = @offset - start
  if range >= min_range {
    (@offset, @range) = (offset, range)
  } else {
    word = @packed.be32(@at) else fail Malformed {}
    @at += 4
    (@offset, @range) = ((offset << 32) + word, range << 32)
  }
}
