// A binary range coder, which spends less than a bit on a choice that it expects.
//
// The output is one long fraction, highest byte first. Each choice narrows the range that the
// fraction can be in. The range is kept in 64 bits and topped up 32 at a time, so that the test for
// a top-up is seldom true and is well predicted.
part range_encoder

import masks
import ./chances { Chance, Depth, Tree, after_one, after_zero, chance_bits }
import ./matches { Malformed }

const min_range: u64 = 1 << 32

// The most bits that can be coded in one call as they are, with no chances.
pub type RawWidth = Int where 0 <= it <= 30

// Returns the part of the range that stands for a 0.
inline fn zero_part(range: u64, chance: Chance) -> u64 { (range >> chance_bits) * u64(chance) }

// `offset` is how far the fraction is above the bottom of the range.
pub type Decoder { packed: [u8], at: Size, offset: u64, range: u64 }
  claim @offset < @range and @range >= min_range

pub inline fn Decoder.new(packed: [u8]) -> Decoder fails Malformed {
  offset = packed.be64(0) else fail Malformed {}
  if offset == u64.max_value() { fail Malformed {} }
  Decoder { packed, at: 8, offset, range: u64.max_value() }
}

// This is for a bit that the caller will branch on anyway.
pub inline fn Decoder.bit(edit self, edit chance: Chance) -> Bool fails Malformed {
  zero = zero_part(@range, chance)
  if @offset < zero {
    chance = after_zero(chance)
    @narrow(@offset, zero)
    false
  } else {
    chance = after_one(chance)
    @narrow(@offset - zero, @range - zero)
    true
  }
}

pub inline fn Decoder.number(edit self, edit tree: Tree, depth: Depth) -> Size fails Malformed {
  claim if succeeds { result < 1 << depth }

  var walk = Walk { node: 1, chance: tree[1] }
  if depth > 3 { @descend(tree, edit walk) }
  if depth > 2 { @descend(tree, edit walk) }
  if depth > 1 { @descend(tree, edit walk) }
  leaf = 2 * walk.node + 1 - Int(@is_zero(walk.chance))
  chances.learn(edit tree, leaf)
  leaf - (1 << depth)
}

type Walk { node: Int, chance: Chance }

// Both children's chances are loaded before the bit is known, so the next bit needn't wait.
inline fn Decoder.descend(edit self, tree: Tree, edit walk: Walk) fails Malformed {
  (left, right) = (tree[2 * walk.node], tree[2 * walk.node + 1])
  is_zero = @is_zero(walk.chance)
  walk = Walk { node: 2 * walk.node + 1 - Int(is_zero), chance: if is_zero { left } else { right } }
}

inline fn Decoder.is_zero(edit self, chance: Chance) -> Bool fails Malformed {
  zero = zero_part(@range, chance)
  is_zero = @offset < zero
  above = @range - zero
  @narrow(if is_zero { @offset } else { @offset - zero }, if is_zero { zero } else { above })
  is_zero
}

pub inline fn Decoder.raw(edit self, width: RawWidth) -> Size fails Malformed {
  step = @range >> width
  prove step >= 4
  number = @offset / step
  if number >> width != 0 { fail Malformed {} }
  @narrow(@offset % step, step)
  Int(number)
}

// Whether the bytes end here, just as an encoder would have ended them.
pub inline fn Decoder.is_finished(self) -> Bool { @at == @packed.size and @offset == 0 }

inline fn Decoder.narrow(edit self, offset: u64, range: u64) fails Malformed {
  proved require offset < range

  if range >= min_range {
    (@offset, @range) = (offset, range)
  } else {
    word = @packed.be32(@at) else fail Malformed {}
    @at += 4
    (@offset, @range) = ((offset << 32) + word, range << 32)
  }
}
