// A binary range coder, which spends less than a bit on a choice that it expects.
//
// The output is one long fraction, highest byte first. Each choice narrows the range that the
// fraction can be in. The range is kept in 64 bits and topped up 32 at a time, so that the test for
// a top-up is seldom true and is well predicted.
part range_format, range_encoder, range_lanes, proofs/range_decoder, proofs/range_progress

import masks
import ./chances { Chance, Depth, Tree, after_one, after_zero, chance_bits }
import ./matches { Malformed }

const min_range: u64 = 1 << 32

// The most bits that can be coded in one call as they are, with no chances.
pub type RawWidth = Int where 0 <= it <= 30

// Returns the part of the range that stands for a 0.
inline fn zero_part(range: u64, chance: Chance) -> u64 { (range >> chance_bits) * u64(chance) }

// `offset` is how far the fraction is above the bottom of the range.
pub type Decoder { packed: [u8], at: Size, offset: u64, range: u64 }
  claim @offset < @range and @range >= min_range

// Whether what's left to read is the coding of these choices.
pub spec fn Decoder.expects(self, choices: [Choice]) -> Bool {
  opaque
  tail = tail_for(@range, choices)
  are_choices(choices)
    and @offset == tail.offset
    and @at <= @packed.size
    and @packed[@at..] == tail.bytes
}

pub inline fn Decoder.new(packed: [u8]) -> Decoder fails Malformed {
  claim every choices: List<Choice> {
    if are_choices(choices) and packed == coding_of(choices) {
      succeeds and result.expects(choices)
    }
  }

  prove every choices: List<Choice> {
    if are_choices(choices) and packed == coding_of(choices) {
      tail = tail_for(u64.max_value(), choices)
      packed.be64(0) is some(first)
        and first == tail.offset < u64.max_value()
        and packed[8..] == tail.bytes
    }
  } by {
    if are_choices(choices) { stays_in_range(u64.max_value(), choices) }
  }

  offset = packed.be64(0) else fail Malformed {}
  if offset == u64.max_value() { fail Malformed {} }
  Decoder { packed, at: 8, offset, range: u64.max_value() }
}

// This is for a bit that the caller will branch on anyway.
pub inline fn Decoder.bit(edit self, edit chance: Chance) -> Bool fails Malformed {
  claim if succeeds { chance == chances.after(old chance, result) }
  claim every choices: List<Choice> {
    every bit: Bool {
      if (old self).expects(choices) and choices.first() == bit_choice(old chance, bit) {
        succeeds and result == bit and @expects(choices[1..])
      }
    }
  }

  proof bit_comes_next(self, chance)
  zero = zero_part(@range, chance)
  if @offset < zero {
    chance = after_zero(chance)
    @narrow(@offset, zero)
    false
  } else {
    chance = after_one(chance)
    @narrow(@offset - zero, @range - zero)
    true
  }
}

pub inline fn Decoder.number(edit self, edit tree: Tree, depth: Depth) -> Size fails Malformed {
  claim if succeeds {
    result < 1 << depth and tree == chances.learned(old tree, (1 << depth) + result)
  }

  claim every choices: List<Choice> {
    every number in 0..1 << depth {
      if (old self).expects(choices) and walk_to(old tree, depth, number).is_prefix_of(choices) {
        succeeds and result == number and @expects(choices[depth..])
      }
    }
  }

  leaf = @find_leaf(tree, depth)
  chances.learn(edit tree, leaf)
  leaf - (1 << depth)
}

inline fn Decoder.find_leaf(edit self, tree: Tree, depth: Depth) -> Int fails Malformed {
  claim if succeeds { 1 << depth <= result < 2 << depth }
  claim every choices: List<Choice> {
    every number in 0..1 << depth {
      if (old self).expects(choices) and walk_to(tree, depth, number).is_prefix_of(choices) {
        succeeds and result == (1 << depth) + number and @expects(choices[depth..])
      }
    }
  }

  var walk = Walk { node: 1, chance: tree[1] }
  prove every choices: List<Choice> {
    every number in 0..1 << depth {
      if (old self).expects(choices) and walk_to(tree, depth, number).is_prefix_of(choices) {
        @is_walking(choices, walk, (1 << depth) + number, depth, min(depth, 4))
      }
    }
  }

  if depth > 3 { @descend(tree, edit walk) }
  prove every choices: List<Choice> {
    every number in 0..1 << depth {
      if (old self).expects(choices) and walk_to(tree, depth, number).is_prefix_of(choices) {
        @is_walking(choices, walk, (1 << depth) + number, depth, min(depth, 3))
      }
    }
  }

  if depth > 2 { @descend(tree, edit walk) }
  prove every choices: List<Choice> {
    every number in 0..1 << depth {
      if (old self).expects(choices) and walk_to(tree, depth, number).is_prefix_of(choices) {
        @is_walking(choices, walk, (1 << depth) + number, depth, min(depth, 2))
      }
    }
  }

  if depth > 1 { @descend(tree, edit walk) }
  prove every choices: List<Choice> {
    every number in 0..1 << depth {
      if (old self).expects(choices) and walk_to(tree, depth, number).is_prefix_of(choices) {
        @is_walking(choices, walk, (1 << depth) + number, depth, min(depth, 1))
      }
    }
  }

  2 * walk.node + 1 - Int(@is_zero(walk.chance))
}

type Walk { node: Int, chance: Chance }

// Whether it's `left` choices above the leaf, and the next one leads toward that.
spec fn Decoder.is_walking(
  self,
  choices: [Choice],
  walk: Walk,
  leaf: Int,
  depth: Depth,
  left: Depth,
) -> Bool {
  left <= depth <= choices.size
    and walk.node == leaf >> left
    and @expects(choices[depth - left..])
    and choices[depth - left..].first() == bit_choice(walk.chance, (leaf >> (left - 1)) % 2 == 1)
}

// Both children's chances are loaded before the bit is known, so the next bit needn't wait.
inline fn Decoder.descend(edit self, tree: Tree, edit walk: Walk) fails Malformed {
  proved require 1 <= walk.node < 8
  claim if succeeds {
    walk.node / 2 == old walk.node and walk.chance == tree[walk.node]
  }

  claim every choices: List<Choice> {
    every bit: Bool {
      if (old self).expects(choices) and choices.first() == bit_choice(old walk.chance, bit) {
        succeeds and walk.node == 2 * old walk.node + Int(bit) and @expects(choices[1..])
      }
    }
  }

  (left, right) = (tree[2 * walk.node], tree[2 * walk.node + 1])
  is_zero = @is_zero(walk.chance)
  walk = Walk { node: 2 * walk.node + 1 - Int(is_zero), chance: if is_zero { left } else { right } }
}

inline fn Decoder.is_zero(edit self, chance: Chance) -> Bool fails Malformed {
  claim every choices: List<Choice> {
    every bit: Bool {
      if (old self).expects(choices) and choices.first() == bit_choice(chance, bit) {
        succeeds and result == not bit and @expects(choices[1..])
      }
    }
  }

  proof bit_comes_next(self, chance)
  zero = zero_part(@range, chance)
  is_zero = @offset < zero
  above = @range - zero
  @narrow(if is_zero { @offset } else { @offset - zero }, if is_zero { zero } else { above })
  is_zero
}

pub inline fn Decoder.raw(edit self, width: RawWidth) -> Size fails Malformed {
  claim if succeeds { result < 1 << width }
  claim every choices: List<Choice> {
    every number in 0..min(1 << width, 1 << count_bits) {
      if (old self).expects(choices) and choices.first() == raw_choice(number, width) {
        succeeds and result == number and @expects(choices[1..])
      }
    }
  }

  proof raw_comes_next(self, width)
  step = @range >> width
  number = @offset / step
  if number >> width != 0 { fail Malformed {} }
  @narrow(@offset % step, step)
  Int(number)
}

// Whether the bytes end here, just as an encoder would have ended them.
pub inline fn Decoder.is_finished(self) -> Bool {
  claim if @expects([]) { result }

  @at == @packed.size and @offset == 0
}

inline fn Decoder.narrow(edit self, offset: u64, range: u64) fails Malformed {
  proved require offset < range
  claim every choices: List<Choice> {
    if (old self).expects(choices) and (old self).is_cut_to(choices, offset, range) {
      succeeds and @expects(choices[1..])
    }
  }

  if range >= min_range {
    (@offset, @range) = (offset, range)
  } else {
    word = @packed.be32(@at) else fail Malformed {}
    @at += 4
    (@offset, @range) = ((offset << 32) + word, range << 32)
  }
}

// Whether the first choice leaves this offset and this range.
spec fn Decoder.is_cut_to(self, choices: [Choice], offset: Int, range: Int) -> Bool {
  choices.size > 0 and cut(@range, choices[0]) == Cut { rise: @offset - offset, range }
}
