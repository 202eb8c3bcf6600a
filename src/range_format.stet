part of range

// The bytes that stand for a series of choices, for claims to use. An Encoder is proved to write
// them, and a Decoder to read the choices back.

pub spec fn bit_choice(chance: Chance, bit: Bool) -> Choice {
  claim is_choice(result)

  u32(chance + if bit { one_choice } else { zero_choice })
}

pub spec fn raw_choice(number: Int, width: RawWidth) -> Choice {
  u32((width << width_shift) + is_raw + is_above + number.clamp(0, (1 << count_bits) - 1))
}

// The choices on the way down a tree to a number.
pub spec fn walk_to(tree: Tree, depth: Depth, number: Int) -> List<Choice> {
  opaque

  claim result.size == depth and are_choices(result)
  claim every k in 0..depth {
    result[k] == turn_to(tree, ((1 << depth) + number) >> (depth - 1 - k))
  }

  range_list(0, depth).map(k => turn_to(tree, ((1 << depth) + number) >> (depth - 1 - k)))
}

// The choice that leads to a node from its parent.
spec fn turn_to(tree: Tree, node: Int) -> Choice {
  bit_choice(tree[(node / 2).clamp(0, 15)], node % 2 == 1)
}

pub spec fn coding_of(choices: [Choice]) -> List<u8> { tail_for(u64.max_value(), choices).whole() }

// The end of the fraction. `offset` is its first 64 bits, and `bytes` has the rest.
spec data Tail { offset: Int, bytes: List<u8> }

spec fn Tail.whole(self) -> List<u8> { word_of(@offset / min_range) + word_of(@offset) + @bytes }

// The same, as it looks before a top-up and from `rise` lower down.
spec fn Tail.before_top_up(self, rise: Int) -> Tail {
  Tail { offset: rise + @offset / min_range, bytes: word_of(@offset) + @bytes }
}

spec fn word_of(number: Int) -> List<u8> {
  word = u32(number.floor_mod(min_range))
  [u8.wrap(word >> 24), u8.wrap(word >> 16), u8.wrap(word >> 8), u8.wrap(word)]
}

// The fraction is the bottom of what the choices leave of a range.
spec fn tail_for(range: Int, choices: [Choice]) -> Tail {
  claim result.offset >= 0

  if choices.is_empty() { return Tail { offset: 0, bytes: [] } }
  kept = cut(range, choices[0])
  if kept.range < min_range {
    return tail_for(kept.range * min_range, choices[1..]).before_top_up(kept.rise)
  }

  rest = tail_for(kept.range, choices[1..])
  Tail { offset: kept.rise + rest.offset, bytes: rest.bytes }
}

// The part of a range that a choice keeps.
spec data Cut { rise: Int, range: Int }

spec fn cut(range: Int, choice: Choice) -> Cut {
  opaque

  claim result.rise >= 0
  claim if is_choice(choice) and range >= min_range {
    result.range >= 1 and result.rise + result.range <= range
  }

  unit = max(range, 0) >> (choice >> width_shift)
  counted = unit * (choice % is_above)
  match choice / is_above % 4 {
    0 => Cut { rise: 0, range: counted }
    1 => Cut { rise: counted, range: range - counted }
    else => Cut { rise: counted, range: unit }
  }
}

pub spec fn is_choice(choice: Choice) -> Bool {
  (width, kind, count) = (choice >> width_shift, choice / is_above % 4, choice % is_above)
  width <= 30 and count < 1 << width and kind != 2 and (kind != 0 or count > 0)
}

pub spec fn are_choices(choices: [Choice]) -> Bool {
  every choice in choices { is_choice(choice) }
}
