part of tight

// Fills the block, and fails unless `packed` holds exactly that many bytes. The helpers are inline
// so that the range decoder stays in registers.
pub simd fn decode(packed: [u8], edit block: [u8]) fails Malformed {
  require block.size <= matches.max_block_size
  claim never panics
  claim terminates
  claim every original: List<u8> {
    if original.size == block.size and spells(packed, original) { succeeds and block == original }
  }

  decode_steps(packed, edit block)
}

spec fn Parsed.is_in(self, packed: [u8], size: Int) -> Bool {
  @block.size == size and @is_coded_as(packed)
}

inline fn decode_steps(packed: [u8], edit block: [u8]) fails Malformed {
  proved require block.size <= matches.max_block_size
  claim every parsed: Parsed {
    if parsed.is_in(packed, block.size) { succeeds and block == parsed.block }
  }

  var decoder = Decoder.new(packed), model = Model {}, recent = Recent {}
  var history: History = 0, before: u8 = 0, at: Size = 0
  spec var steps_done = 0
  while at < block.size {
    invariant not ends_in_match(history) or recent.first <= at
    invariant at <= block.size and before == (block.get(at - 1) else 0)
    invariant every parsed: Parsed {
      if parsed.is_in(packed, block.size) {
        parsed.is_reached(State { model, history, at, steps_done }, decoder)
          and recent == recent_after(parsed.steps[..steps_done])
          and matches.are_same_up_to(block, parsed.block, at)
      }
    }

    if not read_flag(edit decoder, edit model, history, at) {
      before = read_literal(edit decoder, edit model, history, block, at, before, recent.first)
      block[at] = before
      history = followed_by(history, :literal)
      at += 1
      continue
    }

    length = read_match(edit decoder, edit model, edit recent, edit history)
    if recent.first > at or length > block.size - at { fail Malformed {} }
    matches.copy_match(edit block, at, recent.first, length)
    at += length
    before = block[at - 1]
    spec steps_done += 1
  }

  if not decoder.is_finished() { fail Malformed {} }
}

// Each of these readers claims that if something's choices come next, it returns that, moves past
// them and learns what the encoder did.

spec fn is_next(decoder: Decoder, choices: [Choice], coded: Coded) -> Bool {
  decoder.expects(choices) and coded.choices.is_prefix_of(choices)
}

spec fn is_past(decoder: Decoder, model: Model, choices: [Choice], coded: Coded) -> Bool {
  coded.choices.size <= choices.size
    and decoder.expects(choices[coded.choices.size..])
    and model == coded.model
}

// Returns whether the next step is a match.
inline fn read_flag(edit decoder: Decoder, edit model: Model, history: History, at: Size) -> Bool {
  claim every parsed: Parsed {
    every steps_done: Int {
      state = State { model: old model, history, at, steps_done }
      if parsed.is_reached(state, old decoder) and at < parsed.block.size {
        succeeds and parsed.is_past_flag(state, decoder, model, result)
      }
    }
  }

  decoder.bit(edit model.is_match[history][at % 4])
}

// Returns the byte for `at`. After a match, the byte that's `distance` back is a guess at it.
inline fn read_literal(
  edit decoder: Decoder,
  edit model: Model,
  history: History,
  block: [u8],
  at: Size,
  before: u8,
  distance: Size,
) -> u8 {
  require at < block.size, not ends_in_match(history) or 1 <= distance <= at
  claim every parsed: Parsed {
    every state: State {
      if parsed.is_past_flag(state, old decoder, old model, false)
          and (state.history, state.at) == (history, at)
          and matches.are_same_up_to(block, parsed.block, at)
          and before == (block.get(at - 1) else 0)
          and distance == parsed.last_distance(state.steps_done) {
        succeeds
          and result == parsed.block[at]
          and parsed.is_reached(state.after_literal(model), decoder)
      }
    }
  }

  if not ends_in_match(history) { return read_plain_literal(edit decoder, edit model, before) }
  read_guessed_literal(edit decoder, edit model, before, block[at - distance])
}

inline fn read_plain_literal(edit decoder: Decoder, edit model: Model, before: u8) -> u8 {
  claim every choices: List<Choice> {
    every byte: u8 {
      coded = plain_literal(old model, before, byte)
      if is_next(old decoder, choices, coded) {
        succeeds and result == byte and is_past(decoder, model, choices, coded)
      }
    }
  }

  high = decoder.number(edit model.literal_high[before >> 5], 4)
  u8(16 * high + decoder.number(edit model.literal_low[before >> 5][high], 4))
}

inline fn read_guessed_literal(
  edit decoder: Decoder,
  edit model: Model,
  before: u8,
  guess: u8,
) -> u8 {
  claim every choices: List<Choice> {
    every byte: u8 {
      coded = guessed_literal(old model, before, guess, byte)
      if is_next(old decoder, choices, coded) {
        succeeds and result == byte and is_past(decoder, model, choices, coded)
      }
    }
  }

  high = read_guessed(
    edit decoder,
    edit model.literal_high[before >> 5],
    edit model.guessed_high,
    guess >> 4,
  )
  edit tree = model.literal_low[before >> 5][high]
  low = if high == guess >> 4 {
    read_guessed(edit decoder, edit tree, edit model.guessed_low[high], guess & 15)
  } else {
    decoder.number(edit tree, 4)
  }

  u8(16 * high + low)
}

inline fn read_guessed(
  edit decoder: Decoder,
  edit tree: Tree,
  edit guessed: Guessed,
  guess: u8,
) -> Size {
  proved require guess < 16
  claim if succeeds { result < 16 }
  claim every choices: List<Choice> {
    every number: u8 {
      coded = guessed_number(old tree, old guessed, number, guess)
      if number < 16 and (old decoder).expects(choices) and coded.choices.is_prefix_of(choices) {
        succeeds
          and result == number
          and decoder.expects(choices[4..])
          and tree == coded.tree
          and guessed == coded.guessed
      }
    }
  }

  chances.swap_guessed(edit tree, edit guessed, 16 + Int(guess))
  number = decoder.number(edit tree, 4)
  chances.swap_guessed(edit tree, edit guessed, 16 + Int(guess))
  number
}

// Returns a match's length, and leaves its distance first among the recent ones.
inline fn read_match(
  edit decoder: Decoder,
  edit model: Model,
  edit recent: Recent,
  edit history: History,
) -> Size {
  claim if succeeds { result >= min_length }
  claim every choices: List<Choice> {
    every step: Step {
      coded = match_fields(old model, old history, step)
      if step.is_in_range() and is_next(old decoder, choices, coded) {
        succeeds
          and result == step.length
          and is_past(decoder, model, choices, coded)
          and recent == (old recent).after(step)
          and history == followed_by(old history, step.kind())
      }
    }
  }

  if decoder.bit(edit model.is_recent[history]) {
    length = read_recent_match(edit decoder, edit model, edit recent, history)
    history = followed_by(history, :recent_match)
    length
  } else {
    length = read_new_match(edit decoder, edit model, edit recent)
    history = followed_by(history, :new_match)
    length
  }
}

// Reads a rank, and then a length.
inline fn read_recent_match(
  edit decoder: Decoder,
  edit model: Model,
  edit recent: Recent,
  history: History,
) -> Size {
  claim if succeeds { result >= min_length }
  claim every choices: List<Choice> {
    every step: Step {
      coded = recent_fields(old model, history, step)
      if step.is_in_range() and step.rank != new_distance and is_next(old decoder, choices, coded) {
        succeeds
          and result == step.length
          and is_past(decoder, model, choices, coded)
          and recent == (old recent).after(step)
      }
    }
  }

  recent.move_to_front(decoder.number(edit model.rank[history], 2))
  read_length(edit decoder, edit model, :recent_match)
}

// Reads a length, and then a distance.
inline fn read_new_match(edit decoder: Decoder, edit model: Model, edit recent: Recent) -> Size {
  claim if succeeds { result >= min_length }
  claim every choices: List<Choice> {
    every step: Step {
      coded = new_fields(old model, step)
      if step.is_in_range() and step.rank == new_distance and is_next(old decoder, choices, coded) {
        succeeds
          and result == step.length
          and is_past(decoder, model, choices, coded)
          and recent == (old recent).after(step)
      }
    }
  }

  length = read_length(edit decoder, edit model, :new_match)
  recent.add(read_distance(edit decoder, edit model))
  length
}

inline fn read_length(edit decoder: Decoder, edit model: Model, kind: Kind) -> Size {
  claim if succeeds { result >= min_length }
  claim every choices: List<Choice> {
    every length in min_length..max_length + 1 {
      coded = coded_length(old model, kind, length)
      if is_next(old decoder, choices, coded) {
        succeeds and result == length and is_past(decoder, model, choices, coded)
      }
    }
  }

  if not decoder.bit(edit model.is_long[Int(kind)]) {
    return min_length + decoder.number(edit model.short_length[Int(kind)], 4)
  }

  width = decoder.number(edit model.long_length[Int(kind)], 4) + 4
  min_length + (1 << width) + decoder.raw(width)
}

inline fn read_distance(edit decoder: Decoder, edit model: Model) -> Size {
  claim if succeeds { result >= 1 }
  claim every choices: List<Choice> {
    every distance in 1..matches.max_block_size + 1 {
      coded = coded_distance(old model, distance)
      if is_next(old decoder, choices, coded) {
        succeeds and result == distance and is_past(decoder, model, choices, coded)
      }
    }
  }

  slot_high = decoder.number(edit model.distance_slot_high, 2)
  slot = 16 * slot_high + decoder.number(edit model.distance_slot_low[slot_high], 4)
  if slot < 4 { return 1 + slot }
  width = slot / 2 - 1
  first = 1 + ((2 + slot % 2) << width)
  if width < aligned_bits { return first + decoder.raw(width) }
  high = decoder.raw(width - aligned_bits)
  first + (high << aligned_bits) + decoder.number(edit model.distance_low, aligned_bits)
}
