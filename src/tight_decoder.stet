part of tight

// Fills the block, and fails unless `packed` holds exactly that many bytes. The helpers are inline
// so that the range decoder stays in registers.
pub simd fn decode(packed: [u8], edit block: [u8]) fails Malformed {
  require block.size <= matches.max_block_size
  claim never panics
  claim terminates
  claim every original: List<u8> {
    if original.size == block.size and spells(packed, original) { succeeds and block == original }
  }

  decode_steps(packed, edit block)
}

spec fn Parsed.is_in(self, packed: [u8], size: Int) -> Bool {
  @block.size == size and @is_coded_as(packed)
}

inline fn decode_steps(packed: [u8], edit block: [u8]) fails Malformed {
  proved require block.size <= matches.max_block_size
  claim every parsed: Parsed {
    if parsed.is_in(packed, block.size) { succeeds and block == parsed.block }
  }

  var decoder = Decoder.new(packed), model = Model {}, recent = Recent {}
  var history: History = 0, before: u8 = 0, at: Size = 0
  spec var steps_done = 0
  while at < block.size {
    spec state = State { model, history, at, steps_done }

    invariant not ends_in_match(history) or recent.first <= at
    invariant at <= block.size and before == (block.get(at - 1) else 0)
    invariant every parsed: Parsed {
      if parsed.is_in(packed, block.size) {
        parsed.is_between_steps(at, steps_done)
          and recent == recent_after(parsed.steps[..steps_done])
          and matches.are_same_up_to(block, parsed.block, at)
          and decoder.expects(parsed.choices_from(state))
      }
    }

    spec start = State { model, history, at, steps_done }
    prove every parsed: Parsed {
      if parsed.is_in(packed, block.size) {
        parsed.choices_from(start).first()
          == bit_choice(model.is_match[history][at % 4], at == parsed.match_at(steps_done))
      }
    } by {
      if parsed.is_between_steps(at, steps_done) and at < parsed.block.size {
        starts_with_flag(parsed, start)
      }
    }

    if not decoder.bit(edit model.is_match[history][at % 4]) {
      prove every parsed: Parsed {
        if parsed.is_in(packed, block.size) {
          at < parsed.match_at(steps_done)
            and is_next(decoder, parsed.choices_from(start)[1..], parsed.literal_at(start))
        }
      } by {
        if parsed.is_between_steps(at, steps_done) and at < parsed.block.size {
          starts_with_flag(parsed, start)
        }
      }

      prove every parsed: Parsed {
        if parsed.is_in(packed, block.size) {
          before == (parsed.block.get(at - 1) else 0)
            and recent.first == parsed.last_distance(steps_done)
            and model == is_match_flag(start.model, history, at, false).model
        }
      }

      if ends_in_match(history) {
        guess = block[at - recent.first]
        prove every parsed: Parsed {
          if parsed.is_in(packed, block.size) {
            parsed.literal_at(start) == guessed_literal(model, before, guess, parsed.block[at])
          }
        }

        before = read_guessed_literal(edit decoder, edit model, before, guess)
      } else {
        prove every parsed: Parsed {
          if parsed.is_in(packed, block.size) {
            parsed.literal_at(start) == plain_literal(model, before, parsed.block[at])
          }
        }

        before = read_literal(edit decoder, edit model, before)
      }

      prove every parsed: Parsed {
        if parsed.is_in(packed, block.size) {
          before == parsed.block[at]
            and is_past(decoder, model, parsed.choices_from(start)[1..], parsed.literal_at(start))
        }
      }

      prove every parsed: Parsed {
        if parsed.is_in(packed, block.size) {
          before == parsed.block[at]
            and model == parsed.literal_at(start).model
            and decoder.expects(parsed.choices_from(State {
              model,
              history: followed_by(history, :literal),
              at: at + 1,
              steps_done,
            }))
        }
      } by {
        if parsed.is_between_steps(at, steps_done) and at < parsed.block.size {
          starts_with_flag(parsed, start)
        }
      }

      block[at] = before
      history = followed_by(history, :literal)
      at += 1
      continue
    }

    prove every parsed: Parsed {
      if parsed.is_in(packed, block.size) {
        steps_done < parsed.steps.size
          and parsed.steps[steps_done].at == at
          and parsed.steps[steps_done].is_in_range()
          and is_next(
            decoder,
            parsed.choices_from(start)[1..],
            match_fields(model, history, parsed.steps[steps_done]),
          )
      }
    } by {
      if parsed.is_between_steps(at, steps_done) and at < parsed.block.size {
        starts_with_flag(parsed, start)
      }
    }

    length = read_match(edit decoder, edit model, edit recent, edit history)
    prove every parsed: Parsed {
      if parsed.is_in(packed, block.size) {
        is_match(parsed.block, at, recent.first, length)
          and parsed.is_between_steps(at + length, steps_done + 1)
          and recent == recent_after(parsed.steps[..steps_done + 1])
          and decoder.expects(parsed.choices_from(State {
            model,
            history,
            at: at + length,
            steps_done: steps_done + 1,
          }))
      }
    } by {
      if parsed.is_between_steps(at, steps_done) and at < parsed.block.size {
        starts_with_flag(parsed, start)
      }

      if 0 <= steps_done < parsed.steps.size { next_step(parsed, steps_done) }
    }

    if recent.first > at or length > block.size - at { fail Malformed {} }
    matches.copy_match(edit block, at, recent.first, length)
    at += length
    before = block[at - 1]
    spec steps_done += 1
  }

  if not decoder.is_finished() { fail Malformed {} }
}

// Each of these readers claims that if something's choices come next, it returns that, moves past
// them and learns what the encoder did.

spec fn is_next(decoder: Decoder, choices: [range.Choice], coded: Coded) -> Bool {
  decoder.expects(choices) and coded.choices.is_prefix_of(choices)
}

spec fn is_past(decoder: Decoder, model: Model, choices: [range.Choice], coded: Coded) -> Bool {
  coded.choices.size <= choices.size
    and decoder.expects(choices[coded.choices.size..])
    and model == coded.model
}

inline fn read_literal(edit decoder: Decoder, edit model: Model, before: u8) -> u8 {
  claim every choices: List<range.Choice> {
    every byte: u8 {
      coded = plain_literal(old model, before, byte)
      if is_next(old decoder, choices, coded) {
        succeeds and result == byte and is_past(decoder, model, choices, coded)
      }
    }
  }

  high = decoder.number(edit model.literal_high[before >> 5], 4)
  u8(16 * high + decoder.number(edit model.literal_low[before >> 5][high], 4))
}

inline fn read_guessed_literal(
  edit decoder: Decoder,
  edit model: Model,
  before: u8,
  guess: u8,
) -> u8 {
  claim every choices: List<range.Choice> {
    every byte: u8 {
      coded = guessed_literal(old model, before, guess, byte)
      if is_next(old decoder, choices, coded) {
        succeeds and result == byte and is_past(decoder, model, choices, coded)
      }
    }
  }

  high = read_guessed(
    edit decoder,
    edit model.literal_high[before >> 5],
    edit model.guessed_high,
    guess >> 4,
  )
  edit tree = model.literal_low[before >> 5][high]
  low = if high == guess >> 4 {
    read_guessed(edit decoder, edit tree, edit model.guessed_low[high], guess & 15)
  } else {
    decoder.number(edit tree, 4)
  }

  u8(16 * high + low)
}

inline fn read_guessed(
  edit decoder: Decoder,
  edit tree: Tree,
  edit guessed: Guessed,
  guess: u8,
) -> Size {
  proved require guess < 16
  claim if succeeds { result < 16 }
  claim every choices: List<range.Choice> {
    every number: u8 {
      coded = guessed_number(old tree, old guessed, number, guess)
      if number < 16 and (old decoder).expects(choices) and coded.choices.is_prefix_of(choices) {
        succeeds
          and result == number
          and decoder.expects(choices[4..])
          and tree == coded.tree
          and guessed == coded.guessed
      }
    }
  }

  chances.swap_guessed(edit tree, edit guessed, 16 + Int(guess))
  number = decoder.number(edit tree, 4)
  chances.swap_guessed(edit tree, edit guessed, 16 + Int(guess))
  number
}

// Returns a match's length, and leaves its distance first among the recent ones.
inline fn read_match(
  edit decoder: Decoder,
  edit model: Model,
  edit recent: Recent,
  edit history: History,
) -> Size {
  claim if succeeds { result >= min_length }
  claim every choices: List<range.Choice> {
    every step: Step {
      coded = match_fields(old model, old history, step)
      if step.is_in_range() and is_next(old decoder, choices, coded) {
        succeeds
          and result == step.length
          and is_past(decoder, model, choices, coded)
          and recent == (old recent).after(step)
          and history == followed_by(old history, step.kind())
      }
    }
  }

  var length = 0
  if decoder.bit(edit model.is_recent[history]) {
    recent.move_to_front(decoder.number(edit model.rank[history], 2))
    prove every choices: List<range.Choice> {
      every step: Step {
        coded = match_fields(old model, old history, step)
        if step.is_in_range() and is_next(old decoder, choices, coded) {
          rest = coded_length(model, :recent_match, step.length)
          step.rank != new_distance
            and recent == (old recent).after(step)
            and coded.model == rest.model
            and coded.choices.size == 3 + rest.choices.size
            and is_next(decoder, choices[3..], rest)
        }
      }
    }

    length = read_length(edit decoder, edit model, :recent_match)
    history = followed_by(history, :recent_match)
  } else {
    prove every choices: List<range.Choice> {
      every step: Step {
        coded = match_fields(old model, old history, step)
        if step.is_in_range() and is_next(old decoder, choices, coded) {
          step.rank == new_distance
            and is_next(decoder, choices[1..], coded_length(model, :new_match, step.length))
        }
      }
    }

    length = read_length(edit decoder, edit model, :new_match)
    prove every choices: List<range.Choice> {
      every step: Step {
        coded = match_fields(old model, old history, step)
        if step.is_in_range() and is_next(old decoder, choices, coded) {
          rest = coded_distance(model, step.distance)
          length == step.length
            and coded.model == rest.model
            and rest.choices.size <= coded.choices.size
            and is_next(decoder, choices[coded.choices.size - rest.choices.size..], rest)
        }
      }
    }

    recent.add(read_distance(edit decoder, edit model))
    history = followed_by(history, :new_match)
  }

  length
}

inline fn read_length(edit decoder: Decoder, edit model: Model, kind: Kind) -> Size {
  claim if succeeds { result >= min_length }
  claim every choices: List<range.Choice> {
    every length in min_length..max_length + 1 {
      coded = coded_length(old model, kind, length)
      if is_next(old decoder, choices, coded) {
        succeeds and result == length and is_past(decoder, model, choices, coded)
      }
    }
  }

  if not decoder.bit(edit model.is_long[Int(kind)]) {
    return min_length + decoder.number(edit model.short_length[Int(kind)], 4)
  }

  width = decoder.number(edit model.long_length[Int(kind)], 4) + 4
  min_length + (1 << width) + decoder.raw(width)
}

inline fn read_distance(edit decoder: Decoder, edit model: Model) -> Size {
  claim if succeeds { result >= 1 }
  claim every choices: List<range.Choice> {
    every distance in 1..matches.max_block_size + 1 {
      coded = coded_distance(old model, distance)
      if is_next(old decoder, choices, coded) {
        succeeds and result == distance and is_past(decoder, model, choices, coded)
      }
    }
  }

  slot_high = decoder.number(edit model.distance_slot_high, 2)
  slot = 16 * slot_high + decoder.number(edit model.distance_slot_low[slot_high], 4)
  if slot < 4 { return 1 + slot }
  width = slot / 2 - 1
  first = 1 + ((2 + slot % 2) << width)
  if width < aligned_bits { return first + decoder.raw(width) }
  high = decoder.raw(width - aligned_bits)
  first + (high << aligned_bits) + decoder.number(edit model.distance_low, aligned_bits)
}
