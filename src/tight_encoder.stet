part of tight

type Writer {
  encoder: Encoder,
  model: Model = Model {},
  history: History = 0,
  last_distance: Distance = 1,
}

pub simd fn encode(block: [u8], steps: [Step]) -> List<u8> {
  var writer = Writer { encoder: Encoder.new() }, at = 0
  for step in steps {
    for literal in at..step.at { writer.put_literal(block, literal) }
    writer.put_match(step)
    at = step.at + step.length
  }

  for literal in at..block.size { writer.put_literal(block, literal) }
  (take writer.encoder).finish()
}

inline fn Writer.put_literal(edit self, block: [u8], at: Size) {
  @encoder.put_bit(edit @model.is_match[@history][at % 4], false)
  context = if at == 0 { 0 } else { block[at - 1] >> 5 }
  (high, low) = (block[at] >> 4, block[at] & 15)
  edit high_tree = @model.literal_high[context]
  edit low_tree = @model.literal_low[context][high]
  if ends_in_match(@history) {
    guess = block[at - @last_distance]
    put_guessed(edit @encoder, edit high_tree, edit @model.guessed_high, high, guess >> 4)
    if high == guess >> 4 {
      put_guessed(edit @encoder, edit low_tree, edit @model.guessed_low[high], low, guess & 15)
    } else {
      @encoder.put_number(edit low_tree, 4, low)
    }
  } else {
    @encoder.put_number(edit high_tree, 4, high)
    @encoder.put_number(edit low_tree, 4, low)
  }

  @history = followed_by(@history, :literal)
}

inline fn put_guessed(
  edit encoder: Encoder,
  edit tree: Tree,
  edit guessed: Guessed,
  number: u8,
  guess: u8,
) {
  chances.swap_guessed(edit tree, edit guessed, 16 + Int(guess))
  encoder.put_number(edit tree, 4, number)
  chances.swap_guessed(edit tree, edit guessed, 16 + Int(guess))
}

inline fn Writer.put_match(edit self, step: Step) {
  @encoder.put_bit(edit @model.is_match[@history][step.at % 4], true)
  @last_distance = step.distance
  if step.rank == new_distance {
    @encoder.put_bit(edit @model.is_recent[@history], false)
    put_length(edit @encoder, edit @model, :new_match, step.length)
    put_distance(edit @encoder, edit @model, step.distance)
    @history = followed_by(@history, :new_match)
  } else {
    @encoder.put_bit(edit @model.is_recent[@history], true)
    @encoder.put_number(edit @model.rank[@history], 2, step.rank)
    put_length(edit @encoder, edit @model, :recent_match, step.length)
    @history = followed_by(@history, :recent_match)
  }
}

inline fn put_length(edit encoder: Encoder, edit model: Model, kind: Kind, length: Size) {
  code = length - min_length
  encoder.put_bit(edit model.is_long[Int(kind)], code >= short_lengths)
  if code < short_lengths {
    return encoder.put_number(edit model.short_length[Int(kind)], 4, code)
  }

  width = u64(code).bit_width() - 1
  encoder.put_number(edit model.long_length[Int(kind)], 4, width - 4)
  encoder.put_raw(code - (1 << width), width)
}

// The slot gives the place of the code's highest bit, and the bit after it.
inline fn put_distance(edit encoder: Encoder, edit model: Model, distance: Size) {
  code = distance - 1
  width = max(u64(code).bit_width() - 2, 0)
  slot = 2 * width + (code >> width)
  encoder.put_number(edit model.distance_slot_high, 2, slot / 16)
  encoder.put_number(edit model.distance_slot_low[slot / 16], 4, slot % 16)

  rest = code & ((1 << width) - 1)
  if width < aligned_bits { return encoder.put_raw(rest, width) }
  encoder.put_raw(rest >> aligned_bits, width - aligned_bits)
  encoder.put_number(edit model.distance_low, aligned_bits, rest % (1 << aligned_bits))
}
