part of tight

pub data Parsed { block: List<u8>, steps: List<Step> }

// How far one block has been written. `number` is its place among the blocks.
type Writer {
  model: Model = Model {},
  number: Size,
  steps_done: Size = 0,
  at: Size = 0,
  history: History = 0,
  last_distance: Distance = 1,
}

// Encodes `count` blocks, which is much faster than one at a time. It asks for each in turn once
// there's a lane for it, and passes it to `finish` with its number and its packed bytes.
pub fn encode_all<E>(count: Size, start: fn(Size) -> Parsed fails E, finish: fn(Size, [u8], [u8])) {
  var encoders = List.filled(min(count, range.lanes), Encoder.new()), started = 0, finished = 0
  var writers: List<Writer?> = List.filled(encoders.size, none)
  var inputs = List.filled(encoders.size, Parsed { block: [], steps: [] })
  while finished < count {
    invariant every encoder in encoders { encoder.is_sound() }

    for lane, edit encoder in encoders {
      if writers[lane] is none and started < count {
        inputs[lane] = start(started)
        writers[lane] = Writer { number: started }
        started += 1
      }

      if edit writers[lane] is some(writer) {
        writer.fill(edit encoder, inputs[lane].block, inputs[lane].steps)
      }
    }

    range.make_room(edit encoders)
    for lane, edit encoder in encoders {
      if writers[lane] is some(writer) and writer.at == inputs[lane].block.size {
        finish(writer.number, inputs[lane].block, encoder.finish())
        writers[lane] = none
        finished += 1
      }
    }
  }
}

// Goes on until the block ends or the encoder has no room.
simd fn Writer.fill(edit self, edit encoder: Encoder, block: [u8], steps: [Step]) {
  proved require encoder.is_sound()
  claim encoder.is_sound()

  var at = @at, history = @history
  loop {
    match_at = if @steps_done < steps.size { Int(steps[@steps_done].at) } else { block.size }
    while at < match_at and encoder.has_room() {
      @put_literal(edit encoder, block, at, history)
      history = followed_by(history, :literal)
      at += 1
    }

    if at == block.size or not encoder.has_room() { break }
    step = steps[@steps_done]
    history = followed_by(history, put_match(edit encoder, edit @model, step, history))
    @last_distance = step.distance
    @steps_done += 1
    at += step.length
  }

  (@at, @history) = (at, history)
}

inline fn Writer.put_literal(
  edit self,
  edit encoder: Encoder,
  block: [u8],
  at: Size,
  history: History,
) {
  encoder.put_bit(edit @model.is_match[history][at % 4], false)
  context = if at == 0 { 0 } else { block[at - 1] >> 5 }
  (high, low) = (block[at] >> 4, block[at] & 15)
  edit high_tree = @model.literal_high[context]
  edit low_tree = @model.literal_low[context][high]
  if ends_in_match(history) {
    guess = block[at - @last_distance]
    put_guessed(edit encoder, edit high_tree, edit @model.guessed_high, high, guess >> 4)
    if high == guess >> 4 {
      put_guessed(edit encoder, edit low_tree, edit @model.guessed_low[high], low, guess & 15)
    } else {
      encoder.put_number(edit low_tree, 4, low)
    }
  } else {
    encoder.put_number(edit high_tree, 4, high)
    encoder.put_number(edit low_tree, 4, low)
  }
}

inline fn put_guessed(
  edit encoder: Encoder,
  edit tree: Tree,
  edit guessed: Guessed,
  number: u8,
  guess: u8,
) {
  chances.swap_guessed(edit tree, edit guessed, 16 + Int(guess))
  encoder.put_number(edit tree, 4, number)
  chances.swap_guessed(edit tree, edit guessed, 16 + Int(guess))
}

inline fn put_match(
  edit encoder: Encoder,
  edit model: Model,
  step: Step,
  history: History,
) -> Kind {
  encoder.put_bit(edit model.is_match[history][step.at % 4], true)
  if step.rank == new_distance {
    encoder.put_bit(edit model.is_recent[history], false)
    put_length(edit encoder, edit model, :new_match, step.length)
    put_distance(edit encoder, edit model, step.distance)
    :new_match
  } else {
    encoder.put_bit(edit model.is_recent[history], true)
    encoder.put_number(edit model.rank[history], 2, step.rank)
    put_length(edit encoder, edit model, :recent_match, step.length)
    :recent_match
  }
}

inline fn put_length(edit encoder: Encoder, edit model: Model, kind: Kind, length: Size) {
  code = length - min_length
  encoder.put_bit(edit model.is_long[Int(kind)], code >= short_lengths)
  if code < short_lengths {
    return encoder.put_number(edit model.short_length[Int(kind)], 4, code)
  }

  width = u64(code).bit_width() - 1
  encoder.put_number(edit model.long_length[Int(kind)], 4, width - 4)
  encoder.put_raw(code - (1 << width), width)
}

// The slot gives the place of the code's highest bit, and the bit after it.
inline fn put_distance(edit encoder: Encoder, edit model: Model, distance: Size) {
  code = distance - 1
  width = max(u64(code).bit_width() - 2, 0)
  slot = 2 * width + (code >> width)
  encoder.put_number(edit model.distance_slot_high, 2, slot / 16)
  encoder.put_number(edit model.distance_slot_low[slot / 16], 4, slot % 16)

  rest = code & ((1 << width) - 1)
  if width < aligned_bits { return encoder.put_raw(rest, width) }
  encoder.put_raw(rest >> aligned_bits, width - aligned_bits)
  encoder.put_number(edit model.distance_low, aligned_bits, rest % (1 << aligned_bits))
}
