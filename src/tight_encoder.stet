part of tight

pub type Parsed { block: List<u8>, steps: List<Step> }
  claim are_steps_of(@steps, @block) and @block.size <= matches.max_block_size

pub fn Parsed.new(take block: List<u8>, take steps: List<Step>) -> Parsed {
  require block.size <= matches.max_block_size
  proved require are_steps_of(steps, block)

  Parsed { block, steps }
}

// A block, and the bytes that stand for it.
pub type Encoded { pub readonly block: [u8], pub readonly packed: List<u8> }
  claim spells(@packed, @block)

// How far one block has been written. `number` is its place among the blocks.
type Writer {
  model: Model = Model {},
  number: Size,
  steps_done: Size = 0,
  at: Size = 0,
  history: History = 0,
  last_distance: Distance = 1,
}

spec fn Writer.state(self) -> State {
  State { model: @model, history: @history, at: @at, steps_done: @steps_done }
}

// Whether the encoder has the block's choices up to this state.
spec fn has_written(encoder: Encoder, input: Parsed, state: State, last_distance: Int) -> Bool {
  encoder.is_sound()
    and input.is_between_steps(state.at, state.steps_done)
    and last_distance == input.last_distance(state.steps_done)
    and encoder.choices + input.choices_from(state) == input.all_choices()
}

spec fn is_lane_sound(encoder: Encoder, writer: Writer?, input: Parsed) -> Bool {
  if writer is some(busy) {
    has_written(encoder, input, busy.state(), busy.last_distance)
  } else {
    encoder.is_sound() and encoder.choices.is_empty()
  }
}

spec fn are_lanes_sound(encoders: [Encoder], writers: [Writer?], inputs: [Parsed]) -> Bool {
  encoders.size == writers.size == inputs.size and every lane in 0..encoders.size {
    is_lane_sound(encoders[lane], writers[lane], inputs[lane])
  }
}

// Encodes `count` blocks, which is much faster than one at a time. It asks for each in turn once
// there's a lane for it, and passes it to `finish` with its number.
pub fn encode_all<E>(count: Size, start: fn(Size) -> Parsed fails E, finish: fn(Size, Encoded)) {
  var encoders = List.filled(min(count, range.lanes), Encoder.new()), started = 0, finished = 0
  var writers: List<Writer?> = List.filled(encoders.size, none)
  var inputs = List.filled(encoders.size, Parsed { block: [], steps: [] })
  while finished < count {
    invariant are_lanes_sound(encoders, writers, inputs)

    for lane, edit encoder in encoders {
      invariant are_lanes_sound(encoders, writers, inputs)

      if writers[lane] is none and started < count {
        inputs[lane] = start(started)
        writers[lane] = Writer { number: started }
        started += 1
      }

      if edit writers[lane] is some(writer) { writer.fill(edit encoder, inputs[lane]) }
    }

    range.make_room(edit encoders)
    for lane, edit encoder in encoders {
      invariant are_lanes_sound(encoders, writers, inputs)

      if writers[lane] is some(writer) and writer.at == inputs[lane].block.size {
        finish(writer.number, writer.finish(edit encoder, inputs[lane]))
        writers[lane] = none
        finished += 1
      }
    }
  }
}

fn Writer.finish(self, edit encoder: Encoder, input: Parsed) -> Encoded {
  from input
  proved require has_written(encoder, input, @state(), @last_distance) and @at == input.block.size
  claim encoder.is_sound() and encoder.choices.is_empty()

  proof unfold input.choices_from(@state())
  packed = encoder.finish()
  prove input.is_coded_as(packed)
  Encoded { block: input.block, packed }
}

// Goes on until the block ends or the encoder has no room.
simd fn Writer.fill(edit self, edit encoder: Encoder, input: Parsed) {
  proved require has_written(encoder, input, @state(), @last_distance)
  claim has_written(encoder, input, @state(), @last_distance)

  (block, steps) = (input.block[..], input.steps[..])
  var at = @at, history = @history
  loop {
    invariant has_written(encoder, input, State { ..@state(), at, history }, @last_distance)

    match_at = if @steps_done < steps.size { Int(steps[@steps_done].at) } else { block.size }
    while at < match_at and encoder.has_room() {
      invariant has_written(encoder, input, State { ..@state(), at, history }, @last_distance)
      invariant match_at == input.match_at(@steps_done)

      proof unfold input.choices_from(State { ..@state(), at, history })
      @put_literal(edit encoder, block, at, history)
      history = followed_by(history, :literal)
      at += 1
    }

    if at == block.size or not encoder.has_room() { break }
    step = steps[@steps_done]
    proof unfold input.choices_from(State { ..@state(), at, history })
    proof next_step(input, @steps_done)
    history = followed_by(history, put_match(edit encoder, edit @model, step, history))
    @last_distance = step.distance
    @steps_done += 1
    at += step.length
  }

  (@at, @history) = (at, history)
}

inline fn Writer.put_literal(
  edit self,
  edit encoder: Encoder,
  block: [u8],
  at: Size,
  history: History,
) {
  spec guessed_byte = block.get(at - old @last_distance) else 0
  spec coded = literal_step(
    old @model,
    history,
    at,
    block.get(at - 1) else 0,
    guessed_byte,
    block.get(at) else 0,
  )
  claim encoder.adds(old encoder, coded.choices)
  claim self == Writer { ..old self, model: coded.model }

  encoder.put_bit(edit @model.is_match[history][at % 4], false)
  context = if at == 0 { 0 } else { block[at - 1] >> 5 }
  (high, low) = (block[at] >> 4, block[at] & 15)
  edit high_tree = @model.literal_high[context]
  edit low_tree = @model.literal_low[context][high]
  if ends_in_match(history) {
    guess = block[at - @last_distance]
    put_guessed(edit encoder, edit high_tree, edit @model.guessed_high, high, guess >> 4)
    if high == guess >> 4 {
      put_guessed(edit encoder, edit low_tree, edit @model.guessed_low[high], low, guess & 15)
    } else {
      encoder.put_number(edit low_tree, 4, low)
    }
  } else {
    encoder.put_number(edit high_tree, 4, high)
    encoder.put_number(edit low_tree, 4, low)
  }
}

inline fn put_guessed(
  edit encoder: Encoder,
  edit tree: Tree,
  edit guessed: Guessed,
  number: u8,
  guess: u8,
) {
  proved require guess < 16
  spec coded = guessed_number(old tree, old guessed, number, guess)
  claim encoder.adds(old encoder, coded.choices) and tree == coded.tree and guessed == coded.guessed

  chances.swap_guessed(edit tree, edit guessed, 16 + Int(guess))
  encoder.put_number(edit tree, 4, number)
  chances.swap_guessed(edit tree, edit guessed, 16 + Int(guess))
}

inline fn put_match(
  edit encoder: Encoder,
  edit model: Model,
  step: Step,
  history: History,
) -> Kind {
  proved require step.is_in_range()
  spec coded = match_step(old model, history, step)
  claim encoder.adds(old encoder, coded.choices) and model == coded.model and result == step.kind()

  encoder.put_bit(edit model.is_match[history][step.at % 4], true)
  if step.rank == new_distance {
    encoder.put_bit(edit model.is_recent[history], false)
    put_length(edit encoder, edit model, :new_match, step.length)
    put_distance(edit encoder, edit model, step.distance)
    :new_match
  } else {
    encoder.put_bit(edit model.is_recent[history], true)
    encoder.put_number(edit model.rank[history], 2, step.rank)
    put_length(edit encoder, edit model, :recent_match, step.length)
    :recent_match
  }
}

inline fn put_length(edit encoder: Encoder, edit model: Model, kind: Kind, length: Size) {
  proved require min_length <= length <= max_length
  spec coded = coded_length(old model, kind, length)
  claim encoder.adds(old encoder, coded.choices) and model == coded.model

  code = length - min_length
  encoder.put_bit(edit model.is_long[Int(kind)], code >= short_lengths)
  if code < short_lengths {
    return encoder.put_number(edit model.short_length[Int(kind)], 4, code)
  }

  width = u64(code).bit_width() - 1
  encoder.put_number(edit model.long_length[Int(kind)], 4, width - 4)
  encoder.put_raw(code - (1 << width), width)
}

// The slot gives the place of the code's highest bit, and the bit after it.
inline fn put_distance(edit encoder: Encoder, edit model: Model, distance: Size) {
  proved require 1 <= distance <= matches.max_block_size
  spec coded = coded_distance(old model, distance)
  claim encoder.adds(old encoder, coded.choices) and model == coded.model

  code = distance - 1
  width = max(u64(code).bit_width() - 2, 0)
  slot = 2 * width + (code >> width)
  encoder.put_number(edit model.distance_slot_high, 2, slot / 16)
  encoder.put_number(edit model.distance_slot_low[slot / 16], 4, slot % 16)

  rest = code & ((1 << width) - 1)
  if width == 0 { return }
  if width < aligned_bits { return encoder.put_raw(rest, width) }
  encoder.put_raw(rest >> aligned_bits, width - aligned_bits)
  encoder.put_number(edit model.distance_low, aligned_bits, rest % (1 << aligned_bits))
}
