part of tight

// The format that's described at the top of tight.stet, for claims to use. The encoder is proved to
// write it, and the decoder to read it.

// Whether `packed` stands for the block, by some choice of matches.
pub spec fn spells(packed: [u8], block: [u8]) -> Bool {
  any parsed: Parsed { parsed.block == block and parsed.is_coded_as(packed) }
}

spec fn Parsed.is_coded_as(self, packed: [u8]) -> Bool {
  range.are_choices(@all_choices()) and packed == range.coding_of(@all_choices())
}

spec fn Parsed.all_choices(self) -> List<Choice> {
  @choices_from(State { model: Model {}, history: 0, at: 0, steps_done: 0 })
}

// How far a block has been coded.
spec data State { model: Model, history: History, at: Int, steps_done: Int }

// Where the next match starts, or else the block ends.
spec fn Parsed.match_at(self, steps_done: Int) -> Int {
  if 0 <= steps_done < @steps.size { @steps[steps_done].at } else { @block.size }
}

spec fn Parsed.is_between_steps(self, at: Int, steps_done: Int) -> Bool {
  0 <= steps_done <= @steps.size and end_of(@steps[..steps_done]) <= at <= @match_at(steps_done)
}

spec fn Parsed.last_distance(self, steps_done: Int) -> Int {
  recent_after(@steps[..steps_done.clamp(0, @steps.size)]).first
}

spec fn Parsed.choices_from(self, state: State) -> List<Choice> {
  opaque

  decreases @block.size - state.at
  claim result.size <= 32 * max(@block.size - state.at, 0)

  State { model, history, at, steps_done } = state
  if not (0 <= at < @block.size) { return [] }
  if at < @match_at(steps_done) {
    before = @block.get(at - 1) else 0
    guess = @block.get(at - @last_distance(steps_done)) else 0
    coded = literal_step(model, history, at, before, guess, @block[at])
    return coded.choices + @choices_from(State {
      model: coded.model,
      history: followed_by(history, :literal),
      at: at + 1,
      steps_done,
    })
  }

  step = @steps.get(steps_done) else return []
  coded = match_step(model, history, step)
  coded.choices + @choices_from(State {
    model: coded.model,
    history: followed_by(history, step.kind()),
    at: at + max(step.length, 1),
    steps_done: steps_done + 1,
  })
}

spec fn Step.kind(self) -> Kind {
  if @rank == new_distance { :new_match } else { :recent_match }
}

// The choices that stand for something, and the model that's left once it has learned from them.
spec data Coded { choices: List<Choice>, model: Model }

spec fn literal_step(
  model: Model,
  history: History,
  at: Int,
  before: u8,
  guess: u8,
  byte: u8,
) -> Coded {
  opaque

  claim result.choices.size <= 9

  flag = is_match_flag(model, history, at, false)
  rest = if ends_in_match(history) {
    guessed_literal(flag.model, before, guess, byte)
  } else {
    plain_literal(flag.model, before, byte)
  }

  Coded { choices: flag.choices + rest.choices, model: rest.model }
}

spec fn is_match_flag(model: Model, history: History, at: Int, bit: Bool) -> Coded {
  var next = model
  chance = model.is_match[history][at.floor_mod(4)]
  next.is_match[history][at.floor_mod(4)] = chances.after(chance, bit)
  Coded { choices: [bit_choice(chance, bit)], model: next }
}

spec fn plain_literal(model: Model, before: u8, byte: u8) -> Coded {
  opaque

  claim result.choices.size == 8

  (context, high, low) = (before >> 5, byte >> 4, byte & 15)
  (high_tree, low_tree) = (model.literal_high[context], model.literal_low[context][high])
  var next = model
  next.literal_high[context] = learned(high_tree, 16 + high)
  next.literal_low[context][high] = learned(low_tree, 16 + low)
  Coded { choices: walk_to(high_tree, 4, high) + walk_to(low_tree, 4, low), model: next }
}

spec fn guessed_literal(model: Model, before: u8, guess: u8, byte: u8) -> Coded {
  opaque

  claim result.choices.size == 8

  (context, high, low) = (before >> 5, byte >> 4, byte & 15)
  var next = model
  first = guessed_number(model.literal_high[context], model.guessed_high, high, guess >> 4)
  next.literal_high[context] = first.tree
  next.guessed_high = first.guessed

  low_tree = model.literal_low[context][high]
  if high != guess >> 4 {
    next.literal_low[context][high] = learned(low_tree, 16 + low)
    return Coded { choices: first.choices + walk_to(low_tree, 4, low), model: next }
  }

  second = guessed_number(low_tree, model.guessed_low[high], low, guess & 15)
  next.literal_low[context][high] = second.tree
  next.guessed_low[high] = second.guessed
  Coded { choices: first.choices + second.choices, model: next }
}

spec data Guess { choices: List<Choice>, tree: Tree, guessed: Guessed }

spec fn guessed_number(tree: Tree, guessed: Guessed, number: u8, guess: u8) -> Guess {
  opaque

  claim result.choices.size == 4

  (mixed, aside) = chances.swapped(tree, guessed, 16 + guess % 16)
  (new_tree, new_guessed) =
    chances.swapped(learned(mixed, 16 + number % 16), aside, 16 + guess % 16)
  Guess { choices: walk_to(mixed, 4, number), tree: new_tree, guessed: new_guessed }
}

spec fn match_step(model: Model, history: History, step: Step) -> Coded {
  opaque

  claim result.choices.size <= 32

  flag = is_match_flag(model, history, step.at, true)
  rest = match_fields(flag.model, history, step)
  Coded { choices: flag.choices + rest.choices, model: rest.model }
}

spec fn match_fields(model: Model, history: History, step: Step) -> Coded {
  opaque

  claim result.choices.size <= 31

  is_recent = step.rank != new_distance
  flag = [bit_choice(model.is_recent[history], is_recent)]
  var next = model
  next.is_recent[history] = chances.after(model.is_recent[history], is_recent)
  rest = if is_recent { recent_fields(next, history, step) } else { new_fields(next, step) }
  Coded { choices: flag + rest.choices, model: rest.model }
}

spec fn recent_fields(model: Model, history: History, step: Step) -> Coded {
  rank = min(step.rank, 3)
  var next = model
  next.rank[history] = learned(model.rank[history], 4 + rank)
  length = coded_length(next, :recent_match, step.length)
  Coded { choices: walk_to(model.rank[history], 2, rank) + length.choices, model: length.model }
}

spec fn new_fields(model: Model, step: Step) -> Coded {
  length = coded_length(model, :new_match, step.length)
  distance = coded_distance(length.model, step.distance)
  Coded { choices: length.choices + distance.choices, model: distance.model }
}

spec fn coded_length(model: Model, kind: Kind, length: Int) -> Coded {
  opaque

  claim result.choices.size <= 6

  (code, k) = (length.clamp(min_length, max_length) - min_length, Int(kind))
  flag = [bit_choice(model.is_long[k], code >= short_lengths)]
  var next = model
  next.is_long[k] = chances.after(model.is_long[k], code >= short_lengths)
  if code < short_lengths {
    next.short_length[k] = learned(model.short_length[k], 16 + code)
    return Coded { choices: flag + walk_to(model.short_length[k], 4, code), model: next }
  }

  width = u64(code).bit_width() - 1
  next.long_length[k] = learned(model.long_length[k], 16 + width - 4)
  Coded {
    choices: flag
      + walk_to(model.long_length[k], 4, width - 4)
      + [raw_choice(code - (1 << width), width)],
    model: next,
  }
}

// A distance less 1, in two parts. `slot` stands for its two highest bits and their place, and
// `rest` is the `width` bits below those.
spec data Split { width: Int, slot: Int, rest: Int }

spec fn split(distance: Int) -> Split {
  claim 0 <= result.width <= 28 and 0 <= result.slot < 60 and 0 <= result.rest < 1 << result.width
  claim if 1 <= distance <= matches.max_block_size {
    if result.slot < 4 {
      distance == 1 + result.slot
    } else {
      result.width == result.slot / 2 - 1
        and distance == 1 + ((2 + result.slot % 2) << result.width) + result.rest
    }
  }

  code = distance.clamp(1, matches.max_block_size) - 1
  width = max(u64(code).bit_width() - 2, 0)
  Split { width, slot: 2 * width + (code >> width), rest: code & ((1 << width) - 1) }
}

spec fn coded_distance(model: Model, distance: Int) -> Coded {
  opaque

  claim result.choices.size <= 10

  Split { width, slot, rest } = split(distance)
  (high_tree, low_tree) = (model.distance_slot_high, model.distance_slot_low[slot / 16])
  slot_choices = walk_to(high_tree, 2, slot / 16) + walk_to(low_tree, 4, slot % 16)
  var next = model
  next.distance_slot_high = learned(high_tree, 4 + slot / 16)
  next.distance_slot_low[slot / 16] = learned(low_tree, 16 + slot % 16)
  if slot < 4 { return Coded { choices: slot_choices, model: next } }
  if width < aligned_bits {
    return Coded { choices: slot_choices + [raw_choice(rest, width)], model: next }
  }

  next.distance_low = learned(model.distance_low, 8 + rest % 8)
  Coded {
    choices: slot_choices
      + [raw_choice(rest >> aligned_bits, width - aligned_bits)]
      + walk_to(model.distance_low, aligned_bits, rest % 8),
    model: next,
  }
}

spec fn Step.is_in_range(self) -> Bool {
  min_length <= @length <= max_length and 1 <= @distance <= matches.max_block_size
}
