part of tight

const max_tries = 48

// Rough prices in bits, by which the encoder chooses among matches.
const literal_price = 6
const new_match_price = 8
const recent_match_price = 8

// A match, with its rank if its distance is a recent one, and about how many bits it would save.
type Choice { found: Match = Match {}, rank: Rank? = none, saving: Int = 0 }

type Writer {
  encoder: Encoder,
  model: Model = Model {},
  recent: Recent = Recent {},
  history: History = 0,
}

pub simd fn encode(block: [u8]) -> List<u8> {
  require block.size <= matches.max_block_size

  finder = Finder.new(block)
  var writer = Writer { encoder: Encoder.new() }, at = 0
  while at < block.size {
    var choice = best_choice(block, at, finder, writer.recent)
    if choice.found.length == 0 {
      writer.put_literal(block, at)
      at += 1
      continue
    }

    // One more literal is worth it if a better match starts after it.
    loop {
      next = best_choice(block, at + 1, finder, writer.recent)
      if next.saving <= choice.saving { break }
      writer.put_literal(block, at)
      choice = next
      at += 1
    }

    writer.put_match(choice, at)
    at += choice.found.length
  }

  (take writer.encoder).finish()
}

fn best_choice(block: [u8], at: Size, finder: Finder, recent: Recent) -> Choice {
  var best = Choice {}
  limit = min(max_length, block.size - at)
  for rank in 0..4 {
    distance = recent.at(rank)
    if distance > at { continue }
    length = matches.length_at(block, at, distance, limit)
    saving = length * literal_price - recent_match_price - rank
    if length >= min_length and saving > best.saving {
      best = Choice { found: Match { distance, length }, rank, saving }
    }
  }

  found = finder.longest(at, matches.Limits { tries: max_tries, length: max_length })
  saving = found.length * literal_price - new_match_price - u64(found.distance).bit_width()
  if saving > best.saving { Choice { found, saving } } else { best }
}

inline fn Writer.put_literal(edit self, block: [u8], at: Size) {
  @encoder.put_bit(edit @model.is_match[@history][at % 4], false)
  context = if at == 0 { 0 } else { block[at - 1] >> 5 }
  (high, low) = (block[at] >> 4, block[at] & 15)
  edit high_tree = @model.literal_high[context]
  edit low_tree = @model.literal_low[context][high]
  if ends_in_match(@history) {
    guess = block[at - @recent.first]
    put_guessed(edit @encoder, edit high_tree, edit @model.guessed_high, high, guess >> 4)
    if high == guess >> 4 {
      put_guessed(edit @encoder, edit low_tree, edit @model.guessed_low[high], low, guess & 15)
    } else {
      @encoder.put_number(edit low_tree, 4, low)
    }
  } else {
    @encoder.put_number(edit high_tree, 4, high)
    @encoder.put_number(edit low_tree, 4, low)
  }

  @history = followed_by(@history, :literal)
}

inline fn put_guessed(
  edit encoder: Encoder,
  edit tree: Tree,
  edit guessed: Guessed,
  number: u8,
  guess: u8,
) {
  chances.swap_guessed(edit tree, edit guessed, 16 + Int(guess))
  encoder.put_number(edit tree, 4, number)
  chances.swap_guessed(edit tree, edit guessed, 16 + Int(guess))
}

inline fn Writer.put_match(edit self, choice: Choice, at: Size) {
  @encoder.put_bit(edit @model.is_match[@history][at % 4], true)
  @encoder.put_bit(edit @model.is_recent[@history], choice.rank is not none)
  if choice.rank is some(rank) {
    @encoder.put_number(edit @model.rank[@history], 2, rank)
    put_length(edit @encoder, edit @model, :recent_match, choice.found.length)
    @recent.move_to_front(rank)
    @history = followed_by(@history, :recent_match)
  } else {
    put_length(edit @encoder, edit @model, :new_match, choice.found.length)
    put_distance(edit @encoder, edit @model, choice.found.distance)
    @recent.add(choice.found.distance)
    @history = followed_by(@history, :new_match)
  }
}

inline fn put_length(edit encoder: Encoder, edit model: Model, kind: Kind, length: Size) {
  code = length - min_length
  encoder.put_bit(edit model.is_long[Int(kind)], code >= short_lengths)
  if code < short_lengths {
    return encoder.put_number(edit model.short_length[Int(kind)], 4, code)
  }

  width = u64(code).bit_width() - 1
  encoder.put_number(edit model.long_length[Int(kind)], 4, width - 4)
  encoder.put_raw(code - (1 << width), width)
}

// The slot gives the place of the code's highest bit, and the bit after it.
inline fn put_distance(edit encoder: Encoder, edit model: Model, distance: Size) {
  code = distance - 1
  width = max(u64(code).bit_width() - 2, 0)
  slot = 2 * width + (code >> width)
  encoder.put_number(edit model.distance_slot_high, 2, slot / 16)
  encoder.put_number(edit model.distance_slot_low[slot / 16], 4, slot % 16)

  rest = code & ((1 << width) - 1)
  if width < aligned_bits { return encoder.put_raw(rest, width) }
  encoder.put_raw(rest >> aligned_bits, width - aligned_bits)
  encoder.put_number(edit model.distance_low, aligned_bits, rest % (1 << aligned_bits))
}
