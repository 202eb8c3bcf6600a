part of tight

// Fills the block, and fails unless `packed` holds exactly that many bytes. The helpers are inline
// so that the range decoder stays in registers.
pub simd fn decode(packed: [u8], edit block: [u8]) fails Malformed {
  require block.size <= matches.max_block_size
  claim never panics

  var decoder = Decoder.new(packed), model = Model {}, recent = Recent {}
  var history: History = 0, before: u8 = 0, at: Size = 0
  while at < block.size {
    invariant not ends_in_match(history) or recent.first <= at

    if not decoder.bit(edit model.is_match[history][at % 4]) {
      before = if ends_in_match(history) {
        read_guessed_literal(edit decoder, edit model, before, block[at - recent.first])
      } else {
        high = decoder.number(edit model.literal_high[before >> 5], 4)
        u8(16 * high + decoder.number(edit model.literal_low[before >> 5][high], 4))
      }

      block[at] = before
      history = followed_by(history, :literal)
      at += 1
      continue
    }

    var length = 0
    if decoder.bit(edit model.is_recent[history]) {
      recent.move_to_front(decoder.number(edit model.rank[history], 2))
      length = read_length(edit decoder, edit model, :recent_match)
      history = followed_by(history, :recent_match)
    } else {
      length = read_length(edit decoder, edit model, :new_match)
      recent.add(read_distance(edit decoder, edit model))
      history = followed_by(history, :new_match)
    }

    if recent.first > at or length > block.size - at { fail Malformed {} }
    matches.copy_match(edit block, at, recent.first, length)
    at += length
    before = block[at - 1]
  }

  if not decoder.is_finished() { fail Malformed {} }
}

inline fn read_guessed_literal(
  edit decoder: Decoder,
  edit model: Model,
  before: u8,
  guess: u8,
) -> u8 {
  high = read_guessed(
    edit decoder,
    edit model.literal_high[before >> 5],
    edit model.guessed_high,
    guess >> 4,
  )
  edit tree = model.literal_low[before >> 5][high]
  low = if high == guess >> 4 {
    read_guessed(edit decoder, edit tree, edit model.guessed_low[high], guess & 15)
  } else {
    decoder.number(edit tree, 4)
  }

  u8(16 * high + low)
}

inline fn read_guessed(
  edit decoder: Decoder,
  edit tree: Tree,
  edit guessed: Guessed,
  guess: u8,
) -> Size {
  chances.swap_guessed(edit tree, edit guessed, 16 + Int(guess))
  number = decoder.number(edit tree, 4)
  chances.swap_guessed(edit tree, edit guessed, 16 + Int(guess))
  number
}

inline fn read_length(edit decoder: Decoder, edit model: Model, kind: Kind) -> Size {
  if not decoder.bit(edit model.is_long[Int(kind)]) {
    return min_length + decoder.number(edit model.short_length[Int(kind)], 4)
  }

  width = decoder.number(edit model.long_length[Int(kind)], 4) + 4
  min_length + (1 << width) + decoder.raw(width)
}

inline fn read_distance(edit decoder: Decoder, edit model: Model) -> Size {
  slot_high = decoder.number(edit model.distance_slot_high, 2)
  slot = 16 * slot_high + decoder.number(edit model.distance_slot_low[slot_high], 4)
  prove slot < 64
  if slot < 4 { return 1 + slot }
  width = slot / 2 - 1
  first = 1 + ((2 + slot % 2) << width)
  if width < aligned_bits { return first + decoder.raw(width) }
  high = decoder.raw(width - aligned_bits)
  first + (high << aligned_bits) + decoder.number(edit model.distance_low, aligned_bits)
}
