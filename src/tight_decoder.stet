part of tight

// Fills the block, and fails unless `packed` holds exactly that many bytes. The helpers are inline
// so that the range decoder stays in registers.
pub fn decode(packed: [u8], edit block: [u8]) fails Malformed {
  require block.size <= matches.max_block_size
  claim never panics

  var decoder = Decoder.new(packed), model = Model {}, context = Context {}, at = 0
  while at < block.size {
    invariant context.last is :literal or context.recent[0] <= at

    kinds = context.kinds()
    if not decoder.bit(edit model.is_match[kinds][at % 4]) {
      guess: u8? = if context.last is :literal { none } else { block[at - context.recent[0]] }
      block[at] = read_literal(edit decoder, edit model, literal_context(block, at), guess)
      context.add(:literal)
      at += 1
      continue
    }

    var length = 0
    if decoder.bit(edit model.is_recent[kinds]) {
      rank = decoder.number(edit model.rank[kinds])
      length = read_length(edit decoder, edit model.recent_length)
      context.use_distance(context.recent[rank], rank)
      context.add(:recent_match)
    } else {
      length = read_length(edit decoder, edit model.new_length)
      context.use_distance(read_distance(edit decoder, edit model), 3)
      context.add(:new_match)
    }

    if context.recent[0] > at or length > block.size - at { fail Malformed {} }
    matches.copy_match(edit block, at, context.recent[0], length)
    at += length
  }

  if not decoder.is_finished() { fail Malformed {} }
}

inline fn read_literal(edit decoder: Decoder, edit model: Model, context: Size, guess: u8?) -> u8 {
  edit tree = model.literal[context]
  byte = guess else return u8(decoder.number(edit tree))

  var path = 1
  var rest = byte
  while path < 256 {
    guessed = rest >> 7
    rest = rest <<% 1
    bit = Int(decoder.bit(edit model.guessed_literal[guessed][path]))
    path = 2 * path + bit
    if bit != guessed { break }
  }

  while path < 256 { path = 2 * path + Int(decoder.bit(edit tree[path])) }
  u8(path - 256)
}

inline fn read_length(edit decoder: Decoder, edit slots: [Chance; 32]) -> Size {
  slot = decoder.number(edit slots)
  if slot < short_lengths { return min_length + slot }
  width = slot - short_lengths + 4
  min_length + (1 << width) + decoder.raw(width)
}

inline fn read_distance(edit decoder: Decoder, edit model: Model) -> Size {
  slot = decoder.number(edit model.distance_slot)
  if slot < 4 { return 1 + slot }
  width = slot / 2 - 1
  first = 1 + ((2 + slot % 2) << width)
  if width < aligned_bits { return first + decoder.raw(width) }
  high = decoder.raw(width - aligned_bits)
  first + (high << aligned_bits) + decoder.number(edit model.distance_low)
}
