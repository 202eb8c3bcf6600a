part of tight

const max_tries = 48

// Rough prices in bits, by which the encoder chooses among matches.
const literal_price = 6
const new_match_price = 8
const recent_match_price = 8

// A match, with its rank if its distance is a recent one, and about how many bits it would save.
type Choice { found: Match = Match {}, rank: Rank? = none, saving: Int = 0 }

type Writer { encoder: Encoder, model: Model = Model {}, context: Context = Context {} }

pub fn encode(block: [u8]) -> List<u8> {
  require block.size <= matches.max_block_size

  finder = Finder.new(block, block.size, max_tries)
  var writer = Writer { encoder: Encoder.new() }, at = 0
  while at < block.size {
    var choice = best_choice(block, at, finder, writer.context)
    if choice.found.length == 0 {
      writer.put_literal(block, at)
      at += 1
      continue
    }

    // One more literal is worth it if a better match starts after it.
    loop {
      next = best_choice(block, at + 1, finder, writer.context)
      if next.saving <= choice.saving { break }
      writer.put_literal(block, at)
      choice = next
      at += 1
    }

    writer.put_match(choice, at)
    at += choice.found.length
  }

  (take writer.encoder).finish()
}

fn best_choice(block: [u8], at: Size, finder: Finder, context: Context) -> Choice {
  var best = Choice {}
  limit = min(max_length, block.size - at)
  for rank, distance in context.recent {
    if distance > at { continue }
    length = matches.length_at(block, at, distance, limit)
    saving = length * literal_price - recent_match_price - rank
    if length >= min_length and saving > best.saving {
      best = Choice { found: Match { distance, length }, rank, saving }
    }
  }

  found = finder.longest(at, limit)
  saving = found.length * literal_price - new_match_price - u64(found.distance).bit_width()
  if saving > best.saving { Choice { found, saving } } else { best }
}

fn Writer.put_literal(edit self, block: [u8], at: Size) {
  @encoder.put_bit(edit @model.is_match[@context.kinds()][at % 4], false)
  edit tree = @model.literal[literal_context(block, at)]
  var is_guessing = @context.last is not :literal, path = 1
  guess = if is_guessing { block[at - @context.recent[0]] } else { 0 }
  for shift in reverse 0..8 {
    bit = (block[at] >> shift) & 1
    guessed = (guess >> shift) & 1
    if is_guessing {
      @encoder.put_bit(edit @model.guessed_literal[guessed][path], bit == 1)
      is_guessing = bit == guessed
    } else {
      @encoder.put_bit(edit tree[path], bit == 1)
    }

    path = 2 * path + bit
  }

  @context.add(:literal)
}

fn Writer.put_match(edit self, choice: Choice, at: Size) {
  kinds = @context.kinds()
  @encoder.put_bit(edit @model.is_match[kinds][at % 4], true)
  @encoder.put_bit(edit @model.is_recent[kinds], choice.rank is not none)
  if choice.rank is some(rank) {
    @encoder.put_number(edit @model.rank[kinds], rank)
    put_length(edit @encoder, edit @model.recent_length, choice.found.length)
    @context.add(:recent_match)
  } else {
    put_length(edit @encoder, edit @model.new_length, choice.found.length)
    put_distance(edit @encoder, edit @model, choice.found.distance)
    @context.add(:new_match)
  }

  @context.use_distance(choice.found.distance, choice.rank else 3)
}

fn put_length(edit encoder: Encoder, edit slots: [Chance; 32], length: Size) {
  code = length - min_length
  if code < short_lengths { return encoder.put_number(edit slots, code) }
  width = u64(code).bit_width() - 1
  encoder.put_number(edit slots, short_lengths + width - 4)
  encoder.put_raw(code - (1 << width), width)
}

// The slot gives the place of the code's highest bit, and the bit after it.
fn put_distance(edit encoder: Encoder, edit model: Model, distance: Size) {
  code = distance - 1
  width = max(u64(code).bit_width() - 2, 0)
  encoder.put_number(edit model.distance_slot, 2 * width + (code >> width))

  rest = code % (1 << width)
  if width < aligned_bits { return encoder.put_raw(rest, width) }
  encoder.put_raw(rest >> aligned_bits, width - aligned_bits)
  encoder.put_number(edit model.distance_low, rest % (1 << aligned_bits))
}
