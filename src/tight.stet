// The tight coder. It range-codes literals and matches, with chances that it learns as it goes.
//
// A block is a series of steps, which ends when the block is full. The block's size isn't stored.
//
//   0, byte                  a literal
//   1, 0, length, distance   a match at a new distance
//   1, 1, rank, length       a match at one of the four most recent distances
//
// A length or a distance is a slot, which gives its rough size, and then its remaining bits.
part tight_encoder, tight_decoder

import ./matches { Finder, Malformed, Match }
import ./range { Chance, Decoder, Encoder, even }

const min_length = 2
const short_lengths = 16  // This many lengths have a slot each. After them, each slot doubles.
const max_length = min_length + (1 << 20) - 1  // The most that 32 slots can stand for.
const aligned_bits = 3  // The low bits of a distance are learned, since tables are often aligned.

type Kind = literal | new_match | recent_match
type Distance = Size where it >= 1
type Rank = Int where 0 <= it < 4

// What the encoder and the decoder both know about the steps so far.
type Context {
  last: Kind = :literal,
  before_last: Kind = :literal,
  recent: [Distance; 4] = [1, 2, 4, 8],  // Distances, from the most recently used.
}

inline fn Context.kinds(self) -> Size { 3 * Int(@before_last) + Int(@last) }

inline fn Context.add(edit self, kind: Kind) { (@before_last, @last) = (@last, kind) }

// Makes a distance the most recent one, and forgets the one at `rank`.
inline fn Context.use_distance(edit self, distance: Distance, rank: Rank) {
  if rank >= 3 { @recent[3] = @recent[2] }
  if rank >= 2 { @recent[2] = @recent[1] }
  if rank >= 1 { @recent[1] = @recent[0] }
  @recent[0] = distance
}

// The chances for each choice, by the context that it's made in.
type Model {
  is_match: [[Chance; 4]; 9] = [[even; 4]; 9],  // By the last kinds, and the position's alignment.
  is_recent: [Chance; 9] = [even; 9],
  rank: [[Chance; 4]; 9] = [[even; 4]; 9],
  new_length: [Chance; 32] = [even; 32],
  recent_length: [Chance; 32] = [even; 32],
  distance_slot: [Chance; 64] = [even; 64],
  distance_low: [Chance; 8] = [even; 8],
  literal: [[Chance; 256]; 8] = [[even; 256]; 8],  // By the top bits of the byte before.

  // A literal after a match is often close to the byte that the match would have gone on with.
  // These chances are by that byte's bit, and are used for as long as the two agree.
  guessed_literal: [[Chance; 256]; 2] = [[even; 256]; 2],
}

inline fn literal_context(block: [u8], at: Size) -> Size {
  if at == 0 { 0 } else { Int(block[at - 1] >> 5) }
}
