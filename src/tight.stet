// The tight coder. It range-codes literals and matches, with chances that it learns as it goes.
//
// A block is a series of steps, which ends when the block is full. The block's size isn't stored.
//
//   0, byte                  a literal
//   1, 0, length, distance   a match at a new distance
//   1, 1, rank, length       a match at one of the four most recent distances
//
// A length or a distance is a slot, which gives its rough size, and then its remaining bits.
part tight_format
part tight_parser
part tight_encoder
part tight_decoder
part proofs/tight_parser
part proofs/tight_steps

import ./buckets { Buckets, Position }
import ./chances { Chance, Guessed, Tree, even, even_tree, learned }
import ./matches { Finder, Limits, Malformed, Match, is_match }
import ./range { Choice, Decoder, Encoder, bit_choice, raw_choice, walk_to }
import ./search { Search }

const min_length = 2
const short_lengths = 16  // This many lengths have a slot each. After them, each slot doubles.
const max_length = min_length + (1 << 20) - 1  // The most that 32 slots can stand for.
const aligned_bits = 3  // The low bits of a distance are learned, since tables are often aligned.

type Kind = literal | new_match | recent_match
type Distance = Size where it >= 1
type Rank = Int where 0 <= it < 4

// The kinds of the last two steps, with the latest in the low two bits.
type History = Int where 0 <= it < 16

inline fn followed_by(history: History, kind: Kind) -> History { history % 4 * 4 + Int(kind) }

inline fn ends_in_match(history: History) -> Bool { history % 4 != Int(Kind.literal) }

// Distances, from the most recently used. They're fields, since an array wouldn't stay in
// registers.
type Recent { first: Distance = 1, second: Distance = 2, third: Distance = 4, fourth: Distance = 8 }

inline fn Recent.at(self, rank: Rank) -> Distance {
  match rank {
    0 => @first
    1 => @second
    2 => @third
    else => @fourth
  }
}

inline fn Recent.add(edit self, distance: Distance) {
  (@first, @second, @third, @fourth) = (distance, @first, @second, @third)
}

inline fn Recent.move_to_front(edit self, rank: Rank) {
  match rank {
    0 => {}
    1 => (@first, @second) = (@second, @first)
    2 => (@first, @second, @third) = (@third, @first, @second)
    else => @add(@fourth)
  }
}

// The chances for each choice, by the context that it's made in. A number of more than four bits
// has a tree for its high bits, which chooses the tree for its low four.
type Model {
  // These are by the top bits of the byte before.
  literal_high: [Tree; 8] = [even_tree; 8],
  literal_low: [[Tree; 16]; 8] = [[even_tree; 16]; 8],

  // A literal after a match is often close to the byte that the match would have gone on with.
  // These chances are used for as long as the two agree.
  guessed_high: Guessed = Guessed {},
  guessed_low: [Guessed; 16] = [Guessed {}; 16],

  rank: [Tree; 16] = [even_tree; 16],        // By the history.
  short_length: [Tree; 3] = [even_tree; 3],  // By the kind of match.
  long_length: [Tree; 3] = [even_tree; 3],
  distance_slot_high: Tree = even_tree,
  distance_slot_low: [Tree; 4] = [even_tree; 4],
  distance_low: Tree = even_tree,
  is_match: [[Chance; 4]; 16] = [[even; 4]; 16],  // By the history, and the position's alignment.
  is_recent: [Chance; 16] = [even; 16],
  is_long: [Chance; 16] = [even; 16],  // By the kind of match. The spare ones keep trees aligned.
}
