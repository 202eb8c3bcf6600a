part of tight

const max_tries = 48
const max_huge_tries = 8  // In a huge block, each may be a wait for memory.

// Rough prices in bits, by which the encoder chooses among matches.
const literal_price = 6
const match_price = 8

// A match, and the position that it starts at. The bytes between two steps are literals.
pub type Step { at: u32, length: u32, distance: u32, rank: RankOrNew }

// The rank of a recent distance, or `new_distance`.
type RankOrNew = u8 where it <= new_distance
const new_distance = 4

// Whether the steps are in order, and each is a true match at the distance that its rank names.
pub spec fn are_steps_of(steps: [Step], block: [u8]) -> Bool {
  every i, step in steps {
    end_of(steps[..i]) <= step.at
      and is_codable(block, step.at, step.distance, step.length)
      and recent_after(steps[..i]).after(step).first == step.distance
  }
}

spec fn is_codable(block: [u8], at: Int, distance: Int, length: Int) -> Bool {
  min_length <= length <= max_length and is_match(block, at, distance, length)
}

spec fn end_of(steps: [Step]) -> Int {
  last = steps.last() else return 0
  last.at + last.length
}

spec fn recent_after(steps: [Step]) -> Recent {
  last = steps.last() else return Recent {}
  recent_after(steps[..steps.size - 1]).after(last)
}

spec fn Recent.after(self, step: Step) -> Recent {
  var changed = self
  if step.rank == new_distance {
    changed.add(max(step.distance, 1))
  } else {
    changed.move_to_front(step.rank)
  }

  changed
}

// A match, and about how many bits it would save. It isn't worth having unless that's above 0.
type PricedMatch { length: Size = 0, distance: Size = 0, rank: Int = 0, saving: Int = 0 }

spec fn PricedMatch.is_true_at(self, block: [u8], at: Int, recent: Recent) -> Bool {
  @saving <= 0
    or (0 <= @rank <= new_distance
      and is_codable(
        block,
        at,
        if @rank == new_distance { @distance } else { recent.at(@rank) },
        @length,
      ))
}

// `held` is the best match at the position before `at`, which is taken unless a better one starts
// there.
type Parser {
  steps: List<Step> = [],
  at: Size = 0,
  held: PricedMatch = PricedMatch {},
  recent: Recent = Recent {},
}

spec fn Parser.is_true_to(self, block: [u8]) -> Bool {
  are_steps_of(@steps, block)
    and @recent == recent_after(@steps)
    and @held.saving >= 0
    and @held.is_true_at(block, @at - 1, @recent)
    and end_of(@steps) <= @at - Int(@held.saving > 0)
}

// Chooses a block's matches.
pub fn parse(prepared: Search) -> List<Step> {
  claim are_steps_of(result, prepared.block())

  match prepared {
    :small(table) => parse_small(table)
    :large(finder) => parse_large(finder, max_tries)
    :huge(finder) => parse_large(finder, max_huge_tries)
  }
}

fn parse_large(finder: Finder, tries: Size) -> List<Step> {
  claim are_steps_of(result, finder.block)

  var parser = Parser {}
  while parser.at < finder.block.size {
    invariant parser.is_true_to(finder.block)

    at = parser.at
    limit = min(max_length, finder.block.size - at)
    merit = best_recent(
      parser.recent,
      at,
      distance => matches.length_at(finder.block, at, distance, limit),
    )
    prove is_true_merit(merit, finder.block, at, parser.recent)
    found = finder.longest(at, Limits { tries, length: limit })
    _ = parser.consider(better_of(priced_recent(merit), found))
  }

  take parser.steps
}

// The recent distances only change after a match, so they're compared for a window of positions at
// once. That also shows which positions can only be literals.
simd fn parse_small(table: Buckets) -> List<Step> {
  claim are_steps_of(result, table.block())

  var parser = Parser {}
  while parser.at < table.size {
    invariant parser.is_true_to(table.block())

    window = Window.new(table, parser.at, parser.recent)
    while parser.at < window.end {
      if parser.held.saving == 0 {
        parser.at += (window.hopes >> (parser.at - window.start)).trailing_zeros()
        if parser.at >= window.end { break }
      }

      at = parser.at
      recent = priced_recent(window.best_recent(table, at, parser.recent))

      // A new distance costs at least one bit, so a match this short couldn't be chosen.
      too_short = u32(max(recent.saving, parser.held.saving) + match_price + 1) / literal_price
      found = table.longest(at, max_tries, max(too_short, matches.min_length - 1))
      if parser.consider(better_of(recent, found)) { break }
    }
  }

  take parser.steps
}

// Moves on from `at`, where `priced` is the best, and returns whether that added a step.
inline fn Parser.consider(edit self, priced: PricedMatch) -> Bool {
  claim result or (@recent == old @recent and @at == old @at + 1)
  claim every block: List<u8> {
    if (old self).is_true_to(block) and priced.is_true_at(block, old @at, old @recent) {
      @is_true_to(block)
    }
  }

  if priced.saving > @held.saving {
    @held = priced
  } else if @held.saving > 0 {
    if @held.rank == new_distance {
      @recent.add(@held.distance)
    } else {
      @recent.move_to_front(@held.rank)
    }

    @steps.push(Step {
      at: u32(@at - 1),
      length: u32(@held.length),
      distance: u32(@recent.first),
      rank: u8(@held.rank),
    })

    @at += @held.length - 1
    @held.saving = 0
    return true
  }

  @at += 1
  false
}

// A match at a recent distance is passed around as its merit, which orders such matches by length
// and then by rank.
inline fn merit_of(length: Size, rank: Rank) -> Size { 4 * length + 3 - rank }

spec fn is_true_merit(merit: Int, block: [u8], at: Int, recent: Recent) -> Bool {
  0 <= merit
    and (merit / 4 < min_length or is_codable(block, at, recent.at(3 - merit % 4), merit / 4))
}

inline fn best_recent(recent: Recent, at: Size, length_at: fn(Distance) -> Size) -> Size {
  var merit = 0
  for rank in 0..4 {
    if recent.at(rank) <= at {
      merit = max(merit, merit_of(length_at(recent.at(rank)), rank))
    }
  }

  merit
}

inline fn priced_recent(merit: Size) -> PricedMatch {
  (length, rank) = (merit / 4, 3 - merit % 4)
  PricedMatch { length, rank, saving: length * literal_price - match_price - rank }
}

inline fn better_of(recent: PricedMatch, found: Match) -> PricedMatch {
  saving = found.length * literal_price - match_price - u64(found.distance).bit_width()
  is_new = saving > recent.saving
  PricedMatch {
    length: if is_new { found.length } else { recent.length },
    distance: found.distance,
    rank: if is_new { new_distance } else { recent.rank },
    saving: max(saving, recent.saving),
  }
}

// Up to 32 positions. Each mask has a bit for each byte from `start` on. `hopes` has the positions
// that may have a match, and the others have the bytes that differ at each recent distance.
type Window { start: Size, end: Size, hopes: u64, first: u64, second: u64, third: u64, fourth: u64 }

spec fn Window.is_true_to(self, table: Buckets, recent: Recent) -> Bool {
  @end <= min(@start + 32, table.size)
    and is_true_mask(@first, table.block(), @start, recent.first)
    and is_true_mask(@second, table.block(), @start, recent.second)
    and is_true_mask(@third, table.block(), @start, recent.third)
    and is_true_mask(@fourth, table.block(), @start, recent.fourth)
}

// A mask with no bits says nothing.
spec fn is_true_mask(mask: u64, block: [u8], start: Int, distance: Int) -> Bool {
  mask == 0
    or (1 <= distance <= start <= block.size - 64 and every k in 0..64 {
      has_bit(mask, k) or block[start + k] == block[start + k - distance]
    })
}

inline fn Window.new(table: Buckets, start: Position, recent: Recent) -> Window {
  claim result.start == start and result.is_true_to(table, recent)

  // Near the block's ends no bytes are known to differ, so every length is measured in full.
  var first: u64 = 0, second: u64 = 0, third: u64 = 0, fourth: u64 = 0
  if 8 <= start <= table.size - 64 {
    first = table.differences(start, start - recent.first)
    second = table.differences(start, start - recent.second)
    third = table.differences(start, start - recent.third)
    fourth = table.differences(start, start - recent.fourth)
  }

  no_pairs = (first | (first >> 1))
    & (second | (second >> 1))
    & (third | (third >> 1))
    & (fourth | (fourth >> 1))
  hopes = ~no_pairs | u64(table.have_candidates(start)) | (1 << 32)
  Window { start, end: min(start + 32, table.size), hopes, first, second, third, fourth }
}

inline fn Window.best_recent(self, table: Buckets, at: Position, recent: Recent) -> Size {
  proved require @is_true_to(table, recent) and @start <= at < @end
  claim is_true_merit(result, table.block(), at, recent)

  offset = at - @start

  // Whichever mask has the longest run of clear bits, that run is a true match.
  proof {
    mask_gives_a_match(@first, table.block(), @start, recent.first, offset)
    mask_gives_a_match(@second, table.block(), @start, recent.second, offset)
    mask_gives_a_match(@third, table.block(), @start, recent.third, offset)
    mask_gives_a_match(@fourth, table.block(), @start, recent.fourth, offset)
  }

  merit = max(
    max(
      merit_of((@first >> offset).trailing_zeros(), 0),
      merit_of((@second >> offset).trailing_zeros(), 1),
    ),
    max(
      merit_of((@third >> offset).trailing_zeros(), 2),
      merit_of((@fourth >> offset).trailing_zeros(), 3),
    ),
  )

  // A length of 64 means that the match goes on past the masks.
  if merit < 4 * 64 {
    merit
  } else {
    best_recent(recent, at, distance => table.length(at, at - distance))
  }
}
