// Finds the same matches as hash chains do, but faster, in a block of up to 64 KiB.
//
// The block's positions are sorted by their hashes. So the candidates for a match are side by side,
// just before the position's own slot, and they can be tried without waiting for one another.
import masks
import ./matches { Match, agree, min_length }

pub const max_size = 1 << 16
pub type Position = Int where 0 <= it < max_size
type BlockSize = Int where 0 <= it <= max_size

const stride = 32  // How many bytes are compared at once.
const margin = 64

// Candidates are tried four at a time, so a limit on the tries has to be a multiple of four.
pub type Tries = Int where 0 < it <= max_size and it % 4 == 0

// The arrays have room for any position plus any length, so they need no tests of bounds. Whatever
// is past the block's end is left from an earlier block.
pub type Buckets {
  bytes: [u8; 2 * (max_size + margin)] = [0; 2 * (max_size + margin)],

  // For each position, how many earlier ones have the same hash, and its place in `sorted`.
  earlier: [u16; max_size + margin] = [0; max_size + margin],
  slots: [u16; max_size + margin] = [0; max_size + margin],

  // The first slot is at `margin`, so that every slot has four before it.
  sorted: [u16; margin + max_size] = [0; margin + max_size],

  // For each hash, its count of positions, and later its first slot.
  starts: [u16; 2 * max_size] = [0; 2 * max_size],
  pub readonly size: BlockSize = 0,
}

// The block that was last loaded.
pub spec fn Buckets.block(self) -> [u8] { @bytes[..@size] }

// It's costly to make, so one is used for many blocks.
pub fn new() -> Box<Buckets> { Box.of(Buckets {}) }

pub simd fn Buckets.load(edit self, block: [u8]) {
  require block.size <= max_size
  claim @block() == block

  @size = block.size
  @bytes[..block.size].copy_from(block)
  hash_bits = max(block.size.bit_width(), 1)
  hashed = max(block.size - min_length + 1, 0)
  rows = max((1 << hash_bits) / stride, 1)
  @starts[..rows * stride].fill(0)
  @earlier[hashed..block.size].fill(0)
  whole = hashed / stride
  for chunk in 0..whole {
    start = chunk * stride
    if @is_run(start) {
      @count(start, stride, hash_bits)
    } else {
      for k in 0..stride { @count(start + k, 1, hash_bits) }
    }
  }

  for at in whole * stride..hashed { @count(at, 1, hash_bits) }
  counts_to_starts(edit @starts[..rows * stride])
  for chunk in 0..whole {
    start = chunk * stride
    if @is_run(start) {
      @place(start, stride, hash_bits)
    } else {
      for k in 0..stride { @place(start + k, 1, hash_bits) }
    }
  }

  for at in whole * stride..hashed { @place(at, 1, hash_bits) }
}

// Whether the `stride` positions from `at` on hash just one repeated byte. One at a time, each
// would have to wait for the count of the one before.
inline fn Buckets.is_run(self, at: Position) -> Bool {
  @differences(at + 1, at).trailing_zeros() >= stride + min_length - 2
}

// Counts `many` positions from `at` on, which have the same hash.
inline fn Buckets.count(edit self, at: Position, many: Size, hash_bits: Size) {
  hash = matches.hash(@bytes, at, hash_bits)
  count = @starts[hash]
  @starts[hash] = count + u16(many)
  for k in 0..many { @earlier[at + k] = count + u16(k) }
}

// Gives them their slots.
inline fn Buckets.place(edit self, at: Position, many: Size, hash_bits: Size) {
  slot = @starts[matches.hash(@bytes, at, hash_bits)] + @earlier[at]
  for k in 0..many { @slots[at + k] = slot + u16(k) }
  for k in 0..many { @sorted[margin + Int(slot) + k] = u16(at + k) }
}

// The buckets may be in any order. So this takes the table as rows and goes down its columns, which
// vectors can do side by side.
inline fn counts_to_starts(edit table: [u16]) {
  var totals = [u16(0); stride], next = [u16(0); stride]
  for row in 0..table.size / stride {
    for column in 0..stride { totals[column] += table[row * stride + column] }
  }

  for column in 1..stride { next[column] = next[column - 1] + totals[column - 1] }
  for row in 0..table.size / stride {
    var counts = [u16(0); stride]
    for column in 0..stride { counts[column] = table[row * stride + column] }
    for column in 0..stride { table[row * stride + column] = next[column] }
    for column in 0..stride { next[column] += counts[column] }
  }
}

pub simd fn Buckets.count_novel(self, start: Size, end: Size) -> Size {
  @earlier[start..end].count(count => count == 0)
}

// Returns a bit for each of the 32 positions from `at` on, which is 0 if it can't have a match.
pub inline fn Buckets.have_candidates(self, at: Position) -> u32 {
  masks.bitmask_x32(k => @earlier[at + k] != 0)
}

// Returns a bit for each of the 64 bytes from `at` on, which is 1 if it differs from `from`'s.
pub inline fn Buckets.differences(self, at: Position, from: Position) -> u64 {
  claim every k in 0..min(64, @size - max(at, from)) {
    has_bit(result, k) == (@block()[at + k] != @block()[from + k])
  }

  ~masks.bitmask_x64(k => @bytes[from + k] == @bytes[at + k])
}

// Returns how many of the bytes from `at` on repeat those from `from` on.
pub inline fn Buckets.length(self, at: Position, from: Position) -> Position {
  claim result <= @size - at and agree(@bytes, at, from, result)
  claim from > at or agree(@block(), at, from, result)

  var length = 0
  loop {
    more = @short_length(at + length, from + length)
    length += more
    if more < stride or length >= @size - at { return min(length, @size - at) }
  }
}

// This stops at `stride` bytes, and not at the block's end.
inline fn Buckets.short_length(self, at: Size, from: Size) -> Size {
  proved require max(at, from) <= 2 * max_size
  claim result <= stride and agree(@bytes, at, from, result)

  (~masks.bitmask_x32(k => @bytes[from + k] == @bytes[at + k])).trailing_zeros()
}

// Returns the longest match at `at` among the nearest few with the same hash, and the nearest among
// equals. It finds none unless that's longer than `to_beat`.
pub inline fn Buckets.longest(self, at: Position, max_tries: Tries, to_beat: Position) -> Match {
  require to_beat >= min_length - 1
  claim result.is_true_at(@block(), at)

  if @earlier[at] == 0 { return Match {} }

  // The last four may reach into the bucket before. Their first bytes differ, so they can't win.
  var end = margin + Int(@slots[at])
  start = end - min(Int(@earlier[at]), max_tries)
  @sorted.prefetch(margin + Int(@slots[at + 1]) - 4)

  var best = Candidate { from: at, length: to_beat }
  @try_four(at, end, edit best)
  end -= 4
  while end > start and best.length < @size - at {
    invariant @is_candidate(best, at)

    end = @skip_losers(at, start, end, best.length)
    if end <= start { break }
    @try_four(at, end, edit best)
    end -= 4
  }

  Match { distance: at - best.from, length: if best.from == at { 0 } else { best.length } }
}

type Candidate { from: Position, length: Position }

// Whether it stands for no match, or its bytes are the same as those at `at`.
spec fn Buckets.is_candidate(self, best: Candidate, at: Int) -> Bool {
  best.length >= min_length - 1
    and (best.from == at
      or (min_length <= best.length <= @size - at and agree(@bytes, at, best.from, best.length)))
}

// Tries the four slots before `end`. Unless one is long, that takes no branch.
inline fn Buckets.try_four(self, at: Position, end: Size, edit best: Candidate) {
  claim if @is_candidate(old best, at) { @is_candidate(best, at) }

  merit = max(
    max(@merit(at, end - 1), @merit(at, end - 2)),
    max(@merit(at, end - 3), @merit(at, end - 4)),
  )
  length = merit >> 16
  if length < min(@size - at, stride) {
    best.from = if length > best.length { merit & 0xffff } else { best.from }
    best.length = max(length, best.length)
    return
  }

  for slot in reverse end - 4..end {
    if best.length >= @size - at { break }
    from = Int(@sorted[slot])
    whole = @length(at, from)
    if whole > best.length { best = Candidate { from, length: whole } }
  }
}

// Returns a number that orders candidates by their short lengths, and then by their positions.
inline fn Buckets.merit(self, at: Position, slot: Size) -> Size {
  claim agree(@bytes, at, result & 0xffff, result >> 16)

  from = Int(@sorted[slot])
  (@short_length(at, from) << 16) + from
}

// Passes over fours of slots that all fail on the four bytes that end a match longer than `length`.
inline fn Buckets.skip_losers(self, at: Position, start: Int, end: Size, length: Position) -> Int {
  tails = @bytes[length - 3..length + 1 + max_size]
  wanted = tails.load_le32(at)
  var next = end
  while next > start
      and tails.load_le32(@sorted[next - 1]) != wanted
      and tails.load_le32(@sorted[next - 2]) != wanted
      and tails.load_le32(@sorted[next - 3]) != wanted
      and tails.load_le32(@sorted[next - 4]) != wanted {
    next -= 4
  }

  next
}
