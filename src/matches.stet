// Finds and copies matches, which are runs of bytes that repeat earlier ones. Both coders use them.
part proofs/matches

// The most that a coder takes at once. It keeps each position and distance within 32 bits.
pub const max_block_size = 1 << 30

// The shortest match that a Finder returns, which is also how many bytes it hashes.
pub const min_length = 4

// A length of 0 means that there's no match.
pub data Match { distance: Size = 0, length: Size = 0 }

// Whether `length` bytes from `at` on are the same as those from `from` on.
pub spec fn agree(block: [u8], at: Int, from: Int, length: Int) -> Bool {
  0 <= length
    and 0 <= min(at, from)
    and max(at, from) + length <= block.size
    and every k in 0..length { block[at + k] == block[from + k] }
}

pub spec fn is_match(block: [u8], at: Int, distance: Int, length: Int) -> Bool {
  distance >= 1 and agree(block, at, at - distance, length)
}

// Whether it's no match at all, or a true one that a coder may use.
pub spec fn Match.is_true_at(self, block: [u8], at: Int) -> Bool {
  @length == 0 or (@length >= min_length and is_match(block, at, @distance, @length))
}

// How a decoder fails on bytes that its encoder couldn't have written.
pub data Malformed {}

// Returns a hash of the four bytes at `at`.
pub inline fn hash(block: [u8], at: Size, bits: Size) -> u32 {
  require 1 <= bits <= 24

  (block.load_le32(at) *% 0x9e37_79b1) >> (32 - bits)
}

// Hash chains over one block. `earlier[at]` is one more than the position to try after `at`, or 0
// if there's none.
pub type Finder { pub readonly block: [u8], earlier: List<u32> }
  claim @earlier.size == @block.size and every at, last in @earlier { last <= at }

// Links each position to the last one whose bytes have the same hash.
pub fn Finder.new(block: [u8]) -> Finder {
  require block.size <= max_block_size
  claim result.block == block

  hash_bits = u64(block.size).bit_width().clamp(1, 24)
  var latest = List.filled(1 << hash_bits, u32(0)), earlier = List.filled(block.size, u32(0))
  for at in 0..block.size - min_length + 1 {
    invariant every last in latest { last <= at }

    edit last = latest[hash(block, at, hash_bits)]
    earlier[at] = last
    last = u32(at + 1)
  }

  Finder { block, earlier }
}

// A sparse chain has every link of up to this distance, or else a link to a longer match. It's more
// than the quick coder's reach, so that coder's floor still holds.
const near_distance = 1 << 16
const near_bits = 18
const far_length = 6

// In a huge block, four bytes often repeat by chance, and each far candidate is a wait for memory.
// So this links a position to the last one with the same six bytes, or else to a near one with the
// same hash of four.
pub fn Finder.sparse(block: [u8]) -> Finder {
  require block.size <= max_block_size
  claim result.block == block

  var earlier = far_links(block), latest = List.filled(1 << near_bits, u32(0))
  for at in 0..block.size - min_length + 1 {
    invariant every last in latest { last <= at }

    edit last = latest[hash(block, at, near_bits)]
    far = earlier[at]
    if far == 0 or far_key(block, far - 1) != far_key(block, at) {
      earlier[at] = if at - last < near_distance { last } else { 0 }
    }

    last = u32(at + 1)
  }

  Finder { block, earlier }
}

// Links each position to the last one whose `far_key` has the same hash. The table grows with the
// block, so that a repeat is still found from one end to the other.
fn far_links(block: [u8]) -> List<u32> {
  require block.size <= max_block_size
  claim result.size == block.size and every at, link in result { link <= at }

  hash_bits = max(u64(block.size).bit_width() - 3, 22)
  var latest = List.filled(1 << hash_bits, u32(0)), links = List.filled(block.size, u32(0))
  for at in 0..block.size - 7 {
    invariant every last in latest { last <= at }

    edit last = latest[(far_key(block, at) *% 0x9e37_79b9_7f4a_7c15) >> (64 - hash_bits)]
    links[at] = last
    last = u32(at + 1)
  }

  links
}

// Returns the `far_length` bytes at `at`, as a number. It reads eight.
inline fn far_key(block: [u8], at: Size) -> u64 { block.load_le64(at) <<% (64 - 8 * far_length) }

pub fn Finder.count_novel(self, start: Size, end: Size) -> Size {
  @earlier[start..end].count(last => last == 0)
}

pub data Limits { tries: Size, distance: Size = max_block_size, length: Size = max_block_size }

// Returns the longest match that starts at `at`, among the first few in its chain.
pub inline fn Finder.longest(self, at: Size, limits: Limits) -> Match {
  require at < @block.size
  claim result.is_true_at(@block, at) and result.length <= limits.length

  limit = min(limits.length, @block.size - at)
  var best = Match {}, to_beat = min_length - 1, candidate: Int = at
  for _ in 0..limits.tries {
    invariant 0 <= candidate <= at and to_beat >= min_length - 1

    candidate = Int(@earlier[candidate]) - 1
    if candidate < 0 or at - candidate > limits.distance or to_beat >= limit { break }

    // Most candidates fail on the four bytes that end a longer match than the best one.
    tail = to_beat - 3
    if @block.load_le32(candidate + tail) != @block.load_le32(at + tail) { continue }
    length = length_at(@block, at, at - candidate, limit)
    if length > to_beat {
      best = Match { distance: at - candidate, length }
      to_beat = length
    }
  }

  best
}

// Returns how many of the bytes from `at` on repeat those `distance` before them, up to `limit`.
pub inline fn length_at(block: [u8], at: Size, distance: Size, limit: Size) -> Size {
  require distance <= at, at + limit <= block.size
  claim result <= limit and agree(block, at, at - distance, result)

  var length = 0
  while length + 8 <= limit {
    invariant 0 <= length <= limit and agree(block, at, at - distance, length)

    difference = block.load_le64(at + length) ^ block.load_le64(at + length - distance)
    proof same_low_bytes(block, at + length, at + length - distance)
    if difference != 0 { return length + difference.trailing_zeros() / 8 }
    length += 8
  }

  while length < limit and block[at + length] == block[at + length - distance] { length += 1 }

  length
}

// Writes a match at `at`. It may also overwrite the 15 bytes after it, which the decoder hasn't
// reached yet.
pub inline fn copy_match(edit block: [u8], at: Size, distance: Size, length: Size) {
  require 1 <= distance <= at, at + length <= block.size
  claim every original: List<u8> {
    if is_match(original, at, distance, length) and are_same_up_to(old block, original, at) {
      are_same_up_to(block, original, at + length)
    }
  }

  end = at + length
  var to = at
  if distance >= 16 and end + 16 <= block.size {
    while to < end {
      block.copy16(to - distance, to)
      to += 16
    }
  } else {
    // The match may overlap itself, so each pass copies only what's been written, which doubles.
    start = at - distance
    while to < end {
      invariant every original: List<u8> {
        if is_match(original, at, distance, length) and are_same_up_to(old block, original, at) {
          are_same_up_to(block, original, to)
            and (to == end or repeats(original, to, to - start, end))
        }
      }

      count = min(to - start, end - to)
      block.copy_items(start, to, count)
      to += count
    }
  }
}

pub spec fn are_same_up_to(block: [u8], other: [u8], end: Int) -> Bool {
  end <= min(block.size, other.size) and every at in 0..end { block[at] == other[at] }
}

spec fn repeats(block: [u8], start: Int, distance: Int, end: Int) -> Bool {
  0 <= distance <= start
    and end <= block.size
    and every at in start..end { block[at] == block[at - distance] }
}
