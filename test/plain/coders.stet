// Both encoders, written plainly. The fast ones in src/ have to give exactly the same bytes.

data Found { length: Int = 0, distance: Int = 0 }

// For each position, the last earlier one whose four bytes have the same hash, or -1.
fn hash_chains(block: [u8]) -> List<Int> {
  hash_bits = u64(block.size).bit_width().clamp(1, 24)
  var latest = List.filled(1 << hash_bits, -1), earlier = List.filled(block.size, -1)
  for at in 0..block.size - 3 {
    hash = (block.load_le32(at) *% 0x9e37_79b1) >> (32 - hash_bits)
    earlier[at] = latest[hash]
    latest[hash] = at
  }

  earlier
}

// For each position, the last earlier one with the same hash of six bytes, if those bytes are the
// same. Or else it's the last with the same hash of four, if that's within 64 KiB, or -1.
fn sparse_chains(block: [u8]) -> List<Int> {
  far_bits = max(u64(block.size).bit_width() - 3, 22)
  var near = Map<u32, Int>(), far = Map<u64, Int>(), earlier = List.filled(block.size, -1)
  for at in 0..block.size - 3 {
    hash = (block.load_le32(at) *% 0x9e37_79b1) >> 14
    if near.get(hash) is some(from) and at - from <= 0x10000 { earlier[at] = from }
    near[hash] = at

    bytes = block.le64(at) else continue
    far_hash = ((bytes <<% 16) *% 0x9e37_79b9_7f4a_7c15) >> (64 - far_bits)
    if far.get(far_hash) is some(from) and block[from..from + 6] == block[at..at + 6] {
      earlier[at] = from
    }

    far[far_hash] = at
  }

  earlier
}

fn length_at(block: [u8], at: Int, distance: Int, max_length: Int) -> Int {
  block[at..].first_items(max_length).common_prefix(block[at - distance..]).size
}

data Limits { tries: Int, distance: Int, length: Int }

fn longest(block: [u8], earlier: [Int], at: Int, limits: Limits) -> Found {
  var best = Found {}, from = at
  for _ in 0..limits.tries {
    from = earlier[from]
    if from < 0 or at - from > limits.distance { break }
    length = length_at(block, at, at - from, limits.length)
    if length >= 4 and length > best.length { best = Found { length, distance: at - from } }
  }

  best
}

pub fn quick(block: [u8]) -> List<u8> {
  earlier = hash_chains(block)
  limits = Limits { tries: 32, distance: 0xffff, length: block.size }
  var packed = List<u8>(), written = 0, at = 0
  while at < block.size {
    found = longest(block, earlier, at, limits)
    if found.length == 0 or longest(block, earlier, at + 1, limits).length > found.length {
      at += 1
      continue
    }

    packed.push(u8(16 * min(at - written, 15) + min(found.length - 4, 15)))
    packed += excess(at - written) + block[written..at]
    packed.put_le16(u16(found.distance))
    packed += excess(found.length - 4)
    at += found.length
    written = at
  }

  packed.push(u8(16 * min(at - written, 15)))
  packed + excess(at - written) + block[written..]
}

fn excess(count: Int) -> List<u8> {
  if count < 15 {
    []
  } else {
    List.filled((count - 15) / 255, u8(255)) + [u8((count - 15) % 255)]
  }
}

// Each kind of choice has its own chances, which are told apart by a context and a place in a tree.
type Topic =
  | is_match
  | is_recent
  | rank
  | new_length
  | recent_length
  | distance_slot
  | distance_low
  | literal
  | guessed_literal

type RangeCoder {
  packed: List<u8> = [],
  low: u64 = 0,
  range: u64 = u64.max_value(),
  chances: List<u16> = List.filled(Topic.all.size * 9 * 256, 2048),
}

fn RangeCoder.narrow(edit self, start: u64, range: u64) {
  @low = @low +% start
  if @low < start {
    for edit byte in reverse @packed {
      byte = byte +% 1
      if byte != 0 { break }
    }
  }

  @range = range
  if range < 1 << 32 {
    @packed.put_be32(u32(@low >> 32))
    (@low, @range) = (@low <<% 32, range << 32)
  }
}

fn RangeCoder.bit(edit self, topic: Topic, context: Int, node: Int, bit: Int) {
  at = (Int(topic) * 9 + context) * 256 + node
  chance = @chances[at]
  zero = @range / 4096 * u64(chance)
  if bit == 0 { @narrow(0, zero) } else { @narrow(zero, @range - zero) }
  @chances[at] = if bit == 0 { chance + (4096 - chance) / 16 } else { chance - chance / 16 }
}

fn RangeCoder.number(edit self, topic: Topic, context: Int, number: Int, width: Int) {
  path = (1 << width) + number
  for shift in reverse 0..width {
    @bit(topic, context, path >> (shift + 1), (path >> shift) & 1)
  }
}

fn RangeCoder.raw(edit self, number: Int, width: Int) {
  @narrow((@range >> width) * u64(number), @range >> width)
}

fn RangeCoder.literal(edit self, byte: u8, before: u8, guess: u8?) {
  path = 256 + Int(byte)
  guessed_path = 256 + Int(guess else 0)
  for shift in reverse 0..8 {
    node = path >> (shift + 1)
    if guess is not none and node == guessed_path >> (shift + 1) {
      @bit(:guessed_literal, (guessed_path >> shift) & 1, node, (path >> shift) & 1)
    } else {
      @bit(:literal, before / 32, node, (path >> shift) & 1)
    }
  }
}

fn RangeCoder.length(edit self, topic: Topic, length: Int) {
  code = length - 2
  if code < 16 { return @number(topic, 0, code, 5) }
  width = code.bit_width() - 1
  @number(topic, 0, 12 + width, 5)
  @raw(code - (1 << width), width)
}

fn RangeCoder.distance(edit self, distance: Int) {
  code = distance - 1
  width = max(code.bit_width() - 2, 0)
  @number(:distance_slot, 0, 2 * width + (code >> width), 6)
  rest = code % (1 << width)
  if width < 3 { return @raw(rest, width) }
  @raw(rest / 8, width - 3)
  @number(:distance_low, 0, rest % 8, 3)
}

data PricedMatch { found: Found = Found {}, rank: Int? = none, saving: Int = 0 }

fn best_match(block: [u8], earlier: [Int], tries: Int, at: Int, recent: [Int]) -> PricedMatch {
  limits = Limits { tries, distance: block.size, length: (1 << 20) + 1 }
  var best = PricedMatch {}
  for rank, distance in recent {
    if distance > at { continue }
    length = length_at(block, at, distance, limits.length)
    saving = 6 * length - 8 - rank
    if saving > best.saving {
      best = PricedMatch { found: Found { length, distance }, rank, saving }
    }
  }

  found = longest(block, earlier, at, limits)
  saving = 6 * found.length - 8 - found.distance.bit_width()
  if saving > best.saving { PricedMatch { found, saving } } else { best }
}

pub fn tight(block: [u8], is_huge: Bool = false) -> List<u8> {
  (earlier, tries) = if is_huge { (sparse_chains(block), 8) } else { (hash_chains(block), 48) }

  // `kinds` has the last two steps in base 3: 0 for a literal, 1 for a new match and 2 for a
  // recent.
  var coder = RangeCoder {}, recent: List<Int> = [1, 2, 4, 8], kinds = 0, at = 0
  while at < block.size {
    priced = best_match(block, earlier, tries, at, recent)
    if priced.saving == 0
        or best_match(block, earlier, tries, at + 1, recent).saving > priced.saving {
      coder.bit(:is_match, kinds, at % 4, 0)
      guess = if kinds % 3 == 0 { none } else { block.get(at - recent[0]) }
      coder.literal(block[at], block.get(at - 1) else 0, guess)
      kinds = kinds % 3 * 3
      at += 1
      continue
    }

    coder.bit(:is_match, kinds, at % 4, 1)
    coder.bit(:is_recent, kinds, 0, Int(priced.rank is not none))
    if priced.rank is some(rank) {
      coder.number(:rank, kinds, rank, 2)
      coder.length(:recent_length, priced.found.length)
      kinds = kinds % 3 * 3 + 2
    } else {
      coder.length(:new_length, priced.found.length)
      coder.distance(priced.found.distance)
      kinds = kinds % 3 * 3 + 1
    }

    _ = recent.remove(priced.rank else 3)
    recent.insert(0, priced.found.distance)
    at += priced.found.length
  }

  coder.packed + coder.low.be_bytes()
}
