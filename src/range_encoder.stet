part of range

// Each choice has to wait for the one before it, so one stream can't keep a processor busy. An
// encoder therefore puts its choices on a tape, and this many tapes are played side by side.
pub const lanes = 16

const tape_size = 2048
const max_between_checks = 32  // The most choices that can be put after `has_room` was true.
const stretch = 64             // How many choices of each tape are turned into rows at a time.

// A choice divides the range into `1 << width` units, and counts some of them from the bottom. A 0
// keeps those, a 1 keeps the rest, and a raw number keeps the one after them.
pub type Choice = u32

const count_bits = 25
const is_above: Choice = 1 << count_bits
const is_raw: Choice = 2 << count_bits
const width_shift = count_bits + 2

const zero_choice: Choice = chance_bits << width_shift
const one_choice = zero_choice | is_above
const no_choice = is_raw | is_above

// `rises` has how far the bottom of the range rose before each top-up, and `rise` since the last.
pub type Encoder {
  tape: [Choice; tape_size + 2 * max_between_checks] = [0; tape_size + 2 * max_between_checks],
  count: Count = 0,
  span: Span = Span { rise: 0, range: u64.max_value() },
  rises: List<u64> = [],
}

type Count = Int where 0 <= it <= tape_size + max_between_checks
data Span { rise: u64, range: u64 }

pub fn Encoder.new() -> Encoder { Encoder {} }

pub inline fn Encoder.has_room(self) -> Bool { @count < tape_size }

pub inline fn Encoder.put_bit(edit self, edit chance: Chance, bit: Bool) {
  @put(u32(chance) | if bit { one_choice } else { zero_choice })
  chance = if bit { after_one(chance) } else { after_zero(chance) }
}

// Codes a number of `depth` bits, from the highest.
pub inline fn Encoder.put_number(edit self, edit tree: Tree, depth: Depth, number: Size) {
  require number < 1 << depth

  // This writes four choices whatever the depth, and later ones overwrite the excess.
  leaf = (1 << depth) + number
  way = way_to[leaf]
  var pairs = [u32(0); 8], walked = [u32(0); 8]
  for k in 0..8 { pairs[k] = u32(tree[2 * k]) | (u32(tree[2 * k + 1]) << 16) }
  for k in 0..8 { walked[k] = (pairs[way.pairs[k]] >> way.shifts[k]) & 0xffff }
  at = @count
  for k in 0..8 { @tape[at + k] = walked[k] | way.choices[k] }
  @count = at + depth
  chances.learn(edit tree, leaf)
}

pub inline fn Encoder.put_raw(edit self, number: Size, width: RawWidth) {
  require number < 1 << width, number < 1 << count_bits

  @put((u32(width) << width_shift) | is_raw | is_above | u32(number))
}

inline fn Encoder.put(edit self, choice: Choice) {
  @tape[@count] = choice
  @count += 1
}

// The nodes on the way to a leaf, and the choice that's made at each. A node is found as one half
// of a pair, since vectors are better at picking 32 bits than 16.
type Way { pairs: [Pair; 8] = [0; 8], shifts: [Shift; 8] = [0; 8], choices: [Choice; 8] = [0; 8] }
type Pair = u32 where it < 8
type Shift = u32 where it <= 16

const way_to = all_ways()

fn all_ways() -> [Way; 32] {
  var all = [Way {}; 32]
  for leaf in 2..32 {
    var way = all[leaf / 2]
    level = leaf.bit_width() - 2
    way.pairs[level] = u32(leaf / 4)
    way.shifts[level] = u32(leaf / 2 % 2 * 16)
    way.choices[level] = if leaf % 2 == 0 { zero_choice } else { one_choice }
    all[leaf] = way
  }

  all
}

// Plays the encoders' tapes, so that each has room again.
pub fn make_room(edit encoders: [Encoder]) {
  longest = min(encoders.map(encoder => encoder.count).max() else 0, tape_size).round_up(stretch)

  // A lane costs about a third of what a tape does by itself, even if it's empty.
  if encoders.size == lanes and 3 * encoders.sum(encoder => encoder.count) > lanes * longest {
    play_together(edit encoders, longest)
  } else {
    for edit encoder in encoders { encoder.play() }
  }
}

// Returns the bytes, and leaves the encoder ready for another stream.
pub fn Encoder.finish(edit self) -> List<u8> {
  @play()
  @rises.push(@span.rise)
  packed = add_up(@rises)
  @rises.clear()
  @span = Span { rise: 0, range: u64.max_value() }
  packed
}

// Each rise is 32 bits further down the fraction than the one before it.
fn add_up(rises: [u64]) -> List<u8> {
  var packed = List.filled(4 * rises.size + 4, u8(0)), carry: u64 = 0
  for i, rise in reverse rises {
    sum = (rise & 0xffff_ffff) + carry
    packed.store_be32(4 * i + 4, u32(sum & 0xffff_ffff))
    carry = (rise >> 32) + (sum >> 32)
  }

  packed.store_be32(0, u32.of(carry) else panic("the fraction stays below 1"))
  packed
}

// Vectors have no cheap test for overflow, so this uses wrapping operators. None of them wraps: a
// choice counts fewer units than there are, and a span starts inside 64 bits and only shrinks.
inline fn Span.narrowed(self, choice: Choice) -> Span {
  claim if choice % (1 << count_bits) < 1 << (choice >> width_shift)
      and @rise + @range <= u64.max_value() {
    @rise <= result.rise and result.rise + result.range <= @rise + @range
  }

  wide = u64(choice)
  unit = @range >> (wide >> width_shift)
  counted = unit *% (wide & ((1 << count_bits) - 1))
  goes_up = wide & is_above != 0
  kept = if goes_up { @range -% counted } else { counted }
  Span {
    rise: if goes_up { @rise +% counted } else { @rise },
    range: if wide & is_raw != 0 { unit } else { kept },
  }
}

fn Encoder.play(edit self) {
  var span = @span
  for choice in @tape[..@count] {
    span = span.narrowed(choice)
    if span.range < min_range {
      @rises.push(span.rise)
      span = Span { rise: 0, range: span.range << 32 }
    }
  }

  (@span, @count) = (span, 0)
}

// Plays the first `count` choices of each tape.
simd fn play_together(edit encoders: [Encoder], count: Size) {
  require encoders.size == lanes, count <= tape_size, count % stretch == 0

  var rises = [u64(0); lanes], ranges = [u64(0); lanes]
  for lane, edit encoder in encoders {
    encoder.tape[min(encoder.count, count)..count].fill(no_choice)
    (rises[lane], ranges[lane]) = (encoder.span.rise, encoder.span.range)
  }

  // These have a row for each choice in a stretch, and `topped_up` has a bit for each item.
  var choices = [[no_choice; lanes]; stretch], risen = [[u64(0); lanes]; stretch]
  var topped_up = [u8(0); stretch * lanes / 8]
  for start in 0..count by stretch {
    turn_into_rows(encoders, start, edit choices)
    for row in 0..stretch {
      for lane in 0..lanes {
        span = Span { rise: rises[lane], range: ranges[lane] }.narrowed(choices[row][lane])
        (rises[lane], ranges[lane]) = (span.rise, span.range)
      }

      for lane in 0..lanes { risen[row][lane] = rises[lane] }
      topped_up.store_le16(2 * row, masks.bitmask_x16(lane => ranges[lane] < min_range))
      for lane in 0..lanes {
        is_low = ranges[lane] < min_range
        rises[lane] = if is_low { 0 } else { rises[lane] }
        ranges[lane] = if is_low { ranges[lane] << 32 } else { ranges[lane] }
      }
    }

    for word in 0..topped_up.size / 8 {
      var bits = topped_up.load_le64(8 * word)
      while bits != 0 {
        item = 64 * word + masks.first_set_bit(bits)
        encoders[item % lanes].rises.push(risen[item / lanes][item % lanes])
        bits = masks.clear_first_set_bit(bits)
      }
    }
  }

  for lane, edit encoder in encoders {
    encoder.span = Span { rise: rises[lane], range: ranges[lane] }
    encoder.count = max(encoder.count - count, 0)
    encoder.tape.copy_items(count, 0, encoder.count)
  }
}

// Copies a stretch of each tape into a column, in tiles of eight by eight.
inline fn turn_into_rows(encoders: [Encoder], start: Size, edit rows: [[Choice; lanes]; stretch]) {
  require encoders.size == lanes, start + stretch <= tape_size

  for left in 0..lanes by 8 {
    for top in 0..stretch by 8 {
      var tile = [[no_choice; 8]; 8], turned = [[no_choice; 8]; 8]
      for lane in 0..8 {
        for k in 0..8 { tile[lane][k] = encoders[left + lane].tape[start + top + k] }
      }

      for row in 0..8 {
        for lane in 0..8 { turned[row][lane] = tile[lane][row] }
      }

      for row in 0..8 {
        for lane in 0..8 { rows[top + row][left + lane] = turned[row][lane] }
      }
    }
  }
}
