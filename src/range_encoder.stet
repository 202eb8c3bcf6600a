part of range

// Each choice has to wait for the one before it, so one stream can't keep a processor busy. An
// encoder therefore puts its choices on a tape, and this many tapes are played side by side.
pub const lanes = 16

const tape_size = 2048
const max_between_checks = 32  // The most choices that can be put after `has_room` was true.
const stretch = 64             // How many choices of each tape are turned into rows at a time.

// A choice divides the range into `1 << width` units, and counts some of them from the bottom. A 0
// keeps those, a 1 keeps the rest, and a raw number keeps the one after them.
pub type Choice = u32

const count_bits = 25
const is_above: Choice = 1 << count_bits
const is_raw: Choice = 2 << count_bits
const width_shift = count_bits + 2

const zero_choice: Choice = chance_bits << width_shift
const one_choice = zero_choice | is_above
const no_choice = is_raw | is_above

// `rises` has how far the bottom of the range rose before each top-up, and `rise` since the last.
pub type Encoder {
  tape: [Choice; tape_size + 2 * max_between_checks] = [0; tape_size + 2 * max_between_checks],
  count: Count = 0,
  span: Span = Span { rise: 0, range: u64.max_value() },
  rises: List<u64> = [],
  pub readonly choices: ProofOnly<List<Choice>> = proof_only([]),  // All that have been put.
}

// Whether playing its tape would leave it where all of its choices lead.
pub spec fn Encoder.is_sound(self) -> Bool {
  opaque
  @span.is_wide()
    and are_choices(@tape[..@count])
    and are_choices(@choices)
    and @progress().after(@tape[..@count]) == at_start().after(@choices)
}

spec fn Encoder.progress(self) -> Progress {
  Progress { rises: @rises, rise: @span.rise, range: @span.range }
}

// Whether it's `earlier` with some more choices.
pub spec fn Encoder.adds(self, earlier: Encoder, more: [Choice]) -> Bool {
  @choices == earlier.choices + more and (@is_sound() or not earlier.is_sound())
}

type Count = Int where 0 <= it <= tape_size + max_between_checks
data Span { rise: u64, range: u64 }

spec fn Span.is_wide(self) -> Bool { @range >= min_range and @rise + @range <= u64.max_value() }

pub fn Encoder.new() -> Encoder {
  claim result.is_sound() and result.choices.is_empty()

  Encoder {}
}

pub inline fn Encoder.has_room(self) -> Bool { @count < tape_size }

pub inline fn Encoder.put_bit(edit self, edit chance: Chance, bit: Bool) {
  claim @adds(old self, [bit_choice(old chance, bit)]) and chance == chances.after(old chance, bit)

  @put(u32(chance) | if bit { one_choice } else { zero_choice })
  chance = if bit { after_one(chance) } else { after_zero(chance) }
}

// Codes a number of `depth` bits, from the highest.
pub inline fn Encoder.put_number(edit self, edit tree: Tree, depth: Depth, number: Size) {
  require number < 1 << depth
  claim @adds(old self, walk_to(old tree, depth, number))
  claim tree == chances.learned(old tree, (1 << depth) + number)

  // This writes four choices whatever the depth, and later ones overwrite the excess.
  leaf = (1 << depth) + number
  turns = turns_to(tree, leaf)
  at = @count
  for k in 0..8 { @tape[at + k] = turns[k] }
  @count = at + depth
  @choices = proof_only(@choices + walk_to(tree, depth, number))
  prove every k in 0..depth { turns[k] == walk_to(tree, depth, number)[k] }
  proof tape_grows(old self, self, walk_to(tree, depth, number))
  chances.learn(edit tree, leaf)
}

// Returns the choices on the way to a leaf, and then some that mean nothing.
inline fn turns_to(tree: Tree, leaf: chances.Leaf) -> [Choice; 8] {
  claim every depth in 1..5 {
    if leaf >> depth == 1 {
      every k in 0..depth { result[k] == turn_to(tree, leaf >> (depth - 1 - k)) }
    }
  }

  way = way_to[leaf]
  var pairs = [u32(0); 8], walked = [u32(0); 8], turns = [u32(0); 8]
  for k in 0..8 { pairs[k] = u32(tree[2 * k]) | (u32(tree[2 * k + 1]) << 16) }
  prove every k in 0..8 {
    pairs[k] & 0xffff == tree[2 * k] and pairs[k] >> 16 == tree[2 * k + 1]
  }

  for k in 0..8 { walked[k] = (pairs[way.pairs[k]] >> way.shifts[k]) & 0xffff }
  for k in 0..8 { turns[k] = walked[k] | way.choices[k] }
  prove every depth in 1..5 {
    if leaf >> depth == 1 {
      every k in 0..depth { way.leads_to(k, leaf >> (depth - 1 - k)) }
    }
  }

  prove every k in 0..4 {
    every node in 2..32 {
      if way.leads_to(k, node) {
        walked[k] == tree[node / 2] and turns[k] == turn_to(tree, node)
      }
    }
  }

  turns
}

spec fn Way.leads_to(self, level: Int, node: Int) -> Bool {
  0 <= level < 4
    and 2 <= node < 32
    and @pairs[level] == node / 4
    and @shifts[level] == node / 2 % 2 * 16
    and @choices[level] == if node % 2 == 0 { zero_choice } else { one_choice }
}

pub inline fn Encoder.put_raw(edit self, number: Size, width: RawWidth) {
  require number < 1 << width, number < 1 << count_bits
  claim @adds(old self, [raw_choice(number, width)])

  @put((u32(width) << width_shift) | is_raw | is_above | u32(number))
}

inline fn Encoder.put(edit self, choice: Choice) {
  proved require is_choice(choice)
  claim @adds(old self, [choice])

  @tape[@count] = choice
  @count += 1
  @choices = proof_only(@choices + [choice])
}

// The nodes on the way to a leaf, and the choice that's made at each. A node is found as one half
// of a pair, since vectors are better at picking 32 bits than 16.
type Way { pairs: [Pair; 8] = [0; 8], shifts: [Shift; 8] = [0; 8], choices: [Choice; 8] = [0; 8] }
type Pair = u32 where it < 8
type Shift = u32 where it <= 16

const way_to = all_ways()

fn all_ways() -> [Way; 32] {
  var all = [Way {}; 32]
  for leaf in 2..32 {
    var way = all[leaf / 2]
    level = leaf.bit_width() - 2
    way.pairs[level] = u32(leaf / 4)
    way.shifts[level] = u32(leaf / 2 % 2 * 16)
    way.choices[level] = if leaf % 2 == 0 { zero_choice } else { one_choice }
    all[leaf] = way
  }

  all
}

// Plays the encoders' tapes, so that each has room again.
pub fn make_room(edit encoders: [Encoder]) {
  proved require every encoder in encoders { encoder.is_sound() }
  claim every lane, encoder in encoders { encoder.adds((old encoders)[lane], []) }

  longest = min(encoders.map(encoder => encoder.count).max() else 0, tape_size).round_up(stretch)

  // A lane costs about a third of what a tape does by itself, even if it's empty.
  if encoders.size == lanes and 3 * encoders.sum(encoder => encoder.count) > lanes * longest {
    play_together(edit encoders, longest)
  } else {
    for edit encoder in encoders { encoder.play() }
  }
}

// Returns the bytes, and leaves the encoder ready for another stream.
pub fn Encoder.finish(edit self) -> List<u8> {
  claim if (old self).is_sound() {
    are_choices(old @choices) and result == coding_of(old @choices)
  }

  claim @is_sound() and @choices.is_empty()

  @play()
  proof rises_make_the_tail(at_start(), @choices)
  prove if @is_sound() {
    are_choices(@choices) and @progress() == at_start().after(@choices)
  }

  @rises.push(@span.rise)
  packed = add_up(@rises)
  @rises.clear()
  @span = Span { rise: 0, range: u64.max_value() }
  @choices = proof_only([])
  packed
}

// Each rise is 32 bits further down the fraction than the one before it.
fn add_up(rises: [u64]) -> List<u8> {
  claim rises.is_empty() or result == sum_of(rises).whole()

  var packed = List.filled(4 * rises.size + 4, u8(0)), carry: u64 = 0
  for i, rise in reverse rises {
    invariant if i == rises.size {
      carry == 0
    } else {
      sum_of(rises[i..]).offset >= 0
        and carry == sum_of(rises[i..]).offset / min_range
        and packed[4 * i + 4..] == word_of(sum_of(rises[i..]).offset) + sum_of(rises[i..]).bytes
    }

    sum = (rise & 0xffff_ffff) + carry
    packed.store_be32(4 * i + 4, u32(sum & 0xffff_ffff))
    carry = (rise >> 32) + (sum >> 32)
  }

  packed.store_be32(0, u32.of(carry) else panic("the fraction stays below 1"))
  packed
}

// Vectors have no cheap test for overflow, so this uses wrapping operators. None of them wraps: a
// choice counts fewer units than there are, and a span starts inside 64 bits and only shrinks.
inline fn Span.narrowed(self, choice: Choice) -> Span {
  claim if choice % (1 << count_bits) < 1 << (choice >> width_shift)
      and @rise + @range <= u64.max_value() {
    @rise <= result.rise and result.rise + result.range <= @rise + @range
  }

  claim if is_choice(choice) and @is_wide() {
    cut(@range, choice) == Cut { rise: result.rise - @rise, range: result.range }
  }

  wide = u64(choice)
  unit = @range >> (wide >> width_shift)
  counted = unit *% (wide & ((1 << count_bits) - 1))
  goes_up = wide & is_above != 0
  kept = if goes_up { @range -% counted } else { counted }
  Span {
    rise: if goes_up { @rise +% counted } else { @rise },
    range: if wide & is_raw != 0 { unit } else { kept },
  }
}

fn Encoder.play(edit self) {
  claim @adds(old self, []) and @count == 0

  var span = @span
  for done, choice in @tape[..@count] {
    invariant if (old self).is_sound() {
      span.is_wide()
        and Progress { rises: @rises, rise: span.rise, range: span.range }
          == (old self).progress().after(@tape[..done])
    }

    span = span.narrowed(choice)
    if span.range < min_range {
      @rises.push(span.rise)
      span = Span { rise: 0, range: span.range << 32 }
    }
  }

  (@span, @count) = (span, 0)
}
