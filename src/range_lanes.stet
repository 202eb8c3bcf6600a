part of range

// Plays the first `count` choices of each tape.
simd fn play_together(edit encoders: [Encoder], count: Size) {
  require encoders.size == lanes, count <= tape_size, count % stretch == 0
  proved require every encoder in encoders { encoder.is_sound() }
  claim every lane, encoder in encoders { encoder.adds((old encoders)[lane], []) }

  var rises = [u64(0); lanes], ranges = [u64(0); lanes]
  for lane, edit encoder in encoders {
    encoder.pad(count)
    (rises[lane], ranges[lane]) = (encoder.span.rise, encoder.span.range)
  }

  // These have a row for each choice in a stretch, and `topped_up` has a bit for each item.
  var choices = [[no_choice; lanes]; stretch], risen = [[u64(0); lanes]; stretch]
  var topped_up = [u8(0); stretch * lanes / 8]
  spec padded = encoders
  for part in 0..count / stretch {
    start = part * stretch
    turn_into_rows(encoders, start, edit choices)
    for row in 0..stretch {
      invariant every item in 0..row * lanes { is_noted(padded, start, item, risen, topped_up) }

      mask = play_row(
        choices[row],
        edit rises,
        edit ranges,
        edit risen[row],
        proof_only(padded),
        proof_only(start + row),
      )
      note_row(edit topped_up, row, mask)
    }

    push_rises(edit encoders, risen, topped_up, proof_only(padded), proof_only(start))
  }

  for lane, edit encoder in encoders {
    span = Span { rise: rises[lane], range: ranges[lane] }
    encoder.drop_played(count, span, proof_only((old encoders)[lane]), proof_only(padded[lane]))
  }
}

// Where an encoder would be after the first `count` choices on its tape.
spec fn Encoder.played(self, count: Int) -> Progress {
  opaque
  @progress().after(@tape[..count.clamp(0, tape_size)])
}

// Whether it's `earlier`, with the rises of its first `count` choices and no other change.
spec fn Encoder.has_rises(self, earlier: Encoder, count: Int) -> Bool {
  @rises == earlier.played(count).rises
    and @tape == earlier.tape
    and @count == earlier.count
    and @choices == earlier.choices
}

spec fn Encoder.is_padded(self, earlier: Encoder, count: Int) -> Bool {
  0 <= count <= tape_size
    and earlier.is_sound()
    and @progress() == earlier.progress()
    and @count == earlier.count
    and @choices == earlier.choices
    and @tape[..@count] == earlier.tape[..@count]
    and (every at in @count..count { @tape[at] == no_choice })
    and (every at in 0..count { is_choice(@tape[at]) })
    and @span.is_wide()
    and @played(0) == @progress()
}

inline fn Encoder.pad(edit self, count: Size) {
  proved require count <= tape_size and @is_sound()
  claim @is_padded(old self, count)

  @tape[min(@count, count)..count].fill(no_choice)
}

inline fn Encoder.drop_played(
  edit self,
  count: Size,
  span: Span,
  earlier: ProofOnly<Encoder>,
  padded: ProofOnly<Encoder>,
) {
  proved require padded.is_padded(earlier, count) and @has_rises(padded, count)
  proved require span.is_at(padded.played(count))
  claim @adds(earlier, [])

  spec real = min(@count, count)
  spec (front, back) = (earlier.tape[..real], earlier.tape[real..earlier.count])
  proof {
    prove padded.tape[..count] == front + padded.tape[real..count]
    one_after_another(earlier.progress(), front, back)
    stays_wide(earlier.progress(), front)
    padding_changes_nothing(earlier.progress().after(front), padded.tape[real..count])
  }

  @span = span
  @count = max(@count - count, 0)
  @tape.copy_items(count, 0, @count)
}

spec fn Span.is_at(self, progress: Progress) -> Bool {
  @is_wide() and @rise == progress.rise and @range == progress.range
}

spec fn are_lanes_at(
  padded: [Encoder],
  count: Int,
  rises: [u64; lanes],
  ranges: [u64; lanes],
) -> Bool {
  padded.size == lanes and every lane in 0..lanes {
    Span { rise: rises[lane], range: ranges[lane] }.is_at(padded[lane].played(count))
  }
}

// Makes one choice in each lane. It returns a bit for each lane that was topped up, and leaves its
// rise in `risen`.
inline fn play_row(
  choices: [Choice; lanes],
  edit rises: [u64; lanes],
  edit ranges: [u64; lanes],
  edit risen: [u64; lanes],
  padded: ProofOnly<List<Encoder>>,
  at: ProofOnly<Int>,
) -> u16 {
  proved require 0 <= at < tape_size and are_lanes_at(padded, at, rises, ranges)
  proved require every lane in 0..lanes {
    choices[lane] == padded[lane].tape[at] and is_choice(choices[lane])
  }

  claim are_lanes_at(padded, at + 1, rises, ranges)
  claim every lane in 0..lanes {
    padded[lane].rises_by(at, has_bit(u64(result), lane), risen[lane])
  }

  prove every lane in 0..lanes {
    padded[lane].played(at + 1) == padded[lane].played(at).next(choices[lane])
  }

  for lane in 0..lanes {
    invariant every done in 0..lane {
      cut((old ranges)[done], choices[done])
        == Cut { rise: rises[done] - (old rises)[done], range: ranges[done] }
    }

    span = Span { rise: rises[lane], range: ranges[lane] }.narrowed(choices[lane])
    (rises[lane], ranges[lane]) = (span.rise, span.range)
  }

  for lane in 0..lanes { risen[lane] = rises[lane] }
  mask = masks.bitmask_x16(lane => ranges[lane] < min_range)
  for lane in 0..lanes {
    invariant every done in 0..lane {
      Span { rise: rises[done], range: ranges[done] }.is_at(padded[done].played(at + 1))
    }

    is_low = ranges[lane] < min_range
    rises[lane] = if is_low { 0 } else { rises[lane] }
    ranges[lane] = if is_low { ranges[lane] << 32 } else { ranges[lane] }
  }

  mask
}

// Whether the choice at `at` adds this rise if `is_topped_up`, and otherwise none.
spec fn Encoder.rises_by(self, at: Int, is_topped_up: Bool, rise: Int) -> Bool {
  if is_topped_up {
    @played(at + 1).rises == @played(at).rises + [rise]
  } else {
    @played(at + 1).rises == @played(at).rises
  }
}

type Rows = [[u64; lanes]; stretch]
type Bits = [u8; stretch * lanes / 8]

spec fn is_set(bits: Bits, item: Int) -> Bool {
  0 <= item < stretch * lanes and has_bit(u64(bits[item / 8]), item % 8)
}

inline fn note_row(edit bits: Bits, row: Size, mask: u16) {
  proved require row < stretch
  claim every item in 0..row * lanes { is_set(bits, item) == is_set(old bits, item) }
  claim every lane in 0..lanes { is_set(bits, row * lanes + lane) == has_bit(u64(mask), lane) }

  bits.store_le16(2 * row, mask)
}

// Whether an item of a stretch says what its choice adds to its lane's rises.
spec fn is_noted(padded: [Encoder], start: Int, item: Int, risen: Rows, topped_up: Bits) -> Bool {
  (row, lane) = (item / lanes, item % lanes)
  0 <= item < stretch * lanes
    and padded.size == lanes
    and padded[lane].rises_by(start + row, is_set(topped_up, item), risen[row][lane])
}

// Whether the encoders have the rises of the first `items` choices, counted a row at a time.
spec fn have_rises_to(encoders: [Encoder], padded: [Encoder], items: Int) -> Bool {
  encoders.size == lanes == padded.size and every lane in 0..lanes {
    encoders[lane].has_rises(padded[lane], (items + lanes - 1 - lane) / lanes)
  }
}

inline fn push_rises(
  edit encoders: [Encoder],
  risen: Rows,
  topped_up: Bits,
  padded: ProofOnly<List<Encoder>>,
  start: ProofOnly<Int>,
) {
  proved require start >= 0 and have_rises_to(encoders, padded, start * lanes)
  proved require every item in 0..stretch * lanes {
    is_noted(padded, start, item, risen, topped_up)
  }

  claim have_rises_to(encoders, padded, (start + stretch) * lanes)

  for word in 0..topped_up.size / 8 {
    var bits = topped_up.load_le64(8 * word)
    spec var done = 0
    while bits != 0 {
      invariant 0 <= done <= 64
        and have_rises_to(encoders, padded, start * lanes + 64 * word + done)
      invariant every k in 0..64 {
        has_bit(bits, k) == (k >= done and is_set(topped_up, 64 * word + k))
      }

      item = 64 * word + masks.first_set_bit(bits)
      proof pass_over(encoders, padded, start, 64 * word + done, item, risen, topped_up)
      prove is_set(topped_up, item) and is_noted(padded, start, item, risen, topped_up)
      encoders[item % lanes].rises.push(risen[item / lanes][item % lanes])
      spec done = masks.first_set_bit(bits) + 1
      bits = masks.clear_first_set_bit(bits)
    }

    proof pass_over(encoders, padded, start, 64 * word + done, 64 * word + 64, risen, topped_up)
  }
}

// Copies a stretch of each tape into a column, in tiles of eight by eight.
inline fn turn_into_rows(encoders: [Encoder], start: Size, edit rows: [[Choice; lanes]; stretch]) {
  require encoders.size == lanes, start + stretch <= tape_size
  claim every row in 0..stretch {
    every lane in 0..lanes { rows[row][lane] == encoders[lane].tape[start + row] }
  }

  for left in 0..lanes by 8 {
    for top in 0..stretch by 8 {
      var tile = [[no_choice; 8]; 8], turned = [[no_choice; 8]; 8]
      for lane in 0..8 {
        for k in 0..8 { tile[lane][k] = encoders[left + lane].tape[start + top + k] }
      }

      for row in 0..8 {
        for lane in 0..8 { turned[row][lane] = tile[lane][row] }
      }

      for row in 0..8 {
        for lane in 0..8 { rows[top + row][left + lane] = turned[row][lane] }
      }
    }
  }
}
