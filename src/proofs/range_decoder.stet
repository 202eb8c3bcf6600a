part of range

// Why the decoder makes the choice that comes next: its offset is inside the part of the range
// that this choice keeps.

proof fn offset_is_in_cut(decoder: Decoder, choices: [Choice]) {
  require choices.size > 0, decoder.expects(choices)

  spec kept = cut(decoder.range, choices[0])
  claim kept.rise <= decoder.offset < kept.rise + kept.range

  stays_in_range(
    if kept.range < min_range { kept.range * min_range } else { kept.range },
    choices[1..],
  )
}

proof fn bit_comes_next(decoder: Decoder, chance: Chance) {
  spec zero = (decoder.range >> chance_bits) * chance
  claim every choices: List<Choice> {
    every bit: Bool {
      if decoder.expects(choices) and choices.first() == bit_choice(chance, bit) {
        bit == (decoder.offset >= zero)
          and if bit {
            decoder.is_cut_to(choices, decoder.offset - zero, decoder.range - zero)
          } else {
            decoder.is_cut_to(choices, decoder.offset, zero)
          }
      }
    }
  } by {
    if choices.size > 0 and decoder.expects(choices) { offset_is_in_cut(decoder, choices) }
  }

  // The two bits keep parts of the range that don't overlap.
  cut_by_bit(decoder.range, chance, false)
}

proof fn raw_comes_next(decoder: Decoder, width: RawWidth) {
  spec step = decoder.range >> width
  claim step >= 4
  claim every choices: List<Choice> {
    every number in 0..min(1 << width, 1 << count_bits) {
      if decoder.expects(choices) and choices.first() == raw_choice(number, width) {
        decoder.offset / step == number and decoder.is_cut_to(choices, decoder.offset % step, step)
      }
    }
  } by {
    if choices.size > 0 and decoder.expects(choices) { offset_is_in_cut(decoder, choices) }
  }
}

proof fn stays_in_range(range: Int, choices: [Choice]) {
  require range >= min_range, are_choices(choices)
  claim tail_for(range, choices).offset < range
  decreases choices.size

  if not choices.is_empty() {
    kept = cut(range, choices[0])
    stays_in_range(
      if kept.range < min_range { kept.range * min_range } else { kept.range },
      choices[1..],
    )
  }
}

proof fn cut_by_bit(range: u64, chance: Chance, bit: Bool) {
  spec zero = (range >> chance_bits) * chance
  claim cut(range, bit_choice(chance, bit))
    == if bit { Cut { rise: zero, range: range - zero } } else { Cut { rise: 0, range: zero } }
}
