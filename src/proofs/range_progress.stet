part of range

// Why an encoder's bytes are the coding of its choices. It works from the first choice on, and
// keeps a list of rises, while the format is defined from the last choice back.

// Where an encoder has got to, with no limits on its numbers.
spec data Progress { rises: List<Int>, rise: Int, range: Int }

spec fn at_start() -> Progress { Progress { rises: [], rise: 0, range: u64.max_value() } }

spec fn Progress.next(self, choice: Choice) -> Progress {
  kept = cut(@range, choice)
  rise = @rise + kept.rise
  if kept.range >= min_range { return Progress { rises: @rises, rise, range: kept.range } }
  Progress { rises: @rises + [rise], rise: 0, range: kept.range * min_range }
}

spec fn Progress.after(self, choices: [Choice]) -> Progress {
  last = choices.last() else return self
  @after(choices[..choices.size - 1]).next(last)
}

spec fn Progress.all_rises(self) -> List<Int> { @rises + [@rise] }

proof fn one_after_another(from: Progress, first: [Choice], second: [Choice]) {
  claim from.after(first + second) == from.after(first).after(second)
  decreases second.size

  if not second.is_empty() { one_after_another(from, first, second[..second.size - 1]) }
}

// Each rise is 32 bits further down the fraction than the one before it.
spec fn sum_of(rises: [Int]) -> Tail {
  if rises.size <= 1 { return Tail { offset: rises.first() else 0, bytes: [] } }
  sum_of(rises[1..]).before_top_up(rises[0])
}

proof fn rises_make_the_tail(from: Progress, choices: [Choice]) {
  spec all = from.after(choices).all_rises()
  spec tail = tail_for(from.range, choices)
  claim from.rises.size < all.size and all[..from.rises.size] == from.rises
  claim sum_of(all[from.rises.size..])
    == Tail { offset: from.rise + tail.offset, bytes: tail.bytes }

  decreases choices.size

  if not choices.is_empty() {
    next = from.next(choices[0])
    one_after_another(from, [choices[0]], choices[1..])
    rises_make_the_tail(next, choices[1..])
  }
}

// A lane's tape is padded with choices that change nothing.
proof fn padding_changes_nothing(from: Progress, padding: [Choice]) {
  require from.range >= min_range, every choice in padding { choice == no_choice }
  claim from.after(padding) == from
}

proof fn stays_wide(from: Progress, choices: [Choice]) {
  require from.range >= min_range, are_choices(choices)
  claim from.after(choices).range >= min_range
}

proof fn tape_grows(earlier: Encoder, later: Encoder, more: [Choice]) {
  require are_choices(more), later.progress() == earlier.progress()
  require later.tape[..later.count] == earlier.tape[..earlier.count] + more
  require later.choices == earlier.choices + more
  claim later.adds(earlier, more)

  one_after_another(earlier.progress(), earlier.tape[..earlier.count], more)
  one_after_another(at_start(), earlier.choices, more)
}

// Items whose bits aren't set add no rises.
proof fn pass_over(
  encoders: [Encoder],
  padded: [Encoder],
  start: Int,
  from: Int,
  to: Int,
  risen: Rows,
  topped_up: Bits,
) {
  require start >= 0, 0 <= from <= to, have_rises_to(encoders, padded, start * lanes + from)
  require every item in from..to {
    is_noted(padded, start, item, risen, topped_up) and not is_set(topped_up, item)
  }

  claim have_rises_to(encoders, padded, start * lanes + to)
  decreases to - from

  if from < to {
    pass_over(encoders, padded, start, from, to - 1, risen, topped_up)
  }
}
