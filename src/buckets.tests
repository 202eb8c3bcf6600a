import ./matches { Finder }
import ./samples { Piece }

fn expect_same_as_chains(edit table: Buckets, block: [u8], max_tries: Tries, to_beat: Position) {
  table.load(block)
  chains = Finder.new(block)
  for at in 0..block.size {
    found = chains.longest(at, matches.Limits { tries: max_tries })
    expect table.longest(at, max_tries, to_beat)
      == if found.length > to_beat { found } else { Match {} }
  }
}

test "it finds what hash chains find, whatever the block before it was" (
  first: List<Piece>,
  second: List<Piece>,
  fours: u8,
  to_beat: u8,
) {
  var table = new()
  for block in [samples.block_of(first), samples.block_of(second)] {
    expect_same_as_chains(
      edit table.value,
      block.first_items(2000),
      4 + Int(fours) % 12 * 4,
      3 + to_beat % 40,
    )
  }
}

test "a match stops at the block's end, though the bytes after it go on" {
  var table = new()
  whole = samples.noise(50).repeat(4)
  for size in reverse 0..=whole.size {
    expect_same_as_chains(edit table.value, whole[..size], 48, 3)
  }
}

test "the largest block, with one hash" {
  var table = new()
  table.value.load(List.filled(max_size, u8(0)))
  expect table.value.longest(1, 48, 3) == Match { distance: 1, length: max_size - 1 }
  expect table.value.longest(max_size - 4, 48, 3) == Match { distance: 1, length: 4 }
}

test "a run of one byte may start and end anywhere" {
  var table = new()
  for before in 0..=stride {
    for length in stride..=stride + 2 * min_length {
      run = List.filled(length, u8(7))
      parts = [samples.noise(before), run, samples.noise(5), run.repeat(2), [1, 7, 7, 7, 1]]
      expect_same_as_chains(edit table.value, parts.flatten(), 48, 3)
    }
  }
}
