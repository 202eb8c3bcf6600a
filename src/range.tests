import random
import ./chances { even, even_tree }

// The encoder only has room for the widths that a block's distances need.
type Width = Int where 0 <= it <= count_bits
type Decision = bit(Bool) | number(u8, Depth) | raw(u32, Width)

// Encodes the series side by side.
fn all_encoded(series: [List<Decision>]) -> List<List<u8>> {
  var encoders = List.filled(series.size, Encoder.new())
  var bits: List<Chance> = List.filled(series.size, even)
  var trees = List.filled(series.size, even_tree)
  for at in 0..(series.map(decisions => decisions.size).max() else 0) {
    if not encoders.all(encoder => encoder.has_room()) { make_room(edit encoders) }
    for i, edit encoder in encoders {
      match series[i].get(at) else continue {
        :bit(bit) => encoder.put_bit(edit bits[i], bit)
        :number(number, depth) =>
          encoder.put_number(edit trees[i], depth, Int(number) % (1 << depth))
        :raw(number, width) => encoder.put_raw(Int(number) % (1 << width), width)
      }
    }
  }

  make_room(edit encoders)
  List.filled_by(series.size, i => encoders[i].finish())
}

fn encoded(decisions: [Decision]) -> List<u8> { all_encoded([copy decisions])[0] }

fn expect_round_trip(decisions: [Decision]) {
  packed = encoded(decisions)
  var decoder = Decoder.new(packed), chance: Chance = even, tree = even_tree
  for decision in decisions {
    match decision {
      :bit(bit) => expect decoder.bit(edit chance) == bit
      :number(number, depth) =>
        expect decoder.number(edit tree, depth) == Int(number) % (1 << depth)
      :raw(number, width) => expect decoder.raw(width) == Int(number) % (1 << width)
    }
  }

  expect decoder.is_finished()
}

test "decoding undoes encoding" (decisions: List<Decision>) { expect_round_trip(decisions) }

test "a long series, which has many carries" {
  var rng = random.new(1)
  expect_round_trip(List.filled_by(20_000, i => match i % 3 {
    0 => Decision.bit(rng.chance(0.98))
    1 => Decision.number(u8(255 - rng.below(3)), 4)
    else => Decision.raw(u32.max_value() - u32(rng.below(2)), rng.below(count_bits + 1))
  }))
}

test "a carry passes through bytes that are full" {
  expect add_up([0x0102_ffff_ffff_ffff, 0x1_0000_0007]) == [1, 3, 0, 0, 0, 0, 0, 0, 0, 0, 0, 7]
}

test "a series gives the same bytes in any lane as it does alone" (decisions: List<Decision>) {
  series = List.filled_by(lanes, lane => decisions.first_items(60).repeat(20 + 2 * lane))
  expect all_encoded(series) == series.map(alone => encoded(alone))
}

test "an expected bit takes less than a hundredth of a bit" {
  for bit in [false, true] {
    expect encoded(List.filled(80_000, Decision.bit(bit))).size < 100
  }
}

test "bytes that no encoder writes are refused" {
  expect Decoder.new([0, 0, 0]) fails Malformed {}
  expect Decoder.new([u8(255); 8]) fails Malformed {}

  // The range doesn't divide evenly, and this fraction is in the part that's left over.
  packed: List<u8> = [255, 255, 255, 255, 255, 255, 255, 254]
  var decoder = Decoder.new(packed)
  expect decoder.raw(8) fails Malformed {}
}
