import random
import ./chances { even, even_tree }

type Choice = bit(Bool) | number(u8, Depth) | raw(u32, RawWidth)

fn encoded(choices: [Choice]) -> List<u8> {
  var encoder = Encoder.new(), chance: Chance = even, tree = even_tree
  for choice in choices {
    match choice {
      :bit(bit) => encoder.put_bit(edit chance, bit)
      :number(number, depth) => encoder.put_number(edit tree, depth, Int(number) % (1 << depth))
      :raw(number, width) => encoder.put_raw(Int(number) % (1 << width), width)
    }
  }

  encoder.finish()
}

fn expect_round_trip(choices: [Choice]) {
  packed = encoded(choices)
  var decoder = Decoder.new(packed), chance: Chance = even, tree = even_tree
  for choice in choices {
    match choice {
      :bit(bit) => expect decoder.bit(edit chance) == bit
      :number(number, depth) =>
        expect decoder.number(edit tree, depth) == Int(number) % (1 << depth)
      :raw(number, width) => expect decoder.raw(width) == Int(number) % (1 << width)
    }
  }

  expect decoder.is_finished()
}

test "decoding undoes encoding" (choices: List<Choice>) { expect_round_trip(choices) }

test "a long series, which has many carries" {
  var rng = random.new(1)
  expect_round_trip(List.filled_by(20_000, i => match i % 3 {
    0 => Choice.bit(rng.chance(0.98))
    1 => Choice.number(u8(255 - rng.below(3)), 4)
    else => Choice.raw(u32.max_value() - u32(rng.below(2)), rng.below(31))
  }))
}

test "a carry passes through bytes that are full" {
  var packed: List<u8> = [1, 2, 255, 255]
  carry(edit packed)
  expect packed == [1, 3, 0, 0]
}

test "an expected bit takes less than a hundredth of a bit" {
  for bit in [false, true] {
    expect encoded(List.filled(80_000, Choice.bit(bit))).size < 100
  }
}

test "bytes that no encoder writes are refused" {
  expect Decoder.new([0, 0, 0]) fails Malformed {}
  expect Decoder.new([u8(255); 8]) fails Malformed {}

  // The range doesn't divide evenly, and this fraction is in the part that's left over.
  packed: List<u8> = [255, 255, 255, 255, 255, 255, 255, 254]
  var decoder = Decoder.new(packed)
  expect decoder.raw(8) fails Malformed {}
}
