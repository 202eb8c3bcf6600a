import /test/plain/coders as plain
import ./samples { Piece }

fn all_encoded(blocks: [[u8]], steps_of: fn([u8]) -> List<Step>) -> List<List<u8>> {
  var all = List.filled(blocks.size, List<u8>())
  encode_all(
    blocks.size,
    i => Parsed { block: copy blocks[i], steps: steps_of(blocks[i]) },
    (i, encoded) => { all[i] = encoded.packed },
  )
  all
}

fn parse_by_chains(block: [u8]) -> List<Step> { parse(:large(Finder.new(block))) }

fn encoded(block: [u8]) -> List<u8> {
  var scratch = buckets.new()
  all_encoded([block], _ => search.run_far(block, edit scratch.value, parse))[0]
}

fn decoded(packed: [u8], size: Size) -> List<u8>? {
  var block = List.filled(size, u8(0))
  decode(packed, edit block) catch _ { return none }
  block
}

test "decoding undoes encoding" (pieces: List<Piece>) {
  block = samples.block_of(pieces)
  expect decoded(encoded(block), block.size) == block
}

test "lengths and distances at the edges of every slot" {
  for width in 0..30 {
    for code in [(1 << width) - 1, 1 << width, 3 * (1 << width) / 2] {
      length = min(min_length + code, max_length)
      var encoder = Encoder.new(), model = Model {}
      put_length(edit encoder, edit model, :new_match, length)
      put_distance(edit encoder, edit model, code + 1)
      packed = encoder.finish()

      var decoder = Decoder.new(packed), fresh = Model {}
      expect read_length(edit decoder, edit fresh, :new_match) == length
      expect read_distance(edit decoder, edit fresh) == code + 1
    }
  }
}

test "a run that's longer than the longest match" {
  block = List.filled(max_length + 10, u8(0))
  packed = encoded(block)
  expect packed.size < 32 and decoded(packed, block.size) == block
}

test "it's much tighter than the quick coder" {
  block = samples.code(16384)
  expect encoded(block).size * 5 < plain.quick(block).size * 4
}

test "the wrong size, or bytes after the end, are refused" {
  packed = encoded(samples.code(500))
  expect decoded(packed, 499) is none and decoded(packed, 501) is none
  expect decoded(packed + [0], 500) is none
}

test "damaged bytes never decode to the same block" (position: u16, byte: u8?) {
  block = samples.code(600) + List.filled(300, u8(0)) + samples.noise(20)
  packed = encoded(block)
  var damaged = copy packed
  at = Int(position) % packed.size
  if byte is some(wrong) { damaged[at] = wrong } else { damaged.truncate(at) }
  expect (decoded(damaged, block.size) == block) == (damaged == packed)
}

test "it gives the plain encoder's bytes" (pieces: List<Piece>) {
  block = samples.block_of(pieces)
  expect encoded(block) == plain.tight(block)
  expect all_encoded([block], parse_by_chains)[0] == plain.tight(block)
}

fn parse_as_huge(block: [u8]) -> List<Step> { parse(:huge(Finder.sparse(block))) }

test "a huge block's search gives the plain encoder's bytes, and they read back" (
  pieces: List<Piece>,
) {
  block = samples.block_of(pieces)
  packed = all_encoded([block], parse_as_huge)[0]
  expect packed == plain.tight(block, is_huge: true) and decoded(packed, block.size) == block
}

test "a huge block's repeats are found from one end to the other" {
  half = samples.noise(3 << 20)
  var scratch = buckets.new()
  steps = search.run_far(half + half, edit scratch.value, parse)
  expect steps.sum(step => Int(step.length)) > half.size - 100
}

test "blocks of many sizes give the same bytes side by side as they do alone" {
  whole = samples.code(3000) + samples.noise(500) + List.filled(500, u8(0))
  blocks = List.filled_by(40, i => whole[i * 997 % 2000..].first_items(i * 701 % 2500))
  packed = all_encoded(blocks, parse_by_chains)
  expect packed == blocks.map(block => plain.tight(block))
}
