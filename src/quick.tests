import /test/plain/coders as plain
import ./samples { Piece }

fn encoded(block: [u8]) -> List<u8> {
  var scratch = buckets.new()
  steps = search.run(block, edit scratch.value, prepared => parse(prepared, block.size))
  packed = encode(block, steps)
  expect search.run(block, edit scratch.value, size_floor) <= min(packed.size, block.size)
  packed
}

fn decoded(packed: [u8], size: Size) -> List<u8>? {
  var block = List.filled(size, u8(0))
  decode(packed, edit block) catch _ { return none }
  block
}

// Follows the format a byte at a time.
fn plainly_decoded(packed: [u8], size: Size) -> List<u8>? {
  var rest = packed.reversed(), block = List<u8>()
  loop {
    token = try rest.pop()
    count = try plain_count(token / 16, edit rest)
    for _ in 0..count { block.push(try rest.pop()) }
    if rest.is_empty() {
      return if block.size == size { block } else { none }
    }

    low = Int(try rest.pop())
    distance = low + 256 * Int(try rest.pop())
    length = 4 + (try plain_count(token % 16, edit rest))
    for _ in 0..length { block.push(try block.get(block.size - distance)) }
  }
}

fn plain_count(bits: u8, edit rest: List<u8>) -> Int? {
  var count = Int(bits), has_more = bits == 15
  while has_more {
    byte = try rest.pop()
    count += byte
    has_more = byte == 255
  }

  count
}

test "the format, worked by hand" {
  expect encoded("") == [0]
  expect encoded("abcabcabcd") == [0x32, 'a', 'b', 'c', 3, 0, 0x10, 'd']
  expect encoded("z".repeat(1 + 4 + 15 + 255 + 2)) == [0x1f, 'z', 1, 0, 255, 2, 0]
}

test "decoding undoes encoding" (pieces: List<Piece>) {
  block = samples.block_of(pieces)
  packed = encoded(block)
  expect decoded(packed, block.size) == block
  expect plainly_decoded(packed, block.size) == block
}

test "counts and lengths at the edges of their bytes" {
  for size in [0, 1, 14, 15, 16, 19, 20, 21, 269, 270, 271, 274, 275, 276, 525] {
    for block in [samples.noise(size), List.filled(size, u8(7))] {
      expect decoded(encoded(block), size) == block
    }
  }
}

test "a match is used only if its distance fits in two bytes" {
  for distance in [0xffff, 0x10000] {
    block = samples.noise(distance) + samples.noise(1000)
    packed = encoded(block)
    expect (packed.size < block.size) == (distance == 0xffff)
    expect decoded(packed, block.size) == block
  }
}

test "damaged bytes are treated as the plain version treats them" (position: u16, byte: u8?) {
  var packed = encoded(samples.code(300) + List.filled(300, u8(0)) + samples.noise(20))
  at = Int(position) % packed.size
  if byte is some(wrong) { packed[at] = wrong } else { packed.truncate(at) }
  expect decoded(packed, 620) == plainly_decoded(packed, 620)
}

test "it gives the plain encoder's bytes" (pieces: List<Piece>) {
  block = samples.block_of(pieces)
  expect encoded(block) == plain.quick(block)
  expect encode(block, parse(:large(Finder.new(block)), block.size)) == plain.quick(block)
}

test "the floor is the same for both kinds of search, and is close for bytes that don't repeat" {
  block = samples.noise(1000).repeat(3)
  var scratch = buckets.new()
  floor = search.run(block, edit scratch.value, size_floor)
  expect floor == size_floor(:large(Finder.new(block))) and floor > 850
}

test "the floor holds for a huge block's search, with repeats as far back as the coder reaches" {
  // Each four bytes come again, but never with the same ones after them.
  first = samples.noise(each(0xfffe, 0xffff, 0x10000))
  block = first + List.filled_by(first.size, at => if at % 6 == 5 { ~first[at] } else { first[at] })
  expect size_floor(:huge(Finder.sparse(block))) <= min(plain.quick(block).size, block.size)
}

test "a parse only gives up on a block that's too large, and soon does on one that's far too large" {
  block = samples.code(9000)
  prepared: Search = :large(Finder.new(block))
  size = plain.quick(block).size
  expect encode(block, parse(prepared, size)).size == size
  for max_size in [0, size_floor(prepared), size * 3 / 4] {
    expect parse(prepared, max_size) fails TooLarge { .. }
    _ = parse(prepared, max_size) catch e { expect max_size < e.floor <= size }
  }
}
