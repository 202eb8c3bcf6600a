import ./samples { Piece, pack }

test "unpacking undoes packing" (pieces: List<Piece>, coder: Coder) {
  bytes = samples.block_of(pieces)
  block = pack(bytes, coder)
  expect unpack(versions.current, block.entry, block.packed, bytes.size) == bytes
}

test "a new block's checksum is the low half of its bytes' XXH64" {
  // That's 0x44bc_2cf5_ad77_0999, by xxHash's own implementation.
  expect pack("abc", each(Coder.all)).entry.checksum == 0xad77_0999
}

test "only bytes that don't shrink are stored as they are" {
  coder = each(Coder.all)
  expect pack(samples.code(1000), coder).entry.coder == coder
  expect pack(samples.noise(1000), coder).entry.coder == :stored
}

test "a damaged block never gives wrong bytes" (coder: Coder, position: u16, byte: u8?) {
  bytes = samples.code(500)
  block = pack(bytes, coder)
  var damaged = copy block.packed
  at = Int(position) % damaged.size
  if byte is some(wrong) { damaged[at] = wrong } else { damaged.truncate(at) }

  // A changed distance may lead to the same bytes, which does no harm.
  if unpack(versions.current, block.entry, damaged, bytes.size) is some(unpacked) {
    expect unpacked == bytes
  }
}

test "the quick coder gives up on a block that can't fit, with a floor that's no more than its size" {
  bytes = samples.code(9000)
  size = Int(pack(bytes, :quick).entry.packed_size)
  var scratch = buckets.new()
  expect pack_quick(bytes, size, :sizes, edit scratch.value) is :packed(_)
  expect pack_quick(bytes, size / 2, :sizes, edit scratch.value) is :too_large(floor)
    and size / 2 < floor <= size
}
