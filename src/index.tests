// Two groups of a program with 14 bytes, in pages of 3.
const body: List<u8> = [14, 3, 2]
  + [2, 1, 2]
  + [3, 0, 1, 0]
  + [1, 4, 0, 0, 0, 0xdd, 0xcc, 0xbb, 0xaa]
  + [2, 7, 0, 0, 0, 1, 0, 0, 0]

const image_size = 20 + 28 + 4 + 7

test "the format, worked by hand" {
  index = decode(with_header(body), image_size)
  expect index.layout.paging == Paging { program_size: 14, page_size: 3 }
  expect index.layout.groups == [[1, 4], [0, 2, 3]]
  expect index.entries[0] == Entry { coder: :quick, packed_size: 4, checksum: 0xaabb_ccdd }
  expect index.entries[1] == Entry { coder: :tight, packed_size: 7, checksum: 1 }
  expect index.offsets == [48, 52, 59]

  bytes = encode(index.layout, index.entries)
  expect bytes[..16] == concat(["COLDPAK", [1], [28, 0, 0, 0, 0, 0, 0, 0]]) and bytes[20..] == body
}

test "an image of any other size is refused" {
  for size in 0..2 * image_size {
    if size != image_size { expect decode(with_header(body), size) fails :wrong_size }
  }
}

test "any flipped bit is refused" {
  for bit in 0..8 * (header_size + body.size) {
    var bytes = with_header(body)
    bytes[bit / 8] ^= u8(1) << (bit % 8)
    expect decode(bytes, image_size) fails _
  }
}

test "a forged index is refused, or is one that we could have written" (
  position: u8,
  forged: List<u8>,
) {
  at = Int(position) % body.size
  bytes = with_header(concat([body[..at], forged, body[at + 1..]]))
  index = decode(bytes, bytes.size + 4 + 7) catch _ { return }
  expect encode(index.layout, index.entries) == bytes
}

test "huge numbers are refused before memory is set aside for them" {
  at = each(0..10)
  var huge = List<u8>()
  leb128.put(edit huge, each(u64(1) << 40, u64(1) << 56, u64.max_value()))
  bytes = with_header(concat([body[..at], huge, body[at + 1..]]))
  expect decode(bytes, bytes.size + 4 + 7) fails :bad_index
}
