import random

// Two groups of a program with 14 bytes, in pages of 3.
const body: List<u8> = [14, 3, 2]
  + [2, 1, 2]
  + [3, 0, 1, 0]
  + [1, 4, 0, 0, 0, 0xdd, 0xcc, 0xbb, 0xaa]
  + [2, 7, 0, 0, 0, 1, 0, 0, 0]

const image_size = 20 + 28 + 4 + 7

test "the format, worked by hand" {
  index = decode(with_header(versions.current, body), image_size)
  expect index.layout.paging == Paging { program_size: 14, page_size: 3 }
  expect index.layout.groups == [[1, 4], [0, 2, 3]]
  expect index.entries[0] == Entry { coder: :quick, packed_size: 4, checksum: 0xaabb_ccdd }
  expect index.entries[1] == Entry { coder: :tight, packed_size: 7, checksum: 1 }
  expect index.offsets == [48, 52, 59]

  bytes = encode(index.version, index.layout, index.entries)
  expect bytes[..16] == concat(["COLDPAK", [2], [28, 0, 0, 0, 0, 0, 0, 0]]) and bytes[20..] == body
  expect bytes.le32(16) == ~crc.crc32c(0, body)
}

test "both versions are read, and a changed version is refused" {
  version = each(Version.all)
  var bytes = with_header(version, body)
  expect decode(bytes, image_size).version == version
  written = bytes[7]
  for number in 0..256 {
    bytes[7] = u8(number)
    decoded = decode(bytes, image_size) catch _ { none }
    expect (decoded is not none) == (number == written)
    expect_same_lookups(bytes, image_size, [0, 4])
  }
}

test "an image of any other size is refused" {
  for size in 0..2 * image_size {
    if size != image_size {
      expect decode(with_header(versions.current, body), size) fails :wrong_size
    }
  }
}

test "any flipped bit is refused" {
  for bit in 0..8 * (header_size + body.size) {
    var bytes = with_header(versions.current, body)
    bytes[bit / 8] ^= u8(1) << (bit % 8)
    expect decode(bytes, image_size) fails _
  }
}

test "a forged index is refused, or is one that we could have written" (
  position: u8,
  forged: List<u8>,
) {
  at = Int(position) % body.size
  bytes = with_header(versions.current, concat([body[..at], forged, body[at + 1..]]))
  index = decode(bytes, bytes.size + 4 + 7) catch _ { return }
  expect encode(index.version, index.layout, index.entries) == bytes
}

test "huge numbers are refused before memory is set aside for them" {
  at = each(0..10)
  var huge = List<u8>()
  leb128.put(edit huge, each(u64(1) << 40, u64(1) << 56, u64.max_value()))
  bytes = with_header(versions.current, concat([body[..at], huge, body[at + 1..]]))
  expect decode(bytes, bytes.size + 4 + 7) fails :bad_index
}

// Expects `look_up` to accept just what `decode` does, and to give the same answers.
fn expect_same_lookups(bytes: [u8], size: Size, pages: [Size]) {
  plain = decode(bytes, size) catch _ { none }
  var padded = copy bytes
  padded.grow_to(size, 0)
  image: Source = :bytes(padded)
  for page in pages {
    expect look_up(image, page)
      == if plain is some(index) and page < index.layout.places.size {
        index.locate(page)
      } else {
        none
      }
  }
}

test "looking up a page agrees with decoding, if any byte is changed, padded or left out" {
  at = each(0..body.size)
  forgeries: List<List<u8>> = [
    [],
    [0],
    [1],
    [2],
    [3],
    [4],
    [5],
    [6],
    [15],
    [128],
    [body[at], 0],
    [body[at] | 128, 0],
  ]
  for forged in forgeries {
    bytes = with_header(versions.current, concat([body[..at], forged, body[at + 1..]]))
    for size in image_size - 8..image_size + 9 {
      if size >= bytes.size { expect_same_lookups(bytes, size, [0, 1, 2, 3, 4, 5]) }
    }
  }

  var damaged = with_header(versions.current, body)
  damaged[header_size + at] ^= 1
  expect_same_lookups(damaged, image_size, [0, 4])
}

// Deals a share of the pages into groups at random, and leaves the rest in order.
fn scattered(page_count: Size, share: F64, group_pages: GroupPages, seed: u64) -> Index {
  var rng = random.new(seed), dealt = List<Size>(), rest = List<Size>()
  for page in 0..page_count {
    if rng.chance(share) { dealt.push(page) } else { rest.push(page) }
  }

  rng.shuffle(edit dealt)
  groups = (dealt + rest).chunks(group_pages).map(pages => pages.sorted())
  paging = Paging { program_size: max(7 * page_count - 3, 0), page_size: 7 }
  planned = Layout.of(paging, groups) else panic("each page is in one group")
  Index.new(versions.current, planned, groups.map(pages => Entry {
    coder: :tight,
    packed_size: u32(7 * pages.size - 3),
    checksum: 5,
  }))
}

test "looking up a page agrees with decoding, for any layout and any forgery" (
  page_count: u8,
  share: u8,
  group_pages: u8,
  position: u16,
  forged: u8?,
) {
  index = scattered(Int(page_count), F64(share) / 255.0, 1 + group_pages % 40, u64(position))
  var forgery = copy encode(index.version, index.layout, index.entries)[header_size..]
  if forged is some(byte) { forgery[Int(position) % forgery.size] = byte }
  expect_same_lookups(
    with_header(versions.current, forgery),
    index.image_size(),
    List.filled_by(Int(page_count) + 1, page => page),
  )
}

test "an index that's larger than the window, with varints of three bytes" {
  index = scattered(40_000, 0.3, each(2, 512), 1)
  expect_same_lookups(encode(index.version, index.layout, index.entries), index.image_size(), [
    0, 1, 20_001, 39_999, 40_000,
  ])
}

// A proof says that `look_up` is right when it answers. If it gave up, `read` would only be slow.
test "a varint of any length is read, unless it's padded or too large" {
  for bits in 0..=57 {
    for number in [(1 << bits) - 1, 1 << bits] {
      var bytes = List<u8>()
      leb128.put(edit bytes, u64(number))
      expected = Size.of(number).map(size => (size, bytes.size))
      expect shortest_varint(bytes, 0) == expected
      expect shortest_varint(bytes + [1, 2, 3], 0) == expected

      bytes[bytes.size - 1] |= 128
      expect shortest_varint(bytes, 0) is none and shortest_varint(bytes + [0, 0, 0], 0) is none
    }
  }
}
