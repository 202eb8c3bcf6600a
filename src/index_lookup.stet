part of index

// Where one page is, and what it takes to unpack its group.
pub data Location {
  group: Size,
  offset: Size,  // Where the group starts in the image.
  entry: Entry,
  group_size: Size,
  page_size: PageSize,
  slot: Size,
}

pub fn Index.locate(self, page: Size) -> Location {
  require page < @layout.places.size

  Place { group, slot } = @layout.places[page]
  Location {
    group,
    offset: @offsets[group],
    entry: @entries[group],
    group_size: @layout.group_size(group),
    page_size: @layout.paging.page_size,
    slot,
  }
}

// Finds one page without building an Index, which would take far longer than unpacking its group.
// It makes every check that `decode` does, and returns none if one fails or there's no such page.
pub fn look_up(image: Source, page: Size) -> Location? {
  image_size = image.size()
  header = image.part(0, min(header_size, image_size))
  index_size = size_from_header(header, image_size) catch _ { return none }
  var input = Window { unread: header_size, end: index_size }
  input.refill(image)
  paging = Paging {
    program_size: try input.varint(),
    page_size: try PageSize.of(try input.varint()),
  }

  group_count = try input.varint()

  // Each page takes a byte of the index, so these tests keep a false count from filling the memory.
  if not (page < paging.page_count() <= index_size and group_count <= paging.page_count()) {
    return none
  }

  // `listed` has a bit for each page. `last_group` has the last page, which may be short.
  page_count = paging.page_count()
  var listed = List.filled(page_count / 64 + 2, u64(0)), page_counts = List<u16>()
  var wanted: Place? = none, last_group = 0
  page_counts.reserve(group_count)
  for group in 0..group_count {
    input.refill(image)
    count = try GroupPages.of(try input.varint())
    (end, next) = try list_pages(input.bytes[..input.size], input.at, count, edit listed)
    if next > page_count { return none }
    if next == page_count { last_group = group }
    if wanted is none and (listed[page / 64] >> (page % 64)) & 1 == 1 {
      wanted = Place { group, slot: try slot_of(page, input.bytes[input.at..end]) }
    }

    input.at = end
    page_counts.push(u16(count))
  }

  // There are as many pages as there should be, and none is missing, so none is listed twice.
  if page_counts.sum(count => Int(count)) != page_count { return none }
  if listed.sum(word => word.count_ones()) != page_count { return none }

  place = try wanted
  var offset = index_size, found: Location? = none
  for group, count in page_counts {
    input.refill(image)
    entry = try input.entry()
    last_size = if group == last_group {
      paging.size_of(paging.page_count() - 1)
    } else {
      paging.page_size
    }

    group_size = (count - 1) * paging.page_size + last_size
    if entry.packed_size > group_size { return none }
    if group == place.group {
      found = Location {
        group,
        offset,
        entry,
        group_size,
        page_size: paging.page_size,
        slot: place.slot,
      }
    }

    offset += entry.packed_size
  }

  is_whole =
    input.is_finished() and header.le32(header_size - 4) == input.checksum and offset == image_size
  if is_whole { found } else { none }
}

// The part of the index that's being read. It's small, because a short run of the command spends
// much of its time on touching new memory.
type Window {
  bytes: List<u8> = List.filled(window_size, 0),
  at: Size = 0,
  size: Size = 0,
  unread: Size,  // Where the bytes after these are in the image.
  end: Size,
  checksum: u32 = 0,
}

const window_size = 32 << 10
const each_byte: u64 = 0x0101_0101_0101_0101
const max_varint_size = 9
const max_group_record = max_varint_size * (1 + layout.max_group_pages)

// Makes sure that the window has a whole group's pages, or else the rest of the index.
inline fn Window.refill(edit self, image: Source) {
  kept = @size - @at
  if kept >= max_group_record or @unread == @end { return }
  @bytes.copy_items(@at, 0, kept)
  (@at, @size) = (0, min(kept + @end - @unread, window_size))
  image.read(@unread, edit @bytes[kept..@size])
  @checksum = crc.crc32c(@checksum, @bytes[kept..@size])
  @unread += @size - kept
}

fn Window.is_finished(self) -> Bool { @at == @size and @unread == @end }

inline fn Window.varint(edit self) -> Size? {
  (number, end) = try shortest_varint(@bytes[..@size], @at)
  @at = end
  number
}

inline fn Window.entry(edit self) -> Entry? {
  bytes = try @bytes[..@size].slice(@at, @at + entry_size)
  @at += entry_size
  parse_entry(bytes)
}

// Returns a varint and where it ends, unless it has more bytes than it needs.
inline fn shortest_varint(bytes: [u8], at: Size) -> (Size, Size)? {
  if at + 4 <= bytes.size {
    word = Int(bytes.load_le32(at))
    if word & 0x80 == 0 { return (word & 0x7f, at + 1) }
    two = (word & 0x7f) | ((word & 0x7f00) >> 1)
    if word & 0x8000 == 0 and two >= 1 << 7 { return (two, at + 2) }
    three = two | ((word & 0x7f_0000) >> 2)
    if word & 0x80_8000 == 0x8000 and three >= 1 << 14 { return (three, at + 3) }
  }

  (number, size) = try any_shortest_varint(bytes[at..])
  (number, at + size)
}

fn any_shortest_varint(bytes: [u8]) -> (Size, Size)? {
  var number = 0
  for i, byte in bytes.first_items(max_varint_size) {
    number += Int(byte & 127) << (7 * i)
    if byte == 0 and i > 0 { return none }
    if byte < 128 { return (try Size.of(number), i + 1) }
  }

  none
}

// Sets a bit in `listed` for each of a group's pages, which are `count` gaps from `start` on. It
// returns where those end, and one more than the last page.
inline fn list_pages(
  bytes: [u8],
  start: Size,
  count: GroupPages,
  edit listed: [u64],
) -> (Size, Size)? {
  (first, after_first) = try shortest_varint(bytes, start)
  if first >> 6 >= listed.size { return none }
  listed[first >> 6] |= u64(1) << (first & 63)

  // Pages that no run used are close together, and up to eight of those are taken at once.
  var at = after_first, next = first + 1, left = count - 1
  while left > 0 and at + 8 <= bytes.size and next >> 6 < listed.size - 1 {
    taken = min(left, 8)
    mask = u64.max_value() >> (64 - 8 * taken)
    gaps = bytes.load_le64(at) & mask
    if gaps & ~(7 * each_byte) != 0 { break }

    // The product's low half has a running total in each byte, which is a page's offset from
    // `next`. Any spare bytes repeat the last page.
    offsets = (gaps + ((each_byte - 1) & mask)) *% each_byte
    var near: u64 = 0
    for k in 0..8 { near |= u64(1) << ((offsets >> (8 * k)) & 63) }
    listed[next >> 6] |= near <<% (next & 63)
    listed[(next >> 6) + 1] |= (near >> 1) >> (63 - (next & 63))
    (at, next, left) = (at + taken, next + Int(offsets >> 56) + 1, left - taken)
  }

  for _ in 0..left {
    (gap, end) = try shortest_varint(bytes, at)
    page = next + gap
    if page >> 6 >= listed.size { return none }
    listed[page >> 6] |= u64(1) << (page & 63)
    (at, next) = (end, page + 1)
  }

  (at, next)
}

// Returns a page's place among those that a group's gaps list.
fn slot_of(page: Size, gaps: [u8]) -> Size? {
  var at = 0, next = 0, slot = 0
  loop {
    (gap, end) = try shortest_varint(gaps, at)
    if next + gap == page { return slot }
    (at, next, slot) = (end, next + gap + 1, slot + 1)
  }
}
