part of index

// The part of the index that `look_up` is reading. It's small, because a short run of the command
// spends much of its time on touching new memory.
type Window {
  bytes: List<u8> = List.filled(window_size, 0),
  at: Size = 0,
  size: Size = 0,
  unread: Size,  // Where the bytes after these are in the image.
  end: Size,
  checksum: u32 = 0,
  taken: ProofOnly<List<u8>> = proof_only([]),  // All of the index that's before `at`.
}
  claim @at <= @size <= window_size and @bytes.size == window_size and @unread <= @end
  claim @unread == header_size + @taken.size + @size - @at
  claim @checksum == crc.crc32c_of(0, @taken + @bytes[@at..@size])

const window_size = 32 << 10
const max_varint_size = 9
const max_group_record = max_varint_size * (1 + layout.max_group_pages)

// The bytes of the index that have been read from the image.
spec fn Window.seen(self) -> List<u8> { @taken + @bytes[@at..@size] }

// Whether it's been reading the same index as `earlier` was, and has skipped none of it.
spec fn Window.reads_on_from(self, earlier: Window, image: Source) -> Bool {
  @end == earlier.end and every contents: List<u8> {
    if image.holds(contents) and appears_at(contents, earlier.seen(), header_size) {
      appears_at(contents, @seen(), header_size)
    }
  }
}

// Makes sure that the window has a whole group's pages, or else the rest of the index.
inline fn Window.refill(edit self, image: Source) {
  proved require @end <= image.size()
  claim if succeeds { @taken == old @taken and @reads_on_from(old self, image) }
  claim every contents: List<u8> {
    if image.holds(contents) { succeeds or fails io.Error }
  }

  kept = @size - @at
  if kept >= max_group_record or @unread == @end { return }
  spec before = @seen()
  @bytes.copy_items(@at, 0, kept)
  (@at, @size) = (0, kept)
  size = min(kept + @end - @unread, window_size)
  image.read(@unread, edit @bytes[kept..size])
  proof checksum_goes_on(before, @bytes[kept..size])
  prove @taken + @bytes[..size] == before + @bytes[kept..size]
  @checksum = crc.crc32c(@checksum, @bytes[kept..size])
  @unread += size - kept
  @size = size
}

fn Window.is_finished(self) -> Bool { @at == @size and @unread == @end }

inline fn Window.move_to(edit self, end: Size) {
  proved require @at <= end <= @size
  claim @taken == old @taken + @bytes[old @at..end] and @follows(old self)
  claim @bytes == old @bytes and @size == old @size and @at == end

  @taken = proof_only(@taken + @bytes[@at..end])
  @at = end
}

// Whether only its position has changed.
spec fn Window.follows(self, earlier: Window) -> Bool {
  @seen() == earlier.seen() and @end == earlier.end
}

inline fn Window.varint(edit self) -> Size? {
  claim @follows(old self)
  claim if result is some(number) { @taken == old @taken + varint(number) }

  (number, end) = try shortest_varint(@bytes[..@size], @at)
  @move_to(end)
  number
}

inline fn Window.entry(edit self) -> Entry? {
  claim @follows(old self)
  claim if result is some(entry) { @taken == old @taken + entry_bytes(entry) }

  entry = try parse_entry(try @bytes[..@size].slice(@at, @at + entry_size))
  @move_to(@at + entry_size)
  entry
}

// Returns a varint and where it ends, unless it has more bytes than it needs.
inline fn shortest_varint(bytes: [u8], at: Size) -> (Size, Size)? {
  proved require at <= bytes.size
  claim if result is some((number, end)) {
    at < end <= bytes.size and bytes[at..end] == varint(number)
  }

  if at + 4 <= bytes.size {
    word = Int(bytes.load_le32(at))
    if word & 0x80 == 0 { return (word & 0x7f, at + 1) }
    two = (word & 0x7f) | ((word & 0x7f00) >> 1)
    if word & 0x8000 == 0 and two >= 1 << 7 { return (two, at + 2) }
    three = two | ((word & 0x7f_0000) >> 2)
    if word & 0x80_8000 == 0x8000 and three >= 1 << 14 {
      prove bytes[at] == 128 + three % 128
        and bytes[at + 1] == 128 + three / 128 % 128
        and bytes[at + 2] == three / 128 / 128
        and three < 1 << 21
      return (three, at + 3)
    }
  }

  (number, size) = try any_shortest_varint(bytes[at..])
  (number, at + size)
}

fn any_shortest_varint(bytes: [u8]) -> (Size, Size)? {
  claim if result is some((number, size)) {
    0 < size <= bytes.size and bytes[..size] == varint(number)
  }

  last = try bytes.first_items(max_varint_size).find_where(byte => byte < 128)
  if last > 0 and bytes[last] == 0 { return none }
  var number: Size = bytes[last]
  for i in reverse 0..last {
    invariant bytes[i..last + 1] == varint(number) and (number > 0 or last == 0)

    number = try Size.of(128 * i128(number) + bytes[i] - 128)
  }

  (number, last + 1)
}
