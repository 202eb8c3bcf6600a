part of index

// How `look_up` reads a group's pages. It keeps no list of them, and only sets a bit for each.

spec fn is_listed(listed: [u64], page: Int) -> Bool {
  0 <= page < 64 * listed.size and has_bit(listed[page / 64], page % 64)
}

inline fn bit_is_set(listed: [u64], page: Size) -> Bool {
  (listed[page / 64] >> (page % 64)) & 1 == 1
}

fn lists_every_page(listed: [u64], page_count: Size) -> Bool {
  proved require page_count / 64 < listed.size
  claim if result {
    every page in 0..page_count { is_listed(listed, page) }
  }

  whole = page_count / 64
  listed[..whole].all(word => word == u64.max_value())
    and every page in 64 * whole..page_count { bit_is_set(listed, page) }
}

// Some pages whose gaps have been read. Those end at `end`, and `next` is one more than the last
// page.
type Run { end: Size, next: Size, pages: ProofOnly<List<Size>> }

spec fn Run.is_read_from(self, bytes: [u8], start: Int) -> Bool {
  0 <= start <= @end <= bytes.size
    and bytes[start..@end] == gap_bytes(@pages)
    and layout.is_rising(@pages)
    and @next == next_after(@pages)
}

// Whether each bit that's new in `listed` is for one of the pages.
spec fn only_adds(listed: [u64], before: [u64], pages: [Int]) -> Bool {
  listed.size == before.size and every page in 0..64 * listed.size {
    if is_listed(listed, page) { is_listed(before, page) or pages.has(page) }
  }
}

// Sets a bit in `listed` for each of a group's pages, which are `count` gaps from `start` on.
inline fn list_pages(bytes: [u8], start: Size, count: GroupPages, edit listed: [u64]) -> Run? {
  proved require start <= bytes.size
  claim if result is some(run) {
    run.pages.size == count
      and run.is_read_from(bytes, start)
      and only_adds(listed, old listed, run.pages)
  }

  var run = Run { end: start, next: 0, pages: proof_only([]) }, left = count - 1
  run = try list_one(bytes, start, run, edit listed)

  // Pages that no run used are close together, and up to eight of those are taken at once.
  while left > 0 and run.end + 8 <= bytes.size and run.next / 64 < listed.size - 1 {
    invariant 0 <= left and run.pages.size + left == count
    invariant run.is_read_from(bytes, start) and only_adds(listed, old listed, run.pages)

    taken = min(left, 8)
    run = list_near(bytes, start, run, taken, edit listed) else break
    left -= taken
  }

  for done in 0..left {
    invariant run.pages.size + left - done == count
    invariant run.is_read_from(bytes, start) and only_adds(listed, old listed, run.pages)

    run = try list_one(bytes, start, run, edit listed)
  }

  run
}

spec fn Run.extends(self, earlier: Run, count: Int) -> Bool {
  @pages.size == earlier.pages.size + count and every page in earlier.pages { @pages.has(page) }
}

inline fn list_one(bytes: [u8], start: Size, run: Run, edit listed: [u64]) -> Run? {
  proved require run.is_read_from(bytes, start)
  claim if result is some(longer) {
    longer.extends(run, 1)
      and longer.is_read_from(bytes, start)
      and only_adds(listed, old listed, longer.pages)
  }

  (gap, end) = try shortest_varint(bytes, run.end)
  page = run.next + gap
  if page / 64 >= listed.size { return none }
  listed[page / 64] |= u64(1) << (page % 64)
  Run { end, next: page + 1, pages: proof_only(run.pages + [page]) }
}

// Takes `count` pages at once. It returns none, and changes nothing, unless each gap is under 8.
inline fn list_near(bytes: [u8], start: Size, run: Run, count: Few, edit listed: [u64]) -> Run? {
  proved require run.is_read_from(bytes, start)
  proved require run.end + 8 <= bytes.size and run.next / 64 < listed.size - 1
  claim if result is some(longer) {
    longer.extends(run, count)
      and longer.is_read_from(bytes, start)
      and only_adds(listed, old listed, longer.pages)
  } else {
    listed == old listed
  }

  word = bytes.load_le64(run.end)
  offsets = try offsets_of(word, count)
  next = run.next
  spec added = range_list(0, count).map(k => next + byte_of(offsets, k))
  spec gaps = bytes[run.end..run.end + count]
  prove every k in 0..8 { byte_of(word, k) == bytes[run.end + k] } by { cases k }
  proof small_gaps(run.pages, added, gaps)

  near = bits_at(offsets)
  prove every bit in 0..64 {
    if has_bit(near, bit) { added.has(next + bit) }
  } by {
    prove every k in 0..8 { added[min(k, count - 1)] == next + byte_of(offsets, k) }
  }

  set_bits(edit listed, next, near)
  Run {
    end: run.end + count,
    next: next + Int(offsets >> 56) + 1,
    pages: proof_only(run.pages + added),
  }
}

type Few = Int where 1 <= it <= 8
const each_byte: u64 = 0x0101_0101_0101_0101

spec fn byte_of(word: u64, k: Int) -> Int {
  if 0 <= k < 8 { Int((word >> (8 * k)) & 255) } else { 0 }
}

// Turns the first `count` bytes from gaps into offsets, if each is under 8. Any spare bytes repeat
// the last offset.
inline fn offsets_of(word: u64, count: Few) -> u64? {
  claim if result is some(offsets) {
    byte_of(offsets, 0) == byte_of(word, 0)
      and (every k in 1..8 {
        byte_of(offsets, k)
          == byte_of(offsets, k - 1) + if k < count { byte_of(word, k) + 1 } else { 0 }
      })
      and (every k in 0..8 {
        byte_of(offsets, k) < 64 and (k >= count or byte_of(word, k) < 8)
      })
  } by bits

  mask = u64.max_value() >> (64 - 8 * count)
  gaps = word & mask
  if gaps & ~(7 * each_byte) != 0 { return none }

  // The product's low half has a running total in each byte.
  (gaps + ((each_byte - 1) & mask)) *% each_byte
}

inline fn bits_at(offsets: u64) -> u64 {
  claim every bit in 0..64 {
    if has_bit(result, bit) {
      any k in 0..8 { byte_of(offsets, k) % 64 == bit }
    }
  } by bits

  var near: u64 = 0
  for k in 0..8 { near |= u64(1) << ((offsets >> (8 * k)) & 63) }
  near
}

// Sets the bit for page `first + k`, for each bit k of `near`.
inline fn set_bits(edit listed: [u64], first: Size, near: u64) {
  proved require first / 64 < listed.size - 1
  claim every page in 0..64 * listed.size {
    if is_listed(listed, page) {
      is_listed(old listed, page) or (0 <= page - first < 64 and has_bit(near, page - first))
    }
  }

  (word, shift) = (first / 64, first % 64)
  (low, high) = (near <<% shift, (near >> 1) >> (63 - shift))
  listed[word] |= low
  listed[word + 1] |= high
}
