part of index

// The format that's described at the top of index.stet, for claims to use. `encode` is proved to
// write it, `decode` to read it, and `look_up` to accept nothing else.

// What an index says.
pub data Listing {
  version: Version,
  paging: Paging,
  groups: List<List<Size>>,
  entries: List<Entry>,
}

pub spec fn listing_of(version: Version, layout: Layout, entries: [Entry]) -> Listing {
  Listing { version, paging: layout.paging, groups: layout.groups, entries }
}

pub spec fn Index.listing(self) -> Listing { listing_of(@version, @layout, @entries) }

// Each page is in exactly one place, and no group takes more room than its pages would.
pub spec fn Listing.is_valid(self) -> Bool {
  layout.is_partition(@groups, @paging.page_count()) and are_valid(@entries, @groups, @paging)
}

spec fn are_valid(entries: [Entry], groups: [List<Int>], paging: Paging) -> Bool {
  entries.size == groups.size and every group in 0..groups.size {
    entries[group].packed_size <= paging.size_of_group(groups[group])
  }
}

// Whether `bytes` start with the header and the index for this listing.
pub spec fn Listing.is_written_in(self, bytes: [u8]) -> Bool {
  body = @body()
  bytes.starts_with(@version.magic)
    and bytes.le64(8) is some(size)
    and size == body.size
    and bytes.le32(16) == @version.index_checksum(crc.crc32c_of(0, body))
    and header_size + body.size <= bytes.size
    and bytes[header_size..header_size + body.size] == body
}

pub spec fn Listing.image_size(self) -> Int { header_size + @body().size + packed_total(@entries) }

// The size of the header and the index together.
pub spec fn head_size(layout: Layout) -> Int {
  header_size + layout_bytes(layout.paging, layout.groups).size + entry_size * layout.groups.size
}

pub spec fn packed_total(entries: [Entry]) -> Int { entries.sum(entry => Int(entry.packed_size)) }

pub spec fn Listing.body(self) -> List<u8> {
  layout_bytes(@paging, @groups) + @entries.flat_map(entry_bytes)
}

spec fn layout_bytes(paging: Paging, groups: [List<Int>]) -> List<u8> {
  paging_bytes(paging) + groups_bytes(groups)
}

spec fn paging_bytes(paging: Paging) -> List<u8> {
  varint(paging.program_size) + varint(paging.page_size)
}

spec fn groups_bytes(groups: [List<Int>]) -> List<u8> {
  varint(groups.size) + groups.flat_map(group_bytes)
}

spec fn group_bytes(pages: [Int]) -> List<u8> { varint(pages.size) + gap_bytes(pages) }

spec fn gap_bytes(pages: [Int]) -> List<u8> {
  last = pages.last() else return []
  earlier = pages[..pages.size - 1]
  gap_bytes(earlier) + varint(last - next_after(earlier))
}

spec fn next_after(pages: [Int]) -> Int {
  if pages.is_empty() { 0 } else { pages[pages.size - 1] + 1 }
}

spec fn entry_bytes(entry: Entry) -> List<u8> {
  [u8(Int(entry.coder))] + word_bytes(entry.packed_size) + word_bytes(entry.checksum)
}

spec fn word_bytes(word: u32) -> List<u8> {
  [u8.wrap(word), u8.wrap(word >> 8), u8.wrap(word >> 16), u8.wrap(word >> 24)]
}

spec fn varint(number: Int) -> List<u8> { leb128.encoding(max(number, 0)) }
