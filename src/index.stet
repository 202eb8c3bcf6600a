// The start of an image, which says where each page is. An image has, with the low byte first:
//
//   8 bytes   "COLDPAK" and the format's version, which is 2
//   8 bytes   the size of the index
//   4 bytes   its CRC-32C, with every bit flipped
//   the index
//     varints   the program's size, the page size and the number of groups
//     varints   for each group, its number of pages, and how many pages it skips before each
//     9 bytes   for each group, its coder, its packed size and the low half of the XXH64 of its
//               unpacked bytes
//   each group's packed bytes, in the same order
//
// An entry has a fixed size so that a change of coder never changes the size of the index.
//
// Version 1 is still read. It has a plain CRC-32C for the index and for each group.
part index_format, index_lookup, index_pages, index_window, proofs/index

import crc
import cursor { Cursor }
import io
import leb128
import ./blocks { Coder, Entry, GroupSize }
import ./layout { GroupPages, Layout, PageSize, Paging, Place }
import ./source { Source }
import ./versions { Version }

const entry_size = 9
pub const header_size = 20

pub type Damage = not_an_image | wrong_size | bad_index | bad_group(Size)

pub Damage is Shown {
  fn text(self) -> LogLine {
    match self {
      :not_an_image => "it isn't an image that this version can read"
      :wrong_size => "the image is cut short, or has bytes after its end"
      :bad_index => "the image's index is damaged"
      :bad_group(group) => "group {group} of the image is damaged"
    }
  }
}

// `offsets` has where each group starts in the image, and then where the image ends.
pub type Index {
  pub readonly version: Version,
  pub readonly layout: Layout,
  pub readonly entries: List<Entry>,
  pub readonly offsets: List<Size>,
} where entries.size == layout.groups.size and offsets.size == entries.size + 1
  claim every group in 0..@entries.size + 1 {
    @offsets[group] == head_size(@layout) + packed_total(@entries[..group])
  }

pub fn Index.new(version: Version, take layout: Layout, take entries: List<Entry>) -> Index {
  require entries.size == layout.groups.size
  claim result.version == version and result.layout == layout and result.entries == entries

  var offsets: List<Size> = [encoded_size(layout)]
  for group, entry in entries {
    invariant offsets.size == group + 1
    invariant every g in 0..group + 1 {
      offsets[g] == head_size(layout) + packed_total(entries[..g])
    }

    offsets.push(offsets[group] + entry.packed_size)
  }

  Index { version, layout, entries, offsets }
}

pub fn Index.image_size(self) -> Size { @offsets[@entries.size] }

// Where one group is in an image, and all that it takes to unpack it.
pub data PackedGroup {
  version: Version,
  number: Size,
  offset: Size,
  entry: Entry,
  unpacked_size: GroupSize,
}

pub spec fn PackedGroup.is_inside(self, image_size: Int) -> Bool {
  @offset + @entry.packed_size <= image_size
}

pub fn Index.group(self, number: Size) -> PackedGroup {
  require number < @entries.size
  claim result.is_inside(@image_size())

  PackedGroup {
    version: @version,
    number,
    offset: @offsets[number],
    entry: @entries[number],
    unpacked_size: @layout.group_size(number),
  }
}

// Where one page is.
pub data Location { group: PackedGroup, slot: Size, page_size: PageSize }

// Whether its group is inside the image, and its slot inside that group.
pub spec fn Location.is_inside(self, image_size: Int) -> Bool {
  @group.is_inside(image_size) and @slot * @page_size < @group.unpacked_size
}

pub fn Index.locate(self, page: Size) -> Location {
  require page < @layout.places.size
  claim result.is_inside(@image_size())

  Place { group, slot } = @layout.places[page]
  Location { group: @group(group), slot, page_size: @layout.paging.page_size }
}

// Returns the size of the header and the index together.
pub fn encoded_size(layout: Layout) -> Size {
  claim result == head_size(layout)

  paging = layout.paging
  start = varint_size(paging.program_size)
    + varint_size(paging.page_size)
    + varint_size(layout.groups.size)
  var size = 0
  for group, pages in layout.groups {
    invariant size == layout.groups[..group].flat_map(group_bytes).size
    invariant size <= 18 * layout.groups[..group].sum(each => each.size)

    size += record_size(pages)
  }

  header_size + start + size + entry_size * layout.groups.size
}

fn record_size(pages: [Size]) -> Size {
  proved require layout.is_group(pages)
  claim result == group_bytes(pages).size and result <= 18 * pages.size

  var size = varint_size(pages.size), next = 0
  for slot, page in pages {
    invariant next == next_after(pages[..slot]) and size <= 9 * (slot + 1)
    invariant size == varint(pages.size).size + gap_bytes(pages[..slot]).size

    size += varint_size(page - next)
    next = page + 1
  }

  size
}

inline fn varint_size(number: Size) -> Size {
  claim result == varint(number).size and result <= max_varint_size

  var size = 1, rest: Int = number
  while rest >= 128 { (size, rest) = (size + 1, rest / 128) }

  size
}

// Returns the header and the index.
pub fn encode(version: Version, layout: Layout, entries: [Entry]) -> List<u8> {
  require entries.size == layout.groups.size
  claim result.size == head_size(layout)
  claim listing_of(version, layout, entries).is_written_in(result)

  var body = encode_layout(layout)
  for group, entry in entries {
    invariant body.size == layout_bytes(layout.paging, layout.groups).size + entry_size * group
    invariant body
      == layout_bytes(layout.paging, layout.groups) + entries[..group].flat_map(entry_bytes)

    body.push(u8(Int(entry.coder)))
    body.put_le32(entry.packed_size)
    body.put_le32(entry.checksum)
  }

  with_header(version, body)
}

fn with_header(version: Version, body: [u8]) -> List<u8> {
  claim result.size == header_size + body.size and result[header_size..] == body
  claim result.starts_with(version.magic) and result.le64(8) == u64(body.size)
  claim result.le32(16) == version.index_checksum(crc.crc32c_of(0, body))

  var bytes = copy version.magic.bytes
  bytes.put_le64(u64(body.size))
  bytes.put_le32(version.index_checksum(crc.crc32c(0, body)))
  bytes.extend(body)
  bytes
}

fn encode_layout(layout: Layout) -> List<u8> {
  claim result == layout_bytes(layout.paging, layout.groups)

  var bytes = List<u8>()
  leb128.put(edit bytes, u64(layout.paging.program_size))
  leb128.put(edit bytes, u64(layout.paging.page_size))
  leb128.put(edit bytes, u64(layout.groups.size))
  for group, pages in layout.groups {
    invariant bytes
      == paging_bytes(layout.paging)
        + varint(layout.groups.size)
        + layout.groups[..group].flat_map(group_bytes)

    put_pages(edit bytes, pages)
  }

  bytes
}

fn put_pages(edit bytes: List<u8>, pages: [Size]) {
  proved require layout.is_rising(pages)
  claim bytes == old bytes + group_bytes(pages)

  leb128.put(edit bytes, u64(pages.size))
  var next = 0
  for slot, page in pages {
    invariant next == next_after(pages[..slot])
    invariant bytes == old bytes + varint(pages.size) + gap_bytes(pages[..slot])

    leb128.put(edit bytes, u64(page - next))
    next = page + 1
  }
}

pub fn version_of(header: [u8]) -> Version? {
  claim every version: Version { (result == version) == header.starts_with(version.magic) }

  Version.all.first_where(version => header.starts_with(version.magic))
}

// Returns the size of the header and the index together, given the image's first bytes.
pub fn size_from_header(header: [u8], image_size: Size) -> Size fails Damage {
  claim if succeeds { header_size <= result <= image_size }

  if version_of(header) is none { fail :not_an_image }
  body_size = header.le64(8) else fail :wrong_size
  if body_size > image_size - header_size { fail :wrong_size }
  header_size + Int(body_size)
}

// Reads the header and the index of an image that has `image_size` bytes in all.
pub fn decode(bytes: [u8], image_size: Size) -> Index fails Damage {
  claim never panics
  claim terminates
  claim if succeeds { result.image_size() == image_size }

  // It accepts every valid index, and says what that says.
  claim every listing: Listing {
    if listing.is_valid() and listing.is_written_in(bytes) and listing.image_size() == image_size {
      succeeds and result.listing() == listing
    }
  }

  version = version_of(bytes) else fail :not_an_image
  body = bytes.slice(header_size, size_from_header(bytes, image_size)) else fail :wrong_size
  if bytes.le32(header_size - 4) != version.index_checksum(crc.crc32c(0, body)) { fail :bad_index }
  (layout, entries) = (read_body(body) catch _ { none }) else fail :bad_index

  prove entries.flat_map(entry_bytes).size == entry_size * entries.size by {
    entries_have_one_size(entries)
  }

  prove every listing: Listing {
    if listing.is_valid() and listing.is_written_in(bytes) {
      body == listing.body() and listing_of(version, layout, entries) == listing
    }
  }

  // This refuses spare bytes and padded varints, which would put every group at the wrong offset.
  if encoded_size(layout) != header_size + body.size { fail :bad_index }
  packed_size = entries.sum(entry => i128(entry.packed_size))
  if packed_size != image_size - header_size - body.size { fail :wrong_size }
  Index.new(version, layout, entries)
}

fn read_body(body: [u8]) -> (Layout, List<Entry>)? {
  claim if succeeds and result is some((layout, entries)) { entries.size == layout.groups.size }
  claim every listing: Listing {
    if listing.is_valid() and body == listing.body() {
      succeeds
        and result is some((layout, entries))
        and listing_of(listing.version, layout, entries) == listing
    }
  }

  var input = cursor.new(body)
  paging = try read_paging(edit input)
  groups = try read_groups(edit input)
  layout = try Layout.of(paging, groups)
  entries = try read_entries(edit input, layout)
  (layout, entries)
}

// Each of these readers claims that if a part's bytes come next, it returns that part and moves
// past them.

fn read_paging(edit input: Cursor) -> Paging? {
  claim every paging: Paging {
    if (old input.rest).starts_with(paging_bytes(paging)) {
      succeeds and result == paging and old input.rest == paging_bytes(paging) + input.rest
    }
  }

  program_size = read_varint(edit input)
  Paging { program_size, page_size: try PageSize.of(read_varint(edit input)) }
}

fn read_groups(edit input: Cursor) -> List<List<Size>>? {
  claim every groups: List<List<Size>> {
    if (every pages in groups { layout.is_group(pages) })
        and (old input.rest).starts_with(groups_bytes(groups)) {
      succeeds and result == groups and old input.rest == groups_bytes(groups) + input.rest
    }
  }

  count = read_varint(edit input)
  var found = List<List<Size>>()
  for group in 0..count {
    invariant found.size == group and group + input.rest.size <= old input.rest.size
    invariant every groups: List<List<Size>> {
      if (every pages in groups { layout.is_group(pages) })
          and (old input.rest).starts_with(groups_bytes(groups)) {
        count == groups.size
          and found == groups[..group]
          and old input.rest == varint(count) + groups[..group].flat_map(group_bytes) + input.rest
      }
    }

    found.push(try read_pages(edit input))
  }

  found
}

fn read_pages(edit input: Cursor) -> List<Size>? {
  claim if succeeds { input.rest.size < old input.rest.size }
  claim every pages: List<Size> {
    if layout.is_group(pages) and (old input.rest).starts_with(group_bytes(pages)) {
      succeeds and result == pages and old input.rest == group_bytes(pages) + input.rest
    }
  }

  count = read_varint(edit input)
  var found = List<Size>(), next = 0
  for slot in 0..count {
    invariant found.size == slot and slot + input.rest.size < old input.rest.size
    invariant next == next_after(found)
    invariant every pages: List<Size> {
      if layout.is_group(pages) and (old input.rest).starts_with(group_bytes(pages)) {
        count == pages.size
          and found == pages[..slot]
          and old input.rest == varint(count) + gap_bytes(pages[..slot]) + input.rest
      }
    }

    prove every pages: List<Size> {
      if layout.is_group(pages) and (old input.rest).starts_with(group_bytes(pages)) {
        input.rest.starts_with(varint(pages[slot] - next))
          and gap_bytes(pages[..slot + 1]) == gap_bytes(pages[..slot]) + varint(pages[slot] - next)
      }
    } by {
      if slot < pages.size { earlier_gaps_come_first(pages, slot + 1) }
    }

    page = try Size.of(next + read_varint(edit input))
    found.push(page)
    next = page + 1
  }

  found
}

fn read_entries(edit input: Cursor, layout: Layout) -> List<Entry>? {
  claim if succeeds and result is some(entries) { entries.size == layout.groups.size }
  claim every entries: List<Entry> {
    if are_valid(entries, layout.groups, layout.paging)
        and old input.rest == entries.flat_map(entry_bytes) {
      succeeds and result == entries
    }
  }

  var found = List<Entry>()
  for group in 0..layout.groups.size {
    invariant found.size == group
    invariant every entries: List<Entry> {
      if are_valid(entries, layout.groups, layout.paging)
          and old input.rest == entries.flat_map(entry_bytes) {
        found == entries[..group] and input.rest == entries[group..].flat_map(entry_bytes)
      }
    }

    entry = try parse_entry(input.bytes(entry_size))
    if entry.packed_size > layout.group_size(group) { return none }
    found.push(entry)
  }

  found
}

inline fn parse_entry(bytes: [u8]) -> Entry? {
  require bytes.size == entry_size
  claim if result is some(entry) { bytes == entry_bytes(entry) }
  claim every entry: Entry {
    if bytes == entry_bytes(entry) { result == entry }
  }

  Entry {
    coder: try Coder.all.get(bytes[0]),
    packed_size: bytes.load_le32(1),
    checksum: bytes.load_le32(5),
  }
}

inline fn read_varint(edit input: Cursor) -> Size {
  claim if succeeds { input.rest.size < old input.rest.size }
  claim every number: Size {
    if (old input.rest).starts_with(varint(number)) {
      succeeds and result == number and old input.rest == varint(number) + input.rest
    }
  }

  input.varint_size()
}
