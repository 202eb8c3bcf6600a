// The start of an image, which says where each page is. An image has, with the low byte first:
//
//   8 bytes   "COLDPAK" and the format's version, which is 1
//   8 bytes   the size of the index
//   4 bytes   its CRC-32C
//   the index
//     varints   the program's size, the page size and the number of groups
//     varints   for each group, its number of pages, and how many pages it skips before each
//     9 bytes   for each group, its coder, its packed size and the CRC-32C of its unpacked bytes
//   each group's packed bytes, in the same order
//
// An entry has a fixed size so that a change of coder never changes the size of the index.
part index_format, index_lookup

import crc
import cursor { Cursor }
import leb128
import ./blocks { Coder, Entry }
import ./layout { GroupPages, Layout, PageSize, Paging, Place }

const magic = "COLDPAK\u{1}"
const entry_size = 9
pub const header_size = 20

pub type Damage = not_an_image | wrong_size | bad_index | bad_group(Size)

pub Damage is Shown {
  fn text(self) -> LogLine {
    match self {
      :not_an_image => "it isn't an image that this version can read"
      :wrong_size => "the image is cut short, or has bytes after its end"
      :bad_index => "the image's index is damaged"
      :bad_group(group) => "group {group} of the image is damaged"
    }
  }
}

// `offsets` has where each group starts in the image, and then where the image ends.
pub type Index {
  pub readonly layout: Layout,
  pub readonly entries: List<Entry>,
  pub readonly offsets: List<Size>,
} where entries.size == layout.groups.size and offsets.size == entries.size + 1
  claim every group in 0..@entries.size + 1 {
    @offsets[group] == encoded_size(@layout) + packed_total(@entries[..group])
  }

pub fn Index.new(take layout: Layout, take entries: List<Entry>) -> Index {
  require entries.size == layout.groups.size
  claim result.layout == layout and result.entries == entries

  var offsets: List<Size> = [encoded_size(layout)]
  for group, entry in entries {
    invariant offsets.size == group + 1
    invariant every g in 0..group + 1 {
      offsets[g] == encoded_size(layout) + packed_total(entries[..g])
    }

    offsets.push(offsets[group] + entry.packed_size)
  }

  Index { layout, entries, offsets }
}

pub fn Index.image_size(self) -> Size { @offsets[@entries.size] }

// Returns the size of the header and the index together.
pub fn encoded_size(layout: Layout) -> Size {
  header_size + encode_layout(layout).size + entry_size * layout.groups.size
}

// Returns the header and the index.
pub fn encode(layout: Layout, entries: [Entry]) -> List<u8> {
  require entries.size == layout.groups.size
  claim result.size == encoded_size(layout)
  claim listing_of(layout, entries).is_written_in(result)

  var body = encode_layout(layout)
  for group, entry in entries {
    invariant body.size == layout_bytes(layout.paging, layout.groups).size + entry_size * group
    invariant body
      == layout_bytes(layout.paging, layout.groups) + entries[..group].flat_map(entry_bytes)

    body.push(u8(Int(entry.coder)))
    body.put_le32(entry.packed_size)
    body.put_le32(entry.checksum)
  }

  with_header(body)
}

fn with_header(body: [u8]) -> List<u8> {
  claim result.size == header_size + body.size and result[header_size..] == body
  claim result.starts_with(magic) and result.le64(8) == u64(body.size)
  claim result.le32(16) == crc.crc32c_of(0, body)

  var bytes = copy magic.bytes
  bytes.put_le64(u64(body.size))
  bytes.put_le32(crc.crc32c(0, body))
  bytes.extend(body)
  bytes
}

fn encode_layout(layout: Layout) -> List<u8> {
  claim result == layout_bytes(layout.paging, layout.groups)

  var bytes = List<u8>()
  leb128.put(edit bytes, u64(layout.paging.program_size))
  leb128.put(edit bytes, u64(layout.paging.page_size))
  leb128.put(edit bytes, u64(layout.groups.size))
  for group, pages in layout.groups {
    invariant bytes
      == counts_bytes(layout.paging, layout.groups.size)
        + layout.groups[..group].flat_map(group_bytes)

    put_pages(edit bytes, pages)
  }

  bytes
}

fn put_pages(edit bytes: List<u8>, pages: [Size]) {
  proved require layout.is_rising(pages)
  claim bytes == old bytes + group_bytes(pages)

  leb128.put(edit bytes, u64(pages.size))
  var next = 0
  for slot, page in pages {
    invariant next == next_after(pages[..slot])
    invariant bytes == old bytes + varint(pages.size) + gap_bytes(pages[..slot])

    leb128.put(edit bytes, u64(page - next))
    next = page + 1
  }
}

// Returns the size of the header and the index together, given the image's first bytes.
pub fn size_from_header(header: [u8], image_size: Size) -> Size fails Damage {
  claim if succeeds { header_size <= result <= image_size }

  if not header.starts_with(magic) { fail :not_an_image }
  body_size = header.le64(magic.size) else fail :wrong_size
  if body_size > image_size - header_size { fail :wrong_size }
  header_size + Int(body_size)
}

// Reads the header and the index of an image that has `image_size` bytes in all.
pub fn decode(bytes: [u8], image_size: Size) -> Index fails Damage {
  body = bytes.slice(header_size, size_from_header(bytes, image_size)) else fail :wrong_size
  if bytes.le32(header_size - 4) != crc.crc32c(0, body) { fail :bad_index }
  index = (read_body(body) catch _ { none }) else fail :bad_index

  // This refuses spare bytes and padded varints, which would put every group at the wrong offset.
  if index.offsets[0] != header_size + body.size { fail :bad_index }
  if index.image_size() != image_size { fail :wrong_size }
  index
}

fn read_body(body: [u8]) -> Index? {
  var input = cursor.new(body)
  program_size = input.varint_size()
  paging = Paging { program_size, page_size: try PageSize.of(input.varint_size()) }

  var groups = List<List<Size>>()
  for _ in 0..input.varint_size() { groups.push(try read_pages(edit input)) }
  layout = try Layout.of(paging, groups)

  var entries = List<Entry>()
  for group in 0..layout.groups.size {
    coder = try Coder.all.get(input.u8())
    packed_size = input.le32()
    if packed_size > layout.group_size(group) { return none }
    entries.push(Entry { coder, packed_size, checksum: input.le32() })
  }

  Index.new(layout, entries)
}

fn read_pages(edit input: Cursor) -> List<Size>? {
  var pages = List<Size>(), next = 0
  for _ in 0..input.varint_size() {
    page = try Size.of(next + input.varint_size())
    pages.push(page)
    next = page + 1
  }

  pages
}
