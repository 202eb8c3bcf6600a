part of index

// That the index reads back, and the facts about its bytes that its readers' proofs need.

// Decoding undoes encoding, unless a group is larger than its pages.
pub proof fn reads_back(index: Index) {
  require every group, entry in index.entries {
    entry.packed_size <= index.layout.group_size(group)
  }

  claim decode(encode(index.version, index.layout, index.entries), index.image_size()).listing()
    == index.listing()

  entries_have_one_size(index.entries)
}

// Whether the start of an image gives the same index as the whole, or is refused as that is.
pub spec fn decodes_like(head: [u8], image: [u8]) -> Bool {
  (if decode(head, image.size) returns index {
    decode(image, image.size) returns whole and whole == index
  })
    and (if decode(image, image.size) returns index {
      decode(head, image.size) returns start and start == index
    })
}

pub proof fn head_is_enough(head: [u8], image: [u8]) {
  require head.is_prefix_of(image), size_from_header(image, image.size) == head.size
  claim decodes_like(head, image)
}

// It makes no difference how much of the image comes after the index.
pub proof fn ignores_groups(head: [u8], image: [u8], image_size: Size) {
  require head.is_prefix_of(image)
  claim if decode(head, image_size) returns index { decode(image, image_size) == index }
  claim if decode(image, image_size) returns index
      and size_from_header(image, image_size) <= head.size {
    decode(head, image_size) == index
  }

  unfold decode
  if head.size >= header_size {
    prove head.le64(8) == image.le64(8) and head.le32(16) == image.le32(16)
    if size_from_header(head, image_size) returns size and size <= head.size {
      prove head[header_size..size] == image[header_size..size]
    }
  }
}

// Whether an image starts with this header, and then with what the window has read.
spec fn Window.is_from(self, header: [u8], contents: [u8]) -> Bool {
  header.is_prefix_of(contents) and appears_at(contents, @seen(), header_size)
}

// An image has a listing written in it, if a window has read the whole of that from the image, and
// the header has its size and checksum.
proof fn listing_is_written(listing: Listing, header: [u8], input: Window) {
  require input.is_finished(), input.taken == listing.body()
  require header.size == header_size, header.starts_with(listing.version.magic)
  require header.le64(8) == u64(input.end - header_size)
  require header.le32(16) == listing.version.index_checksum(input.checksum)
  claim every contents: List<u8> {
    if input.is_from(header, contents) { listing.is_written_in(contents) }
  }
}

proof fn earlier_gaps_come_first(pages: [Int], count: Int) {
  require 0 <= count <= pages.size
  claim gap_bytes(pages[..count]).is_prefix_of(gap_bytes(pages))
}

proof fn entries_have_one_size(entries: [Entry]) {
  claim entries.flat_map(entry_bytes).size == entry_size * entries.size
}

// A gap that's under 128 is its own varint.
proof fn small_gaps(pages: [Int], added: [Int], gaps: [u8]) {
  require layout.is_rising(pages), added.size == gaps.size
  require every k in 0..added.size {
    gaps[k] < 128
      and added[k] == gaps[k] + if k == 0 { next_after(pages) } else { added[k - 1] + 1 }
  }

  claim gap_bytes(pages + added) == gap_bytes(pages) + gaps and layout.is_rising(pages + added)
  decreases added.size

  last = added.size - 1
  if last >= 0 { small_gaps(pages, added[..last], gaps[..last]) }
}

proof fn checksum_goes_on(first: [u8], second: [u8]) {
  claim crc.crc32c_of(crc.crc32c_of(0, first), second) == crc.crc32c_of(0, first + second)
}
