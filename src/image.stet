// Puts an image together, and reads it back.
part image_check, proofs/image

import cores
import file_changes { Writer }
import io
import ./blocks { Block, Entry, Purpose }
import ./index { Damage, PackedGroup, Index, Location }
import ./layout { Layout }
import ./source { Changed, Source }
import ./versions

// An image that's being put together, with a block for each group and the size that it would have.
pub type Draft {
  pub readonly layout: Layout,
  pub readonly blocks: List<Block>,
  pub readonly size: Size,
}
  claim @blocks.size == @layout.groups.size
  claim @size == index.head_size(@layout) + @blocks.sum(block => Int(block.entry.packed_size))

pub fn Draft.new(take layout: Layout, take packed: List<Block>) -> Draft {
  require packed.size == layout.groups.size
  claim result.layout == layout and result.blocks == packed

  size = index.encoded_size(layout) + packed.sum(block => Int(block.entry.packed_size))
  Draft { layout, blocks: packed, size }
}

pub spec fn Draft.is_fit_for(self, purpose: Purpose) -> Bool {
  every block in @blocks { block.is_fit_for(purpose) }
}

// Returns the most bytes that a group could take, if the image were to stay within `limit`.
pub fn Draft.room_for(self, group: Size, limit: Int) -> Int {
  limit - @size + @blocks[group].entry.packed_size
}

// Replaces a group's block, unless the image would then have more than `limit` bytes.
pub fn Draft.replace_within(edit self, limit: Int, group: Size, take block: Block) {
  require group < @blocks.size
  claim @size <= limit or identical(self, old self)
  claim if old @size - (old @blocks[group]).entry.packed_size + (old block).entry.packed_size
      <= limit {
    @blocks[group] == old block
  }

  size = @size - @blocks[group].entry.packed_size + block.entry.packed_size
  if size > limit { return }
  @blocks[group] = block
  @size = size
}

pub fn Draft.contents(self) -> Index {
  claim @has_index(result)

  Index.new(versions.current, @layout, @blocks.map(block => block.entry))
}

// Whether this is the index that its image would have.
pub spec fn Draft.has_index(self, contents: Index) -> Bool {
  contents.version == versions.current
    and contents.layout == @layout
    and contents.entries == @blocks.map(block => block.entry)
    and contents.image_size() == @size
}

// An image's bytes, which are its header and index and then its blocks.
pub data Image { head: List<u8>, blocks: List<Block> }

pub fn Image.size(self) -> Size {
  claim result == @byte_count()

  @head.size + @blocks.sum(block => block.packed.size)
}

pub spec fn Image.byte_count(self) -> Int { @head.size + @blocks.sum(block => block.packed.size) }

// Whether this is the image's index, and describes its blocks.
pub spec fn Image.has_index(self, contents: Index) -> Bool {
  contents.listing().is_written_in(@head)
    and contents.image_size() == @byte_count()
    and contents.entries == @blocks.map(block => block.entry)
}

pub fn Image.bytes(self) -> List<u8> {
  claim result == @head + packed_bytes(@blocks) and result.size == @byte_count()

  proof sizes_add_up(@blocks)
  @head + @blocks.flat_map(block => copy block.packed)
}

pub spec fn packed_bytes(all: [Block]) -> List<u8> { all.flat_map(block => block.packed) }

pub fn Image.save(take self, path: Path) {
  // It writes the image's bytes and nothing else, and only by calls that replace a file whole.
  claim never uses files except [file_changes.save_by_writer, Image.write, io.save]
  claim Image.write.calls.size <= 1
  claim before Image.write(written, _) { written == self }
  claim before io.save(_, whole, _) { whole == @bytes() }
  claim if succeeds { Image.write returned _ or io.save returned _ }

  // A device has to be given all of its bytes at once.
  file_changes.save_by_writer(
    path,
    out => @write(edit out),
  ) catch io.Error { reason: :invalid, .. } {
    io.save(path, @bytes())
  }
}

fn Image.write(self, edit out: Writer) {
  // It writes the head and then each block, once and in order.
  claim never uses files except [Writer.add]
  claim before Writer.add(_, part) {
    done = Writer.add.calls.size
    if done == 0 {
      part == @head
    } else {
      done <= @blocks.size and part == @blocks[done - 1].packed
    }
  }

  claim if succeeds {
    Writer.add.calls.size == 1 + @blocks.size and Writer.add never failed
  }

  out.add(@head)
  for block in @blocks { out.add(block.packed) }
}

// Returns the image, after checking that every page reads back from it.
pub fn Draft.assemble(take self, program: Source) -> Image {
  proved require @is_fit_for(:image)
  claim if succeeds {
    result.byte_count() == old @size and result.blocks == old @blocks
  }

  claim if succeeds {
    index.listing_of(versions.current, @layout, @blocks.map(block => block.entry))
      .is_written_in(result.head)
  }

  claim if succeeds and result.bytes() returns whole { index.decode(whole, whole.size) succeeds }
  claim every original: List<u8> {
    if succeeds
        and program.holds(original)
        and result.bytes() returns whole
        and index.decode(whole, whole.size) returns contents {
      is_image_of(whole, contents, original)
    }
  }

  head = index.encode(versions.current, @layout, @blocks.map(block => block.entry))
  image = Image { head, blocks: take @blocks }
  if not holds_program(image, program) {
    if program is :file(_, _) { fail Changed {} }
    panic("the image doesn't unpack to the program")
  }

  image
}

// Whether an image that has this index has every page of a program, and no others.
pub spec fn is_image_of(image: [u8], contents: Index, program: [u8]) -> Bool {
  opaque
  contents.layout.paging.program_size == program.size
    and every page in 0..contents.layout.places.size {
      has_page(image, contents, page, contents.layout.paging.page_of(program, page))
    }
}

// What a group of an image unpacks to, or none if it's damaged.
pub spec fn group_in(image: [u8], contents: Index, group: Int) -> List<u8>? {
  if not (0 <= group < contents.entries.size) { return none }
  (entry, start) = (contents.entries[group], contents.offsets[group])
  if start + entry.packed_size > image.size { return none }
  blocks.unpack(
    contents.version,
    entry,
    image[start..start + entry.packed_size],
    contents.layout.group_size(group),
  )
}

// Whether an image that has this index has `bytes` for a page. `pack` is proved to make this true
// of the program's pages, and `read` and `unpack` to give the bytes that it's true of.
pub spec fn has_page(image: [u8], contents: Index, page: Int, bytes: [u8]) -> Bool {
  0 <= page < contents.layout.places.size
    and group_in(image, contents, contents.layout.places[page].group) is some(unpacked)
    and contents.layout.is_page_in(unpacked, page, bytes)
}

// Reads an image's index, and none of its groups.
pub fn read_index(packed: Source) -> Index {
  claim never panics
  claim if succeeds { result.image_size() == packed.size() }
  claim every image: List<u8> {
    if packed.holds(image) and index.decode(image, image.size) fails _ { fails }
  }

  claim every image: List<u8> {
    if packed.holds(image) and index.decode(image, image.size) returns contents {
      fails io.Error or (succeeds and result == contents)
    }
  }

  head = read_head(packed)
  prove every image: List<u8> {
    if packed.holds(image) { index.decodes_like(head, image) }
  } by {
    index.head_is_enough(head, image)
  }

  index.decode(head, packed.size())
}

// Reads an image's header and index.
fn read_head(packed: Source) -> List<u8> {
  claim every image: List<u8> {
    if packed.holds(image) and index.size_from_header(image, image.size) returns size {
      fails io.Error or (succeeds and result.is_prefix_of(image) and result.size == size)
    }
  }

  claim every image: List<u8> {
    if packed.holds(image) and index.size_from_header(image, image.size) fails _ { fails }
  }

  header = packed.part(0, min(index.header_size, packed.size()))
  prove every image: List<u8> {
    if packed.holds(image) {
      index.version_of(header) == index.version_of(image) and header.le64(8) == image.le64(8)
    }
  }

  packed.part(0, index.size_from_header(header, packed.size()))
}

pub data NoSuchPage { page_count: Size }

pub fn read_page(packed: Source, page: Size) -> List<u8> {
  claim never panics

  // It refuses a damaged index, and otherwise gives the page's own bytes or nothing.
  claim every image: List<u8> {
    if packed.holds(image) and index.decode(image, image.size) fails _ { fails }
  }

  claim every image: List<u8> {
    if succeeds and packed.holds(image) and index.decode(image, image.size) returns contents {
      has_page(image, contents, page, result)
    }
  }

  // If the index and that page's group are sound, then only the disk can stop it.
  claim every image: List<u8> {
    if packed.holds(image)
        and index.decode(image, image.size) returns contents
        and page < contents.layout.places.size
        and group_in(image, contents, contents.layout.places[page].group) is not none {
      succeeds or fails io.Error
    }
  }

  // Besides the index, it reads only the group that holds the page, and unpacks at most that one.
  claim never uses files except [locate, read_group]
  claim read_group.calls.size <= 1 and blocks.unpack.calls.size <= 1
  claim before read_group(_, group) {
    every image: List<u8> {
      if packed.holds(image) and index.decode(image, image.size) returns contents {
        page < contents.layout.places.size and group == contents.locate(page).group
      }
    }
  }

  location = locate(packed, page)
  unpacked = read_group(packed, location.group)
  bytes = unpacked.chunk_up_to(location.slot, location.page_size)
  prove every image: List<u8> {
    if packed.holds(image) and index.decode(image, image.size) returns contents {
      contents.layout.is_page_in(unpacked, page, bytes)
    }
  } by {
    if index.decode(image, image.size) returns found { layout.page_fits_group(found.layout, page) }
  }

  copy bytes
}

// Checks an image's index, and returns where it puts a page.
fn locate(packed: Source, page: Size) -> Location {
  claim never panics
  claim if succeeds { result.is_inside(packed.size()) }

  // It reads nothing but the header, and as much as that says the index has.
  claim never uses files except [Source.read]
  claim before Source.read(_, at, into) {
    every image: List<u8> {
      at + into.size <= index.header_size
        or not packed.holds(image)
        or (image.le64(8) is some(size) and at + into.size <= index.header_size + size)
    }
  }

  claim every image: List<u8> {
    if packed.holds(image) and index.decode(image, image.size) fails _ { fails }
  }

  claim every image: List<u8> {
    if packed.holds(image) and index.decode(image, image.size) returns contents {
      if succeeds {
        page < contents.layout.places.size and result == contents.locate(page)
      } else {
        fails io.Error or page >= contents.layout.places.size
      }
    }
  }

  if index.look_up(packed, page) is some(location) { return location }

  // The slow way says what's wrong.
  contents = read_index(packed)
  page_count = contents.layout.places.size
  if page >= page_count { fail NoSuchPage { page_count } }
  contents.locate(page)
}

// Reads one group of an image, and unpacks it.
pub fn read_group(packed: Source, group: PackedGroup) -> List<u8> {
  proved require group.is_inside(packed.size())
  claim never uses files except [Source.part]
  claim Source.part.calls.size <= 1
  claim before Source.part(_, at, size) { at == group.offset and size == group.entry.packed_size }
  claim if succeeds {
    result.size == group.unpacked_size
      and group.version.group_checksum_of(result) == group.entry.checksum
  }

  claim every image: List<u8> {
    if packed.holds(image) {
      if succeeds {
        group_at(image, group) == result
      } else {
        fails io.Error
          or (fails Damage.bad_group(number)
            and number == group.number
            and group_at(image, group) is none)
      }
    }
  }

  unpack_group(group, packed.part(group.offset, group.entry.packed_size))
}

fn unpack_group(group: PackedGroup, block: [u8]) -> List<u8> fails Damage {
  blocks.unpack(group.version, group.entry, block, group.unpacked_size)
    else fail :bad_group(group.number)
}

pub spec fn group_at(image: [u8], group: PackedGroup) -> List<u8>? {
  block = try image.slice(group.offset, group.offset + group.entry.packed_size)
  blocks.unpack(group.version, group.entry, block, group.unpacked_size)
}
