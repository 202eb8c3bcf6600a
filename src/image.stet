// Puts an image together, and reads it back.
import io
import parallel
import ./blocks { Block, Coder }
import ./index { Damage, Index }
import ./layout { Layout }

// Returns a block for each group.
pub fn pack_groups(program: [u8], layout: Layout, coder: Coder) -> List<Block> {
  parallel.filled_by(layout.groups.size, group => blocks.pack(layout.gather(group, program), coder))
}

// Returns the bytes of an image, after checking that every page reads back from them.
pub fn assemble(program: [u8], layout: Layout, packed: [Block]) -> List<u8> {
  var image = index.encode(layout, packed.map(block => block.entry()))
  for block in packed { image.extend(block.packed) }
  if not holds_program(image, program) { panic("the image doesn't unpack to the program") }
  image
}

fn holds_program(image: [u8], program: [u8]) -> Bool {
  unpacked = unpack(image) catch _ { return false }
  paging = unpacked.layout.paging
  paging.program_size == program.size and every page in 0..paging.page_count() {
    unpacked.page(page) == program.chunk_up_to(page, paging.page_size)
  }
}

// A whole image, with each of its groups unpacked.
pub type Unpacked { pub readonly layout: Layout, groups: List<List<u8>> }

pub fn unpack(image: [u8]) -> Unpacked fails Damage {
  contents = index.decode(image, image.size)
  groups = parallel.filled_by(contents.entries.size, group => {
    unpack_group(contents, group, image[contents.offsets[group]..contents.offsets[group + 1]])
  })

  Unpacked { layout: contents.layout, groups }
}

pub fn Unpacked.page(self, page: Size) -> [u8] {
  @layout.page_in(@groups[@layout.places[page].group], page)
}

fn unpack_group(contents: Index, group: Size, packed: [u8]) -> List<u8> fails Damage {
  blocks.unpack(contents.entries[group], packed, contents.layout.group_size(group))
    else fail :bad_group(group)
}

// Reads an image's index, and none of its groups.
pub fn read_index(file: io.File) -> Index {
  image_size = file.size()
  header = read_part(file, 0, min(index.header_size, image_size))
  index.decode(read_part(file, 0, index.size_from_header(header, image_size)), image_size)
}

pub fn read_page(file: io.File, contents: Index, page: Size) -> List<u8> {
  require page < contents.layout.places.size

  // It reads one group from the file, and unpacks only that one.
  claim read_part.calls.size <= 1 and blocks.unpack.calls.size <= 1
  claim before read_part(_, at, size) {
    at == contents.offsets[contents.layout.places[page].group]
      and size == contents.entries[contents.layout.places[page].group].packed_size
  }

  claim never uses files except [read_part]

  group = contents.layout.places[page].group
  packed = read_part(file, contents.offsets[group], contents.entries[group].packed_size)
  copy contents.layout.page_in(unpack_group(contents, group, packed), page)
}

fn read_part(file: io.File, at: Size, size: Size) -> List<u8> {
  file.read_exact(at, size) else fail Damage.wrong_size
}
