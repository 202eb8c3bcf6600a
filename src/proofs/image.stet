part of image

// Why an image has every page of a program, if each of its blocks unpacks to that group's pages.

proof fn sizes_add_up(all: [Block]) {
  claim packed_bytes(all).size == all.sum(block => block.packed.size)
}

proof fn groups_make_an_image(image: Image, whole: [u8], contents: Index, program: [u8]) {
  require whole == image.head + packed_bytes(image.blocks)
  require contents.offsets[0] == image.head.size
  require contents.entries.map(entry => Int(entry.packed_size))
    == image.blocks.map(block => block.packed.size)
  require contents.layout.paging.program_size == program.size
  require every group in 0..contents.entries.size {
    is_group_of(contents, group, image.blocks, program)
  }

  claim is_image_of(whole, contents, program)

  prove every group in 0..contents.entries.size {
    appears_at(whole, image.blocks[group].packed, contents.offsets[group])
      and contents.offsets[group + 1] == contents.offsets[group] + image.blocks[group].packed.size
  } by {
    block_is_at_its_offset(image.blocks, contents.entries, group)
  }

  prove every page in 0..contents.layout.places.size {
    has_page(whole, contents, page, contents.layout.paging.page_of(program, page))
  } by {
    unfold is_group_of(contents, contents.layout.places[page].group, image.blocks, program)
  }
}

proof fn block_is_at_its_offset(all: [Block], entries: [Entry], group: Int) {
  require entries.map(entry => Int(entry.packed_size)) == all.map(block => block.packed.size)
  require 0 <= group < all.size
  claim appears_at(packed_bytes(all), all[group].packed, index.packed_total(entries[..group]))
  claim index.packed_total(entries[..group + 1])
    == index.packed_total(entries[..group]) + all[group].packed.size

  sizes_add_up(all[..group])
}
