part of image

// The check before an image is saved, which unpacks it and compares each page with the program.
// It's what makes an image right whatever the coders do.

fn holds_program(image: Image, program: Source) -> Bool {
  claim if succeeds and result and image.bytes() returns whole {
    index.decode(whole, whole.size) succeeds
  }

  claim every original: List<u8> {
    if succeeds
        and result
        and program.holds(original)
        and image.bytes() returns whole
        and index.decode(whole, whole.size) returns contents {
      is_image_of(whole, contents, original)
    }
  }

  contents = index.decode(image.head, image.size()) catch _ { return false }
  if contents.layout.paging.program_size != program.size()
      or contents.offsets[0] != image.head.size
      or contents.entries.map(entry => Int(entry.packed_size))
        != image.blocks.map(block => block.packed.size) {
    return false
  }

  if not holds_every_group(contents, image.blocks, program) { return false }

  prove if image.bytes() returns whole { index.decode(whole, whole.size) == contents } by {
    if image.bytes() returns whole { index.ignores_groups(image.head, whole, whole.size) }
  }

  prove every original: List<u8> {
    if program.holds(original) and image.bytes() returns whole {
      is_image_of(whole, contents, original)
    }
  } by {
    if program.holds(original) and image.bytes() returns whole {
      groups_make_an_image(image, whole, contents, original)
    }
  }

  true
}

spec fn unpacked_block(contents: Index, group: Int, all: [Block]) -> List<u8>? {
  if not (0 <= group < min(contents.entries.size, all.size)) { return none }
  blocks.unpack(
    contents.version,
    contents.entries[group],
    all[group].packed,
    contents.layout.group_size(group),
  )
}

// Whether a group's block unpacks to its pages of the program.
spec fn is_group_of(contents: Index, group: Int, all: [Block], program: [u8]) -> Bool {
  opaque
  0 <= group < contents.entries.size
    and unpacked_block(contents, group, all) is some(unpacked)
    and every page in contents.layout.groups[group] {
      contents.layout.is_page_in(unpacked, page, contents.layout.paging.page_of(program, page))
    }
}

fn holds_every_group(contents: Index, all: [Block], program: Source) -> Bool {
  proved require contents.layout.paging.program_size == program.size()
  claim every original: List<u8> {
    if succeeds and result and program.holds(original) {
      every group in 0..contents.entries.size { is_group_of(contents, group, all, original) }
    }
  }

  batches = contents.layout.batches(contents.layout.all_groups())
  prove every group in 0..contents.entries.size {
    any batch in batches { batch.has(group) }
  } by {
    prove batches.flat_map(batch => batch)[group] == group
  }

  verdicts = cores.map(batches, batch => holds_groups(contents, batch, all, program))
  prove every original: List<u8> {
    if program.holds(original) {
      every i in 0..batches.size {
        if verdicts[i] { are_groups_of(contents, batches[i], all, original) }
      }
    }
  }

  not verdicts.has(false)
}

spec fn are_groups_of(contents: Index, batch: [Size], all: [Block], program: [u8]) -> Bool {
  every group in batch { is_group_of(contents, group, all, program) }
}

fn holds_groups(contents: Index, batch: [Size], all: [Block], program: Source) -> Bool {
  proved require contents.layout.paging.program_size == program.size()
  claim every original: List<u8> {
    if succeeds and result and program.holds(original) {
      are_groups_of(contents, batch, all, original)
    }
  }

  batch.all(group => holds_group(contents, group, all, program))
}

fn holds_group(contents: Index, group: Size, all: [Block], program: Source) -> Bool {
  proved require contents.layout.paging.program_size == program.size()
  claim every original: List<u8> {
    if succeeds and result and program.holds(original) {
      is_group_of(contents, group, all, original)
    }
  }

  unpacked = unpack_group(contents.group(group), all[group].packed) catch _ { return false }
  paging = contents.layout.paging
  pages = contents.layout.groups[group]
  for slot, page in pages {
    invariant every original: List<u8> {
      if program.holds(original) {
        every earlier in pages[..slot] {
          contents.layout.is_page_in(unpacked, earlier, paging.page_of(original, earlier))
        }
      }
    }

    wanted = program.part(page * paging.page_size, paging.size_of(page))
    if contents.layout.page_in(unpacked, page) != wanted { return false }
  }

  true
}
