// Unpacks a whole image, on all cores.
part proofs/unpacking

import cores
import file_changes { Writer }
import ./image
import ./index { Index }
import ./layout { Layout }
import ./source { Source }

// A whole image, with each of its groups unpacked.
pub type Unpacked { pub readonly layout: Layout, groups: List<List<u8>> }
  claim @groups.size == @layout.groups.size
  claim every group in 0..@groups.size {
    @groups[group].size == @layout.paging.size_of_group(@layout.groups[group])
  }

pub spec fn Unpacked.is_from(self, whole: [u8], contents: Index) -> Bool {
  @layout == contents.layout
    and every group in 0..@groups.size { image.group_in(whole, contents, group) == @groups[group] }
}

// If several groups are damaged, this fails with the first.
pub fn to_memory(packed: Source) -> Unpacked {
  claim never panics

  // It has each group as the image does, so it refuses an image with any damage.
  claim every whole: List<u8> {
    if packed.holds(whole) and index.decode(whole, whole.size) fails _ { fails }
  }

  claim every whole: List<u8> {
    if succeeds and packed.holds(whole) and index.decode(whole, whole.size) returns contents {
      result.is_from(whole, contents)
    }
  }

  contents = image.read_index(packed)
  batches = contents.layout.batches(contents.layout.all_groups())
  prove every batch in batches {
    every group in batch { batches.flat_map(each => each).has(group) }
  }

  prove contents.image_size() == packed.size()
  prove every batch in batches {
    every group in batch { group < contents.entries.size }
  }

  unpacked = unpack_batches(contents, packed, batches)
  var groups = List<List<u8>>()
  for i, batch in take unpacked {
    invariant groups.size == batches[..i].flat_map(each => each).size
    invariant are_sizes_right(contents, batches[..i].flat_map(each => each), groups)
    invariant every whole: List<u8> {
      if packed.holds(whole) {
        are_groups_in(whole, contents, batches[..i].flat_map(each => each), groups)
      }
    }

    groups.append(batch)
  }

  prove batches.flat_map(each => each) == range_list(0, contents.entries.size)
  prove every whole: List<u8> {
    if packed.holds(whole) {
      every group in 0..groups.size { image.group_in(whole, contents, group) == groups[group] }
    }
  }

  Unpacked { layout: contents.layout, groups }
}

pub fn Unpacked.page(self, page: Size) -> [u8] {
  require page < @layout.places.size
  claim @layout.is_page_in(@groups[@layout.places[page].group], page, result)

  @layout.page_in(@groups[@layout.places[page].group], page)
}

fn unpack_batches(contents: Index, packed: Source, batches: [List<Size>]) -> List<List<List<u8>>> {
  proved require contents.image_size() == packed.size()
  claim if succeeds {
    result.size == batches.size
      and every i in 0..batches.size { are_sizes_right(contents, batches[i], result[i]) }
  }

  claim every whole: List<u8> {
    if succeeds and packed.holds(whole) {
      every i in 0..batches.size { are_groups_in(whole, contents, batches[i], result[i]) }
    }
  }

  // `cores.map` would cancel an earlier batch that's still reading, and so miss its damage.
  cores.fold(
    batches,
    :in_order,
    List<List<List<u8>>>(),
    batch => unpack_batch(contents, packed, batch),
    (edit done, take batch) => done.push(batch),
  )
}

// Saves the program as it's unpacked, so a group is only held until its last page is written. It
// writes nothing if the image is damaged, and fails with the first damaged group. It returns false
// if the file can't be replaced whole.
pub fn to_file(packed: Source, path: Path) -> Bool {
  // Once it has unpacked anything, it doesn't leave the job to `to_memory`, which holds it all.
  claim if succeeds and not result { write_pages never called }
  claim to_memory never called

  contents = image.read_index(packed)
  var has_begun = false
  file_changes.save_by_writer(path, out => {
    has_begun = true
    _ = write_pages(contents, packed, edit out)
  }) catch e {
    if not has_begun { return false }

    // The groups were taken in the order of their pages, so an earlier one may be damaged too.
    if e is index.Damage(_) { check_groups(contents, packed) }
    fail e
  }

  true
}

// Fails with the first damaged group, if there is one. It keeps nothing that it unpacks.
fn check_groups(contents: Index, packed: Source) {
  proved require contents.image_size() == packed.size()

  _ = cores.fold(
    contents.layout.batches(contents.layout.all_groups()),
    :in_order,
    0,
    batch => unpack_batch(contents, packed, batch).size,
    (edit sound_groups, count) => { sound_groups += count },
  )
}

// For proofs, it returns what it wrote.
fn write_pages(contents: Index, packed: Source, edit out: Writer) -> ProofOnly<List<Written>> {
  proved require contents.image_size() == packed.size()
  claim never uses files except [files.read, Writer.take, PageWriter.write_next_page]
  claim if succeeds { result.size == contents.layout.places.size }
  claim every whole: List<u8> {
    if succeeds and packed.holds(whole) {
      every page in 0..result.size { image.has_page(whole, contents, page, result[page].page) }
    }
  }

  order = contents.layout.all_groups().sorted_by(group => contents.layout.groups[group][0])
  batches = contents.layout.batches(order, max_size: 1 << 20)
  var done = cores.fold(
    batches,
    :in_order,
    PageWriter { writer: out.take(), layout: contents.layout, held: List.filled(order.size, []) },
    batch => Batch { numbers: copy batch, groups: unpack_batch(contents, packed, batch) },
    (edit output, take batch) => output.add(batch),
  )

  prove every whole: List<u8> {
    if packed.holds(whole) {
      every batch in done.given { are_groups_in(whole, contents, batch.numbers, batch.groups) }
    }
  }

  if done.next_page != contents.layout.places.size { panic("every group has come") }
  out = done.writer.take()
  done.written
}

type Batch { numbers: List<Size>, groups: List<List<u8>> }

// `held` is empty for a group that hasn't come yet, or that's been written.
type PageWriter {
  writer: Writer,
  layout: Layout,
  held: List<List<u8>>,
  next_page: Size = 0,
  given: ProofOnly<List<Batch>> = proof_only([]),
  written: ProofOnly<List<Written>> = proof_only([]),
}
  claim @held.size == @layout.groups.size and @written.size == @next_page <= @layout.places.size
  claim every group, bytes in @held { bytes.is_empty() or was_given(@given, group, bytes) }
  claim every page, written in @written {
    was_given(@given, @layout.places[page].group, written.group)
      and is_cut_from(@layout, written, page)
  }

// A page's bytes, and those of the group that it was taken from.
data Written { page: List<u8>, group: List<u8> }

spec fn is_cut_from(layout: Layout, written: Written, page: Int) -> Bool {
  0 <= page < layout.places.size
    and if written.group.size
        == layout.paging.size_of_group(layout.groups[layout.places[page].group]) {
          layout.is_page_in(written.group, page, written.page)
        }
}

spec fn was_given(given: [Batch], group: Int, bytes: [u8]) -> Bool {
  any batch in given {
    any i in 0..min(batch.numbers.size, batch.groups.size) {
      batch.numbers[i] == group and batch.groups[i] == bytes
    }
  }
}

fn PageWriter.add(edit self, take batch: Batch) {
  claim @given == old @given + [batch] and @layout == old @layout

  @given = proof_only(@given + [batch])
  Batch { numbers, groups } = take batch
  for i, bytes in take groups { @held[numbers[i]] = bytes }

  while @layout.places.get(@next_page) is some(place) and not @held[place.group].is_empty() {
    @write_next_page()
    if place.slot == @layout.groups[place.group].size - 1 { @held[place.group] = [] }
  }
}

fn PageWriter.write_next_page(edit self) {
  proved require @next_page < @layout.places.size
    and not @held[@layout.places[@next_page].group].is_empty()
  claim @given == old @given and @layout == old @layout and @held == old @held

  // `written` has just what goes to the file.
  claim never uses files except [Writer.add]
  claim Writer.add.calls.size == 1
  claim if succeeds {
    @written.size == old @written.size + 1
      and @written[..old @written.size] == old @written
      and any Writer.add(_, bytes) returned _ { bytes == @written[@written.size - 1].page }
  }

  group = @held[@layout.places[@next_page].group]
  page = @layout.page_in(group, @next_page)
  @writer.add(page)
  @written = proof_only(@written + [Written { page, group }])
  @next_page += 1
}

fn unpack_batch(contents: Index, packed: Source, batch: [Size]) -> List<List<u8>> {
  proved require contents.image_size() == packed.size()
  claim if succeeds { are_sizes_right(contents, batch, result) }
  claim every whole: List<u8> {
    if succeeds and packed.holds(whole) { are_groups_in(whole, contents, batch, result) }
  }

  batch.map(number => {
    group = contents.group(number)
    prove every whole: List<u8> {
      image.group_at(whole, group) == image.group_in(whole, contents, number)
    }

    image.read_group(packed, group)
  })
}

spec fn are_groups_in(whole: [u8], contents: Index, numbers: [Size], groups: [List<u8>]) -> Bool {
  groups.size == numbers.size
    and every i in 0..groups.size { image.group_in(whole, contents, numbers[i]) == groups[i] }
}

spec fn are_sizes_right(contents: Index, numbers: [Size], groups: [List<u8>]) -> Bool {
  groups.size == numbers.size and every i in 0..groups.size {
    numbers[i] < contents.entries.size
      and groups[i].size == contents.layout.paging.size_of_group(contents.layout.groups[numbers[i]])
  }
}
