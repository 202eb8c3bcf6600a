// Unpacks a whole image, on all cores.
import cores
import file_changes { Writer }
import ./image
import ./index { Index }
import ./layout { Layout }
import ./source { Source }

// A whole image, with each of its groups unpacked.
pub type Unpacked { pub readonly layout: Layout, groups: List<List<u8>> }

// If several groups are damaged, this fails with the first.
pub fn to_memory(packed: Source) -> Unpacked {
  contents = image.read_index(packed)

  // `cores.map` would cancel an earlier batch that's still reading, and so miss its damage.
  groups = cores.fold(
    contents.layout.batches(contents.layout.all_groups()),
    :in_order,
    List<List<u8>>(),
    batch => unpack_batch(contents, packed, batch),
    (edit done, take batch) => done.append(batch),
  )

  Unpacked { layout: contents.layout, groups }
}

pub fn Unpacked.page(self, page: Size) -> [u8] {
  @layout.page_in(@groups[@layout.places[page].group], page)
}

// Saves the program as it's unpacked, so a group is only held until its last page is written. It
// returns false, and writes nothing, if the image is damaged or the file can't be replaced whole.
pub fn to_file(packed: Source, path: Path) -> Bool {
  contents = image.read_index(packed)
  order = contents.layout.all_groups().sorted_by(group => contents.layout.groups[group][0])
  var has_begun = false
  file_changes.save_by_writer(path, out => {
    has_begun = true
    var done = cores.fold(
      contents.layout.batches(order, max_size: 1 << 20),
      :in_order,
      Output { writer: out.take(), held: List.filled(order.size, []) },
      batch => (copy batch, unpack_batch(contents, packed, batch)),
      (edit output, take result) => {
        (batch, groups) = take result
        for i, bytes in take groups { output.held[batch[i]] = bytes }
        output.write_ready_pages(contents.layout)
      },
    )

    out = done.writer.take()
  }) catch e {
    if e is index.Damage(_) or not has_begun { return false }
    fail e
  }

  true
}

// `held` is empty for a group that hasn't come yet, or that's been written.
type Output { writer: Writer, held: List<List<u8>>, next_page: Size = 0 }

fn Output.write_ready_pages(edit self, layout: Layout) {
  while layout.places.get(@next_page) is some(place) and not @held[place.group].is_empty() {
    @writer.add(layout.page_in(@held[place.group], @next_page))
    if place.slot == layout.groups[place.group].size - 1 { @held[place.group] = [] }
    @next_page += 1
  }
}

fn unpack_batch(contents: Index, packed: Source, batch: [Size]) -> List<List<u8>> {
  batch.map(group => {
    bytes = packed.part(contents.offsets[group], contents.entries[group].packed_size)
    image.unpack_group(contents, group, bytes)
  })
}
