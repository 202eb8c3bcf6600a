import random
import system { FakeDisk }
import ./blocks { Coder }
import ./image { Draft }
import ./samples { PlainCache, UnevenLimit, UnevenPage, uneven_layout }

const program: List<u8> = samples.code(49)

fn image_of(bytes: [u8]) -> List<u8> {
  (layout, original) = (uneven_layout(), Source.bytes(copy bytes))
  blocks = layout.all_groups().map(group => {
    samples.pack(layout.gather(group, original), Coder.all[group % 3])
  })

  Draft.new(layout, blocks).assemble(original).bytes()
}

fn page_of(page: Size) -> [u8] { program.chunk_up_to(page, 4) }

// Page 13 is past the end, and `damaged` may be a group that doesn't exist.
fn expect_same_as_plain(pages: [Size], limit: Size, damaged: Size, ready: Trace = []) {
  var bytes = image_of(program)
  if index.decode(bytes, bytes.size).offsets[..6].get(damaged) is some(at) { bytes[at] ^= 1 }
  var server = Server.new(:bytes(bytes), limit)
  var plain = PlainCache { layout: uneven_layout(), limit }
  server.get_ready(ready)
  for page in ready {
    if plain.layout.places[page].group != damaged { plain.get_ready(page) }
  }

  for page in pages {
    reply = server.answer(:page(page))
    if page == 13 {
      expect reply == :error("there's no page 13: the program has 13 pages, counted from 0")
    } else if plain.layout.places[page].group == damaged {
      expect reply == :error("group {damaged} of the image is damaged")
    } else {
      expect reply == :page(page, copy page_of(page))
      plain.serve(page)
    }

    counts = Counts {
      served: plain.served.size,
      groups: plain.unpacked.size,
      unpacked: plain.bytes_of(plain.unpacked),
    }

    expect server.answer(:stats) == :stats(counts, plain.bytes_of(plain.kept))
    expect server.cache.kept.keys().sorted() == plain.kept.sorted()
  }

  // A simulation has no ready groups.
  if plain.ready.is_empty() {
    expect cache.groups_unpacked(plain.layout, plain.served, limit) == plain.unpacked
  }
}

test "it gives the program's pages, and keeps what a plain cache does" (
  pages: List<UnevenPage>,
  limit: UnevenLimit,
) {
  expect_same_as_plain(pages.map(page => page), limit, 6)
}

test "errors leave no mark on a long run, at any limit" {
  var rng = random.new(5)
  for limit in 0..=50 {
    for damaged in 0..=6 {
      expect_same_as_plain(List.filled_by(40, _ => rng.below(14)), limit, damaged)
    }
  }
}

test "with ready groups, it gives the same replies, and keeps what a plain cache does" (
  ready: List<UnevenPage>,
  pages: List<UnevenPage>,
  limit: UnevenLimit,
) {
  expect_same_as_plain(pages.map(page => page), limit, 6, ready.map(page => page))
}

test "ready groups last through a long run, at any limit and whichever group is damaged" {
  var rng = random.new(6)
  for limit in 0..=50 {
    for damaged in 0..=6 {
      ready: Trace = List.filled_by(1 + rng.below(5), _ => rng.below(13))
      expect_same_as_plain(List.filled_by(40, _ => rng.below(14)), limit, damaged, ready)
    }
  }
}

test "any group that's kept without ready groups is kept with them" (
  ready: List<UnevenPage>,
  pages: List<UnevenPage>,
  limit: UnevenLimit,
) {
  var with_none = Server.new(:bytes(image_of(program)), limit)
  var with_ready = Server.new(:bytes(image_of(program)), limit)
  with_ready.get_ready(ready.map(page => page))
  for page in pages {
    expect replies_agree(edit with_none, edit with_ready, :page(page))
    expect with_ready.cache.kept.has(uneven_layout().places[page].group)
      == with_none.cache.kept.has(uneven_layout().places[page].group)
  }
}

test "a group that doesn't fit isn't ready, but a later one may be" {
  var server = Server.new(:bytes(image_of(program)), 36)
  server.get_ready([5, 3, 0, 4, 2])
  expect server.cache.kept.keys() == [0, 1]
  expect server.answer(:stats) == :stats(Counts { groups: 2, unpacked: 20 }, 20)
}

test "nothing is ready if the largest group leaves no room, or is itself too large to keep" {
  var server = Server.new(:bytes(image_of(program)), each(15, 16, 19))
  server.get_ready([3, 2, 10])
  expect server.cache.kept.is_empty()
}

test "groups that are cut off once the index is read aren't ready"
    with Fs, Disk, FileInfo, FileControl = FakeDisk.new() {
  io.save("image", image_of(program))
  var server = Server.new(source.open("image"), cache.no_limit)
  io.open_to_write("image").resize(server.contents.offsets[1])
  server.get_ready([1, 0, 2])
  expect server.answer(:stats) == :stats(Counts { groups: 1, unpacked: 12 }, 12)
  expect server.answer(:page(1)) == :error("the image is cut short, or has bytes after its end")
}

test "a failing disk isn't passed over as if it were damage"
    with Fs, Disk, FileInfo, FileControl = FakeDisk.new() {
  io.save("image", image_of(program))
  var server = Server.new(source.open("image"), cache.no_limit)
  Disk.read_at_yielding.answer_next(:failed(:other))
  expect server.get_ready([0, 1]) fails io.Error { .. }
}

test "an image that's overwritten as far as any byte gives the first program's pages or errors"
    with Fs, Disk, FileInfo, FileControl = FakeDisk.new() {
  (first, second) = (image_of(program), image_of(samples.noise(49)))
  is_cut = each(false, true)
  for end in 0..=second.size {
    io.save("image", first)
    var server = Server.new(source.open("image"), cache.no_limit)
    expect server.answer(:page(0)) is :page(..)

    file = io.open_to_write("image")
    if is_cut { file.resize(0) }
    file.write_at(0, second[..end])
    for page in 0..13 {
      reply = server.answer(:page(page))
      expect reply == :page(page, copy page_of(page))
        or (reply is :error(_) and not [0, 5, 9].has(page))
    }
  }
}
