import codec
import crc
import random
import sha256
import system { FakeDisk }
import xxh
import ./blocks { Coder }
import ./layout { Paging }
import ./samples
import ./unpacking

fn in_memory(bytes: [u8]) -> Source { :bytes(copy bytes) }

// Returns an image with a group for each coder.
fn three_groups(program: [u8]) -> Image {
  paging = Paging { program_size: program.size, page_size: 200 }
  layout = Layout.of(paging, [[1, 4], [0, 3], [2]]) else panic("that's a layout")
  gathered = List.filled_by(3, group => layout.gather(group, in_memory(program)))
  var draft = Draft.new(layout, gathered.map(bytes => samples.pack(bytes, :tight)))
  for group, coder in Coder.all {
    draft.replace_within(2000, group, samples.pack(gathered[group], coder))
  }

  draft.assemble(in_memory(program))
}

test "the check before an image is written notices a wrong program" {
  program = samples.code(900)
  image = three_groups(program)
  expect not holds_program(image, in_memory(program + [0]))
  expect not holds_program(image, in_memory(program[..899]))
  for at in [0, 450, 899] {
    var other = copy program
    other[at] ^= 1
    expect not holds_program(image, in_memory(other))
  }
}

test "the check before an image is written notices a block without its bytes" {
  program = samples.code(900)
  var image = three_groups(program)
  image.blocks[0] = blocks.block_of(program[200..400] + program[800..], :stored, program, :sizes)
  expect not holds_program(image, in_memory(program))
}

test "no image is made from a file that changed after it was packed"
    with Fs, Disk, FileInfo, FileControl = FakeDisk.new() {
  program = samples.code(900)
  layout = Layout.in_order(Paging { program_size: 900, page_size: 200 }, 5)
  draft = Draft.new(layout, [samples.pack(program, :tight)])
  io.save("program", program[..899] + [~program[899]])
  expect draft.assemble(source.open("program")) fails Changed {}
}

test "the check before an image is written notices a block that's damaged" {
  program = samples.code(900)
  var image = three_groups(program)
  size = image.blocks[2].packed.size
  image.blocks[2] = blocks.block_of(program[400..600], :tight, samples.noise(size), :image)
  expect not holds_program(image, in_memory(program))
}

test "a flipped bit in any byte of an image is noticed" {
  program = samples.code(900)
  image = three_groups(program).bytes()
  for at in 0..image.size {
    var damaged = copy image
    damaged[at] ^= u8(1) << (at % 8)
    expect unpacking.to_memory(:bytes(damaged)) fails _
  }
}

// The checksum that each page of a program ends with.
type Seal = crc32 | crc32c | crc64 | sum | parity | xxh32 | xxh64 | short_xxh64 | sha256

fn Seal.of(self, bytes: [u8]) -> List<u8> {
  match self {
    :crc32 => copy crc.crc32(0, bytes).le_bytes()[..]
    :crc32c => copy crc.crc32c(0, bytes).le_bytes()[..]
    :crc64 => copy crc.crc64(0, bytes).le_bytes()[..]
    :sum => [u8.wrap(-bytes.sum(byte => Int(byte)))]
    :parity => List.filled_by(8, bit => u8(bytes.count(byte => (byte >> bit) & 1 == 1) % 2))
    :xxh32 => copy xxh.xxh32(bytes).le_bytes()[..]
    :xxh64 => copy xxh.xxh64(bytes).le_bytes()[..]
    :short_xxh64 => copy u32.wrap(xxh.xxh64(bytes)).le_bytes()[..]
    :sha256 => copy sha256.sha256(bytes)[..]
  }
}

type SealedPage = Int where 0 <= it < 8
type SealedGroupPages = Int where 1 <= it <= 8

// Returns the head and the pages of an image that stores eight random pages as they are.
fn sealed_image(
  seal: Seal,
  size: Size,
  group_pages: SealedGroupPages,
  edit rng: random.Rng,
) -> (List<u8>, List<List<u8>>) {
  pages = List.filled_by(8, _ => rng.bytes(size)).map(bytes => bytes + seal.of(bytes))
  program = in_memory(pages.flatten())
  paging = Paging { program_size: program.size(), page_size: pages[0].size }
  layout = Layout.in_order(paging, group_pages)
  stored = layout.all_groups().map(group => samples.pack(layout.gather(group, program), :stored))
  (Draft.new(layout, stored).assemble(program).head, pages)
}

// Each of these leaves every page with a checksum of its own that's right.
type Mishap =
  | swapped(SealedPage, SealedPage)
  | repeated(from: SealedPage, to: SealedPage)
  | foreign(SealedPage)
  | overwritten_from(SealedPage)

test "whole pages in the wrong place are refused, whatever checksum they have of their own" (
  mishap: Mishap,
  size: u8,
  group_pages: SealedGroupPages,
  seed: u64,
) {
  seal = each(Seal.all)
  var rng = random.new(seed)
  (head, pages) = sealed_image(seal, 8 + Int(size), group_pages, edit rng)
  (_, others) = sealed_image(seal, 8 + Int(size), group_pages, edit rng)
  var damaged = copy pages
  match mishap {
    :swapped(first, second) => damaged.swap(first, second)
    :repeated(from, to) => damaged[to] = pages[from]
    :foreign(page) => damaged[page] = others[page]
    :overwritten_from(page) => damaged = pages[..page] + others[page..]
  }

  packed: Source = :bytes(head + damaged.flatten())
  for page in 0..8 {
    group = page / group_pages
    if damaged.chunk_up_to(group, group_pages) == pages.chunk_up_to(group, group_pages) {
      expect read_page(packed, page) == pages[page]
    } else {
      expect read_page(packed, page) fails Damage.bad_group(group)
    }
  }
}

// A round trip would still pass if a coder's two halves changed together, and old images were lost.
test "an image of format version 1 still reads" {
  hex = """
    434f4c4450414b011c000000000000001a8a7ceff302800102010102000101350000008de14999023c00
    0000b4f459c0ff1668616e67696e67206f6e207468652077616c6c2e203620677265656e20626f74746c
    6573202500021f352500111f3425000d00188c04441ed7b54d0821cc0d779991a9e5fd0df5deadda4ac8
    13ade48787768957b366adda9b12f968c965172acbe94fad549e7c1326f737a58b6352
    """
  image = codec.from_hex(hex.replace("\n", "")) else panic("that's hexadecimal")
  song = List.filled_by(10, i => "{10 - i} green bottles hanging on the wall. ").join("")
  expect index.decode(image, image.size).entries.map(entry => entry.coder) == [:quick, :tight]
  unpacked = unpacking.to_memory(:bytes(image))
  expect concat([unpacked.page(0), unpacked.page(1), unpacked.page(2)]) == song.bytes
}

test "of several damaged groups, the first is named, whichever core fails first"
    with Fs, Disk, FileInfo, FileControl = FakeDisk.new() {
  // Each batch has two groups, so group 1 ends one and group 2 starts the next.
  program = List.filled(4 << 15, u8(7))
  layout = Layout.in_order(Paging { program_size: program.size, page_size: 1 << 15 }, 1)
  expect layout.batches(layout.all_groups()) == [[0, 1], [2, 3]]

  block = samples.pack(program[..1 << 15], :quick)
  var image = Draft.new(layout, List.filled(4, block)).assemble(in_memory(program)).bytes()
  for offset in index.decode(image, image.size).offsets[1..3] { image[offset + 1] ^= 1 }
  io.save("image", image)
  file = io.open("image")
  opened = file.stat()
  packed: Source = :file(file, opened)
  simulate(only: [], () => { expect unpacking.to_memory(packed) fails Damage.bad_group(1) })
}

test "an image that's cut short once it's open gives no page"
    with Fs, Disk, FileInfo, FileControl = FakeDisk.new() {
  image = three_groups(samples.code(900)).bytes()
  io.save("image", image)
  packed = source.open("image")
  io.open_to_write("image").resize(each(10, 30, image.size - 1))
  expect read_page(packed, 2) fails Changed {}
}

test "unpacking to a file refuses a damaged image itself, without holding the program"
    with Fs, Disk, FileInfo, FileControl = FakeDisk.new() {
  // Group 1 has page 0, so it's unpacked before group 0.
  var image = three_groups(samples.code(900)).bytes()
  for offset in index.decode(image, image.size).offsets[..2] { image[offset + 1] ^= 1 }
  expect unpacking.to_file(in_memory(image), "whole") fails Damage.bad_group(0)
}
