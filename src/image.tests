import codec
import system { FakeDisk }
import ./blocks { Coder }
import ./layout { Paging }
import ./samples
import ./unpacking

fn in_memory(bytes: [u8]) -> Source { :bytes(copy bytes) }

// Returns an image with a group for each coder.
fn three_groups(program: [u8]) -> Image {
  paging = Paging { program_size: program.size, page_size: 200 }
  layout = Layout.of(paging, [[1, 4], [0, 3], [2]]) else panic("that's a layout")
  gathered = List.filled_by(3, group => layout.gather(group, in_memory(program)))
  var draft = Draft.new(layout, gathered.map(bytes => samples.pack(bytes, :tight)))
  for group, coder in Coder.all {
    draft.replace_within(2000, group, samples.pack(gathered[group], coder))
  }

  draft.assemble(in_memory(program))
}

test "the check before an image is written notices a wrong program" {
  program = samples.code(900)
  image = three_groups(program)
  expect not holds_program(image, in_memory(program + [0]))
  expect not holds_program(image, in_memory(program[..899]))
  for at in [0, 450, 899] {
    var other = copy program
    other[at] ^= 1
    expect not holds_program(image, in_memory(other))
  }
}

test "the check before an image is written notices a block without its bytes" {
  program = samples.code(900)
  var image = three_groups(program)
  image.blocks[0] = blocks.block_of(program[200..400] + program[800..], :stored, program, :sizes)
  expect not holds_program(image, in_memory(program))
}

test "no image is made from a file that changed after it was packed"
    with Fs, Disk, FileInfo, FileControl = FakeDisk.new() {
  program = samples.code(900)
  layout = Layout.in_order(Paging { program_size: 900, page_size: 200 }, 5)
  draft = Draft.new(layout, [samples.pack(program, :tight)])
  io.save("program", program[..899] + [~program[899]])
  expect draft.assemble(source.open("program")) fails Changed {}
}

test "the check before an image is written notices a block that's damaged" {
  program = samples.code(900)
  var image = three_groups(program)
  size = image.blocks[2].packed.size
  image.blocks[2] = blocks.block_of(program[400..600], :tight, samples.noise(size), :image)
  expect not holds_program(image, in_memory(program))
}

test "a flipped bit in any byte of an image is noticed" {
  program = samples.code(900)
  image = three_groups(program).bytes()
  for at in 0..image.size {
    var damaged = copy image
    damaged[at] ^= u8(1) << (at % 8)
    expect unpacking.to_memory(:bytes(damaged)) fails _
  }
}

// A round trip would still pass if a coder's two halves changed together, and old images were lost.
test "an image from the first version still reads" {
  hex = """
    434f4c4450414b011c000000000000001a8a7ceff302800102010102000101350000008de14999023c00
    0000b4f459c0ff1668616e67696e67206f6e207468652077616c6c2e203620677265656e20626f74746c
    6573202500021f352500111f3425000d00188c04441ed7b54d0821cc0d779991a9e5fd0df5deadda4ac8
    13ade48787768957b366adda9b12f968c965172acbe94fad549e7c1326f737a58b6352
    """
  image = codec.from_hex(hex.replace("\n", "")) else panic("that's hexadecimal")
  song = List.filled_by(10, i => "{10 - i} green bottles hanging on the wall. ").join("")
  expect index.decode(image, image.size).entries.map(entry => entry.coder) == [:quick, :tight]
  unpacked = unpacking.to_memory(:bytes(image))
  expect concat([unpacked.page(0), unpacked.page(1), unpacked.page(2)]) == song.bytes
}

test "of several damaged groups, the first is named, whichever core fails first"
    with Fs, Disk, FileInfo, FileControl = FakeDisk.new() {
  // Each batch has two groups, so group 1 ends one and group 2 starts the next.
  program = List.filled(4 << 15, u8(7))
  layout = Layout.in_order(Paging { program_size: program.size, page_size: 1 << 15 }, 1)
  expect layout.batches(layout.all_groups()) == [[0, 1], [2, 3]]

  block = samples.pack(program[..1 << 15], :quick)
  var image = Draft.new(layout, List.filled(4, block)).assemble(in_memory(program)).bytes()
  for offset in index.decode(image, image.size).offsets[1..3] { image[offset + 1] ^= 1 }
  io.save("image", image)
  file = io.open("image")
  opened = file.stat()
  packed: Source = :file(file, opened)
  simulate(only: [], () => { expect unpacking.to_memory(packed) fails Damage.bad_group(1) })
}

test "an image that's cut short once it's open gives no page"
    with Fs, Disk, FileInfo, FileControl = FakeDisk.new() {
  image = three_groups(samples.code(900)).bytes()
  io.save("image", image)
  packed = source.open("image")
  io.open_to_write("image").resize(each(10, 30, image.size - 1))
  expect read_page(packed, 2) fails Changed {}
}

test "unpacking to a file refuses a damaged image itself, without holding the program"
    with Fs, Disk, FileInfo, FileControl = FakeDisk.new() {
  // Group 1 has page 0, so it's unpacked before group 0.
  var image = three_groups(samples.code(900)).bytes()
  for offset in index.decode(image, image.size).offsets[..2] { image[offset + 1] ^= 1 }
  expect unpacking.to_file(in_memory(image), "whole") fails Damage.bad_group(0)
}
