// Compares the coders with the plain ones on real machine code, which is the built program itself.
import io
import /src/blocks { Block }
import /src/buckets
import /src/versions
import ./plain/coders

fn main() {
  program = io.read("{Env.get("PROGRAM") else panic("the test runner sets it")}")

  var scratch = buckets.new()

  // These sizes are on both sides of 64 KiB and of 2 MiB, where the way of finding matches changes.
  for size in [1000, 65_535, 65_536, 65_537, 200_000, 2 << 20, (2 << 20) + 1] {
    all = program.chunks(size).list()
    groups = all.last_items(if size == 65_536 { 40 } else { 4 })
    for i, tight in blocks.pack_tight(groups.size, :image, i => copy groups[i]) {
      check(groups[i], tight.block, coders.tight(groups[i], is_huge: groups[i].size > 2 << 20))
      quick_size = min(coders.quick(groups[i]).size, groups[i].size)
      :packed(quick) = blocks.pack_quick(groups[i], quick_size, :image, edit scratch.value)
        else panic("the quick coder gave up on a block that fits")
      check(groups[i], quick, coders.quick(groups[i]))
      if tight.quick_floor > quick_size { panic("a floor is too high") }
    }
  }

  // A huge group may be 3% larger than the full search would make it.
  if program.size <= 2 << 20 { panic("the program is too small to be a huge group") }
  huge_size = blocks.pack_tight(1, :sizes, _ => copy program)[0].block.entry.packed_size
  if 100 * Int(huge_size) > 103 * coders.tight(program).size { panic("a huge group is too large") }
}

fn check(bytes: [u8], block: Block, plain: [u8]) {
  if block.packed != if plain.size < bytes.size { plain } else { bytes } {
    panic("a coder differs from the plain one")
  }

  if blocks.unpack(versions.current, block.entry, block.packed, bytes.size) != bytes {
    panic("a block doesn't unpack")
  }
}
