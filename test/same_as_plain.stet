// Compares the coders with the plain ones on real machine code, which is the built program itself.
import io
import /src/blocks { Coder }
import ./plain/coders

fn main() {
  program = io.read("{Env.get("PROGRAM") else panic("the test runner sets it")}")

  // These sizes are on both sides of 64 KiB, where the way of finding matches changes.
  for size in [1000, 65_535, 65_536, 65_537, 200_000] {
    groups = program.chunks(size).list()
    check(groups.last_items(if size == 65_536 { 40 } else { 4 }), :quick, coders.quick)
    check(groups.last_items(if size == 65_536 { 40 } else { 4 }), :tight, coders.tight)
  }
}

fn check(groups: [[u8]], coder: Coder, plain_encode: fn([u8]) -> List<u8>) {
  for i, block in blocks.pack_all(groups, coder) {
    plain = plain_encode(groups[i])
    if block.packed != if plain.size < groups[i].size { plain[..] } else { groups[i] } {
      panic("a coder differs from the plain one")
    }

    if blocks.unpack(block.entry(), block.packed, groups[i].size) != groups[i] {
      panic("a block doesn't unpack")
    }
  }
}
