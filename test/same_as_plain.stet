// Compares the coders with the plain ones on real machine code, which is the built program itself.
import io
import /src/blocks { Coder }
import ./plain/coders

fn main() {
  program = io.read("{Env.get("PROGRAM") else panic("the test runner sets it")}")

  // These sizes are on both sides of 64 KiB, where the way of finding matches changes.
  for size in [1000, 65_535, 65_536, 65_537, 200_000] {
    for block in program.chunks(size).list().last_items(if size == 65_536 { 40 } else { 4 }) {
      check(block, :quick, coders.quick(block))
      check(block, :tight, coders.tight(block))
    }
  }
}

fn check(block: [u8], coder: Coder, plain: [u8]) {
  packed = blocks.pack(block, coder)
  if packed.packed != if plain.size < block.size { plain } else { block } {
    panic("a coder differs from the plain one")
  }

  if blocks.unpack(packed.entry(), packed.packed, block.size) != block {
    panic("a block doesn't unpack")
  }
}
