part of blocks

// That each coder undoes its own work.

// Whichever coder made a block, it unpacks to the bytes that it was made from.
pub proof fn unpacks_to_original(block: Block, size: GroupSize) {
  require block.is_fit_for(:image), size == block.original.size
  claim unpack(versions.current, block.entry, block.packed, size) == block.original
}
