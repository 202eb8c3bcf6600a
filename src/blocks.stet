// A group's bytes as an image stores them.
import crc
import ./buckets
import ./quick
import ./search
import ./tight

// An image stores a coder as its position in this list. `stored` is for bytes that don't shrink.
pub type Coder = stored | quick | tight

// What an image's index says of a block. The checksum is of the unpacked bytes, so that it would
// catch a faulty decoder too.
pub data Entry { coder: Coder, packed_size: u32, checksum: u32 }

pub data Block { coder: Coder, packed: List<u8>, checksum: u32 }

pub fn Block.entry(self) -> Entry {
  Entry { coder: @coder, packed_size: u32(@packed.size), checksum: @checksum }
}

// Packs each group's bytes with the coder. Many at once are faster than one at a time.
pub fn pack_all(groups: [[u8]], coder: Coder) -> List<Block> {
  var scratch = buckets.new()
  var packed = match coder {
    :stored => groups.map(bytes => copy bytes)
    :quick =>
      groups.map(bytes => quick.encode(bytes, search.run(bytes, edit scratch.value, quick.parse)))
    :tight => tight.encode_all(groups, i => search.run(groups[i], edit scratch.value, tight.parse))
  }

  List.filled_by(groups.size, i => block_of(groups[i], coder, replace(edit packed[i], [])))
}

// Bytes are stored as they are if their coder didn't make them smaller.
fn block_of(bytes: [u8], coder: Coder, take packed: List<u8>) -> Block {
  claim result.packed.size <= bytes.size

  checksum = crc.crc32c(0, bytes)
  if packed.size >= bytes.size {
    return Block { coder: :stored, packed: copy bytes, checksum }
  }

  Block { coder, packed, checksum }
}

// Returns the `size` bytes that were packed, or none if the block is damaged.
pub fn unpack(entry: Entry, packed: [u8], size: Size) -> List<u8>? {
  claim if result is some(bytes) { crc.crc32c(0, bytes) == entry.checksum }

  var bytes = List.filled(size, u8(0))
  match entry.coder {
    :stored => if packed.size == size { bytes.copy_from(packed) } else { return none }
    :quick => quick.decode(packed, edit bytes) catch _ { return none }
    :tight => tight.decode(packed, edit bytes) catch _ { return none }
  }

  if crc.crc32c(0, bytes) == entry.checksum { bytes } else { none }
}
