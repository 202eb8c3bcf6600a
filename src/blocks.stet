// A group's bytes as an image stores them.
import crc
import ./buckets
import ./quick
import ./search
import ./tight

// An image stores a coder as its position in this list. `stored` is for bytes that don't shrink.
pub type Coder = stored | quick | tight

// What an image's index says of a block. The checksum is of the unpacked bytes, so that it would
// catch a faulty decoder too.
pub data Entry { coder: Coder, packed_size: u32, checksum: u32 }

// `packed` is empty once it's been forgotten.
pub type Block { pub readonly entry: Entry, pub readonly packed: List<u8> }
  claim @packed.size <= @entry.packed_size

// Frees the bytes of a block that's only wanted for its size.
pub fn Block.forget_bytes(edit self) { @packed = [] }

// A group's tight block, and a size that its quick one can't be less than.
pub data Tight { block: Block, quick_floor: Size }

// Packs each group's bytes with the tight coder. Many at once are faster than one at a time.
pub fn pack_tight(groups: [[u8]]) -> List<Tight> {
  var scratch = buckets.new(), floors = List<Size>()
  var packed = tight.encode_all(groups, i => search.run(groups[i], edit scratch.value, prepared => {
    floors.push(quick.size_floor(prepared))
    tight.parse(prepared)
  }))

  List.filled_by(groups.size, i => Tight {
    block: block_of(groups[i], :tight, replace(edit packed[i], [])),
    quick_floor: floors[i],
  })
}

pub type Offer = packed(Block) | too_large(floor: Size)

// Packs each group's bytes with the quick coder. It may give up on one that's over its `max_size`.
pub fn pack_quick(groups: [[u8]], max_size: fn(Size) -> Int) -> List<Offer> {
  var scratch = buckets.new(), offers = List<Offer>()
  for i, bytes in groups {
    steps = search.run(
      bytes,
      edit scratch.value,
      prepared => quick.parse(prepared, max_size(i)),
    ) catch e {
      offers.push(:too_large(e.floor))
      continue
    }

    offers.push(:packed(block_of(bytes, :quick, quick.encode(bytes, steps))))
  }

  offers
}

// Bytes are stored as they are if their coder didn't make them smaller.
pub fn block_of(bytes: [u8], coder: Coder, take packed: List<u8>) -> Block {
  claim result.entry.packed_size <= bytes.size

  has_shrunk = packed.size < bytes.size
  kept = if has_shrunk { packed } else { copy bytes }
  entry = Entry {
    coder: if has_shrunk { coder } else { :stored },
    packed_size: u32(kept.size),
    checksum: crc.crc32c(0, bytes),
  }

  Block { entry, packed: kept }
}

// Returns the `size` bytes that were packed, or none if the block is damaged.
pub fn unpack(entry: Entry, packed: [u8], size: Size) -> List<u8>? {
  claim if result is some(bytes) { crc.crc32c(0, bytes) == entry.checksum }

  var bytes = List.filled(size, u8(0))
  match entry.coder {
    :stored => if packed.size == size { bytes.copy_from(packed) } else { return none }
    :quick => quick.decode(packed, edit bytes) catch _ { return none }
    :tight => tight.decode(packed, edit bytes) catch _ { return none }
  }

  if crc.crc32c(0, bytes) == entry.checksum { bytes } else { none }
}
