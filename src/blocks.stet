// A group's bytes as an image stores them.
part proofs/blocks

import ./buckets { Buckets }
import ./matches
import ./quick
import ./search
import ./tight
import ./versions { Version }

// An image stores a coder as its position in this list. `stored` is for bytes that don't shrink.
pub type Coder = stored | quick | tight

// What an image's index says of a block. The checksum is of the unpacked bytes, so that it would
// catch a faulty decoder too.
pub data Entry { coder: Coder, packed_size: u32, checksum: u32 }

// `packed` is empty if the block is only wanted for its size.
pub type Block {
  pub readonly entry: Entry,
  pub readonly packed: List<u8>,
  pub readonly original: ProofOnly<List<u8>>,  // The bytes that it was made from.
}
  claim @packed.size <= @entry.packed_size
  claim if @packed.size == @entry.packed_size {
    is_packing_of(versions.current, @entry, @packed, @original)
  }

// What blocks are made for. A baseline is only for comparison, so it needn't keep its bytes.
pub type Purpose = image | sizes

// A block for an image has all the bytes that its entry says it has.
pub spec fn Block.is_fit_for(self, purpose: Purpose) -> Bool {
  purpose is :sizes or @packed.size == @entry.packed_size
}

spec fn is_packing_of(version: Version, entry: Entry, packed: [u8], bytes: [u8]) -> Bool {
  entry.checksum == version.group_checksum_of(bytes) and entry.coder.spells(packed, bytes)
}

// Whether `packed` is in the coder's format, and stands for `bytes`.
pub spec fn Coder.spells(self, packed: [u8], bytes: [u8]) -> Bool {
  opaque
  match self {
    :stored => packed == bytes
    :quick => quick.spells(packed, 0, bytes, 0)
    :tight => tight.spells(packed, bytes)
  }
}

// A group's tight block, and a size that its quick one can't be less than.
pub data Tight { block: Block, quick_floor: Size }

pub spec fn are_tight_for(all: [Tight], purpose: Purpose) -> Bool {
  opaque
  every made in all {
    made.block.is_fit_for(purpose) and made.block.entry.coder != :quick
  }
}

// Packs `count` groups with the tight coder. Many at once are faster than one at a time.
pub fn pack_tight<E>(
  count: Size,
  purpose: Purpose,
  bytes_of: fn(Size) -> List<u8> fails E,
) -> List<Tight> {
  claim if succeeds { result.size == count }
  claim if succeeds { are_tight_for(result, purpose) }

  var scratch = buckets.new(), floors = List<Size>()
  var done: List<Block?> = List.filled(count, none)
  tight.encode_all(
    count,
    i => {
      block = bytes_of(i)
      steps = search.run_far(block, edit scratch.value, prepared => {
        floors.push(quick.size_floor(prepared))
        tight.parse(prepared)
      })

      tight.Parsed.new(block, steps)
    },
    (i, encoded) => {
      invariant every made in done {
        if made is some(block) { block.is_fit_for(purpose) and block.entry.coder != :quick }
      }

      done[i] = block_of(encoded.block, :tight, encoded.packed, purpose)
    },
  )

  List.filled_by(count, i => Tight {
    block: done[i].take() else panic("every block is finished"),
    quick_floor: floors[i],
  })
}

pub type Offer = packed(Block) | too_large(floor: Size)

pub spec fn Block.is_offer_for(self, purpose: Purpose) -> Bool {
  @is_fit_for(purpose) and @entry.coder != :tight
}

// Packs a group with the quick coder. It may give up, if that would take more than `max_size`
// bytes.
pub fn pack_quick(bytes: [u8], max_size: Int, purpose: Purpose, edit scratch: Buckets) -> Offer {
  claim if result is :packed(block) { block.is_offer_for(purpose) and block.original == bytes }

  steps = search.run(bytes, edit scratch, prepared => quick.parse(prepared, max_size)) catch e {
    return :too_large(e.floor)
  }

  :packed(block_of(bytes, :quick, quick.encode(bytes, steps), purpose))
}

// Bytes are stored as they are if their coder didn't make them smaller.
pub fn block_of(bytes: [u8], coder: Coder, packed: [u8], purpose: Purpose) -> Block {
  proved require coder.spells(packed, bytes)
  claim result.entry.packed_size <= bytes.size
    and result.is_fit_for(purpose)
    and result.original == bytes
  claim result.entry.coder == coder or result.entry.coder == :stored

  has_shrunk = packed.size < bytes.size
  kept = if has_shrunk { packed } else { bytes }
  entry = Entry {
    coder: if has_shrunk { coder } else { :stored },
    packed_size: u32(kept.size),
    checksum: versions.current.group_checksum(bytes),
  }

  Block {
    entry,
    packed: if purpose is :image { copy kept } else { [] },
    original: proof_only(bytes),
  }
}

pub type GroupSize = Int where 0 <= it <= matches.max_block_size

// Returns the `size` bytes that were packed, or none if the block is damaged.
pub fn unpack(version: Version, entry: Entry, packed: [u8], size: GroupSize) -> List<u8>? {
  claim never panics
  claim terminates
  claim if result is some(bytes) {
    bytes.size == size and version.group_checksum_of(bytes) == entry.checksum
  }

  claim every original: List<u8> {
    if original.size == size and is_packing_of(version, entry, packed, original) {
      result == original
    }
  }

  var bytes = List.filled(size, u8(0))
  match entry.coder {
    :stored => if packed.size == size { bytes.copy_from(packed) } else { return none }
    :quick => quick.decode(packed, edit bytes) catch _ { return none }
    :tight => tight.decode(packed, edit bytes) catch _ { return none }
  }

  if version.group_checksum(bytes) == entry.checksum { bytes } else { none }
}
