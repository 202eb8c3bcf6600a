// A block that's ready to be searched for matches. One search serves both coders.
import ./buckets { Buckets }
import ./matches { Finder }

pub type Search = small(read Buckets) | large(Finder)

// Passes a search of the block to `use`. A small block's is kept in `scratch`.
pub fn run<R: Owned>(block: [u8], edit scratch: Buckets, use: fn(Search) -> R) -> R {
  if block.size > buckets.max_size { return use(:large(Finder.new(block))) }
  scratch.load(block)
  use(:small(scratch))
}
