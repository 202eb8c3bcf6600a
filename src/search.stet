// A block that's ready to be searched for matches.
import ./buckets { Buckets }
import ./matches { Finder }

pub type Search = small(read Buckets) | large(Finder) | huge(Finder)

// Up to this size, a block gets the full search. Above it, that can take minutes, so it gets a
// shorter one, which finds other matches. So a lower limit would change the bytes that a group of
// up to 2 MiB packs to, and NOTES.md promises that a faster build keeps those.
const max_large_size = 2 << 20

// Passes a search of the block to `use`. A small block's is kept in `scratch`.
pub fn run<R: Owned, E>(block: [u8], edit scratch: Buckets, use: fn(Search) -> R fails E) -> R {
  if block.size > buckets.max_size { return use(:large(Finder.new(block))) }
  scratch.load(block)
  use(:small(scratch))
}

// Like `run`, for a coder whose matches may be any distance back.
pub fn run_far<R: Owned, E>(block: [u8], edit scratch: Buckets, use: fn(Search) -> R fails E) -> R {
  if block.size > max_large_size { return use(:huge(Finder.sparse(block))) }
  run(block, edit scratch, use)
}

pub spec fn Search.block(self) -> [u8] {
  match self {
    :small(table) => table.block()
    :large(finder) | :huge(finder) => finder.block
  }
}

pub fn Search.size(self) -> Size {
  match self {
    :small(table) => table.size
    :large(finder) | :huge(finder) => finder.block.size
  }
}

// Counts the positions from `start` to `end` that have no candidate for a match.
pub fn Search.count_novel(self, start: Size, end: Size) -> Size {
  match self {
    :small(table) => table.count_novel(start, end)
    :large(finder) | :huge(finder) => finder.count_novel(start, end)
  }
}
