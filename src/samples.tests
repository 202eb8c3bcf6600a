// Blocks of bytes, traces and a plain cache for the other tests.
import random
import ./blocks { Block, Coder }
import ./buckets
import ./layout { Layout, Paging }
import ./traces { Trace }

// A small count, such as of the pages in a group.
pub type Few = Int where 1 <= it <= 6

// Random bytes seldom repeat, so a generated block is made of pieces that do.
pub type Piece = noise(count: u8) | run(byte: u8, count: u8) | repeat(back: u8, count: u8)

pub fn block_of(pieces: [Piece]) -> List<u8> {
  var block = List<u8>(), rng = random.new(1)
  for piece in pieces {
    match piece {
      :noise(count) => block.append(rng.bytes(count))
      :run(byte, count) => block.grow_by(count, byte)
      :repeat(back, count) => if back < block.size {
        for _ in 0..count { block.push(block[block.size - 1 - back]) }
      }
    }
  }

  block
}

pub fn noise(size: Size) -> List<u8> {
  var rng = random.new(2)
  rng.bytes(size)
}

// Returns bytes that compress about as well as machine code does.
pub fn code(size: Size) -> List<u8> {
  var block = List<u8>(), rng = random.new(3)
  phrases = List.filled_by(24, i => rng.bytes(3 + i % 7))
  while block.size < size {
    block.extend(phrases[rng.below(phrases.size)])
    block.push(u8(8 * rng.below(4)))
  }

  block.truncate(size)
  block
}

pub fn pack(bytes: [u8], coder: Coder) -> Block {
  var scratch = buckets.new()
  match coder {
    :stored => blocks.block_of(bytes, :stored, bytes, :image)
    :tight => blocks.pack_tight(1, :image, _ => copy bytes)[0].block
    :quick => {
      :packed(block) = blocks.pack_quick(bytes, bytes.size, :image, edit scratch.value)
        else panic("no floor is above the size")
      block
    }
  }
}

// A run goes through 16 pages, from some page on, and misses those whose bits are set.
pub data Run { first: FirstPage, missed: u16 }
type FirstPage = Int where 0 <= it <= 5

pub fn Run.trace(self) -> Trace {
  pages: Trace = List.filled_by(16, i => (@first + i) % 16)
  pages.filter(page => (@missed >> page) & 1 == 0)
}

// A slow and obvious cache, which works everything out from the pages served so far.
pub data PlainCache {
  layout: Layout,
  limit: Size,
  served: List<Size> = [],
  kept: List<Size> = [],
  ready: List<Size> = [],
  unpacked: List<Size> = [],
}

pub fn PlainCache.bytes_of(self, groups: [Size]) -> Size {
  groups.sum(group => @layout.groups[group].sum(page => @layout.paging.size_of(page)))
}

fn PlainCache.group_of(self, page: Size) -> Size {
  @layout.groups.find_where(pages => pages.has(page)) else panic("every page has a group")
}

pub fn PlainCache.get_ready(edit self, page: Size) {
  group = @group_of(page)
  total = @bytes_of(@ready + [group])
  if @ready.has(group) or total > @limit { return }
  if @limit < @layout.paging.program_size {
    if F64(total) > 0.75 * F64(@limit) { return }
    if @layout.all_groups().any(other => total + @bytes_of([other]) > @limit) { return }
  }

  @unpacked.push(group)
  @kept.push(group)
  @ready.push(group)
}

pub fn PlainCache.serve(edit self, page: Size) {
  group = @group_of(page)
  if not @kept.has(group) {
    @unpacked.push(group)
    if @bytes_of(@ready + [group]) <= @limit {
      while @bytes_of(@kept + [group]) > @limit { @drop_one() }
      @kept.push(group)
    }
  }

  @served.push(page)
}

fn PlainCache.drop_one(edit self) {
  others = @kept.filter(group => not @ready.has(group))
  finished = others.filter(group => @layout.groups[group].all(page => @served.has(page)))
  candidates = if finished.is_empty() { others } else { finished }
  oldest = candidates.min_by(group => {
    @served.find_last_where(page => @layout.groups[group].has(page)) else panic("it has served")
  }) else panic("something is kept")

  @kept.retain(group => group != oldest)
}

// Twelve pages of 4 bytes and one of 1, in scattered groups of 12, 8, 4, 16, 5 and 4 bytes.
pub fn uneven_layout() -> Layout {
  groups: List<List<Size>> = [[0, 5, 9], [1, 4], [2], [3, 6, 8, 11], [7, 12], [10]]
  Layout.of(Paging { program_size: 49, page_size: 4 }, groups) else panic("that's a layout")
}

pub type UnevenPage = Int where 0 <= it <= 12
pub type UnevenLimit = Int where 0 <= it <= 50
