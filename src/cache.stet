// Decides which unpacked groups are kept during a start.
import sorted { SortedMap }
import ./layout { Layout }

// No program's groups add up to more.
pub const no_limit = Size.largest()

// Whether a group has pages that haven't been served, and when it last served one. The kept group
// with the least rank is the first to be dropped.
type Rank = (Bool, Int)

// A ready group has no rank, so it's never dropped.
pub type Kept<T: Copy> { pub readonly value: T, pub readonly size: Size, rank: Rank? }

// Whether it's what was kept before, whatever its rank is now.
pub spec fn Kept.is_same_as<T: Copy>(self, before: Kept<T>?) -> Bool {
  before is some(kept)
    and identical(kept.value, @value)
    and kept.size == @size
    and kept.is_ready() == @is_ready()
}

pub spec fn Kept.is_ready<T: Copy>(self) -> Bool { @rank is none }

// It holds a T for each kept group. `serve` keeps the bytes there, and a simulation keeps nothing.
pub type Cache<T: Copy> {
  pub readonly limit: Size,
  pub readonly size: Size = 0,        // The kept groups' unpacked bytes.
  pub readonly ready_size: Size = 0,  // The ready groups' share of those.
  pub readonly kept: Map<Size, Kept<T>>,
  is_served: List<Bool>,  // For each page.
  unserved: List<Size>,   // For each group, how many of its pages.
  by_rank: SortedMap<Rank, Size>,
  clock: Int = 0,
}
  claim @size == @kept.values().sum(each => each.size) and @size <= @limit
  claim @ready_size == @kept.values().sum(each => if each.is_ready() { each.size } else { 0 })

  // Only a group that has a rank is in line to be dropped.
  claim @by_rank.is_valid()
  claim every rank: Rank {
    if @by_rank.get(rank) is some(group) { @kept.get(group) is some(each) and each.rank == rank }
  }

pub spec fn Cache.is_ready<T: Copy>(self, group: Int) -> Bool {
  @kept.get(group) is some(kept) and kept.is_ready()
}

pub fn Cache.new<T: Copy>(layout: Layout, limit: Size) -> Cache<T> {
  claim result.limit == limit and result.kept.is_empty()

  Cache {
    limit,
    kept: Map(),
    is_served: List.filled(layout.places.size, false),
    unserved: layout.groups.map(pages => pages.size),
    by_rank: SortedMap.new(),
  }
}

// Notes that a group has served one of its pages, whether or not it's kept.
pub fn Cache.mark_served<T: Copy>(edit self, group: Size, page: Size) {
  claim @limit == old @limit and @ready_size == old @ready_size
  claim every other: Size { @kept.has(other) == (old @kept).has(other) }
  claim every other, kept in @kept { kept.is_same_as((old @kept).get(other)) }

  if not @is_served[page] { @unserved[group] -= 1 }
  @is_served[page] = true
  @clock += 1

  edit kept = @kept.get(group) else return
  last_rank = kept.rank else return
  rank = (@unserved[group] > 0, @clock)
  _ = @by_rank.remove(last_rank)
  _ = @by_rank.put(rank, group)
  kept.rank = rank
}

// Whether ready groups may have `total` bytes in all, in a cache with this limit.
pub spec fn may_be_ready(layout: Layout, limit: Int, total: Int) -> Bool {
  if limit >= layout.paging.program_size { return total <= limit }
  4 * total <= 3 * limit
    and every pages in layout.groups { total + layout.paging.size_of_group(pages) <= limit }
}

// Returns the most bytes that ready groups may have in all. They're never dropped, so unless the
// whole program fits, they have to leave room for the other groups.
pub fn ready_limit(layout: Layout, limit: Size) -> Size {
  claim result <= limit
  claim every total: Size {
    if total > 0 { (total <= result) == may_be_ready(layout, limit, total) }
  }

  if limit >= layout.paging.program_size { return limit }
  var most = 3 * limit / 4
  for group in 0..layout.groups.size { most = min(most, limit - layout.group_size(group)) }
  max(most, 0)
}

fn Cache.room<T: Copy>(self) -> Size { @limit - @size }

// Keeps a group for good, though none of its pages has been served.
pub fn Cache.keep_ready<T: Copy>(edit self, group: Size, size: Size, take value: T) {
  require not @kept.has(group), size <= @room()
  claim @limit == old @limit and @size == old @size + size and @is_ready(group)
  claim every other, _ in old @kept { @kept.has(other) }
  claim every other, kept in @kept {
    if other == group {
      identical(kept.value, value) and kept.size == size
    } else {
      kept.is_same_as((old @kept).get(other))
    }
  }

  @kept[group] = Kept { value, size, rank: none }
  @size += size
  @ready_size += size
}

// Keeps a group that has just served a page, unless the ready groups leave too little room for it.
pub fn Cache.keep<T: Copy>(edit self, group: Size, size: Size, take value: T) {
  require not @kept.has(group)
  claim @limit == old @limit and @kept.has(group) == (size <= @limit - @ready_size)
  claim every other, kept in @kept {
    if other == group {
      identical(kept.value, value) and kept.size == size
    } else {
      kept.is_same_as((old @kept).get(other))
    }
  }

  // A ready group is never dropped, and no other is unless that makes room.
  claim every other: Size { @is_ready(other) == (old self).is_ready(other) }
  claim if size > @limit - @ready_size or old @size + size <= @limit {
    every other, _ in old @kept { @kept.has(other) }
  }

  if size > @limit - @ready_size { return }
  while size > @room() {
    invariant every other: Size { @is_ready(other) == (old self).is_ready(other) }

    first = @by_rank.pop_first() else panic("every kept group is ready or has a rank")
    dropped = @kept.swap_remove(first.value) else panic("only kept groups have ranks")
    @size -= dropped.size
  }

  @clock += 1
  rank = (@unserved[group] > 0, @clock)
  _ = @by_rank.put(rank, group)
  @kept[group] = Kept { value, size, rank }
  @size += size
}

// Returns the groups that serving some pages would unpack, in order, and as often as it would.
pub fn groups_unpacked(layout: Layout, pages: [Size], limit: Size) -> List<Size> {
  // `pack` simulates every run many times with no limit, so that's spared the work of ranking.
  if limit >= layout.paging.program_size { return groups_used(layout, pages) }

  var cache: Cache<()> = Cache.new(layout, limit), unpacked = List<Size>()
  for page in pages {
    group = layout.places[page].group
    cache.mark_served(group, page)
    if cache.kept.has(group) { continue }
    unpacked.push(group)
    cache.keep(group, layout.group_size(group), ())
  }

  unpacked
}

pub spec fn is_needed(layout: Layout, pages: [Size], group: Int) -> Bool {
  any page in pages {
    page < layout.places.size and layout.places[page].group == group
  }
}

// Returns the groups that hold some pages, each once, in order of first need.
pub fn groups_used(layout: Layout, pages: [Size]) -> List<Size> {
  claim every page in pages { result.has(layout.places[page].group) }
  claim every group in result { is_needed(layout, pages, group) }

  var is_used = List.filled(layout.groups.size, false), used = List<Size>()
  for page in pages {
    group = layout.places[page].group
    if not is_used[group] { used.push(group) }
    is_used[group] = true
  }

  used
}
