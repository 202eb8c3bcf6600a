// Which pages of a program are in which group.
part proofs/layout

import ./source { Source }

// With these limits a group has at most 1 GiB, which is the most that a coder takes.
pub type PageSize = Int where 1 <= it <= 1 << 21
pub type GroupPages = Int where 1 <= it <= max_group_pages
pub const max_group_pages = 512

// How a program divides into pages. The last page may be short.
pub data Paging { program_size: Size, page_size: PageSize }

pub fn Paging.page_count(self) -> Size {
  claim (result - 1) * @page_size < @program_size <= result * @page_size

  @program_size.ceil_div(@page_size)
}

pub fn Paging.size_of(self, page: Size) -> Size {
  require page * @page_size < @program_size

  min(@page_size, @program_size - page * @page_size)
}

// A page's bytes in a program.
pub spec fn Paging.page_of(self, program: [u8], page: Int) -> [u8] {
  start = page * @page_size
  if 0 <= start <= program.size {
    program[start..min(start + @page_size, program.size)]
  } else {
    []
  }
}

// A page's group, and its position among that group's pages.
pub data Place { group: Size, slot: Size }

pub type Layout {
  pub readonly paging: Paging,
  pub readonly groups: List<List<Size>>,
  pub readonly places: List<Place>,
}
  // Every page of the program is stored at its place.
  claim @places.size == @paging.page_count()
  claim every page in 0..@places.size { is_stored_at(@groups, @places[page], page) }

  // No page is stored anywhere else.
  claim every group in 0..@groups.size {
    every slot in 0..@groups[group].size {
      @groups[group][slot] < @places.size and @places[@groups[group][slot]] == Place { group, slot }
    }
  }

  // A group's pages are in rising order, so a short page can only be the last in its group.
  claim is_partition(@groups, @places.size)

pub spec fn is_rising(pages: [Int]) -> Bool {
  every j in 0..pages.size {
    0 <= pages[j] and every i in 0..j { pages[i] < pages[j] }
  }
}

pub spec fn is_group(pages: [Int]) -> Bool {
  1 <= pages.size <= max_group_pages and is_rising(pages)
}

// Whether the groups have each of a program's pages in exactly one place, and nothing else.
pub spec fn is_partition(groups: [List<Int>], page_count: Int) -> Bool {
  groups.sum(pages => pages.size) == page_count
    and (every pages in groups {
      is_group(pages) and every page in pages { page < page_count }
    })
    and (every page in 0..page_count {
      any pages in groups { pages.has(page) }
    })
    and are_disjoint(groups)
}

pub spec fn are_disjoint(groups: [List<Int>]) -> Bool {
  every later in 0..groups.size {
    every earlier in 0..later {
      every page in groups[later] { not groups[earlier].has(page) }
    }
  }
}

// Returns how many bytes some pages have, if only the last can be short.
pub spec fn Paging.size_of_group(self, pages: [Int]) -> Int {
  last = pages.last() else return 0
  (pages.size - 1) * @page_size + min(@page_size, @program_size - last * @page_size)
}

pub spec fn is_stored_at(groups: [List<Size>], place: Place, page: Size) -> Bool {
  place.group < groups.size
    and place.slot < groups[place.group].size
    and groups[place.group][place.slot] == page
}

spec fn are_placed(pages: [Size], group: Int, places: [Place]) -> Bool {
  every slot in 0..pages.size {
    pages[slot] < places.size
      and places[pages[slot]].group == group
      and places[pages[slot]].slot == slot
  }
}

// Returns none unless the groups hold every page exactly once, and each has a possible size and is
// in order. This is the only way to make a Layout, whether it's planned or read from an image.
pub fn Layout.of(paging: Paging, take groups: List<List<Size>>) -> Layout? {
  claim (result is not none) == is_partition(groups, paging.page_count())
  claim if result is some(layout) { layout.paging == paging and layout.groups == groups }
  claim never panics

  if not groups.all(pages => 1 <= pages.size <= max_group_pages) { return none }

  // This comes before the places are made, so that a false program size can't fill the memory.
  if groups.sum(pages => pages.size) != paging.page_count() { return none }

  var places = List.filled(paging.page_count(), Place { group: groups.size, slot: 0 })
  for group, pages in groups {
    invariant every earlier in 0..group { is_group(groups[earlier]) }

    if not pages.is_sorted() { return none }
    for slot, page in pages {
      invariant every p in 0..places.size {
        places[p].group == groups.size or is_stored_at(groups, places[p], p)
      }

      invariant every earlier in 0..group { are_placed(groups[earlier], earlier, places) }
      invariant are_placed(pages[..slot], group, places)
      invariant every p in 0..places.size {
        places[p].group == groups.size
          or places[p].group < group
          or (places[p].group == group and places[p].slot < slot)
      }

      if page >= places.size or places[page].group != groups.size { return none }
      places[page] = Place { group, slot }
    }
  }

  if places.any(place => place.group == groups.size) { return none }
  Layout { paging, groups, places }
}

// Returns the layout that leaves the pages in their original order.
pub fn Layout.in_order(paging: Paging, group_pages: GroupPages) -> Layout {
  pages: List<Size> = List.filled_by(paging.page_count(), page => page)
  Layout.of(paging, pages.chunks(group_pages).map(chunk => copy chunk))
    else panic("the chunks hold every page once")
}

// Returns how many bytes a group has when it's unpacked.
pub fn Layout.group_size(self, group: Size) -> Size {
  require group < @groups.size
  claim result == @paging.size_of_group(@groups[group]) and 1 <= result <= 1 << 30
  claim never panics

  pages = @groups[group]
  (pages.size - 1) * @paging.page_size + @paging.size_of(pages[pages.size - 1])
}

// Cuts a list of groups into batches, each of which is a job for one core. A large batch keeps the
// tight coder's lanes full, but there have to be enough of them to keep every core busy.
pub fn Layout.batches(self, groups: [Size], max_size: Size = 4 << 20) -> List<List<Size>> {
  claim result.flat_map(batch => batch) == groups

  total = groups.sum(group => i128(@group_size(group)))
  batch_size = Int((total / 32).clamp(64 << 10, max_size))
  var batches = List<List<Size>>(), room = 0
  for done, group in groups {
    invariant batches.flat_map(batch => batch) == groups[..done]

    if room <= 0 {
      batches.push([])
      room = batch_size
    }

    batches[batches.size - 1].push(group)
    room -= @group_size(group)
  }

  batches
}

pub fn Layout.all_groups(self) -> List<Size> {
  claim result == range_list(0, @groups.size)

  List.filled_by(@groups.size, group => group)
}

// Returns a group's pages from the program, end to end. Neighbors are read together.
pub fn Layout.gather(self, group: Size, program: Source) -> List<u8> {
  pages = @groups[group]
  page_size = @paging.page_size
  var block = List.filled(@group_size(group), u8(0)), first = 0
  for slot, page in pages {
    if pages.get(slot + 1) == page + 1 { continue }
    end = min((slot + 1) * page_size, block.size)
    program.read(pages[first] * page_size, edit block[first * page_size..end])
    first = slot + 1
  }

  block
}

// Returns a page from the bytes of its group.
pub fn Layout.page_in(self, block: [u8], page: Size) -> [u8] {
  from block
  require page < @places.size
  claim if block.size == @paging.size_of_group(@groups[@places[page].group]) {
    @is_page_in(block, page, result)
  }

  block.chunk_up_to(@places[page].slot, @paging.page_size)
}

// Whether `bytes` are the whole of a page, from its slot among the bytes of its group.
pub spec fn Layout.is_page_in(self, block: [u8], page: Int, bytes: [u8]) -> Bool {
  0 <= page < @places.size
    and bytes.size == min(@paging.page_size, @paging.program_size - page * @paging.page_size)
    and appears_at(block, bytes, @places[page].slot * @paging.page_size)
}
