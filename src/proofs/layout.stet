part of layout

// Where pages start and end, and why no page is in two groups.

pub proof fn pages_start_inside(paging: Paging, page: Int) {
  require 0 <= page < paging.page_count()
  claim 0 <= page * paging.page_size < paging.program_size
  claim page == paging.page_count() - 1 or (page + 1) * paging.page_size < paging.program_size
}

// What's left of a group from a page's slot on is at least that page, and no more if it's short.
pub proof fn page_fits_group(layout: Layout, page: Size) {
  require page < layout.places.size

  spec paging = layout.paging
  spec place = layout.places[page]
  spec left = paging.size_of_group(layout.groups[place.group]) - place.slot * paging.page_size
  claim left > 0
    and min(left, paging.page_size)
      == min(paging.page_size, paging.program_size - page * paging.page_size)
}

// If there are only as many places as pages, and every page has one, then none has two.
pub proof fn none_is_repeated(groups: [List<Int>], page_count: Int) {
  require groups.sum(pages => pages.size) == page_count
  require every page in 0..page_count {
    any pages in groups { pages.has(page) }
  }

  claim are_disjoint(groups)

  all = groups.flat_map(pages => pages)
  sizes_add_up(groups)
  pigeonhole(range_list(0, page_count), page => page, all)
  distinct_groups_are_disjoint(groups)
}

proof fn sizes_add_up(groups: [List<Int>]) {
  claim groups.flat_map(pages => pages).size == groups.sum(pages => pages.size)
}

proof fn distinct_groups_are_disjoint(groups: [List<Int>]) {
  require groups.flat_map(pages => pages).all_distinct(page => page)
  claim are_disjoint(groups)
  decreases groups.size

  last = groups.size - 1
  if last >= 0 { distinct_groups_are_disjoint(groups[..last]) }
}
