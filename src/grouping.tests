import ./samples { Few }

fn groups_of(
  page_count: Size,
  runs: List<Trace>,
  group_pages: GroupPages,
  seek_pages: F64,
) -> List<List<Size>> {
  plan(Paging { program_size: page_count, page_size: 1 }, runs, group_pages, seek_pages).groups
}

test "pages go with those that the same runs use, in order of first use, and unused pages go last" {
  // The shared pages have two equally good partners, and take the one with the lower page.
  expect groups_of(12, [[9, 2, 5, 7], [9, 2, 0, 11]], 4, 10.0)
    == [[0, 2, 9, 11], [5, 7], [1, 3, 4, 6], [8, 10]]
  expect groups_of(12, [[9, 2, 5, 7], [9, 2, 0, 11]], 4, 0.0)
    == [[2, 9], [0, 11], [5, 7], [1, 3, 4, 6], [8, 10]]
}

test "a long run is cut by when its pages are needed" {
  expect groups_of(6, [[5, 0, 3, 1, 4]], 2, 1.0) == [[0, 5], [1, 3], [4], [2]]
}

test "with no runs, the order is the original one" {
  expect groups_of(5, [], 2, 1.0) == [[0, 1], [2, 3], [4]]
}

test "similar groups merge only if the seeks that are saved outweigh the pages that are wasted" {
  // Merging saves two runs a seek each, and makes the third load three more pages.
  runs: List<Trace> = [[0, 1, 2, 3], [0, 1, 2, 3], [0]]
  expect groups_of(4, runs, 4, 1.5) == [[0], [1, 2, 3]]
  expect groups_of(4, runs, 4, 1.6) == [[0, 1, 2, 3]]
  expect groups_of(4, runs, 3, 100.0) == [[0], [1, 2, 3]]
}

test "runs are told apart past the first 64" {
  runs: List<Trace> =
    List.filled_by(130, run => if run == 1 { [0, 2] } else if run == 65 { [1, 3] } else { [] })
  expect groups_of(4, runs, 4, 100.0) == [[0, 2], [1, 3]]
}

type Page = Int where 0 <= it < 20

test "the rules hold for any runs" (records: List<List<Page>>, group_pages: Few, seek_pages: u8) {
  runs = records.map(pages => traces.parse(pages.map(page => "{page}").join("\n"), 20))
  groups = groups_of(20, runs, group_pages, F64(seek_pages))
  expect groups.flatten().sorted() == List.filled_by(20, page => page)
  expect groups.all(pages => pages.size <= group_pages)

  users = List.filled_by(20, page => runs.map(run => run.has(page)))
  expect groups.all(pages => pages.all(page => users[page].has(true) == users[pages[0]].has(true)))
  if seek_pages == 0 {
    expect groups.all(pages => pages.all(page => users[page] == users[pages[0]]))
  }

  first_uses = groups.map(
    pages => runs.filter_map(run => run.find_where(page => pages.has(page))).min() else 20
  )
  expect first_uses.is_sorted()
}

test "groups are ranked by how many runs use them, and then by first use" {
  layout = Layout.in_order(Paging { program_size: 10, page_size: 1 }, 2)
  expect busiest_first(layout, [[8, 0, 1, 4], [2, 5], [9, 4]]) == [2, 4, 1, 0]
}
