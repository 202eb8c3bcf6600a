import random
import ./samples { PlainCache, UnevenLimit, UnevenPage, uneven_layout }

test "the group that least recently served a page is dropped" {
  expect groups_unpacked(uneven_layout(), [0, 1, 0, 7, 0, 1], 20) == [0, 1, 4, 1]
}

test "a group whose pages have all been served is dropped before an older one" {
  expect groups_unpacked(uneven_layout(), [0, 1, 4, 7, 5, 1], 20) == [0, 1, 4, 1]
}

test "a page still counts as served after its group is dropped, and a repeat counts once" {
  expect groups_unpacked(uneven_layout(), [1, 3, 0, 4, 7, 5], 20) == [1, 3, 0, 1, 4]
  expect groups_unpacked(uneven_layout(), [0, 1, 1, 7, 4], 20) == [0, 1, 4]
}

test "a group that's larger than the cache drops nothing" {
  expect groups_unpacked(uneven_layout(), [0, 3, 6, 5], 15) == [0, 3, 3]
  expect groups_unpacked(uneven_layout(), [0, 3, 6, 5], 16) == [0, 3, 0]
  expect groups_unpacked(uneven_layout(), [2, 2], 0) == [2, 2]
}

fn expect_same_as_plain(layout: Layout, pages: [Size], limit: Size) {
  var plain = PlainCache { layout, limit }
  for page in pages { plain.serve(page) }
  expect groups_unpacked(layout, pages, limit) == plain.unpacked
}

test "it unpacks what a plain cache does" (pages: List<UnevenPage>, limit: UnevenLimit) {
  expect_same_as_plain(uneven_layout(), pages.map(page => page), limit)
}

test "it unpacks what a plain cache does in long runs, at every limit" {
  var rng = random.new(4)
  for limit in 0..=50 {
    for _ in 0..10 {
      expect_same_as_plain(uneven_layout(), List.filled_by(60, _ => rng.below(13)), limit)
    }
  }
}
