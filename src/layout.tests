const five_pages = Paging { program_size: 14, page_size: 3 }

test "a page is found in its group, even if it's short" {
  layout = Layout.of(five_pages, [[1, 4], [0, 2, 3]]) else panic("that's a layout")
  block = layout.gather(0, :bytes(copy "aaabbbcccdddee".bytes))
  expect block == "bbbee".bytes and layout.group_size(0) == 5
  expect layout.page_in(block, 1) == "bbb".bytes and layout.page_in(block, 4) == "ee".bytes
  expect layout.gather(1, :bytes(copy "aaabbbcccdddee".bytes)) == "aaacccddd".bytes
  expect layout.places[3] == Place { group: 1, slot: 2 }
}

test "the original order" {
  expect Layout.in_order(five_pages, 2).groups == [[0, 1], [2, 3], [4]]
  expect Layout.in_order(Paging { program_size: 0, page_size: 3 }, 2).groups.is_empty()
}

test "a page that's missing, repeated, unknown or out of order is refused" {
  expect Layout.of(five_pages, [[0, 1, 2, 3]]) is none
  expect Layout.of(five_pages, [[0, 1, 2], [2, 3, 4]]) is none
  expect Layout.of(five_pages, [[0, 1, 2], [2, 3]]) is none
  expect Layout.of(five_pages, [[0, 1, 2], [3, 5]]) is none
  expect Layout.of(five_pages, [[0, 1, 2], [4, 3]]) is none
}

test "a group that's empty or too large is refused" {
  expect Layout.of(five_pages, [[0, 1, 2, 3, 4], []]) is none
  for count in [512, 513] {
    pages: List<Size> = List.filled_by(count, page => page)
    expect (Layout.of(Paging { program_size: count, page_size: 1 }, [pages]) is none)
      == (count > 512)
  }
}
