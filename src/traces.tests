test "pages are kept in the order of their first use" {
  expect parse("# a run\n7\r\n\n  0x1F # main\n7\n0", 32) == [7, 31, 0]
  expect parse("", 0).is_empty()
}

test "a bad line is named" {
  expect parse("1\n\n32\n", 32) fails BadLine { number: 3, problem: :past_the_end(32) }
  for word in ["-1", "1 2", "0x", "1.5", "page", "9999999999999999999999"] {
    expect parse("0\n{word}", 32) fails BadLine { number: 2, problem: :not_a_page }
  }
}
