test "the longest match wins, and the nearest among equals" {
  block = "abcdef.abcdX.abcdY.abcdef.abcd".bytes
  finder = Finder.new(block)
  limits = Limits { tries: 8 }
  expect finder.longest(0, limits) == Match {}
  expect finder.longest(13, limits) == Match { distance: 6, length: 4 }
  expect finder.longest(19, limits) == Match { distance: 19, length: 11 }
  expect finder.longest(19, Limits { ..limits, length: 5 }) == Match { distance: 19, length: 5 }
  expect finder.longest(19, Limits { ..limits, distance: 18 }) == Match { distance: 6, length: 4 }
}

test "copying a match is the same as copying its bytes one at a time" {
  at = 40
  for distance in 1..=at {
    for length in 0..=40 {
      for room in [0, 15, 16] {
        var fast = List.filled_by(at + length + room, i => u8(i))
        var plain = copy fast
        copy_match(edit fast, at, distance, length)
        for i in at..at + length { plain[i] = plain[i - distance] }
        expect fast[..at + length] == plain[..at + length]
      }
    }
  }
}
