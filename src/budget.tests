test "a budget is a size or a percentage" {
  expect Budget.read("1234") == :bytes(1234)
  expect Budget.read("2MiB") == :bytes(2 << 20) and Budget.read("1.5MB") == :bytes(1_500_000)
  expect Budget.read("110%") == :percent(110)
  for text in ["", "%", "-5", "-5%", "1.5%", "lots"] { expect Budget.read(text) is none }
}

test "a percentage is rounded down" {
  expect Budget.percent(105).limit(1019) == 1069 and Budget.percent(100).limit(1019) == 1019
}
