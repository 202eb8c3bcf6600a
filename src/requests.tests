import system { FakeStdin }

const pieces: List<Text> = [
  "0",
  "1",
  "x",
  "0x",
  "f",
  " ",
  "\r",
  "#",
  "stats",
  "0".repeat(40),
  "7".repeat(14),
  " ".repeat(40),
]

test "a line is a page, stats, nothing or a mistake" {
  expect parse("12") == :page(12) and parse("  0x1F # main\r") == :page(31)
  expect parse(" stats # so far") == :stats
  expect parse("") is none and parse(" \r") is none and parse("# 7") is none
  for line in ["-1", "1 2", "0x", "Stats", "stats 1", "9999999999999999999999"] {
    expect parse(line) == :unknown
  }
}

test "shortening a line's start doesn't change what the line means" {
  optional = pieces + [""]
  starts = optional.flat_map(a => optional.flat_map(b => optional.map(c => "{a}{b}{c}")))
  for start in starts {
    short = shortened(start)
    expect short.size <= max_digits + 5
    for rest in optional.flat_map(a => ["{a}", "{a}1"]) {
      expect parse(concat([short, rest])) == parse("{start}{rest}")
    }
  }
}

test "it doesn't matter what bytes the line has" (start: List<u8>, rest: List<u8>) {
  expect parse(shortened(start) + rest) == parse(start + rest)
}

test "lines can arrive in any pieces, and the last needs no line break"
    with Stdin = FakeStdin.new([]) {
  text = "10\r\n\n# 4\n 0x1f # main\nstats\n1 2\n007"
  size = each(1, 2, 5, 100)
  for i, piece in text.bytes.chunks(size).list() { Stdin.after(1s * i, piece) }

  var input = Requests.new(), found = List<Request>()
  while input.next() is some(request) { found.push(request) }
  expect found == [:page(10), :page(31), :stats, :unknown, :page(7)]
}
