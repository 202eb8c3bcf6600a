// Reads the record of one run. Each line has a page number, in decimal or after 0x in hexadecimal,
// in the order of use. Blank lines are skipped, and so is whatever follows a #.

// The pages that a run used, each listed once, in the order that it first used them.
pub type Trace = List<Size>

pub type Problem = not_a_page | past_the_end(page: Size)
pub data BadLine { number: Size, problem: Problem }

pub fn Problem.message(self, page_count: Size) -> Text {
  match self {
    :not_a_page => "expected a page number"
    :past_the_end(page) => "there's no page {page}: the program has {page_count.with_noun("page", "pages")}, counted from 0"
  }
}

pub fn parse(text: [u8], page_count: Size) -> Trace fails BadLine {
  var trace = List<Size>(), is_used = List.filled(page_count, false), number = 0
  for line in text.split('\n') {
    number += 1
    word = word_in(line)
    if word.is_empty() { continue }
    page = parse_page(word) else fail BadLine { number, problem: :not_a_page }
    if page >= page_count { fail BadLine { number, problem: :past_the_end(page) } }
    if not is_used[page] { trace.push(page) }
    is_used[page] = true
  }

  copy trace  // The copy has no spare room.
}

pub fn word_in(line: [u8]) -> [u8] { line.cut('#').0.trim() }

pub fn parse_page(word: [u8]) -> Size? {
  number = if word.strip_prefix("0x") is some(hex) {
    hex.parse_digits(16)
  } else {
    word.parse_digits(10)
  }

  Size.of(try number)
}
