// Reads what `serve` is asked for. The lines are those of a trace, and `stats`.
import io
import ./traces

pub type Request = page(Size) | stats | unknown

// Standard input, of which it holds only a chunk, however long a line is.
pub type Requests { buffer: List<u8> = [], at: Size = 0, has_ended: Bool = false }

pub fn Requests.new() -> Requests { Requests {} }

// Returns none at the end of the input. It only waits once it has used every line that it has.
pub fn Requests.next(edit self) -> Request? {
  loop {
    (line, rest) = @buffer[@at..].cut('\n')
    if rest is not none {
      @at += line.size + 1
      return parse(line) else continue
    }

    if @has_ended { return none }
    chunk = io.read_stdin_chunk()
    @has_ended = chunk is none
    @buffer = shortened(line) + (chunk else ['\n'])
    @at = 0
  }
}

// Returns none for a blank line or a comment.
fn parse(line: [u8]) -> Request? {
  word = traces.word_in(line)
  if word.is_empty() { return none }
  if word == "stats".bytes { return :stats }
  :page(traces.parse_page(word) else return :unknown)
}

// No page number has more digits than this, apart from the zeros at its start.
const max_digits = 20

// Returns a few bytes that mean the same as an unfinished line, whatever comes after it.
fn shortened(start: [u8]) -> List<u8> {
  word = traces.word_in(start)
  prefix = if word.starts_with("0x") { "0x" } else { "" }

  // Two zeros stay, since an x could follow one.
  zeros = word.skip(prefix.size, "0") - prefix.size
  digits = word[prefix.size + max(zeros - 2, 0)..]
  if digits.size > max_digits + 2 { return ['?'] }

  ending = if start.has('#') { "#" } else if start.ends_with(word) { "" } else { " " }
  concat([prefix, digits, ending])
}
