// Writes a trace as its pages are served.
import file_changes
import io

pub type Record { file: io.File, size: Size = 0, is_listed: List<Bool> = [] }

// Empties the file if it exists.
pub fn create(path: Path) -> Record { Record { file: file_changes.create(path, durable: false) } }

// Adds a page's line, unless it has one. Nothing is buffered, so a kill can't lose it.
pub fn Record.add(edit self, page: Size) {
  @is_listed.grow_to(page + 1, false)
  if @is_listed[page] { return }

  line = "{page}\n"
  @file.write_at(@size, line) catch e {
    // Part of a line would name another page. A pipe can't be cut, and `e` says what went wrong.
    @file.resize(@size) catch _ {}
    fail e
  }

  @size += line.size
  @is_listed[page] = true
}
