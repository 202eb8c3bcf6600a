// Writes a trace as its pages are served.
import file_changes
import io

// `lock` keeps other servers from the file until this process ends.
pub type Record { file: io.File, lock: io.File?, size: Size = 0, is_listed: List<Bool> = [] }

// Another process is recording to the file.
pub data InUse {}

// Empties the file if it exists, unless it's in use. A pipe or a device can be shared.
pub fn create(path: Path) -> Record {
  lock: io.File? = if io.stat(path)?.kind is none | some(:file) { locked(path) } else { none }
  Record { file: file_changes.create(path, durable: false), lock }
}

// The lock has a handle of its own, since `file_changes.create` empties a file as it opens it, and
// is needed to write to /dev/stderr as a stream.
fn locked(path: Path) -> io.File {
  file = io.open_to_write(path, durable: false)
  file.lock(wait: 0s) catch io.Error { reason: :busy, .. } { fail InUse {} }
  file
}

// Adds a page's line, unless it has one. Nothing is buffered, so a kill can't lose it.
pub fn Record.add(edit self, page: Size) {
  @is_listed.grow_to(page + 1, false)
  if @is_listed[page] { return }

  line = "{page}\n"
  @file.write_at(@size, line) catch e {
    // Part of a line would name another page. A pipe can't be cut, and `e` says what went wrong.
    @file.resize(@size) catch _ {}
    fail e
  }

  @size += line.size
  @is_listed[page] = true
}
