// The bytes of an input, which several cores can read a piece at a time.
import io

pub type Source = file(file: io.File, opened: Opened) | bytes(List<u8>)
type Opened = io.Stat where 0 <= it.size <= Size.largest()

// The file isn't what it was when it was opened.
pub data Changed {}

// Whether a plain file is read a piece at a time, or copied whole. Anything else is always copied.
pub type Holding = on_disk | in_memory

// Passes an input to `work`. If it may be left on disk, `work` should call `expect_unchanged`
// before it trusts what it has read.
//
// A file that changes is refused, and not read again, since its writer may not have finished.
pub fn using<R: Owned, E>(
  path: Path,
  holding: Holding,
  work: fn(Source) -> R fails E | Changed | io.Error,
) -> R {
  if holding is :in_memory or not is_plain_file(path) {
    return work(:bytes(read_whole(path))) catch Changed(_) { panic("bytes in memory can't change") }
  }

  on_disk(open(path), work) catch Changed(_) { fail io.error(path, :changed) }
}

// A file in /proc has a size of 0 whatever it holds. One that can't be looked at is left for a read
// to report.
fn is_plain_file(path: Path) -> Bool {
  (io.stat(path) catch _ { none }) is some(stat) and stat.kind is :file and stat.size > 0
}

// If the work fails on a file that has changed, then the change is to blame.
fn on_disk<R: Owned, E>(source: Source, work: fn(Source) -> R fails E | Changed | io.Error) -> R {
  work(source) catch e {
    source.expect_unchanged()
    fail e
  }
}

// Reads a file or a pipe. `io.read` wouldn't notice that a file was overwritten by a longer one.
pub fn read_whole(path: Path) -> List<u8> {
  if io.stat(path)?.kind is not some(:file) { return io.read(path) }
  file = io.open(path)
  file.fail_if_changed(() => file.read_all())
}

// Opens a file that's to be read in place. It fails for a pipe.
pub fn open(path: Path) -> Source {
  claim every contents: List<u8> {
    if succeeds and io.holds(path.display(), contents) { result.holds(contents) }
  }

  file = io.open(path)
  opened = io.Stat { ..file.stat(), size: file.size() }
  :file(file, opened)
}

pub fn Source.expect_unchanged(self) {
  if self is :file(file, opened) and file.stat() != opened { fail Changed {} }
}

pub fn Source.size(self) -> Size {
  match self {
    :file(_, opened) => opened.size
    :bytes(bytes) => bytes.size
  }
}

// Whether every read so far has agreed with `contents`. A proof can't know that a file stays as it
// is, so this is the condition of each claim about what was read.
pub spec fn Source.holds(self, contents: [u8]) -> Bool {
  match self {
    :file(file, opened) => opened.size == contents.size and io.holds(file.name, contents)
    :bytes(bytes) => bytes == contents
  }
}

// Fills `into` with the bytes from `at` on.
pub fn Source.read(self, at: Size, edit into: [u8]) {
  require at + into.size <= @size()
  claim never uses files except [files.read]
  claim every contents: List<u8> {
    if @holds(contents) {
      fails io.Error or (succeeds and into == contents[at..at + into.size])
    }
  }

  match self {
    :file(file, _) => if file.read_at(at, edit into) < into.size { fail Changed {} }
    :bytes(bytes) => into.copy_from(bytes[at..at + into.size])
  }
}

pub fn Source.part(self, at: Size, size: Size) -> List<u8> {
  require at + size <= @size()
  claim if succeeds { result.size == size }
  claim every contents: List<u8> {
    if @holds(contents) {
      fails io.Error or (succeeds and result == contents[at..at + size])
    }
  }

  var bytes = List.filled(size, u8(0))
  @read(at, edit bytes)
  bytes
}
