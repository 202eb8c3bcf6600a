// The bytes of an input, which several cores can read a piece at a time.
import io

pub type Source = file(file: io.File, opened: Opened) | bytes(List<u8>)
type Opened = io.Stat where 0 <= it.size <= Size.largest()

// The file isn't what it was when it was opened.
pub data Changed {}

// Passes an input to `work`. A plain file is left on disk unless `prefer_memory` is true. If it
// changes meanwhile, the work starts again on a copy in memory, so its result is never of a
// mixture.
pub fn using<R: Owned, E>(
  path: Path,
  prefer_memory: Bool,
  work: fn(Source) -> R fails E | Changed | io.Error,
) -> R {
  if not prefer_memory and is_plain_file(path) {
    done = from_disk(io.open(path), work) catch Changed(_) { none }
    if take done is some(result) { return result }
  }

  work(:bytes(io.read(path))) catch Changed(_) { panic("bytes in memory can't change") }
}

// A file in /proc has a size of 0 whatever it holds. One that can't be looked at is left for a read
// to report.
pub fn is_plain_file(path: Path) -> Bool {
  (io.stat(path) catch _ { none }) is some(stat) and stat.kind is :file and stat.size > 0
}

fn from_disk<R: Owned, E>(
  take file: io.File,
  work: fn(Source) -> R fails E | Changed | io.Error,
) -> R? {
  opened = file.stat()
  source: Source = :file(file, opened)
  result = work(source) catch e {
    source.expect_unchanged()
    fail e
  }

  source.expect_unchanged()
  result
}

// Opens a file that's to be read in place. It fails for a pipe.
pub fn open(path: Path) -> Source {
  claim every contents: List<u8> {
    if succeeds and io.holds(path.display(), contents) { result.holds(contents) }
  }

  file = io.open(path)
  opened = io.Stat { ..file.stat(), size: file.size() }
  :file(file, opened)
}

pub fn Source.expect_unchanged(self) {
  if self is :file(file, opened) and file.stat() != opened { fail Changed {} }
}

pub fn Source.size(self) -> Size {
  match self {
    :file(_, opened) => opened.size
    :bytes(bytes) => bytes.size
  }
}

// Whether every read so far has agreed with `contents`. A proof can't know that a file stays as it
// is, so this is the condition of each claim about what was read.
pub spec fn Source.holds(self, contents: [u8]) -> Bool {
  match self {
    :file(file, opened) => opened.size == contents.size and io.holds(file.name, contents)
    :bytes(bytes) => bytes == contents
  }
}

// Fills `into` with the bytes from `at` on.
pub fn Source.read(self, at: Size, edit into: [u8]) {
  require at + into.size <= @size()
  claim never uses files except [files.read]
  claim every contents: List<u8> {
    if @holds(contents) {
      fails io.Error or (succeeds and into == contents[at..at + into.size])
    }
  }

  match self {
    :file(file, _) => if file.read_at(at, edit into) < into.size { fail Changed {} }
    :bytes(bytes) => into.copy_from(bytes[at..at + into.size])
  }
}

pub fn Source.part(self, at: Size, size: Size) -> List<u8> {
  require at + size <= @size()
  claim if succeeds { result.size == size }
  claim every contents: List<u8> {
    if @holds(contents) {
      fails io.Error or (succeeds and result == contents[at..at + size])
    }
  }

  var bytes = List.filled(size, u8(0))
  @read(at, edit bytes)
  bytes
}
