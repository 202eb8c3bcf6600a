// Reads the traces that a command line names.
import cli
import ../source
import ../traces { Trace }
import ./refusal { Refusal }

pub fn read_one(file: cli.File, page_count: Size) -> Trace {
  traces.parse(source.read_whole(file.path()), page_count) catch traces.BadLine(line) {
    fail Refusal { message: "{file.text()}:{line.number}: {line.problem.message(page_count)}" }
  }
}

pub fn read_all(files: [cli.File], page_count: Size) -> List<Trace> {
  files.map(file => read_one(file, page_count))
}
