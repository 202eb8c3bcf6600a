// `simulate` prints what it costs each run to start from an image.
import cli
import io
import ../image
import ../report
import ../source
import ../startup { Machine }
import ./outputs { is_safe_from }
import ./trace_files

pub fn run(path: Path, traces: [cli.File], machine: Machine, cache_limit: Size) {
  // It only prints once standard output has been found not to be an input.
  claim never uses files except [files.read]
  claim never uses Stdout except [io.write_stdout]
  claim before io.write_stdout(_) {
    is_safe_from(path, :stdout) and every file in traces { is_safe_from(file.path(), :stdout) }
  }

  outputs.refuse_to_overwrite([path] + traces.map(file => file.path()), [:stdout])
  contents = image.read_index(source.open(path))
  runs = trace_files.read_all(traces, contents.layout.places.size)
  names = traces.map(file => copy file.text())
  io.write_stdout(report.runs_table(contents, names, runs, machine, cache_limit))
}
