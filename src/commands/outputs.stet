// Where a command writes, and the rule that it's never to one of the command's inputs.
import cli
import io
import ./refusal { Refusal }

pub type Output = stdout | file(Path)

// Returns the output for an optional `-o`.
pub fn Output.of(option: cli.File?) -> Output {
  if option is some(file) { :file(file.path()) } else { :stdout }
}

// Writes what `fill` adds. A plain file is replaced whole or not at all.
pub fn Output.write<E>(self, fill: fn(fn([u8]) fails io.Error) fails E | io.Error) {
  claim never uses files except [files.read, io.save_or_print]
  claim never uses Stdout except [io.save_or_print]
  claim before io.save_or_print(out, _) {
    match self {
      :file(path) => out == path
      :stdout => out is none
    }
  }

  io.save_or_print(if self is :file(path) { path } else { none }, fill)
}

// Refuses the command if any of the outputs is one of the inputs.
pub fn refuse_to_overwrite(inputs: [Path], outputs: [Output]) {
  claim if succeeds {
    every input in inputs {
      every output in outputs { is_safe_from(input, output) }
    }
  }

  for input in inputs {
    for output in outputs {
      if would_overwrite(output, input) {
        fail Refusal { message: "the output would overwrite an input" }
      }
    }
  }
}

// Whether writing to the output has been found not to harm the input.
pub spec fn is_safe_from(input: Path, output: Output) -> Bool {
  would_overwrite(output, input) returned false
}

// Standard output may also be an input if it's a terminal, a socket or another device that doesn't
// keep what's written to it.
fn would_overwrite(output: Output, input: Path) -> Bool {
  claim if succeeds and not result and output is :file(path) {
    io.is_same_file(input, path) returned false
  }

  claim if succeeds and not result and output is :stdout {
    io.is_same_file(input, stdout_path()) returned false or any io.stat(path) returned found {
      path == input and found?.kind is some(:char_device | :socket)
    }
  }

  match output {
    :file(path) => io.is_same_file(input, path)
    :stdout => is_stdout(input) and io.stat(input)?.kind is not some(:char_device | :socket)
  }
}

// Returns none for /dev/null. It keeps nothing, so an image or a record that's sent there isn't
// written at all.
pub fn unless_discarded(path: Path) -> Path? {
  claim result == if path.display() == "/dev/null" { none } else { some(path) }

  if path.display() == "/dev/null" { none } else { path }
}

pub fn is_stdout(path: Path) -> Bool {
  claim if succeeds { io.is_same_file(path, stdout_path()) returned result }

  io.is_same_file(path, stdout_path())
}

fn stdout_path() -> Path { "/dev/stdout" }
