// The command line, and the exit codes. Each command is in commands/.
import cli
import io
import system
import ./budget { ByteSize }
import ./cache
import ./commands/outputs { Output }
import ./commands/pack
import ./commands/read_page
import ./commands/refusal { Refusal }
import ./commands/serve
import ./commands/simulate
import ./commands/unpack
import ./index { Damage }
import ./recording
import ./source
import ./startup { Machine }

// Packs a program's pages so that it starts quickly.
type Command =
  | pack(program: cli.File, traces: List<cli.File>, pack.Options, Machine)  // write an image
  | read(image: cli.File, page: Size, Destination)  // write one page, unpacking only its group
  | serve(image: cli.File, Caching, serve.Options)  // answer requests for pages from standard input
  | unpack(image: cli.File, Destination)  // write the whole program
  // print what it costs to start from an image
  | simulate(image: cli.File, traces: TraceFiles, Machine, Caching)

type TraceFiles = List<cli.File> where it.size > 0

data Destination {
  out: cli.File?,  // where to write, in place of standard output
}

data Caching {
  cache: ByteSize?,  // the most bytes of unpacked groups to keep, such as 30MiB, if there's a limit
}

fn Caching.limit(self) -> Size { @cache?.bytes else cache.no_limit }

Command is cli.Cli
Destination is cli.Cli { out as "-o --out FILE" }
Caching is cli.Cli { cache as "--cache SIZE" }

// Returns the exit code.
fn run(command: Command) -> u8 {
  match command {
    :pack(program, traces, options, machine) => pack.run(program.path(), traces, options, machine)
    :read(image, page, destination) => read_page.run(image.path(), page, Output.of(destination.out))
    :serve(image, caching, options) => {
      is_all_ok = serve.run(image.path(), caching.limit(), options)
      if not is_all_ok { return 1 }
    }
    :unpack(image, destination) => unpack.run(image.path(), Output.of(destination.out))
    :simulate(image, traces, machine, caching) =>
      simulate.run(image.path(), traces, machine, caching.limit())
  }

  0
}

fn main() -> u8 {
  command = cli.read<Command>("coldpack") catch e { return cli.report(e) }
  run(command) catch e {
    match e {
      Refusal(refusal) => io.report(1, "coldpack: {system.unquoted_line(refusal.message)}")
      recording.InUse(_) => io.report(1, "coldpack: the record is in use by another serve")
      Damage(damage) => io.report(1, "coldpack: {damage}")
      // The image was cut short as `read`, `serve` or `simulate` was reading it.
      source.Changed(_) => io.report(1, "coldpack: {Damage.wrong_size}")
      io.Error(error) => io.report(2, "coldpack: {error}")
    }
  }
}
