import cli
import io
import system
import ./budget { Budget, ByteSize }
import ./cache
import ./commands/outputs { Output, is_safe_from }
import ./commands/refusal { Refusal }
import ./image { Image }
import ./index { Damage }
import ./layout { GroupPages, PageSize, Paging }
import ./packing
import ./recording
import ./report
import ./requests { Requests }
import ./serving { Reply, Server }
import ./source
import ./startup { Machine }
import ./traces { Problem, Trace }
import ./unpacking

// Packs a program's pages so that it starts quickly.
type Command =
  | pack(program: cli.File, traces: List<cli.File>, Pack, Machine)  // write an image
  | read(image: cli.File, page: Size, Destination)  // write one page, unpacking only its group
  | serve(image: cli.File, Caching, Serving)  // answer requests for pages from standard input
  | unpack(image: cli.File, Destination)  // write the whole program
  // print what it costs to start from an image
  | simulate(image: cli.File, traces: TraceFiles, Machine, Caching)

type TraceFiles = List<cli.File> where it.size > 0

data Pack {
  out: cli.File,  // where to write the image
  // the image's largest size, as bytes (30MiB) or a percentage of the grouped size, all tight
  budget: Budget = :percent(105),
  page_size: PageSize = 4096,    // the bytes in a page
  group_pages: GroupPages = 16,  // the most pages in a group
  always_group: Bool,            // never write the original order, even if it starts faster
}

data Destination {
  out: cli.File?,  // where to write, in place of standard output
}

data Caching {
  cache: ByteSize?,  // the most bytes of unpacked groups to keep, such as 30MiB, if there's a limit
}

data Serving {
  ready: cli.File?,   // a trace whose groups to unpack before any request, and never drop
  record: cli.File?,  // where to write a trace of the pages that are served
}

fn Caching.limit(self) -> Size { @cache?.bytes else cache.no_limit }

Command is cli.Cli
Pack is cli.Cli { out as "-o --out IMAGE", budget as "--budget SIZE" }
Destination is cli.Cli { out as "-o --out FILE" }
Caching is cli.Cli { cache as "--cache SIZE" }
Serving is cli.Cli { ready as "--ready TRACE", record as "--record FILE" }

fn pack(program_path: Path, trace_files: [cli.File], options: Pack, machine: Machine) {
  // The only file that's written is an image that's just been packed, and it's within its budget.
  claim never uses files except [files.read, Image.save]
  claim never uses Stdout except [io.write_stdout]
  claim before Image.save(saved, _) {
    last packing.Job.pack(_, options.budget, options.always_group) returned packed
      and saved == packed.image
      and options.budget.allows(saved.byte_count(), packed.base_size())
  }

  // It's only saved once each input has been found to be another file.
  claim before Image.save(_, path) {
    is_safe_from(program_path, :file(path))
      and every file in trace_files { is_safe_from(file.path(), :file(path)) }
  }

  // The same goes for the report.
  claim before io.write_stdout(_) {
    is_safe_from(program_path, :stdout)
      and every file in trace_files { is_safe_from(file.path(), :stdout) }
  }

  // The traces have no say in whether the program is held in memory.
  claim before source.using(_, holding, _) { holding is :on_disk or options.page_size < 1024 }

  out = options.out.path()
  outputs.refuse_to_overwrite([program_path] + trace_files.map(file => file.path()), [
    :file(out),
    :stdout,
  ])
  image_path = outputs.unless_discarded(out)
  if image_path is some(path) and outputs.is_stdout(path) {
    fail Refusal { message: "the image can't go to standard output, since the report does" }
  }

  // Reading a tiny page from a file costs far more than copying it.
  holding: source.Holding = if options.page_size < 1024 { :in_memory } else { :on_disk }
  summary = source.using(program_path, holding, program => {
    paging = Paging { program_size: program.size(), page_size: options.page_size }
    runs = trace_files.map(file => read_trace(file, paging.page_count()))
    job = packing.Job {
      program,
      runs,
      machine,
      page_size: options.page_size,
      group_pages: options.group_pages,
    }

    packed = job.pack(options.budget, options.always_group)
    program.expect_unchanged()

    if image_path is some(path) { (take packed.image).save(path) }
    text = report.summary(job, packed.stages, packed.order, packed.limit)

    // The image is sound by now, but exit code 0 would say that it's of the current program.
    program.expect_unchanged()
    text
  }) catch packing.OverBudget(e) {
    fail Refusal {
      message: "the budget is {e.limit.with_commas()} bytes, but the image needs {e.needed.with_commas()} with no quick groups",
    }
  }

  io.write_stdout(summary)
}

fn read_page(path: Path, page: Size, out: Output) {
  // All that it writes is the page, as the image in that file has it.
  claim never uses files except [files.read, write_page]
  claim never uses Stdout except [write_page]
  claim image.read_page.calls.size <= 1 and write_page.calls.size <= 1
  claim before write_page(_, bytes) {
    every whole: List<u8> {
      if io.holds(path.display(), whole) and index.decode(whole, whole.size) returns contents {
        image.has_page(whole, contents, page, bytes)
      }
    }
  }

  claim before write_page(to, _) { is_safe_from(path, to) }

  outputs.refuse_to_overwrite([path], [out])
  bytes = image.read_page(source.open(path), page) catch image.NoSuchPage(e) {
    fail Refusal { message: Problem.past_the_end(page).message(e.page_count) }
  }

  write_page(out, bytes)
}

fn write_page(out: Output, bytes: [u8]) { out.write(add => add(bytes)) }

// Returns false if any reply was an error.
fn serve(path: Path, cache_limit: Size, ready: cli.File?, record_path: Path?) -> Bool {
  // It only writes replies and the record, and only once they've been found not to go to an input.
  claim never uses files except [files.read, recording.create, recording.Record.add]
  claim never uses Stdout except [send]
  claim before send(_) { spares_inputs(:stdout, path, ready) }
  claim before recording.create(out) {
    spares_inputs(:file(out), path, ready) and outputs.is_stdout(out) returned false
  }

  // An old record stays until the image and any trace are accepted.
  claim before recording.create(_) { Server.new(_, cache_limit) returned _ }
  claim before recording.create(_) {
    if ready is some(file) { read_ready_trace(file, _) returned _ }
  }

  // That trace's groups are got ready before any request is read, and none are without one.
  claim before Server.get_ready(_, trace) { last read_ready_trace returned trace }
  claim before Requests.next(_) { ready is none or Server.get_ready returned _ }
  claim if ready is none { Server.get_ready never called }

  // A page is only recorded once it's asked for.
  claim before recording.Record.add(_, number) { last Requests.next returned some(:page(number)) }

  // A reply is for the latest request, and its page is recorded first.
  claim before send(reply) {
    if reply is :page(number, _) {
      last Requests.next returned some(:page(number))
        and (record_path is none or last recording.Record.add(_, number) returned _)
    }
  }

  // Each page that it sends is as the image in that file has it.
  claim before send(reply) {
    every whole: List<u8> {
      if reply is :page(number, bytes)
          and io.holds(path.display(), whole)
          and index.decode(whole, whole.size) returns contents {
        image.has_page(whole, contents, number, bytes)
      }
    }
  }

  refuse_to_overwrite([path, stdin_path()], record_path)
  if record_path is some(out) and outputs.is_stdout(out) {
    fail Refusal { message: "the record would overwrite the replies on standard output" }
  }

  var server = Server.new(source.open(path), cache_limit)
  if ready is some(file) {
    // Even comparing the trace with the outputs can fail, so a bad image is reported before that.
    refuse_to_overwrite([file.path()], record_path)
    server.get_ready(read_ready_trace(file, server.contents.layout.places.size))
  }

  var record = record_path.map(out => recording.create(out))
  var input = Requests.new(), is_all_ok = true
  while input.next() is some(request) {
    invariant (record is none) == (record_path is none)
    invariant every whole: List<u8> {
      if io.holds(path.display(), whole) and index.decode(whole, whole.size) returns contents {
        server.packed.holds(whole) and server.contents == contents and server.is_from(whole)
      }
    }

    reply = server.answer(request)
    if reply is :error(_) { is_all_ok = false }
    if reply is :page(page, _) and edit record is some(trace) { trace.add(page) }
    send(reply)
  }

  is_all_ok
}

spec fn spares_inputs(output: Output, image_path: Path, ready: cli.File?) -> Bool {
  is_safe_from(image_path, output)
    and is_safe_from(stdin_path(), output)
    and if ready is some(file) { is_safe_from(file.path(), output) }
}

// Refuses to send the replies or the record to any of these inputs.
fn refuse_to_overwrite(inputs: [Path], record_path: Path?) {
  outputs.refuse_to_overwrite(inputs, [:stdout])
  if record_path is some(out) { outputs.refuse_to_overwrite(inputs, [:file(out)]) }
}

fn read_ready_trace(file: cli.File, page_count: Size) -> Trace {
  path = file.path()
  if io.is_same_file(path, stdin_path()) and io.stat(path)?.kind is some(:pipe | :socket) {
    fail Refusal { message: "the trace can't come from standard input, since the requests do" }
  }

  read_trace(file, page_count)
}

fn send(reply: Reply) { io.write_stdout(reply.bytes()) }

fn unpack(path: Path, out: Output) {
  // It only writes once its output has been found not to be the image.
  claim never uses files except [files.read, unpacking.to_file, Output.write]
  claim never uses Stdout except [Output.write]
  claim before unpacking.to_file(_, to) { is_safe_from(path, :file(to)) }
  claim before Output.write(to, _) { is_safe_from(path, to) }

  outputs.refuse_to_overwrite([path], [out])
  source.using(path, :on_disk, packed => {
    if out is :file(file) and unpacking.to_file(packed, file) { return }

    // What can't be taken back if a group is damaged isn't written until every group has unpacked.
    // But it's opened first, so that no memory is spent on an output that can't be written.
    out.write(add => {
      unpacked = unpacking.to_memory(packed)
      for page in 0..unpacked.layout.places.size { add(unpacked.page(page)) }
    })
  })
}

fn simulate(path: Path, trace_files: [cli.File], machine: Machine, cache_limit: Size) {
  // It only prints once standard output has been found not to be an input.
  claim never uses files except [files.read]
  claim never uses Stdout except [io.write_stdout]
  claim before io.write_stdout(_) {
    is_safe_from(path, :stdout) and every file in trace_files { is_safe_from(file.path(), :stdout) }
  }

  outputs.refuse_to_overwrite([path] + trace_files.map(file => file.path()), [:stdout])
  contents = image.read_index(source.open(path))
  runs = trace_files.map(file => read_trace(file, contents.layout.places.size))
  names = trace_files.map(file => copy file.text())
  io.write_stdout(report.runs_table(contents, names, runs, machine, cache_limit))
}

fn read_trace(file: cli.File, page_count: Size) -> Trace {
  traces.parse(source.read_whole(file.path()), page_count) catch traces.BadLine(line) {
    fail Refusal { message: "{file.text()}:{line.number}: {line.problem.message(page_count)}" }
  }
}

fn stdin_path() -> Path { "/dev/stdin" }

// Returns the exit code.
fn run(command: Command) -> u8 {
  match command {
    :pack(program, trace_files, options, machine) =>
      pack(program.path(), trace_files, options, machine)
    :read(file, page, destination) => read_page(file.path(), page, Output.of(destination.out))
    :serve(file, caching, options) => if not serve(
      file.path(),
      caching.limit(),
      options.ready,
      if options.record is some(record) { outputs.unless_discarded(record.path()) } else { none },
    ) {
      return 1
    }
    :unpack(file, destination) => unpack(file.path(), Output.of(destination.out))
    :simulate(file, trace_files, machine, caching) =>
      simulate(file.path(), trace_files, machine, caching.limit())
  }

  0
}

fn main() -> u8 {
  command = cli.read<Command>("coldpack") catch e { return cli.report(e) }
  run(command) catch e {
    match e {
      Refusal(refusal) => io.report(1, "coldpack: {system.unquoted_line(refusal.message)}")
      recording.InUse(_) => io.report(1, "coldpack: the record is in use by another serve")
      Damage(damage) => io.report(1, "coldpack: {damage}")
      // The image was cut short as `read`, `serve` or `simulate` was reading it.
      source.Changed(_) => io.report(1, "coldpack: {Damage.wrong_size}")
      io.Error(error) => io.report(2, "coldpack: {error}")
    }
  }
}
