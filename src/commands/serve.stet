// `serve` answers the requests on standard input, and may record them.
import cli
import io
import ../image
import ../index
import ../recording
import ../requests { Requests }
import ../serving { Reply, Server }
import ../source
import ../traces { Trace }
import ./outputs { Output, is_safe_from }
import ./refusal { Refusal }
import ./trace_files

pub data Options {
  ready: cli.File?,   // a trace whose groups to unpack before any request, and never drop
  record: cli.File?,  // where to write a trace of the pages that are served
}

pub Options is cli.Cli { ready as "--ready TRACE", record as "--record FILE" }

fn Options.record_path(self) -> Path? { outputs.unless_discarded((try @record).path()) }

// Returns false if any reply was an error.
pub fn run(path: Path, cache_limit: Size, options: Options) -> Bool {
  // It only writes replies and the record, and only once they've been found not to go to an input.
  claim never uses files except [files.read, recording.create, recording.Record.add]
  claim never uses Stdout except [send]
  claim before send(_) { spares_inputs(:stdout, path, options.ready) }
  claim before recording.create(out) {
    spares_inputs(:file(out), path, options.ready) and outputs.is_stdout(out) returned false
  }

  // An old record stays until the image and any trace are accepted.
  claim before recording.create(_) { Server.new(_, cache_limit) returned _ }
  claim before recording.create(_) {
    if options.ready is some(file) { read_ready_trace(file, _) returned _ }
  }

  // No reply is sent until the trace is accepted.
  claim before send(_) {
    if options.ready is some(file) { read_ready_trace(file, _) returned _ }
  }

  // That trace's groups are got ready before any request is read, and none are without one.
  claim before Server.get_ready(_, trace) { last read_ready_trace returned trace }
  claim before Requests.next(_) { options.ready is none or Server.get_ready returned _ }
  claim if options.ready is none { Server.get_ready never called }

  // A page is only recorded once it's asked for.
  claim before recording.Record.add(_, number) { last Requests.next returned some(:page(number)) }

  // A reply is for the latest request, and its page is recorded first.
  claim before send(reply) {
    if reply is :page(number, _) {
      last Requests.next returned some(:page(number))
        and (options.record_path() is none or last recording.Record.add(_, number) returned _)
    }
  }

  // Each page that it sends is as the image in that file has it.
  claim before send(reply) {
    every whole: List<u8> {
      if reply is :page(number, bytes)
          and io.holds(path.display(), whole)
          and index.decode(whole, whole.size) returns contents {
        image.has_page(whole, contents, number, bytes)
      }
    }
  }

  record_path = options.record_path()
  refuse_to_overwrite([path, stdin_path()], record_path)
  if record_path is some(out) and outputs.is_stdout(out) {
    fail Refusal { message: "the record would overwrite the replies on standard output" }
  }

  var server = Server.new(source.open(path), cache_limit)
  if options.ready is some(file) {
    // Even comparing the trace with the outputs can fail, so a bad image is reported before that.
    refuse_to_overwrite([file.path()], record_path)
    server.get_ready(read_ready_trace(file, server.contents.layout.places.size))
  }

  var record = record_path.map(out => recording.create(out))
  var input = Requests.new(), is_all_ok = true
  while input.next() is some(request) {
    invariant (record is none) == (record_path is none)
    invariant every whole: List<u8> {
      if io.holds(path.display(), whole) and index.decode(whole, whole.size) returns contents {
        server.packed.holds(whole) and server.contents == contents and server.is_from(whole)
      }
    }

    reply = server.answer(request)
    if reply is :error(_) { is_all_ok = false }
    if reply is :page(page, _) and edit record is some(trace) { trace.add(page) }
    send(reply)
  }

  is_all_ok
}

spec fn spares_inputs(output: Output, image_path: Path, ready: cli.File?) -> Bool {
  is_safe_from(image_path, output)
    and is_safe_from(stdin_path(), output)
    and if ready is some(file) { is_safe_from(file.path(), output) }
}

// Refuses to send the replies or the record to any of these inputs.
fn refuse_to_overwrite(inputs: [Path], record_path: Path?) {
  outputs.refuse_to_overwrite(inputs, [:stdout])
  if record_path is some(out) { outputs.refuse_to_overwrite(inputs, [:file(out)]) }
}

fn read_ready_trace(file: cli.File, page_count: Size) -> Trace {
  path = file.path()
  if io.is_same_file(path, stdin_path()) and io.stat(path)?.kind is some(:pipe | :socket) {
    fail Refusal { message: "the trace can't come from standard input, since the requests do" }
  }

  trace_files.read_one(file, page_count)
}

fn send(reply: Reply) { io.write_stdout(reply.bytes()) }

fn stdin_path() -> Path { "/dev/stdin" }
