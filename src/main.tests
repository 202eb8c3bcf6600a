// Fixtures for the tests in command_tests/, which run the real main on a simulated machine. One
// that only a single file needs is at the top of that file.
import codec
import tasks
import server/scenarios {
  CommandResult, HostProcess, becomes_true, main_host, read_file_bytes, run_command, set_disk_fault,
  start_command, write_file,
}
import ./index { Index }
import ./samples

// Ten pages of 256 bytes, and a short one.
pub const program: List<u8> = samples.code(2600)
pub const pack_command = "pack program -o image --page-size 256 --group-pages 4"

pub fn with_tool(scene: fn()) {
  scenarios.run(main, autostart: false, files: [], () => {
    write_file("program", program)
    scene()
  })
}

// The file "image" has the program in three groups.
pub fn with_image(scene: fn()) {
  with_tool(() => {
    expect run_command(pack_command).exit_code == 0
    scene()
  })
}

fn numbered_page(page: Size) -> Text {
  if page == 12 { "end\n" } else { "this is page {page.zero_pad(2)}\n" }
}

pub fn numbered_program() -> Text { List.filled_by(13, page => numbered_page(page)).join("") }

// The image has four groups of 48 bytes, and one of 4 that has the last page.
pub fn with_numbered_pages(scene: fn()) {
  with_tool(() => {
    write_file("p", numbered_program())
    write_trace("a", [0, 5, 9, 2, 7, 10])
    write_trace("b", [0, 5, 9, 1, 4, 11])
    expect run_command("pack p a b -o image --page-size 16 --group-pages 3") == CommandResult {
      stdout: """
        program  196 bytes in 13 pages, with 9 used by 2 runs
        image    202 bytes in 5 groups: 1 stored, 3 quick, 1 tight
        budget   221 bytes

        mean simulated start          image bytes  groups  seeks  KiB read  KiB unpacked    ms
        original order, all tight             207       4      2         0             0  0.30
        original order, in budget             200       4      2         0             0  0.30
        grouped, all tight                    211       2      1         0             0  0.20
        grouped, in budget (written)          202       2      1         0             0  0.20

        A start takes 67% of the time that it would in the original order with the same budget.
        Runs that are faster: 2. Runs that are slower: 0.

        """,
    }

    scene()
  })
}

// Three stored groups of two pages, in format version 1. A letter of page 3 has been changed.
pub fn hurt_image() -> List<u8> {
  hex = "434f4c4450414b01270000000000000000247723"
    + "3008030200000202000204000010000000087b3c3d0010000000127b665a0010000000260e092d"
  head = codec.from_hex(hex) else panic("that's hexadecimal")
  concat([head, "page 0h\npage 1c\npage 2a\npAge 3j\npage 4i\npage 5b\n"])
}

pub fn with_hurt_image(scene: fn()) {
  with_tool(() => {
    write_file("hurt", hurt_image())
    scene()
  })
}

pub fn contents(name: Str) -> List<u8> { read_file_bytes(name) else panic("the file is missing") }

pub fn trace_text(pages: [Size]) -> Text { pages.map(page => "{page}\n").join("") }

pub fn write_trace(name: Str, pages: [Size]) { write_file(name, trace_text(pages)) }

pub fn image_index() -> Index { image.read_index(:bytes(contents("image"))) }

pub fn flip_bit(at: Size) {
  var damaged = contents("image")
  damaged[at] ^= 1
  write_file("image", damaged)
}

pub fn damage_group(group: Size) { flip_bit(image_index().offsets[group] + 4) }

// This writes in place, so a command that has the image open sees the change.
pub fn overwrite_image(bytes: [u8]) {
  main_host().edit_disk(disk => disk.write_file("image", bytes))
}

pub fn refused(message: Str) -> CommandResult {
  CommandResult { exit_code: 1, stderr: "coldpack: {message}\n" }
}

// What a command gives if it can't read or write a file.
pub fn failed(message: Str) -> CommandResult { CommandResult { ..refused(message), exit_code: 2 } }

pub fn ok_replies(pages: [Size]) -> Text {
  pages.map(page => "ok {page} {numbered_page(page).size}\n{numbered_page(page)}").join("")
}

// Sends a line, and waits for its reply with the input still open.
pub fn expect_reply(server: HostProcess, line: Str, reply: Str) {
  before = server.stdout()
  server.type_text(line)
  expect becomes_true(1s, () => server.stdout() == before + reply)
}

// Ends a server's input, and returns its exit code.
pub fn finish(server: HostProcess) -> Int? {
  server.close_input()
  server.wait_for_exit(1s)
}

pub fn expect_every_page(original: [u8], page_size: PageSize) {
  expect run_command("unpack image -o whole") == CommandResult {}
  expect contents("whole") == original
  for page in 0..original.size.ceil_div(page_size) {
    expect run_command("read image {page} -o page") == CommandResult {}
    expect contents("page")
      == original[page * page_size..min((page + 1) * page_size, original.size)]
  }
}

test "serve answers each line, unpacks a group once and records a page once" with scenarios {
  with_numbered_pages(() => {
    write_file("seen", "an old record, which is longer than the new one\n")
    expect run_command(
      "serve image --record seen",
      input: "0\n0x9  # the same group\n\nstats\n12\n0\n3\nstats\n",
    )
      == CommandResult {
        stdout: """
          ok 0 16
          this is page 00
          ok 9 16
          this is page 09
          stats served=2 groups=1 unpacked=48 kept=48
          ok 12 4
          end
          ok 0 16
          this is page 00
          ok 3 16
          this is page 03
          stats served=5 groups=3 unpacked=100 kept=100

          """,
      }

    expect contents("seen") == "0\n9\n12\n3\n".bytes
    expect run_command("pack p seen -o next --page-size 16").exit_code == 0
  })
}

test "serve first drops a group whose pages have all been served" with scenarios {
  with_numbered_pages(() => {
    expect run_command(
      "serve image --cache 96",
      input: "2\n0\n5\n9\n1\n7\nstats\n3\n4\n10\nstats\n",
    )
      == CommandResult {
        stdout: ok_replies([2, 0, 5, 9, 1, 7])
          + "stats served=6 groups=3 unpacked=144 kept=96\n"
          + ok_replies([3, 4, 10])
          + "stats served=9 groups=6 unpacked=288 kept=96\n",
      }
  })
}

test "serve unpacks a group that's larger than the cache for each request" with scenarios {
  with_numbered_pages(() => {
    expect run_command("serve image --cache 47", input: "12\n0\n5\n12\nstats\n") == CommandResult {
      stdout: ok_replies([12, 0, 5, 12]) + "stats served=4 groups=3 unpacked=100 kept=4\n",
    }
  })
}

test "serve carries on with its image when pack replaces it" with scenarios {
  with_numbered_pages(() => {
    server = start_command("serve image --cache 0")
    expect_reply(server, "0\n1", ok_replies([0]))
    expect run_command(pack_command).exit_code == 0
    expect_reply(server, "2\n0\n", ok_replies([12, 0]))
    expect finish(server) == 0
  })
}

test "serve stops with 2 if a reply can't be written" with scenarios {
  with_numbered_pages(() => {
    server = start_command("serve image")
    expect_reply(server, "0\n", ok_replies([0]))
    server.close_output()
    server.type_text("1\n")
    expect server.wait_for_exit(1s) == 2
  })
}

test "a page that gets an error isn't recorded" with scenarios {
  with_hurt_image(() => {
    expect run_command("serve hurt --record seen", input: "5\n2\n6\nsix\n0x0\n").exit_code == 1
    expect contents("seen") == "5\n0\n".bytes
  })
}

test "the record is never the image, and an old one stays if the image is refused" with scenarios {
  with_numbered_pages(() => {
    before = contents("image")
    expect run_command("serve image --record {each("image", "./image")}", input: "0\n")
      == refused("the output would overwrite an input")
    expect contents("image") == before

    write_trace("seen", [7])
    expect run_command("serve p --record seen", input: "0\n")
      == refused("it isn't an image that this version can read")
    expect run_command("serve missing --record seen").exit_code == 2
    expect contents("seen") == "7\n".bytes
    expect run_command("serve image --record seen") == CommandResult {}
    expect contents("seen").is_empty()
  })
}

test "servers of one image each have their own cache and record, which a kill leaves whole"
    with scenarios {
  with_numbered_pages(() => {
    first = start_command("serve image --record first")
    second = start_command("serve image --record second")
    expect_reply(first, "12\n", ok_replies([12]))
    expect_reply(second, "9\n", ok_replies([9]))
    expect_reply(first, "9\n", ok_replies([9]))
    first.signal(:kill)
    expect_reply(second, "stats\n", "stats served=1 groups=1 unpacked=48 kept=48\n")
    expect finish(second) == 0
    expect contents("first") == "12\n9\n".bytes and contents("second") == "9\n".bytes
  })
}

test "serve stops with 2, and doesn't reply, if a page can't be recorded" with scenarios {
  with_numbered_pages(() => {
    expect run_command("serve image --record x/seen", input: "0\n")
      == failed("\"x/seen\": no such file or folder")

    server = start_command("serve image --record seen")
    expect_reply(server, "0\n", ok_replies([0]))
    set_disk_fault(:full)
    server.type_text("12\nstats\n")
    expect server.wait_for_exit(1s) == 2
    expect server.stdout() == ok_replies([0]) and contents("seen") == "0\n".bytes
  })
}

const usual_trace = "0\n0x2  # another group\n\n5\n0\n"

test "ready groups count once, and their pages are only served and recorded when asked for"
    with scenarios {
  with_numbered_pages(() => {
    write_file("usual", usual_trace)
    expect run_command(
      "serve image --ready usual --record seen",
      input: "stats\n7\n9\nstats\n12\nstats\n",
    )
      == CommandResult {
        stdout: "stats served=0 groups=2 unpacked=96 kept=96\n"
          + ok_replies([7, 9])
          + "stats served=2 groups=2 unpacked=96 kept=96\n"
          + ok_replies([12])
          + "stats served=3 groups=3 unpacked=100 kept=100\n",
      }

    write_trace("bad", [0, 13])
    expect run_command("serve image --ready bad --record seen", input: "0\n")
      == refused("bad:2: there's no page 13: the program has 13 pages, counted from 0")
    expect contents("seen") == "7\n9\n12\n".bytes
    expect run_command("simulate image seen") == CommandResult {
      stdout: """
        run   pages  groups  seeks  KiB read  KiB unpacked    ms
        seen      3       3      2         0             0  0.40

        """,
    }
  })
}

test "a ready group stays once all its pages are served, while others come and go" with scenarios {
  with_numbered_pages(() => {
    write_trace("one", [9])
    expect run_command(
      "serve image --ready one --cache 144",
      input: "0\n5\n9\n2\n1\n3\nstats\n0\n4\nstats\n7\nstats\n",
    )
      == CommandResult {
        stdout: ok_replies([0, 5, 9, 2, 1, 3])
          + "stats served=6 groups=4 unpacked=192 kept=144\n"
          + ok_replies([0, 4])
          + "stats served=8 groups=4 unpacked=192 kept=144\n"
          + ok_replies([7])
          + "stats served=9 groups=5 unpacked=240 kept=144\n",
      }
  })
}

test "ready groups keep within the cache's limit, and the rest are still served" with scenarios {
  with_numbered_pages(() => {
    write_trace("usual", [2, 0, 12])
    expect run_command("serve image --ready usual --cache 95", input: "stats\n0\n5\n7\n12\nstats\n")
      == CommandResult {
        stdout: "stats served=0 groups=1 unpacked=4 kept=4\n"
          + ok_replies([0, 5, 7, 12])
          + "stats served=4 groups=3 unpacked=100 kept=52\n",
      }

    expect run_command("serve image --ready usual --cache 0", input: "2\nstats\n")
      == CommandResult { stdout: ok_replies([2]) + "stats served=1 groups=1 unpacked=48 kept=0\n" }
  })
}

test "an empty trace gets nothing ready" with scenarios {
  with_numbered_pages(() => {
    write_trace("empty", [])
    expect run_command("serve image --ready empty", input: "stats\n0\nstats\n")
      == run_command("serve image", input: "stats\n0\nstats\n")
  })
}

test "a trace is refused as simulate refuses it, but after a bad image" with scenarios {
  with_numbered_pages(() => {
    write_trace("past", [0, 13])
    write_file("words", "stats\n")
    write_trace("seen", [7])
    (trace, exit_code) = each(("past", 1), ("words", 1), ("missing", 2), (".", 2), ("a/x", 2))
    refusal = run_command("serve image --ready {trace} --record seen", input: "stats\n")
    expect refusal.exit_code == exit_code and refusal.stderr.contains(trace)
    expect refusal == run_command("simulate image {trace}")
    expect run_command("serve p --ready {trace} --record seen")
      == refused("it isn't an image that this version can read")
    expect contents("seen") == "7\n".bytes
  })
}

test "the record is never the trace that's got ready" with scenarios {
  with_numbered_pages(() => {
    write_file("usual", usual_trace)
    expect run_command(
      "serve image --ready usual --record {each("usual", "./usual")}",
      input: "0\n",
    ) == refused("the output would overwrite an input")
    expect contents("usual") == usual_trace.bytes
  })
}

test "groups get ready with no request, and then need neither the image nor the trace"
    with scenarios {
  with_numbered_pages(() => {
    write_file("usual", usual_trace)
    server = start_command("serve image --ready usual")
    expect tasks.sleep(1s) == :woke
    overwrite_image("")
    write_file("usual", "")
    expect_reply(server, "9\n10\n", ok_replies([9, 10]))
    expect_reply(server, "12\n", "error the image is cut short, or has bytes after its end\n")
    expect finish(server) == 1
  })
}

type AskedPage = Int where 0 <= it <= 6
type HurtPage = Int where 0 <= it <= 5

test "the replies, the record and the exit code are the same with any groups ready" (
  ready: List<HurtPage>,
  asked: List<AskedPage>,
  limit: samples.UnevenLimit,
) with scenarios {
  with_hurt_image(() => {
    write_trace("usual", ready.map(page => page))
    input = trace_text(asked.map(page => page))
    expect run_command("serve hurt --cache {limit} --ready usual --record with", input: input)
      == run_command("serve hurt --cache {limit} --record without", input: input)
    expect contents("with") == contents("without")
  })
}

const record_in_use = "the record is in use by another serve"

test "a second serve is refused a record that's in use, and disturbs nothing" with scenarios {
  with_tool(() => {
    expect run_command("pack program -o image --page-size 1").exit_code == 0
    first = start_command("serve image --record rec")
    first.type_text("123\n")
    expect becomes_true(1s, () => first.stdout_bytes() == concat(["ok 123 1\n", [program[123]]]))
    expect run_command("serve image --record rec", input: "7\n") == refused(record_in_use)

    first.type_text("45\n")
    expect finish(first) == 0
    expect contents("rec") == "123\n45\n".bytes
  })
}

// The first two are names of one file.
const record_names: List<Text> = ["rec", "./rec", "other"]

type RecordName = Int where 0 <= it < 3

type RecordEvent =
  | start(RecordName)
  | ask(RecordName, samples.UnevenPage)
  | end(RecordName, kill: Bool)

type RecordEvents = List<RecordEvent> where it.size <= 12

// A record's file, with the serve that has it now and the pages that its last one was asked for.
data PlainRecord { name: Text, server: HostProcess? = none, pages: List<Size> = [] }

fn PlainRecord.follow(edit self, event: RecordEvent) {
  match (event, @server) {
    (:start(name), some(_)) => {
      expect run_command("serve image --record {record_names[name]}", input: "7\n")
        == refused(record_in_use)
    }
    (:start(name), none) => {
      server = start_command("serve image --record {record_names[name]}")
      expect_reply(server, "12\n", ok_replies([12]))
      (@server, @pages) = (server, [12])
    }
    (:ask(_, page), some(server)) => {
      expect_reply(server, "{page}\n", ok_replies([page]))
      @pages.push_unique(page)
    }
    (:end(_, kill), some(server)) => {
      if kill { server.signal(:kill) } else { server.close_input() }
      expect server.wait_for_exit(1s) is some(code) and (kill or code == 0)
      @server = none
    }
    (_, none) => {}
  }
}

test "however servers come and go, a record has just the pages that its own was asked for" (
  events: RecordEvents,
) with scenarios {
  with_numbered_pages(() => {
    var records = [PlainRecord { name: "rec" }, PlainRecord { name: "other" }]
    for event in events {
      name = match event {
        :start(name) | :ask(name, _) | :end(name, _) => name
      }

      records[name / 2].follow(event)
      for record in records {
        expect (read_file_bytes(record.name) else []) == trace_text(record.pages).bytes
      }
    }

    for edit record in records { record.follow(:end(0, false)) }
  })
}

test "of servers that start together with one record, exactly one goes on" with scenarios {
  with_numbered_pages(() => {
    if each(false, true) { write_file("rec", "an old record\n") }
    pages: List<Size> = [12, 7, 10]
    servers = samples.in_any_order(() => {
      started = pages.map(_ => start_command("serve image --record rec"))
      for i, server in started { server.type_text("{pages[i]}\n") }
      expect becomes_true(10m, () => {
        started.all(server => server.exit_code() is not none or not server.stdout().is_empty())
      })

      started
    })

    expect servers.count(server => server.exit_code() is none) == 1
    for i, server in servers {
      if server.exit_code() is some(exit_code) {
        expect CommandResult { exit_code, stdout: server.stdout(), stderr: server.stderr() }
          == refused(record_in_use)
      } else {
        expect finish(server) == 0
        expect server.stdout() == ok_replies([pages[i]]) and contents("rec") == "{pages[i]}\n".bytes
      }
    }
  })
}

// The image has six groups of 32 bytes, and one of 4 that has the last page.
fn with_paired_pages(scene: fn()) {
  with_tool(() => {
    write_file("p", numbered_program())
    write_trace("usual", [0, 2, 4, 6, 8, 12])
    expect run_command("pack p -o image --page-size 16 --group-pages 2") == CommandResult {
      stdout: """
        program  196 bytes in 13 pages, with 0 used by 0 runs
        image    279 bytes in 7 groups: 1 stored, 0 quick, 6 tight
        budget   292 bytes

        """,
    }

    scene()
  })
}

test "ready groups take at most three quarters of a cache that's smaller than the program"
    with scenarios {
  with_paired_pages(() => {
    expect run_command(
      "serve image --ready usual --cache 160",
      input: "stats\n10\n11\nstats\n6\n7\n0\n12\nstats\n",
    )
      == CommandResult {
        stdout: "stats served=0 groups=4 unpacked=100 kept=100\n"
          + ok_replies([10, 11])
          + "stats served=2 groups=5 unpacked=132 kept=132\n"
          + ok_replies([6, 7, 0, 12])
          + "stats served=6 groups=6 unpacked=164 kept=132\n",
      }
  })
}

test "ready groups leave room for the image's largest group" with scenarios {
  with_paired_pages(() => {
    expect run_command(
      "serve image --ready usual --cache 90 --record seen",
      input: "stats\n2\n3\n1\n10\n11\nstats\n",
    )
      == CommandResult {
        stdout: "stats served=0 groups=2 unpacked=36 kept=36\n"
          + ok_replies([2, 3, 1, 10, 11])
          + "stats served=5 groups=4 unpacked=100 kept=68\n",
      }
  })
}

test "ready groups may fill a cache that holds the whole program" with scenarios {
  with_paired_pages(() => {
    write_trace("all", List.filled_by(13, page => page))
    expect run_command(
      "serve image --ready all --cache 196 --record seen",
      input: "stats\n11\n12\nstats\n",
    )
      == CommandResult {
        stdout: "stats served=0 groups=7 unpacked=196 kept=196\n"
          + ok_replies([11, 12])
          + "stats served=2 groups=7 unpacked=196 kept=196\n",
      }

    expect run_command("simulate image seen").stdout == """
      run   pages  groups  seeks  KiB read  KiB unpacked    ms
      seen      2       2      1         0             0  0.20

      """
  })
}
