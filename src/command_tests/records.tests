// `serve --record`.
import server/scenarios {
  CommandResult, HostProcess, becomes_true, read_file_bytes, run_command, set_disk_fault,
  start_command, write_file,
}
import ../main {
  contents, expect_reply, failed, finish, ok_replies, program, refused, trace_text, with_hurt_image,
  with_numbered_pages, with_tool, write_trace,
}
import ../samples

const record_in_use = "the record is in use by another serve"

// The first two are names of one file.
const record_names: List<Text> = ["rec", "./rec", "other"]

type RecordName = Int where 0 <= it < 3

type RecordEvent =
  | start(RecordName)
  | ask(RecordName, samples.UnevenPage)
  | end(RecordName, kill: Bool)

type RecordEvents = List<RecordEvent> where it.size <= 12

// A record's file, with the serve that has it now and the pages that its last one was asked for.
data PlainRecord { name: Text, server: HostProcess? = none, pages: List<Size> = [] }

fn PlainRecord.follow(edit self, event: RecordEvent) {
  match (event, @server) {
    (:start(name), some(_)) => {
      expect run_command("serve image --record {record_names[name]}", input: "7\n")
        == refused(record_in_use)
    }
    (:start(name), none) => {
      server = start_command("serve image --record {record_names[name]}")
      expect_reply(server, "12\n", ok_replies([12]))
      (@server, @pages) = (server, [12])
    }
    (:ask(_, page), some(server)) => {
      expect_reply(server, "{page}\n", ok_replies([page]))
      @pages.push_unique(page)
    }
    (:end(_, kill), some(server)) => {
      if kill { server.signal(:kill) } else { server.close_input() }
      expect server.wait_for_exit(1s) is some(code) and (kill or code == 0)
      @server = none
    }
    (_, none) => {}
  }
}

test "a page that gets an error isn't recorded" with scenarios {
  with_hurt_image(() => {
    expect run_command("serve hurt --record seen", input: "5\n2\n6\nsix\n0x0\n").exit_code == 1
    expect contents("seen") == "5\n0\n".bytes
  })
}

test "the record is never the image, and an old one stays if the image is refused" with scenarios {
  with_numbered_pages(() => {
    before = contents("image")
    expect run_command("serve image --record {each("image", "./image")}", input: "0\n")
      == refused("the output would overwrite an input")
    expect contents("image") == before

    write_trace("seen", [7])
    expect run_command("serve p --record seen", input: "0\n")
      == refused("it isn't an image that this version can read")
    expect run_command("serve missing --record seen").exit_code == 2
    expect contents("seen") == "7\n".bytes
    expect run_command("serve image --record seen") == CommandResult {}
    expect contents("seen").is_empty()
  })
}

test "serve stops with 2, and doesn't reply, if a page can't be recorded" with scenarios {
  with_numbered_pages(() => {
    expect run_command("serve image --record x/seen", input: "0\n")
      == failed("\"x/seen\": no such file or folder")

    server = start_command("serve image --record seen")
    expect_reply(server, "0\n", ok_replies([0]))
    set_disk_fault(:full)
    server.type_text("12\nstats\n")
    expect server.wait_for_exit(1s) == 2
    expect server.stdout() == ok_replies([0]) and contents("seen") == "0\n".bytes
  })
}

test "servers of one image each have their own cache and record, which a kill leaves whole"
    with scenarios {
  with_numbered_pages(() => {
    first = start_command("serve image --record first")
    second = start_command("serve image --record second")
    expect_reply(first, "12\n", ok_replies([12]))
    expect_reply(second, "9\n", ok_replies([9]))
    expect_reply(first, "9\n", ok_replies([9]))
    first.signal(:kill)
    expect_reply(second, "stats\n", "stats served=1 groups=1 unpacked=48 kept=48\n")
    expect finish(second) == 0
    expect contents("first") == "12\n9\n".bytes and contents("second") == "9\n".bytes
  })
}

test "a second serve is refused a record that's in use, and disturbs nothing" with scenarios {
  with_tool(() => {
    expect run_command("pack program -o image --page-size 1").exit_code == 0
    first = start_command("serve image --record rec")
    first.type_text("123\n")
    expect becomes_true(1s, () => first.stdout_bytes() == concat(["ok 123 1\n", [program[123]]]))
    expect run_command("serve image --record rec", input: "7\n") == refused(record_in_use)

    first.type_text("45\n")
    expect finish(first) == 0
    expect contents("rec") == "123\n45\n".bytes
  })
}

test "however servers come and go, a record has just the pages that its own was asked for" (
  events: RecordEvents,
) with scenarios {
  with_numbered_pages(() => {
    var records = [PlainRecord { name: "rec" }, PlainRecord { name: "other" }]
    for event in events {
      name = match event {
        :start(name) | :ask(name, _) | :end(name, _) => name
      }

      records[name / 2].follow(event)
      for record in records {
        expect (read_file_bytes(record.name) else []) == trace_text(record.pages).bytes
      }
    }

    for edit record in records { record.follow(:end(0, false)) }
  })
}

test "of servers that start together with one record, exactly one goes on" with scenarios {
  with_numbered_pages(() => {
    if each(false, true) { write_file("rec", "an old record\n") }
    pages: List<Size> = [12, 7, 10]
    servers = simulate(only: [], () => {
      started = pages.map(_ => start_command("serve image --record rec"))
      for i, server in started { server.type_text("{pages[i]}\n") }
      expect becomes_true(10m, () => {
        started.all(server => server.exit_code() is not none or not server.stdout().is_empty())
      })

      started
    })

    expect servers.count(server => server.exit_code() is none) == 1
    for i, server in servers {
      if server.exit_code() is some(exit_code) {
        expect CommandResult { exit_code, stdout: server.stdout(), stderr: server.stderr() }
          == refused(record_in_use)
      } else {
        expect finish(server) == 0
        expect server.stdout() == ok_replies([pages[i]]) and contents("rec") == "{pages[i]}\n".bytes
      }
    }
  })
}
