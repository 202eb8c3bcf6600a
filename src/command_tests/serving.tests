// `serve`'s replies and its cache.
import server/scenarios { CommandResult, run_command, start_command, write_file }
import ../main { contents, expect_reply, finish, ok_replies, pack_command, with_numbered_pages }

test "serve answers each line, unpacks a group once and records a page once" with scenarios {
  with_numbered_pages(() => {
    write_file("seen", "an old record, which is longer than the new one\n")
    expect run_command(
      "serve image --record seen",
      input: "0\n0x9  # the same group\n\nstats\n12\n0\n3\nstats\n",
    )
      == CommandResult {
        stdout: """
          ok 0 16
          this is page 00
          ok 9 16
          this is page 09
          stats served=2 groups=1 unpacked=48 kept=48
          ok 12 4
          end
          ok 0 16
          this is page 00
          ok 3 16
          this is page 03
          stats served=5 groups=3 unpacked=100 kept=100

          """,
      }

    expect contents("seen") == "0\n9\n12\n3\n".bytes
    expect run_command("pack p seen -o next --page-size 16").exit_code == 0
  })
}

test "serve first drops a group whose pages have all been served" with scenarios {
  with_numbered_pages(() => {
    expect run_command(
      "serve image --cache 96",
      input: "2\n0\n5\n9\n1\n7\nstats\n3\n4\n10\nstats\n",
    )
      == CommandResult {
        stdout: ok_replies([2, 0, 5, 9, 1, 7])
          + "stats served=6 groups=3 unpacked=144 kept=96\n"
          + ok_replies([3, 4, 10])
          + "stats served=9 groups=6 unpacked=288 kept=96\n",
      }
  })
}

test "serve unpacks a group that's larger than the cache for each request" with scenarios {
  with_numbered_pages(() => {
    expect run_command("serve image --cache 47", input: "12\n0\n5\n12\nstats\n") == CommandResult {
      stdout: ok_replies([12, 0, 5, 12]) + "stats served=4 groups=3 unpacked=100 kept=4\n",
    }
  })
}

test "serve carries on with its image when pack replaces it" with scenarios {
  with_numbered_pages(() => {
    server = start_command("serve image --cache 0")
    expect_reply(server, "0\n1", ok_replies([0]))
    expect run_command(pack_command).exit_code == 0
    expect_reply(server, "2\n0\n", ok_replies([12, 0]))
    expect finish(server) == 0
  })
}

test "serve stops with 2 if a reply can't be written" with scenarios {
  with_numbered_pages(() => {
    server = start_command("serve image")
    expect_reply(server, "0\n", ok_replies([0]))
    server.close_output()
    server.type_text("1\n")
    expect server.wait_for_exit(1s) == 2
  })
}
