// `serve --ready`.
import tasks
import server/scenarios { CommandResult, run_command, start_command, write_file }
import ../main {
  contents, expect_harmless_refusal, expect_reply, finish, numbered_program, ok_replies,
  overwrite_image, refused, trace_text, with_hurt_image, with_numbered_pages, with_three_words,
  with_tool, write_trace,
}
import ../samples

const usual_trace = "0\n0x2  # another group\n\n5\n0\n"

type AskedPage = Int where 0 <= it <= 6
type HurtPage = Int where 0 <= it <= 5

// The image has six groups of 32 bytes, and one of 4 that has the last page.
fn with_paired_pages(scene: fn()) {
  with_tool(() => {
    write_file("p", numbered_program())
    write_trace("usual", [0, 2, 4, 6, 8, 12])
    expect run_command("pack p -o image --page-size 16 --group-pages 2") == CommandResult {
      stdout: """
        program  196 bytes in 13 pages, with 0 used by 0 runs
        image    279 bytes in 7 groups: 1 stored, 0 quick, 6 tight
        budget   292 bytes

        """,
    }

    scene()
  })
}

test "ready groups count once, and their pages are only served and recorded when asked for"
    with scenarios {
  with_numbered_pages(() => {
    write_file("usual", usual_trace)
    expect run_command(
      "serve image --ready usual --record seen",
      input: "stats\n7\n9\nstats\n12\nstats\n",
    )
      == CommandResult {
        stdout: "stats served=0 groups=2 unpacked=96 kept=96\n"
          + ok_replies([7, 9])
          + "stats served=2 groups=2 unpacked=96 kept=96\n"
          + ok_replies([12])
          + "stats served=3 groups=3 unpacked=100 kept=100\n",
      }

    write_trace("bad", [0, 13])
    expect run_command("serve image --ready bad --record seen", input: "0\n")
      == refused("bad:2: there's no page 13: the program has 13 pages, counted from 0")
    expect contents("seen") == "7\n9\n12\n".bytes
    expect run_command("simulate image seen") == CommandResult {
      stdout: """
        run   pages  groups  seeks  KiB read  KiB unpacked    ms
        seen      3       3      2         0             0  0.40

        """,
    }
  })
}

test "a ready group stays once all its pages are served, while others come and go" with scenarios {
  with_numbered_pages(() => {
    write_trace("one", [9])
    expect run_command(
      "serve image --ready one --cache 144",
      input: "0\n5\n9\n2\n1\n3\nstats\n0\n4\nstats\n7\nstats\n",
    )
      == CommandResult {
        stdout: ok_replies([0, 5, 9, 2, 1, 3])
          + "stats served=6 groups=4 unpacked=192 kept=144\n"
          + ok_replies([0, 4])
          + "stats served=8 groups=4 unpacked=192 kept=144\n"
          + ok_replies([7])
          + "stats served=9 groups=5 unpacked=240 kept=144\n",
      }
  })
}

test "an empty trace gets nothing ready" with scenarios {
  with_numbered_pages(() => {
    write_trace("empty", [])
    expect run_command("serve image --ready empty", input: "stats\n0\nstats\n")
      == run_command("serve image", input: "stats\n0\nstats\n")
  })
}

test "ready groups keep within the cache's limit, and the rest are still served" with scenarios {
  with_numbered_pages(() => {
    write_trace("usual", [2, 0, 12])
    expect run_command("serve image --ready usual --cache 95", input: "stats\n0\n5\n7\n12\nstats\n")
      == CommandResult {
        stdout: "stats served=0 groups=1 unpacked=4 kept=4\n"
          + ok_replies([0, 5, 7, 12])
          + "stats served=4 groups=3 unpacked=100 kept=52\n",
      }

    expect run_command("serve image --ready usual --cache 0", input: "2\nstats\n")
      == CommandResult { stdout: ok_replies([2]) + "stats served=1 groups=1 unpacked=48 kept=0\n" }
  })
}

test "ready groups take at most three quarters of a cache that's smaller than the program"
    with scenarios {
  with_paired_pages(() => {
    expect run_command(
      "serve image --ready usual --cache 160",
      input: "stats\n10\n11\nstats\n6\n7\n0\n12\nstats\n",
    )
      == CommandResult {
        stdout: "stats served=0 groups=4 unpacked=100 kept=100\n"
          + ok_replies([10, 11])
          + "stats served=2 groups=5 unpacked=132 kept=132\n"
          + ok_replies([6, 7, 0, 12])
          + "stats served=6 groups=6 unpacked=164 kept=132\n",
      }
  })
}

test "ready groups leave room for the image's largest group" with scenarios {
  with_paired_pages(() => {
    expect run_command(
      "serve image --ready usual --cache 90 --record seen",
      input: "stats\n2\n3\n1\n10\n11\nstats\n",
    )
      == CommandResult {
        stdout: "stats served=0 groups=2 unpacked=36 kept=36\n"
          + ok_replies([2, 3, 1, 10, 11])
          + "stats served=5 groups=4 unpacked=100 kept=68\n",
      }
  })
}

test "ready groups may fill a cache that holds the whole program" with scenarios {
  with_paired_pages(() => {
    write_trace("all", List.filled_by(13, page => page))
    expect run_command(
      "serve image --ready all --cache 196 --record seen",
      input: "stats\n11\n12\nstats\n",
    )
      == CommandResult {
        stdout: "stats served=0 groups=7 unpacked=196 kept=196\n"
          + ok_replies([11, 12])
          + "stats served=2 groups=7 unpacked=196 kept=196\n",
      }

    expect run_command("simulate image seen").stdout == """
      run   pages  groups  seeks  KiB read  KiB unpacked    ms
      seen      2       2      1         0             0  0.20

      """
  })
}

test "nothing is ready if the largest group is larger than the cache" with scenarios {
  with_three_words(() => {
    expect run_command("serve image --ready last --cache 7", input: "stats\n2\n0\n2\nstats\n")
      == CommandResult {
        stdout: "stats served=0 groups=0 unpacked=0 kept=0\n"
          + "ok 2 3\nsixok 0 4\none ok 2 3\nsix"
          + "stats served=3 groups=2 unpacked=11 kept=3\n",
      }
  })
}

test "a trace may be the record of another serve that's still running" with scenarios {
  with_numbered_pages(() => {
    recorder = start_command("serve image --record seen")
    expect_reply(recorder, "12\n", ok_replies([12]))
    expect run_command("serve image --ready seen", input: "stats\n")
      == CommandResult { stdout: "stats served=0 groups=1 unpacked=4 kept=4\n" }
    expect finish(recorder) == 0 and contents("seen") == "12\n".bytes
  })
}

test "groups get ready with no request, and then need neither the image nor the trace"
    with scenarios {
  with_numbered_pages(() => {
    write_file("usual", usual_trace)
    server = start_command("serve image --ready usual")
    expect tasks.sleep(1s) == :woke
    overwrite_image("")
    write_file("usual", "")
    expect_reply(server, "9\n10\n", ok_replies([9, 10]))
    expect_reply(server, "12\n", "error the image is cut short, or has bytes after its end\n")
    expect finish(server) == 1
  })
}

test "the replies, the record and the exit code are the same with any groups ready" (
  ready: List<HurtPage>,
  asked: List<AskedPage>,
  limit: samples.UnevenLimit,
) with scenarios {
  with_hurt_image(() => {
    write_trace("usual", ready.map(page => page))
    input = trace_text(asked.map(page => page))
    expect run_command("serve hurt --cache {limit} --ready usual --record with", input: input)
      == run_command("serve hurt --cache {limit} --record without", input: input)
    expect contents("with") == contents("without")
  })
}

test "a trace is refused as simulate refuses it, but after a bad image" with scenarios {
  with_numbered_pages(() => {
    write_trace("past", [0, 13])
    write_file("words", "stats\n")
    write_trace("seen", [7])
    (trace, exit_code) = each(("past", 1), ("words", 1), ("missing", 2), (".", 2), ("a/x", 2))
    refusal = run_command("serve image --ready {trace} --record seen", input: "stats\n")
    expect refusal.exit_code == exit_code and refusal.stderr.contains(trace)
    expect refusal == run_command("simulate image {trace}")
    expect run_command("serve p --ready {trace} --record seen")
      == refused("it isn't an image that this version can read")
    expect contents("seen") == "7\n".bytes
  })
}

test "the record is never the trace that's got ready" with scenarios {
  with_numbered_pages(() => {
    write_file("usual", usual_trace)
    expect run_command(
      "serve image --ready usual --record {each("usual", "./usual")}",
      input: "0\n",
    ) == refused("the output would overwrite an input")
    expect contents("usual") == usual_trace.bytes
  })
}

test "a record that's the trace is refused before any file is touched" with scenarios {
  with_three_words(() => {
    expect_harmless_refusal(
      "serve image --ready last --record last",
      "the output would overwrite an input",
      input: "0\n",
    )
  })
}
