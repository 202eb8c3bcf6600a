// The budget that `pack` keeps to.
import server/scenarios { CommandResult, run_command, write_file }
import ../main { contents, pack_command, refused, with_image, with_tool, write_trace }

test "the saved file is within a percentage budget, which is 105% unless one is given"
    with scenarios {
  with_tool(() => {
    command = "pack program a -o image --page-size 512 --group-pages 1"
    write_trace("a", [0, 1, 2, 3, 4, 5])
    expect run_command("{command} --budget 100%").exit_code == 0
    tight_size = contents("image").size

    expect run_command("{command} --budget 105%").exit_code == 0
    within = contents("image")
    expect tight_size < within.size <= tight_size * 105 / 100
    expect run_command("{command} --budget 200%").exit_code == 0
    expect contents("image").size > tight_size * 105 / 100
    expect run_command(command).exit_code == 0
    expect contents("image") == within
  })
}

test "a budget that's too small leaves the old image alone" with scenarios {
  with_image(() => {
    before = contents("image")
    expect run_command("{pack_command} --budget 100") == refused(
      "the budget is 100 bytes, but the image needs {before.size.with_commas()} with no quick groups"
    )
    expect run_command("{pack_command} --budget lots").exit_code == 2
    expect contents("image") == before
  })
}

test "an empty program's image is only an index, and has a budget too" with scenarios {
  with_tool(() => {
    write_file("empty", "")
    expect run_command("pack empty -o image") == CommandResult {
      stdout: """
        program  0 bytes in 0 pages, with 0 used by 0 runs
        image    24 bytes in 0 groups: 0 stored, 0 quick, 0 tight
        budget   25 bytes

        """,
    }
  })
}
