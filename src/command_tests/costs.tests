// The simulated costs in `pack`'s report, and from `simulate`.
import server/scenarios { CommandResult, run_command, write_file }
import ../main { contents, pack_command, refused, with_numbered_pages, with_tool, write_trace }
import ../samples

test "the report, worked by hand" with scenarios {
  with_tool(() => {
    write_file("program", samples.noise(8192))
    write_trace("a", [30, 0, 17])
    write_trace("b", [30, 0, 17, 9])

    // In the original order, the runs take 4 and 5 seeks of 1,003 microseconds, and read 3,209 and
    // 4,233 bytes. Grouped, each takes one seek and reads 1,161 bytes.
    expect run_command("{pack_command} a b --latency 1003us --read-speed 1").stdout == """
      program  8,192 bytes in 32 pages, with 4 used by 2 runs
      image    8,329 bytes in 8 groups: 8 stored, 0 quick, 0 tight
      budget   8,745 bytes

      mean simulated start          image bytes  groups  seeks  KiB read  KiB unpacked    ms
      original order, all tight           8,329       4      5         4             4  8.23
      original order, in budget           8,329       4      5         4             4  8.23
      grouped, all tight                  8,329       1      1         1             1  2.16
      grouped, in budget (written)        8,329       1      1         1             1  2.16

      A start takes 26% of the time that it would in the original order with the same budget.
      Runs that are faster: 2. Runs that are slower: 0.

      """
  })
}

test "the report's row for the new image is what simulating the saved file gives" with scenarios {
  with_tool(() => {
    write_trace("a", [10, 3, 7, 1, 5])
    rows = run_command("{pack_command} a --budget 200%").stdout.lines().map(line => copy line)
    simulated = run_command("simulate image a").stdout
    expect rows[1].contains("{contents("image").size.with_commas()} bytes")
      and rows[1].contains("2 quick")
    expect rows[8].words().list().last_items(5) == simulated.words().list().last_items(5)
    expect rows[8].words().last() != rows[7].words().last()
  })
}

test "the report says so if only the grouped pages fit in the budget" with scenarios {
  with_tool(() => {
    // Pages 0 and 4 are equal, and only share a group once the run has brought them together.
    write_file("program", samples.noise(1024) + samples.noise(256))
    write_trace("a", [0, 4])
    expect run_command("{pack_command} a").stdout.ends_with("doesn't fit in the budget at all.\n")
  })
}

test "a run that takes exactly the same time in both orders is neither faster nor slower"
    with scenarios {
  with_tool(() => {
    write_file("p", List.filled(25_576, u8(0)))
    write_trace("t", [0, 2, 5, 6, 4, 1, 3])
    expect run_command("pack p t -o image --group-pages 2 --budget 100%").stdout
      .ends_with("Runs that are faster: 0. Runs that are slower: 0.\n")
  })
}

test "a tie between quick groups is neither faster nor slower" with scenarios {
  command = "pack p t -o image --group-pages 2 --budget 100% --latency 1us --tight-speed 3"
  with_tool(() => {
    write_file("p", "a".repeat(1725))
    write_trace("t", [0, 3, 1, 5, 6, 4, 2])
    expect run_command("{command} --page-size 256").stdout == """
      program  1,725 bytes in 7 pages, with 7 used by 1 run
      image    99 bytes in 4 groups: 0 stored, 4 quick, 0 tight
      budget   104 bytes

      mean simulated start          image bytes  groups  seeks  KiB read  KiB unpacked    ms
      original order, all tight             104       4      1         0             2  0.58
      original order, in budget              99       4      1         0             2  0.00
      grouped, all tight                    104       4      1         0             2  0.58
      grouped, in budget (written)           99       4      1         0             2  0.00

      A start takes 100% of the time that it would in the original order with the same budget.
      Runs that are faster: 0. Runs that are slower: 0.

      """

    write_file("p", "a".repeat(662))
    write_trace("t", [0, 3, 1, 4, 5, 6, 2])
    expect run_command("{command} --page-size 100").stdout == """
      program  662 bytes in 7 pages, with 7 used by 1 run
      image    95 bytes in 4 groups: 0 stored, 4 quick, 0 tight
      budget   103 bytes

      mean simulated start          image bytes  groups  seeks  KiB read  KiB unpacked    ms
      original order, all tight             103       4      1         0             1  0.22
      original order, in budget              95       4      1         0             1  0.00
      grouped, all tight                    103       4      1         0             1  0.22
      grouped, in budget (written)           95       4      1         0             1  0.00

      A start takes 100% of the time that it would in the original order with the same budget.
      Runs that are faster: 0. Runs that are slower: 0.

      """
  })
}

test "simulate prints each run's cost, or names a trace's bad line" with scenarios {
  with_tool(() => {
    write_file("program", samples.noise(8192))
    write_trace("near", [0, 1, 4])
    write_trace("far", [31, 0])
    write_trace("bad", [1, 32])
    expect run_command(pack_command).exit_code == 0

    // The index has 137 bytes and each group has 1,024, and a byte takes a microsecond to read.
    expect run_command("simulate image near far --latency 1003us --read-speed 1").stdout == """
      run   pages  groups  seeks  KiB read  KiB unpacked    ms
      near      3       2      1         2             2  3.19
      far       2       2      3         2             2  5.19

      """
    expect run_command("simulate image near bad")
      == refused("bad:2: there's no page 32: the program has 32 pages, counted from 0")
    expect run_command("simulate image program").stderr.contains("expected a page number")
    expect run_command("simulate image near --read-speed 0").exit_code == 2
  })
}

test "simulate charges for a group each time that the cache would miss it" with scenarios {
  with_numbered_pages(() => {
    write_trace("seen", [0, 9, 12, 3])
    write_trace("mixed", [2, 0, 5, 9, 1, 7, 3, 4, 10])
    command = "simulate image seen mixed --read-speed 1 --quick-speed 1 --tight-speed 2"
    expect run_command("{command} --cache 96") == CommandResult {
      stdout: """
        run    pages  groups  seeks  KiB read  KiB unpacked    ms
        seen       4       3      2         0             0  0.70
        mixed      9       6      3         0             0  1.20

        """,
    }

    expect run_command("{command} --cache 1KiB") == run_command(command)
    expect run_command("{command} --cache 0").stdout.contains("mixed      9       9")
    expect run_command("{command} --cache 50%").exit_code == 2
  })
}
