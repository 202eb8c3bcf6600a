// Inputs are never harmed, and an output is whole, whatever fails or changes meanwhile.
import io
import sim
import server/scenarios {
  CommandResult, check_all_or_nothing, check_concurrent, main_host, run_command, write_file,
}
import ../main {
  contents, expect_harmless_refusal, failed, pack_command, program, refused, with_image,
  with_three_words, with_tool, write_trace,
}
import ../samples

// What a writer that hasn't finished may have left in place of the program.
fn half_written() -> List<List<u8>> {
  other = samples.noise(3000)
  [[], copy other[..1500], other[..100] + program[100..], copy other, program + other[..100]]
}

// Runs a command, and overwrites a file before one of its file operations. It also returns whether
// the command had any file open then, which is none if it ended sooner.
fn run_overwriting(command: Str, operation: Int, name: Str, bytes: [u8]) -> (CommandResult, Bool?) {
  sim.pause_at_file_operation(
    operation,
    1m,
    () => run_command(command),
    _ => main_host().edit_disk(disk => {
      disk.write_file(name, bytes)
      disk.open_count() > 0
    }),
  )
}

test "an input is never overwritten" with scenarios {
  with_image(() => {
    for command in ["pack program -o ./program", "read image 0 -o image", "unpack image -o image"] {
      expect run_command(command) == refused("the output would overwrite an input")
    }

    expect contents("program") == program
  })
}

test "whatever fails, the image is the old one or the new one" with scenarios {
  with_tool(() => {
    expect run_command("pack program -o image").exit_code == 0
    check_all_or_nothing(each(pack_command, "pack program -o image --page-size 1024"))
  })
}

test "whatever fails, an unpacked file is the old one or the new one" with scenarios {
  with_image(() => {
    write_file("whole", "old")
    check_all_or_nothing("unpack image -o whole")
  })
}

test "a page reads back while the image is being replaced" with scenarios {
  with_tool(() => {
    expect run_command("pack program -o image --page-size 512").exit_code == 0
    check_concurrent(pack_command, "read image 2 -o page")
  })
}

test "once pack has looked at a program, it saves an image of that program or nothing"
    with scenarios {
  // With the smaller budget, only the original order fits, and the program is read a third time.
  (budget, written) = each(("105%", "grouped"), ("99%", "original order"))
  command = "pack program a -o image --page-size {each(256, 1024)} --budget {budget}"
  unfinished = half_written()[each(0..5)]
  with_tool(() => {
    write_trace("a", [0])
    undisturbed = run_command(command)
    expect undisturbed.stdout.contains("{written}, in budget (written)")
    image = contents("image")
    changed = failed("{io.error("program", :changed)}")

    var has_looked = false
    for operation in 1..1000 {
      write_file("program", program)
      write_file("image", "old")
      (outcome, some(is_open)) =
        run_overwriting(command, operation, "program", unfinished) else break

      if has_looked {
        expect (outcome, contents("image")) == (undisturbed, image)
          or (outcome == changed
            and (contents("image") == image or contents("image") == "old".bytes))
      }

      has_looked = has_looked or is_open
    }

    expect has_looked
  })
}

test "the program stays in its file, even if a trace is empty" with scenarios {
  with_tool(() => {
    write_file("a", each("0\n", ""))

    // A copy in memory wouldn't be disturbed by a write at the last moment.
    var last = CommandResult {}
    for operation in 1..1000 {
      write_file("program", program)
      (outcome, some(_)) =
        run_overwriting("pack program a -o image", operation, "program", "x") else break
      last = outcome
    }

    expect last.stderr == "coldpack: {io.error("program", :changed)}\n"
  })
}

test "an image that's overwritten as it's unpacked gives its program or nothing" with scenarios {
  with_image(() => {
    image = contents("image")
    changed = failed("{io.error("image", :changed)}")

    var has_looked = false
    for operation in 1..1000 {
      write_file("image", image)
      write_file("whole", "old")
      (outcome, some(is_open)) = run_overwriting(
        "unpack image -o whole",
        operation,
        "image",
        image[..image.size - 1],
      ) else break

      if has_looked {
        expect (outcome == CommandResult {} and contents("whole") == program)
          or (outcome == changed and contents("whole") == "old".bytes)
      }

      has_looked = has_looked or is_open
    }

    expect has_looked
  })
}

test "pack names a bad trace's line, and keeps the old image" with scenarios {
  with_three_words(() => {
    write_file("bad", "# a start\n0x1\n\n3\n")
    expect_harmless_refusal(
      "pack p last bad -o image --page-size 4",
      "bad:4: there's no page 3: the program has 3 pages, counted from 0",
    )
  })
}
