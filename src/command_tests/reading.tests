// Getting a program back with `read` and `unpack`.
import server/scenarios { CommandResult, run_command, write_file }
import ../main {
  contents, expect_every_page, expect_harmless_refusal, hurt_image, pack_command, program, refused,
  with_three_words, with_tool, write_trace,
}
import ../unpacking

test "every page reads back, whatever the program's size" with scenarios {
  size = each(0, 1, 256, 1024, 2600)
  with_tool(() => {
    write_file("program", program[..size])
    expect run_command(pack_command).exit_code == 0
    expect_every_page(program[..size], 256)
  })
}

test "every page reads back after it's regrouped, including those that no trace touched"
    with scenarios {
  with_tool(() => {
    write_trace("a", [10, 3, 7])
    write_trace("b", [10, 0])
    expect run_command("{pack_command} a b").exit_code == 0
    expect unpacking.to_memory(:bytes(contents("image"))).layout.groups
      == [[0, 3, 7, 10], [1, 2, 4, 5], [6, 8, 9]]
    expect_every_page(program, 256)
    expect run_command("pack program a b -o b") == refused("the output would overwrite an input")
  })
}

test "pages go to standard output if no file is named" with scenarios {
  with_tool(() => {
    write_file("program", "one two six")
    expect run_command("pack program -o image --page-size 4").exit_code == 0
    expect run_command("read image 1") == CommandResult { stdout: "two " }
    expect run_command("unpack image") == CommandResult { stdout: "one two six" }
    expect run_command("read image 3")
      == refused("there's no page 3: the program has 3 pages, counted from 0")
  })
}

test "every command still takes an image of format version 1" with scenarios {
  with_tool(() => {
    write_file("image", hurt_image().replace("pAge", "page"))
    write_trace("a", [3])
    whole = "page 0h\npage 1c\npage 2a\npage 3j\npage 4i\npage 5b\n"
    expect run_command("unpack image") == CommandResult { stdout: whole }
    expect_every_page(whole, 8)
    expect run_command("simulate image a").exit_code == 0
    expect run_command("serve image --ready a", input: "3\n5\n")
      == CommandResult { stdout: "ok 3 8\npage 3j\nok 5 8\npage 5b\n" }
  })
}

test "a short last page reads back, and the page after it is refused" with scenarios {
  with_three_words(() => {
    expect run_command("read image 2") == CommandResult { stdout: "six" }
    expect_harmless_refusal(
      "read image 3",
      "there's no page 3: the program has 3 pages, counted from 0",
    )
  })
}
