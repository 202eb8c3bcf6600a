// Which order of the pages `pack` writes.
import server/scenarios { CommandResult, read_file_bytes, run_command, write_file }
import ../main { contents, expect_every_page, refused, with_tool, write_trace }

// A program that's read straight through, by runs that each miss a few of its 12 pages.
const weights_command = "pack p a b c -o image --page-size 256 --group-pages 4"

fn weights() -> Text {
  lines = List.filled_by(96, i => {
    "weight {i.zero_pad(3)} = {(i * 37 % 101).zero_pad(3)} of layer {(i / 8).zero_pad(2)};\n"
  })

  copy lines.join("").first_bytes(2856)
}

fn with_weights(scene: fn()) {
  with_tool(() => {
    write_file("p", weights())
    write_trace("a", [0, 1, 2, 4, 5, 6, 7, 8, 10, 11])
    write_trace("b", [0, 2, 3, 4, 5, 7, 8, 9, 10, 11])
    write_trace("c", [0, 1, 3, 4, 6, 7, 8, 9, 11])
    scene()
  })
}

// Pages of 48 bytes, which only shrink if they share a group with their twins.
const twin_pages: List<Text> = [
  `E)qV8ib{HDyT}I1J9zOjo32/-[aQekLct>r5XB4C(xg0+pF`,
  `H3M1*XS0DRd2r]Q>k6{uIK<gTPnOZ9sheEUfwWAjb)ByVF-`,
  `f}WQJ*EeNajgMIcmAs/q-S7vuxiyUDHTP9)+GrBpt32F1Kk`,
  `b1OcWrhQ7T*M-(VF}LdR5xq]Dt4+ul0S92UZ)yg{i/oPzH>`,
]

test "the original order is written if it starts faster" with scenarios {
  with_weights(() => {
    expect run_command(weights_command) == CommandResult {
      stdout: """
        program  2,856 bytes in 12 pages, with 12 used by 3 runs
        image    664 bytes in 3 groups: 0 stored, 1 quick, 2 tight
        budget   668 bytes

        mean simulated start                 image bytes  groups  seeks  KiB read  KiB unpacked    ms
        original order, all tight                    531       3      1         1             3  0.23
        original order, in budget (written)          664       3      1         1             3  0.22
        grouped, all tight                           637       3      1         1             2  0.29
        grouped, in budget                           637       3      1         1             2  0.29

        The original order is written, since a grouped start would take 131% of the time.

        """,
    }

    expect contents("image").size == 664
    expect_every_page(weights(), 256)

    // The last page has only 40 bytes to unpack.
    expect run_command("simulate image a b c --quick-speed 1 --tight-speed 1").stdout == """
      run  pages  groups  seeks  KiB read  KiB unpacked    ms
      a       10       3      1         1             3  3.06
      b       10       3      1         1             3  3.06
      c        9       3      1         1             3  3.06

      """
  })
}

test "--always-group writes the grouped image, or refuses if that doesn't fit" with scenarios {
  with_weights(() => {
    expect run_command("{weights_command} --always-group").stdout == """
      program  2,856 bytes in 12 pages, with 12 used by 3 runs
      image    637 bytes in 4 groups: 0 stored, 0 quick, 4 tight
      budget   668 bytes

      mean simulated start          image bytes  groups  seeks  KiB read  KiB unpacked    ms
      original order, all tight             531       3      1         1             3  0.23
      original order, in budget             664       3      1         1             3  0.22
      grouped, all tight                    637       3      1         1             2  0.29
      grouped, in budget (written)          637       3      1         1             2  0.29

      A start takes 131% of the time that it would in the original order with the same budget.
      Runs that are faster: 0. Runs that are slower: 3.

      """
    expect contents("image").size == 637
    expect run_command("{weights_command} --always-group --budget {each(530, 600)}").stderr
      .ends_with("but the image needs 637 with no quick groups\n")
  })
}

test "the original order is written if only that fits" with scenarios {
  with_weights(() => {
    expect run_command("{weights_command} --budget 600").stdout == """
      program  2,856 bytes in 12 pages, with 12 used by 3 runs
      image    531 bytes in 3 groups: 0 stored, 0 quick, 3 tight
      budget   600 bytes

      mean simulated start                 image bytes  groups  seeks  KiB read  KiB unpacked    ms
      original order, all tight                    531       3      1         1             3  0.23
      original order, in budget (written)          531       3      1         1             3  0.23
      grouped, all tight                           637       3      1         1             2  0.29
      grouped, in budget                           637       3      1         1             2  0.29

      The original order is written, since the grouped pages don't fit in the budget.

      """
    expect contents("image").size == 531
    expect_every_page(weights(), 256)

    // A percentage is of the grouped size.
    expect run_command("{weights_command} --budget 90%").stdout.contains("budget   573 bytes\n")
  })
}

test "if neither order fits, the refusal names the smaller" with scenarios {
  with_weights(() => {
    expect run_command("{weights_command} --budget 530")
      == refused("the budget is 530 bytes, but the image needs 531 with no quick groups")
    expect read_file_bytes("image") is none
  })
}

test "a tie goes to the grouped image" with scenarios {
  with_weights(() => {
    write_trace("all", [0, 1, 2, 3, 4, 5, 6, 7, 8, 9, 10, 11])
    command = "pack p all -o image --page-size 256 --group-pages 4 --budget 100%"
    expect run_command(command).stdout == """
      program  2,856 bytes in 12 pages, with 12 used by 1 run
      image    531 bytes in 3 groups: 0 stored, 0 quick, 3 tight
      budget   531 bytes

      mean simulated start          image bytes  groups  seeks  KiB read  KiB unpacked    ms
      original order, all tight             531       3      1         1             3  0.23
      original order, in budget             531       3      1         1             3  0.23
      grouped, all tight                    531       3      1         1             3  0.23
      grouped, in budget (written)          531       3      1         1             3  0.23

      A start takes 100% of the time that it would in the original order with the same budget.
      Runs that are faster: 0. Runs that are slower: 0.

      """
  })
}

test "the grouped image is written if only that fits, even though it's slower" with scenarios {
  with_tool(() => {
    write_file("p", [0, 1, 0, 1, 2, 3, 2, 3].map(i => "{twin_pages[i]}\n").join(""))
    write_trace("all", [0, 1, 2, 3, 4, 5, 6, 7])
    write_trace("even", [0, 2, 4, 6])
    command = "pack p all even -o image --page-size 48 --group-pages 2"
    expect run_command("{command} --budget 100% --quick-speed 1 --tight-speed 1").stdout == """
      program  384 bytes in 8 pages, with 8 used by 2 runs
      image    288 bytes in 4 groups: 0 stored, 4 quick, 0 tight
      budget   308 bytes

      mean simulated start          image bytes  groups  seeks  KiB read  KiB unpacked    ms
      original order, all tight             456       4      1         0             0  0.20
      original order, in budget             456       4      1         0             0  0.20
      grouped, all tight                    308       3      1         0             0  0.49
      grouped, in budget (written)          288       3      1         0             0  0.49

      A start takes 243% of the time that it would in the original order with the same budget.
      Runs that are faster: 0. Runs that are slower: 2.
      The original order doesn't fit in the budget at all.

      """
    expect run_command("{command} --budget 200")
      == refused("the budget is 200 bytes, but the image needs 308 with no quick groups")
  })
}

test "the original order fits if its quick groups bring it within the budget" with scenarios {
  with_tool(() => {
    // It has 308 bytes with none. Regrouping would part the twins.
    write_file("p", [0, 0, 1, 1, 2, 2, 3, 3].map(i => "{twin_pages[i]}\n").join(""))
    write_trace("even", [0, 2, 4, 6])
    command = "pack p even -o image --page-size 48 --group-pages 2"
    expect run_command("{command} --budget 305").stdout.ends_with("don't fit in the budget.\n")
    expect contents("image").size == 288
    expect run_command("{command} --budget 280")
      == refused("the budget is 280 bytes, but the image needs 308 with no quick groups")
  })
}
