// What each command does with an image that is damaged or forged.
import crc
import random
import server/scenarios { CommandResult, read_file_bytes, run_command, start_command, write_file }
import ../index
import ../main {
  contents, damage_group, expect_every_page, expect_harmless_refusal, expect_reply, failed, finish,
  flip_bit, hurt_image, image_index, ok_replies, overwrite_image, pack_command, program, refused,
  with_hurt_image, with_image, with_numbered_pages, with_tool, write_trace,
}
import ../unpacking

// 64 pages, each of which has 4,092 random bytes and then their CRC-32C.
fn checksummed_pages(seed: u64) -> List<u8> {
  var rng = random.new(seed), pages = List<u8>()
  for _ in 0..64 {
    bytes = rng.bytes(4092)
    pages.extend(bytes)
    pages.put_le32(crc.crc32c(0, bytes))
  }

  pages
}

fn image_of(original: [u8]) -> List<u8> {
  write_file("program", original)
  expect run_command("pack program -o image").exit_code == 0
  contents("image")
}

test "a file that's missing, cut short or not an image" with scenarios {
  with_tool(() => {
    expect run_command("pack x -o image") == failed("\"x\": no such file or folder")
    expect run_command("read program 0") == refused("it isn't an image that this version can read")
    expect run_command(pack_command).exit_code == 0
    whole = contents("image")
    for size in [10, 19, 30, whole.size - 1] {
      write_file("image", whole[..size])
      expect run_command("read image 0")
        == refused("the image is cut short, or has bytes after its end")
    }
  })
}

test "a damaged index is named by every command" with scenarios {
  with_image(() => {
    flip_bit(image_index().offsets[0] - 1)
    write_trace("a", [0])
    for command in ["read image 0", "unpack image", "unpack image -o whole", "simulate image a"] {
      expect run_command(command) == refused("the image's index is damaged")
    }
  })
}

test "serve answers nothing if the index is damaged" with scenarios {
  with_tool(() => {
    var damaged = hurt_image()
    damaged[24] = 1
    write_file("hurt", damaged.replace("pAge", "page"))
    expect run_command("serve hurt", input: "stats\n0\n") == refused("the image's index is damaged")
  })
}

// `unpack -o` and `simulate` aren't proved not to panic, and a checksum stops most damage before it
// reaches them. So this mends the checksum.
test "a forged index gets the same verdict from every command" (position: u8, byte: u8)
    with scenarios {
  with_tool(() => {
    write_trace("a", [10, 3, 7])
    expect run_command("{pack_command} a --budget 200%").exit_code == 0
    var forged = contents("image")
    end = index.size_from_header(forged, forged.size)
    forged[index.header_size + Int(position) % (end - index.header_size)] = byte
    checksum = ~crc.crc32c(0, forged[index.header_size..end])
    forged.store_le32(index.header_size - 4, checksum)
    write_file("image", forged)
    write_trace("none", [])

    if (index.decode(forged, forged.size) catch _ { none }) is none {
      refusal = run_command("simulate image none")
      expect refusal.exit_code == 1
      for command in ["read image 0", "serve image", "unpack image", "unpack image -o whole"] {
        expect run_command(command) == refusal
      }

      return
    }

    expect run_command("simulate image none").exit_code == 0
    unpacked = unpacking.to_memory(:bytes(forged)) catch index.Damage(damage) {
      expect run_command("unpack image -o whole") == refused("{damage}")
      expect read_file_bytes("whole") is none
      return
    }

    pages = List.filled_by(unpacked.layout.places.size, page => copy unpacked.page(page))
    expect_every_page(pages.flatten(), unpacked.layout.paging.page_size)
  })
}

test "damage to one group leaves the others readable" with scenarios {
  with_image(() => {
    damage_group(2)
    expect run_command("read image 10") == refused("group 2 of the image is damaged")
    expect run_command("unpack image") == refused("group 2 of the image is damaged")
    expect run_command("read image 7 -o page") == CommandResult {}
    expect contents("page") == program[7 * 256..8 * 256]
  })
}

test "unpacking a damaged image names its first damaged group, and leaves the old file"
    with scenarios {
  with_tool(() => {
    // Group 0 has the last page, so it's the last to be unpacked into a file.
    write_trace("a", [10])
    expect run_command("{pack_command} a").exit_code == 0
    for group in 0..3 { damage_group(group) }
    write_file("whole", "old")
    expect run_command("unpack image -o whole") == refused("group 0 of the image is damaged")
    expect run_command("unpack image -o /dev/stdout") == refused("group 0 of the image is damaged")
    expect contents("whole") == "old".bytes
  })
}

test "unpacking a damaged image of format version 1 makes no file" with scenarios {
  with_hurt_image(() => {
    expect_harmless_refusal("unpack hurt -o whole", "group 1 of the image is damaged")
    expect read_file_bytes("whole") is none
  })
}

test "an output that can't be written is reported before any group is unpacked" with scenarios {
  with_image(() => {
    // Unpacking would come upon this damage.
    damage_group(2)
    expect run_command("unpack image -o x/whole") == failed("\"x/whole\": no such file or folder")
  })
}

test "swapped pages are noticed, though each ends with its own CRC-32C" with scenarios {
  with_tool(() => {
    var damaged = image_of(checksummed_pages(1))
    start = index.size_from_header(damaged, damaged.size)
    for at in start..start + 4096 { damaged.swap(at, at + 4096) }
    write_file("image", damaged)
    for command in ["unpack image -o whole", "read image 0 -o page", "unpack image"] {
      expect run_command(command) == refused("group 0 of the image is damaged")
    }
  })
}

test "serve goes on after an error, with the cache and the counts as they were" with scenarios {
  with_hurt_image(() => {
    expect run_command("serve hurt --cache 16", input: "0\n2\n1\nsix\n6\n3\nstats\n5\nstats")
      == CommandResult {
        exit_code: 1,
        stdout: """
          ok 0 8
          page 0h
          error group 1 of the image is damaged
          ok 1 8
          page 1c
          error expected a page number
          error there's no page 6: the program has 6 pages, counted from 0
          error group 1 of the image is damaged
          stats served=2 groups=1 unpacked=16 kept=16
          ok 5 8
          page 5b
          stats served=3 groups=2 unpacked=32 kept=16

          """,
      }
  })
}

test "a damaged group is passed over, and only a request for it is an error" with scenarios {
  with_hurt_image(() => {
    write_trace("usual", [2, 4, 0])
    expect run_command("serve hurt --ready usual", input: "stats\n5\nstats\n") == CommandResult {
      stdout: """
        stats served=0 groups=2 unpacked=32 kept=32
        ok 5 8
        page 5b
        stats served=1 groups=2 unpacked=32 kept=32

        """,
    }

    expect run_command("serve hurt --ready usual", input: "3\n0\nstats\n") == CommandResult {
      exit_code: 1,
      stdout: """
        error group 1 of the image is damaged
        ok 0 8
        page 0h
        stats served=1 groups=2 unpacked=32 kept=32

        """,
    }
  })
}

test "serve has only its kept groups once the image is cut short" with scenarios {
  with_numbered_pages(() => {
    server = start_command("serve image")
    expect_reply(server, "0\n", ok_replies([0]))
    overwrite_image("")
    expect_reply(server, "12\n", "error the image is cut short, or has bytes after its end\n")
    expect_reply(server, "5\n", ok_replies([5]))
    expect finish(server) == 1
  })
}

test "serve notices another image over its own, though each page ends with its CRC-32C"
    with scenarios {
  with_tool(() => {
    other = image_of(checksummed_pages(2))
    _ = image_of(checksummed_pages(1))
    server = start_command("serve image")
    expect_reply(server, "stats\n", "stats served=0 groups=0 unpacked=0 kept=0\n")
    overwrite_image(other)
    expect_reply(server, "20\n", "error group 1 of the image is damaged\n")
    expect finish(server) == 1
  })
}
