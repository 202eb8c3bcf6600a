// Fixtures for the tests in command_tests/, which run the real main on a simulated machine. One
// that only a single file needs is at the top of that file.
import codec
import server/scenarios {
  CommandResult, HostProcess, becomes_true, main_host, read_file_bytes, run_command, write_file,
}
import ./image
import ./index { Index }
import ./layout { PageSize }
import ./samples

// Ten pages of 256 bytes, and a short one.
pub const program: List<u8> = samples.code(2600)
pub const pack_command = "pack program -o image --page-size 256 --group-pages 4"

pub fn with_tool(scene: fn()) {
  scenarios.run(main, autostart: false, files: [], () => {
    write_file("program", program)
    scene()
  })
}

// The file "image" has the program in three groups.
pub fn with_image(scene: fn()) {
  with_tool(() => {
    expect run_command(pack_command).exit_code == 0
    scene()
  })
}

fn numbered_page(page: Size) -> Text {
  if page == 12 { "end\n" } else { "this is page {page.zero_pad(2)}\n" }
}

pub fn numbered_program() -> Text { List.filled_by(13, page => numbered_page(page)).join("") }

// The image has four groups of 48 bytes, and one of 4 that has the last page.
pub fn with_numbered_pages(scene: fn()) {
  with_tool(() => {
    write_file("p", numbered_program())
    write_trace("a", [0, 5, 9, 2, 7, 10])
    write_trace("b", [0, 5, 9, 1, 4, 11])
    expect run_command("pack p a b -o image --page-size 16 --group-pages 3") == CommandResult {
      stdout: """
        program  196 bytes in 13 pages, with 9 used by 2 runs
        image    202 bytes in 5 groups: 1 stored, 3 quick, 1 tight
        budget   221 bytes

        mean simulated start          image bytes  groups  seeks  KiB read  KiB unpacked    ms
        original order, all tight             207       4      2         0             0  0.30
        original order, in budget             200       4      2         0             0  0.30
        grouped, all tight                    211       2      1         0             0  0.20
        grouped, in budget (written)          202       2      1         0             0  0.20

        A start takes 67% of the time that it would in the original order with the same budget.
        Runs that are faster: 2. Runs that are slower: 0.

        """,
    }

    scene()
  })
}

// Three stored groups of two pages, in format version 1. A letter of page 3 has been changed.
pub fn hurt_image() -> List<u8> {
  hex = "434f4c4450414b01270000000000000000247723"
    + "3008030200000202000204000010000000087b3c3d0010000000127b665a0010000000260e092d"
  head = codec.from_hex(hex) else panic("that's hexadecimal")
  concat([head, "page 0h\npage 1c\npage 2a\npAge 3j\npage 4i\npage 5b\n"])
}

pub fn with_hurt_image(scene: fn()) {
  with_tool(() => {
    write_file("hurt", hurt_image())
    scene()
  })
}

// The program "one two six" is in a group of 8 bytes and one of 3. "last" names its last page.
pub fn with_three_words(scene: fn()) {
  with_tool(() => {
    write_file("p", "one two six")
    write_trace("last", [2])
    expect run_command("pack p -o image --page-size 4 --group-pages 2") == CommandResult {
      stdout: """
        program  11 bytes in 3 pages, with 0 used by 0 runs
        image    57 bytes in 2 groups: 2 stored, 0 quick, 0 tight
        budget   59 bytes

        """,
    }

    scene()
  })
}

pub fn contents(name: Str) -> List<u8> { read_file_bytes(name) else panic("the file is missing") }

pub fn trace_text(pages: [Size]) -> Text { pages.map(page => "{page}\n").join("") }

pub fn write_trace(name: Str, pages: [Size]) { write_file(name, trace_text(pages)) }

pub fn image_index() -> Index { image.read_index(:bytes(contents("image"))) }

pub fn flip_bit(at: Size) {
  var damaged = contents("image")
  damaged[at] ^= 1
  write_file("image", damaged)
}

pub fn damage_group(group: Size) { flip_bit(image_index().offsets[group] + 4) }

// This writes in place, so a command that has the image open sees the change.
pub fn overwrite_image(bytes: [u8]) {
  main_host().edit_disk(disk => disk.write_file("image", bytes))
}

pub fn refused(message: Str) -> CommandResult {
  CommandResult { exit_code: 1, stderr: "coldpack: {message}\n" }
}

// What a command gives if it can't read or write a file.
pub fn failed(message: Str) -> CommandResult { CommandResult { ..refused(message), exit_code: 2 } }

// Expects a command to be refused, and to leave every file as it was.
pub fn expect_harmless_refusal(command: Str, message: Str, input: [u8] = []) {
  before = all_files()
  expect run_command(command, input: input) == refused(message)
  expect all_files() == before
}

fn all_files() -> Map<Text, List<u8>> { main_host().edit_disk(disk => copy disk.files) }

pub fn ok_replies(pages: [Size]) -> Text {
  pages.map(page => "ok {page} {numbered_page(page).size}\n{numbered_page(page)}").join("")
}

// Sends a line, and waits for its reply with the input still open.
pub fn expect_reply(server: HostProcess, line: Str, reply: Str) {
  before = server.stdout()
  server.type_text(line)
  expect becomes_true(1s, () => server.stdout() == before + reply)
}

// Ends a server's input, and returns its exit code.
pub fn finish(server: HostProcess) -> Int? {
  server.close_input()
  server.wait_for_exit(1s)
}

pub fn expect_every_page(original: [u8], page_size: PageSize) {
  expect run_command("unpack image -o whole") == CommandResult {}
  expect contents("whole") == original
  for page in 0..original.size.ceil_div(page_size) {
    expect run_command("read image {page} -o page") == CommandResult {}
    expect contents("page")
      == original[page * page_size..min((page + 1) * page_size, original.size)]
  }
}
