import ./blocks { Coder }
import ./layout { Paging }
import ./samples

// Returns an image with a group for each coder.
fn three_groups(program: [u8]) -> List<u8> {
  paging = Paging { program_size: program.size, page_size: 200 }
  layout = Layout.of(paging, [[1, 4], [0, 3], [2]]) else panic("that's a layout")
  var draft = Draft.new(program, layout)
  for group, coder in Coder.all {
    draft.replace_within(2000, group, blocks.pack(layout.gather(group, program), coder))
  }

  draft.assemble(program)
}

test "the check before an image is written notices a wrong program" {
  program = samples.code(900)
  image = three_groups(program)
  expect not holds_program(image, program + [0]) and not holds_program(image, program[..899])
  for at in [0, 450, 899] {
    var other = copy program
    other[at] ^= 1
    expect not holds_program(image, other)
  }
}

test "a flipped bit in any byte of an image is noticed" {
  program = samples.code(900)
  image = three_groups(program)
  for at in 0..image.size {
    var damaged = copy image
    damaged[at] ^= u8(1) << (at % 8)
    expect unpack(damaged) fails _
  }
}
