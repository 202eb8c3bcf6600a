import ./layout { Paging }
import ./samples

fn three_groups(program: [u8]) -> (Layout, List<Block>) {
  paging = Paging { program_size: program.size, page_size: 200 }
  layout = Layout.of(paging, [[1, 4], [0, 3], [2]]) else panic("that's a layout")
  (layout, List.filled_by(3, group => blocks.pack(layout.gather(group, program), Coder.all[group])))
}

test "the check before an image is written notices a wrong program" {
  program = samples.code(900)
  (layout, packed) = three_groups(program)
  image = assemble(program, layout, packed)
  expect not holds_program(image, program + [0]) and not holds_program(image, program[..899])
  for at in [0, 450, 899] {
    var other = copy program
    other[at] ^= 1
    expect not holds_program(image, other)
  }
}

test "a flipped bit in any byte of an image is noticed" {
  program = samples.code(900)
  (layout, packed) = three_groups(program)
  image = assemble(program, layout, packed)
  for at in 0..image.size {
    var damaged = copy image
    damaged[at] ^= u8(1) << (at % 8)
    expect unpack(damaged) fails _
  }
}
