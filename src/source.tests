import system { FakeDisk }

with Fs, Disk, FileInfo, FileControl = FakeDisk.new()

test "a file is read in pieces, or from memory" {
  io.save("input", "abcdef")
  holding = each(Holding.all)
  (part, is_in_memory) = using(
    "input",
    holding,
    input => (input.part(input.size() / 3, input.size() / 2), input is :bytes(_)),
  )

  // That's "cde", unless a simulated fault has damaged the file.
  held = io.read("input")
  expect part == held[held.size / 3..][..held.size / 2]
  expect is_in_memory == (holding is :in_memory or held.is_empty())
}

test "a file that's cut short or grows as it's read is refused" {
  io.save("input", "abcdef")
  size = each(4, 8)
  expect using("input", :on_disk, input => {
    io.open_to_write("input").resize(size)
    _ = input.part(0, input.size())
    input.expect_unchanged()
  }) fails io.Error { reason: :changed, .. }
}
