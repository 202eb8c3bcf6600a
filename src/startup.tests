import ./layout { Layout, Paging }

const machine = Machine { latency: 100us, read_speed: 1, quick_speed: 100, tight_speed: 2 }

// Four groups of two pages, after an index of 72 bytes.
fn four_groups() -> Index {
  sizes: List<(Coder, u32)> = [(:quick, 150), (:tight, 100), (:stored, 200), (:tight, 10)]
  Index.new(
    Layout.in_order(Paging { program_size: 800, page_size: 100 }, 2),
    sizes.map(((coder, packed_size)) => Entry { coder, packed_size, checksum: 0 }),
  )
}

test "a run that uses nothing still reads the index" {
  expect simulate(four_groups(), [], machine)
    == Cost { groups: 0, seeks: 1, bytes_read: 72, bytes_unpacked: 0, time: 172.0 }
}

test "groups that are needed in order take no more seeks, and each is loaded once" {
  expect simulate(four_groups(), [1, 2, 0, 4, 3], machine) == Cost {
    groups: 3,
    seeks: 1,
    bytes_read: 522,
    bytes_unpacked: 600,
    time: 100.0 + 522.0 + 102.0,
  }
}

test "a short gap is read through, and a long one or a step back is a seek" {
  short = simulate(four_groups(), [0, 4], machine)
  expect (short.seeks, short.bytes_read) == (1, 72 + 150 + 100 + 200)
  long = simulate(four_groups(), [2], machine)
  expect (long.seeks, long.bytes_read) == (2, 72 + 100)
  back = simulate(four_groups(), [6, 4], machine)
  expect (back.seeks, back.bytes_read) == (3, 72 + 10 + 200)
}
