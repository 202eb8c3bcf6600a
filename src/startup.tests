import ./layout { Layout, Paging }
import ./samples { Few, PlainCache }
import ./versions

const machine = Machine { latency: 100us, read_speed: 1, quick_speed: 100, tight_speed: 2 }

// Four groups of two pages, after an index of 72 bytes.
fn four_groups() -> Index {
  sizes: List<(Coder, u32)> = [(:quick, 150), (:tight, 100), (:stored, 200), (:tight, 10)]
  Index.new(
    versions.current,
    Layout.in_order(Paging { program_size: 800, page_size: 100 }, 2),
    sizes.map(((coder, packed_size)) => Entry { coder, packed_size, checksum: 0 }),
  )
}

test "a run that uses nothing still reads the index" {
  expect simulate(four_groups(), [], machine)
    == Cost { groups: 0, seeks: 1, bytes_read: 72, bytes_unpacked: 0, time: 172.0 }
}

test "groups that are needed in order take no more seeks, and each is loaded once" {
  expect simulate(four_groups(), [1, 2, 0, 4, 3], machine) == Cost {
    groups: 3,
    seeks: 1,
    bytes_read: 522,
    bytes_unpacked: 600,
    quick_bytes: 200,
    tight_bytes: 200,
    time: 100.0 + 522.0 + 102.0,
  }
}

test "a short gap is read through, and a long one or a step back is a seek" {
  short = simulate(four_groups(), [0, 4], machine)
  expect (short.seeks, short.bytes_read) == (1, 72 + 150 + 100 + 200)
  long = simulate(four_groups(), [2], machine)
  expect (long.seeks, long.bytes_read) == (2, 72 + 100)
  back = simulate(four_groups(), [6, 4], machine)
  expect (back.seeks, back.bytes_read) == (3, 72 + 10 + 200)
}

test "a short last page costs only the bytes that it has" {
  contents = Index.new(
    versions.current,
    Layout.in_order(Paging { program_size: 130, page_size: 100 }, 2),
    [Entry { coder: :tight, packed_size: 50, checksum: 0 }],
  )

  cost = simulate(contents, [0], machine)
  expect cost.bytes_unpacked == 130
  expect cost.time == 100.0 + F64(contents.image_size()) + 65.0
}

// Follows a start a byte at a time. On `machine`, a seek takes as long as reading 100 bytes.
fn plain_cost(contents: Index, trace: Trace, limit: Size) -> Cost {
  paging = contents.layout.paging
  var plain = PlainCache { layout: contents.layout, limit }
  for page in trace { plain.serve(page) }
  groups = plain.unpacked

  var position = contents.offsets[0]
  var seeks = 1, bytes_read = position, unpacked = List<Coder>()
  for group in groups {
    start = contents.offsets[group]
    if not (position <= start <= position + 100) { (position, seeks) = (start, seeks + 1) }
    while position < start + contents.entries[group].packed_size {
      (position, bytes_read) = (position + 1, bytes_read + 1)
    }

    for byte in 0..paging.program_size {
      if page_group(contents, byte / paging.page_size) != group { continue }
      unpacked.push(contents.entries[group].coder)
    }
  }

  quick_bytes = unpacked.count(coder => coder == :quick)
  tight_bytes = unpacked.count(coder => coder == :tight)
  time = F64(100 * seeks + bytes_read) + F64(quick_bytes) / 100.0 + F64(tight_bytes) / 2.0
  Cost {
    groups: groups.size,
    seeks,
    bytes_read,
    bytes_unpacked: unpacked.size,
    quick_bytes,
    tight_bytes,
    time,
  }
}

fn page_group(contents: Index, page: Size) -> Size {
  contents.layout.groups.find_where(pages => pages.has(page)) else panic("every page has a group")
}

// An index with any coders and packed sizes, whose last page is often short.
fn index_of(last: Few, group_pages: Few, entries: [(Coder, u8)]) -> Index {
  paging = Paging { program_size: 6 * group_pages * entries.size + last, page_size: 6 }
  Index.new(
    versions.current,
    Layout.in_order(paging, group_pages),
    (entries + [(Coder.tight, u8(3))]).map(((coder, size)) => Entry {
      coder,
      packed_size: size,
      checksum: 0,
    }),
  )
}

test "a start costs what it does when it's followed a byte at a time" (
  last: Few,
  group_pages: Few,
  entries: List<(Coder, u8)>,
  pages: List<u8>,
  small_limit: u8,
) {
  set_time_limit(120s)
  limit: Size = each(cache.no_limit, Int(small_limit))
  contents = index_of(last, group_pages, entries)
  trace: Trace = pages.map(page => Int(page) % contents.layout.places.size)
  (cost, plain) = (simulate(contents, trace, machine, limit), plain_cost(contents, trace, limit))
  expect Cost { ..cost, time: 0.0 } == Cost { ..plain, time: 0.0 }
  expect (cost.time - plain.time).abs() < 0.001
}

test "the exact time is the sum of the runs' times, on any machine" (
  entries: List<(Coder, u8)>,
  records: List<List<u8>>,
  latency: u32,
  read_speed: Speed,
  quick_speed: Speed,
  tight_speed: Speed,
) {
  contents = index_of(1, 2, entries)
  runs: List<Trace> =
    records.map(pages => pages.map(page => Int(page) % contents.layout.places.size))
  drawn = Machine { latency: 1us * latency, read_speed, quick_speed, tight_speed }
  total = runs.sum(run => simulate(contents, run, drawn).time)
  scaled =
    exact_time(simulate_all(contents, runs, drawn), drawn).to_float() else panic("it's under 2^400")
  expect (scaled / F64(read_speed) / F64(quick_speed) / F64(tight_speed) - total).abs()
    <= total / 1e12
}
