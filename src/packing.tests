import ./blocks { Coder }
import ./samples { Few, Piece, Run }
import ./unpacking

// Four pages, in a group each. Every run uses page 2, and none uses page 3. Page 1 is needed sooner
// than page 0, so the groups are in the order 2, 1, 0, 3.
fn four_pages() -> Source { :bytes(samples.code(4000)) }

const two_runs: List<Trace> = [[2, 1, 0], [2]]

fn packed_within(budget: Budget, machine: Machine = Machine {}) -> Packed {
  program = four_pages()
  Job { program, runs: two_runs, machine, page_size: 1000, group_pages: 1 }.pack(budget)
}

fn Packed.written(self) -> Stages { @orders.stages(@order) }

fn coders(packed: Packed) -> List<Coder> {
  packed.written().final.entries.map(entry => entry.coder)
}

test "as the budget grows, the busiest groups move first, and an unused one never does" {
  tight = packed_within(:percent(100))
  quick = packed_within(:percent(1000))
  expect coders(tight) == [:tight, :tight, :tight, :tight]
  expect coders(quick) == [:quick, :quick, :quick, :tight]

  var limit = tight.image.size()
  for group in 0..3 {
    limit += Int(quick.written().final.entries[group].packed_size)
      - Int(tight.written().final.entries[group].packed_size)
    exact = packed_within(:bytes(limit))
    expect exact.image.size() == limit
    expect coders(exact) == List.filled_by(4, i => if i <= group { Coder.quick } else { :tight })
    expect coders(packed_within(:bytes(limit - 1)))[group] == :tight
  }
}

test "a budget that even the tight image is over is refused" {
  needed = packed_within(:percent(100)).image.size()
  expect packed_within(:bytes(needed)).image.size() == needed
  expect packed_within(:bytes(needed - 1)) fails OverBudget { .. }
  expect packed_within(:percent(99)) fails OverBudget { .. }
}

test "on a very slow link, the tight coder is the faster one" {
  expect not coders(packed_within(:percent(1000), Machine { read_speed: 1 })).has(:quick)
}

test "the baseline keeps the original order, and gets the quick coder within the same limit" {
  program = four_pages()
  job = Job { program, runs: two_runs, machine: Machine {}, page_size: 1000, group_pages: 2 }

  roomy = job.baseline(10_000)
  expect roomy.final.layout.groups == [[0, 1], [2, 3]]
  expect roomy.tight.entries.all(entry => entry.coder == :tight)
  expect roomy.final.entries.all(entry => entry.coder == :quick)
  expect job.baseline(roomy.final.image_size() - 1).final.entries.map(entry => entry.coder)
    == [:tight, :quick]
}

test "any program reads back, within its budget" (
  pieces: List<Piece>,
  records: List<List<u8>>,
  group_pages: Few,
  spare: u8,
) {
  program = samples.block_of(pieces) + samples.code(150)
  page_count = program.size.ceil_div(100)
  runs = records.map(
    pages => traces.parse(pages.map(page => "{Int(page) % page_count}").join("\n"), page_count)
  )
  in_memory: Source = :bytes(program)
  job = Job { program: in_memory, runs, machine: Machine {}, page_size: 100, group_pages }
  packed = job.pack(:percent(100 + u32(spare) / 16))
  expect packed.image.size() <= packed.orders.limit

  unpacked = unpacking.to_memory(:bytes(packed.image.bytes()))
  expect List.filled_by(page_count, page => copy unpacked.page(page)).flatten() == program
}

// Offers every used group to the quick coder in turn.
fn plain_coders(job: Job, stages: Stages, limit: Int) -> List<Coder> {
  order = stages.tight.layout
  var entries = copy stages.tight.entries, size = stages.tight.image_size()
  for group in grouping.busiest_first(order, job.runs) {
    bytes = order.gather(group, job.program)
    offer = samples.pack(bytes, :quick).entry
    growth = Int(offer.packed_size) - Int(entries[group].packed_size)
    if size + growth <= limit
        and job.machine.load_time(offer, bytes.size)
          < job.machine.load_time(entries[group], bytes.size) {
      entries[group] = offer
      size += growth
    }
  }

  entries.map(entry => entry.coder)
}

test "skipping the groups that can't fit changes nothing" (
  pieces: List<Piece>,
  spare: u8,
  page_size: u8,
) {
  program = samples.block_of(pieces).first_items(1500) + samples.code(1500)
  size = 20 + Int(page_size)
  pages: Trace = List.filled_by(program.size.ceil_div(size), page => page)
  runs: List<Trace> = [pages.reversed()]
  in_memory: Source = :bytes(program)
  job = Job { program: in_memory, runs, machine: Machine {}, page_size: size, group_pages: 2 }
  packed = job.pack(:percent(100 + u32(spare) / 32))
  expect coders(packed) == plain_coders(job, packed.written(), packed.orders.limit)
  baseline = job.baseline(packed.orders.limit)
  expect baseline.final.entries.map(entry => entry.coder)
    == plain_coders(job, baseline, packed.orders.limit)
}

// Its speeds are powers of two, so its times are exact.
const exact_machine = Machine { latency: 1us, read_speed: 512, quick_speed: 2048, tight_speed: 64 }

fn total_time(contents: Index, runs: [Trace]) -> F64 {
  runs.sum(run => startup.simulate(contents, run, exact_machine).time)
}

test "no image starts more slowly than the original order would in the same budget" (
  first: Run,
  others: List<Run>,
  group_pages: Few,
  spare: u8,
) {
  program: Source = :bytes(samples.code(3000))
  runs = ([first] + others).map(run => run.trace())
  job = Job { program, runs, machine: exact_machine, page_size: 190, group_pages }
  packed = job.pack(:percent(100 + u32(spare) / 8))
  saved = image.read_index(:bytes(packed.image.bytes()))
  original = job.baseline(packed.orders.limit).final
  expect original.image_size() > packed.orders.limit
    or total_time(saved, runs) <= total_time(original, runs)
}

test "the image is the faster of those that fit, and reads back" (
  first: Run,
  others: List<Run>,
  group_pages: Few,
  spare: u8,
) {
  bytes = samples.code(3000)
  program: Source = :bytes(bytes)
  runs = ([first] + others).map(run => run.trace())
  job = Job { program, runs, machine: exact_machine, page_size: 190, group_pages }
  tight = job.pack(:percent(100), always_group: true).written().tight
  percent = 90 + u32(spare) % 32
  limit = tight.image_size() * percent / 100
  original = job.baseline(limit)

  // The grouped image comes first, so it wins a tie.
  var choices = List<(Bool, Index)>()
  if percent >= 100 {
    choices.push((true, job.pack(:bytes(limit), true).written().final))
  }

  if original.final.image_size() <= limit { choices.push((false, original.final)) }
  (is_grouped, best) = choices.min_by(choice => total_time(choice.1, runs)) else {
    needed = min(tight.image_size(), original.tight.image_size())
    expect job.pack(:percent(percent)) fails OverBudget { needed, limit }
    return
  }

  packed = job.pack(:percent(percent))
  saved: Source = :bytes(packed.image.bytes())
  expect (packed.order is :grouped) == is_grouped
  expect image.read_index(saved) == best and packed.written().final == best
  unpacked = unpacking.to_memory(saved)
  expect List.filled_by(16, page => copy unpacked.page(page)).flatten() == bytes
}

test "a tie goes to the grouped image, however its times would round" {
  // In either order, the runs take 5 seeks and read 9 pages between them.
  program: Source = :bytes(samples.noise(300))
  runs: List<Trace> = [[1, 2], [0, 1], [1, 2], [1, 0]]
  job = Job { program, runs, machine: Machine {}, page_size: 100, group_pages: 1 }
  expect job.pack(:percent(105)).written().final.layout.groups == [[1], [0], [2]]
}
