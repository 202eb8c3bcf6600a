import random
import ./blocks { Entry }
import ./image
import ./layout { Layout, Paging }
import ./samples { Few, Run }
import ./source { Source }
import ./versions

test "the image line and the written row describe the image, whichever order it has" (
  first: Run,
  others: List<Run>,
  group_pages: Few,
  spare: u8,
) {
  program: Source = :bytes(samples.code(3000))
  runs = ([first] + others).map(run => run.trace())
  job = Job { program, runs, machine: Machine { tight_speed: 1 }, page_size: 190, group_pages }
  packed = job.pack(:percent(95 + u32(spare) % 32)) catch packing.OverBudget(_) { return }
  text = summary(job, packed.orders, packed.order)

  bytes = packed.image.bytes()
  saved = image.read_index(:bytes(bytes))
  size = bytes.size.with_commas()
  counts = Coder.all.map(coder => saved.entries.count(entry => entry.coder == coder))
  expect text.lines()[1]
    == "image    {size} bytes in {saved.entries.size} groups: {counts[0]} stored, {counts[1]} quick, {counts[2]} tight"

  [row] = text.lines().filter(line => line.contains("(written)")) else panic("one row is written")
  costs = runs.map(run => startup.simulate(saved, run, job.machine))
  expect row.words().map(word => copy word).last_items(6) == [size] + mean_cells(costs)
  if row.starts_with("original order, in budget") {
    expect saved.layout.groups.flatten() == List.filled_by(16, page => page)
  } else {
    expect row.starts_with("grouped, in budget")
    expect saved == job.pack(:bytes(packed.orders.limit), always_group: true).orders.grouped.final
  }
}

type FewBytes = Int where 1 <= it <= 40
type ExtremeSpeed = Int where 1 <= it <= 1 << 30

// Microseconds, multiplied by each of the machine's speeds.
fn whole_time(contents: Index, run: Trace, machine: Machine) -> i128 {
  cost = startup.simulate(contents, run, machine)
  (read, quick, tight) =
    (i128(machine.read_speed), i128(machine.quick_speed), i128(machine.tight_speed))
  i128(cost.seeks) * machine.latency.micros() * read * quick * tight
    + cost.bytes_read * quick * tight
    + cost.quick_bytes * read * tight
    + cost.tight_bytes * read * quick
}

// Each page is a group, and the last is short.
fn stages_of(order: [Size], last: FewBytes, entries: [Entry]) -> Stages {
  paging = Paging { program_size: 200 + last, page_size: 40 }
  layout = Layout.of(paging, order.map(page => [page])) else panic("each page is in one group")
  contents = Index.new(versions.current, layout, order.map(page => entries[page]))
  Stages { tight: contents, final: contents }
}

test "runs are counted by their exact times, however close or equal those are" (
  seed: u64,
  last: FewBytes,
  read_speed: ExtremeSpeed,
  quick_speed: ExtremeSpeed,
  tight_speed: ExtremeSpeed,
) {
  // Beside the longest latency, a float has no room for the time that a few bytes take.
  machine = Machine { latency: each(0us, 200us, 1h), read_speed, quick_speed, tight_speed }
  var rng = random.new(seed), order: List<Size> = [0, 1, 2, 3, 4, 5]
  entries = order.map(_ => Entry {
    coder: Coder.all[rng.below(3)],
    packed_size: u32(1 + rng.below(last)),
    checksum: 0,
  })

  // The first run follows the original order, and the last the other. Long runs often tie.
  original = stages_of(order, last, entries)
  var runs: List<Trace> = [order]
  for count in [2, 3, 4, 5, 6, 6, 6, 6] {
    rng.shuffle(edit order)
    runs.push(copy order[..count])
  }

  grouped = stages_of(order, last, entries)
  program: Source = :bytes(List.filled(200 + last, u8(0)))
  job = Job { program, runs, machine, page_size: 40, group_pages: 1 }
  gains = runs.map(
    run => whole_time(original.final, run, machine) - whole_time(grouped.final, run, machine)
  )
  expect summary(job, Orders { grouped, original, limit: 1000 }, :grouped).ends_with(
    "Runs that are faster: {gains.count(gain => gain > 0)}. Runs that are slower: {gains.count(gain => gain < 0)}.\n"
  )
}
