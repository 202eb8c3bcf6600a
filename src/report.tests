import ./image
import ./samples { Run }
import ./source { Source }

type GroupPages = Int where 1 <= it <= 6

test "the image line and the written row describe the image, whichever order it has" (
  first: Run,
  others: List<Run>,
  group_pages: GroupPages,
  spare: u8,
) {
  program: Source = :bytes(samples.code(3000))
  runs = ([first] + others).map(run => run.trace())
  job = Job { program, runs, machine: Machine { tight_speed: 1 }, page_size: 190, group_pages }
  packed = job.pack(:percent(95 + u32(spare) % 32)) catch packing.OverBudget(_) { return }
  text = summary(job, packed.stages, packed.order, packed.limit)

  bytes = packed.image.bytes()
  saved = image.read_index(:bytes(bytes))
  size = bytes.size.with_commas()
  counts = Coder.all.map(coder => saved.entries.count(entry => entry.coder == coder))
  expect text.lines()[1]
    == "image    {size} bytes in {saved.entries.size} groups: {counts[0]} stored, {counts[1]} quick, {counts[2]} tight"

  [row] = text.lines().filter(line => line.contains("(written)")) else panic("one row is written")
  costs = runs.map(run => startup.simulate(saved, run, job.machine))
  expect row.words().map(word => copy word).last_items(6) == [size] + mean_cells(costs)
  if row.starts_with("original order, in budget") {
    expect saved.layout.groups.flatten() == List.filled_by(16, page => page)
  } else {
    expect row.starts_with("grouped, in budget")
    expect saved == job.pack(:bytes(packed.limit), always_group: true).stages.final
  }
}
