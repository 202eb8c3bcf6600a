// Lays out simulated costs as tables.
import parallel
import unicode
import ./blocks { Coder }
import ./index { Index }
import ./packing { Job, Stages }
import ./startup { Cost, Machine }
import ./traces { Trace }

const cost_headings: List<Text> = ["groups", "seeks", "KiB read", "KiB unpacked", "ms"]

// Describes a new image, and compares it with one that has the pages in their original order.
pub fn summary(job: Job, grouped: Stages, limit: Int) -> Text {
  sizes = sizes_text(job, grouped, limit)
  if job.runs.is_empty() { return sizes }

  baseline = job.baseline(limit)
  var text = "{sizes}\n{comparison(job, grouped, baseline)}"
  if baseline.final.image_size() > limit {
    text.add("The original order doesn't fit in the budget at all.\n")
  }

  text
}

fn sizes_text(job: Job, grouped: Stages, limit: Int) -> Text {
  page_count = grouped.final.layout.places.size
  var is_used = List.filled(page_count, false)
  for run in job.runs {
    for page in run { is_used[page] = true }
  }

  pages = counted(page_count, "page")
  usage = "{is_used.count(it => it).with_commas()} used by {counted(job.runs.size, "run")}"

  entries = grouped.final.entries
  coders = Coder.all
    .map(coder => "{entries.count(entry => entry.coder == coder).with_commas()} {coder.name}")
    .join(", ")

  """
    program  {counted(job.program.size(), "byte")} in {pages}, with {usage}
    image    {counted(grouped.final.image_size(), "byte")} in {counted(entries.size, "group")}: {coders}
    budget   {counted(limit, "byte")}

    """
}

fn comparison(job: Job, grouped: Stages, baseline: Stages) -> Text {
  var rows: List<List<Text>> = [["mean simulated start", "image bytes"] + cost_headings]
  _ = add_row(edit rows, "original order, all tight", baseline.tight, job)
  before = add_row(edit rows, "original order, in budget", baseline.final, job)
  _ = add_row(edit rows, "grouped, all tight", grouped.tight, job)
  after = add_row(edit rows, "grouped, in budget (written)", grouped.final, job)

  var faster = 0, slower = 0
  for run, cost in after {
    faster += Int(cost.time < before[run].time)
    slower += Int(cost.time > before[run].time)
  }

  percent = (100.0 * mean_time(after) / mean_time(before)).to_fixed(0)
  """
    {format_table(rows)}
    A start takes {percent}% of the time that it would in the original order with the same budget.
    Runs that are faster: {faster}. Runs that are slower: {slower}.

    """
}

// Adds a row with the mean cost of starting from an image, and returns each run's cost.
fn add_row(edit rows: List<List<Text>>, name: Str, contents: Index, job: Job) -> List<Cost> {
  (runs, machine) = (job.runs, job.machine)
  costs = parallel.map(runs, run => startup.simulate(contents, run, machine))
  rows.push([copy name, contents.image_size().with_commas()] + mean_cells(costs))
  costs
}

fn counted(count: Int, noun: Str) -> Text {
  if count == 1 { "1 {noun}" } else { "{count.with_commas()} {noun}s" }
}

// Returns a row for each run, with what it costs to start from the image.
pub fn runs_table(contents: Index, names: [Text], runs: [Trace], machine: Machine) -> Text {
  require names.size == runs.size

  var rows: List<List<Text>> = [["run", "pages"] + cost_headings]
  for i, run in runs {
    rows.push(
      [names[i], run.size.with_commas()] + mean_cells([startup.simulate(contents, run, machine)])
    )
  }

  format_table(rows)
}

fn mean_cells(costs: [Cost]) -> List<Text> {
  require not costs.is_empty()

  [
    rounded(costs.sum(cost => cost.groups), costs.size),
    rounded(costs.sum(cost => cost.seeks), costs.size),
    rounded(costs.sum(cost => cost.bytes_read), 1024 * costs.size),
    rounded(costs.sum(cost => cost.bytes_unpacked), 1024 * costs.size),
    (mean_time(costs) / 1000.0).to_fixed(2),
  ]
}

fn mean_time(costs: [Cost]) -> F64 { costs.sum(cost => cost.time) / F64(costs.size) }

fn rounded(total: Size, divisor: Size) -> Text { ((total + divisor / 2) / divisor).with_commas() }

// The first column has names, and the others have numbers.
fn format_table(rows: [List<Text>]) -> Text {
  var alignments = List.filled(rows[0].size, unicode.Align.right)
  alignments[0] = :left
  unicode.format_table(rows, alignments)
}
