// Lays out simulated costs as tables.
import unicode
import ./blocks { Coder }
import ./index { Index }
import ./packing { Job, Order, Orders, Stages }
import ./startup { Cost, Machine }
import ./traces { Trace }

const cost_headings: List<Text> = ["groups", "seeks", "KiB read", "KiB unpacked", "ms"]

// Describes a new image, which has the `written` order, and compares the two orders.
pub fn summary(job: Job, orders: Orders, written: Order) -> Text {
  sizes = sizes_text(job, orders.stages(written).final, orders.limit)
  original = orders.original else return sizes
  "{sizes}\n{comparison(job, original, orders.grouped, written, orders.limit)}"
}

fn sizes_text(job: Job, written: Index, limit: Int) -> Text {
  page_count = written.layout.places.size
  var is_used = List.filled(page_count, false)
  for run in job.runs {
    for page in run { is_used[page] = true }
  }

  pages = counted(page_count, "page")
  usage = "{is_used.count(it => it).with_commas()} used by {counted(job.runs.size, "run")}"

  entries = written.entries
  coders = Coder.all
    .map(coder => "{entries.count(entry => entry.coder == coder).with_commas()} {coder.name}")
    .join(", ")

  """
    program  {counted(job.program.size(), "byte")} in {pages}, with {usage}
    image    {counted(written.image_size(), "byte")} in {counted(entries.size, "group")}: {coders}
    budget   {counted(limit, "byte")}

    """
}

fn comparison(job: Job, original: Stages, grouped: Stages, written: Order, limit: Int) -> Text {
  (original_mark, grouped_mark) = match written {
    :original => (" (written)", "")
    :grouped => ("", " (written)")
  }

  var rows: List<List<Text>> = [["mean simulated start", "image bytes"] + cost_headings]
  _ = add_row(edit rows, "original order, all tight", original.tight, job)
  before = add_row(edit rows, "original order, in budget{original_mark}", original.final, job)
  _ = add_row(edit rows, "grouped, all tight", grouped.tight, job)
  after = add_row(edit rows, "grouped, in budget{grouped_mark}", grouped.final, job)

  percent = (100.0 * mean_time(after) / mean_time(before)).to_fixed(0)
  verdict = match written {
    :original if grouped.final.image_size() > limit =>
      "The original order is written, since the grouped pages don't fit in the budget.\n"
    :original =>
      "The original order is written, since a grouped start would take {percent}% of the time.\n"
    :grouped => gain_text(before, after, job.machine, percent)
  }

  var text = "{format_table(rows)}\n{verdict}"
  if original.final.image_size() > limit {
    text.add("The original order doesn't fit in the budget at all.\n")
  }

  text
}

fn gain_text(before: [Cost], after: [Cost], machine: Machine, percent: Str) -> Text {
  var faster = 0, slower = 0
  for run, cost in after {
    change = startup.exact_time([cost], machine).compare(startup.exact_time([before[run]], machine))
    faster += Int(change < 0)
    slower += Int(change > 0)
  }

  """
    A start takes {percent}% of the time that it would in the original order with the same budget.
    Runs that are faster: {faster}. Runs that are slower: {slower}.

    """
}

// Adds a row with the mean cost of starting from an image, and returns each run's cost.
fn add_row(edit rows: List<List<Text>>, name: Str, contents: Index, job: Job) -> List<Cost> {
  costs = startup.simulate_all(contents, job.runs, job.machine)
  rows.push([copy name, contents.image_size().with_commas()] + mean_cells(costs))
  costs
}

fn counted(count: Int, noun: Str) -> Text {
  if count == 1 { "1 {noun}" } else { "{count.with_commas()} {noun}s" }
}

// Returns a row for each run, with what it costs to start from the image.
pub fn runs_table(
  contents: Index,
  names: [Text],
  runs: [Trace],
  machine: Machine,
  cache_limit: Size,
) -> Text {
  require names.size == runs.size

  var rows: List<List<Text>> = [["run", "pages"] + cost_headings]
  for i, run in runs {
    cost = startup.simulate(contents, run, machine, cache_limit)
    rows.push([names[i], run.size.with_commas()] + mean_cells([cost]))
  }

  format_table(rows)
}

fn mean_cells(costs: [Cost]) -> List<Text> {
  require not costs.is_empty()

  [
    rounded(costs.sum(cost => cost.groups), costs.size),
    rounded(costs.sum(cost => cost.seeks), costs.size),
    rounded(costs.sum(cost => cost.bytes_read), 1024 * costs.size),
    rounded(costs.sum(cost => cost.bytes_unpacked), 1024 * costs.size),
    (mean_time(costs) / 1000.0).to_fixed(2),
  ]
}

fn mean_time(costs: [Cost]) -> F64 { costs.sum(cost => cost.time) / F64(costs.size) }

fn rounded(total: Size, divisor: Size) -> Text { ((total + divisor / 2) / divisor).with_commas() }

// The first column has names, and the others have numbers.
fn format_table(rows: [List<Text>]) -> Text {
  var alignments = List.filled(rows[0].size, unicode.Align.right)
  alignments[0] = :left
  unicode.format_table(rows, alignments)
}
