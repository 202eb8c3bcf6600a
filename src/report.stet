// Lays out simulated costs as tables.
import unicode
import ./index { Index }
import ./startup { Cost, Machine }
import ./traces { Trace }

const cost_headings: List<Text> = ["groups", "seeks", "KiB read", "KiB unpacked", "ms"]

// Returns a row for each run, with what it costs to start from the image.
pub fn runs_table(contents: Index, names: [Text], runs: [Trace], machine: Machine) -> Text {
  require names.size == runs.size

  var rows: List<List<Text>> = [["run", "pages"] + cost_headings]
  for i, run in runs {
    rows.push(
      [names[i], run.size.with_commas()] + mean_cells([startup.simulate(contents, run, machine)])
    )
  }

  format_table(rows)
}

fn mean_cells(costs: [Cost]) -> List<Text> {
  require not costs.is_empty()

  [
    rounded(costs.sum(cost => cost.groups), costs.size),
    rounded(costs.sum(cost => cost.seeks), costs.size),
    rounded(costs.sum(cost => cost.bytes_read), 1024 * costs.size),
    rounded(costs.sum(cost => cost.bytes_unpacked), 1024 * costs.size),
    (mean_time(costs) / 1000.0).to_fixed(2),
  ]
}

fn mean_time(costs: [Cost]) -> F64 { costs.sum(cost => cost.time) / F64(costs.size) }

fn rounded(total: Size, divisor: Size) -> Text { ((total + divisor / 2) / divisor).with_commas() }

// The first column has names, and the others have numbers.
fn format_table(rows: [List<Text>]) -> Text {
  unicode.format_table(rows, List.filled_by(rows[0].size, column => if column == 0 {
    unicode.Align.left
  } else {
    :right
  }))
}
