// Follows the cells of the listed patches through the surveys of a season.
import parallel
import ./changes { Run, change_between }
import ./listing { Listing }
import ./patches { Comparison }
import ./survey { Survey }
import ./units { Tolerance, height_of }

// A patch with more runs than this is shared among the cores.
const runs_per_job = 1 << 10

// What a survey says of some cells. `net` is the sum of the changed cells' differences from the
// first survey, with their sign.
pub data Row { measured: Int = 0, changed: Int = 0, net: Int = 0 }

fn Row.add(edit self, other: Row) {
  @measured += other.measured
  @changed += other.changed
  @net += other.net
}

fn sum_of(rows: [Row]) -> Row {
  var sum = Row {}
  for row in rows { sum.add(row) }
  sum
}

// One survey's rows: one for each listed patch, and one for all of their cells together.
pub data Snapshot { all: Row, patches: List<Row> }

pub fn snapshot(listing: Listing, first: Survey, later: Survey, error: Tolerance) -> Snapshot {
  rows =
    parallel.map(listing.listed, i => measure_patch(listing.comparison, i, first, later, error))
  Snapshot { all: sum_of(rows), patches: rows }
}

fn measure_patch(
  comparison: Comparison,
  index: Size,
  first: Survey,
  later: Survey,
  error: Tolerance,
) -> Row {
  runs = comparison.runs_of(index)
  if runs.size <= runs_per_job { return measure_runs(runs, first, later, error) }

  sum_of(parallel.filled_by(runs.size.ceil_div(runs_per_job), job => {
    start = job * runs_per_job
    measure_runs(runs[start..min(start + runs_per_job, runs.size)], first, later, error)
  }))
}

fn measure_runs(runs: [Run], first: Survey, later: Survey, error: Tolerance) -> Row {
  var row = Row {}
  for run in runs { row.add(measure_run(run, first, later, error)) }
  row
}

inline fn measure_run(run: Run, first: Survey, later: Survey, error: Tolerance) -> Row {
  before = first.row_at(run.start, run.size)
  var row = Row {}
  for k, level in later.row_at(run.start, run.size) {
    now = height_of(level)
    change = change_between(height_of(before[k]), now, error)
    row.add(Row { measured: Int(now is not none), changed: Int(change != 0), net: change })
  }

  row
}
