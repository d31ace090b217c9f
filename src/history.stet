// Follows the cells of the listed patches through the surveys of a season.
part proofs/history

import parallel
import ./changes { Difference, Run, change_between }
import ./listing { Listing }
import ./patches { Comparison, cells_in, cells_join, depth_of, is_patch, row_of }
import ./survey { Survey }
import ./tiling { Position }
import ./units { Tolerance, height_of }

// A patch with more runs than this is shared among the cores.
const runs_per_job = 1 << 10

// What a survey says of some cells. `net` is the sum of the changed cells' differences from the
// first survey, with their sign.
pub data Row { measured: Int = 0, changed: Int = 0, net: Int = 0 }

// What a row has to say of these cells. It says nothing of tiles.
pub spec fn Row.is_of(self, cells: [Position], difference: Difference) -> Bool {
  @measured == cells.count(cell => difference.later.ground(cell.x, cell.y) is not none)
    and @changed == cells.count(cell => difference.at(cell.x, cell.y) != 0)
    and @net == cells.sum(cell => Int(difference.at(cell.x, cell.y)))
}

fn Row.add(edit self, other: Row) {
  @measured += other.measured
  @changed += other.changed
  @net += other.net
}

fn sum_of(rows: [Row]) -> Row {
  claim result.measured == rows.sum(row => row.measured)
    and result.changed == rows.sum(row => row.changed)
    and result.net == rows.sum(row => row.net)

  var sum = Row {}
  for row in rows { sum.add(row) }
  sum
}

// One survey's rows: one for each listed patch, and one for all of their cells together.
pub data Snapshot { all: Row, patches: List<Row> }

pub fn snapshot(listing: Listing, first: Survey, later: Survey, error: Tolerance) -> Snapshot {
  spec difference = Difference { earlier: first, later, error }
  claim result.patches.size == listing.listed.size
  claim every i, row in result.patches {
    row.is_of(listing.comparison.cells_of(listing.listed[i]), difference)
  }

  claim result.all.is_of(listing.listed.flat_map(i => listing.comparison.cells_of(i)), difference)

  rows =
    parallel.map(listing.listed, i => measure_patch(listing.comparison, i, first, later, error))
  proof patches_add_up(rows, listing.comparison, listing.listed, difference)
  Snapshot { all: sum_of(rows), patches: rows }
}

fn measure_patch(
  comparison: Comparison,
  index: Size,
  first: Survey,
  later: Survey,
  error: Tolerance,
) -> Row {
  spec difference = Difference { earlier: first, later, error }
  claim result.is_of(comparison.cells_of(index), difference)

  runs = comparison.runs_of(index)
  if runs.size <= runs_per_job { return measure_runs(runs, first, later, error) }

  rows = parallel.filled_by(runs.size.ceil_div(runs_per_job), job => {
    start = job * runs_per_job
    measure_runs(runs[start..min(start + runs_per_job, runs.size)], first, later, error)
  })

  proof jobs_add_up(rows, runs, difference)
  sum_of(rows)
}

fn measure_runs(runs: [Run], first: Survey, later: Survey, error: Tolerance) -> Row {
  spec difference = Difference { earlier: first, later, error }
  claim result.is_of(cells_in(runs), difference)

  var row = Row {}
  for i, run in runs {
    invariant row.is_of(cells_in(runs[..i]), difference)

    prove cells_in(runs[..i + 1]) == cells_in(runs[..i]) + row_of(run, run.size)
    row.add(measure_run(run, first, later, error))
  }

  row
}

inline fn measure_run(run: Run, first: Survey, later: Survey, error: Tolerance) -> Row {
  spec difference = Difference { earlier: first, later, error }
  claim result.is_of(row_of(run, run.size), difference)

  before = first.row_at(run.start, run.size)
  var row = Row {}
  for k, level in later.row_at(run.start, run.size) {
    invariant row.is_of(row_of(run, k), difference)

    now = height_of(level)
    change = change_between(height_of(before[k]), now, error)
    row.add(Row { measured: Int(now is not none), changed: Int(change != 0), net: change })
  }

  row
}

// Ground that a survey missed or rejected adds nothing to a row, and a difference within the error
// only counts as measured.
pub proof fn gaps_and_noise_never_count(
  row: Row,
  others: Row,
  cells: [Position],
  index: Size,
  difference: Difference,
) {
  require index < cells.size,
    row.is_of(cells, difference),
    others.is_of(cells.without(index), difference)

  spec before = difference.earlier.ground(cells[index].x, cells[index].y)
  spec after = difference.later.ground(cells[index].x, cells[index].y)
  claim if after is none { row == others }
  claim if before is some(was) and after is some(now) and (now - was).abs() <= difference.error {
    row.measured == others.measured + 1 and row.changed == others.changed and row.net == others.net
  }
}

// In the survey that a patch was found in, its row has all of its cells and its signed volume.
pub proof fn last_row_is_the_patch(
  row: Row,
  comparison: Comparison,
  index: Size,
  difference: Difference,
) {
  spec cells = comparison.cells_of(index)

  require comparison.describes(difference),
    index < comparison.indexes().size,
    row.is_of(cells, difference)

  claim if comparison.patch(index) returns patch {
    row.measured == patch.cells
      and row.changed == patch.cells
      and row.net == if patch.kind is :erosion { -patch.total_depth } else { patch.total_depth }
  }

  unfold is_patch(difference, cells)
  changes_of_one_sign(cells, difference)
}
