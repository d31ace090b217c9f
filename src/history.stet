// Follows the cells of the listed patches through the surveys of a season.
import parallel
import ./changes { Run, change_between }
import ./listing { Listing }
import ./patches { Comparison }
import ./survey { Survey }
import ./tiling { Cell, Slot }
import ./units { Tolerance, height_of }

// What a survey says of some cells. `net` is the sum of the changed cells' differences from the
// first survey, with their sign.
pub data Row { measured: Int = 0, changed: Int = 0, net: Int = 0 }

fn Row.add(edit self, other: Row) {
  @measured += other.measured
  @changed += other.changed
  @net += other.net
}

// One survey's rows: one for each listed patch, and one for all of their cells together.
pub data Snapshot { all: Row, patches: List<Row> }

pub fn snapshot(listing: Listing, first: Survey, later: Survey, error: Tolerance) -> Snapshot {
  rows =
    parallel.map(listing.listed, i => measure_patch(listing.comparison, i, first, later, error))
  var all = Row {}
  for row in rows { all.add(row) }
  Snapshot { all, patches: rows }
}

fn measure_patch(
  comparison: Comparison,
  index: Size,
  first: Survey,
  later: Survey,
  error: Tolerance,
) -> Row {
  var row = Row {}
  for run in comparison.runs_of(index) { row.add(measure_run(run, first, later, error)) }
  row
}

fn measure_run(run: Run, first: Survey, later: Survey, error: Tolerance) -> Row {
  var row = Row {}, first_slot: Slot? = none, later_slot: Slot? = none
  for k in 0..Int(run.size) {
    cell = Cell { x: run.start.x + k, y: run.start.y }
    first_slot = first.tiling.find_east_of(first_slot, cell)
    later_slot = later.tiling.find_east_of(later_slot, cell)
    now = later.height_in_slot(later_slot)
    change = change_between(first.height_in_slot(first_slot), now, error)
    row.add(Row { measured: Int(now is not none), changed: Int(change != 0), net: change })
  }

  row
}
