// Why the rows for some cells add up to the row for all of them.
part of history

spec fn add_up_to(rows: [Row], cells: [Position], difference: Difference) -> Bool {
  rows.sum(row => row.measured)
      == cells.count(cell => difference.later.ground(cell.x, cell.y) is not none)
    and rows.sum(row => row.changed) == cells.count(cell => difference.at(cell.x, cell.y) != 0)
    and rows.sum(row => row.net) == cells.sum(cell => Int(difference.at(cell.x, cell.y)))
}

proof fn patches_add_up(
  rows: [Row],
  comparison: Comparison,
  indexes: [Int],
  difference: Difference,
) {
  require rows.size == indexes.size
  require every i, row in rows { row.is_of(comparison.cells_of(indexes[i]), difference) }
  claim add_up_to(rows, indexes.flat_map(i => comparison.cells_of(i)), difference)

  if rows.size > 0 {
    last = rows.size - 1
    patches_add_up(rows[..last], comparison, indexes[..last], difference)
  }
}

proof fn jobs_add_up(rows: [Row], runs: [Run], difference: Difference) {
  spec end = min(rows.size * runs_per_job, runs.size)

  require (rows.size - 1) * runs_per_job < runs.size
  require every job, row in rows {
    row.is_of(
      cells_in(runs[job * runs_per_job..min(job * runs_per_job + runs_per_job, runs.size)]),
      difference,
    )
  }

  claim add_up_to(rows, cells_in(runs[..end]), difference)

  if rows.size > 0 {
    jobs_add_up(rows[..rows.size - 1], runs, difference)
    cells_join(runs, (rows.size - 1) * runs_per_job, end)
  }
}

proof fn changes_of_one_sign(cells: [Position], difference: Difference) {
  spec net = cells.sum(cell => Int(difference.at(cell.x, cell.y)))
  claim if every cell in cells { difference.at(cell.x, cell.y) < 0 } {
    net == -depth_of(difference, cells)
  }

  claim if every cell in cells { difference.at(cell.x, cell.y) >= 0 } {
    net == depth_of(difference, cells)
  }

  if cells.size > 0 { changes_of_one_sign(cells[..cells.size - 1], difference) }
}
