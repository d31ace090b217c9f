// Why groups of linked runs are the patches that `is_patch` describes cell by cell.
part of patches

// The first cells of a run.
pub spec fn row_of(run: Run, cells: Int) -> [Position] {
  decreases max(cells, 0)
  claim result.size == max(cells, 0)
  claim every at: Position {
    result.count_of(at) == Int(at.y == run.start.y and run.start.x <= at.x < run.start.x + cells)
  }

  if cells <= 0 {
    []
  } else {
    row_of(run, cells - 1) + [Position { x: run.start.x + cells - 1, y: run.start.y }]
  }
}

pub spec fn cells_in(runs: [Run]) -> [Position] {
  claim result.size == runs.sum(run => run.size)

  last = runs.last() else return []
  cells_in(runs[..runs.size - 1]) + row_of(last, last.size)
}

pub proof fn cells_join(runs: [Run], from: Int, to: Int) {
  require 0 <= from <= to <= runs.size
  decreases to
  claim cells_in(runs[..to]) == cells_in(runs[..from]) + cells_in(runs[from..to])

  if from < to { cells_join(runs, from, to - 1) }
}

proof fn cells_are_covered(runs: [Run], at: Position) {
  claim cells_in(runs).has(at) == any run in runs { run.covers(at.x, at.y) }
  claim if are_disjoint(runs) { cells_in(runs).count_of(at) <= 1 }

  if runs.last() is some(last) { cells_are_covered(runs[..runs.size - 1], at) }
}

proof fn depths_add_up(runs: [Run], amounts: [Change], difference: Difference) {
  require every run in runs { run.is_true(amounts, difference) }
  claim runs.sum(run => run.total_depth) == depth_of(difference, cells_in(runs))

  if runs.last() is some(last) {
    depths_add_up(runs[..runs.size - 1], amounts, difference)
    prove every cells in 0..=Int(last.size) {
      depth_of(difference, row_of(last, cells))
        == changes.row_depth(difference, last.start.x, last.start.y, cells)
    }
  }
}

spec fn are_owners(owners: [Size], runs: [Run]) -> Bool {
  owners.size == runs.size and every a in 0..runs.size {
    every b in 0..runs.size {
      (if touch(runs[a], runs[b]) { owners[a] == owners[b] })
        and (if owners[a] == owners[b] { are_linked(runs, a, b) })
    }
  }
}

proof fn owners_are_patches(runs: [Run], parents: [Size], owners: [Size]) {
  require parents.size == runs.size, owners.size == runs.size, numbers_the_roots(owners, parents)
  require joins_touching(parents, runs, runs.size), joins_only_linked(parents, runs)
  claim are_owners(owners, runs)
}

spec fn start_of(run: Run) -> Position { Position { x: run.start.x, y: run.start.y } }

// A closed region has all of a run, or none of it.
proof fn run_stays_whole(
  run: Run,
  amounts: [Change],
  difference: Difference,
  cells: [Position],
  at: Position,
) {
  require run.is_true(amounts, difference), is_closed(difference, cells), run.covers(at.x, at.y)
  decreases at.x - run.start.x
  claim cells.has(at) == cells.has(start_of(run))

  if at.x > run.start.x {
    west = Position { x: at.x - 1, y: at.y }
    run_stays_whole(run, amounts, difference, cells, west)
  }
}

proof fn touching_runs_stay_together(
  a: Run,
  b: Run,
  amounts: [Change],
  difference: Difference,
  cells: [Position],
) {
  require a.is_true(amounts, difference),
    b.is_true(amounts, difference),
    touch(a, b),
    is_closed(difference, cells)
  claim cells.has(start_of(a)) == cells.has(start_of(b))

  x = max(a.start.x, b.start.x)
  in_a = Position { x: min(x, a.start.x + a.size - 1), y: a.start.y }
  in_b = Position { x: min(x, b.start.x + b.size - 1), y: b.start.y }
  run_stays_whole(a, amounts, difference, cells, in_a)
  run_stays_whole(b, amounts, difference, cells, in_b)
}

proof fn linked_runs_stay_together(
  found: Changes,
  a: Int,
  b: Int,
  difference: Difference,
  cells: [Position],
) {
  require every run in found.runs { run.is_true(found.amounts, difference) }
  require 0 <= a < found.runs.size,
    0 <= b < found.runs.size,
    are_linked(found.runs, a, b),
    is_closed(difference, cells)
  claim cells.has(start_of(found.runs[a])) == cells.has(start_of(found.runs[b]))

  split = Split { sides: found.runs.map(run => cells.has(start_of(run))) }
  prove every i in 0..found.runs.size {
    every j in 0..found.runs.size {
      if touch(found.runs[i], found.runs[j]) { split.sides[i] == split.sides[j] }
    }
  } by {
    touching_runs_stay_together(found.runs[i], found.runs[j], found.amounts, difference, cells)
  }
}

// The owner of the run that has this cell, or -1.
spec fn owner_at(runs: [Run], owners: [Size], at: Position) -> Int {
  if runs.find_where(run => run.covers(at.x, at.y)) is some(k) and k < owners.size {
    owners[k]
  } else {
    -1
  }
}

proof fn run_has_the_owner(runs: [Run], owners: [Size], k: Int, at: Position) {
  require are_disjoint(runs),
    owners.size == runs.size,
    0 <= k < runs.size,
    runs[k].covers(at.x, at.y)
  claim owner_at(runs, owners, at) == owners[k]
}

// These are the cells of one owner's runs, each listed once.
spec fn are_owned(cells: [Position], runs: [Run], owners: [Size], number: Size) -> Bool {
  cells.size > 0 and every at: Position {
    cells.count_of(at) <= 1 and cells.has(at) == (owner_at(runs, owners, at) == number)
  }
}

proof fn owned_cells_are_a_patch(
  cells: [Position],
  found: Changes,
  owners: [Size],
  number: Size,
  difference: Difference,
) {
  require found.are_exactly(difference),
    are_owners(owners, found.runs),
    are_owned(cells, found.runs, owners, number)
  claim is_patch(difference, cells)

  runs = found.runs
  prove every cell in cells {
    cells.count_of(cell) == 1 and difference.at(cell.x, cell.y) != 0
  }

  prove every a in cells {
    every b: Position {
      if belong_together(difference, a, b) { cells.has(b) }
    }
  }

  prove every region: Region {
    every a in cells {
      every b in cells {
        if is_closed(difference, region.cells) and region.cells.has(a) { region.cells.has(b) }
      }
    }
  } by {
    i = runs.find_where(run => run.covers(a.x, a.y)) else 0
    j = runs.find_where(run => run.covers(b.x, b.y)) else 0
    run_stays_whole(runs[i], found.amounts, difference, region.cells, a)
    linked_runs_stay_together(found, i, j, difference, region.cells)
  }
}

proof fn members_are_owned(
  group: [Run],
  amounts: [Change],
  found: Changes,
  owners: [Size],
  number: Size,
  difference: Difference,
) {
  spec indexes = members(owners, number)

  require found.are_exactly(difference),
    owners.size == found.runs.size,
    group.size == indexes.size,
    group.size > 0
  require every m, run in group {
    run.is_copy_of(amounts, found.runs[indexes[m]], found.amounts)
  }

  claim every run in group { run.is_true(amounts, difference) }
  claim are_owned(cells_in(group), found.runs, owners, number)

  prove are_disjoint(group)
  prove every at: Position {
    cells_in(group).count_of(at) <= 1
      and cells_in(group).has(at) == (owner_at(found.runs, owners, at) == number)
  } by {
    cells_are_covered(group, at)
    if group.find_where(run => run.covers(at.x, at.y)) is some(m) {
      run_has_the_owner(found.runs, owners, indexes[m], at)
    }
  }
}

proof fn groups_are_patches(
  comparison: Comparison,
  grouped: Changes,
  sorted: Changes,
  owners: [Size],
  tallies: [PatchTally],
  difference: Difference,
) {
  spec amounts = comparison.changes.amounts

  require sorted.are_exactly(difference),
    are_owners(owners, sorted.runs),
    are_tallies(tallies, owners)
  require are_grouped(grouped.runs, comparison.bounds, sorted.runs, owners, tallies),
    comparison.changes.runs.size == grouped.runs.size
  require every i, run in comparison.changes.runs {
    run.is_copy_of(amounts, grouped.runs[i], sorted.amounts)
  }

  claim comparison.describes(difference)

  prove every i in 0..tallies.size {
    are_owned(comparison.cells_of(i), sorted.runs, owners, tallies[i].number)
      and is_patch(difference, comparison.cells_of(i))
      and comparison.runs_in(i).all(run => run.is_true(amounts, difference))
  } by {
    members_are_owned(comparison.runs_in(i), amounts, sorted, owners, tallies[i].number, difference)
    owned_cells_are_a_patch(comparison.cells_of(i), sorted, owners, tallies[i].number, difference)
  }

  prove every at: Position {
    if difference.at(at.x, at.y) != 0 {
      any i in 0..tallies.size { comparison.cells_of(i).has(at) }
    }
  } by {
    i = tallies.find_where(tally => tally.number == owner_at(sorted.runs, owners, at)) else 0
    prove comparison.cells_of(i).has(at)
  }
}

proof fn patches_that_meet_are_one(
  cells: [Position],
  a: Difference,
  others: [Position],
  b: Difference,
) {
  require every at: Position { a.at(at.x, at.y) == b.at(at.x, at.y) }
  require is_patch(a, cells), is_patch(b, others), cells.size > 0, others.has(cells[0])
  claim is_permutation(cells, others) and depth_of(a, cells) == depth_of(b, others)

  unfold is_patch(a, cells)
  prove is_closed(a, Region { cells: others }.cells) and is_closed(b, Region { cells }.cells)
  prove every cell in cells { others.has(cell) }
  prove is_permutation(cells, others)
  prove depth_of(a, cells) == depth_of(b, cells)
}

proof fn patch_has_one_kind(runs: [Run], amounts: [Change], difference: Difference) {
  require runs.size > 0, runs[0].is_true(amounts, difference), is_patch(difference, cells_in(runs))
  claim every cell in cells_in(runs) {
    (difference.at(cell.x, cell.y) < 0) == (runs[0].kind is :erosion)
  }

  cells = cells_in(runs)
  alike = Region {
    cells: cells.filter(cell => (difference.at(cell.x, cell.y) < 0) == (runs[0].kind is :erosion)),
  }

  unfold is_patch(difference, cells)
  cells_are_covered(runs, start_of(runs[0]))
  prove alike.cells.has(start_of(runs[0]))
  prove is_closed(difference, alike.cells)
  prove every cell in cells { alike.cells.has(cell) }
}
