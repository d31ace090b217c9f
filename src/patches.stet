// Joins runs of changed cells into patches of erosion and buildup, across the edges of tiles.
part proofs/grouping, proofs/linking, proofs/patches

import ./changes { Changes, Difference, Kind, Run, are_disjoint, overlap }
import ./survey { Survey }
import ./tiling { Position }
import ./units { CellSize, Change, Tolerance }

// Cells that changed in the same direction, each of which touches another by an edge or a corner.
// The bounds are in cells, and `east` and `north` are just outside the patch.
pub data Patch {
  kind: Kind,
  cells: Int,
  total_depth: Int,  // The sum of the cells' changes, without their sign.
  max_depth: Int,
  west: Int,
  south: Int,
  east: Int,
  north: Int,
}

// In cubic millimeters.
pub fn volume(total_depth: Int, cell_size: CellSize) -> i128 {
  claim result == total_depth * cell_size * cell_size

  i128(total_depth) * cell_size * cell_size
}

// Patches are indexed from the largest volume down, and patch i has the runs from `bounds[i]` to
// `bounds[i + 1]`. Those are in rows from south to north, and each row from west to east.
pub type Comparison { pub readonly changes: Changes, bounds: List<Size> }

pub spec fn Comparison.runs_in(self, index: Int) -> [Run] {
  if 0 <= index
      and index + 1 < @bounds.size
      and @bounds[index] <= @bounds[index + 1] <= @changes.runs.size {
    @changes.runs[@bounds[index]..@bounds[index + 1]]
  } else {
    []
  }
}

pub spec fn Comparison.cells_of(self, index: Int) -> [Position] { cells_in(@runs_in(index)) }

pub spec fn Comparison.indexes(self) -> [Int] { range_list(0, @bounds.size - 1) }

// Any cells at all.
pub spec data Region { cells: List<Position> }

// The cells touch by an edge or a corner, and changed in the same direction.
pub spec fn belong_together(difference: Difference, a: Position, b: Position) -> Bool {
  -1 <= a.x - b.x <= 1
    and -1 <= a.y - b.y <= 1
    and (difference.at(a.x, a.y) > 0 and difference.at(b.x, b.y) > 0
      or difference.at(a.x, a.y) < 0 and difference.at(b.x, b.y) < 0)
}

// No cell outside belongs together with one inside.
pub spec fn is_closed(difference: Difference, cells: [Position]) -> Bool {
  every a in cells {
    every b: Position {
      if belong_together(difference, a, b) { cells.has(b) }
    }
  }
}

// A patch is some changed cells, each listed once. It's closed, and no smaller part of it is.
pub spec fn is_patch(difference: Difference, cells: [Position]) -> Bool {
  opaque

  cells.size > 0
    and (every cell in cells {
      cells.count_of(cell) == 1 and difference.at(cell.x, cell.y) != 0
    })
    and is_closed(difference, cells)
    and every region: Region {
      if is_closed(difference, region.cells) and (any cell in cells { region.cells.has(cell) }) {
        every cell in cells { region.cells.has(cell) }
      }
    }
}

// The sum of the cells' changes, without their sign.
pub spec fn depth_of(difference: Difference, cells: [Position]) -> Int {
  cells.sum(cell => Int(difference.at(cell.x, cell.y)).abs())
}

// Its patches are patches, their runs have the true changes, and each changed cell is in exactly
// one.
pub spec fn Comparison.describes(self, difference: Difference) -> Bool {
  (every i in 0..@bounds.size - 1 { is_patch(difference, @cells_of(i)) })
    and (every i in 0..@bounds.size - 1 {
      every run in @runs_in(i) { run.is_true(@changes.amounts, difference) }
    })
    and (every at: Position {
      if difference.at(at.x, at.y) != 0 {
        any i in 0..@bounds.size - 1 { @cells_of(i).has(at) }
      }
    })
    and (every j in 0..@bounds.size - 1 {
      every i in 0..j {
        every cell in @cells_of(i) { not @cells_of(j).has(cell) }
      }
    })
}

// Nothing that the result tells depends on the tiles, not even the order of its patches.
pub fn join(take found: Changes) -> Comparison {
  claim every difference: Difference {
    if found.are_exactly(difference) { result.describes(difference) }
  }

  spec unsorted = found
  sort_in_rows(edit found.runs)
  spec sorted = found
  var owners = link_touching(found.runs)
  spec parents = owners
  var tallies = number_patches(found.runs, edit owners)

  // The sort is stable, so equal volumes stay in the order of their first cells.
  spec numbered = tallies
  tallies.sort_by_int(tally => -tally.total_depth)
  proof sorting_keeps_tallies(numbered, tallies, owners)
  bounds = group_by_patch(edit found.runs, owners, tallies)
  spec grouped = found
  found.put_amounts_in_order()
  comparison = Comparison { changes: found, bounds }
  prove every difference: Difference {
    if unsorted.are_exactly(difference) { comparison.describes(difference) }
  } by {
    owners_are_patches(sorted.runs, parents, owners)
    groups_are_patches(comparison, grouped, sorted, owners, tallies, difference)
  }

  comparison
}

data PatchTally { number: Size, runs: Size = 0, total_depth: Int = 0 }

// Turns each run's parent into the number of its patch, and returns a tally for each number.
fn number_patches(runs: [Run], edit owners: [Size]) -> List<PatchTally> {
  proved require owners.size == runs.size, is_forest(owners)
  claim owners.size == runs.size
    and numbers_the_roots(owners, old owners)
    and are_tallies(result, owners)
  claim every number, tally in result { tally.number == number }

  // Each run points to an earlier one of its patch, which has already been given its number.
  var tallies = List<PatchTally>()
  for i, run in runs {
    invariant owners.size == runs.size
      and every k in i..owners.size { owners[k] == (old owners)[k] }
    invariant every k in 0..i { owners[k] < tallies.size }
    invariant numbers_the_roots(owners[..i], old owners)
    invariant every number, tally in tallies {
      tally.number == number and tally.runs > 0 and tally.runs == members(owners[..i], number).size
    }

    spec done = owners[..i]
    if owners[i] == i {
      owners[i] = tallies.size
      tallies.push(PatchTally { number: tallies.size })
    } else {
      owners[i] = owners[owners[i]]
    }

    prove owners[..i + 1][..i] == done
    tallies[owners[i]].runs += 1
    tallies[owners[i]].total_depth += run.total_depth
  }

  tallies
}

// Puts each patch's runs together, in the order of the tallies, and returns the bounds between
// them.
fn group_by_patch(edit runs: [Run], owners: [Size], tallies: [PatchTally]) -> List<Size> {
  proved require owners.size == runs.size, are_tallies(tallies, owners)
  claim are_grouped(runs, result, old runs, owners, tallies)

  var bounds = List<Size>.filled(tallies.size + 1, 0), places = List<Size>.filled(tallies.size, 0)
  for i, tally in tallies {
    invariant every k in 0..i {
      places[tallies[k].number] == bounds[k] and bounds[k + 1] == bounds[k] + tallies[k].runs
    }

    invariant every b in 0..=i {
      every a in 0..b { bounds[a] <= bounds[b] }
    }

    places[tally.number] = bounds[i]
    bounds[i + 1] = bounds[i] + tally.runs
  }

  for i, run in copy runs {
    invariant every k, tally in tallies {
      places[tally.number] == bounds[k] + members(owners[..i], tally.number).size
    }

    // Each patch's place has been filled with its runs so far, in their order.
    invariant every k, tally in tallies {
      holds(runs, bounds[k], old runs, members(owners[..i], tally.number))
    }

    proof members_grow(owners, i)
    spec rank = tallies.find_where(tally => tally.number == owners[i]) else 0
    prove tallies[rank].number == owners[i] and bounds[rank] <= places[owners[i]] < bounds[rank + 1]

    runs[places[owners[i]]] = run
    places[owners[i]] += 1
  }

  bounds
}

pub fn Comparison.patch_count(self) -> Size {
  // Going through this many patches misses no changed cell.
  claim every difference: Difference {
    every at: Position {
      if @describes(difference) and difference.at(at.x, at.y) != 0 {
        any i in 0..result { @cells_of(i).has(at) }
      }
    }
  }

  @bounds.size - 1
}

pub fn Comparison.runs_of(self, index: Size) -> [Run] {
  claim result == @runs_in(index)

  @changes.runs[@bounds[index]..@bounds[index + 1]]
}

pub inline fn Comparison.patch(self, index: Size) -> Patch {
  claim every difference: Difference {
    if @describes(difference) {
      result.cells == @cells_of(index).size
        and result.total_depth == depth_of(difference, @cells_of(index))
    }
  }

  claim every difference: Difference {
    if @describes(difference) {
      every cell in @cells_of(index) {
        (difference.at(cell.x, cell.y) < 0) == (result.kind is :erosion)
      }
    }
  }

  runs = @runs_of(index)
  prove every difference: Difference {
    if @describes(difference) {
      runs.sum(run => run.total_depth) == depth_of(difference, cells_in(runs))
    }
  } by {
    depths_add_up(runs, @changes.amounts, difference)
  }

  first = runs[0]
  prove every difference: Difference {
    if @describes(difference) {
      every cell in cells_in(runs) {
        (difference.at(cell.x, cell.y) < 0) == (first.kind is :erosion)
      }
    }
  } by {
    patch_has_one_kind(runs, @changes.amounts, difference)
  }

  var cells = 0, total_depth = 0, max_depth = 0, west = first.start.x, east = first.start.x
  for i, run in runs {
    invariant cells == runs[..i].sum(run => run.size)
      and total_depth == runs[..i].sum(run => run.total_depth)

    cells += run.size
    total_depth += run.total_depth
    west = min(west, run.start.x)
    east = max(east, end_of(run))
    for amount in @changes.amounts_in(run) { max_depth = max(max_depth, Int(amount).abs()) }
  }

  (south, north) = (first.start.y, runs[runs.size - 1].start.y + 1)
  Patch { kind: first.kind, cells, total_depth, max_depth, west, south, east, north }
}

// No missing ground and no noise is in a patch, and all other ground is.
pub proof fn patches_have_just_the_changed_ground(
  earlier: Survey,
  later: Survey,
  error: Tolerance,
  at: Position,
) {
  require earlier.tiling.shift == later.tiling.shift

  spec has_changed = earlier.ground(at.x, at.y) is some(was)
    and later.ground(at.x, at.y) is some(now)
    and (now - was).abs() > error
  claim if changes.find(earlier, later, error) returns found and join(found) returns comparison {
    comparison.describes(Difference { earlier, later, error })
      and has_changed == any i in 0..comparison.bounds.size - 1 { comparison.cells_of(i).has(at) }
  }
}

// Two surveys may be laid out in any tiles. If their ground is the same, so is each patch: it has
// the same cells, and so the same volume.
pub proof fn tiles_never_change_a_patch(
  one: Comparison,
  a: Difference,
  other: Comparison,
  b: Difference,
  index: Size,
) {
  require every at: Position {
    a.earlier.ground(at.x, at.y) == b.earlier.ground(at.x, at.y)
      and a.later.ground(at.x, at.y) == b.later.ground(at.x, at.y)
  }

  require a.error == b.error, one.describes(a), other.describes(b), index < one.bounds.size - 1
  claim any twin in 0..other.bounds.size - 1 {
    is_permutation(one.cells_of(index), other.cells_of(twin))
      and depth_of(a, one.cells_of(index)) == depth_of(b, other.cells_of(twin))
  }

  cells = one.cells_of(index)
  unfold is_patch(a, cells)
  first = cells[0]
  prove b.at(first.x, first.y) != 0
  if range_list(0, other.bounds.size - 1).first_where(i => other.cells_of(i).has(first))
      is some(twin) {
    patches_that_meet_are_one(cells, a, other.cells_of(twin), b)
  }
}

fn sort_in_rows(edit runs: [Run]) {
  claim is_permutation(runs, old runs) and are_sorted(runs)

  first = (runs.first() else return).start
  var west = first.x, east = first.x, south = first.y, north = first.y
  for i, run in runs {
    invariant every done in runs[..i] {
      west <= done.start.x <= east and south <= done.start.y <= north
    }

    (west, east) = (min(west, run.start.x), max(east, run.start.x))
    (south, north) = (min(south, run.start.y), max(north, run.start.y))
  }

  // One sort does, unless there are too many cells between the runs to number them.
  width = east - west + 1
  if width.checked_mul(north - south + 1) is not none {
    runs.sort_by_int(run => (run.start.y - south) * width + (run.start.x - west))
    prove every b in 0..runs.size {
      every a in 0..b { not comes_before(runs[b], runs[a]) }
    } by {
      numbering_keeps_order(runs[b], runs[a], west, south, width)
    }
  } else {
    runs.sort_by_int(run => run.start.x)
    runs.sort_by_int(run => run.start.y)
  }
}

// Returns a union-find forest over runs that are sorted in rows. A patch's root is its first run.
fn link_touching(runs: [Run]) -> List<Size> {
  claim result.size == runs.size and is_forest(result)

  // Runs that touch get one root, and runs only share one if a chain of such runs links them.
  claim if are_in_rows(runs) {
    joins_touching(result, runs, runs.size) and joins_only_linked(result, runs)
  }

  var parents = List<Size>.filled_by(runs.size, i => i)

  // This is the first run that isn't wholly before the cell southwest of the current one.
  var below: Size = 0
  for i, run in runs {
    invariant if are_in_rows(runs) {
      joins_touching(parents, runs, i) and joins_only_linked(parents, runs)
    }

    invariant if are_in_rows(runs) and i < runs.size {
      every a in 0..below { a < runs.size and is_left_behind(runs[a], runs[i]) }
    }

    (x, y) = (run.start.x, run.start.y)
    while (runs[below].start.y, end_of(runs[below])) < (y - 1, x) {
      invariant if are_in_rows(runs) {
        every a in 0..below { a < runs.size and is_left_behind(runs[a], run) }
      }

      below += 1
    }

    var other = below
    while runs[other].start.y < y and runs[other].start.x <= end_of(run) {
      invariant if are_in_rows(runs) {
        joins_touching(parents, runs, i) and joins_only_linked(parents, runs)
      }

      invariant if are_in_rows(runs) {
        every a in 0..min(other, i) {
          if touch(runs[a], run) { root(parents, a) == root(parents, i) }
        }
      }

      if runs[other].kind == run.kind { unite(edit parents, other, i, proof_only(runs)) }
      other += 1
    }

    // A tile's edge may have cut a row of the patch in two.
    if runs.get(i - 1) is some(west)
        and west.start.y == y
        and end_of(west) == x
        and west.kind == run.kind {
      unite(edit parents, i - 1, i, proof_only(runs))
    }
  }

  parents
}

fn end_of(run: Run) -> Int { run.start.x + run.size }

fn unite(edit parents: [Size], a: Size, b: Size, runs: ProofOnly<List<Run>>) {
  spec low = min(root(old parents, a), root(old parents, b))
  spec high = max(root(old parents, a), root(old parents, b))
  proved require is_forest(parents)
  claim is_forest(parents) and parents.size == old parents.size and max(a, b) < parents.size
  claim every k in 0..parents.size {
    root(parents, k) == if root(old parents, k) == high { low } else { root(old parents, k) }
  }

  claim if runs.size == parents.size
      and joins_only_linked(old parents, runs)
      and touch(runs[a], runs[b]) {
    joins_only_linked(parents, runs)
  }

  (one, other) = (root_of(edit parents, a), root_of(edit parents, b))
  spec before = parents
  parents[max(one, other)] = min(one, other)
  prove every k in 0..parents.size {
    root(parents, k) == if root(before, k) == high { low } else { root(before, k) }
  }
}

// Halves the path as it goes, so that long ones don't stay long.
fn root_of(edit parents: [Size], run: Size) -> Size {
  proved require is_forest(parents)
  claim is_forest(parents)
    and parents.size == old parents.size
    and run < parents.size
    and result == root(parents, run)
  claim every k in 0..parents.size { root(parents, k) == root(old parents, k) }

  var at = run
  while parents[at] != at {
    invariant is_forest(parents)
      and parents.size == old parents.size
      and root(parents, at) == root(parents, run)
      and (at == run or run < parents.size)

    // A shorter path leads to the same root.
    invariant every k in 0..parents.size { root(parents, k) == root(old parents, k) }

    spec before = parents
    parents[at] = parents[parents[at]]
    prove every k in 0..parents.size { root(parents, k) == root(before, k) }
    at = parents[at]
  }

  at
}
