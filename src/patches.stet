// Joins runs of changed cells into patches of erosion and buildup, across the edges of tiles.
part proofs/linking

import ./changes { Changes, Kind, Run }
import ./units { CellSize }

// Cells that changed in the same direction, each of which touches another by an edge or a corner.
// The bounds are in cells, and `east` and `north` are just outside the patch.
pub data Patch {
  kind: Kind,
  cells: Int,
  total_depth: Int,  // The sum of the cells' changes, without their sign.
  max_depth: Int,
  west: Int,
  south: Int,
  east: Int,
  north: Int,
}

// In cubic millimeters.
pub fn volume(total_depth: Int, cell_size: CellSize) -> i128 {
  i128(total_depth) * cell_size * cell_size
}

// Patches are indexed from the largest volume down, and patch i has the runs from `bounds[i]` to
// `bounds[i + 1]`. Those are in rows from south to north, and each row from west to east.
pub type Comparison { pub readonly changes: Changes, bounds: List<Size> }

// Nothing that the result tells depends on the tiles, not even the order of its patches.
pub fn join(take found: Changes) -> Comparison {
  sort_in_rows(edit found.runs)

  // Each run points to an earlier one of its patch, which has already been given its number.
  var owners = link_touching(found.runs), tallies = List<PatchTally>()
  for i, run in found.runs {
    if owners[i] == i {
      owners[i] = tallies.size
      tallies.push(PatchTally { number: tallies.size })
    } else {
      owners[i] = owners[owners[i]]
    }

    tallies[owners[i]].runs += 1
    tallies[owners[i]].total_depth += run.total_depth
  }

  // The sort is stable, so equal volumes stay in the order of their first cells.
  tallies.sort_by_int(tally => -tally.total_depth)
  var bounds = List<Size>.filled(tallies.size + 1, 0), places = List<Size>.filled(tallies.size, 0)
  for i, tally in tallies {
    places[tally.number] = bounds[i]
    bounds[i + 1] = bounds[i] + tally.runs
  }

  for i, run in copy found.runs {
    found.runs[places[owners[i]]] = run
    places[owners[i]] += 1
  }

  found.put_amounts_in_order()
  Comparison { changes: found, bounds }
}

data PatchTally { number: Size, runs: Size = 0, total_depth: Int = 0 }

pub fn Comparison.patch_count(self) -> Size { @bounds.size - 1 }

pub fn Comparison.runs_of(self, index: Size) -> [Run] {
  @changes.runs[@bounds[index]..@bounds[index + 1]]
}

pub inline fn Comparison.patch(self, index: Size) -> Patch {
  runs = @runs_of(index)
  first = runs[0]
  var cells = 0, total_depth = 0, max_depth = 0, west = first.start.x, east = first.start.x
  for run in runs {
    cells += run.size
    total_depth += run.total_depth
    west = min(west, run.start.x)
    east = max(east, end_of(run))
    for amount in @changes.amounts_in(run) { max_depth = max(max_depth, Int(amount).abs()) }
  }

  (south, north) = (first.start.y, runs[runs.size - 1].start.y + 1)
  Patch { kind: first.kind, cells, total_depth, max_depth, west, south, east, north }
}

fn sort_in_rows(edit runs: [Run]) {
  claim is_permutation(runs, old runs) and are_sorted(runs)

  first = (runs.first() else return).start
  var west = first.x, east = first.x, south = first.y, north = first.y
  for i, run in runs {
    invariant west <= east and south <= north
    invariant every done in runs[..i] {
      west <= done.start.x <= east and south <= done.start.y <= north
    }

    (west, east) = (min(west, run.start.x), max(east, run.start.x))
    (south, north) = (min(south, run.start.y), max(north, run.start.y))
  }

  // One sort does, unless there are too many cells between the runs to number them.
  width = east - west + 1
  if width.checked_mul(north - south + 1) is not none {
    runs.sort_by_int(run => (run.start.y - south) * width + (run.start.x - west))
    prove every b in 0..runs.size {
      every a in 0..b { not comes_before(runs[b], runs[a]) }
    } by {
      numbering_keeps_order(runs[b], runs[a], west, south, width)
    }
  } else {
    runs.sort_by_int(run => run.start.x)
    runs.sort_by_int(run => run.start.y)
  }
}

// Returns a union-find forest over runs that are sorted in rows. A patch's root is its first run.
fn link_touching(runs: [Run]) -> List<Size> {
  claim result.size == runs.size and is_forest(result)

  // Runs that touch get one root, and runs only share one if a chain of such runs links them.
  claim if are_in_rows(runs) {
    joins_touching(result, runs, runs.size) and joins_only_linked(result, runs)
  }

  var parents = List<Size>.filled_by(runs.size, i => i)

  // This is the first run that isn't wholly before the cell southwest of the current one.
  var below: Size = 0
  for i, run in runs {
    invariant parents.size == runs.size and is_forest(parents)
    invariant if are_in_rows(runs) {
      joins_touching(parents, runs, i) and joins_only_linked(parents, runs)
    }

    invariant if are_in_rows(runs) and i < runs.size {
      every a in 0..below { a < runs.size and is_left_behind(runs[a], runs[i]) }
    }

    (x, y) = (run.start.x, run.start.y)
    while (runs[below].start.y, end_of(runs[below])) < (y - 1, x) {
      invariant if are_in_rows(runs) {
        every a in 0..below { a < runs.size and is_left_behind(runs[a], run) }
      }

      below += 1
    }

    var other = below
    while runs[other].start.y < y and runs[other].start.x <= end_of(run) {
      invariant parents.size == runs.size and is_forest(parents) and below <= other
      invariant if are_in_rows(runs) {
        joins_touching(parents, runs, i) and joins_only_linked(parents, runs)
      }

      invariant if are_in_rows(runs) {
        every a in 0..min(other, i) {
          if touch(runs[a], run) { root(parents, a) == root(parents, i) }
        }
      }

      if runs[other].kind == run.kind { unite(edit parents, other, i, proof_only(runs)) }
      other += 1
    }

    // A tile's edge may have cut a row of the patch in two.
    if runs.get(i - 1) is some(west)
        and west.start.y == y
        and end_of(west) == x
        and west.kind == run.kind {
      unite(edit parents, i - 1, i, proof_only(runs))
    }
  }

  parents
}

fn end_of(run: Run) -> Int { run.start.x + run.size }

fn unite(edit parents: [Size], a: Size, b: Size, runs: ProofOnly<List<Run>>) {
  spec low = min(root(old parents, a), root(old parents, b))
  spec high = max(root(old parents, a), root(old parents, b))
  proved require is_forest(parents)
  claim is_forest(parents) and parents.size == old parents.size and max(a, b) < parents.size
  claim every k in 0..parents.size {
    root(parents, k) == if root(old parents, k) == high { low } else { root(old parents, k) }
  }

  claim if runs.size == parents.size
      and joins_only_linked(old parents, runs)
      and touch(runs[a], runs[b]) {
    joins_only_linked(parents, runs)
  }

  (one, other) = (root_of(edit parents, a), root_of(edit parents, b))
  spec before = parents
  parents[max(one, other)] = min(one, other)
  prove every k in 0..parents.size {
    root(parents, k) == if root(before, k) == high { low } else { root(before, k) }
  }

  proof if runs.size == parents.size
      and joins_only_linked(old parents, runs)
      and touch(runs[a], runs[b]) {
    uniting_links(old parents, parents, runs, a, b)
  }
}

// Halves the path as it goes, so that long ones don't stay long.
fn root_of(edit parents: [Size], run: Size) -> Size {
  proved require is_forest(parents)
  claim is_forest(parents)
    and parents.size == old parents.size
    and run < parents.size
    and result == root(parents, run)
  claim every k in 0..parents.size { root(parents, k) == root(old parents, k) }

  var at = run
  while parents[at] != at {
    invariant is_forest(parents)
      and parents.size == old parents.size
      and root(parents, at) == root(parents, run)
      and (at == run or run < parents.size)
    invariant every k in 0..parents.size { root(parents, k) == root(old parents, k) }

    spec before = parents
    parents[at] = parents[parents[at]]
    prove every k in 0..parents.size { root(parents, k) == root(before, k) }
    at = parents[at]
  }

  at
}
