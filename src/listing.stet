// Decides which of a comparison's patches are large enough to list, and adds patches up.
part proofs/listing

import ./changes { Difference, Kind }
import ./patches { Comparison, Patch, depth_of }
import ./units { Area, CellSize }

// Both lists have indexes of the comparison's patches, in its order. The report and the map number
// a patch by its place in `listed`.
pub type Listing {
  pub readonly comparison: Comparison,
  pub readonly min_area: Area?,
  pub readonly listed: List<Int>,
  pub readonly small: List<Int>,
}

pub spec fn is_small(
  comparison: Comparison,
  index: Int,
  cell_size: CellSize,
  min_area: Area?,
) -> Bool {
  min_area is some(limit) and comparison.cells_of(index).size * cell_size * cell_size < limit
}

pub fn Listing.new(take comparison: Comparison, cell_size: CellSize, min_area: Area?) -> Listing {
  claim result.comparison == old comparison and result.min_area == min_area
  claim result.listed == result.comparison.indexes()
    .filter(i => not is_small(result.comparison, i, cell_size, min_area))
  claim result.small
    == result.comparison.indexes().filter(i => is_small(result.comparison, i, cell_size, min_area))

  var listed = List<Int>(), small = List<Int>()
  for i in 0..comparison.patch_count() {
    invariant listed
      == range_list(0, i).filter(k => not is_small(comparison, k, cell_size, min_area))
    invariant small == range_list(0, i).filter(k => is_small(comparison, k, cell_size, min_area))

    if min_area is some(limit) and area_of(comparison, i, cell_size) < limit {
      small.push(i)
    } else {
      listed.push(i)
    }
  }

  Listing { comparison, min_area, listed, small }
}

// In square millimeters.
fn area_of(comparison: Comparison, index: Size, cell_size: CellSize) -> i128 {
  claim result == comparison.cells_of(index).size * cell_size * cell_size

  i128(comparison.runs_of(index).sum(run => Int(run.size))) * cell_size * cell_size
}

pub data Total { patches: Int = 0, cells: Int = 0, depth: Int = 0 }

// What a patch adds to the total of one kind.
pub spec data Share { patches: Int, cells: Int, depth: Int }

pub spec fn share_of(
  kind: Kind,
  comparison: Comparison,
  index: Int,
  difference: Difference,
) -> Share {
  opaque

  cells = comparison.cells_of(index)
  has_sunk = any cell in cells { difference.at(cell.x, cell.y) < 0 }
  if has_sunk == (kind is :erosion) {
    Share { patches: 1, cells: cells.size, depth: depth_of(difference, cells) }
  } else {
    Share { patches: 0, cells: 0, depth: 0 }
  }
}

// It adds up those of these patches that are of this kind.
pub spec fn Total.is_of(
  self,
  kind: Kind,
  comparison: Comparison,
  indexes: [Int],
  difference: Difference,
) -> Bool {
  @patches == indexes.sum(i => share_of(kind, comparison, i, difference).patches)
    and @cells == indexes.sum(i => share_of(kind, comparison, i, difference).cells)
    and @depth == indexes.sum(i => share_of(kind, comparison, i, difference).depth)
}

// Returns a total for each kind, of the patches with these indexes. It passes each to `handle`.
pub fn add_up(comparison: Comparison, indexes: [Int], handle: fn(Patch)) -> [Total; 2] {
  claim every difference: Difference {
    every kind: Kind {
      if comparison.describes(difference) {
        result[Int(kind)].is_of(kind, comparison, indexes, difference)
      }
    }
  }

  var totals = [Total {}; 2]
  for index in indexes {
    patch = comparison.patch(index)

    // The patch counts in full for its own kind, and not at all for the other.
    prove every difference: Difference {
      every kind: Kind {
        if comparison.describes(difference) {
          share_of(kind, comparison, index, difference)
            == if kind == patch.kind {
              Share { patches: 1, cells: patch.cells, depth: patch.total_depth }
            } else {
              Share { patches: 0, cells: 0, depth: 0 }
            }
        }
      }
    }

    handle(patch)
    edit total = totals[Int(patch.kind)]
    total.patches += 1
    total.cells += patch.cells
    total.depth += patch.total_depth
  }

  totals
}

// A least area never loses a patch, a cell or any volume, and never counts one twice.
pub proof fn listed_and_small_add_up(
  comparison: Comparison,
  difference: Difference,
  cell_size: CellSize,
  min_area: Area,
  kind: Kind,
  listed: Total,
  small: Total,
  whole: Total,
) {
  claim if Listing.new(comparison, cell_size, min_area) returns split
      and Listing.new(comparison, cell_size, none) returns unsplit
      and listed.is_of(kind, comparison, split.listed, difference)
      and small.is_of(kind, comparison, split.small, difference)
      and whole.is_of(kind, comparison, unsplit.listed, difference) {
    listed.patches + small.patches == whole.patches
      and listed.cells + small.cells == whole.cells
      and listed.depth + small.depth == whole.depth
  }

  shares_split(kind, comparison, comparison.indexes(), difference, cell_size, min_area)
}
