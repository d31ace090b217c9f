// Decides which of a comparison's patches are large enough to list, and adds patches up.
import ./patches { Comparison, Patch }
import ./units { Area, CellSize }

// The numbers of the two surveys that are compared, counted from 1.
pub data Dates { from: Int, to: Int }

// Both lists have indexes of the comparison's patches, in its order. The report and the map number
// a patch by its place in `listed`.
pub type Listing {
  pub readonly comparison: Comparison,
  pub readonly min_area: Area?,
  pub readonly listed: List<Size>,
  pub readonly small: List<Size>,
}

pub fn Listing.new(take comparison: Comparison, cell_size: CellSize, min_area: Area?) -> Listing {
  var listed = List<Size>(), small = List<Size>()
  for i in 0..comparison.patch_count() {
    if min_area is some(limit) and area_of(comparison, i, cell_size) < limit {
      small.push(i)
    } else {
      listed.push(i)
    }
  }

  Listing { comparison, min_area, listed, small }
}

// In square millimeters.
fn area_of(comparison: Comparison, index: Size, cell_size: CellSize) -> i128 {
  i128(comparison.runs_of(index).sum(run => Int(run.size))) * cell_size * cell_size
}

pub data Total { patches: Int = 0, cells: Int = 0, depth: Int = 0 }

// Returns a total for each kind, of the patches with these indexes. It passes each to `handle`.
pub fn add_up(comparison: Comparison, indexes: [Size], handle: fn(Patch)) -> [Total; 2] {
  var totals = [Total {}; 2]
  for index in indexes {
    patch = comparison.patch(index)
    handle(patch)
    edit total = totals[Int(patch.kind)]
    total.patches += 1
    total.cells += patch.cells
    total.depth += patch.total_depth
  }

  totals
}
