// Decides which cells changed between two surveys.
import ./survey { Survey }
import ./units { Change, Height, Level, Tolerance, height_of, unmeasured }

// `by_slot` follows the later survey's tiling, and has 0 where there's no change to report.
// `shared_cells` counts the cells that both surveys measured.
pub data Changes { by_slot: List<Change>, shared_cells: Int }

// Returns 0 if there's no change to report.
pub fn change_between(before: Height?, after: Height?, error: Tolerance) -> Change {
  // Missing ground never changes.
  claim if before is none or after is none { result == 0 }

  // Noise is ignored, and anything more is reported in full.
  claim if before is some(was) and after is some(now) {
    if was - error <= now <= was + error { result == 0 } else { was + result == now }
  }

  earlier = before else return 0
  later = after else return 0
  if (later - earlier).abs() > error { later - earlier } else { 0 }
}

// Swapping the dates turns erosion into the same amount of buildup, so neither is favored.
pub proof fn neither_direction_is_favored(a: Height?, b: Height?, error: Tolerance) {
  claim change_between(a, b, error) == -change_between(b, a, error)
}

// Takes one lookup for each tile, since both surveys lay a tile's cells out in the same order.
pub fn find(earlier: Survey, later: Survey, error: Tolerance) -> Changes {
  require earlier.tiling.slots_per_tile() == later.tiling.slots_per_tile()

  // Nothing is reported where the later survey has no height.
  claim result.by_slot.size == later.levels.size
  claim every slot in 0..later.levels.size {
    if later.levels[slot] == unmeasured { result.by_slot[slot] == 0 }
  }

  size = later.tiling.slots_per_tile()
  var by_slot = List<Change>.filled(later.levels.size, 0), shared_cells = 0
  for start in 0..later.levels.size by size {
    earlier_start = earlier.tiling.find(later.tiling.cell_at(start)) else continue
    shared_cells += compare_tile(
      earlier.levels[earlier_start..earlier_start + size],
      later.levels[start..start + size],
      error,
      edit by_slot[start..start + size],
    )
  }

  Changes { by_slot, shared_cells }
}

// Fills in `changes`, and returns the number of cells that were measured both times.
fn compare_tile(before: [Level], after: [Level], error: Tolerance, edit changes: [Change]) -> Int {
  require before.size == changes.size, after.size == changes.size
  claim every i in 0..changes.size {
    changes[i] == change_between(height_of(before[i]), height_of(after[i]), error)
  }

  var shared_cells = 0
  for i in 0..changes.size {
    changes[i] = change_between(height_of(before[i]), height_of(after[i]), error)
    if before[i] > unmeasured and after[i] > unmeasured { shared_cells += 1 }
  }

  shared_cells
}
