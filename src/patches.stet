// Joins changed cells into patches of erosion and buildup, across the edges of tiles.
import ./changes
import ./survey { Survey }
import ./tiling { Cell, Slot, Tiling, directions }
import ./units { CellSize, Change, Tolerance }

pub type Kind = erosion | buildup

pub data ChangedCell { cell: Cell, change: Change }

// Cells that changed in the same direction, each of which touches another by an edge or a corner.
pub data Patch {
  kind: Kind,
  cells: List<ChangedCell>,  // In rows from south to north, and each row from west to east.
  total_depth: Int,          // The sum of the cells' changes, without their sign.
}

// The largest patch by volume comes first.
pub data Comparison { patches: List<Patch>, shared_cells: Int }

// In cubic millimeters.
pub fn Patch.volume(self, cell_size: CellSize) -> i128 {
  i128(@total_depth) * cell_size * cell_size
}

// Nothing in the result depends on the tiles, not even its order.
pub fn compare(earlier: Survey, later: Survey, error: Tolerance) -> Comparison {
  var found = changes.find(earlier, later, error)
  var patches = List<Patch>(), pending = List<Slot>()
  for slot in 0..found.by_slot.size {
    if found.by_slot[slot] == 0 { continue }
    patches.push(take_patch(later.tiling, edit found.by_slot, slot, edit pending))
  }

  patches.sort_by(patch => (-patch.total_depth, row_order(patch.cells[0].cell)))
  Comparison { patches, shared_cells: found.shared_cells }
}

// Floods outward from `seed`. Each cell's change is cleared as the cell is taken, so that no cell
// is counted twice. `pending` is scratch space.
fn take_patch(
  tiling: Tiling,
  edit unclaimed: [Change],
  seed: Slot,
  edit pending: List<Slot>,
) -> Patch {
  sign = unclaimed[seed].sign()
  var cells: List<ChangedCell> = [take_cell(tiling, edit unclaimed, seed)]
  pending.push(seed)
  while pending.pop() is some(slot) {
    for (east, north) in directions {
      beside = tiling.neighbor(slot, east, north) else continue
      if unclaimed[beside] * sign <= 0 { continue }
      cells.push(take_cell(tiling, edit unclaimed, beside))
      pending.push(beside)
    }
  }

  cells.sort_by(changed => row_order(changed.cell))
  total_depth = cells.sum(changed => Int(changed.change).abs())
  Patch { kind: if sign < 0 { :erosion } else { :buildup }, cells, total_depth }
}

fn take_cell(tiling: Tiling, edit unclaimed: [Change], slot: Slot) -> ChangedCell {
  ChangedCell { cell: tiling.cell_at(slot), change: replace(edit unclaimed[slot], 0) }
}

fn row_order(cell: Cell) -> (Int, Int) { (cell.y, cell.x) }
