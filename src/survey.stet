// Turns one date's points into a height for each cell that was measured.
import ./batch { Point }
import ./spikes { Tally, is_spike }
import ./tiling { Cell, Slot, TileSize, Tiling, directions }
import ./units { CellSize, Height, Tolerance, max_height }

// The surveys that are compared have to share these.
pub data Settings { cell_size: CellSize, tile_size: TileSize, spike_limit: Tolerance }

// A point whose cell has been worked out.
pub data Sample { cell: Cell, height: Height }

// A cell includes its south and west edges.
pub fn Sample.of(point: Point, cell_size: CellSize) -> Sample {
  claim result.cell.x * cell_size <= point.x < (result.cell.x + 1) * cell_size
  claim result.cell.y * cell_size <= point.y < (result.cell.y + 1) * cell_size
  claim result.height == point.height

  cell = Cell { x: point.x.floor_div(cell_size), y: point.y.floor_div(cell_size) }
  Sample { cell, height: point.height }
}

// `cells` counts those that are left with a height.
pub data Counts { points: Int = 0, cells: Int = 0, spike_points: Int = 0, spike_cells: Int = 0 }

pub type Survey {
  pub readonly tiling: Tiling,
  pub readonly heights: List<Height?>,  // One for each slot.
  pub readonly counts: Counts,
}

// A tally is much larger than a height, and a narrow strip leaves most of a tile empty. So a slot
// only has an index, and tallies are made for the cells that get a point.
pub type Builder { tiling: Tiling, tally_of_slot: List<u32>, tallies: List<Tally>, points: Int }

const no_tally = u32.max_value()

pub fn Builder.new(tile_size: TileSize) -> Builder {
  Builder { tiling: Tiling.new(tile_size), tally_of_slot: [], tallies: [], points: 0 }
}

pub fn Builder.add_all(edit self, samples: [Sample]) {
  for sample in samples {
    slot = @tiling.place(sample.cell)
    if slot >= @tally_of_slot.size { @tally_of_slot.grow_to(@tiling.slot_count(), no_tally) }

    index = @tally_of_slot[slot]
    if index == no_tally {
      if @tallies.size == no_tally { panic("a survey can't have 2^32 measured cells") }
      @tally_of_slot[slot] = u32(@tallies.size)
      @tallies.push(Tally.new(sample.height))
    } else {
      @tallies[index].add(sample.height)
    }
  }

  @points += samples.size
}

// Rejects spikes, first among each cell's points and then among neighboring cells.
pub fn Builder.finish(take self, spike_limit: Tolerance) -> Survey {
  var counts = Counts { points: @points }
  var heights = List<Height?>.filled(@tally_of_slot.size, none)
  for slot, index in @tally_of_slot {
    if index == no_tally { continue }
    reading = @tallies[index].reading(spike_limit)
    heights[slot] = reading.height
    counts.spike_points += reading.spikes
    if reading.height is not none { counts.cells += 1 }
  }

  // Every cell is judged before any is removed. Otherwise the answer would depend on the order of
  // the slots, and so on where the tile boundaries fall.
  var rejected = List<Slot>()
  for slot in 0..heights.size {
    if is_spike_cell(@tiling, heights, slot, spike_limit) { rejected.push(slot) }
  }

  for slot in rejected { heights[slot] = none }
  counts.cells -= rejected.size
  counts.spike_cells = rejected.size
  Survey { tiling: take @tiling, heights, counts }
}

// A cell with no measured neighbor has nothing to stand out from, and isn't a spike.
fn is_spike_cell(tiling: Tiling, heights: [Height?], slot: Slot, limit: Tolerance) -> Bool {
  height = heights[slot] else return false
  var lowest: Height = max_height, highest: Height = -max_height, has_neighbor = false
  for (east, north) in directions {
    beside = tiling.neighbor(slot, east, north) else continue
    other = heights[beside] else continue
    lowest = min(lowest, other)
    highest = max(highest, other)
    has_neighbor = true

    // More neighbors only widen the range, so on ordinary ground the first one settles it.
    if not is_spike(height, lowest, highest, limit) { return false }
  }

  has_neighbor
}
