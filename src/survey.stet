// Turns one date's points into a height for each cell that was measured.
//
// A point takes this route. Nothing is rejected before step 5, and no way through the earlier steps
// changes a cell's height. They only differ in speed.
// 1. A `Gatherer` (parts.stet) gets it with the other points of its part of the file. It nearly
//    always joins its cell's *cluster*, whose points are all within the spike limit of each other.
//    If it's too far for that, it's listed as `Unclustered`. That may be good ground, since the
//    cluster may have begun with a bird. If the part is full, it's listed as a *leftover* instead.
// 2. `Gatherer.finish` moves the clusters into the part's `Cells` (cells.stet), 16 at a time, as
//    `Briefs`. Then it adds each unclustered point to its cell.
// 3. `Builder.add` merges the part's cells into the survey's, and adds each leftover to its cell.
// 4. Whenever a cell gains points, `Cells` sums them up in a `Tally` (spikes.stet). It packs that
//    into eight bytes if the points are few and close, and otherwise keeps it whole.
// 5. `Builder.finish` turns each whole tally into a height by `Tally.reading`, which drops the
//    points that are spikes. A packed cell has none.
// 6. It then has spike_search.stet reject the cells that are spikes, or that one casts doubt on.
part proofs/survey

import ./batch { Spot }
import ./cell_spikes { mean_at, plain_ground, stands_out }
import ./cells { Cells, source_of }
import ./directory { TileId }
import ./parts { Part, Settings, are_tallied, summary_in_cell }
import ./spike_search { height_in, is_isolated_spike, is_rejected }
import ./spikes { Summary, Tally }
import ./tiling { Cell, Position, Slot, Tiling, prefetch_slots, slots_stay }
import ./units { Height, Level, height_of, unmeasured }

// `cells` counts those that are left with a height.
pub data Counts { points: Int = 0, cells: Int = 0, spike_points: Int = 0, spike_cells: Int = 0 }

pub type Survey {
  pub readonly tiling: Tiling,
  pub readonly levels: List<Level>,  // One for each slot.
  pub readonly counts: Counts,
}
  claim @levels.size == @tiling.slot_count()

// A cell's height, if it was measured.
pub spec fn Survey.ground(self, x: Int, y: Int) -> Height? { height_in(@tiling, @levels, x, y) }

pub fn Survey.height_at(self, x: Int, y: Int) -> Height? {
  claim result == @ground(x, y)

  height_of(@levels[try @tiling.find(Cell { x, y })])
}

const unmeasured_row = [Level(unmeasured); 64]

// Returns the levels of some cells from `start` eastward, which have to be in one tile.
pub fn Survey.row_at(self, start: Cell, size: Size) -> [Level] {
  claim result.size == size
  claim every k, level in result { height_of(level) == @ground(start.x + k, start.y) }

  slot = @tiling.find_row(start, size) else return unmeasured_row[..size]
  @levels.prefetch(slot + prefetch_slots)
  @levels[slot..slot + size]
}

// `spots` are the points that it has been given, and `points` counts them.
pub type Builder {
  pub readonly settings: Settings,
  tiling: Tiling,
  cells: Cells,
  pub readonly points: Int = 0,
  pub readonly spots: ProofOnly<List<Spot>> = proof_only([]),
}
  claim @points == @spots.size and is_built(@spots, @tiling, @cells, @settings)

pub fn Builder.new(settings: Settings) -> Builder {
  claim result.settings == settings and result.spots.is_empty()

  Builder {
    settings,
    tiling: Tiling.new(settings.tile_size),
    cells: Cells.new(settings.spike_limit),
  }
}

// Parts have to be added in the file's order, or the tiling's visits would be miscounted.
pub fn Builder.add(edit self, part: Part) {
  require part.settings == @settings
  claim @settings == old @settings and @spots == old @spots + part.spots

  spec tallied = part.points - part.leftovers.size
  tiles = @tiling.absorb(part.tiling)
  prove @tiling.shift == part.tiling.shift by { cases @tiling.shift }
  @cells.absorb(part.cells, tiles, @tiling.slots_per_tile())
  proof absorbing_builds(old self, part, tiles, @tiling, @cells)
  for i, sample in part.leftovers {
    invariant is_built(@spots + part.spots[..tallied + i], @tiling, @cells, @settings)

    spec tiling_before = @tiling
    spec cells_before = @cells
    slot = @tiling.place(sample.cell)
    @cells.grow_to(@tiling.slot_count())
    @cells.add(slot, Tally.new(sample.height))
    proof one_more_builds(
      @spots + part.spots[..tallied + i],
      part.spots[tallied + i],
      tiling_before,
      @tiling,
      cells_before,
      @cells,
      @settings,
    )
    prove @spots + part.spots[..tallied + i] + [part.spots[tallied + i]]
      == @spots + part.spots[..tallied + i + 1]
  }

  @points += part.points
  @spots = proof_only(@spots + part.spots)
}

// Rejects spikes, first among each cell's points and then among neighboring cells.
// The builder is left empty, for the next survey.
pub fn Builder.finish(edit self) -> Survey {
  // The ground follows from the points alone, whatever the tiles and the parts were.
  claim every at: Position {
    result.ground(at.x, at.y) == plain_ground(old @spots, at, @settings)
  }

  claim result.counts.points == old @spots.size and @settings == old @settings and @spots.is_empty()

  tiling = replace(edit @tiling, Tiling.new(@settings.tile_size))
  (points, limit) = (replace(edit @points, 0), @settings.spike_limit)
  var (levels, spike_points) = @cells.finish()
  @spots = proof_only([])
  proof levels_are_means(old @spots, tiling, old @cells, levels, @settings)
  proof rejecting_gives_the_ground(old @spots, tiling, levels, @settings)

  judged = spike_search.reject_cells(tiling, edit levels, limit)
  counts = Counts { points, cells: judged.kept, spike_points, spike_cells: judged.rejected }
  Survey { tiling, levels, counts }
}

// Has an empty builder use the memory of a survey that's done with. Fresh memory costs more to get
// from the system than to fill.
pub fn Builder.reuse(edit self, take retired: Survey) {
  require @points == 0, retired.tiling.shift == @tiling.shift

  // Nothing of the old survey is left.
  claim @settings == old @settings and @spots.is_empty()

  @cells.reuse(take retired.levels)
  @tiling = take retired.tiling
  @tiling.clear()
}
