// Turns one date's points into a height for each cell that was measured.
import masks
import parallel
import ./batch { lanes }
import ./cells { Cells }
import ./parts { Part, Settings }
import ./spikes { Tally, is_spike }
import ./tiling { Cell, Slot, Tiling, directions }
import ./units { Height, Level, Tolerance, height_of, max_height, unmeasured }

// How many slots a core looks through for spikes at a time.
const slots_per_job = 1 << 16

// Slots are asked for this far ahead, so that they're in the cache when their turn comes.
pub const prefetch_slots = 1024

// `cells` counts those that are left with a height.
pub data Counts { points: Int = 0, cells: Int = 0, spike_points: Int = 0, spike_cells: Int = 0 }

pub type Survey {
  pub readonly tiling: Tiling,
  pub readonly levels: List<Level>,  // One for each slot.
  pub readonly counts: Counts,
}

pub fn Survey.height_at(self, x: Int, y: Int) -> Height? {
  height_of(@levels[try @tiling.find(Cell { x, y })])
}

pub type Builder { pub readonly settings: Settings, tiling: Tiling, cells: Cells, points: Int = 0 }

pub fn Builder.new(settings: Settings) -> Builder {
  Builder {
    settings,
    tiling: Tiling.new(settings.tile_size),
    cells: Cells.new(settings.spike_limit),
  }
}

// Parts have to be added in the file's order, or the tiling's visits would be miscounted.
pub fn Builder.add(edit self, part: Part) {
  tiles = @tiling.absorb(part.tiling)
  @cells.absorb(part.cells, tiles, @tiling.slots_per_tile())
  for sample in part.leftovers {
    slot = @tiling.place(sample.cell)
    @cells.grow_to(@tiling.slot_count())
    @cells.add(slot, Tally.new(sample.height))
  }

  @points += part.points
}

// Rejects spikes, first among each cell's points and then among neighboring cells.
// The builder is left empty, for the next survey.
pub fn Builder.finish(edit self) -> Survey {
  tiling = replace(edit @tiling, Tiling.new(@settings.tile_size))
  (points, limit) = (replace(edit @points, 0), @settings.spike_limit)
  (finished, spike_points) = @cells.finish()

  // Every cell is judged before any is removed. Otherwise the answer would depend on the order of
  // the slots, and so on where the tile boundaries fall.
  verdicts = parallel.filled_by(finished.size.ceil_div(slots_per_job), job => {
    start = job * slots_per_job
    judge(tiling, finished, start, min(start + slots_per_job, finished.size), limit)
  })

  var levels = finished, counts = Counts { points, spike_points }
  for verdict in verdicts {
    for slot in verdict.spikes { levels[slot] = unmeasured }
    counts.cells += verdict.measured - verdict.spikes.size
    counts.spike_cells += verdict.spikes.size
  }

  Survey { tiling, levels, counts }
}

// Has an empty builder use the memory of a survey that's done with. Fresh memory costs more to get
// from the system than to fill.
pub fn Builder.reuse(edit self, take retired: Survey) {
  @cells.reuse(take retired.levels)
  @tiling = take retired.tiling
  @tiling.clear()
}

data Verdict { measured: Int = 0, spikes: List<Slot> = [] }

// Nearly every cell is backed up by the one east or west of it, which is quick to see for 16 slots
// at once. Only the others get the whole rule.
simd fn judge(
  tiling: Tiling,
  levels: [Level],
  start: Slot,
  end: Slot,
  limit: Tolerance,
) -> Verdict {
  near = [i32(min(limit, 2 * max_height)); lanes]
  is_followed_in_row = u16.wrap(~tiling.row_starts() >> 1)
  var verdict = Verdict {}, at = start
  while at + lanes <= end {
    levels.prefetch(at + prefetch_slots)
    var row = [Level(0); lanes], next = [Level(0); lanes]
    for k in 0..lanes { row[k] = levels[at + k] }
    for k in 0..lanes { next[k] = row[(k + 1) % lanes] }
    is_measured = masks.bitmask_x16(k => row[k] > unmeasured)
    is_close = masks.bitmask_x16(k => (row[k] - next[k]).abs() <= near[k])
    agrees = is_close & is_followed_in_row & is_measured & (is_measured >> 1)
    verdict.measured += is_measured.count_ones()

    var doubtful = u64(is_measured & ~(agrees | (agrees <<% 1)))
    while doubtful != 0 {
      slot = at + masks.first_set_bit(doubtful)
      if is_spike_cell(tiling, levels, slot, limit) { verdict.spikes.push(slot) }
      doubtful = masks.clear_first_set_bit(doubtful)
    }

    at += lanes
  }

  for slot in at..end {
    verdict.measured += Int(levels[slot] > unmeasured)
    if is_spike_cell(tiling, levels, slot, limit) { verdict.spikes.push(slot) }
  }

  verdict
}

// A cell with no measured neighbor has nothing to stand out from, and isn't a spike.
fn is_spike_cell(tiling: Tiling, levels: [Level], slot: Slot, limit: Tolerance) -> Bool {
  height = height_of(levels[slot]) else return false
  var lowest: Height = max_height, highest: Height = -max_height, has_neighbor = false
  for (east, north) in directions {
    beside = tiling.neighbor(slot, east, north) else continue
    other = height_of(levels[beside]) else continue
    lowest = min(lowest, other)
    highest = max(highest, other)
    has_neighbor = true

    // More neighbors only widen the range, so on ordinary ground the first one settles it.
    if not is_spike(height, lowest, highest, limit) { return false }
  }

  has_neighbor
}
