// Turns one date's points into a height for each cell that was measured.
part proofs/survey

import masks
import parallel
import ./batch { Spot, lanes }
import ./cell_spikes { cells_around, mean_at, plain_ground, stands_out }
import ./cells { Cells, source_of }
import ./directory { TileId }
import ./parts { Part, Settings, are_tallied, summary_in_cell }
import ./spikes { Summary, Tally, is_spike }
import ./tiling { Cell, Position, Slot, Tiling, directions, slots_stay }
import ./units { Height, Level, Tolerance, height_of, max_height, unmeasured }

// How many slots a core looks through for spikes at a time.
const slots_per_job = 1 << 16

// Slots are asked for this far ahead, so that they're in the cache when their turn comes.
pub const prefetch_slots = 1024

// `cells` counts those that are left with a height.
pub data Counts { points: Int = 0, cells: Int = 0, spike_points: Int = 0, spike_cells: Int = 0 }

pub type Survey {
  pub readonly tiling: Tiling,
  pub readonly levels: List<Level>,  // One for each slot.
  pub readonly counts: Counts,
}
  claim @levels.size == @tiling.slot_count()

// A cell's height, if it was measured.
pub spec fn Survey.ground(self, x: Int, y: Int) -> Height? { height_in(@tiling, @levels, x, y) }

pub spec fn height_in(tiling: Tiling, levels: [Level], x: Int, y: Int) -> Height? {
  height_of(try levels.get(try tiling.slot_of(x, y)))
}

pub fn Survey.height_at(self, x: Int, y: Int) -> Height? {
  claim result == @ground(x, y)

  height_of(@levels[try @tiling.find(Cell { x, y })])
}

const unmeasured_row = [Level(unmeasured); 64]

// Returns the levels of some cells from `start` eastward, which have to be in one tile.
pub fn Survey.row_at(self, start: Cell, size: Size) -> [Level] {
  claim result.size == size
  claim every k, level in result { height_of(level) == @ground(start.x + k, start.y) }

  slot = @tiling.find_row(start, size) else return unmeasured_row[..size]
  @levels.prefetch(slot + prefetch_slots)
  @levels[slot..slot + size]
}

// `spots` are the points that it has been given, and `points` counts them.
pub type Builder {
  pub readonly settings: Settings,
  tiling: Tiling,
  cells: Cells,
  pub readonly points: Int = 0,
  pub readonly spots: ProofOnly<List<Spot>> = proof_only([]),
}
  claim @points == @spots.size and is_built(@spots, @tiling, @cells, @settings)

pub fn Builder.new(settings: Settings) -> Builder {
  claim result.settings == settings and result.spots.is_empty()

  Builder {
    settings,
    tiling: Tiling.new(settings.tile_size),
    cells: Cells.new(settings.spike_limit),
  }
}

// Parts have to be added in the file's order, or the tiling's visits would be miscounted.
pub fn Builder.add(edit self, part: Part) {
  require part.settings == @settings
  claim @settings == old @settings and @spots == old @spots + part.spots

  spec tallied = part.points - part.leftovers.size
  tiles = @tiling.absorb(part.tiling)
  prove @tiling.shift == part.tiling.shift by { cases @tiling.shift }
  @cells.absorb(part.cells, tiles, @tiling.slots_per_tile())
  proof absorbing_builds(old self, part, tiles, @tiling, @cells)
  for i, sample in part.leftovers {
    invariant is_built(@spots + part.spots[..tallied + i], @tiling, @cells, @settings)

    spec tiling_before = @tiling
    spec cells_before = @cells
    slot = @tiling.place(sample.cell)
    @cells.grow_to(@tiling.slot_count())
    @cells.add(slot, Tally.new(sample.height))
    proof one_more_builds(
      @spots + part.spots[..tallied + i],
      part.spots[tallied + i],
      tiling_before,
      @tiling,
      cells_before,
      @cells,
      @settings,
    )
    prove @spots + part.spots[..tallied + i] + [part.spots[tallied + i]]
      == @spots + part.spots[..tallied + i + 1]
  }

  @points += part.points
  @spots = proof_only(@spots + part.spots)
}

// Rejects spikes, first among each cell's points and then among neighboring cells.
// The builder is left empty, for the next survey.
pub fn Builder.finish(edit self) -> Survey {
  // The ground follows from the points alone, whatever the tiles and the parts were.
  claim every at: Position {
    result.ground(at.x, at.y) == plain_ground(old @spots, at, @settings)
  }

  claim result.counts.points == old @spots.size and @settings == old @settings and @spots.is_empty()

  tiling = replace(edit @tiling, Tiling.new(@settings.tile_size))
  (points, limit) = (replace(edit @points, 0), @settings.spike_limit)
  (levels, spike_points) = @cells.finish()
  @spots = proof_only([])
  proof levels_are_means(old @spots, tiling, old @cells, levels, @settings)
  proof rejecting_gives_the_ground(old @spots, tiling, levels, @settings)

  without_spikes(tiling, levels, Counts { points, spike_points }, limit)
}

fn without_spikes(
  take tiling: Tiling,
  take finished: List<Level>,
  take counts: Counts,
  limit: Tolerance,
) -> Survey {
  proved require finished.size == tiling.slot_count()

  // Every cell that the rule rejects becomes unmeasured ground, and every other keeps its height.
  claim every at: Position {
    result.ground(at.x, at.y)
      == if is_rejected(tiling, finished, at, limit) {
        none
      } else {
        height_in(tiling, finished, at.x, at.y)
      }
  }

  claim result.counts.points == counts.points

  // Every cell is judged before any is removed. Otherwise the answer would depend on the order of
  // the slots, and so on where the tile boundaries fall.
  verdicts = parallel.filled_by(finished.size.ceil_div(slots_per_job), job => {
    start = job * slots_per_job
    judge(tiling, finished, start, min(start + slots_per_job, finished.size), limit)
  })

  spec judged = finished
  var levels = finished
  for job, verdict in verdicts {
    invariant levels.size == judged.size
    invariant every slot in 0..levels.size {
      levels[slot]
        == if slot < job * slots_per_job and is_rejected_slot(tiling, judged, slot, limit) {
          unmeasured
        } else {
          judged[slot]
        }
    }

    spec before = levels
    for i, slot in verdict.rejected {
      invariant every other in 0..levels.size {
        levels[other] == if verdict.rejected[..i].has(other) { unmeasured } else { before[other] }
      }

      levels[slot] = unmeasured
    }

    counts.cells += verdict.measured - verdict.rejected.size
    counts.spike_cells += verdict.rejected.size
  }

  Survey { tiling, levels, counts }
}

// Has an empty builder use the memory of a survey that's done with. Fresh memory costs more to get
// from the system than to fill.
pub fn Builder.reuse(edit self, take retired: Survey) {
  require @points == 0, retired.tiling.shift == @tiling.shift

  // Nothing of the old survey is left.
  claim @settings == old @settings and @spots.is_empty()

  @cells.reuse(take retired.levels)
  @tiling = take retired.tiling
  @tiling.clear()
}

data Verdict { measured: Int = 0, rejected: List<Slot> = [] }

// Nearly every cell is backed up by the one east or west of it, which is quick to see for 16 slots
// at once. Only the others get the whole rule.
simd fn judge(
  tiling: Tiling,
  levels: [Level],
  start: Slot,
  end: Slot,
  limit: Tolerance,
) -> Verdict {
  proved require levels.size == tiling.slot_count(), start % lanes == 0, start <= end <= levels.size
  claim are_the_rejected(result.rejected, tiling, levels, start, end, limit)

  near = [i32(min(limit, 2 * max_height)); lanes]
  is_followed_in_row = u16.wrap(~tiling.row_starts() >> 1)
  var verdict = Verdict {}, at = start
  while at + lanes <= end {
    invariant start <= at <= end and at % lanes == 0
    invariant are_the_rejected(verdict.rejected, tiling, levels, start, at, limit)

    levels.prefetch(at + prefetch_slots)
    (is_measured, agrees) = compare_eastward(levels, at, near, is_followed_in_row)
    verdict.measured += is_measured.count_ones()

    var doubtful = u64(is_measured & ~(agrees | (agrees <<% 1)))
    proof only_the_doubtful_can_be_rejected(tiling, levels, at, limit, is_measured, agrees)
    spec var done = 0
    while doubtful != 0 {
      invariant 0 <= done <= lanes
        and are_the_rejected(verdict.rejected, tiling, levels, start, at + done, limit)
      invariant every k in 0..64 {
        if has_bit(doubtful, k) { done <= k < lanes }
      }

      invariant every k in done..lanes {
        if is_rejected_slot(tiling, levels, at + k, limit) { has_bit(doubtful, k) }
      }

      slot = at + masks.first_set_bit(doubtful)
      if is_rejected_cell(tiling, levels, slot, limit) { verdict.rejected.push(slot) }
      doubtful = masks.clear_first_set_bit(doubtful)
      spec done = slot - at + 1
    }

    at += lanes
  }

  for slot in at..end {
    verdict.measured += Int(levels[slot] > unmeasured)
    if is_rejected_cell(tiling, levels, slot, limit) { verdict.rejected.push(slot) }
  }

  verdict
}

// Returns a bit for each of 16 slots that's measured, and one for each that the next backs up.
inline fn compare_eastward(
  levels: [Level],
  at: Slot,
  near: [i32; lanes],
  is_followed_in_row: u16,
) -> (u16, u16) {
  claim at + lanes <= levels.size
  claim every k in 0..lanes { has_bit(result.0, k) == (levels[at + k] > unmeasured) }
  claim every k in 0..lanes {
    if has_bit(result.1, k) {
      k + 1 < lanes
        and has_bit(is_followed_in_row, k)
        and min(levels[at + k], levels[at + k + 1]) > unmeasured
        and (levels[at + k] - levels[at + k + 1]).abs() <= near[k]
    }
  }

  var row = [Level(0); lanes], next = [Level(0); lanes]
  for k in 0..lanes { row[k] = levels[at + k] }
  for k in 0..lanes { next[k] = row[(k + 1) % lanes] }
  is_measured = masks.bitmask_x16(k => row[k] > unmeasured)
  is_close = masks.bitmask_x16(k => (row[k] - next[k]).abs() <= near[k])
  (is_measured, is_close & is_followed_in_row & is_measured & (is_measured >> 1))
}

// A spike may hide a lesser stray beside it, so a cell that touches one needs a neighbor to back it
// up. Only spikes cast that doubt, or a steep bank would be eaten away.
fn is_rejected_cell(tiling: Tiling, levels: [Level], slot: Slot, limit: Tolerance) -> Bool {
  proved require levels.size == tiling.slot_count(), slot < levels.size
  claim result == is_rejected_slot(tiling, levels, slot, limit)

  spec at = tiling.position_of(slot)
  proof rejection_by_directions(tiling, levels, at, limit)
  height = height_of(levels[slot]) else return false
  var has_neighbor = false
  for i, (east, north) in directions {
    invariant every k in 0..i {
      if height_toward(tiling, levels, at, k) is some(other) {
        has_neighbor and (height - other).abs() > limit
      }
    }

    beside = tiling.neighbor(slot, east, north) else continue
    other = height_of(levels[beside]) else continue
    if (height - other).abs() <= limit { return false }
    has_neighbor = true
  }

  if not has_neighbor { return false }
  if is_spike_cell(tiling, levels, slot, limit) { return true }

  for i, (east, north) in directions {
    invariant every k in 0..i { not is_spike_toward(tiling, levels, at, k, limit) }

    beside = tiling.neighbor(slot, east, north) else continue
    if is_spike_cell(tiling, levels, beside, limit) { return true }
  }

  false
}

// A cell with no measured neighbor has nothing to stand out from, and isn't a spike.
fn is_spike_cell(tiling: Tiling, levels: [Level], slot: Slot, limit: Tolerance) -> Bool {
  proved require levels.size == tiling.slot_count(), slot < levels.size
  spec at = tiling.position_of(slot)
  claim result == is_isolated_spike(tiling, levels, at.x, at.y, limit)

  proof spike_by_directions(tiling, levels, at, limit)
  height = height_of(levels[slot]) else return false
  var lowest: Height = max_height, highest: Height = -max_height, has_neighbor = false
  for i, (east, north) in directions {
    invariant every k in 0..i {
      if height_toward(tiling, levels, at, k) is some(other) { lowest <= other <= highest }
    }

    invariant if has_neighbor {
      is_spike(height, lowest, highest, limit)
    } else {
      lowest == max_height and highest == -max_height
    }

    invariant if has_neighbor {
      any k in 0..i { height_toward(tiling, levels, at, k) == lowest }
    }

    beside = tiling.neighbor(slot, east, north) else continue
    other = height_of(levels[beside]) else continue
    lowest = min(lowest, other)
    highest = max(highest, other)
    has_neighbor = true

    // More neighbors only widen the range, so on ordinary ground the first one settles it.
    if not is_spike(height, lowest, highest, limit) { return false }
  }

  has_neighbor
}
