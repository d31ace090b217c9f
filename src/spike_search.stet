// Finds and removes the cells that the rule in cell_spikes.stet rejects.
part proofs/spike_search

import masks
import parallel
import ./batch { lanes }
import ./cell_spikes { cells_around }
import ./spikes { is_spike }
import ./tiling { Position, Slot, Tiling, directions, prefetch_slots }
import ./units { Height, Level, Tolerance, height_of, max_height, unmeasured }

// How many slots a core looks through for spikes at a time.
const slots_per_job = 1 << 16

pub spec fn height_in(tiling: Tiling, levels: [Level], x: Int, y: Int) -> Height? {
  height_of(try levels.get(try tiling.slot_of(x, y)))
}

// How many of the measured cells kept their height, and how many lost it.
pub data CellCounts { kept: Int = 0, rejected: Int = 0 }

pub fn reject_cells(tiling: Tiling, edit levels: List<Level>, limit: Tolerance) -> CellCounts {
  spec judged = old levels
  proved require levels.size == tiling.slot_count()

  // Every cell that the rule rejects becomes unmeasured ground, and every other keeps its height.
  claim levels.size == judged.size and every at: Position {
    height_in(tiling, levels, at.x, at.y)
      == if is_rejected(tiling, judged, at, limit) {
        none
      } else {
        height_in(tiling, judged, at.x, at.y)
      }
  }

  // Every cell is judged before any is removed. Otherwise the answer would depend on the order of
  // the slots, and so on where the tile boundaries fall.
  verdicts = parallel.filled_by(levels.size.ceil_div(slots_per_job), job => {
    start = job * slots_per_job
    judge(tiling, levels, start, min(start + slots_per_job, levels.size), limit)
  })

  var counts = CellCounts {}
  for job, verdict in verdicts {
    invariant levels.size == judged.size
    invariant every slot in 0..levels.size {
      levels[slot]
        == if slot < job * slots_per_job and is_rejected_slot(tiling, judged, slot, limit) {
          unmeasured
        } else {
          judged[slot]
        }
    }

    spec before = levels
    for i, slot in verdict.rejected {
      invariant every other in 0..levels.size {
        levels[other] == if verdict.rejected[..i].has(other) { unmeasured } else { before[other] }
      }

      levels[slot] = unmeasured
    }

    counts.kept += verdict.measured - verdict.rejected.size
    counts.rejected += verdict.rejected.size
  }

  counts
}

data Verdict { measured: Int = 0, rejected: List<Slot> = [] }

// Nearly every cell is backed up by the one east or west of it, which is quick to see for 16 slots
// at once. Only the others get the whole rule.
simd fn judge(
  tiling: Tiling,
  levels: [Level],
  start: Slot,
  end: Slot,
  limit: Tolerance,
) -> Verdict {
  proved require levels.size == tiling.slot_count(), start % lanes == 0, start <= end <= levels.size
  claim are_the_rejected(result.rejected, tiling, levels, start, end, limit)

  near = [i32(min(limit, 2 * max_height)); lanes]
  is_followed_in_row = u16.wrap(~tiling.row_starts() >> 1)
  var verdict = Verdict {}, at = start
  while at + lanes <= end {
    invariant start <= at <= end and at % lanes == 0
    invariant are_the_rejected(verdict.rejected, tiling, levels, start, at, limit)

    levels.prefetch(at + prefetch_slots)
    (is_measured, agrees) = compare_eastward(levels, at, near, is_followed_in_row)
    verdict.measured += is_measured.count_ones()

    var doubtful = u64(is_measured & ~(agrees | (agrees <<% 1)))
    proof only_the_doubtful_can_be_rejected(tiling, levels, at, limit, is_measured, agrees)
    spec var done = 0
    while doubtful != 0 {
      invariant 0 <= done <= lanes
        and are_the_rejected(verdict.rejected, tiling, levels, start, at + done, limit)
      invariant every k in 0..64 {
        if has_bit(doubtful, k) { done <= k < lanes }
      }

      invariant every k in done..lanes {
        if is_rejected_slot(tiling, levels, at + k, limit) { has_bit(doubtful, k) }
      }

      slot = at + masks.first_set_bit(doubtful)
      if is_rejected_cell(tiling, levels, slot, limit) { verdict.rejected.push(slot) }
      doubtful = masks.clear_first_set_bit(doubtful)
      spec done = slot - at + 1
    }

    at += lanes
  }

  for slot in at..end {
    verdict.measured += Int(levels[slot] > unmeasured)
    if is_rejected_cell(tiling, levels, slot, limit) { verdict.rejected.push(slot) }
  }

  verdict
}

// Returns a bit for each of 16 slots that's measured, and one for each that the next backs up.
inline fn compare_eastward(
  levels: [Level],
  at: Slot,
  near: [i32; lanes],
  is_followed_in_row: u16,
) -> (u16, u16) {
  claim at + lanes <= levels.size
  claim every k in 0..lanes { has_bit(result.0, k) == (levels[at + k] > unmeasured) }
  claim every k in 0..lanes {
    if has_bit(result.1, k) {
      k + 1 < lanes
        and has_bit(is_followed_in_row, k)
        and min(levels[at + k], levels[at + k + 1]) > unmeasured
        and (levels[at + k] - levels[at + k + 1]).abs() <= near[k]
    }
  }

  var row = [Level(0); lanes], next = [Level(0); lanes]
  for k in 0..lanes { row[k] = levels[at + k] }
  for k in 0..lanes { next[k] = row[(k + 1) % lanes] }
  is_measured = masks.bitmask_x16(k => row[k] > unmeasured)
  is_close = masks.bitmask_x16(k => (row[k] - next[k]).abs() <= near[k])
  (is_measured, is_close & is_followed_in_row & is_measured & (is_measured >> 1))
}

// A spike may hide a lesser stray beside it, so a cell that touches one needs a neighbor to back it
// up. Only spikes cast that doubt, or a steep bank would be eaten away.
fn is_rejected_cell(tiling: Tiling, levels: [Level], slot: Slot, limit: Tolerance) -> Bool {
  proved require levels.size == tiling.slot_count(), slot < levels.size
  claim result == is_rejected_slot(tiling, levels, slot, limit)

  spec at = tiling.position_of(slot)
  proof rejection_by_directions(tiling, levels, at, limit)
  height = height_of(levels[slot]) else return false
  var has_neighbor = false
  for i, (east, north) in directions {
    invariant every k in 0..i {
      if height_toward(tiling, levels, at, k) is some(other) {
        has_neighbor and (height - other).abs() > limit
      }
    }

    beside = tiling.neighbor(slot, east, north) else continue
    other = height_of(levels[beside]) else continue
    if (height - other).abs() <= limit { return false }
    has_neighbor = true
  }

  if not has_neighbor { return false }
  if is_spike_cell(tiling, levels, slot, limit) { return true }

  for i, (east, north) in directions {
    invariant every k in 0..i { not is_spike_toward(tiling, levels, at, k, limit) }

    beside = tiling.neighbor(slot, east, north) else continue
    if is_spike_cell(tiling, levels, beside, limit) { return true }
  }

  false
}

// A cell with no measured neighbor has nothing to stand out from, and isn't a spike.
fn is_spike_cell(tiling: Tiling, levels: [Level], slot: Slot, limit: Tolerance) -> Bool {
  proved require levels.size == tiling.slot_count(), slot < levels.size
  spec at = tiling.position_of(slot)
  claim result == is_isolated_spike(tiling, levels, at.x, at.y, limit)

  proof spike_by_directions(tiling, levels, at, limit)
  height = height_of(levels[slot]) else return false
  var lowest: Height = max_height, highest: Height = -max_height, has_neighbor = false
  for i, (east, north) in directions {
    invariant every k in 0..i {
      if height_toward(tiling, levels, at, k) is some(other) { lowest <= other <= highest }
    }

    invariant if has_neighbor {
      is_spike(height, lowest, highest, limit)
    } else {
      lowest == max_height and highest == -max_height
    }

    invariant if has_neighbor {
      any k in 0..i { height_toward(tiling, levels, at, k) == lowest }
    }

    beside = tiling.neighbor(slot, east, north) else continue
    other = height_of(levels[beside]) else continue
    lowest = min(lowest, other)
    highest = max(highest, other)
    has_neighbor = true

    // More neighbors only widen the range, so on ordinary ground the first one settles it.
    if not is_spike(height, lowest, highest, limit) { return false }
  }

  has_neighbor
}
