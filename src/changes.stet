// Decides which cells changed between two surveys.
part proofs/changes

import masks
import parallel
import ./batch { lanes }
import ./directory { TileId }
import ./survey { Survey }
import ./tiling { Cell, Position, Slot, Tiling, a_cell_has_one_slot, prefetch_slots }
import ./units { Change, Height, Level, Tolerance, height_of, max_height, unmeasured }

// How many slots a core compares at a time. It's a whole number of tiles of any size.
const slots_per_job = 1 << 16

// Slots are searched for runs this many at a time, which is a whole number of rows of any tile.
const group_size = 64

// A measuring error in 32 bits. No difference is larger than this, so a larger error acts the same.
type Noise = i32 where 0 <= it <= 2 * max_height

pub type Kind = erosion | buildup

// Cells in one row of one tile that changed in the same direction, from `start` eastward.
pub data Run {
  start: Cell,
  first_change: Size,  // Where its cells are in `Changes.amounts`.
  total_depth: i32,    // The sum of their changes, without the sign.
  size: u8,
  kind: Kind,
}

// `shared_cells` counts the cells that both surveys measured.
pub data Changes { runs: List<Run> = [], amounts: List<Change> = [], shared_cells: Int = 0 }

pub fn Changes.amounts_in(self, run: Run) -> [Change] {
  @amounts[run.first_change..run.first_change + run.size]
}

// Once the runs have been rearranged, this lets their amounts be read without a cache miss for
// each.
pub fn Changes.put_amounts_in_order(edit self) {
  claim @runs.size == old @runs.size
  claim every i, run in @runs { run.is_copy_of(@amounts, (old @runs)[i], old @amounts) }

  var ordered = List<Change>()
  ordered.reserve_exact(@amounts.size)
  for i in 0..@runs.size {
    if @runs.get(i + 16) is some(coming) { @amounts.prefetch(coming.first_change) }
    first_change = ordered.size
    for amount in @amounts_in(@runs[i]) { ordered.push(amount) }
    @runs[i].first_change = first_change
  }

  @amounts = ordered
}

// The two runs have the same cells and changes, each in its own list of amounts.
pub spec fn Run.is_copy_of(self, amounts: [Change], other: Run, other_amounts: [Change]) -> Bool {
  Run { ..self, first_change: other.first_change } == other
    and @first_change + @size <= amounts.size
    and other.first_change + @size <= other_amounts.size
    and every k in 0..Int(@size) {
      amounts[@first_change + k] == other_amounts[other.first_change + k]
    }
}

// The plain rule, which `compare_tile` is proved to follow. It returns 0 if there's no change.
pub fn change_between(before: Height?, after: Height?, error: Tolerance) -> Change {
  // Missing ground never changes.
  claim if before is none or after is none { result == 0 }

  // Noise is ignored, and anything more is reported in full.
  claim if before is some(was) and after is some(now) {
    if was - error <= now <= was + error { result == 0 } else { was + result == now }
  }

  earlier = before else return 0
  later = after else return 0
  if (later - earlier).abs() > error { later - earlier } else { 0 }
}

// Swapping the dates turns erosion into the same amount of buildup, so neither is favored.
pub proof fn neither_direction_is_favored(a: Height?, b: Height?, error: Tolerance) {
  claim change_between(a, b, error) == -change_between(b, a, error)
}

// What a comparison has to find. It says nothing of tiles.
pub spec data Difference { earlier: Survey, later: Survey, error: Tolerance }

pub spec fn Difference.at(self, x: Int, y: Int) -> Change {
  change_between(@earlier.ground(x, y), @later.ground(x, y), @error)
}

pub spec fn Run.covers(self, x: Int, y: Int) -> Bool {
  y == @start.y and @start.x <= x < @start.x + @size
}

pub spec fn are_disjoint(runs: [Run]) -> Bool {
  every b in 0..runs.size {
    every a in 0..b { not overlap(runs[a], runs[b]) }
  }
}

pub spec fn overlap(a: Run, b: Run) -> Bool {
  a.start.y == b.start.y and a.start.x < b.start.x + b.size and b.start.x < a.start.x + a.size
}

// Each of the run's cells changed in its direction by just what `amounts` says, and its depth is
// their sum.
pub spec fn Run.is_true(self, amounts: [Change], difference: Difference) -> Bool {
  @size > 0
    and @first_change + @size <= amounts.size
    and (every x in @start.x..@start.x + @size {
      amount = difference.at(x, @start.y)
      amounts[@first_change + x - @start.x] == amount
        and (if @kind is :erosion { amount < 0 } else { amount > 0 })
    })
    and @total_depth == row_depth(difference, @start.x, @start.y, @size)
}

// The sum of the changes, without their sign, of some cells from (x, y) eastward.
pub spec fn row_depth(difference: Difference, x: Int, y: Int, cells: Int) -> Int {
  if cells <= 0 {
    0
  } else {
    row_depth(difference, x, y, cells - 1) + Int(difference.at(x + cells - 1, y)).abs()
  }
}

// Every cell that changed is in exactly one run, with its exact change, and no other cell is in
// any.
pub spec fn Changes.are_exactly(self, difference: Difference) -> Bool {
  (every run in @runs { run.is_true(@amounts, difference) })
    and are_disjoint(@runs)
    and every at: Position {
      if difference.at(at.x, at.y) != 0 {
        any run in @runs { run.covers(at.x, at.y) }
      }
    }
}

pub fn find(earlier: Survey, later: Survey, error: Tolerance) -> Changes {
  require earlier.tiling.shift == later.tiling.shift
  spec difference = Difference { earlier, later, error }
  claim result.are_exactly(difference)

  // Nothing is reported where either survey has no height, or where they agree within the error.
  claim every run in result.runs {
    every x in run.start.x..run.start.x + run.size {
      earlier.ground(x, run.start.y) is some(was)
        and later.ground(x, run.start.y) is some(now)
        and (now - was).abs() > error
    }
  }

  pieces = parallel.filled_by(later.levels.size.ceil_div(slots_per_job), job => {
    start = job * slots_per_job
    find_in(earlier, later, start, min(start + slots_per_job, later.levels.size), error)
  })

  var all = Changes {}
  all.runs.reserve_exact(pieces.sum(piece => piece.runs.size))
  all.amounts.reserve_exact(pieces.sum(piece => piece.amounts.size))
  for job, piece in pieces {
    invariant lists(
      all.runs,
      all.amounts,
      difference,
      0,
      min(job * slots_per_job, later.levels.size),
    )

    spec before = all
    all.append(piece)
    proof lists_join(
      before,
      piece,
      all,
      difference,
      job * slots_per_job,
      min((job + 1) * slots_per_job, later.levels.size),
    )
  }

  all
}

fn Changes.append(edit self, more: Changes) {
  claim is_joined(old self, more, self)

  for run in more.runs {
    @runs.push(Run { ..run, first_change: @amounts.size + run.first_change })
  }

  @amounts.extend(more.amounts)
  @shared_cells += more.shared_cells
}

// Compares some slots of `later`. Both surveys lay a tile's cells out in the same order.
simd fn find_in(earlier: Survey, later: Survey, from: Slot, to: Slot, error: Tolerance) -> Changes {
  spec difference = Difference { earlier, later, error }
  proved require earlier.tiling.shift == later.tiling.shift, from % slots_per_job == 0
  proved require from < to, to == min(from + slots_per_job, later.levels.size)
  claim lists(result.runs, result.amounts, difference, from, to)

  noise = Noise(min(error, 2 * max_height))
  size = later.tiling.slots_per_tile()
  tiles_ahead = prefetch_slots.ceil_div(size)
  row_starts = later.tiling.row_starts()
  proof jobs_are_whole_tiles(later.tiling, from, to)
  partners = earlier.tiling.find_tiles_of(later.tiling, from / size, to / size)
  var found = Changes {}, amounts = List<Change>.filled(max(size, group_size), 0)
  for i, partner in partners {
    invariant lists(found.runs, found.amounts, difference, from, from + i * size)
    invariant amounts.size == max(size, group_size)
      and every k in size..amounts.size { amounts[k] == 0 }

    start = from + i * size
    if partners.get(i + tiles_ahead) is some(some(coming)) {
      for k in 0..size by lanes {
        earlier.levels.prefetch(earlier.tiling.first_slot(coming) + k)
        later.levels.prefetch(start + tiles_ahead * size + k)
      }
    }

    prove start == (from / size + i) * size
    proof changes_in_tile(difference, partner, from / size + i)
    tile = partner else {
      proof lists_unchanged(found.runs, found.amounts, difference, from, start, start + size)
      continue
    }

    found.shared_cells += compare_tile(
      earlier.levels.chunk(tile, size),
      later.levels[start..start + size],
      noise,
      edit amounts[..size],
    )

    found.add_tile(later.tiling, start, amounts, row_starts, proof_only(Job { difference, from }))
  }

  found
}

// `amounts` has the changes of a tile's slots from `start` on, padded with zeros to a whole group.
inline fn Changes.add_tile(
  edit self,
  tiling: Tiling,
  start: Slot,
  amounts: [Change],
  row_starts: u64,
  job: ProofOnly<Job>,
) {
  spec size = tiling.slots_per_tile()
  proved require tiling == job.difference.later.tiling,
    tiling.has_slot(start + size - 1),
    job.from <= start,
    tiling.starts_row(start)
  proved require amounts.size == max(size, group_size),
    every k in 0..64 { has_bit(row_starts, k) == tiling.starts_row(k) }
  proved require every k in 0..amounts.size {
    amounts[k] == if k < size { change_in(job.difference, start + k) } else { 0 }
  }

  proved require lists(@runs, @amounts, job.difference, job.from, start)
  claim lists(@runs, @amounts, job.difference, job.from, start + size)

  for group in 0..amounts.size / group_size {
    invariant lists(
      @runs,
      @amounts,
      job.difference,
      job.from,
      start + min(group * group_size, size),
    )

    at = group * group_size

    @add_runs(tiling, start + at, amounts[at..at + group_size], row_starts, job)
  }
}

// `amounts` has the changes of a group of slots from `first` on, with 0 where there's none.
inline fn Changes.add_runs(
  edit self,
  tiling: Tiling,
  first: Slot,
  amounts: [Change],
  row_starts: u64,
  job: ProofOnly<Job>,
) {
  spec size = min(tiling.slots_per_tile(), group_size)
  require amounts.size == group_size
  proved require tiling == job.difference.later.tiling,
    tiling.has_slot(first + size - 1),
    job.from <= first
  proved require every k in 0..64 { has_bit(row_starts, k) == tiling.starts_row(first + k) }
  proved require every k in 0..64 {
    amounts[k] == if k < size { change_in(job.difference, first + k) } else { 0 }
  }

  proved require lists(@runs, @amounts, job.difference, job.from, first)
  claim lists(@runs, @amounts, job.difference, job.from, first + size)

  var (starts, lasts) = ends_of_runs(amounts, row_starts)
  spec var done = 0
  while starts != 0 {
    invariant 0 <= done <= size and are_ends_from(starts, lasts, amounts, row_starts, done)
    invariant lists(@runs, @amounts, job.difference, job.from, first + done)

    (from, to) = (masks.first_set_bit(starts), masks.first_set_bit(lasts) + 1)
    proof next_run(starts, lasts, amounts, row_starts, done)
    proof lists_unchanged(@runs, @amounts, job.difference, job.from, first + done, first + from)
    @add_run(tiling, first + from, amounts[from..to], job)
    (starts, lasts) = (masks.clear_first_set_bit(starts), masks.clear_first_set_bit(lasts))
    spec done = to
  }

  proof no_more_runs(lasts, amounts, row_starts, done)
  proof lists_unchanged(@runs, @amounts, job.difference, job.from, first + done, first + size)
}

// Returns a bit for each run's first cell, and one for its last.
inline fn ends_of_runs(amounts: [Change], row_starts: u64) -> (u64, u64) {
  require amounts.size == group_size
  claim are_ends_from(result.0, result.1, amounts, row_starts, 0)

  rose = masks.bitmask_x64(k => amounts[k] > 0)
  sank = masks.bitmask_x64(k => amounts[k] < 0)
  continues = ((rose & (rose <<% 1)) | (sank & (sank <<% 1))) & ~row_starts

  ((rose | sank) & ~continues, (rose | sank) & ~(continues >> 1))
}

inline fn Changes.add_run(
  edit self,
  tiling: Tiling,
  first: Slot,
  amounts: [Change],
  job: ProofOnly<Job>,
) {
  proved require tiling == job.difference.later.tiling,
    amounts.size > 0,
    tiling.has_slot(first + amounts.size - 1),
    job.from <= first
  proved require every k in 1..amounts.size { not tiling.starts_row(first + k) }
  proved require every k in 0..amounts.size {
    amounts[k] == change_in(job.difference, first + k)
      and (if amounts[0] < 0 { amounts[k] < 0 } else { amounts[k] > 0 })
  }

  proved require lists(@runs, @amounts, job.difference, job.from, first)
  claim lists(@runs, @amounts, job.difference, job.from, first + amounts.size)

  spec at = tiling.position_of(first)
  prove every k in 0..amounts.size {
    tiling.position_of(first + k) == Position { x: at.x + k, y: at.y }
  } by {
    if k > 0 { tiling.rows_run_east(first + k) }
  }

  first_change = @amounts.size
  var sum = 0
  for k, amount in amounts {
    invariant (if amounts[0] < 0 { -sum } else { sum }) == row_depth(job.difference, at.x, at.y, k)
      and row_depth(job.difference, at.x, at.y, k) >= k

    @amounts.push(amount)
    sum += amount
  }

  run = Run {
    start: tiling.cell_at(first),
    first_change,
    total_depth: i32(sum.abs()),
    size: u8(amounts.size),
    kind: if sum < 0 { :erosion } else { :buildup },
  }

  proof lists_one_more(@runs, old @amounts, @amounts, run, job.difference, job.from, first)
  @runs.push(run)
}

// Fills in `changes`, and returns the number of cells that were measured both times.
inline fn compare_tile(
  before: [Level],
  after: [Level],
  noise: Noise,
  edit changes: [Change],
) -> Int {
  require before.size == changes.size, after.size == changes.size
  claim every i in 0..changes.size {
    changes[i] == change_between(height_of(before[i]), height_of(after[i]), noise)
  }

  var shared_cells = 0
  for i in 0..changes.size {
    is_shared = min(before[i], after[i]) > unmeasured
    difference = max(after[i], -max_height) - max(before[i], -max_height)
    changes[i] = if is_shared & (difference.abs() > noise) { difference } else { 0 }
    shared_cells += Int(is_shared)
  }

  shared_cells
}
