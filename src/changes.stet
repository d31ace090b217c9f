// Decides which cells changed between two surveys.
import masks
import parallel
import ./batch { lanes }
import ./survey { Survey, prefetch_slots }
import ./tiling { Cell, Slot, Tiling }
import ./units { Change, Height, Level, Tolerance, height_of, max_height, unmeasured }

// How many slots a core compares at a time. It's a whole number of tiles of any size.
const slots_per_job = 1 << 16

// Slots are searched for runs this many at a time, which is a whole number of rows of any tile.
const group_size = 64

// A measuring error in 32 bits. No difference is larger than this, so a larger error acts the same.
type Noise = i32 where 0 <= it <= 2 * max_height

pub type Kind = erosion | buildup

// Cells in one row of one tile that changed in the same direction, from `start` eastward.
pub data Run {
  start: Cell,
  first_change: Size,  // Where its cells are in `Changes.amounts`.
  total_depth: i32,    // The sum of their changes, without the sign.
  size: u8,
  kind: Kind,
}

// `shared_cells` counts the cells that both surveys measured.
pub data Changes { runs: List<Run> = [], amounts: List<Change> = [], shared_cells: Int = 0 }

pub fn Changes.amounts_in(self, run: Run) -> [Change] {
  @amounts[run.first_change..run.first_change + run.size]
}

// Once the runs have been rearranged, this lets their amounts be read without a cache miss for
// each.
pub fn Changes.put_amounts_in_order(edit self) {
  var ordered = List<Change>()
  ordered.reserve_exact(@amounts.size)
  for i in 0..@runs.size {
    if @runs.get(i + 16) is some(coming) { @amounts.prefetch(coming.first_change) }
    first_change = ordered.size
    for amount in @amounts_in(@runs[i]) { ordered.push(amount) }
    @runs[i].first_change = first_change
  }

  @amounts = ordered
}

// The plain rule, which `compare_tile` is proved to follow. It returns 0 if there's no change.
pub fn change_between(before: Height?, after: Height?, error: Tolerance) -> Change {
  // Missing ground never changes.
  claim if before is none or after is none { result == 0 }

  // Noise is ignored, and anything more is reported in full.
  claim if before is some(was) and after is some(now) {
    if was - error <= now <= was + error { result == 0 } else { was + result == now }
  }

  earlier = before else return 0
  later = after else return 0
  if (later - earlier).abs() > error { later - earlier } else { 0 }
}

// Swapping the dates turns erosion into the same amount of buildup, so neither is favored.
pub proof fn neither_direction_is_favored(a: Height?, b: Height?, error: Tolerance) {
  claim change_between(a, b, error) == -change_between(b, a, error)
}

pub fn find(earlier: Survey, later: Survey, error: Tolerance) -> Changes {
  require earlier.tiling.slots_per_tile() == later.tiling.slots_per_tile()

  // Nothing is reported where either survey has no height.
  tested claim result.runs.all(run => every x in run.start.x..run.start.x + run.size {
    earlier.height_at(x, run.start.y) is not none and later.height_at(x, run.start.y) is not none
  })

  noise = Noise(min(error, 2 * max_height))
  pieces = parallel.filled_by(later.levels.size.ceil_div(slots_per_job), job => {
    start = job * slots_per_job
    find_in(earlier, later, start, min(start + slots_per_job, later.levels.size), noise)
  })

  var all = Changes {}
  all.runs.reserve_exact(pieces.sum(piece => piece.runs.size))
  all.amounts.reserve_exact(pieces.sum(piece => piece.amounts.size))
  for piece in pieces {
    for run in piece.runs {
      all.runs.push(Run { ..run, first_change: all.amounts.size + run.first_change })
    }

    all.amounts.extend(piece.amounts)
    all.shared_cells += piece.shared_cells
  }

  all
}

// Compares some slots of `later`. Both surveys lay a tile's cells out in the same order.
simd fn find_in(earlier: Survey, later: Survey, from: Slot, to: Slot, noise: Noise) -> Changes {
  size = later.tiling.slots_per_tile()
  tiles_ahead = prefetch_slots.ceil_div(size)
  row_starts = later.tiling.row_starts()
  partners = earlier.tiling.find_tiles_of(later.tiling, from, to)
  var found = Changes {}, amounts = List<Change>.filled(max(size, group_size), 0)
  for i, partner in partners {
    start = from + i * size
    if partners.get(i + tiles_ahead) is some(some(coming)) {
      for k in 0..size by lanes {
        earlier.levels.prefetch(earlier.tiling.first_slot(coming) + k)
        later.levels.prefetch(start + tiles_ahead * size + k)
      }
    }

    tile = partner else continue
    found.shared_cells += compare_tile(
      earlier.levels.chunk(tile, size),
      later.levels[start..start + size],
      noise,
      edit amounts[..size],
    )

    for at in 0..size by group_size {
      found.add_runs(later.tiling, start + at, amounts[at..at + group_size], row_starts)
    }
  }

  found
}

// `amounts` has the changes of a group of slots from `first` on, with 0 where there's none.
inline fn Changes.add_runs(
  edit self,
  tiling: Tiling,
  first: Slot,
  amounts: [Change],
  row_starts: u64,
) {
  require amounts.size == group_size

  rose = masks.bitmask_x64(k => amounts[k] > 0)
  sank = masks.bitmask_x64(k => amounts[k] < 0)
  continues = ((rose & (rose <<% 1)) | (sank & (sank <<% 1))) & ~row_starts
  var starts = (rose | sank) & ~continues, lasts = (rose | sank) & ~(continues >> 1)
  while starts != 0 {
    (from, to) = (masks.first_set_bit(starts), masks.first_set_bit(lasts) + 1)
    first_change = @amounts.size
    var sum = 0
    for amount in amounts[from..to] {
      @amounts.push(amount)
      sum += amount
    }

    @runs.push(Run {
      start: tiling.cell_at(first + from),
      first_change,
      total_depth: i32(sum.abs()),
      size: u8(to - from),
      kind: if sum < 0 { :erosion } else { :buildup },
    })

    (starts, lasts) = (masks.clear_first_set_bit(starts), masks.clear_first_set_bit(lasts))
  }
}

// Fills in `changes`, and returns the number of cells that were measured both times.
inline fn compare_tile(
  before: [Level],
  after: [Level],
  noise: Noise,
  edit changes: [Change],
) -> Int {
  require before.size == changes.size, after.size == changes.size
  claim every i in 0..changes.size {
    changes[i] == change_between(height_of(before[i]), height_of(after[i]), noise)
  }

  var shared_cells = 0
  for i in 0..changes.size {
    is_shared = min(before[i], after[i]) > unmeasured
    difference = max(after[i], -max_height) - max(before[i], -max_height)
    changes[i] = if is_shared & (difference.abs() > noise) { difference } else { 0 }
    shared_cells += Int(is_shared)
  }

  shared_cells
}
