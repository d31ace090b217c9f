// Keeps the tallies of a survey's cells while it's being read, in eight bytes for an ordinary cell.
//
// A cell is *ordinary* if it has few points, and they're so close that none is a spike. It's stored
// as its finished height, and a *detail* that brings its tally back if more points arrive.
import masks
import ./batch { lanes }
import ./directory { TileId }
import ./spikes { Tally }
import ./tiling { Slot }
import ./units { Height, Level, Tolerance, set_aside, unmeasured }

// From its low bits up, a detail has the count, what the height's rounding left of the sum, and how
// far the lowest and highest points are from the height.
const max_count = 63
const max_spread = 1023
const remainder_shift = 6
const remainder_bias = 32
const below_shift = 12
const above_shift = 22

data Unusual { slot: Slot, tally: Tally }

// If a slot's level is `set_aside`, its detail is an index into `unusual`.
pub type Cells {
  spike_limit: Tolerance,
  levels: List<Level> = [],
  details: List<u32> = [],
  unusual: List<Unusual> = [],
}

pub fn Cells.new(spike_limit: Tolerance) -> Cells { Cells { spike_limit } }

// The new cells are unmeasured.
pub fn Cells.grow_to(edit self, size: Size) {
  @levels.grow_to(size, unmeasured)
  @details.grow_to(size, 0)
}

pub inline fn Cells.add(edit self, slot: Slot, more: Tally) {
  match @levels[slot] {
    units.unmeasured => @store(slot, more)
    units.set_aside => @unusual[@details[slot]].tally.merge(more)
    else => {
      var tally = @unpack(slot)
      tally.merge(more)
      @store(slot, tally)
    }
  }
}

inline fn Cells.store(edit self, slot: Slot, tally: Tally) {
  if tally.count > max_count or tally.highest - tally.lowest > min(@spike_limit, max_spread) {
    @levels[slot] = set_aside
    @details[slot] = u32.of(@unusual.size) else panic("a survey can't have 2^32 measured cells")
    @unusual.push(Unusual { slot, tally })
    return
  }

  height = spikes.mean(tally.sum, tally.count)
  remainder = tally.sum - height * tally.count + remainder_bias
  (below, above) = (Int(height) - tally.lowest, Int(tally.highest) - height)
  @levels[slot] = height
  @details[slot] = u32(
    tally.count | (remainder << remainder_shift) | (below << below_shift) | (above << above_shift)
  )
}

// The tallies of 16 cells, without what an ordinary cell doesn't need. A count may be 0. Only the
// low 32 bits of a sum are given, since the lowest point implies the rest.
pub data Briefs {
  counts: [i32; lanes] = [0; lanes],
  sums: [i32; lanes] = [0; lanes],
  lowest: [Height; lanes] = [0; lanes],
  highest: [Height; lanes] = [0; lanes],
}

// Does what `store` does, for the ordinary cells among 16 unmeasured ones from `first` on. Returns
// a bit for each of the others that has points.
pub inline fn Cells.store_ordinary(edit self, first: Slot, briefs: Briefs) -> u16 {
  require first + lanes <= @levels.size, first + lanes <= @details.size

  widest = i32(min(@spike_limit, max_spread))
  var levels = [Level(0); lanes], details = [u32(0); lanes]
  for k in 0..lanes {
    // The masks and bounds change nothing for an ordinary cell, and any other's answers are
    // dropped.
    count = briefs.counts[k] & max_count
    spread = briefs.highest[k] - briefs.lowest[k]
    excess = (briefs.sums[k] -% count * briefs.lowest[k]) & 0xffff

    // The numbers are so small that the quotient is never rounded up to a whole number.
    below = i32((F32(2 * excess + count) / F32(2 * count)).to_int_clamped(0, max_spread))
    remainder = (excess - below * count + remainder_bias) & max_count
    above = (spread - below) & max_spread
    height = min(briefs.lowest[k] + below, briefs.highest[k])
    is_ordinary = (briefs.counts[k] <= max_count) & (0 <= spread) & (spread <= widest)
    levels[k] = if is_ordinary { height } else { unmeasured }
    details[k] = u32(count | (remainder << remainder_shift) | (below << below_shift))
      | (u32(above) << above_shift)
  }

  for k in 0..lanes { @levels[first + k] = levels[k] }
  for k in 0..lanes { @details[first + k] = details[k] }
  masks.bitmask_x16(k => (levels[k] == unmeasured) & (briefs.counts[k] > 0))
}

// Adds the cells of `part`, whose tile i is `tiles[i]` here. Tiles that are new here come in order.
pub fn Cells.absorb(edit self, part: Cells, tiles: [TileId], slots_per_tile: Size) {
  known_slots = @levels.size
  for i, tile in tiles {
    (from, to) = (i * slots_per_tile, tile * slots_per_tile)
    if to >= known_slots {
      @levels.extend(part.levels[from..from + slots_per_tile])
      @details.extend(part.details[from..from + slots_per_tile])
      continue
    }

    for k in 0..slots_per_tile {
      if part.levels[from + k] > unmeasured { @add(to + k, part.unpack(from + k)) }
    }
  }

  for cell in part.unusual {
    slot = tiles[cell.slot / slots_per_tile] * slots_per_tile + cell.slot % slots_per_tile

    // A mark that was just copied points into the part's list.
    if slot >= known_slots { @levels[slot] = unmeasured }
    @add(slot, cell.tally)
  }
}

// The points next to the ends weren't kept. They were near enough to back the ends up, which is all
// that they're for, so the ends themselves stand in for them.
inline fn Cells.unpack(self, slot: Slot) -> Tally {
  (height, detail) = (Height(@levels[slot]), Int(@details[slot]))
  count = detail & max_count
  if count == 1 { return Tally.new(height) }

  sum = height * count + ((detail >> remainder_shift) & max_count) - remainder_bias
  lowest = Height(height - ((detail >> below_shift) & max_spread))
  highest = Height(height + (detail >> above_shift))
  Tally { count, sum, lowest, second_lowest: lowest, second_highest: highest, highest }
}

// Returns each slot's height or `unmeasured`, and how many points were spikes. No cells are left.
pub fn Cells.finish(edit self) -> (List<Level>, Int) {
  var spike_points = 0
  for cell in @unusual {
    reading = cell.tally.reading(@spike_limit)
    @levels[cell.slot] = reading.height else unmeasured
    spike_points += reading.spikes
  }

  @details.clear()
  @unusual.clear()
  (@levels.take(), spike_points)
}

// Gives a finished Cells the memory of levels that are no longer needed.
pub fn Cells.reuse(edit self, take levels: List<Level>) {
  require @levels.is_empty()

  @levels = levels
  @levels.clear()
}
