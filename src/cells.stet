// Keeps the tallies of a survey's cells while it's being read, in eight bytes for an ordinary cell.
//
// A cell is *ordinary* if it has few points, and they're so close that none is a spike. It's stored
// as its finished height, and a *detail* that brings its tally back if more points arrive.
part proofs/cells

import masks
import ./batch { lanes }
import ./directory { TileId }
import ./spikes { Summary, Tally }
import ./tiling { Slot, are_in_order }
import ./units { Height, Level, Tolerance, height_of, max_height, set_aside, unmeasured }

// From its low bits up, a detail has the count, what the height's rounding left of the sum, and how
// far the lowest and highest points are from the height.
const max_count = 63
const max_spread = 1023
const remainder_shift = 6
const remainder_bias = 32
const below_shift = 12
const above_shift = 22

data Unusual { slot: Slot, tally: Tally }

// If a slot's level is `set_aside`, its detail is an index into `unusual`.
pub type Cells {
  pub readonly spike_limit: Tolerance,
  levels: List<Level> = [],
  details: List<u32> = [],
  unusual: List<Unusual> = [],
}
  claim @details.size == @levels.size and are_sound(@levels, @details, @unusual, @spike_limit)

pub spec fn Cells.size(self) -> Int { @levels.size }

// What's known of the points in a slot. There are none in one that doesn't exist.
pub spec fn Cells.summary_at(self, slot: Int) -> Summary {
  summary_in(@levels, @details, @unusual, @spike_limit, slot)
}

pub fn Cells.new(spike_limit: Tolerance) -> Cells {
  claim result.size() == 0 and result.spike_limit == spike_limit

  Cells { spike_limit }
}

// The new cells are unmeasured.
pub fn Cells.grow_to(edit self, size: Size) {
  claim @size() == max(size, old @size()) and @spike_limit == old @spike_limit
  claim every slot: Slot { @summary_at(slot) == (old self).summary_at(slot) }

  @levels.grow_to(size, unmeasured)
  @details.grow_to(size, 0)
}

pub inline fn Cells.add(edit self, slot: Slot, more: Tally) {
  proved require more.is_sound()
  claim @has_replaced(
    old self,
    slot,
    (old self).summary_at(slot).plus(more.summary(@spike_limit), @spike_limit),
  )

  match @levels[slot] {
    units.unmeasured => @store(slot, more)
    units.set_aside => @unusual[@details[slot]].tally.merge(more)
    else => {
      var tally = @unpack(slot)
      tally.merge(more)
      @store(slot, tally)
    }
  }
}

// One slot has this summary now, and nothing else has changed.
pub spec fn Cells.has_replaced(self, before: Cells, slot: Slot, summary: Summary) -> Bool {
  slot < @size()
    and @size() == before.size()
    and @spike_limit == before.spike_limit
    and every other: Slot {
      @summary_at(other) == if other == slot { summary } else { before.summary_at(other) }
    }
}

inline fn Cells.store(edit self, slot: Slot, tally: Tally) {
  proved require tally.is_sound(), @levels.get(slot) != set_aside
  claim @has_replaced(old self, slot, tally.summary(@spike_limit))

  if tally.count > max_count or tally.highest - tally.lowest > min(@spike_limit, max_spread) {
    @levels[slot] = set_aside
    @details[slot] = u32.of(@unusual.size) else panic("a survey can't have 2^32 measured cells")
    @unusual.push(Unusual { slot, tally })
    return
  }

  height = spikes.mean(tally.sum, tally.count)
  remainder = tally.sum - height * tally.count + remainder_bias
  (below, above) = (Int(height) - tally.lowest, Int(tally.highest) - height)

  // The packed form sums up the same heights as the tally did.
  proof packing_keeps_tally(tally, height, @spike_limit)
  @levels[slot] = height
  @details[slot] = detail_of(u32(tally.count), u32(remainder), u32(below), u32(above))
}

inline fn detail_of(count: u32, remainder: u32, below: u32, above: u32) -> u32 {
  proved require max(count, remainder) <= max_count, max(below, above) <= max_spread
  claim fields_of(result) == Fields { count, remainder, below, above }

  count | (remainder <<% remainder_shift) | (below <<% below_shift) | (above <<% above_shift)
}

// The tallies of 16 cells, without what an ordinary cell doesn't need. A count may be 0. Only the
// low 32 bits of a sum are given, since the lowest point implies the rest.
pub data Briefs {
  counts: [i32; lanes] = [0; lanes],
  sums: [i32; lanes] = [0; lanes],
  lowest: [Height; lanes] = [0; lanes],
  highest: [Height; lanes] = [0; lanes],
}

// Does what `store` does, for the ordinary cells among 16 unmeasured ones from `first` on. Returns
// a bit for each of the others that has points.
pub inline fn Cells.store_ordinary(
  edit self,
  first: Slot,
  briefs: Briefs,
  tallies: ProofOnly<List<Tally?>>,
) -> u16 {
  require first + lanes <= @levels.size, first + lanes <= @details.size
  proved require tallies.size == lanes,
    every k in 0..lanes {
      briefs.stand_for(k, tallies[k]) and @summary_at(first + k).count == 0
    }

  claim @size() == old @size() and @spike_limit == old @spike_limit
  claim every k in 0..64 {
    if has_bit(result, k) { k < lanes and tallies[k] is not none }
  }

  claim every slot: Slot {
    @summary_at(slot)
      == if first <= slot < first + lanes
          and not has_bit(result, slot - first)
          and tallies[slot - first] is some(tally) {
            tally.summary(@spike_limit)
          } else {
            (old self).summary_at(slot)
          }
  }

  prove every slot in first..first + lanes {
    @summary_at(first + (slot - first)).count == 0 and @levels[slot] == unmeasured
  }

  widest = i32(min(@spike_limit, max_spread))
  var levels = [Level(0); lanes], details = [u32(0); lanes]
  for k in 0..lanes {
    invariant every done in 0..k {
      is_packed_if_measured(levels[done], details[done], tallies[done], @spike_limit)
    }

    (levels[k], details[k]) =
      pack_lane(briefs, k, widest, proof_only(tallies[k]), proof_only(@spike_limit))
  }

  for k in 0..lanes { @levels[first + k] = levels[k] }
  for k in 0..lanes { @details[first + k] = details[k] }
  masks.bitmask_x16(k => (levels[k] == unmeasured) & (briefs.counts[k] > 0))
}

// Returns an ordinary cell's level and detail, and `unmeasured` for any other. It has no branches.
inline fn pack_lane(
  briefs: Briefs,
  k: Int,
  widest: i32,
  tally: ProofOnly<Tally?>,
  limit: ProofOnly<Tolerance>,
) -> (Level, u32) {
  proved require 0 <= k < lanes, briefs.stand_for(k, tally), widest == min(limit, max_spread)
  claim is_packed_if_measured(result.0, result.1, tally, limit)

  // The masks and bounds change nothing for an ordinary cell, and any other's answers are dropped.
  count = briefs.counts[k] & max_count
  spread = briefs.highest[k] - briefs.lowest[k]
  excess = (briefs.sums[k] -% count * briefs.lowest[k]) & 0xffff
  below = small_mean(excess, count)
  remainder = (excess - below * count + remainder_bias) & max_count
  above = (spread - below) & max_spread
  height = min(briefs.lowest[k] + below, briefs.highest[k])
  is_ordinary = (briefs.counts[k] <= max_count) & (0 <= spread) & (spread <= widest)
  proof if is_ordinary and tally is some(whole) {
    prove count == whole.count
      and 0 <= whole.sum - count * whole.lowest <= count * spread <= count * max_spread
    prove excess == whole.sum - count * whole.lowest
    packing_keeps_tally(whole, height, limit)
  }

  detail = detail_of(u32(count), u32(remainder), u32(below), u32(above))
  (if is_ordinary { height } else { unmeasured }, detail)
}

// Divides in floats, which vector code can do. The added quarter keeps the quotient further from a
// whole number than rounding can move it.
inline fn small_mean(sum: i32, count: i32) -> i32 {
  claim 0 <= result <= max_spread
  claim if 0 < count <= max_count and 0 <= sum <= count * max_spread {
    -count < 2 * (result * count - sum) <= count
  }

  i32((F32(4 * sum + 2 * count + 1) / F32(4 * count)).to_int_clamped(0, max_spread))
}

// Adds the cells of `part`, whose tile i is `tiles[i]` here. Tiles that are new here come in order.
pub fn Cells.absorb(edit self, part: Cells, tiles: [TileId], slots_per_tile: Size) {
  spec known = old @size() / slots_per_tile
  proved require slots_per_tile > 0,
    @size() % slots_per_tile == 0,
    are_in_order(tiles, known),
    part.spike_limit == @spike_limit
  claim @size() == (known + tiles.count(tile => tile >= known)) * slots_per_tile
    and @spike_limit == old @spike_limit
  claim every slot: Slot {
    @summary_at(slot) == (old self).summary_at(slot)
      .plus(part.summary_at(source_of(slot, tiles, slots_per_tile)), @spike_limit)
  }

  known_slots = @levels.size
  for i, tile in tiles {
    invariant @size() == (known + tiles[..i].count(id => id >= known)) * slots_per_tile
    invariant @has_absorbed(old self, part, tiles, slots_per_tile, i * slots_per_tile, 0)

    (from, to) = (i * slots_per_tile, tile * slots_per_tile)
    proof sources_of_tile(tiles, slots_per_tile, i)
    if to >= known_slots {
      prove to == @size()
      @append_ordinary(part, from, slots_per_tile)
      continue
    }

    for k in 0..slots_per_tile {
      invariant @has_absorbed(old self, part, tiles, slots_per_tile, from + k, 0)

      if part.levels[from + k] > unmeasured { @add(to + k, part.unpack(from + k)) }
    }
  }

  for i, cell in part.unusual {
    invariant @has_absorbed(old self, part, tiles, slots_per_tile, tiles.size * slots_per_tile, i)

    slot = tiles[cell.slot / slots_per_tile] * slots_per_tile + cell.slot % slots_per_tile
    proof sources_of_tile(tiles, slots_per_tile, cell.slot / slots_per_tile)

    @add(slot, cell.tally)
  }
}

// Copies some of `part`'s slots to the end. Its unusual cells are left unmeasured, since their
// marks point into its own list.
inline fn Cells.append_ordinary(edit self, part: Cells, from: Slot, count: Size) {
  proved require part.spike_limit == @spike_limit
  claim @size() == old @size() + count
    and @spike_limit == old @spike_limit
    and from + count <= part.size()
  claim every slot: Slot {
    source = from + slot - old @size()
    @summary_at(slot)
      == if old @size() <= slot < @size() and part.levels[source] > unmeasured {
        part.summary_at(source)
      } else {
        (old self).summary_at(slot)
      }
  }

  first = @levels.size
  @levels.extend(part.levels[from..from + count])
  @details.extend(part.details[from..from + count])
  for edit level in @levels[first..] { level = max(level, unmeasured) }
}

inline fn Cells.unpack(self, slot: Slot) -> Tally {
  proved require @levels.get(slot) is some(level) and level > unmeasured
  claim result.is_sound() and result.summary(@spike_limit) == @summary_at(slot)

  (height, detail) = (Height(@levels[slot]), Int(@details[slot]))
  count = detail & max_count
  sum = height * count + ((detail >> remainder_shift) & max_count) - remainder_bias
  lowest = Height(height - ((detail >> below_shift) & max_spread))
  highest = Height(height + (detail >> above_shift))
  Tally.of_cluster(count, sum, lowest, highest)
}

// Returns each slot's height or `unmeasured`, and how many points were spikes. No cells are left.
pub fn Cells.finish(edit self) -> (List<Level>, Int) {
  claim @size() == 0 and @spike_limit == old @spike_limit and result.0.size == old @size()
  claim every slot, level in result.0 {
    height_of(level) == (old self).summary_at(slot).height(@spike_limit)
  }

  var spike_points = 0
  for cell in @unusual {
    invariant @levels.size == old @levels.size

    reading = cell.tally.reading(@spike_limit)
    @levels[cell.slot] = reading.height else unmeasured
    spike_points += reading.spikes
  }

  @details.clear()
  @unusual.clear()
  (@levels.take(), spike_points)
}

// Gives a finished Cells the memory of levels that are no longer needed.
pub fn Cells.reuse(edit self, take levels: List<Level>) {
  require @levels.is_empty()
  claim @size() == 0 and @spike_limit == old @spike_limit

  @levels = levels
  @levels.clear()
}
