part of cells

spec data Fields { count: Int, remainder: Int, below: Int, above: Int }

spec fn fields_of(detail: u32) -> Fields {
  Fields {
    count: detail & max_count,
    remainder: (detail >> remainder_shift) & max_count,
    below: (detail >> below_shift) & max_spread,
    above: detail >> above_shift,
  }
}

spec fn summary_of_packed(height: Int, fields: Fields) -> Summary {
  sum = height * fields.count + fields.remainder - remainder_bias
  Summary.of_cluster(fields.count, sum, height - fields.below, height + fields.above)
}

// The numbers agree with each other, and no point is a spike.
spec fn is_packed(height: Int, fields: Fields, limit: Tolerance) -> Bool {
  opaque

  summary = summary_of_packed(height, fields)
  summary.count > 0
    and summary.height(limit) == height
    and -max_height <= summary.lowest
    and summary.highest <= min(summary.lowest + limit, max_height)
    and summary.count * summary.lowest <= summary.sum <= summary.count * summary.highest
}

spec fn are_sound(levels: [Level], details: [u32], unusual: [Unusual], limit: Tolerance) -> Bool {
  details.size == levels.size
    and (every slot, level in levels {
      if level > unmeasured { is_packed(level, fields_of(details[slot]), limit) }
    })
    and (every slot, level in levels {
      if level == set_aside {
        details[slot] < unusual.size and unusual[details[slot]].slot == slot
      }
    })
    and every i, cell in unusual {
      cell.slot < levels.size
        and levels[cell.slot] == set_aside
        and details[cell.slot] == i
        and cell.tally.is_sound()
    }
}

spec fn summary_in(
  levels: [Level],
  details: [u32],
  unusual: [Unusual],
  limit: Tolerance,
  slot: Int,
) -> Summary {
  level = levels.get(slot) else return Summary.empty()
  detail = details.get(slot) else return Summary.empty()
  if level > unmeasured { return summary_of_packed(level, fields_of(detail)) }
  if level == set_aside and unusual.get(detail) is some(cell) {
    cell.tally.summary(limit)
  } else {
    Summary.empty()
  }
}

proof fn packing_keeps_tally(tally: Tally, height: Int, limit: Tolerance) {
  spec fields = Fields {
    count: tally.count,
    remainder: tally.sum - height * tally.count + remainder_bias,
    below: height - tally.lowest,
    above: tally.highest - height,
  }

  require tally.is_sound(),
    tally.count <= max_count,
    tally.highest - tally.lowest <= min(limit, max_spread)
  require -tally.count < 2 * (height * tally.count - tally.sum) <= tally.count

  claim 0 <= fields.remainder <= max_count and tally.lowest <= height <= tally.highest
  claim summary_of_packed(height, fields) == tally.summary(limit)
    and is_packed(height, fields, limit)
}

// Lane k has this tally, or has no points if there's none.
pub spec fn Briefs.stand_for(self, k: Int, tally: Tally?) -> Bool {
  0 <= k < lanes
    and if tally is some(whole) {
      whole.is_sound()
        and @counts[k] == whole.count
        and @sums[k] == i32.wrap(whole.sum)
        and @lowest[k] == whole.lowest
        and @highest[k] == whole.highest
    } else {
      @counts[k] == 0 and @lowest[k] > @highest[k]
    }
}

spec fn is_packed_if_measured(level: Level, detail: u32, tally: Tally?, limit: Tolerance) -> Bool {
  level == unmeasured
    or level > unmeasured
      and tally is some(whole)
      and is_packed(level, fields_of(detail), limit)
      and summary_of_packed(level, fields_of(detail)) == whole.summary(limit)
}

// The slot of a part that goes to this slot of the whole, or -1 if none does.
pub spec fn source_of(slot: Int, tiles: [TileId], slots_per_tile: Size) -> Int {
  opaque

  require slots_per_tile > 0, slot >= 0
  claim result < tiles.size * slots_per_tile

  if tiles.find_where(tile => tile == slot / slots_per_tile) is some(i) {
    i * slots_per_tile + slot % slots_per_tile
  } else {
    -1
  }
}

pub proof fn sources_of_tile(tiles: [TileId], size: Size, i: Int) {
  require size > 0, 0 <= i < tiles.size, tiles.all_distinct(tile => tile)

  spec (from, to) = (i * size, tiles[i] * size)
  claim every slot: Slot {
    source = source_of(slot, tiles, size)
    if to <= slot < to + size {
      source == from + slot - to
    } else {
      source < from or source >= from + size
    }
  }
}

// It has the ordinary cells among the part's first `slots`, and the first `unusual` of the others.
spec fn Cells.has_absorbed(
  self,
  before: Cells,
  part: Cells,
  tiles: [TileId],
  slots_per_tile: Size,
  slots: Int,
  unusual: Int,
) -> Bool {
  slots_per_tile > 0 and @spike_limit == before.spike_limit and every slot: Slot {
    source = source_of(slot, tiles, slots_per_tile)
    is_done = part.levels.get(source) is some(level)
      and if level == set_aside { part.details[source] < unusual } else { source < slots }
    @summary_at(slot)
      == if is_done {
        before.summary_at(slot).plus(part.summary_at(source), @spike_limit)
      } else {
        before.summary_at(slot)
      }
  }
}
