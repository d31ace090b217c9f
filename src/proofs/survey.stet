part of survey

// The cell has a measured neighbor, and is more than the limit above all of them, or below them
// all.
spec fn is_isolated_spike(
  tiling: Tiling,
  levels: [Level],
  x: Int,
  y: Int,
  limit: Tolerance,
) -> Bool {
  opaque

  height = height_in(tiling, levels, x, y) else return false
  around = [(-1, 0), (1, 0), (0, -1), (0, 1), (-1, -1), (1, -1), (-1, 1), (1, 1)].map(
    ((east, north)) => height_in(tiling, levels, x + east, y + north)
  )
  is_above = every beside in around {
    if beside is some(other) { height > other + limit }
  }

  is_below = every beside in around {
    if beside is some(other) { height < other - limit }
  }

  around.any(beside => beside is not none) and (is_above or is_below)
}

// It's a spike, or it touches one and no neighbor is within the limit of it.
spec fn is_rejected(tiling: Tiling, levels: [Level], at: Position, limit: Tolerance) -> Bool {
  opaque

  height = height_in(tiling, levels, at.x, at.y) else return false
  touches_spike = any beside in cells_around(at) {
    is_isolated_spike(tiling, levels, beside.x, beside.y, limit)
  }

  is_backed_up = any beside in cells_around(at) {
    height_in(tiling, levels, beside.x, beside.y) is some(other) and (height - other).abs() <= limit
  }

  is_isolated_spike(tiling, levels, at.x, at.y, limit) or touches_spike and not is_backed_up
}

spec fn is_rejected_slot(tiling: Tiling, levels: [Level], slot: Int, limit: Tolerance) -> Bool {
  tiling.has_slot(slot) and is_rejected(tiling, levels, tiling.position_of(slot), limit)
}

spec fn are_the_rejected(
  slots: [Slot],
  tiling: Tiling,
  levels: [Level],
  start: Int,
  end: Int,
  limit: Tolerance,
) -> Bool {
  (every slot in slots {
    start <= slot < end and is_rejected_slot(tiling, levels, slot, limit)
  })
    and every slot in start..end {
      if is_rejected_slot(tiling, levels, slot, limit) { slots.has(slot) }
    }
}

spec fn height_toward(tiling: Tiling, levels: [Level], at: Position, direction: Int) -> Height? {
  (east, north) = try directions.get(direction)
  height_in(tiling, levels, at.x + east, at.y + north)
}

// `directions` leaves no neighbor out.
proof fn spike_by_directions(tiling: Tiling, levels: [Level], at: Position, limit: Tolerance) {
  spec height = height_in(tiling, levels, at.x, at.y) else 0
  spec has_neighbor = any k in 0..8 { height_toward(tiling, levels, at, k) is not none }
  spec is_above = every k in 0..8 {
    if height_toward(tiling, levels, at, k) is some(other) { height > other + limit }
  }

  spec is_below = every k in 0..8 {
    if height_toward(tiling, levels, at, k) is some(other) { height < other - limit }
  }

  claim is_isolated_spike(tiling, levels, at.x, at.y, limit)
    == (height_in(tiling, levels, at.x, at.y) is not none
      and has_neighbor
      and (is_above or is_below))

  unfold is_isolated_spike(tiling, levels, at.x, at.y, limit)
}

spec fn is_spike_toward(
  tiling: Tiling,
  levels: [Level],
  at: Position,
  direction: Int,
  limit: Tolerance,
) -> Bool {
  (east, north) = directions.get(direction) else return false
  is_isolated_spike(tiling, levels, at.x + east, at.y + north, limit)
}

// The rule as `is_rejected_cell` takes it. No spike is backed up, so that can be tested first.
proof fn rejection_by_directions(tiling: Tiling, levels: [Level], at: Position, limit: Tolerance) {
  spec height = height_in(tiling, levels, at.x, at.y) else 0
  spec has_neighbor = any k in 0..8 { height_toward(tiling, levels, at, k) is not none }
  spec touches_spike = any k in 0..8 { is_spike_toward(tiling, levels, at, k, limit) }
  spec is_backed_up = any k in 0..8 {
    height_toward(tiling, levels, at, k) is some(other) and (height - other).abs() <= limit
  }

  claim is_rejected(tiling, levels, at, limit)
    == (height_in(tiling, levels, at.x, at.y) is not none
      and has_neighbor
      and not is_backed_up
      and (is_isolated_spike(tiling, levels, at.x, at.y, limit) or touches_spike))

  spike_by_directions(tiling, levels, at, limit)
  prove every k in 0..8 {
    if is_spike_toward(tiling, levels, at, k, limit) {
      height_toward(tiling, levels, at, k) is not none
    }
  }

  unfold is_rejected(tiling, levels, at, limit)
}

proof fn close_neighbors_are_kept(tiling: Tiling, levels: [Level], slot: Int, limit: Tolerance) {
  require levels.size == tiling.slot_count(), 0 <= slot, slot + 1 < levels.size
  require not tiling.starts_row(slot + 1), min(levels[slot], levels[slot + 1]) > unmeasured
  require (levels[slot] - levels[slot + 1]).abs() <= limit
  claim not is_rejected_slot(tiling, levels, slot, limit)
    and not is_rejected_slot(tiling, levels, slot + 1, limit)

  (west, east) = (tiling.position_of(slot), tiling.position_of(slot + 1))
  tiling.rows_run_east(slot + 1)
  rejection_by_directions(tiling, levels, west, limit)
  rejection_by_directions(tiling, levels, east, limit)
  prove height_toward(tiling, levels, west, 1) == height_of(levels[slot + 1])
  prove height_toward(tiling, levels, east, 0) == height_of(levels[slot])
}

proof fn only_the_doubtful_can_be_rejected(
  tiling: Tiling,
  levels: [Level],
  at: Int,
  limit: Tolerance,
  is_measured: u16,
  agrees: u16,
) {
  require levels.size == tiling.slot_count(), 0 <= at, at + lanes <= levels.size
  require every k in 0..lanes { has_bit(is_measured, k) == (levels[at + k] > unmeasured) }
  require every k in 0..lanes {
    if has_bit(agrees, k) {
      k + 1 < lanes
        and not tiling.starts_row(at + k + 1)
        and min(levels[at + k], levels[at + k + 1]) > unmeasured
        and (levels[at + k] - levels[at + k + 1]).abs() <= limit
    }
  }

  claim every k in 0..lanes {
    if is_rejected_slot(tiling, levels, at + k, limit) {
      has_bit(is_measured & ~(agrees | (agrees <<% 1)), k)
    }
  } by {
    if has_bit(agrees, k) { close_neighbors_are_kept(tiling, levels, at + k, limit) }
    if k > 0 and has_bit(agrees, k - 1) {
      close_neighbors_are_kept(tiling, levels, at + k - 1, limit)
    }
  }
}

spec fn is_built(spots: [Spot], tiling: Tiling, cells: Cells, settings: Settings) -> Bool {
  cells.size() == tiling.slot_count() and are_tallied(spots, tiling, cells, settings)
}

// New tiles change no cell's summary.
proof fn summaries_stay(before: Tiling, after: Tiling, cells: Cells, at: Position) {
  require after.extends(before), cells.size() == before.slot_count()
  claim cells.summary_at(after.slot_of(at.x, at.y) else -1)
    == cells.summary_at(before.slot_of(at.x, at.y) else -1)
  claim after.slot_of(at.x, at.y) is not none or before.slot_of(at.x, at.y) is none

  slots_stay(before, after)
}

proof fn absorbing_builds(before: Builder, part: Part, tiles: [TileId], whole: Tiling, all: Cells) {
  spec (size, settings) = (whole.slots_per_tile(), before.settings)
  spec tallied = part.spots[..part.points - part.leftovers.size]

  require part.settings == settings, whole.extends(before.tiling), whole.shift == part.tiling.shift
  require tiles.size == part.tiling.tile_count(), tiles.all_distinct(tile => tile)
  require every i, tile in tiles {
    tile < whole.tile_count() and whole.keys()[tile] == part.tiling.keys()[i]
  }

  require all.size() == whole.slot_count(), all.spike_limit == settings.spike_limit
  require every slot: Slot {
    all.summary_at(slot) == before.cells.summary_at(slot)
      .plus(part.cells.summary_at(source_of(slot, tiles, size)), settings.spike_limit)
  }

  claim is_built(before.spots + tallied, whole, all, settings)

  prove every at: Position {
    all.summary_at(whole.slot_of(at.x, at.y) else -1)
      == summary_in_cell(before.spots + tallied, at, settings)
  } by {
    parts.cell_summaries_add_up(before.spots, tallied, at, settings)
    summaries_stay(before.tiling, whole, before.cells, at)
    tiling.absorbed_cell(whole, part.tiling, tiles, at)
    if part.tiling.slot_of(at.x, at.y) is some(source) {
      cells.sources_of_tile(tiles, size, source / size)
    }
  }
}

proof fn one_more_builds(
  spots: [Spot],
  spot: Spot,
  before: Tiling,
  after: Tiling,
  old_cells: Cells,
  new_cells: Cells,
  settings: Settings,
) {
  spec cell = spot.cell(settings.cell_size)
  spec limit = settings.spike_limit

  require is_built(spots, before, old_cells, settings),
    after.extends(before),
    after.slot_of(cell.x, cell.y) is not none
  require new_cells.size() == after.slot_count(), new_cells.spike_limit == limit
  require every slot: Slot {
    new_cells.summary_at(slot)
      == if after.slot_of(cell.x, cell.y) == slot {
        old_cells.summary_at(slot).plus(Summary.of_one(spot.height), limit)
      } else {
        old_cells.summary_at(slot)
      }
  }

  claim is_built(spots + [spot], after, new_cells, settings)

  parts.one_more_point(spots, spot, settings)
  prove every at: Position {
    new_cells.summary_at(after.slot_of(at.x, at.y) else -1)
      == summary_in_cell(spots + [spot], at, settings)
  } by {
    summaries_stay(before, after, old_cells, at)
  }
}

proof fn levels_are_means(
  spots: [Spot],
  tiling: Tiling,
  cells: Cells,
  levels: [Level],
  settings: Settings,
) {
  require is_built(spots, tiling, cells, settings), levels.size == cells.size()
  require every slot, level in levels {
    height_of(level) == cells.summary_at(slot).height(cells.spike_limit)
  }

  claim every at: Position {
    height_in(tiling, levels, at.x, at.y) == mean_at(spots, at, settings)
  } by {
    spikes.a_summary_gives_the_height(
      parts.heights_in(spots, at, settings.cell_size),
      settings.spike_limit,
    )
    unfold summary_in_cell(spots, at, settings)
  }
}

proof fn rejecting_gives_the_ground(
  spots: [Spot],
  tiling: Tiling,
  levels: [Level],
  settings: Settings,
) {
  spec limit = settings.spike_limit

  require every at: Position {
    height_in(tiling, levels, at.x, at.y) == mean_at(spots, at, settings)
  }

  claim every at: Position {
    plain_ground(spots, at, settings)
      == if is_rejected(tiling, levels, at, limit) { none } else { mean_at(spots, at, settings) }
  } by {
    unfold is_rejected(tiling, levels, at, limit)
  }

  prove every at: Position {
    is_isolated_spike(tiling, levels, at.x, at.y, limit) == stands_out(spots, at, settings)
  } by {
    unfold is_isolated_spike(tiling, levels, at.x, at.y, limit)
    unfold stands_out(spots, at, settings)
  }
}
