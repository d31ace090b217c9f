// The rule for cells in terms of tiles and slots, and why the search may skip most cells.
part of spike_search

// The cell has a measured neighbor, and is more than the limit above all of them, or below them
// all.
pub spec fn is_isolated_spike(
  tiling: Tiling,
  levels: [Level],
  x: Int,
  y: Int,
  limit: Tolerance,
) -> Bool {
  opaque

  height = height_in(tiling, levels, x, y) else return false
  around = [(-1, 0), (1, 0), (0, -1), (0, 1), (-1, -1), (1, -1), (-1, 1), (1, 1)].map(
    ((east, north)) => height_in(tiling, levels, x + east, y + north)
  )
  is_above = every beside in around {
    if beside is some(other) { height > other + limit }
  }

  is_below = every beside in around {
    if beside is some(other) { height < other - limit }
  }

  around.any(beside => beside is not none) and (is_above or is_below)
}

// It's a spike, or it touches one and no neighbor is within the limit of it.
pub spec fn is_rejected(tiling: Tiling, levels: [Level], at: Position, limit: Tolerance) -> Bool {
  opaque

  height = height_in(tiling, levels, at.x, at.y) else return false
  touches_spike = any beside in cells_around(at) {
    is_isolated_spike(tiling, levels, beside.x, beside.y, limit)
  }

  is_backed_up = any beside in cells_around(at) {
    height_in(tiling, levels, beside.x, beside.y) is some(other) and (height - other).abs() <= limit
  }

  is_isolated_spike(tiling, levels, at.x, at.y, limit) or touches_spike and not is_backed_up
}

spec fn is_rejected_slot(tiling: Tiling, levels: [Level], slot: Int, limit: Tolerance) -> Bool {
  tiling.has_slot(slot) and is_rejected(tiling, levels, tiling.position_of(slot), limit)
}

spec fn are_the_rejected(
  slots: [Slot],
  tiling: Tiling,
  levels: [Level],
  start: Int,
  end: Int,
  limit: Tolerance,
) -> Bool {
  (every slot in slots {
    start <= slot < end and is_rejected_slot(tiling, levels, slot, limit)
  })
    and every slot in start..end {
      if is_rejected_slot(tiling, levels, slot, limit) { slots.has(slot) }
    }
}

spec fn height_toward(tiling: Tiling, levels: [Level], at: Position, direction: Int) -> Height? {
  (east, north) = try directions.get(direction)
  height_in(tiling, levels, at.x + east, at.y + north)
}

// `directions` leaves no neighbor out.
proof fn spike_by_directions(tiling: Tiling, levels: [Level], at: Position, limit: Tolerance) {
  spec height = height_in(tiling, levels, at.x, at.y) else 0
  spec has_neighbor = any k in 0..8 { height_toward(tiling, levels, at, k) is not none }
  spec is_above = every k in 0..8 {
    if height_toward(tiling, levels, at, k) is some(other) { height > other + limit }
  }

  spec is_below = every k in 0..8 {
    if height_toward(tiling, levels, at, k) is some(other) { height < other - limit }
  }

  claim is_isolated_spike(tiling, levels, at.x, at.y, limit)
    == (height_in(tiling, levels, at.x, at.y) is not none
      and has_neighbor
      and (is_above or is_below))

  unfold is_isolated_spike(tiling, levels, at.x, at.y, limit)
}

spec fn is_spike_toward(
  tiling: Tiling,
  levels: [Level],
  at: Position,
  direction: Int,
  limit: Tolerance,
) -> Bool {
  (east, north) = directions.get(direction) else return false
  is_isolated_spike(tiling, levels, at.x + east, at.y + north, limit)
}

// The rule as `is_rejected_cell` takes it. No spike is backed up, so that can be tested first.
proof fn rejection_by_directions(tiling: Tiling, levels: [Level], at: Position, limit: Tolerance) {
  spec height = height_in(tiling, levels, at.x, at.y) else 0
  spec has_neighbor = any k in 0..8 { height_toward(tiling, levels, at, k) is not none }
  spec touches_spike = any k in 0..8 { is_spike_toward(tiling, levels, at, k, limit) }
  spec is_backed_up = any k in 0..8 {
    height_toward(tiling, levels, at, k) is some(other) and (height - other).abs() <= limit
  }

  claim is_rejected(tiling, levels, at, limit)
    == (height_in(tiling, levels, at.x, at.y) is not none
      and has_neighbor
      and not is_backed_up
      and (is_isolated_spike(tiling, levels, at.x, at.y, limit) or touches_spike))

  spike_by_directions(tiling, levels, at, limit)
  prove every k in 0..8 {
    if is_spike_toward(tiling, levels, at, k, limit) {
      height_toward(tiling, levels, at, k) is not none
    }
  }

  unfold is_rejected(tiling, levels, at, limit)
}

proof fn close_neighbors_are_kept(tiling: Tiling, levels: [Level], slot: Int, limit: Tolerance) {
  require levels.size == tiling.slot_count(), 0 <= slot, slot + 1 < levels.size
  require not tiling.starts_row(slot + 1), min(levels[slot], levels[slot + 1]) > unmeasured
  require (levels[slot] - levels[slot + 1]).abs() <= limit
  claim not is_rejected_slot(tiling, levels, slot, limit)
    and not is_rejected_slot(tiling, levels, slot + 1, limit)

  (west, east) = (tiling.position_of(slot), tiling.position_of(slot + 1))
  tiling.rows_run_east(slot + 1)
  rejection_by_directions(tiling, levels, west, limit)
  rejection_by_directions(tiling, levels, east, limit)
  prove height_toward(tiling, levels, west, 1) == height_of(levels[slot + 1])
  prove height_toward(tiling, levels, east, 0) == height_of(levels[slot])
}

proof fn only_the_doubtful_can_be_rejected(
  tiling: Tiling,
  levels: [Level],
  at: Int,
  limit: Tolerance,
  is_measured: u16,
  agrees: u16,
) {
  require levels.size == tiling.slot_count(), 0 <= at, at + lanes <= levels.size
  require every k in 0..lanes { has_bit(is_measured, k) == (levels[at + k] > unmeasured) }
  require every k in 0..lanes {
    if has_bit(agrees, k) {
      k + 1 < lanes
        and not tiling.starts_row(at + k + 1)
        and min(levels[at + k], levels[at + k + 1]) > unmeasured
        and (levels[at + k] - levels[at + k + 1]).abs() <= limit
    }
  }

  claim every k in 0..lanes {
    if is_rejected_slot(tiling, levels, at + k, limit) {
      has_bit(is_measured & ~(agrees | (agrees <<% 1)), k)
    }
  } by {
    if has_bit(agrees, k) { close_neighbors_are_kept(tiling, levels, at + k, limit) }
    if k > 0 and has_bit(agrees, k - 1) {
      close_neighbors_are_kept(tiling, levels, at + k - 1, limit)
    }
  }
}
