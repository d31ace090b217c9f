part of survey

spec fn is_spike_slot(tiling: Tiling, levels: [Level], slot: Int, limit: Tolerance) -> Bool {
  tiling.has_slot(slot)
    and is_isolated_spike(
      tiling,
      levels,
      tiling.position_of(slot).x,
      tiling.position_of(slot).y,
      limit,
    )
}

spec fn are_the_spikes(
  slots: [Slot],
  tiling: Tiling,
  levels: [Level],
  start: Int,
  end: Int,
  limit: Tolerance,
) -> Bool {
  (every slot in slots {
    start <= slot < end and is_spike_slot(tiling, levels, slot, limit)
  })
    and every slot in start..end {
      if is_spike_slot(tiling, levels, slot, limit) { slots.has(slot) }
    }
}

spec fn height_toward(tiling: Tiling, levels: [Level], at: Position, direction: Int) -> Height? {
  (east, north) = try directions.get(direction)
  height_in(tiling, levels, at.x + east, at.y + north)
}

// `directions` leaves no neighbor out.
proof fn spike_by_directions(tiling: Tiling, levels: [Level], at: Position, limit: Tolerance) {
  spec height = height_in(tiling, levels, at.x, at.y) else 0
  spec has_neighbor = any k in 0..8 { height_toward(tiling, levels, at, k) is not none }
  spec is_above = every k in 0..8 {
    if height_toward(tiling, levels, at, k) is some(other) { height > other + limit }
  }

  spec is_below = every k in 0..8 {
    if height_toward(tiling, levels, at, k) is some(other) { height < other - limit }
  }

  claim is_isolated_spike(tiling, levels, at.x, at.y, limit)
    == (height_in(tiling, levels, at.x, at.y) is not none
      and has_neighbor
      and (is_above or is_below))

  unfold is_isolated_spike(tiling, levels, at.x, at.y, limit)
}

proof fn close_neighbors_are_no_spikes(
  tiling: Tiling,
  levels: [Level],
  slot: Int,
  limit: Tolerance,
) {
  require levels.size == tiling.slot_count(), 0 <= slot, slot + 1 < levels.size
  require not tiling.starts_row(slot + 1), min(levels[slot], levels[slot + 1]) > unmeasured
  require (levels[slot] - levels[slot + 1]).abs() <= limit
  claim not is_spike_slot(tiling, levels, slot, limit)
    and not is_spike_slot(tiling, levels, slot + 1, limit)

  (west, east) = (tiling.position_of(slot), tiling.position_of(slot + 1))
  tiling.rows_run_east(slot + 1)
  spike_by_directions(tiling, levels, west, limit)
  spike_by_directions(tiling, levels, east, limit)
  prove height_toward(tiling, levels, west, 1) == height_of(levels[slot + 1])
  prove height_toward(tiling, levels, east, 0) == height_of(levels[slot])
}

proof fn only_the_doubtful_can_be_spikes(
  tiling: Tiling,
  levels: [Level],
  at: Int,
  limit: Tolerance,
  is_measured: u16,
  agrees: u16,
) {
  require levels.size == tiling.slot_count(), 0 <= at, at + lanes <= levels.size
  require every k in 0..lanes { has_bit(is_measured, k) == (levels[at + k] > unmeasured) }
  require every k in 0..lanes {
    if has_bit(agrees, k) {
      k + 1 < lanes
        and not tiling.starts_row(at + k + 1)
        and min(levels[at + k], levels[at + k + 1]) > unmeasured
        and (levels[at + k] - levels[at + k + 1]).abs() <= limit
    }
  }

  claim every k in 0..lanes {
    if is_spike_slot(tiling, levels, at + k, limit) {
      has_bit(is_measured & ~(agrees | (agrees <<% 1)), k)
    }
  } by {
    if has_bit(agrees, k) { close_neighbors_are_no_spikes(tiling, levels, at + k, limit) }
    if k > 0 and has_bit(agrees, k - 1) {
      close_neighbors_are_no_spikes(tiling, levels, at + k - 1, limit)
    }

    spike_by_directions(tiling, levels, tiling.position_of(at + k), limit)
  }
}
