part of parts

spec fn tally_in(ends: [[Height; 2]], totals: [Int], slot: Int) -> Tally? {
  total = try totals.get(slot)
  pair = try ends.get(slot)
  if total & max_points == 0 { return none }
  Tally.of_cluster(total & max_points, total >> count_bits, pair[0], -pair[1])
}

spec fn cluster_in(ends: [[Height; 2]], totals: [Int], slot: Int, limit: Tolerance) -> Summary {
  if tally_in(ends, totals, slot) is some(tally) { tally.summary(limit) } else { Summary.empty() }
}

// Adds the unclustered points that are in this slot.
spec fn with_unclustered(
  cluster: Summary,
  unclustered: [Unclustered],
  slot: Int,
  limit: Tolerance,
) -> Summary {
  claim if cluster.is_sound() { result.is_sound() and result.count >= cluster.count }
  claim result == cluster or any point in unclustered { point.slot == slot }

  last = unclustered.last() else return cluster
  before = with_unclustered(cluster, unclustered[..unclustered.size - 1], slot, limit)
  if last.slot == slot { before.plus(Summary.of_one(last.height), limit) } else { before }
}

// A point can join its cluster as if it had come before the unclustered points.
proof fn unclustered_can_wait(
  cluster: Summary,
  height: Height,
  unclustered: [Unclustered],
  slot: Int,
  limit: Tolerance,
) {
  require cluster.is_sound()
  claim with_unclustered(cluster.plus(Summary.of_one(height), limit), unclustered, slot, limit)
    == with_unclustered(cluster, unclustered, slot, limit).plus(Summary.of_one(height), limit)

  if unclustered.last() is some(last) {
    rest = unclustered[..unclustered.size - 1]
    unclustered_can_wait(cluster, height, rest, slot, limit)
    spikes.points_can_swap(with_unclustered(cluster, rest, slot, limit), height, last.height, limit)
  }
}

spec fn are_sound(ends: [[Height; 2]], totals: [Int], limit: Tolerance) -> Bool {
  ends.size == totals.size and every slot in 0..totals.size {
    if tally_in(ends, totals, slot) is some(tally) {
      tally.is_sound() and tally.highest - tally.lowest <= limit
    } else {
      totals[slot] == 0 and ends[slot] == [max_height; 2]
    }
  }
}

// It has the slots before `end`, apart from those of the last 16 that have a bit in `waiting`.
spec fn is_packed_up_to(
  packed: Cells,
  ends: [[Height; 2]],
  totals: [Int],
  limit: Tolerance,
  end: Int,
  waiting: u64,
) -> Bool {
  packed.size() == totals.size and packed.spike_limit == limit and every slot: Slot {
    packed.summary_at(slot)
      == if slot < end and not has_bit(waiting, slot - (end - lanes)) {
        cluster_in(ends, totals, slot, limit)
      } else {
        Summary.empty()
      }
  }
}

pub spec fn summary_in_cell(spots: [Spot], at: Position, settings: Settings) -> Summary {
  opaque

  claim 0 <= result.count <= spots.size and (result.count > 0 or result == Summary.empty())

  summary_of(heights_in(spots, at, settings.cell_size), settings.spike_limit)
}

pub proof fn no_points_no_summary(settings: Settings) {
  claim every at: Position { summary_in_cell([], at, settings) == Summary.empty() }
}

pub proof fn cell_summaries_add_up(front: [Spot], back: [Spot], at: Position, settings: Settings) {
  claim summary_in_cell(front + back, at, settings) == summary_in_cell(front, at, settings)
    .plus(summary_in_cell(back, at, settings), settings.spike_limit)

  spikes.summaries_add_up(
    heights_in(front, at, settings.cell_size),
    heights_in(back, at, settings.cell_size),
    settings.spike_limit,
  )
}

pub proof fn one_more_point(spots: [Spot], spot: Spot, settings: Settings) {
  claim every at: Position {
    before = summary_in_cell(spots, at, settings)
    summary_in_cell(spots + [spot], at, settings)
      == if at == spot.cell(settings.cell_size) {
        before.plus(Summary.of_one(spot.height), settings.spike_limit)
      } else {
        before
      }
  } by {
    cell_summaries_add_up(spots, [spot], at, settings)
  }
}

pub spec fn are_left_over(leftovers: [Sample], spots: [Spot], cell_size: CellSize) -> Bool {
  leftovers.size <= spots.size and every i, sample in leftovers {
    sample.stands_for(spots[spots.size - leftovers.size + i], cell_size)
  }
}

// The points that have been gathered so far, and where their cells are.
spec data Layout { spots: List<Spot>, tiling: Tiling, settings: Settings }

// `are_tallied`, for a gatherer's own lists.
spec fn are_gathered(
  spots: [Spot],
  tiling: Tiling,
  ends: [[Height; 2]],
  totals: [Int],
  unclustered: [Unclustered],
  settings: Settings,
) -> Bool {
  limit = settings.spike_limit
  are_sound(ends, totals, limit)
    and (every slot in 0..totals.size { tiling.has_slot(slot) or totals[slot] == 0 })
    and (every point in unclustered { tiling.has_slot(point.slot) })
    and every at: Position {
      slot = tiling.slot_of(at.x, at.y) else -1
      with_unclustered(cluster_in(ends, totals, slot, limit), unclustered, slot, limit)
        == summary_in_cell(spots, at, settings)
    }
}

proof fn new_slots_are_empty(
  spots: [Spot],
  before: Tiling,
  after: Tiling,
  old_ends: [[Height; 2]],
  ends: [[Height; 2]],
  old_totals: [Int],
  totals: [Int],
  unclustered: [Unclustered],
  settings: Settings,
) {
  require are_gathered(spots, before, old_ends, old_totals, unclustered, settings),
    after.extends(before)
  require old_ends.is_prefix_of(ends), old_totals.is_prefix_of(totals), ends.size == totals.size
  require every slot in old_totals.size..totals.size {
    totals[slot] == 0 and ends[slot] == [max_height; 2]
  }

  claim are_gathered(spots, after, ends, totals, unclustered, settings)

  slots_stay(before, after)

  // No slot's tally changes. Saying so first makes the proof much quicker.
  prove every slot in -1..after.slot_count() + totals.size {
    tally_in(ends, totals, slot) == tally_in(old_ends, old_totals, slot)
  }
}

spec fn ends_with(ends: [Height; 2], height: Height) -> [Height; 2] {
  [min(ends[0], height), min(ends[1], -height)]
}

spec fn spread_of(ends: [Height; 2]) -> Int { -ends[1] - ends[0] }

proof fn one_more_in_slot(
  old_ends: [[Height; 2]],
  ends: [[Height; 2]],
  old_totals: [Int],
  totals: [Int],
  slot: Int,
  height: Height,
  limit: Tolerance,
) {
  require are_sound(old_ends, old_totals, limit),
    0 <= slot < totals.size,
    ends.size == totals.size,
    totals.size == old_totals.size
  require cluster_in(old_ends, old_totals, slot, limit).count < max_points,
    spread_of(ends[slot]) <= limit
  require ends[slot] == ends_with(old_ends[slot], height),
    totals[slot] == old_totals[slot] + (height << count_bits) + 1
  claim tally_in(ends, totals, slot) is some(tally) and tally.is_sound()
  claim cluster_in(ends, totals, slot, limit)
    == cluster_in(old_ends, old_totals, slot, limit).plus(Summary.of_one(height), limit)

  prove totals[slot] & max_points == (old_totals[slot] & max_points) + 1
}

proof fn one_more_is_gathered(
  spots: [Spot],
  spot: Spot,
  tiling: Tiling,
  slot: Slot,
  old_ends: [[Height; 2]],
  ends: [[Height; 2]],
  old_totals: [Int],
  totals: [Int],
  old_unclustered: [Unclustered],
  unclustered: [Unclustered],
  settings: Settings,
) {
  spec (cell, limit) = (spot.cell(settings.cell_size), settings.spike_limit)

  require are_gathered(spots, tiling, old_ends, old_totals, old_unclustered, settings),
    spots.size < max_points
  require tiling.slot_of(cell.x, cell.y) == slot,
    slot < totals.size,
    ends.size == totals.size,
    totals.size == old_totals.size
  require if spread_of(ends_with(old_ends[slot], spot.height)) <= limit {
    ends[slot] == ends_with(old_ends[slot], spot.height)
      and totals[slot] == old_totals[slot] + (spot.height << count_bits) + 1
      and unclustered == old_unclustered
  } else {
    ends == old_ends
      and totals == old_totals
      and unclustered == old_unclustered + [Unclustered { slot, height: spot.height }]
  }

  require every other in 0..totals.size {
    other == slot or ends[other] == old_ends[other] and totals[other] == old_totals[other]
  }

  claim are_gathered(spots + [spot], tiling, ends, totals, unclustered, settings)

  cluster = cluster_in(old_ends, old_totals, slot, limit)
  prove with_unclustered(cluster, old_unclustered, slot, limit)
    == summary_in_cell(spots, cell, settings)
  one_more_point(spots, spot, settings)
  if unclustered == old_unclustered {
    prove cluster.is_sound()
    one_more_in_slot(old_ends, ends, old_totals, totals, slot, spot.height, limit)
    unclustered_can_wait(cluster, spot.height, unclustered, slot, limit)

    // No other slot changes. Saying so first makes the proof much quicker.
    prove every other in -1..tiling.slot_count() + totals.size {
      other == slot or tally_in(ends, totals, other) == tally_in(old_ends, old_totals, other)
    }
  }
}
