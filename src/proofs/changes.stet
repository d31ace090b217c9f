part of changes

// What a call of `find_in` is looking for, and the slot that it started at.
spec data Job { difference: Difference, from: Int }

// The change in the cell that a slot of the later survey stands for.
spec fn change_in(difference: Difference, slot: Int) -> Change {
  tiling = difference.later.tiling
  if tiling.has_slot(slot) {
    difference.at(tiling.position_of(slot).x, tiling.position_of(slot).y)
  } else {
    0
  }
}

spec fn is_between(difference: Difference, x: Int, y: Int, from: Int, to: Int) -> Bool {
  difference.later.tiling.slot_of(x, y) is some(slot) and from <= slot < to
}

spec fn lies_between(run: Run, difference: Difference, from: Int, to: Int) -> Bool {
  every x in run.start.x..run.start.x + run.size {
    is_between(difference, x, run.start.y, from, to)
  }
}

// `Changes.are_exactly`, for the cells whose slots in the later survey are in `from..to`.
spec fn lists(runs: [Run], amounts: [Change], difference: Difference, from: Int, to: Int) -> Bool {
  opaque

  (every run in runs {
    run.is_true(amounts, difference) and lies_between(run, difference, from, to)
  })
    and are_disjoint(runs)
    and every at: Position {
      if is_between(difference, at.x, at.y, from, to) and difference.at(at.x, at.y) != 0 {
        any run in runs { run.covers(at.x, at.y) }
      }
    }
}

proof fn lists_unchanged(
  runs: [Run],
  amounts: [Change],
  difference: Difference,
  from: Int,
  to: Int,
  further: Int,
) {
  require lists(runs, amounts, difference, from, to), to <= further
  require every slot in to..further { change_in(difference, slot) == 0 }
  claim lists(runs, amounts, difference, from, further)

  prove every at: Position {
    if is_between(difference, at.x, at.y, to, further) { difference.at(at.x, at.y) == 0 }
  } by {
    prove change_in(difference, difference.later.tiling.slot_of(at.x, at.y) else 0) == 0
  }
}

proof fn other_slots_never_overlap(
  a: Run,
  b: Run,
  difference: Difference,
  from: Int,
  middle: Int,
  to: Int,
) {
  require a.size > 0,
    b.size > 0,
    lies_between(a, difference, from, middle),
    lies_between(b, difference, middle, to)
  claim not overlap(a, b)
}

proof fn lists_one_more(
  runs: [Run],
  amounts: [Change],
  longer: [Change],
  run: Run,
  difference: Difference,
  from: Int,
  to: Int,
) {
  spec tiling = difference.later.tiling

  require lists(runs, amounts, difference, from, to),
    from <= to,
    amounts.is_prefix_of(longer),
    run.is_true(longer, difference)
  require every k in 0..Int(run.size) {
    tiling.has_slot(to + k)
      and tiling.position_of(to + k) == Position { x: run.start.x + k, y: run.start.y }
  }

  claim lists(runs + [run], longer, difference, from, to + run.size)

  prove every x in run.start.x..run.start.x + run.size {
    is_between(difference, x, run.start.y, to, to + run.size)
  } by {
    a_cell_has_one_slot(tiling, to + (x - run.start.x))
  }

  prove every other in runs { not overlap(other, run) } by {
    other_slots_never_overlap(other, run, difference, from, to, to + run.size)
  }

  prove every other in runs { other.is_true(longer, difference) }
}

spec fn is_moved(run: Run, moved: Run, distance: Int) -> Bool {
  moved.first_change == run.first_change + distance
    and Run { ..moved, first_change: run.first_change } == run
}

spec fn is_joined(front: Changes, back: Changes, all: Changes) -> Bool {
  all.amounts == front.amounts + back.amounts
    and all.runs.size == front.runs.size + back.runs.size
    and all.runs[..front.runs.size] == front.runs
    and every k in 0..back.runs.size {
      is_moved(back.runs[k], all.runs[front.runs.size + k], front.amounts.size)
    }
}

proof fn lists_join(
  front: Changes,
  back: Changes,
  all: Changes,
  difference: Difference,
  middle: Int,
  to: Int,
) {
  require is_joined(front, back, all), 0 <= middle <= to
  require lists(front.runs, front.amounts, difference, 0, middle),
    lists(back.runs, back.amounts, difference, middle, to)
  claim lists(all.runs, all.amounts, difference, 0, to)

  known = front.runs.size

  prove every i in known..all.runs.size {
    all.runs[i].is_true(all.amounts, difference)
      and lies_between(all.runs[i], difference, middle, to)
  }

  prove every b in known..all.runs.size {
    every a in 0..known { not overlap(all.runs[a], all.runs[b]) }
  } by {
    other_slots_never_overlap(all.runs[a], all.runs[b], difference, 0, middle, to)
  }

  prove are_disjoint(all.runs)
}

proof fn jobs_are_whole_tiles(tiling: Tiling, from: Int, to: Int) {
  spec size = tiling.slots_per_tile()

  require 0 <= from < to,
    from % slots_per_job == 0,
    to == min(from + slots_per_job, tiling.slot_count())

  claim from / size * size == from and to / size * size == to and from / size <= to / size
}

proof fn changes_in_tile(difference: Difference, partner: TileId?, tile: Int) {
  spec (earlier, later) = (difference.earlier, difference.later)
  spec size = later.tiling.slots_per_tile()

  require earlier.tiling.shift == later.tiling.shift, 0 <= tile < later.tiling.tile_count()
  require if partner is some(id) {
    earlier.tiling.keys().get(id) == later.tiling.keys()[tile]
  } else {
    not earlier.tiling.keys().has(later.tiling.keys()[tile])
  }

  claim later.tiling.has_slot(tile * size + size - 1) and later.tiling.starts_row(tile * size)

  claim every slot in tile * size..tile * size + size {
    change_in(difference, slot)
      == if partner is some(id) {
        change_between(
          height_of(earlier.levels.get(id * size + slot - tile * size) else unmeasured),
          height_of(later.levels.get(slot) else unmeasured),
          difference.error,
        )
      } else {
        0
      }
  } by {
    earlier.tiling.matches_tile(partner, later.tiling, tile, slot - tile * size)
  }
}

// Slot k of a group changed in the same direction as the one west of it.
spec fn continues_run(amounts: [Change], row_starts: u64, k: Int) -> Bool {
  0 < k < amounts.size
    and not has_bit(row_starts, k)
    and (amounts[k] > 0 and amounts[k - 1] > 0 or amounts[k] < 0 and amounts[k - 1] < 0)
}

// The masks have the first and last slots of the runs from `done` on, and no run spans `done`.
spec fn are_ends_from(
  starts: u64,
  lasts: u64,
  amounts: [Change],
  row_starts: u64,
  done: Int,
) -> Bool {
  amounts.size == 64
    and not continues_run(amounts, row_starts, done)
    and (every k in 0..64 {
      has_bit(starts, k)
        == (k >= done and amounts[k] != 0 and not continues_run(amounts, row_starts, k))
    })
    and (every k in 0..64 {
      has_bit(lasts, k)
        == (k >= done and amounts[k] != 0 and not continues_run(amounts, row_starts, k + 1))
    })
}

proof fn no_more_runs(lasts: u64, amounts: [Change], row_starts: u64, done: Int) {
  require 0 <= done <= 64, are_ends_from(0, lasts, amounts, row_starts, done)
  claim every k in done..64 { amounts[k] == 0 }
}

proof fn next_run(starts: u64, lasts: u64, amounts: [Change], row_starts: u64, done: Int) {
  spec (from, to) = (masks.first_set_bit(starts), masks.first_set_bit(lasts) + 1)

  require 0 <= done <= 64, starts != 0, are_ends_from(starts, lasts, amounts, row_starts, done)

  claim done <= from < to <= 64
  claim every k in done..from { amounts[k] == 0 }
  claim every k in from..to {
    if amounts[from] < 0 { amounts[k] < 0 } else { amounts[k] > 0 }
  }

  claim every k in from + 1..to { not has_bit(row_starts, k) }
  claim are_ends_from(
    masks.clear_first_set_bit(starts),
    masks.clear_first_set_bit(lasts),
    amounts,
    row_starts,
    to,
  )

  prove done <= from < 64 and amounts[from] != 0
  prove every k in done..from { amounts[k] == 0 and not has_bit(starts, k) }
  prove every k in from..min(to, 64) {
    (k == from or continues_run(amounts, row_starts, k) and not has_bit(lasts, k - 1))
      and (if amounts[from] < 0 { amounts[k] < 0 } else { amounts[k] > 0 })
  }
}
