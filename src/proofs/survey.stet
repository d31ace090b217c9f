part of survey

spec fn is_built(spots: [Spot], tiling: Tiling, cells: Cells, settings: Settings) -> Bool {
  cells.size() == tiling.slot_count() and are_tallied(spots, tiling, cells, settings)
}

// New tiles change no cell's summary.
proof fn summaries_stay(before: Tiling, after: Tiling, cells: Cells, at: Position) {
  require after.extends(before), cells.size() == before.slot_count()
  claim cells.summary_at(after.slot_of(at.x, at.y) else -1)
    == cells.summary_at(before.slot_of(at.x, at.y) else -1)
  claim after.slot_of(at.x, at.y) is not none or before.slot_of(at.x, at.y) is none

  slots_stay(before, after)
}

proof fn absorbing_builds(before: Builder, part: Part, tiles: [TileId], whole: Tiling, all: Cells) {
  spec (size, settings) = (whole.slots_per_tile(), before.settings)
  spec tallied = part.spots[..part.points - part.leftovers.size]

  require part.settings == settings, whole.extends(before.tiling), whole.shift == part.tiling.shift
  require tiles.size == part.tiling.tile_count(), tiles.all_distinct(tile => tile)
  require every i, tile in tiles {
    tile < whole.tile_count() and whole.keys()[tile] == part.tiling.keys()[i]
  }

  require all.size() == whole.slot_count(), all.spike_limit == settings.spike_limit
  require every slot: Slot {
    all.summary_at(slot) == before.cells.summary_at(slot)
      .plus(part.cells.summary_at(source_of(slot, tiles, size)), settings.spike_limit)
  }

  claim is_built(before.spots + tallied, whole, all, settings)

  prove every at: Position {
    all.summary_at(whole.slot_of(at.x, at.y) else -1)
      == summary_in_cell(before.spots + tallied, at, settings)
  } by {
    parts.cell_summaries_add_up(before.spots, tallied, at, settings)
    summaries_stay(before.tiling, whole, before.cells, at)
    tiling.absorbed_cell(whole, part.tiling, tiles, at)
    if part.tiling.slot_of(at.x, at.y) is some(source) {
      cells.sources_of_tile(tiles, size, source / size)
    }
  }
}

proof fn one_more_builds(
  spots: [Spot],
  spot: Spot,
  before: Tiling,
  after: Tiling,
  old_cells: Cells,
  new_cells: Cells,
  settings: Settings,
) {
  spec cell = spot.cell(settings.cell_size)
  spec limit = settings.spike_limit

  require is_built(spots, before, old_cells, settings),
    after.extends(before),
    after.slot_of(cell.x, cell.y) is not none
  require new_cells.size() == after.slot_count(), new_cells.spike_limit == limit
  require every slot: Slot {
    new_cells.summary_at(slot)
      == if after.slot_of(cell.x, cell.y) == slot {
        old_cells.summary_at(slot).plus(Summary.of_one(spot.height), limit)
      } else {
        old_cells.summary_at(slot)
      }
  }

  claim is_built(spots + [spot], after, new_cells, settings)

  parts.one_more_point(spots, spot, settings)
  prove every at: Position {
    new_cells.summary_at(after.slot_of(at.x, at.y) else -1)
      == summary_in_cell(spots + [spot], at, settings)
  } by {
    summaries_stay(before, after, old_cells, at)
  }
}

proof fn levels_are_means(
  spots: [Spot],
  tiling: Tiling,
  cells: Cells,
  levels: [Level],
  settings: Settings,
) {
  require is_built(spots, tiling, cells, settings), levels.size == cells.size()
  require every slot, level in levels {
    height_of(level) == cells.summary_at(slot).height(cells.spike_limit)
  }

  claim every at: Position {
    height_in(tiling, levels, at.x, at.y) == mean_at(spots, at, settings)
  } by {
    spikes.a_summary_gives_the_height(
      parts.heights_in(spots, at, settings.cell_size),
      settings.spike_limit,
    )
    unfold summary_in_cell(spots, at, settings)
  }
}

proof fn rejecting_gives_the_ground(
  spots: [Spot],
  tiling: Tiling,
  levels: [Level],
  settings: Settings,
) {
  spec limit = settings.spike_limit

  require every at: Position {
    height_in(tiling, levels, at.x, at.y) == mean_at(spots, at, settings)
  }

  claim every at: Position {
    plain_ground(spots, at, settings)
      == if is_rejected(tiling, levels, at, limit) { none } else { mean_at(spots, at, settings) }
  } by {
    unfold is_rejected(tiling, levels, at, limit)
  }

  prove every at: Position {
    is_isolated_spike(tiling, levels, at.x, at.y, limit) == stands_out(spots, at, settings)
  } by {
    unfold is_isolated_spike(tiling, levels, at.x, at.y, limit)
    unfold stands_out(spots, at, settings)
  }
}
