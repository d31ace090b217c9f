// Writes the results as text.
import unicode
import ./changes { Kind }
import ./patches { Comparison, Patch }
import ./survey { Counts }
import ./tiling { Tiling }
import ./units { CellSize, Meters }

const cubic_mm_per_liter = 1_000_000

const headings: List<Text> = [
  "patch", "kind", "cells", "volume_mm3", "volume_m3", "depth_m", "west", "south", "east", "north",
]

// Surveys are numbered from 1.
pub fn describe_survey(number: Int, name: Str, counts: Counts) -> Text {
  points = counts.points.with_noun("point")
  cells = counts.cells.with_noun("cell")
  spikes = "{counts.spike_points.with_noun("point")} and {counts.spike_cells.with_noun("cell")}"
  "Survey {number}, {name}: {points} read, {spikes} rejected as spikes, {cells} kept\n"
}

pub fn describe_tiles(tiling: Tiling) -> Text {
  tiles = tiling.tile_count().with_noun("tile")
  same_tile = tiling.visits.same_tile.with_noun("point")
  by_link = tiling.visits.by_link.with_commas()
  by_directory = tiling.visits.by_directory.with_commas()
  "  {tiles}: {same_tile} in the last tile used, {by_link} by a link, {by_directory} by a lookup\n"
}

// Describes the change from survey `from` to the next one.
pub fn describe_comparison(from: Int, comparison: Comparison, cell_size: CellSize) -> Text {
  all = List.filled_by(comparison.patch_count(), i => comparison.patch(i))
  shared_cells = comparison.changes.shared_cells.with_noun("cell")
  var text = "\nSurvey {from} to {from + 1}: {shared_cells} measured both times\n"
  for kind in Kind.all { text.add(describe_total(kind, all, cell_size)) }

  if all.is_empty() { return text }

  var rows: List<List<Text>> = [headings]
  for i, patch in all { rows.push(patch_row(i + 1, patch, cell_size)) }
  var alignments = List.filled(headings.size, unicode.Align.right)
  alignments[1] = :left
  text.add(unicode.format_table(rows, alignments))
  text
}

fn describe_total(kind: Kind, all: [Patch], cell_size: CellSize) -> Text {
  var count = 0, cells = 0, volume: i128 = 0
  for patch in all {
    if patch.kind != kind { continue }
    count += 1
    cells += patch.cells
    volume += patches.volume(patch.total_depth, cell_size)
  }

  amount = "{volume} mm3 ({cubic_meters(volume)} m3)"
  "{kind.name}: {count.with_noun("patch", "patches")}, {cells.with_noun("cell")}, {amount}\n"
}

fn patch_row(number: Int, patch: Patch, cell_size: CellSize) -> List<Text> {
  volume = patches.volume(patch.total_depth, cell_size)
  [
    "{number}",
    patch.kind.name,
    "{patch.cells}",
    "{volume}",
    cubic_meters(volume),
    meters(patch.max_depth),
    meters(patch.west * cell_size),
    meters(patch.south * cell_size),
    meters(patch.east * cell_size),
    meters(patch.north * cell_size),
  ]
}

fn meters(millimeters: Int) -> Text { "{Meters.units(millimeters)}" }

// Rounds to the nearest liter.
fn cubic_meters(cubic_mm: i128) -> Text {
  require cubic_mm >= 0

  liters = (cubic_mm + cubic_mm_per_liter / 2) / cubic_mm_per_liter
  "{liters / 1000}.{Int(liters % 1000).zero_pad(3)}"
}
