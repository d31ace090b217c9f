// Writes the results as text.
import ./changes { Kind }
import ./columns { cubic_meters, rows_per_page }
import ./history_table { HistoryTable }
import ./listing { Listing, Total, add_up }
import ./patch_table { PatchTable }
import ./patches
import ./survey { Counts }
import ./tiling { Tiling }
import ./units { CellSize }

// The numbers of the two surveys that are compared, counted from 1.
pub data Dates { from: Int, to: Int }

pub type Rows = no_rows | patches(PatchTable) | history(HistoryTable)

// Some text and then a table, which may be empty. Its pages can be written on different cores.
pub data Section { summary: Text, rows: Rows = :no_rows }

pub fn Section.row_count(self) -> Size {
  match @rows {
    :no_rows => 0
    :patches(rows) => rows.size()
    :history(rows) => rows.size()
  }
}

pub fn Section.page_count(self) -> Size { 1 + @row_count().ceil_div(rows_per_page) }

pub fn Section.page(self, index: Size) -> List<u8> {
  match @rows {
    :patches(rows) if index > 0 => rows.page(index - 1)
    :history(rows) if index > 0 => rows.page(index - 1)
    else => @summary.bytes
  }
}

// Surveys are numbered from 1.
pub fn describe_survey(number: Int, name: Str, counts: Counts) -> Text {
  points = counts.points.with_noun("point")
  cells = counts.cells.with_noun("cell")
  spikes = "{counts.spike_points.with_noun("point")} and {counts.spike_cells.with_noun("cell")}"
  "Survey {number}, {name}: {points} read, {spikes} rejected as spikes, {cells} kept\n"
}

pub fn describe_tiles(tiling: Tiling) -> Text {
  tiles = tiling.tile_count().with_noun("tile")
  same_tile = tiling.visits.same_tile.with_noun("point")
  by_link = tiling.visits.by_link.with_commas()
  by_directory = tiling.visits.by_directory.with_commas()
  "  {tiles}: {same_tile} in the last tile used, {by_link} by a link, {by_directory} by a lookup\n"
}

pub fn describe_comparison(dates: Dates, listing: Listing, cell_size: CellSize) -> Section {
  comparison = listing.comparison
  shared_cells = comparison.changes.shared_cells.with_noun("cell")
  var summary = "\nSurvey {dates.from} to {dates.to}: {shared_cells} measured both times\n"

  var rows = PatchTable.new(cell_size)
  totals = add_up(comparison, listing.listed, patch => rows.add(patch))
  for kind in Kind.all {
    summary.add(describe_total(kind, totals[Int(kind)], cell_size))
  }

  if listing.min_area is not none {
    small = add_up(comparison, listing.small, _ => {})
    for kind in Kind.all {
      summary.add("small {describe_total(kind, small[Int(kind)], cell_size)}")
    }
  }

  Section { summary, rows: :patches(rows) }
}

fn describe_total(kind: Kind, total: Total, cell_size: CellSize) -> Text {
  volume = patches.volume(total.depth, cell_size)
  counts = "{total.patches.with_noun("patch", "patches")}, {total.cells.with_noun("cell")}"
  "{kind.name}: {counts}, {volume} mm3 ({cubic_meters(volume)} m3)\n"
}

pub fn describe_history(take rows: HistoryTable) -> Section {
  Section { summary: "\nHistory since survey 1\n", rows: :history(rows) }
}
