// The report's history. It has the rows for `all` and then each patch's, in the order of the
// surveys.
import ./columns {
  Extremes, align_int, align_text, align_thousandths, align_volume, cubic_meters, rounded_quotient,
}
import ./history { Row, Snapshot }
import ./numerals { int_size, thousandths_size }
import ./patches { volume }
import ./units { CellSize }

const headings: [Str; 7] = ["patch", "survey", "measured", "changed", "net_mm3", "net_m3", "mean_m"]

// It has a snapshot for each survey from the second on.
pub type HistoryTable {
  cell_size: CellSize,
  patch_count: Size,
  snapshots: List<Snapshot> = [],
  measured: Extremes = Extremes {},
  changed: Extremes = Extremes {},
  net: Extremes = Extremes {},
  mean: Extremes = Extremes {},
}

pub fn HistoryTable.new(cell_size: CellSize, patch_count: Size) -> HistoryTable {
  HistoryTable { cell_size, patch_count }
}

// Adds the next survey's rows.
pub fn HistoryTable.add(edit self, take snapshot: Snapshot) {
  require snapshot.patches.size == @patch_count

  @make_room_for(snapshot.all)
  for row in snapshot.patches { @make_room_for(row) }
  @snapshots.push(snapshot)
}

fn HistoryTable.make_room_for(edit self, row: Row) {
  @measured.include(row.measured)
  @changed.include(row.changed)
  @net.include(row.net)
  if mean_of(row) is some(mean) { @mean.include(mean) }
}

fn mean_of(row: Row) -> Int? {
  if row.measured == 0 { none } else { rounded_quotient(row.net, row.measured) }
}

pub fn HistoryTable.size(self) -> Size { (1 + @patch_count) * @snapshots.size }

// Returns a page's text. The first has the headings.
pub fn HistoryTable.page(self, index: Size) -> List<u8> {
  columns.page(headings, @widest(), @size(), index, (edit line, ends, row) => {
    @write_row(edit line, ends, row / @snapshots.size, row % @snapshots.size)
  })
}

fn HistoryTable.widest(self) -> [Int; 7] {
  [
    int_size(@patch_count),
    int_size(@snapshots.size + 1),
    @measured.widest(cells => int_size(cells)),
    @changed.widest(cells => int_size(cells)),
    @net.widest(net => "{volume(net, @cell_size)}".size),
    @net.widest(net => cubic_meters(volume(net, @cell_size)).size),
    @mean.widest(mean => thousandths_size(mean)),
  ]
}

// Patch 0 is `all`, and date 0 is the second survey.
inline fn HistoryTable.write_row(self, edit line: [u8], ends: [Int; 7], patch: Size, date: Size) {
  row = if patch == 0 { @snapshots[date].all } else { @snapshots[date].patches[patch - 1] }
  if patch == 0 {
    align_text(edit line, ends[0], "all")
  } else {
    align_int(edit line, ends[0], patch)
  }

  align_int(edit line, ends[1], date + 2)
  align_int(edit line, ends[2], row.measured)
  align_int(edit line, ends[3], row.changed)
  if mean_of(row) is some(mean) {
    align_volume(edit line, ends[4], ends[5], volume(row.net, @cell_size))
    align_thousandths(edit line, ends[6], mean)
  } else {
    for end in ends[4..] { align_text(edit line, end, "-") }
  }
}
