import random
import unicode

// Prints a fraction of thousandths, rounded by its remainder.
fn plain_decimal(numerator: i128, denominator: Int) -> Text {
  size = if numerator < 0 { -numerator } else { numerator }
  rounded = size / denominator + Int(2 * (size % denominator) >= denominator)
  digits = "{rounded}".pad_start(4, '0')
  text = "{digits[..digits.size - 3]}.{digits[digits.size - 3..]}"
  if numerator < 0 and text != "0.000" { "-{text}" } else { text }
}

fn plain_row(patch: Str, survey: Int, row: Row, cell_size: CellSize) -> List<Text> {
  counts: List<Text> = [patch, "{survey}", "{row.measured}", "{row.changed}"]
  if row.measured == 0 { return counts + ["-", "-", "-"] }
  net = i128(row.net) * cell_size * cell_size
  counts + ["{net}", plain_decimal(net, 1_000_000), plain_decimal(row.net, row.measured)]
}

// Keeps every row as text, and leaves the layout to the library.
fn plain_table(snapshots: [Snapshot], cell_size: CellSize) -> Text {
  var rows: List<List<Text>> = [headings.map(heading => "{heading}")]
  for i, snapshot in snapshots { rows.push(plain_row("all", i + 2, snapshot.all, cell_size)) }
  for patch in 0..snapshots[0].patches.size {
    for i, snapshot in snapshots {
      rows.push(plain_row("{patch + 1}", i + 2, snapshot.patches[patch], cell_size))
    }
  }

  unicode.format_table(rows, List.filled(headings.size, unicode.Align.right))
}

fn any_row(edit rng: random.Rng) -> Row {
  measured = rng.below(10.pow(rng.below(11)))
  changed = rng.below(measured + 1)
  reach = changed * 10.pow(rng.below(8))
  Row { measured, changed, net: rng.below(2 * reach + 1) - reach }
}

fn expect_same_as_plain(seed: u64, patch_count: Size, dates: Size) {
  var rng = random.new(seed)
  cell_size = 1 + rng.below(10.pow(rng.below(11)))
  snapshots = List.filled_by(dates, _ => {
    Snapshot {
      all: any_row(edit rng),
      patches: List.filled_by(patch_count, _ => any_row(edit rng)),
    }
  })

  var rows = HistoryTable.new(cell_size, patch_count)
  for snapshot in snapshots { rows.add(snapshot) }
  pages = List.filled_by(rows.size().ceil_div(columns.rows_per_page), i => rows.page(i))
  expect pages.flatten().utf8_lossy() == plain_table(snapshots, cell_size)
}

test "a history reads as the plain one does" (seed: u64, patch_count: u8, dates: u8) {
  expect_same_as_plain(seed, 1 + Int(patch_count % 4), 1 + Int(dates % 4))
}

test "so does one that fills a page, or goes past it in the middle of a patch" {
  expect_same_as_plain(1, columns.rows_per_page / 2 - 1, each(2, 3))
}
