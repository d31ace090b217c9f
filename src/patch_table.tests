import random
import unicode
import ./units { Meters }

fn meters(millimeters: Int) -> Text { "{Meters.units(millimeters)}" }

expect meters(-1) == "-0.001"

// Keeps every row as text, and leaves the layout to the library.
fn plain_table(all: [Patch], cell_size: CellSize) -> Text {
  var rows: List<List<Text>> = [headings.map(heading => "{heading.trim()}")]
  for i, patch in all {
    volume = patches.volume(patch.total_depth, cell_size)
    var row: List<Text> = ["{i + 1}", patch.kind.name, "{patch.cells}", "{volume}"]
    row.append([cubic_meters(volume), meters(patch.max_depth)])
    row.append([patch.west, patch.south, patch.east, patch.north].map(n => meters(n * cell_size)))
    rows.push(row)
  }

  var alignments = List.filled(headings.size, unicode.Align.right)
  alignments[1] = :left
  unicode.format_table(rows, alignments)
}

fn any_patch(edit rng: random.Rng, reach: Int) -> Patch {
  (width, height) = if rng.below(2) == 0 {
    (1, 1)
  } else {
    (1 + rng.below(900), 1 + rng.below(900))
  }

  max_depth = 1 + rng.below(10.pow(rng.below(8)))
  (west, south) = (rng.below(2 * reach) - reach, rng.below(2 * reach) - reach)
  Patch {
    kind: Kind.all[rng.below(2)],
    cells: width * height,
    total_depth: width * height * max_depth,
    max_depth,
    west,
    south,
    east: west + width,
    north: south + height,
  }
}

fn expect_same_as_plain(seed: u64, rows: Size) {
  var rng = random.new(seed)
  cell_size = 1 + rng.below(10.pow(rng.below(13)))
  reach = 1 + 10.pow(rng.below(13)) / cell_size
  all = List.filled_by(rows, _ => any_patch(edit rng, reach))
  var packed = PatchTable.new(cell_size)
  for patch in all { packed.add(patch) }
  expect List.filled_by(packed.pages.size, i => packed.page(i)).flatten().utf8_lossy()
    == plain_table(all, cell_size)
}

test "a table reads as the plain one does" (seed: u64, rows: u8) {
  expect_same_as_plain(seed, 1 + Int(rows % 16))
}

test "so does one that fills a page, or goes past it" {
  expect_same_as_plain(1, rows_per_page + each(0, 1))
}
