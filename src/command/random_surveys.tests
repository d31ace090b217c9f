// The command on random surveys, against the slow model or against another run of itself.
import random
import server/scenarios { read_file, write_file }
import ../main { with_tool }
import ../model { PlainPatch, Rules, ground, is_small, plain_history, plain_patches }
import ../sketch { tile_sizes }
import ./helpers { compare, map_heading, meters_text, no_points_refusal, season, survey_names }

fn any_rules(edit rng: random.Rng) -> Rules {
  Rules { cell: 1 + rng.below(700), spike: 10 + rng.below(60), error: rng.below(20) }
}

// The options that give the program the model's rules, and have it save map.csv.
fn options_for(rules: Rules) -> Text {
  "--cell {meters_text(rules.cell)} --spike {meters_text(rules.spike)}"
    + " --error {meters_text(rules.error)} --map map.csv"
}

// Scatters points over ten by ten cells, thinly or thickly, with a spike now and then.
fn scatter(edit rng: random.Rng, west: Int, south: Int, cell: Int) -> List<(Int, Int, Int)> {
  List.filled_by(20 + rng.below(300), _ => {
    height = if rng.below(12) == 0 { rng.below(401) - 200 } else { rng.below(41) - 20 }
    (west + rng.below(10 * cell), south + rng.below(10 * cell), height)
  })
}

// Ten islands of four by four cells. Each lies on a corner of four tiles, whatever their size. A
// date skips two islands, and takes the rest in its own order, so a tile's number means other
// ground on each date.
fn islands(edit rng: random.Rng, cell: Int) -> List<(Int, Int, Int)> {
  var order = List.filled_by(10, i => i), points = List<(Int, Int, Int)>()
  rng.shuffle(edit order)
  for island in order[2..] {
    (west, south) = (128 * (island % 5 - 2) - 2, -128_000 * (island / 5) - 2)
    for _ in 0..24 {
      height = if rng.below(12) == 0 { rng.below(401) - 200 } else { rng.below(41) - 20 }
      points.push((west * cell + rng.below(4 * cell), south * cell + rng.below(4 * cell), height))
    }
  }

  points
}

fn survey_text(points: [(Int, Int, Int)]) -> Text {
  points.map(((x, y, z)) => "{meters_text(x)} {meters_text(y)} {meters_text(z)}\n").join("")
}

// The map's lines for the change from survey `from` to survey `to`.
fn expected_lines(from: Int, to: Int, plain: [PlainPatch]) -> Text {
  var text = ""
  for i, patch in plain {
    for (south, west, change) in patch.cells {
      text.add("{from},{to},{i + 1},{meters_text(west)},{meters_text(south)},{change}\n")
    }
  }

  text
}

// The table's rows, without the rounded volume.
fn expected_rows(plain: [PlainPatch], cell: Int) -> List<Text> {
  List.filled_by(plain.size, i => {
    cells = plain[i].cells
    kind = if cells[0].2 < 0 { "erosion" } else { "buildup" }
    depths = cells.map(c => c.2.abs()).sorted()
    xs = cells.map(c => c.1).sorted()
    ys = cells.map(c => c.0).sorted()
    last = cells.size - 1
    lengths = [depths[last], xs[0], ys[0], xs[last] + cell, ys[last] + cell].map(meters_text)
    "{i + 1} {kind} {cells.size} {plain[i].volume} {lengths.join(" ")}"
  })
}

// The starts of the two lines that add these patches up.
fn expected_totals(label: Str, plain: [PlainPatch]) -> List<Text> {
  [("erosion", -1), ("buildup", 1)].map(((kind, sign)) => {
    alike = plain.filter(patch => patch.cells[0].2.sign() == sign)
    cells = alike.sum(patch => patch.cells.size).with_noun("cell")
    volume = alike.sum(patch => patch.volume)
    "\n{label}{kind}: {alike.size.with_noun("patch", "patches")}, {cells}, {volume} mm3"
  })
}

// The history's rows for some patches' cells, with one blank between columns.
fn expected_history(
  label: Str,
  plain: [PlainPatch],
  grounds: [Map<model.Position, Int>],
  rules: Rules,
) -> List<Text> {
  List.filled_by(grounds.size - 1, i => {
    (measured, changed) = plain_history(plain, grounds[0], grounds[i + 1], rules)
    counts = "{label} {i + 2} {measured} {changed.size}"
    if measured == 0 { return "{counts} - - -" }
    net = changed.sum() * rules.cell * rules.cell
    mean = F64(changed.sum()) / F64(measured)
    "{counts} {net} {rounded_text(F64(net) / 1e6)} {rounded_text(mean)}"
  })
}

// Adding 0 turns a negative zero into a plain one.
fn rounded_text(thousandths: F64) -> Text { (thousandths.round() / 1000.0 + 0.0).to_fixed(3) }

fn table_rows(stdout: Str) -> List<Text> {
  rows = stdout.lines()
    .filter(line => not line.contains("tile"))
    .map(line => line.words().list())
    .filter(words => { words.first() is some(word) and word.to_int() is not none })

  rows.map(words => (words[..4] + words[5..]).join(" "))
}

// How many tiles each survey took, by `--stats`.
fn tile_counts(stdout: Str) -> List<Int> {
  stdout.lines().filter_map(line => line.cut_text(" tiles:").0.trim().to_int())
}

// The corner moves the ground against the tile boundaries, and across the origin.
test "it matches a model with no tiles, wherever the boundaries fall" (
  seed: u64,
  west: i32,
  south: i32,
) with scenarios {
  var rng = random.new(seed)
  rules = any_rules(edit rng)
  earlier = scatter(edit rng, Int(west) - 5 * rules.cell, Int(south) - 5 * rules.cell, rules.cell)
  later = scatter(edit rng, Int(west) - 4 * rules.cell, Int(south) - 6 * rules.cell, rules.cell)
  plain = plain_patches(earlier, later, rules)
  surveys = [survey_text(earlier), survey_text(later)]
  with_tool(() => {
    for size in tile_sizes {
      outcome = compare(surveys, "{options_for(rules)} --tile {size}")
      expect outcome.exit_code == 0
      expect table_rows(outcome.stdout) == expected_rows(plain, rules.cell)
      expect read_file("map.csv") == map_heading + expected_lines(1, 2, plain)
    }
  })
}

// The third date on is built in an earlier one's memory. With `--tile 64` a job is 16 tiles, so
// each search for spikes and each comparison is split.
test "it matches the model on five dates that each miss other ground" (seed: u64) with scenarios {
  set_time_limit(120s)
  var rng = random.new(seed)
  rules = any_rules(edit rng)
  var dates = List.filled_by(5, _ => islands(edit rng, rules.cell))
  if rng.below(2) == 0 { dates[rng.below(5)].truncate(1 + rng.below(39)) }

  var rows = List<Text>(), map = "{map_heading}", shared_lines = List<Text>()
  for from in 1..dates.size {
    plain = plain_patches(dates[from - 1], dates[from], rules)
    rows.append(expected_rows(plain, rules.cell))
    map.add(expected_lines(from, from + 1, plain))
    before = ground(dates[from - 1], rules)
    cells = ground(dates[from], rules).keys().count(position => before.has(position))
    shared_lines.push("Survey {from} to {from + 1}: {cells.with_noun("cell")} measured both times")
  }

  surveys = dates.map(points => survey_text(points))
  with_tool(() => {
    for size in [tile_sizes[Int(seed % 6)], 64] {
      outcome = compare(surveys, "{options_for(rules)} --stats --tile {size}")
      expect outcome.exit_code == 0
      expect table_rows(outcome.stdout) == rows
      expect read_file("map.csv") == map
      for line in shared_lines { expect outcome.stdout.contains(line) }
      expect tile_counts(outcome.stdout).count(tiles => tiles > 16) >= 4
    }
  })
}

test "the earliest empty date of five stops the run" (seed: u64) with scenarios {
  set_time_limit(120s)
  var rng = random.new(seed)
  rules = any_rules(edit rng)
  var surveys = List.filled_by(5, _ => survey_text(islands(edit rng, rules.cell)))
  earliest = rng.below(5)
  surveys[earliest].clear()
  if rng.below(2) == 0 { surveys[earliest + rng.below(5 - earliest)].clear() }

  with_tool(() => {
    for size in [tile_sizes[Int(seed % 6)], 64] {
      expect compare(surveys, "{options_for(rules)} --stats --tile {size}")
        == no_points_refusal(survey_names[earliest])
    }
  })
}

test "a season matches the model, wherever the boundaries fall" (seed: u64) with scenarios {
  set_time_limit(120s)
  var rng = random.new(seed)
  rules = any_rules(edit rng)
  min_area = rng.below(4 * rules.cell * rules.cell) / 1000
  dates = List.filled_by(2 + rng.below(4), _ => islands(edit rng, rules.cell))

  plain = plain_patches(dates[0], dates[dates.size - 1], rules)
  listed = plain.filter(patch => not is_small(patch, rules, 1000 * min_area))
  small = plain.filter(patch => is_small(patch, rules, 1000 * min_area))
  grounds = dates.map(points => ground(points, rules))
  var rows = expected_history("all", listed, grounds, rules)
  for i, patch in listed {
    rows.append(expected_history("{i + 1}", [patch], grounds, rules))
  }

  surveys = dates.map(points => survey_text(points))
  options = "{options_for(rules)} --min-area {meters_text(min_area)}"
  with_tool(() => {
    for size in [tile_sizes[Int(seed % 6)], 64] {
      outcome = season(surveys, "{options} --tile {size}")
      (comparison, rest) = outcome.stdout.cut_text("\nHistory since survey 1\n")
      expect outcome.exit_code == 0
      expect table_rows(comparison) == expected_rows(listed, rules.cell)
      expect read_file("map.csv") == map_heading + expected_lines(1, dates.size, listed)
      for line in expected_totals("", listed) + expected_totals("small ", small) {
        expect comparison.contains(line)
      }

      expect (rest is none) == listed.is_empty()
      if rest is some(text) {
        expect text.lines()[1..].map(line => line.words().list().join(" ")) == rows
      }
    }
  })
}

test "extra columns change nothing in the report or the map" (seed: u64) with scenarios {
  var rng = random.new(seed)
  surveys = List.filled_by(3, _ => survey_text(scatter(edit rng, -2500, -2500, 500)))
  exports = surveys.map(
    survey => survey.lines()
      .map(line => {
        "{line}{["", " ", " ,,갯벌", "\t-9999", " {rng.below(65_536)} 2"][rng.below(5)]}\n"
      })
      .join("")
  )

  options = "--error 0.01 --spike 0.05 --map map.csv --stats"
    + ["", " --season", " --min-area 0.5 --tile 2"][rng.below(3)]

  with_tool(() => {
    expected = compare(surveys, options)
    expected_map = read_file("map.csv")
    expect expected.exit_code == 0
    for texts in [surveys, exports] {
      write_file("map.csv", "")
      expect compare(texts, "{options} --extra-columns") == expected
      expect read_file("map.csv") == expected_map
    }
  })
}

test "repeating every point, in any order, changes no height and no patch" (seed: u64)
    with scenarios {
  var rng = random.new(seed)
  dates = List.filled_by(2, _ => scatter(edit rng, -2500, -2500, 500))
  var repeated = List.filled(2 + rng.below(3), dates[1]).flatten()
  rng.shuffle(edit repeated)
  (earlier, later) = (survey_text(dates[0]), survey_text(dates[1]))
  options = "--error 0 --spike {meters_text(rng.below(70))} --map map.csv"
  with_tool(() => {
    for first in [earlier, later] {
      rows = table_rows(compare([first, later], options).stdout)
      map = read_file("map.csv")
      outcome = compare([first, survey_text(repeated)], options)
      expect outcome.exit_code == 0
      expect table_rows(outcome.stdout) == rows and read_file("map.csv") == map
    }
  })
}
