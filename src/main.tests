// These tests run the real main on a simulated machine.
import random
import server/scenarios {
  CommandResult, check_all_or_nothing, read_file, run_command, start_command, write_file,
}
import ./model { PlainPatch, Rules, plain_patches }
import ./sketch { tile_sizes }

const march = "x y z\n0 0 1.00\n0.5 0 1.00\n1 0 1.00\n1.5 0 1.00\n2 0 1.00\n"
const june = "0,0,0.90\n0.5,0,0.92\n1,0,1.03\n1.5,0,1.10\n2.5,0,1.20\n"

fn with_tool(scene: fn()) {
  scenarios.run(main, autostart: false, files: [("march", march), ("june", june)], scene)
}

fn refusal(exit_code: u8, message: Str) -> CommandResult {
  CommandResult { exit_code, stderr: "mudflat: {message}\n" }
}

test "each survey is compared with the next" with scenarios {
  expected = """
    Survey 1, march: 5 points read, 0 points and 0 cells rejected as spikes, 5 cells kept
    Survey 2, june: 5 points read, 0 points and 0 cells rejected as spikes, 5 cells kept
    Survey 3, june: 5 points read, 0 points and 0 cells rejected as spikes, 5 cells kept

    Survey 1 to 2: 4 cells measured both times
    erosion: 1 patch, 2 cells, 45000000 mm3 (0.045 m3)
    buildup: 1 patch, 1 cell, 25000000 mm3 (0.025 m3)
    patch  kind     cells  volume_mm3  volume_m3  depth_m   west  south   east  north
        1  erosion      2    45000000      0.045    0.100  0.000  0.000  1.000  0.500
        2  buildup      1    25000000      0.025    0.100  1.500  0.000  2.000  0.500

    Survey 2 to 3: 5 cells measured both times
    erosion: 0 patches, 0 cells, 0 mm3 (0.000 m3)
    buildup: 0 patches, 0 cells, 0 mm3 (0.000 m3)

    """

  with_tool(() => {
    expect run_command("--error 0.03 march june june") == CommandResult { stdout: expected }
  })
}

test "--stats says how the tiles were found" with scenarios {
  with_tool(() => {
    write_file("back", "0 0 1\n0.5 0 1\n1 0 1\n0 0 1\n0 0 1\n0 0 1\n")
    expect run_command("--error 0 --tile 2 --stats back june").stdout.lines()[1]
      == "  2 tiles: 3 points in the last tile used, 1 by a link, 2 by a lookup"
  })
}

test "an empty survey shares no ground" with scenarios {
  with_tool(() => {
    write_file("empty", "")
    expect run_command("--error 0 march empty").stdout.contains("0 cells measured both times")
  })
}

test "a bad line in the last survey stops the whole report" with scenarios {
  with_tool(() => {
    write_file("bad", "0 0 1\n\n0 1 -9999\n")
    expect run_command("--error 0 march june bad")
      == refusal(1, "bad:3: a height must be within 9,000 m of 0")
  })
}

test "lines are numbered across the pieces of a long file" with scenarios {
  with_tool(() => {
    comments = "#{"-".repeat(998)}\n".repeat(600)
    write_file("long", "{comments}1 2\n{comments}3\n")
    expect run_command("--error 0 march long")
      == refusal(1, "long:601: expected three numbers, x y z")
  })
}

test "the map lists every changed cell" with scenarios {
  expected = """
    from,to,patch,west,south,change_mm
    1,2,1,0.000,0.000,-100
    1,2,1,0.500,0.000,-80
    1,2,2,1.500,0.000,100
    2,3,1,0.000,0.000,100
    2,3,1,0.500,0.000,80
    2,3,2,1.500,0.000,-100

    """

  with_tool(() => {
    expect run_command("--error 0.03 --map map.csv march june march")
      == run_command("--error 0.03 march june march")
    expect read_file("map.csv") == expected
  })
}

test "the map never replaces a survey" with scenarios {
  with_tool(() => {
    expect run_command("--error 0 --map ./june march june")
      == refusal(2, "--map would overwrite june")
    expect read_file("june") == june
  })
}

test "a bad survey leaves an earlier map alone" with scenarios {
  with_tool(() => {
    write_file("map.csv", "earlier")
    write_file("bad", "1\n")
    expect run_command("--error 0 --map map.csv march june bad").exit_code == 1
    expect read_file("map.csv") == "earlier"
  })
}

test "a map that can't be written fails the run" with scenarios {
  with_tool(() => {
    expect run_command("--error 0 --map nowhere/map.csv march june")
      == refusal(3, "nowhere/map.csv: no such file or folder")
  })
}

test "whatever fails, the map is the old one or the new one" with scenarios {
  with_tool(() => {
    write_file("map.csv", "earlier")
    check_all_or_nothing("--error 0 --map map.csv march june")
  })
}

table Mistake    | arguments: Str                  | message: Str {
  no_error       | "march june"                    | "--error is needed"
  one_survey     | "--error 0 march"               | "name at least two surveys"
  negative_error | "--error -1 march june"         | "--error: can't be negative"
  empty_cell     | "--error 0 --cell 0 march june" | "--cell: must be from 0.001 to 1000000000"
  odd_tile       | "--error 0 --tile 3 march june" | "--tile: must be a power of two up to 64"
}

test "a wrong command line is refused" with scenarios {
  mistake = each(Mistake.all)
  with_tool(() => {
    expect run_command(mistake.arguments) == refusal(2, "{mistake.message} (see --help)")
  })
}

test "a missing survey is refused" with scenarios {
  with_tool(() => {
    expect run_command("--error 0 march july") == refusal(2, "july: no such file or folder")
  })
}

test "a reader that goes away ends the tool with 141" with scenarios {
  with_tool(() => {
    process = start_command("--error 0 march june")
    process.close_output()
    expect process.wait_for_exit(1m) == 141
  })
}

// Scatters points over ten by ten cells, thinly or thickly, with a spike now and then.
fn scatter(edit rng: random.Rng, west: Int, south: Int, cell: Int) -> List<(Int, Int, Int)> {
  List.filled_by(20 + rng.below(300), _ => {
    height = if rng.below(12) == 0 { rng.below(401) - 200 } else { rng.below(41) - 20 }
    (west + rng.below(10 * cell), south + rng.below(10 * cell), height)
  })
}

fn meters_text(millimeters: Int) -> Text { (F64(millimeters) / 1000.0).to_fixed(3) }

fn survey_text(points: [(Int, Int, Int)]) -> Text {
  points.map(((x, y, z)) => "{meters_text(x)} {meters_text(y)} {meters_text(z)}\n").join("")
}

fn expected_map(plain: [PlainPatch]) -> Text {
  var text = "from,to,patch,west,south,change_mm\n"
  for i, patch in plain {
    for (south, west, change) in patch.cells {
      text.add("1,2,{i + 1},{meters_text(west)},{meters_text(south)},{change}\n")
    }
  }

  text
}

// The table's rows, without the rounded volume.
fn expected_rows(plain: [PlainPatch], cell: Int) -> List<Text> {
  List.filled_by(plain.size, i => {
    cells = plain[i].cells
    kind = if cells[0].2 < 0 { "erosion" } else { "buildup" }
    depths = cells.map(c => c.2.abs()).sorted()
    xs = cells.map(c => c.1).sorted()
    ys = cells.map(c => c.0).sorted()
    last = cells.size - 1
    lengths = [depths[last], xs[0], ys[0], xs[last] + cell, ys[last] + cell].map(meters_text)
    "{i + 1} {kind} {cells.size} {plain[i].volume} {lengths.join(" ")}"
  })
}

fn table_rows(stdout: Str) -> List<Text> {
  rows = stdout.lines()
    .map(line => line.words().list())
    .filter(words => { words.first() is some(word) and word.to_int() is not none })

  rows.map(words => (words[..4] + words[5..]).join(" "))
}

// The corner moves the ground against the tile boundaries, and across the origin.
test "it matches a model with no tiles, wherever the boundaries fall" (
  seed: u64,
  west: i32,
  south: i32,
) with scenarios {
  var rng = random.new(seed)
  rules = Rules { cell: 1 + rng.below(700), spike: 10 + rng.below(60), error: rng.below(20) }
  earlier = scatter(edit rng, Int(west) - 5 * rules.cell, Int(south) - 5 * rules.cell, rules.cell)
  later = scatter(edit rng, Int(west) - 4 * rules.cell, Int(south) - 6 * rules.cell, rules.cell)
  plain = plain_patches(earlier, later, rules)
  options = "--cell {meters_text(rules.cell)} --spike {meters_text(rules.spike)}"
    + " --error {meters_text(rules.error)} --map map.csv"

  with_tool(() => {
    write_file("earlier", survey_text(earlier))
    write_file("later", survey_text(later))
    for size in tile_sizes {
      outcome = run_command("{options} --tile {size} earlier later")
      expect outcome.exit_code == 0
      expect table_rows(outcome.stdout) == expected_rows(plain, rules.cell)
      expect read_file("map.csv") == expected_map(plain)
    }
  })
}
