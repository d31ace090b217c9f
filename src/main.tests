// These tests run the real main on a simulated machine. So do those in command/, by subject.
import server/scenarios { CommandResult, run_command, start_command }
import ./command/helpers { compare, june, march, refusal }

// The machine starts with two surveys, named march and june.
pub fn with_tool(scene: fn()) {
  scenarios.run(main, autostart: false, files: [("march", march), ("june", june)], scene)
}

table Mistake    | arguments: Str                  | message: Str {
  no_error       | "march june"                    | "--error is needed"
  one_survey     | "--error 0 march"               | "name at least two surveys"
  negative_error | "--error -1 march june"         | "--error: can't be negative"
  empty_cell     | "--error 0 --cell 0 march june" | "--cell: must be from 0.001 to 1000000000"
  odd_tile       | "--error 0 --tile 3 march june" | "--tile: must be a power of two up to 64"
}

test "each survey is compared with the next" with scenarios {
  expected = """
    Survey 1, march: 5 points read, 0 points and 0 cells rejected as spikes, 5 cells kept
    Survey 2, june: 5 points read, 0 points and 0 cells rejected as spikes, 5 cells kept
    Survey 3, june: 5 points read, 0 points and 0 cells rejected as spikes, 5 cells kept

    Survey 1 to 2: 4 cells measured both times
    erosion: 1 patch, 2 cells, 45000000 mm3 (0.045 m3)
    buildup: 1 patch, 1 cell, 25000000 mm3 (0.025 m3)
    patch  kind     cells  volume_mm3  volume_m3  depth_m   west  south   east  north
        1  erosion      2    45000000      0.045    0.100  0.000  0.000  1.000  0.500
        2  buildup      1    25000000      0.025    0.100  1.500  0.000  2.000  0.500

    Survey 2 to 3: 5 cells measured both times
    erosion: 0 patches, 0 cells, 0 mm3 (0.000 m3)
    buildup: 0 patches, 0 cells, 0 mm3 (0.000 m3)

    """

  with_tool(() => {
    expect run_command("--error 0.03 march june june") == CommandResult { stdout: expected }
  })
}

test "--stats says how the tiles were found" with scenarios {
  with_tool(() => {
    back = "0 0 1\n0.5 0 1\n1 0 1\n0 0 1\n0 0 1\n0 0 1\n"
    expect compare([back, june], "--error 0 --tile 2 --stats").stdout.lines()[1]
      == "  2 tiles: 3 points in the last tile used, 1 by a link, 2 by a lookup"
  })
}

test "a wrong command line is refused" with scenarios {
  mistake = each(Mistake.all)
  with_tool(() => {
    expect run_command(mistake.arguments) == refusal(2, "{mistake.message} (see --help)")
  })
}

test "a reader that goes away ends the tool with 141" with scenarios {
  with_tool(() => {
    process = start_command("--error 0 march june")
    process.close_output()
    expect process.wait_for_exit(1m) == 141
  })
}
