// What `--min-area` leaves out of the report and the map.
import server/scenarios { CommandResult, read_file, run_command }
import ../main { with_tool }
import ../sketch { tile_sizes }
import ./helpers { compare, map_heading, refusal, row_of }

// Four cells around the origin, and a row that starts 10 m east of it.
fn square_and_row(height: Str, row: Str) -> Text {
  "-0.5 -0.5 {height}\n0 -0.5 {height}\n-0.5 0 {height}\n0 0 {height}\n{row_of(row, 10_000)}"
}

test "small patches are only counted, and the rest are numbered from 1" with scenarios {
  expected = """
    Survey 1, a.xyz: 8 points read, 0 points and 0 cells rejected as spikes, 8 cells kept
    Survey 2, b.xyz: 8 points read, 0 points and 0 cells rejected as spikes, 8 cells kept
    Survey 3, c.xyz: 8 points read, 0 points and 0 cells rejected as spikes, 8 cells kept

    Survey 1 to 2: 8 cells measured both times
    erosion: 0 patches, 0 cells, 0 mm3 (0.000 m3)
    buildup: 1 patch, 4 cells, 60000000 mm3 (0.060 m3)
    small erosion: 1 patch, 3 cells, 150000000 mm3 (0.150 m3)
    small buildup: 1 patch, 1 cell, 20000000 mm3 (0.020 m3)
    patch  kind     cells  volume_mm3  volume_m3  depth_m    west   south   east  north
        1  buildup      4    60000000      0.060    0.060  -0.500  -0.500  0.500  0.500

    Survey 2 to 3: 8 cells measured both times
    erosion: 1 patch, 4 cells, 100000000 mm3 (0.100 m3)
    buildup: 0 patches, 0 cells, 0 mm3 (0.000 m3)
    small erosion: 0 patches, 0 cells, 0 mm3 (0.000 m3)
    small buildup: 0 patches, 0 cells, 0 mm3 (0.000 m3)
    patch  kind     cells  volume_mm3  volume_m3  depth_m    west  south    east  north
        1  erosion      4   100000000      0.100    0.100  10.000  0.000  12.000  0.500

    """

  surveys = [
    square_and_row("1", "1 1 1 1"),
    square_and_row("1.06", "0.8 0.8 0.8 1.08"),
    square_and_row("1.06", "0.7 0.7 0.7 0.98"),
  ]

  with_tool(() => {
    expect compare(surveys, "--error 0.05 --min-area 1 --tile {each(tile_sizes)}")
      == CommandResult { stdout: expected }
  })
}

test "the map leaves small patches out" with scenarios {
  with_tool(() => {
    options = "--error 0.05 --min-area 0.5 --map m.csv"
    expect compare([row_of("1 1 1 1"), row_of("1.3 1 0.9 0.9")], options).exit_code == 0
    expect read_file("m.csv") == "{map_heading}1,2,1,1.000,0.000,-100\n1,2,1,1.500,0.000,-100\n"
  })
}

test "--min-area is from 0 to a billion, with at most three decimal places" with scenarios {
  with_tool(() => {
    for (area, small) in [("0", "0 patches"), ("1000000000", "1 patch")] {
      expect run_command("--error 0.05 --min-area {area} march june").stdout
        .contains("small erosion: {small},")
    }

    for area in ["-0.001", "1000000000.001"] {
      expect run_command("--error 0.05 --min-area {area} march june")
        == refusal(2, "--min-area: must be from 0 to 1000000000 (see --help)")
    }

    for area in ["0.0625", "wide"] {
      expect compare([row_of("1 1"), row_of("1 1")], "--error 0.05 --min-area {area}")
        == refusal(2, "--min-area has to be a number with at most 3 decimal places (see --help)")
    }
  })
}
