// Which stray heights the command rejects as spikes, and which it keeps.
import server/scenarios { CommandResult }
import ../main { with_tool }
import ../sketch { tile_sizes }
import ./helpers { compare, march, row_of }

// README.md lists these. The ground hasn't changed in any of them.
table KeptStray  | points: Str                              | volume: Int {
  in_agreement   | "0 0 1\n0 0 1\n0 0 6\n0 0 6.2"           | 1_275_000_000
  most_of_a_cell | "0 0 1\n0 0 6\n0 0 6"                    | 1_250_000_000
  between_spikes | "0 0 1\n0 0 6\n0 0 15"                   | 1_250_000_000
  beside_a_stray | "0 0 1\n0.5 0 1\n1 0 4\n1.5 0 8\n2 0 15" | 750_000_000
  alone          | "0 0 6"                                  | 1_250_000_000
  left_alone     | "0 0 6\n0.5 0 1\n0.5 0 5\n1 0 1"         | 1_250_000_000
}

test "two birds in one cell aren't buildup" with scenarios {
  with_tool(() => {
    expect compare(["0 0 1\n", "0 0 15\n0 0 2\n0 0 1\n0 0 1\n0 0 1\n0 0 1\n"]).stdout
      .contains("buildup: 0 patches")
  })
}

test "a cell that lost a point is only kept if the rest agree" with scenarios {
  cells = [
    "0 0 15\n0 0 2\n0 0 1\n0 0 1\n0 0 1\n0 0 1\n",
    "10 0 1\n10 0 15\n10 0 1.3\n",
    "20 0 1\n20 0 1.3\n20 0 1.6\n",
    "30 0 1\n30 0 1.301\n30 0 -4\n30 0 1.15\n",
    "40 0 9\n40 0 1.1\n40 0 -4\n",
  ]

  expected = """
    Survey 1, a.xyz: 5 points read, 0 points and 0 cells rejected as spikes, 5 cells kept
    Survey 2, b.xyz: 19 points read, 13 points and 0 cells rejected as spikes, 3 cells kept

    Survey 1 to 2: 3 cells measured both times
    erosion: 0 patches, 0 cells, 0 mm3 (0.000 m3)
    buildup: 3 patches, 3 cells, 137500000 mm3 (0.138 m3)
    patch  kind     cells  volume_mm3  volume_m3  depth_m    west  south    east  north
        1  buildup      1    75000000      0.075    0.300  20.000  0.000  20.500  0.500
        2  buildup      1    37500000      0.038    0.150  10.000  0.000  10.500  0.500
        3  buildup      1    25000000      0.025    0.100  40.000  0.000  40.500  0.500

    """

  with_tool(() => {
    expect compare(["0 0 1\n10 0 1\n20 0 1\n30 0 1\n40 0 1\n", cells.join("")])
      == CommandResult { stdout: expected }
  })
}

test "a stray that's given twice isn't buildup" with scenarios {
  lines = "0 0 1\n0.1 0 1\n0.2 0 1\n0.3 0 2\n0.5 0 1\n"
  with_tool(() => {
    stdout = compare([lines, lines.repeat(2)]).stdout
    expect stdout.contains("buildup: 0 patches")
    expect stdout.contains("10 points read, 2 points and 0 cells rejected as spikes")
  })
}

test "points at one height are all spikes if they're at most half of their cell" with scenarios {
  cells = [
    "1 1 1 2", "2 1.1 1.1 2 1.1", "1 2 1 2", "0.5 1.1 1.12 0.5", "1 1 1 1.3 1.3", "1 2 2",
    "1 1 1 2 2.001",
  ]
  var earlier = "", later = ""
  for i, heights in cells {
    earlier.add("{10 * i} 0 1\n")
    for height in heights.words() { later.add("{10 * i} 0 {height}\n") }
  }

  expected = """
    Survey 1, a.xyz: 7 points read, 0 points and 0 cells rejected as spikes, 7 cells kept
    Survey 2, b.xyz: 30 points read, 10 points and 0 cells rejected as spikes, 6 cells kept
    Survey 3, c.xyz: 60 points read, 20 points and 0 cells rejected as spikes, 6 cells kept

    Survey 1 to 2: 6 cells measured both times
    erosion: 0 patches, 0 cells, 0 mm3 (0.000 m3)
    buildup: 5 patches, 5 cells, 432500000 mm3 (0.433 m3)
    patch  kind     cells  volume_mm3  volume_m3  depth_m    west  south    east  north
        1  buildup      1   250000000      0.250    1.000  50.000  0.000  50.500  0.500
        2  buildup      1   100000000      0.100    0.400  60.000  0.000  60.500  0.500
        3  buildup      1    30000000      0.030    0.120  40.000  0.000  40.500  0.500
        4  buildup      1    27500000      0.028    0.110  30.000  0.000  30.500  0.500
        5  buildup      1    25000000      0.025    0.100  10.000  0.000  10.500  0.500

    Survey 2 to 3: 6 cells measured both times
    erosion: 0 patches, 0 cells, 0 mm3 (0.000 m3)
    buildup: 0 patches, 0 cells, 0 mm3 (0.000 m3)

    """

  with_tool(() => {
    expect compare([earlier, later, later.repeat(2)]) == CommandResult { stdout: expected }
  })
}

test "two birds in cells side by side aren't buildup" with scenarios {
  expected = """
    Survey 1, a.xyz: 6 points read, 0 points and 0 cells rejected as spikes, 6 cells kept
    Survey 2, b.xyz: 6 points read, 0 points and 2 cells rejected as spikes, 4 cells kept

    Survey 1 to 2: 4 cells measured both times
    erosion: 0 patches, 0 cells, 0 mm3 (0.000 m3)
    buildup: 0 patches, 0 cells, 0 mm3 (0.000 m3)

    """

  with_tool(() => {
    expect compare([row_of("1 1 1 1 1 1"), row_of("1 1 15 4 1 1")])
      == CommandResult { stdout: expected }
  })
}

test "a steep bank only loses the cell beside its top" with scenarios {
  expected = """
    Survey 1, a.xyz: 7 points read, 0 points and 2 cells rejected as spikes, 5 cells kept
    Survey 2, b.xyz: 7 points read, 0 points and 2 cells rejected as spikes, 5 cells kept

    Survey 1 to 2: 5 cells measured both times
    erosion: 1 patch, 5 cells, 125000000 mm3 (0.125 m3)
    buildup: 0 patches, 0 cells, 0 mm3 (0.000 m3)
    patch  kind     cells  volume_mm3  volume_m3  depth_m   west  south   east  north
        1  erosion      5   125000000      0.125    0.100  0.000  0.000  2.500  0.500

    """

  with_tool(() => {
    expect compare([row_of("0 0 0.4 0.8 1.2 1.6 2"), row_of("-0.1 -0.1 0.3 0.7 1.1 1.5 1.9")])
      == CommandResult { stdout: expected }
  })
}

test "a cell at a spike's corner needs a neighbor within the limit" with scenarios {
  earlier = "-1 -1 1\n-0.5 -0.5 1\n0 0 1\n0.5 0.5 1\n1 1 1\n1.5 1.5 1\n"
    + "19 -1 1\n19.5 -0.5 1\n20 0 1\n20.5 0.5 1\n21 1 1\n21.5 1.5 1\n"
  later = "-1 -1 1\n-0.5 -0.5 15\n0 0 1.301\n0.5 0.5 1\n1 1 1\n1.5 1.5 1\n"
    + "19 -1 1\n19.5 -0.5 15\n20 0 1.3\n20.5 0.5 1\n21 1 1\n21.5 1.5 1\n"
  expected = """
    Survey 1, a.xyz: 12 points read, 0 points and 0 cells rejected as spikes, 12 cells kept
    Survey 2, b.xyz: 12 points read, 0 points and 5 cells rejected as spikes, 7 cells kept

    Survey 1 to 2: 7 cells measured both times
    erosion: 0 patches, 0 cells, 0 mm3 (0.000 m3)
    buildup: 1 patch, 1 cell, 75000000 mm3 (0.075 m3)
    patch  kind     cells  volume_mm3  volume_m3  depth_m    west  south    east  north
        1  buildup      1    75000000      0.075    0.300  20.000  0.000  20.500  0.500

    """

  with_tool(() => {
    expect compare([earlier, later], "--error 0.05 --tile {each(tile_sizes)}")
      == CommandResult { stdout: expected }
  })
}

test "a stray height that doesn't count as isolated shows up as buildup" with scenarios {
  stray = each(KeptStray.all)
  with_tool(() => {
    expect compare([march, stray.points], "--error 0.03").stdout
      .contains("buildup: 1 patch, 1 cell, {stray.volume} mm3")
  })
}

test "a survey whose points are all spikes shares no ground" with scenarios {
  with_tool(() => {
    outcome = compare([row_of("1 1"), each("0 0 1\n0 0 9\n", "0 0 1\n0.5 0 9\n")])
    expect outcome.exit_code == 0 and outcome.stdout.contains("0 cells measured both times")
  })
}
