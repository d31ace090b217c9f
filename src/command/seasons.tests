// What `--season` compares, its history, and how it fails.
import server/scenarios { CommandResult, check_all_or_nothing, read_file, run_command, write_file }
import ../main { with_tool }
import ./helpers { compare, earlier_map, map_heading, refusal, row_of, season }

test "a season finds slow change, and not what came and went" with scenarios {
  with_tool(() => {
    surveys = [row_of("1 1 1"), row_of("1.03 1 0.8"), row_of("1.06 1 1")]
    outcome = season(surveys, "--error 0.05 --map m.csv")
    expect outcome.stdout.lines().filter(line => line.contains("both times"))
      == ["Survey 1 to 3: 3 cells measured both times"]
    expect read_file("m.csv") == "{map_heading}1,3,1,0.000,0.000,60\n"
  })
}

test "a season describes every survey as usual, in the order named" with scenarios {
  with_tool(() => {
    surveys = List.filled_by(4, i => row_of("1 ".repeat(3 * i + 1)))
    options = "--error 0 --tile 2 --stats"
    expect season(surveys, options).stdout.lines()[..9]
      == compare(surveys, options).stdout.lines()[..9]
  })
}

test "a season with only small patches ends with their totals" with scenarios {
  expected = """
    Survey 1, a.xyz: 3 points read, 0 points and 0 cells rejected as spikes, 3 cells kept
    Survey 2, b.xyz: 3 points read, 0 points and 0 cells rejected as spikes, 3 cells kept

    Survey 1 to 2: 3 cells measured both times
    erosion: 0 patches, 0 cells, 0 mm3 (0.000 m3)
    buildup: 0 patches, 0 cells, 0 mm3 (0.000 m3)
    small erosion: 0 patches, 0 cells, 0 mm3 (0.000 m3)
    small buildup: 1 patch, 2 cells, 50000000 mm3 (0.050 m3)

    """

  with_tool(() => {
    expect season([row_of("1 1 1"), row_of("1.1 1.1 1")], "--error 0.05 --min-area 0.75")
      == CommandResult { stdout: expected }
  })
}

test "a season's history says when each patch grew" with scenarios {
  surveys: List<Text> = [
    row_of("1 1 1 1"),
    row_of("1.03 1.03 1 0.98"),
    "0 0 1.06\n1 0 1\n1.5 0 0.95\n",
    row_of("1.09 1.09 1 0.93"),
  ]

  expected = """
    Survey 1, a.xyz: 4 points read, 0 points and 0 cells rejected as spikes, 4 cells kept
    Survey 2, b.xyz: 4 points read, 0 points and 0 cells rejected as spikes, 4 cells kept
    Survey 3, c.xyz: 3 points read, 0 points and 0 cells rejected as spikes, 3 cells kept
    Survey 4, d.xyz: 4 points read, 0 points and 0 cells rejected as spikes, 4 cells kept

    Survey 1 to 4: 4 cells measured both times
    erosion: 1 patch, 1 cell, 17500000 mm3 (0.018 m3)
    buildup: 1 patch, 2 cells, 45000000 mm3 (0.045 m3)
    patch  kind     cells  volume_mm3  volume_m3  depth_m   west  south   east  north
        1  buildup      2    45000000      0.045    0.090  0.000  0.000  1.000  0.500
        2  erosion      1    17500000      0.018    0.070  1.500  0.000  2.000  0.500

    History since survey 1
    patch  survey  measured  changed    net_mm3  net_m3  mean_m
      all       2         3        0          0   0.000   0.000
      all       3         2        1   15000000   0.015   0.030
      all       4         3        3   27500000   0.028   0.037
        1       2         2        0          0   0.000   0.000
        1       3         1        1   15000000   0.015   0.060
        1       4         2        2   45000000   0.045   0.090
        2       2         1        0          0   0.000   0.000
        2       3         1        0          0   0.000   0.000
        2       4         1        1  -17500000  -0.018  -0.070

    """

  with_tool(() => { expect season(surveys) == CommandResult { stdout: expected } })
}

test "a history doesn't count what a survey missed or rejected" with scenarios {
  surveys: List<Text> = [
    row_of("1 1 1 1 1") + "3 0 1\n",
    "0 0 1\n0 0 9\n",
    row_of("0.9 0.9 9 0.9 0.9 0.9 0.9"),
    row_of("1.1 0.9 1.05 0.95 1 1 1"),
    row_of("0.8 0.8 0.8 0.8 0.8 0.8"),
  ]

  expected = """
    Survey 1, a.xyz: 6 points read, 0 points and 0 cells rejected as spikes, 6 cells kept
    Survey 2, b.xyz: 2 points read, 2 points and 0 cells rejected as spikes, 0 cells kept
    Survey 3, c.xyz: 7 points read, 0 points and 1 cell rejected as spikes, 6 cells kept
    Survey 4, d.xyz: 7 points read, 0 points and 0 cells rejected as spikes, 7 cells kept
    Survey 5, e.xyz: 6 points read, 0 points and 0 cells rejected as spikes, 6 cells kept

    Survey 1 to 5: 5 cells measured both times
    erosion: 1 patch, 5 cells, 250000000 mm3 (0.250 m3)
    buildup: 0 patches, 0 cells, 0 mm3 (0.000 m3)
    patch  kind     cells  volume_mm3  volume_m3  depth_m   west  south   east  north
        1  erosion      5   250000000      0.250    0.200  0.000  0.000  2.500  0.500

    History since survey 1
    patch  survey  measured  changed     net_mm3  net_m3  mean_m
      all       2         0        0           -       -       -
      all       3         4        4  -100000000  -0.100  -0.100
      all       4         5        2           0   0.000   0.000
      all       5         5        5  -250000000  -0.250  -0.200
        1       2         0        0           -       -       -
        1       3         4        4  -100000000  -0.100  -0.100
        1       4         5        2           0   0.000   0.000
        1       5         5        5  -250000000  -0.250  -0.200

    """

  with_tool(() => { expect season(surveys) == CommandResult { stdout: expected } })
}

test "a history only follows the listed patches" with scenarios {
  surveys = [
    row_of("1 1 1") + row_of("1 1 1", 10_000) + row_of("1 1", 20_000) + row_of("1 1 1", 30_000),
    row_of("0.949 1 1") + row_of("1.2 1.2", 20_000) + row_of("0.5 0.5 0.5", 30_000),
    row_of("1.1 1.1 1.1")
      + row_of("0.8 0.8 0.8", 10_000)
      + row_of("1.4 1.4", 20_000)
      + row_of("1 1 1", 30_000),
  ]

  expected = """
    Survey 1, a.xyz: 11 points read, 0 points and 0 cells rejected as spikes, 11 cells kept
    Survey 2, b.xyz: 8 points read, 0 points and 0 cells rejected as spikes, 8 cells kept
    Survey 3, c.xyz: 11 points read, 0 points and 0 cells rejected as spikes, 11 cells kept

    Survey 1 to 3: 11 cells measured both times
    erosion: 1 patch, 3 cells, 150000000 mm3 (0.150 m3)
    buildup: 1 patch, 3 cells, 75000000 mm3 (0.075 m3)
    small erosion: 0 patches, 0 cells, 0 mm3 (0.000 m3)
    small buildup: 1 patch, 2 cells, 200000000 mm3 (0.200 m3)
    patch  kind     cells  volume_mm3  volume_m3  depth_m    west  south    east  north
        1  erosion      3   150000000      0.150    0.200  10.000  0.000  11.500  0.500
        2  buildup      3    75000000      0.075    0.100   0.000  0.000   1.500  0.500

    History since survey 1
    patch  survey  measured  changed     net_mm3  net_m3  mean_m
      all       2         3        1   -12750000  -0.013  -0.017
      all       3         6        6   -75000000  -0.075  -0.050
        1       2         0        0           -       -       -
        1       3         3        3  -150000000  -0.150  -0.200
        2       2         3        1   -12750000  -0.013  -0.017
        2       3         3        3    75000000   0.075   0.100

    """

  with_tool(() => {
    expect season(surveys, "--error 0.05 --min-area 0.501 --map m.csv")
      == CommandResult { stdout: expected }
  })
}

test "a history rounds halves away from zero, and has no -0.000" with scenarios {
  heights = [
    "1 1 1 1",
    "0.989 1 1 1",
    "0.95 1 1 1",
    "1.05 1 1 1",
    "0.979 1.02 1 1",
    "0.96 0.96 0.96 0.97",
  ]
  expected = """
    Survey 1, a.xyz: 4 points read, 0 points and 0 cells rejected as spikes, 4 cells kept
    Survey 2, b.xyz: 4 points read, 0 points and 0 cells rejected as spikes, 4 cells kept
    Survey 3, c.xyz: 4 points read, 0 points and 0 cells rejected as spikes, 4 cells kept
    Survey 4, d.xyz: 4 points read, 0 points and 0 cells rejected as spikes, 4 cells kept
    Survey 5, e.xyz: 4 points read, 0 points and 0 cells rejected as spikes, 4 cells kept
    Survey 6, f.xyz: 4 points read, 0 points and 0 cells rejected as spikes, 4 cells kept

    Survey 1 to 6: 4 cells measured both times
    erosion: 1 patch, 4 cells, 1500000 mm3 (0.002 m3)
    buildup: 0 patches, 0 cells, 0 mm3 (0.000 m3)
    small erosion: 0 patches, 0 cells, 0 mm3 (0.000 m3)
    small buildup: 0 patches, 0 cells, 0 mm3 (0.000 m3)
    patch  kind     cells  volume_mm3  volume_m3  depth_m   west  south   east  north
        1  erosion      4     1500000      0.002    0.040  0.000  0.000  0.400  0.100

    History since survey 1
    patch  survey  measured  changed   net_mm3  net_m3  mean_m
      all       2         4        1   -110000   0.000  -0.003
      all       3         4        1   -500000  -0.001  -0.013
      all       4         4        1    500000   0.001   0.013
      all       5         4        2    -10000   0.000   0.000
      all       6         4        4  -1500000  -0.002  -0.038
        1       2         4        1   -110000   0.000  -0.003
        1       3         4        1   -500000  -0.001  -0.013
        1       4         4        1    500000   0.001   0.013
        1       5         4        2    -10000   0.000   0.000
        1       6         4        4  -1500000  -0.002  -0.038

    """

  with_tool(() => {
    expect season(
      heights.map(row => row_of(row, cell: 100)),
      "--error 0.01 --cell 0.1 --min-area 0",
    ) == CommandResult { stdout: expected }
  })
}

test "a bad middle survey is reported before a bad last one" with scenarios {
  with_tool(() => {
    expect season([row_of("1 1"), row_of("1 1 -999"), "0 0 x\n"])
      == refusal(1, "b.xyz:3: a height must be from -500 m to 9,000 m")
  })
}

test "whichever surveys fail, a season fails as other runs do, and keeps the map" with scenarios {
  names = List.filled_by(4, i => "{each("good", "bad", "empty", "missing")}{i}")
  culprit = names.first_where(name => not name.starts_with("good")) else return
  with_tool(() => {
    for i in 0..names.size {
      write_file("good{i}", row_of("{i}"))
      write_file("empty{i}", "")
      write_file("bad{i}", "1\n")
    }

    write_file("m.csv", earlier_map)
    outcome = run_command("--error 0 --season --map m.csv {names.join(" ")}")
    expect outcome.stdout == "" and outcome.stderr.contains(culprit)
    expect outcome == run_command("--error 0 {names.join(" ")}")
    expect read_file("m.csv") == earlier_map
  })
}

test "whatever fails in a season, the map is the old one or the new one" with scenarios {
  with_tool(() => {
    write_file("map.csv", earlier_map)
    check_all_or_nothing("--error 0 --season --map map.csv march march june")
  })
}
