// Exports with more columns than x y z, and their tabs and commas.
import server/scenarios { CommandResult, write_file }
import ../main { with_tool }
import ./helpers { compare, earlier_map, refusal, row_of, season }

const march_export = "0 0 1.00 2877 2\n0.5 0 1.00 96 2\n1 0 1.00 65535 9\n1.5 0 1.00 0 2\n"
const june_export = "0 0 0.90 310 2\n0.5 0 0.92 4021 2\n1 0 1.05 17 2\n1.5 0 1.10 1200 9\n"

fn empty_column_refusal(line: Int) -> CommandResult {
  refusal(1, "b.xyz:{line}: expected three numbers, x y z, but a tab leaves a column empty")
}

fn split_number_refusal(line: Int) -> CommandResult {
  refusal(1, "b.xyz:{line}: expected three numbers, x y z, but a comma may be inside one")
}

test "--extra-columns ignores what follows the height" with scenarios {
  expected = """
    Survey 1, a.xyz: 4 points read, 0 points and 0 cells rejected as spikes, 4 cells kept
    Survey 2, b.xyz: 4 points read, 0 points and 0 cells rejected as spikes, 4 cells kept

    Survey 1 to 2: 4 cells measured both times
    erosion: 1 patch, 2 cells, 45000000 mm3 (0.045 m3)
    buildup: 1 patch, 1 cell, 25000000 mm3 (0.025 m3)
    patch  kind     cells  volume_mm3  volume_m3  depth_m   west  south   east  north
        1  erosion      2    45000000      0.045    0.100  0.000  0.000  1.000  0.500
        2  buildup      1    25000000      0.025    0.100  1.500  0.000  2.000  0.500

    """

  with_tool(() => {
    expect compare([march_export, june_export], "--error 0.05 --extra-columns")
      == CommandResult { stdout: expected }
  })
}

test "a survey with three columns can be compared with an export" with scenarios {
  expected = """
    Survey 1, a.xyz: 3 points read, 0 points and 0 cells rejected as spikes, 3 cells kept
    Survey 2, b.csv: 3 points read, 0 points and 0 cells rejected as spikes, 3 cells kept

    Survey 1 to 2: 3 cells measured both times
    erosion: 0 patches, 0 cells, 0 mm3 (0.000 m3)
    buildup: 1 patch, 2 cells, 50000000 mm3 (0.050 m3)
    patch  kind     cells  volume_mm3  volume_m3  depth_m   west  south   east  north
        1  buildup      2    50000000      0.050    0.100  0.000  0.000  1.000  0.500

    """

  surveys: List<Text> = [
    "0 0 1.2\n0.5 0 1.15\n1 0 1.2\n",
    "x,y,z,intensity,place\r\n0,0,1.3,120,ground\r\n# 썰물\r\n0.5,0,1.25,,갯벌\r\n\r\n1,0,1.2,88,\r\n",
  ]

  with_tool(() => {
    expect compare(surveys, "--error 0.05 --extra-columns", ["a.xyz", "b.csv"])
      == CommandResult { stdout: expected }
  })
}

test "extra columns may hold times and numbers of any size" with scenarios {
  expected = """
    Survey 1, a.txt: 2 points read, 0 points and 0 cells rejected as spikes, 2 cells kept
    Survey 2, b.txt: 4 points read, 1 point and 0 cells rejected as spikes, 2 cells kept

    Survey 1 to 2: 2 cells measured both times
    erosion: 1 patch, 2 cells, 35000000 mm3 (0.035 m3)
    buildup: 0 patches, 0 cells, 0 mm3 (0.000 m3)
    patch  kind     cells  volume_mm3  volume_m3  depth_m        west        south        east        north
        1  erosion      2    35000000      0.035    0.080  270000.000  3930000.000  270001.000  3930000.500

    """

  surveys: List<Text> = [
    "270000.100\t3930000.100\t-1.000\t1799366400.123456789\t10:32:07\n270000.600\t3930000.100\t-1.000\t99999999999999999999999\t10:32:08\n",
    "270000.100 3930000.100 -1.0805 -9999\n270000.200 3930000.200 -1.080 nan\n270000.300 3930000.300 12.000 1e999\n270000.600 3930000.100 -1.06e0 5",
  ]

  with_tool(() => {
    expect compare(surveys, "--error 0.05 --extra-columns", ["a.txt", "b.txt"])
      == CommandResult { stdout: expected }
  })
}

test "--extra-columns applies to every survey of a season" with scenarios {
  expected = """
    Survey 1, a.xyz: 4 points read, 0 points and 0 cells rejected as spikes, 4 cells kept
    Survey 2, b.xyz: 3 points read, 0 points and 0 cells rejected as spikes, 3 cells kept
    Survey 3, c.xyz: 4 points read, 0 points and 0 cells rejected as spikes, 4 cells kept

    Survey 1 to 3: 4 cells measured both times
    erosion: 1 patch, 2 cells, 45000000 mm3 (0.045 m3)
    buildup: 0 patches, 0 cells, 0 mm3 (0.000 m3)
    small erosion: 0 patches, 0 cells, 0 mm3 (0.000 m3)
    small buildup: 1 patch, 1 cell, 25000000 mm3 (0.025 m3)
    patch  kind     cells  volume_mm3  volume_m3  depth_m   west  south   east  north
        1  erosion      2    45000000      0.045    0.100  0.000  0.000  1.000  0.500

    History since survey 1
    patch  survey  measured  changed    net_mm3  net_m3  mean_m
      all       2         1        1  -15000000  -0.015  -0.060
      all       3         2        2  -45000000  -0.045  -0.090
        1       2         1        1  -15000000  -0.015  -0.060
        1       3         2        2  -45000000  -0.045  -0.090

    """

  surveys: List<Text> = [
    "0 0 1.00\n0.5 0 1.00\n1 0 1.00\n1.5 0 1.00\n",
    "0 0 0.94 120 110 95\n1 0 1.00 118 109 90\n1.5 0 1.04 99 98 80\n",
    june_export,
  ]

  with_tool(() => {
    expect season(surveys, "--error 0.05 --extra-columns --min-area 0.5")
      == CommandResult { stdout: expected }
  })
}

test "a height with a unit is a bad line, even with --extra-columns" with scenarios {
  with_tool(() => {
    expect compare([march_export, "0.5 0 1.2 7\n0 0 1.2m 7\n"], "--error 0.05 --extra-columns")
      == refusal(1, "b.xyz:2: expected three numbers, x y z")
  })
}

test "the next column never stands in for an empty height between commas" with scenarios {
  with_tool(() => {
    expect compare(
      [march_export, "x,y,z,class\n0.5,0,1.2,7\n0,0,,7\n"],
      "--error 0.05 --extra-columns",
      ["a.xyz", "b.csv"],
    ) == refusal(1, "b.csv:3: expected three numbers, x y z")
  })
}

test "an intensity never stands in for an empty height between tabs" with scenarios {
  lines = List.filled_by(40, i => {
    "{100 + i / 2}.{5 * (i % 2)}\t200.0\t{if i == 29 { "" } else { "1.00" }}\t120\n"
  })

  options = "--error 0.05 --extra-columns"
  with_tool(() => {
    expect compare([row_of("1 1"), "0\t0\t\t120\t2\n0.5\t0\t\t120\t2\n"], options)
      == empty_column_refusal(1)
    expect compare([row_of("1 1"), "x\ty\tz\tintensity\n{lines.join("")}"], options)
      == empty_column_refusal(31)
  })
}

test "a tab can't come before x, but can before a comment or after a height" with scenarios {
  with_tool(() => {
    expect compare([row_of("1 1"), "\t# low tide\n\t\t\n0\t0\t1\t\t\n\t0\t1.2\t120\n"])
      == empty_column_refusal(4)
  })
}

test "a decimal comma or a thousands separator doesn't change a height" with scenarios {
  line = each("200001\t4000000\t1,99\n", "270,000.25\t3,930,000.25\t1.00\n")
  with_tool(() => {
    expect compare([row_of("1 1"), "200000\t4000000\t2\n{line}"], "--error 0.05 --extra-columns")
      == split_number_refusal(2)
  })
}

test "tabs and commas are harmless after a point, or in a line with no more columns"
    with scenarios {
  later = "0\t0\t1.2\t\t2\n0.5,0 1.2 \n1 0 1.2 mud, soft\n1.5,\t0,\t1.2,\t7\n  2,0,1.2 1,99\n"
  expected = """
    Survey 1, a.xyz: 5 points read, 0 points and 0 cells rejected as spikes, 5 cells kept
    Survey 2, b.xyz: 5 points read, 0 points and 0 cells rejected as spikes, 5 cells kept

    Survey 1 to 2: 5 cells measured both times
    erosion: 0 patches, 0 cells, 0 mm3 (0.000 m3)
    buildup: 1 patch, 5 cells, 250000000 mm3 (0.250 m3)
    patch  kind     cells  volume_mm3  volume_m3  depth_m   west  south   east  north
        1  buildup      5   250000000      0.250    0.200  0.000  0.000  2.500  0.500

    """

  with_tool(() => {
    write_file("m.csv", earlier_map.replace("\n", "\r\n"))
    expect compare([row_of("1 1 1 1 1"), later], "--error 0.05 --extra-columns --map m.csv")
      == CommandResult { stdout: expected }
  })
}

test "a fourth column is refused without --extra-columns" with scenarios {
  with_tool(() => {
    expect compare(["0 0 1.00\n0.5 0 1.00\n1 0 1.00\n1.5 0 1.00\n", june_export])
      == refusal(1, "b.xyz:1: expected three numbers, x y z")
  })
}

test "a good export isn't blamed for a season's bad last survey" with scenarios {
  with_tool(() => {
    expect season([march_export, june_export, "0 0\n"], "--error 0 --extra-columns")
      == refusal(1, "c.xyz:1: expected three numbers, x y z")
  })
}
