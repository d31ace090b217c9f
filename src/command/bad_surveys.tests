// Surveys that stop a run, because they are missing, have no points or have a bad line.
import server/scenarios { CommandResult, read_file, run_command, write_file }
import ../main { with_tool }
import ./helpers { compare, june, march, meters_text, no_points_refusal, refusal, row_of, season }

test "a missing survey is refused" with scenarios {
  with_tool(() => {
    expect run_command("--error 0 march july") == refusal(2, "july: no such file or folder")
  })
}

test "a season doesn't take its own emptied report for the last survey" with scenarios {
  with_tool(() => {
    write_file("report.txt", "")
    expect run_command("--error 0.05 --season march june report.txt")
      == no_points_refusal("report.txt")
  })
}

test "an empty survey in the middle of a season stops it" with scenarios {
  with_tool(() => {
    surveys: List<Text> = [row_of("1 1"), "", row_of("0.9 0.9"), row_of("1.1 1"), row_of("0.8 0.8")]
    expect season(surveys) == no_points_refusal("b.xyz")
  })
}

test "a file that only says Not Found is reported before a later bad line" with scenarios {
  with_tool(() => {
    expect season([row_of("1 1"), "Not Found\n", "0 0 x\n"]) == no_points_refusal("b.xyz")
  })
}

test "a survey with no points stops the run on any date, whatever else it holds" with scenarios {
  text = each("", "\n \t\r\n", "\u{feff}", "x y z", "x,y,z\n# 0 0 1\n")
  names = each("nothing march june", "march nothing june", "march june nothing")
  options = each("", "--season", "--extra-columns")
  with_tool(() => {
    write_file("nothing", text)
    expect run_command("--error 0 {options} --map m.csv {names}") == no_points_refusal("nothing")
    expect read_file("m.csv") is none
  })
}

test "a bad line in the last survey stops the whole report" with scenarios {
  with_tool(() => {
    expect compare([march, june, "0 0 1\n\n0 1 -9999\n"], "--error 0")
      == refusal(1, "c.xyz:3: a height must be from -500 m to 9,000 m")
  })
}

test "a no-data mark of -999 isn't erosion" with scenarios {
  with_tool(() => {
    expect compare([row_of("1 1"), row_of("-999 -999")])
      == refusal(1, "b.xyz:1: a height must be from -500 m to 9,000 m")
  })
}

test "a no-data mark is refused after good lines of the same shape" with scenarios {
  lines = List.filled_by(48, i => {
    "{meters_text(100_000 + 500 * i)} 200.000 {if i is 29 | 30 { "-999" } else { "-100" }}.000\n"
  })

  with_tool(() => {
    expect compare([row_of("1 1"), lines.join("")])
      == refusal(1, "b.xyz:30: a height must be from -500 m to 9,000 m")
  })
}

test "the lowest and the highest heights are ground" with scenarios {
  expected = """
    Survey 1, a.xyz: 3 points read, 0 points and 0 cells rejected as spikes, 3 cells kept
    Survey 2, b.xyz: 3 points read, 0 points and 0 cells rejected as spikes, 3 cells kept

    Survey 1 to 2: 3 cells measured both times
    erosion: 1 patch, 1 cell, 50000000 mm3 (0.050 m3)
    buildup: 1 patch, 1 cell, 25000000 mm3 (0.025 m3)
    patch  kind     cells  volume_mm3  volume_m3  depth_m    west  south    east  north
        1  erosion      1    50000000      0.050    0.200  10.000  0.000  10.500  0.500
        2  buildup      1    25000000      0.025    0.100   0.000  0.000   0.500  0.500

    """

  with_tool(() => {
    write_file("empty.csv", "")
    expect compare(
      ["0 0 -500\n10 0 9000\n20 0 -500.0004\n", "0 0 -499.9\n10 0 8999.8\n20 0 -500.000\n"],
      "--error 0.05 --map empty.csv",
    ) == CommandResult { stdout: expected }
  })
}

test "a survey that isn't lines of text is refused at its first line" with scenarios {
  with_tool(() => {
    write_file("returns", "# June\r0 0 0.9\r0.5 0 0.9\r")
    write_file("zeros", List.filled(4096, u8(0)))
    for name in ["returns", "zeros"] {
      expect run_command("--error 0 march {name}")
        == refusal(1, "{name}:1: expected text, in lines that end with LF or CR LF")
    }
  })
}

test "lines are numbered across the pieces of a long file" with scenarios {
  with_tool(() => {
    comments = "#{"-".repeat(998)}\n".repeat(600)
    expect compare([march, "{comments}1 2\n{comments}3\n"], "--error 0")
      == refusal(1, "b.xyz:601: expected three numbers, x y z")
  })
}
