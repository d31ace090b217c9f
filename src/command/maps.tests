// What `--map` writes, and which files it may replace.
import file_details
import server/scenarios {
  CommandResult, check_all_or_nothing, main_host, read_file, read_file_bytes, run_command,
  write_file,
}
import ../main { with_tool }
import ./helpers { compare, earlier_map, june, map_columns, map_heading, march, refusal, row_of }

fn not_a_map_refusal(name: Str) -> CommandResult {
  refusal(2, "--map would overwrite {name}, which isn't a map")
}

test "the map lists every changed cell" with scenarios {
  expected = """
    {map_columns}
    1,2,1,0.000,0.000,-100
    1,2,1,0.500,0.000,-80
    1,2,2,1.500,0.000,100
    2,3,1,0.000,0.000,100
    2,3,1,0.500,0.000,80
    2,3,2,1.500,0.000,-100

    """

  with_tool(() => {
    expect run_command("--error 0.03 --map map.csv march june march")
      == run_command("--error 0.03 march june march")
    expect read_file("map.csv") == expected
  })
}

test "the map never replaces a survey" with scenarios {
  with_tool(() => {
    expect run_command("--error 0 --map ./june march june")
      == refusal(2, "--map would overwrite june")
    expect read_file("june") == june
  })
}

test "a forgotten map name doesn't destroy the first survey" with scenarios {
  with_tool(() => {
    outcome = compare([row_of("1 1"), row_of("1 1"), row_of("0.9 0.9")], "--error 0.05 --map")
    expect read_file("a.xyz") == row_of("1 1")
    expect outcome == not_a_map_refusal("a.xyz")
  })
}

test "a map with a column of notes added isn't replaced" with scenarios {
  notes = "{map_columns},note\n1,2,1,0.000,0.000,200,new bar\n"
  with_tool(() => {
    write_file("m.csv", notes)
    outcome = compare([row_of("1 1"), row_of("1.2 1.2")], "--error 0.05 --map m.csv")
    expect read_file("m.csv") == notes
    expect outcome == not_a_map_refusal("m.csv")
  })
}

test "a map needs just its heading, ended by LF, CR LF or the end of the file" with scenarios {
  with_tool(() => {
    write_file(
      "m.csv",
      "{map_columns.trim_suffix("m")}{each("", "\n", "m \n", "m\r", "m\r1", "m\r\r\n")}",
    )
    expect run_command("--error 0 --map m.csv march june") == not_a_map_refusal("m.csv")
    write_file("m.csv", "{map_columns}{each("", "\r\n")}")
    expect run_command("--error 0 --map m.csv march june").exit_code == 0
  })
}

test "a file that isn't a map is refused before any survey is read" with scenarios {
  with_tool(() => {
    write_file("bad", "1\n")
    expect run_command("--error 0 --map march {each("bad", "missing")} june")
      == not_a_map_refusal("march")
  })
}

test "an earlier map or an empty file is replaced" with scenarios {
  expected = """
    Survey 1, a.xyz: 2 points read, 0 points and 0 cells rejected as spikes, 2 cells kept
    Survey 2, b.xyz: 2 points read, 0 points and 0 cells rejected as spikes, 2 cells kept

    Survey 1 to 2: 2 cells measured both times
    erosion: 1 patch, 2 cells, 50000000 mm3 (0.050 m3)
    buildup: 0 patches, 0 cells, 0 mm3 (0.000 m3)
    patch  kind     cells  volume_mm3  volume_m3  depth_m   west  south   east  north
        1  erosion      2    50000000      0.050    0.100  0.000  0.000  1.000  0.500

    """

  with_tool(() => {
    write_file("m.csv", each(earlier_map, ""))
    expect compare([row_of("1 1"), row_of("0.9 0.9")], "--error 0.05 --map m.csv")
      == CommandResult { stdout: expected }
    expect read_file("m.csv") == "{map_heading}1,2,1,0.000,0.000,-100\n1,2,1,0.500,0.000,-100\n"
  })
}

// The file starts with some or all of a map, and may be reached by a link.
test "the map only ever replaces a readable file that's empty or has a map's first line" (
  matching: u8,
  rest: List<u8>,
  is_readable: Bool,
  is_linked: Bool,
) with scenarios {
  contents = concat([each(earlier_map[..Int(matching) % earlier_map.size], map_columns), rest])
  is_map = contents.is_empty()
    or contents == map_columns.bytes
    or ["\n", "\r\n"].any(ending => contents.starts_with("{map_columns}{ending}"))
  name = if is_linked { "link" } else { "file" }
  with_tool(() => {
    write_file("file", contents)
    main_host().edit_disk(disk => {
      with Fs, Disk, FileInfo, FileControl = edit disk {
        file_details.make_symlink("file", "link")
        if not is_readable { file_details.chmod("file", 0o200) }
      }
    })

    outcome = run_command("--error 0 --map {name} march march")
    if is_readable and is_map {
      expect outcome.exit_code == 0 and read_file("file") == map_heading
    } else {
      expect read_file_bytes("file") == contents
      expect outcome.exit_code == 2 and outcome.stdout == ""
      expect outcome.stderr.contains(name) and outcome.stderr.contains("isn't a map")
    }
  })
}

test "a bad survey leaves an earlier map alone" with scenarios {
  with_tool(() => {
    write_file("map.csv", earlier_map)
    expect compare([march, june, "1\n"], "--error 0 --map map.csv").exit_code == 1
    expect read_file("map.csv") == earlier_map
  })
}

test "a map that can't be written fails the run" with scenarios {
  with_tool(() => {
    expect run_command("--error 0 --map nowhere/map.csv march june")
      == refusal(3, "nowhere/map.csv: no such file or folder")
  })
}

test "whatever fails, the map is the old one or the new one" with scenarios {
  with_tool(() => {
    write_file("map.csv", earlier_map)
    check_all_or_nothing("--error 0 --map map.csv march june")
  })
}
