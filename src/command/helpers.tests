// What the tests of the whole command share. Each of them runs inside main.tests' `with_tool`.
import server/scenarios { CommandResult, run_command, write_file }

pub const march = "x y z\n0 0 1.00\n0.5 0 1.00\n1 0 1.00\n1.5 0 1.00\n2 0 1.00\n"
pub const june = "0,0,0.90\n0.5,0,0.92\n1,0,1.03\n1.5,0,1.10\n2.5,0,1.20\n"

pub const map_columns = "from,to,patch,west,south,change_mm"
pub const map_heading = "{map_columns}\n"
pub const earlier_map = "{map_heading}1,2,1,9.000,9.000,70\n"

pub const survey_names: [Str; 6] = ["a.xyz", "b.xyz", "c.xyz", "d.xyz", "e.xyz", "f.xyz"]

// Writes a file for each survey, and runs the tool on them.
pub fn compare(
  surveys: [Text],
  options: Str = "--error 0.05",
  names: [Str] = survey_names,
) -> CommandResult {
  for i, text in surveys { write_file(names[i], text) }
  run_command("{options} {names[..surveys.size].join(" ")}")
}

pub fn season(surveys: [Text], options: Str = "--error 0.05") -> CommandResult {
  compare(surveys, "{options} --season")
}

pub fn refusal(exit_code: u8, message: Str) -> CommandResult {
  CommandResult { exit_code, stderr: "mudflat: {message}\n" }
}

pub fn no_points_refusal(name: Str) -> CommandResult {
  refusal(1, "{name}: the survey has no points")
}

// A survey with one point in each cell of a row.
pub fn row_of(heights: Str, west: Int = 0, cell: Int = 500) -> Text {
  var text = ""
  for i, height in heights.words().list() {
    text.add("{meters_text(west + cell * i)} 0 {height}\n")
  }

  text
}

pub fn meters_text(millimeters: Int) -> Text { (F64(millimeters) / 1000.0).to_fixed(3) }
