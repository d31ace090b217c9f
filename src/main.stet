// mudflat --error METERS SURVEY SURVEY...
//
// Compares each survey with the next, or the first with the last, and prints the patches of erosion
// and buildup.
import cli
import io
import system
import ./failure { Failure }
import ./map_file
import ./options { Options }
import ./pairs
import ./printing
import ./season
import ./survey { Builder }

// Only the map's code writes to files, and it only saves to a path that has passed the check.
claim never uses files except [files.read, map_file.check_replaceable, map_file.save]
claim before map_file.save(path, _) { map_file.check_replaceable(path) returned _ }

// Every survey that's made, for any date, has points. So an empty one never reads as no change.
claim before Builder.finish(builder) { builder.spots.size > 0 }

// Nothing is printed until every survey has been read, so a report is never partial.
fn run(options: Options) {
  if options.map is some(map) { map_file.check(map, options.surveys) }
  sections = if options.season { season.compare(options) } else { pairs.compare(options) }
  printing.print(sections) catch e {
    fail Failure.write_failed("the output is incomplete: {e.text()}")
  }
}

// Prints the message on standard error, with any control characters escaped, and returns the code.
fn report_error(exit_code: u8, message: Str) -> u8 {
  io.report(exit_code, "mudflat: {system.unquoted_line(message)}")
}

fn main() -> u8 {
  options = cli.read<Options>("mudflat") catch e { return cli.report(e) }
  run(options) catch failure {
    return match failure {
      :bad_survey(message) => report_error(1, message)
      :read_failed(message) | :map_refused(message) => report_error(2, message)
      :write_failed(message) => report_error(3, message)
    }
  }

  0
}
