// The steps that pairs.stet and season.stet share: reading a survey, and listing patches.
import cli
import io
import printf
import ./changes { Changes }
import ./failure { Failure }
import ./listing { Listing }
import ./loading
import ./options { Options }
import ./patches
import ./report
import ./survey { Builder, Survey }
import ./xyz

pub fn load(options: Options, file: cli.File, take builder: Builder) -> Builder {
  loaded = loading.load(file.path(), builder, options.extras()) catch e {
    match e {
      xyz.BadLine(bad) =>
        fail Failure.bad_survey("{file.text()}:{bad.number}: {bad.problem.message}")
      io.Error(reason) => fail Failure.read_failed(reason.unquoted())
    }
  }

  if loaded.points == 0 {
    fail Failure.bad_survey("{file.text()}: the survey has no points")
  }

  loaded
}

// Returns a survey and the lines that describe it. The builder is left empty, for the next.
pub fn read_survey(options: Options, index: Size, edit builder: Builder) -> (Survey, Text) {
  file = options.surveys[index]
  builder = load(options, file, replace(edit builder, Builder.new(options.settings())))
  current = builder.finish()
  name = printf.replace_control_chars(file.text())
  var lines = report.describe_survey(index + 1, name, current.counts)
  if options.stats { lines.add(report.describe_tiles(current.tiling)) }
  (current, lines)
}

pub fn list_patches(options: Options, take found: Changes) -> Listing {
  Listing.new(patches.join(found), options.cell.units, options.min_square_mm())
}
