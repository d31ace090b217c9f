// mudflat --error METERS SURVEY SURVEY...
//
// Compares each survey with the next, or the first with the last, and prints the patches of erosion
// and buildup.
import cli
import io
import printf
import queue { Queue }
import system
import tasks
import ./cell_map
import ./changes { Changes }
import ./failure { Failure }
import ./history
import ./history_table { HistoryTable }
import ./listing { Dates, Listing }
import ./loading
import ./options { Options }
import ./patches
import ./printing
import ./report { Section }
import ./survey { Builder, Survey }
import ./xyz

// Only the map's code writes to files, and it only saves to a path that has passed the check.
claim never uses files except [files.read, cell_map.check_replaceable, cell_map.save]
claim before cell_map.save(path, _) { cell_map.check_replaceable(path) returned _ }

// Every survey that's made, for any date, has points. So an empty one never reads as no change.
claim before Builder.finish(builder) { builder.spots.size > 0 }

fn load(options: Options, file: cli.File, take builder: Builder) -> Builder {
  loaded = loading.load(file.path(), builder, options.extras()) catch e {
    match e {
      xyz.BadLine(bad) =>
        fail Failure.bad_survey("{file.text()}:{bad.number}: {bad.problem.message}")
      io.Error(reason) => fail Failure.read_failed(reason.unquoted())
    }
  }

  if loaded.points == 0 {
    fail Failure.bad_survey("{file.text()}: the survey has no points")
  }

  loaded
}

// Returns a survey and the lines that describe it. The builder is left empty, for the next.
fn read_survey(options: Options, index: Size, edit builder: Builder) -> (Survey, Text) {
  file = options.surveys[index]
  builder = load(options, file, replace(edit builder, Builder.new(options.settings())))
  current = builder.finish()
  name = printf.replace_control_chars(file.text())
  var lines = report.describe_survey(index + 1, name, current.counts)
  if options.stats { lines.add(report.describe_tiles(current.tiling)) }
  (current, lines)
}

fn list_patches(options: Options, take found: Changes) -> Listing {
  Listing.new(patches.join(found), options.cell.units, options.min_square_mm())
}

// What the task that reads the surveys tells the one that describes their changes.
type News = compared(Changes) | finished | stopped(Failure)

// Returns the lines that describe the surveys, and passes each comparison's changes to `handle`.
// At most two surveys are in memory at a time.
fn read_all(options: Options, handle: fn(take Changes)) -> Text {
  var text = "", builder = Builder.new(options.settings()), previous: Survey? = none
  for i in 0..options.surveys.size {
    (current, lines) = read_survey(options, i, edit builder)
    text.add(lines)
    if previous.take() is some(earlier) {
      handle(changes.find(earlier, current, options.error.units))
      builder.reuse(take earlier)
    }

    previous = current
  }

  text
}

// Returns a section for each comparison, and passes each comparison to `handle`.
fn describe_all<E>(
  options: Options,
  handle: fn(Dates, Listing) fails E,
  next: fn() -> News,
) -> List<Section> {
  var sections = List<Section>()
  loop {
    match next() {
      :compared(found) => {
        dates = Dates { from: sections.size + 1, to: sections.size + 2 }
        listing = list_patches(options, found)
        sections.push(report.describe_comparison(dates, listing, options.cell.units))
        handle(dates, listing)
      }
      :finished => return sections
      :stopped(failure) => fail failure
    }
  }
}

// Returns the sections that `describe` does, and saves a map of the comparisons that it passes on.
// If a survey or the map fails, a file that was already at the map's path is left as it was.
fn with_map(
  options: Options,
  describe: fn(fn(Dates, Listing) fails io.Error) -> List<Section> fails Failure | io.Error,
) -> List<Section> {
  var sections = List<Section>()
  {
    map = options.map else return describe((_, _) => {})
    cell_map.save(map.path(), add => {
      sections =
        describe((dates, listing) => cell_map.write(dates, listing, options.cell.units, add))
    }) catch cell_map.NotAMap(found) {
      fail not_a_map(map, found)
    }
  } catch io.Error(reason) {
    fail Failure.write_failed(reason.unquoted())
  }

  sections
}

// One comparison is described and saved while the other cores get on with the next survey.
fn compare_all(options: Options) -> List<Section> {
  (summary, comparisons) = Queue<News>.new(1).with_handle(
    line => tasks.all(
      () => {
        // If nobody takes the news, the other task has failed, and that's what is reported.
        text = read_all(options, (take found) => {
          _ = queue.put(line, :compared(found))
        }) catch failure {
          _ = queue.put(line, :stopped(failure))
          return ""
        }

        _ = queue.put(line, :finished)
        text
      },
      () => with_map(options, add_to_map => describe_all(options, add_to_map, () => {
        :ok(news) = queue.pop(line) else panic("the reading task always says how it ended")
        news
      })),
    )
  )

  var sections: List<Section> = [Section { summary }]
  sections.append(comparisons)
  sections
}

// Compares the first survey with the last, and passes that comparison to `handle`. The last is read
// second, so that its patches are known when the middle ones are read, and none has to be kept.
fn compare_season<E>(options: Options, handle: fn(Dates, Listing) fails E) -> List<Section> {
  (cell_size, error) = (options.cell.units, options.error.units)
  last_index = options.surveys.size - 1
  var builder = Builder.new(options.settings())
  (first, first_lines) = read_survey(options, 0, edit builder)
  (last, last_lines) = read_survey(options, last_index, edit builder) catch failure {
    // If a middle survey fails too, that's the one to report.
    for i in 1..last_index {
      _ = load(options, options.surveys[i], Builder.new(options.settings()))
    }

    fail failure
  }

  listing = list_patches(options, changes.find(first, last, error))
  last_snapshot = history.snapshot(listing, first, last, error)
  builder.reuse(take last)

  var summary = first_lines, rows = HistoryTable.new(cell_size, listing.listed.size)
  for i in 1..last_index {
    (middle, lines) = read_survey(options, i, edit builder)
    summary.add(lines)
    rows.add(history.snapshot(listing, first, middle, error))
    builder.reuse(take middle)
  }

  summary.add(last_lines)
  rows.add(last_snapshot)

  dates = Dates { from: 1, to: options.surveys.size }
  handle(dates, listing)
  var sections: List<Section> = [Section { summary }]
  sections.push(report.describe_comparison(dates, listing, cell_size))
  if not listing.listed.is_empty() { sections.push(report.describe_history(rows)) }
  sections
}

fn refuse_to_overwrite(surveys: [cli.File], map: cli.File) {
  for file in surveys {
    is_same = io.is_same_file(file.path(), map.path()) catch e {
      fail Failure.read_failed(e.unquoted())
    }

    if is_same {
      fail Failure.map_refused("--map would overwrite {file.text()}")
    }
  }

  cell_map.check_replaceable(map.path()) catch e {
    match e {
      cell_map.NotAMap(found) => fail not_a_map(map, found)
      io.Error(reason) => fail Failure.read_failed(reason.unquoted())
    }
  }
}

fn not_a_map(map: cli.File, found: cell_map.NotAMap) -> Failure {
  message = "--map would overwrite {map.text()}, which isn't a map"
  error = found.read_error else return :map_refused(message)
  :map_refused("{message} that can be read: {error.reason}")
}

// Nothing is printed until every survey has been read, so a report is never partial.
fn run(options: Options) {
  if options.map is some(map) { refuse_to_overwrite(options.surveys, map) }
  sections = if options.season {
    with_map(options, add_to_map => compare_season(options, add_to_map))
  } else {
    compare_all(options)
  }

  printing.print(sections) catch e {
    fail Failure.write_failed("the output is incomplete: {e.text()}")
  }
}

// Prints the message on standard error, with any control characters escaped, and returns the code.
fn report_error(exit_code: u8, message: Str) -> u8 {
  io.report(exit_code, "mudflat: {system.unquoted_line(message)}")
}

fn main() -> u8 {
  options = cli.read<Options>("mudflat") catch e { return cli.report(e) }
  run(options) catch failure {
    return match failure {
      :bad_survey(message) => report_error(1, message)
      :read_failed(message) | :map_refused(message) => report_error(2, message)
      :write_failed(message) => report_error(3, message)
    }
  }

  0
}
