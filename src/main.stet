// mudflat --error METERS SURVEY SURVEY...
//
// Compares each survey with the next, or the first with the last, and prints the patches of erosion
// and buildup.
import cli
import io
import printf
import queue { Queue }
import system
import tasks
import ./changes { Changes }
import ./failure { Failure }
import ./history
import ./history_table { HistoryTable }
import ./listing { Dates, Listing }
import ./loading
import ./map_file { with_map }
import ./options { Options }
import ./patches
import ./printing
import ./report { Section }
import ./survey { Builder, Survey }
import ./xyz

// Only the map's code writes to files, and it only saves to a path that has passed the check.
claim never uses files except [files.read, map_file.check_replaceable, map_file.save]
claim before map_file.save(path, _) { map_file.check_replaceable(path) returned _ }

// Every survey that's made, for any date, has points. So an empty one never reads as no change.
claim before Builder.finish(builder) { builder.spots.size > 0 }

fn load(options: Options, file: cli.File, take builder: Builder) -> Builder {
  loaded = loading.load(file.path(), builder, options.extras()) catch e {
    match e {
      xyz.BadLine(bad) =>
        fail Failure.bad_survey("{file.text()}:{bad.number}: {bad.problem.message}")
      io.Error(reason) => fail Failure.read_failed(reason.unquoted())
    }
  }

  if loaded.points == 0 {
    fail Failure.bad_survey("{file.text()}: the survey has no points")
  }

  loaded
}

// Returns a survey and the lines that describe it. The builder is left empty, for the next.
fn read_survey(options: Options, index: Size, edit builder: Builder) -> (Survey, Text) {
  file = options.surveys[index]
  builder = load(options, file, replace(edit builder, Builder.new(options.settings())))
  current = builder.finish()
  name = printf.replace_control_chars(file.text())
  var lines = report.describe_survey(index + 1, name, current.counts)
  if options.stats { lines.add(report.describe_tiles(current.tiling)) }
  (current, lines)
}

fn list_patches(options: Options, take found: Changes) -> Listing {
  Listing.new(patches.join(found), options.cell.units, options.min_square_mm())
}

// What the task that reads the surveys tells the one that describes their changes.
type News = compared(Changes) | finished | stopped(Failure)

// Returns the lines that describe the surveys, and passes each comparison's changes to `handle`.
// At most two surveys are in memory at a time.
fn read_all(options: Options, handle: fn(take Changes)) -> Text {
  var text = "", builder = Builder.new(options.settings()), previous: Survey? = none
  for i in 0..options.surveys.size {
    (current, lines) = read_survey(options, i, edit builder)
    text.add(lines)
    if previous.take() is some(earlier) {
      handle(changes.find(earlier, current, options.error.units))
      builder.reuse(take earlier)
    }

    previous = current
  }

  text
}

// Does `read_all`, and tells the other task of each comparison and of how the reading ended. If
// nobody takes the news, that task has failed, and that's what is reported.
fn read_and_tell(
  options: Options,
  line: concurrent fn(take queue.Request<News>) -> queue.Response<News>,
) -> Text {
  text = read_all(options, (take found) => {
    _ = queue.put(line, :compared(found))
  }) catch failure {
    _ = queue.put(line, :stopped(failure))
    return ""
  }

  _ = queue.put(line, :finished)
  text
}

// Returns a section for each comparison, and passes each comparison to `handle`.
fn describe_all<E>(
  options: Options,
  handle: fn(Dates, Listing) fails E,
  line: concurrent fn(take queue.Request<News>) -> queue.Response<News>,
) -> List<Section> {
  var sections = List<Section>()
  loop {
    :ok(news) = queue.pop(line) else panic("the reading task always says how it ended")
    match news {
      :compared(found) => {
        dates = Dates { from: sections.size + 1, to: sections.size + 2 }
        listing = list_patches(options, found)
        sections.push(report.describe_comparison(dates, listing, options.cell.units))
        handle(dates, listing)
      }
      :finished => return sections
      :stopped(failure) => fail failure
    }
  }
}

fn describe_and_map(
  options: Options,
  line: concurrent fn(take queue.Request<News>) -> queue.Response<News>,
) -> List<Section> {
  with_map(options, add_to_map => describe_all(options, add_to_map, line))
}

// One comparison is described and saved while the other cores get on with the next survey.
fn compare_all(options: Options) -> List<Section> {
  // Reading has to be the first task, since only that one can use all the cores. A map can't be
  // passed from one task to another, so the second opens its own.
  (summary, comparisons) = Queue<News>.new(1).with_handle(
    line => tasks.all(() => read_and_tell(options, line), () => describe_and_map(options, line))
  )

  var sections: List<Section> = [Section { summary }]
  sections.append(comparisons)
  sections
}

fn compare_season(options: Options) -> List<Section> {
  with_map(options, add_to_map => describe_season(options, add_to_map))
}

// Compares the first survey with the last, and passes that comparison to `handle`. The last is read
// second, so that its patches are known when the middle ones are read, and none has to be kept.
fn describe_season<E>(options: Options, handle: fn(Dates, Listing) fails E) -> List<Section> {
  (cell_size, error) = (options.cell.units, options.error.units)
  last_index = options.surveys.size - 1
  var builder = Builder.new(options.settings())
  (first, first_lines) = read_survey(options, 0, edit builder)
  (last, last_lines) = read_survey(options, last_index, edit builder) catch failure {
    // If a middle survey fails too, that's the one to report.
    for i in 1..last_index {
      _ = load(options, options.surveys[i], Builder.new(options.settings()))
    }

    fail failure
  }

  listing = list_patches(options, changes.find(first, last, error))
  last_snapshot = history.snapshot(listing, first, last, error)
  builder.reuse(take last)

  var summary = first_lines, rows = HistoryTable.new(cell_size, listing.listed.size)
  for i in 1..last_index {
    (middle, lines) = read_survey(options, i, edit builder)
    summary.add(lines)
    rows.add(history.snapshot(listing, first, middle, error))
    builder.reuse(take middle)
  }

  summary.add(last_lines)
  rows.add(last_snapshot)

  dates = Dates { from: 1, to: options.surveys.size }
  handle(dates, listing)
  var sections: List<Section> = [Section { summary }]
  sections.push(report.describe_comparison(dates, listing, cell_size))
  if not listing.listed.is_empty() { sections.push(report.describe_history(rows)) }
  sections
}

// Nothing is printed until every survey has been read, so a report is never partial.
fn run(options: Options) {
  if options.map is some(map) { map_file.check(map, options.surveys) }
  sections = if options.season { compare_season(options) } else { compare_all(options) }
  printing.print(sections) catch e {
    fail Failure.write_failed("the output is incomplete: {e.text()}")
  }
}

// Prints the message on standard error, with any control characters escaped, and returns the code.
fn report_error(exit_code: u8, message: Str) -> u8 {
  io.report(exit_code, "mudflat: {system.unquoted_line(message)}")
}

fn main() -> u8 {
  options = cli.read<Options>("mudflat") catch e { return cli.report(e) }
  run(options) catch failure {
    return match failure {
      :bad_survey(message) => report_error(1, message)
      :read_failed(message) | :map_refused(message) => report_error(2, message)
      :write_failed(message) => report_error(3, message)
    }
  }

  0
}
