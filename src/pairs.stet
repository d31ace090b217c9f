// Compares each survey with the next.
import queue { Queue }
import tasks
import ./changes { Changes }
import ./failure { Failure }
import ./listing { Listing }
import ./map_file { with_map }
import ./options { Options }
import ./report { Dates, Section }
import ./steps { list_patches, read_survey }
import ./survey { Builder, Survey }

// What the task that reads the surveys tells the one that describes their changes.
type News = compared(Changes) | finished | stopped(Failure)

// One comparison is described and saved while the other cores get on with the next survey.
pub fn compare(options: Options) -> List<Section> {
  // Reading has to be the first task, since only that one can use all the cores. A map can't be
  // passed from one task to another, so the second opens its own.
  (summary, comparisons) = Queue<News>.new(1).with_handle(
    line => tasks.all(() => read_and_tell(options, line), () => describe_and_map(options, line))
  )

  var sections: List<Section> = [Section { summary }]
  sections.append(comparisons)
  sections
}

// Does `read_all`, and tells the other task of each comparison and of how the reading ended. If
// nobody takes the news, that task has failed, and that's what is reported.
fn read_and_tell(
  options: Options,
  line: concurrent fn(take queue.Request<News>) -> queue.Response<News>,
) -> Text {
  text = read_all(options, (take found) => {
    _ = queue.put(line, :compared(found))
  }) catch failure {
    _ = queue.put(line, :stopped(failure))
    return ""
  }

  _ = queue.put(line, :finished)
  text
}

// Returns the lines that describe the surveys, and passes each comparison's changes to `handle`.
// At most two surveys are in memory at a time.
fn read_all(options: Options, handle: fn(take Changes)) -> Text {
  var text = "", builder = Builder.new(options.settings()), previous: Survey? = none
  for i in 0..options.surveys.size {
    (current, lines) = read_survey(options, i, edit builder)
    text.add(lines)
    if previous.take() is some(earlier) {
      handle(changes.find(earlier, current, options.error.units))
      builder.reuse(take earlier)
    }

    previous = current
  }

  text
}

fn describe_and_map(
  options: Options,
  line: concurrent fn(take queue.Request<News>) -> queue.Response<News>,
) -> List<Section> {
  with_map(options, add_to_map => describe_all(options, add_to_map, line))
}

// Returns a section for each comparison, and passes each comparison to `handle`.
fn describe_all<E>(
  options: Options,
  handle: fn(Dates, Listing) fails E,
  line: concurrent fn(take queue.Request<News>) -> queue.Response<News>,
) -> List<Section> {
  var sections = List<Section>()
  loop {
    :ok(news) = queue.pop(line) else panic("the reading task always says how it ended")
    match news {
      :compared(found) => {
        dates = Dates { from: sections.size + 1, to: sections.size + 2 }
        listing = list_patches(options, found)
        sections.push(report.describe_comparison(dates, listing, options.cell.units))
        handle(dates, listing)
      }
      :finished => return sections
      :stopped(failure) => fail failure
    }
  }
}
