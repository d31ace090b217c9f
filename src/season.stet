// Compares the first survey with the last, and follows the listed patches through those between.
import ./changes
import ./history
import ./history_table { HistoryTable }
import ./listing { Listing }
import ./map_file { with_map }
import ./options { Options }
import ./report { Dates, Section }
import ./steps { list_patches, load, read_survey }
import ./survey { Builder }

pub fn compare(options: Options) -> List<Section> {
  with_map(options, add_to_map => describe_season(options, add_to_map))
}

// Compares the first survey with the last, and passes that comparison to `handle`. The last is read
// second, so that its patches are known when the middle ones are read, and none has to be kept.
fn describe_season<E>(options: Options, handle: fn(Dates, Listing) fails E) -> List<Section> {
  (cell_size, error) = (options.cell.units, options.error.units)
  last_index = options.surveys.size - 1
  var builder = Builder.new(options.settings())
  (first, first_lines) = read_survey(options, 0, edit builder)
  (last, last_lines) = read_survey(options, last_index, edit builder) catch failure {
    // If a middle survey fails too, that's the one to report.
    for i in 1..last_index {
      _ = load(options, options.surveys[i], Builder.new(options.settings()))
    }

    fail failure
  }

  listing = list_patches(options, changes.find(first, last, error))
  last_snapshot = history.snapshot(listing, first, last, error)
  builder.reuse(take last)

  var summary = first_lines, rows = HistoryTable.new(cell_size, listing.listed.size)
  for i in 1..last_index {
    (middle, lines) = read_survey(options, i, edit builder)
    summary.add(lines)
    rows.add(history.snapshot(listing, first, middle, error))
    builder.reuse(take middle)
  }

  summary.add(last_lines)
  rows.add(last_snapshot)

  dates = Dates { from: 1, to: options.surveys.size }
  handle(dates, listing)
  var sections: List<Section> = [Section { summary }]
  sections.push(report.describe_comparison(dates, listing, cell_size))
  if not listing.listed.is_empty() { sections.push(report.describe_history(rows)) }
  sections
}
