// Prints the report on standard output. A long one's pages are written on all cores.
import cores
import io
import ./report { Section }

const short_report_rows = 10_000

pub fn print(sections: [Section]) {
  var pages = List<(Size, Size)>()
  for i, section in sections {
    for page in 0..section.page_count() { pages.push((i, page)) }
  }

  // A short report goes in one write, so that it's all in a pipe before the reader can leave.
  if sections.sum(section => section.row_count()) <= short_report_rows {
    text = pages.flat_map(((i, page)) => sections[i].page(page))
    io.with_stdout(add => add(text))
    return
  }

  cores.fold(
    pages,
    :in_order,
    (),
    ((i, page)) => sections[i].page(page),
    (edit _, take text) => { io.with_stdout(add => add(text)) },
  )
}
