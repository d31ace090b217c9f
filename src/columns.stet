// Writes the report's tables, whose entries are aligned to the ends of their columns.
import ./numerals { int_size, max_number_bytes, put_int, put_thousandths, thousandths_size }

pub const rows_per_page = 2048

const cubic_mm_per_liter = 1_000_000
const gap = 2

// One of a column's extremes is its widest number.
pub data Extremes { lowest: Int = 0, highest: Int = 0 }

pub fn Extremes.include(edit self, number: Int) {
  @lowest = min(@lowest, number)
  @highest = max(@highest, number)
}

pub fn Extremes.widest(self, size_of: fn(Int) -> Int) -> Int {
  max(size_of(@lowest), size_of(@highest))
}

// Returns a page of a table that has `row_count` rows. The first page has the headings. `widest`
// has the size of each column's widest entry.
//
// `write_row` gets a blank line, where each column ends, and the row's index in the table. It has
// to write from left to right, since a number may blank what follows it.
pub inline fn page<n>(
  headings: [Str; n],
  widest: [Int; n],
  row_count: Size,
  index: Size,
  write_row: fn(edit [u8], [Int; n], Size),
) -> List<u8> {
  var ends = [0; n], heading = ""
  for column, name in headings {
    width = max(widest[column], name.size)
    heading.add(name.pad_start(if column == 0 { width } else { gap + width }))
    ends[column] = heading.size
  }

  var text = if index == 0 { "{heading}\n".into_bytes() } else { List<u8>() }
  (first, start, line_size) = (index * rows_per_page, text.size, heading.size + 1)
  rows = min(rows_per_page, row_count - first)
  text.grow_by(rows * line_size + max_number_bytes, ' ')
  for i in 0..rows {
    edit line = text[start + i * line_size..]
    write_row(edit line, ends, first + i)
    line[heading.size] = '\n'
  }

  text.truncate(start + rows * line_size)
  text
}

pub inline fn align_int(edit line: [u8], end: Int, number: Int) {
  _ = put_int(edit line, end - int_size(number), number)
}

pub inline fn align_thousandths(edit line: [u8], end: Int, number: Int) {
  _ = put_thousandths(edit line, end - thousandths_size(number), number)
}

pub fn align_text(edit line: [u8], end: Int, text: Str) {
  line[end - text.size..end].copy_from(text)
}

// Fills two columns: the exact volume, and the same in cubic meters.
pub inline fn align_volume(edit line: [u8], exact_end: Int, rounded_end: Int, cubic_mm: i128) {
  if -(1 << 62) < cubic_mm < 1 << 62 {
    align_int(edit line, exact_end, Int(cubic_mm))
    align_thousandths(edit line, rounded_end, rounded_quotient(Int(cubic_mm), cubic_mm_per_liter))
  } else {
    align_text(edit line, exact_end, "{cubic_mm}")
    align_text(edit line, rounded_end, cubic_meters(cubic_mm))
  }
}

// Halves round away from zero.
pub inline fn rounded_quotient(number: Int, divisor: Int) -> Int {
  require divisor > 0

  number.sign() * ((number.abs() + divisor / 2) / divisor)
}

// Rounds to the nearest liter, with halves away from zero.
pub fn cubic_meters(cubic_mm: i128) -> Text {
  liters = (max(cubic_mm, -cubic_mm) + cubic_mm_per_liter / 2) / cubic_mm_per_liter
  sign = if cubic_mm < 0 and liters > 0 { "-" } else { "" }
  "{sign}{liters / 1000}.{Int(liters % 1000).zero_pad(3)}"
}
