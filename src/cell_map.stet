// Writes every cell of the listed patches as a line of CSV.
import ./listing { Listing }
import ./numerals { max_number_bytes, put_int, put_thousandths }
import ./report { Dates }
import ./units { CellSize }

pub const columns = "from,to,patch,west,south,change_mm"
pub const heading = "{columns}\n"

const page_bytes = 256 << 10
const max_row_bytes = 6 * max_number_bytes

// Passes `add` the lines for a comparison, a page at a time. Patches are numbered as in the report.
pub fn write<E>(dates: Dates, listing: Listing, cell_size: CellSize, add: fn([u8]) fails E) {
  var page = List.filled(page_bytes + max_row_bytes, u8(0)), at: Size = 0

  // These fields are the same for many lines.
  var label = [u8(0); 3 * max_number_bytes], south = [u8(0); max_number_bytes]
  patch_at = put_field(edit label, put_field(edit label, 0, dates.from), dates.to)
  for i, index in listing.listed {
    label_size = put_field(edit label, patch_at, i + 1)
    for run in listing.comparison.runs_of(index) {
      south_size = put_meters_field(edit south, 0, run.start.y * cell_size)
      for k, change in listing.comparison.changes.amounts_in(run) {
        at = put_copy(edit page, at, label, label_size)
        at = put_meters_field(edit page, at, (run.start.x + k) * cell_size)
        at = put_copy(edit page, at, south, south_size)
        at = put_int(edit page, at, change)
        page[at] = '\n'
        at += 1
        if at >= page_bytes { add(page[..replace(edit at, 0)]) }
      }
    }
  }

  add(page[..at])
}

inline fn put_field(edit page: [u8], at: Size, number: Int) -> Size {
  end = put_int(edit page, at, number)
  page[end] = ','
  end + 1
}

inline fn put_meters_field(edit page: [u8], at: Size, millimeters: Int) -> Size {
  end = put_thousandths(edit page, at, millimeters)
  page[end] = ','
  end + 1
}

// Writes the first `size` bytes of `text`. Copying a fixed 16 is quicker, and is nearly always
// enough.
inline fn put_copy(edit page: [u8], at: Size, text: [u8], size: Size) -> Size {
  page[at..at + 16].copy_from(text[..16])
  if size > 16 { page[at..at + size].copy_from(text[..size]) }
  at + size
}
