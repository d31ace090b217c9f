// Writes every cell of the listed patches as a line of CSV.
import file_changes
import file_details
import io
import ./listing { Dates, Listing }
import ./numerals { max_number_bytes, put_int, put_thousandths }
import ./units { CellSize }

const columns = "from,to,patch,west,south,change_mm"
const heading = "{columns}\n"

const page_bytes = 256 << 10
const max_row_bytes = 6 * max_number_bytes
const bytes_per_sync = 8 << 20

// The file that a map would replace holds something else, or else it couldn't be read.
pub data NotAMap { read_error: io.Error? = none }

// Fails if saving would replace a file that isn't empty, and whose first line isn't just the
// heading.
pub fn check_replaceable(path: Path) {
  if io.stat(path)?.kind != :file or is_standard_stream(path) { return }
  check_contents(io.open(path) catch e { fail NotAMap { read_error: e } })
}

// Without its LF or CR LF, if it has one.
spec fn first_line(text: [u8]) -> [u8] {
  feed = text.find_where(byte => byte == '\n') else return text
  text[..feed - Int(text.get(feed - 1) == '\r')]
}

fn check_contents(file: io.File) {
  claim never uses files except [files.read]
  claim every contents: List<u8> {
    if succeeds and io.holds(file.name, contents) {
      contents.is_empty() or first_line(contents) == columns.bytes
    }
  }

  var start = [u8(0); columns.size + 2]
  size = file.read_at(0, edit start) catch e { fail NotAMap { read_error: e } }
  if size == 0 { return }
  ending = start[..size].strip_prefix(columns) else fail NotAMap {}
  if ending is not [] | ['\n', ..] | ['\r', '\n'] { fail NotAMap {} }
}

// Such a path may lead to a file, but `io.save_or_print` only adds to the stream. It knows the
// first two by name.
fn is_standard_stream(path: Path) -> Bool {
  path.display() is "/dev/stdout" | "/dev/fd/1"
    or Disk.open(:path(path), :to_stream, :default) is :ok(_)
}

// Saves the heading and the lines that `fill` adds. If that fails, a file at `path` is left alone.
// That file is checked last, since it may have come or changed while the surveys were read.
pub fn save<E>(path: Path, fill: fn(fn([u8]) fails io.Error) fails E | io.Error) {
  if not is_plain_file(path) {
    io.save_or_print(path, add => {
      add(heading)
      fill(add)
      check_replaceable(path)
    })

    return
  }

  // Syncing along the way lets the disk work while surveys are read, and not all at the end.
  file_changes.save_by_writer(path, (edit writer) => {
    writer.add(heading)
    var synced = 0
    fill(lines => {
      writer.add(lines)
      if writer.position() - synced >= bytes_per_sync {
        writer.sync()
        synced = writer.position()
      }
    })

    check_replaceable(path)
  })
}

// That includes one that's yet to be made, but not a link, a pipe or a device.
fn is_plain_file(path: Path) -> Bool {
  details = file_details.metadata(path, follow: false) else return true
  details.kind is :file
}

// Passes `add` the lines for a comparison, a page at a time. Patches are numbered as in the report.
pub fn write<E>(dates: Dates, listing: Listing, cell_size: CellSize, add: fn([u8]) fails E) {
  var page = List.filled(page_bytes + max_row_bytes, u8(0)), at: Size = 0

  // These fields are the same for many lines.
  var label = [u8(0); 3 * max_number_bytes], south = [u8(0); max_number_bytes]
  patch_at = put_field(edit label, put_field(edit label, 0, dates.from), dates.to)
  for i, index in listing.listed {
    label_size = put_field(edit label, patch_at, i + 1)
    for run in listing.comparison.runs_of(index) {
      south_size = put_meters_field(edit south, 0, run.start.y * cell_size)
      for k, change in listing.comparison.changes.amounts_in(run) {
        at = put_copy(edit page, at, label, label_size)
        at = put_meters_field(edit page, at, (run.start.x + k) * cell_size)
        at = put_copy(edit page, at, south, south_size)
        at = put_int(edit page, at, change)
        page[at] = '\n'
        at += 1
        if at >= page_bytes { add(page[..replace(edit at, 0)]) }
      }
    }
  }

  add(page[..at])
}

inline fn put_field(edit page: [u8], at: Size, number: Int) -> Size {
  end = put_int(edit page, at, number)
  page[end] = ','
  end + 1
}

inline fn put_meters_field(edit page: [u8], at: Size, millimeters: Int) -> Size {
  end = put_thousandths(edit page, at, millimeters)
  page[end] = ','
  end + 1
}

// Writes the first `size` bytes of `text`. Copying a fixed 16 is quicker, and is nearly always
// enough.
inline fn put_copy(edit page: [u8], at: Size, text: [u8], size: Size) -> Size {
  page[at..at + 16].copy_from(text[..16])
  if size > 16 { page[at..at + size].copy_from(text[..size]) }
  at + size
}
