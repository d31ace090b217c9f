// Reads height points from text whose lines begin with `x y z`, in meters.
//
// Each line goes to the first of three readers that will take it:
// 1. The vector reader takes a short line whose shape it has learned from an earlier one.
// 2. The eight-digit reader takes most other lines of plain decimals.
// 3. The general reader takes the rest, and alone defines the format.
import ./batch { Batch, Point }
import ./eight_digit_reader
import ./general_reader
import ./line_format { Extras, Problem, checked_point }
import ./vector_reader { Miss, Shapes }

pub data BadLine { number: Int, problem: Problem }

pub type Reader {
  // Boxes start at a cache line, so no vector has to straddle two.
  shapes: Box<Shapes> = Box.of(Shapes.new()),
  batch: Box<Batch> = Box.of(Batch.new()),
  missed: List<Miss> = [],
  starts_file: Bool,
  extras: Extras,
  pub readonly lines: Int = 0,  // How many have been read.
}

// Lines are numbered from the first that this reader gets, even if that doesn't start a file.
pub fn Reader.new(starts_file: Bool, extras: Extras) -> Reader { Reader { starts_file, extras } }

// Passes the points in `text` to `add`, in order. The text is the file's next whole lines.
pub fn Reader.read(edit self, text: [u8], add: fn(Batch)) {
  var at: Size = 0
  while at < text.size {
    at = @shapes.read(text, at, edit @batch, edit @missed)
    lines = @batch.size
    if not @missed.is_empty() { @read_missed(text) }
    if @batch.size > 0 { add(@batch) }
    @lines += lines
  }
}

// Fills in the batch's missed lines, and closes it up over those that hold no point.
fn Reader.read_missed(edit self, text: [u8]) {
  var empty = List<Int>()
  for miss in @missed {
    Miss { index, start, end } = miss
    number = @lines + index + 1
    is_first = @starts_file and number == 1
    found = read_next_line(text[start..], is_first, @extras) catch problem {
      fail BadLine { number, problem }
    }

    if found is some(point) {
      @batch.set(index, point)

      // The first line may have a byte order mark, and the last may have no ending.
      if not is_first and end < text.size { @shapes.note_miss(text[start..end]) }
    } else {
      empty.push(index)
    }
  }

  @batch.remove_all(empty)
  @missed.clear()
}

inline fn read_next_line(text: [u8], is_first: Bool, extras: Extras) -> Point? {
  if eight_digit_reader.read(text, extras) is some(line) {
    return checked_point(line.x, line.y, line.z)
  }

  general_reader.read_line(text[..text.find_or_end('\n')], is_first, extras)
}
