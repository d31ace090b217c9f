// Reads height points from text whose lines begin with `x y z`, in meters.
part proofs/xyz

import ./batch { Batch, Point }
import ./eight_digit_reader
import ./units { Coordinate, PointHeight, max_coordinate }
import ./vector_reader { Miss, Shapes }

const blanks = ascii_set(" \t\r")
const digits = ascii_set("0123456789")
const byte_order_mark = "\u{feff}"
const max_exponent_digits = 3

pub table Problem | message: Str {
  malformed       | "expected three numbers, x y z"
  empty_column    | "expected three numbers, x y z, but a tab leaves a column empty"
  split_number    | "expected three numbers, x y z, but a comma may be inside one"
  not_text        | "expected text, in lines that end with LF or CR LF"
  too_far         | "x and y must be within 1,000,000,000 m of 0"
  too_high_or_low | "a height must be from -500 m to 9,000 m"
}

pub data BadLine { number: Int, problem: Problem }

// What becomes of a line that has more columns after its height.
pub type Extras = refused | ignored

// Each line goes to the fastest of three readers that will take it: the vector reader, the
// eight-digit reader, and the general one below, which alone defines the format.
pub type Reader {
  // Boxes start at a cache line, so no vector has to straddle two.
  shapes: Box<Shapes> = Box.of(Shapes.new()),
  batch: Box<Batch> = Box.of(Batch.new()),
  missed: List<Miss> = [],
  starts_file: Bool,
  extras: Extras,
  pub readonly lines: Int = 0,  // How many have been read.
}

// Lines are numbered from the first that this reader gets, even if that doesn't start a file.
pub fn Reader.new(starts_file: Bool, extras: Extras) -> Reader { Reader { starts_file, extras } }

// Passes the points in `text` to `add`, in order. The text is the file's next whole lines.
pub fn Reader.read(edit self, text: [u8], add: fn(Batch)) {
  var at: Size = 0
  while at < text.size {
    at = @shapes.read(text, at, edit @batch, edit @missed)
    lines = @batch.size
    if not @missed.is_empty() { @read_missed(text) }
    if @batch.size > 0 { add(@batch) }
    @lines += lines
  }
}

// Fills in the batch's missed lines, and closes it up over those that hold no point.
fn Reader.read_missed(edit self, text: [u8]) {
  var empty = List<Int>()
  for miss in @missed {
    Miss { index, start, end } = miss
    number = @lines + index + 1
    is_first = @starts_file and number == 1
    found = read_next_line(text[start..], is_first, @extras) catch problem {
      fail BadLine { number, problem }
    }

    if found is some(point) {
      @batch.set(index, point)

      // The first line may have a byte order mark, and the last may have no ending.
      if not is_first and end < text.size { @shapes.note_miss(text[start..end]) }
    } else {
      empty.push(index)
    }
  }

  @batch.remove_all(empty)
  @missed.clear()
}

inline fn read_next_line(text: [u8], is_first: Bool, extras: Extras) -> Point? {
  if eight_digit_reader.read(text, extras) is some(line) {
    return checked_point(line.x, line.y, line.z)
  }

  read_line(text[..text.find_or_end('\n')], is_first, extras)
}

// Returns none for a blank line, a comment, or a header, which is a first line with no digits.
fn read_line(raw: [u8], is_first: Bool, extras: Extras) -> Point? {
  unmarked = if is_first { raw.strip_prefix(byte_order_mark) else raw } else { raw }
  line = unmarked.trim_chars(blanks)
  is_header = is_first and line.find_in(digits) is none
  if is_header or line.is_empty() or line[0] == '#' {
    if not line.all(is_text) { fail Problem.not_text }
    return none
  }

  read_point(unmarked.trim_end_chars(blanks), extras)
}

// The line has no blanks at its end.
fn read_point(line: [u8], extras: Extras) -> Point {
  var at = line.skip(0, blanks)
  if line[..at].has('\t') { fail Problem.empty_column }
  x = read_number(line, edit at)
  after_x = read_separator(line, edit at)
  y = read_number(line, edit at)
  after_y = read_separator(line, edit at)
  z = read_number(line, edit at)
  if at != line.size {
    if extras == :refused or line[at] is not ' ' | ',' | '\t' { fail Problem.malformed }
    if not line[at..].all(is_text) { fail Problem.not_text }
    if may_split_number(after_x.has(','), after_y.has(','), line[at] == ',') {
      fail Problem.split_number
    }
  }

  checked_point(x, y, z)
}

// In a line with extra columns, a comma that doesn't separate all of x, y and z may be a decimal
// comma or a thousands separator.
pub fn may_split_number(comma_after_x: Bool, comma_after_y: Bool, comma_after_z: Bool) -> Bool {
  comma_after_x != comma_after_y or comma_after_z and not comma_after_y
}

// Any other byte in a comment, a header or an extra column may hide points. It could be a line
// ending of another kind, or the 0x00 or 0xff that a disk or a memory card gives for lost lines.
pub fn is_text(byte: u8) -> Bool { byte is '\t' | ' '..=0xfe }

fn checked_point(x: Int, y: Int, z: Int) -> Point {
  east = Coordinate.of(x) else fail Problem.too_far
  north = Coordinate.of(y) else fail Problem.too_far
  height = PointHeight.of(z) else fail Problem.too_high_or_low
  Point { x: east, y: north, height }
}

// A separator is a comma, some blanks, or a comma with blanks around it. A second tab or a second
// comma would end an empty column, and the next one's number would be taken for it.
inline fn read_separator(line: [u8], edit at: Int) -> [u8] {
  claim at == separator_end(line, old at)
  claim succeeds == (at != old at and line[old at..at].count(byte => byte == '\t') <= 1)
  claim if succeeds { result == line[old at..at] }

  start = at
  at = line.skip(at, blanks)
  if skip_byte(line, edit at, ',') { at = line.skip(at, blanks) }
  separator = line[start..at]
  if separator.is_empty() { fail Problem.malformed }
  if separator.count(byte => byte == '\t') > 1 { fail Problem.empty_column }
  separator
}

// Reads a number of meters, such as -1.25 or 2.5e-3, and returns the nearest millimeter. If that's
// too large for a Coordinate, it may return another number that is.
//
// A half always rounds up, even below 0. So two heights that are within the measuring error of each
// other still are after rounding, wherever the datum is.
fn read_number(line: [u8], edit at: Int) -> Int {
  spec number = number_at(line, old at)
  claim succeeds == (number is not none)
  claim if succeeds and number is some(n) {
    at == n.end
      and result
        == to_millimeters(n.sign, line[n.start..n.dot], line[n.fraction..n.mark], n.exponent)
  }

  sign = read_sign(line, edit at)
  whole = read_digits(line, edit at)
  fraction = if skip_byte(line, edit at, '.') { read_digits(line, edit at) } else { line[..0] }
  if whole.is_empty() and fraction.is_empty() { fail Problem.malformed }
  to_millimeters(sign, whole, fraction, read_exponent(line, edit at))
}

fn to_millimeters(sign: Int, whole: [u8], fraction: [u8], exponent: Int) -> Int {
  kept_digits = whole.size + exponent + 3
  var magnitude = 0
  for i in 0..kept_digits {
    magnitude = 10 * magnitude + digit_at(whole, fraction, i)
    if magnitude > max_coordinate { return sign * magnitude }
  }

  next = digit_at(whole, fraction, kept_digits)
  var has_more = false
  for i in max(kept_digits + 1, 0)..whole.size + fraction.size {
    if digit_at(whole, fraction, i) != 0 { has_more = true }
  }

  rounds_away = next > 5 or (next == 5 and (has_more or sign > 0))
  sign * (magnitude + Int(rounds_away))
}

// Counts from a number's first digit, as if it had endless zeros on both sides.
fn digit_at(whole: [u8], fraction: [u8], i: Int) -> Int {
  Int(whole.get(i) else fraction.get(i - whole.size) else '0') - '0'
}

fn read_exponent(line: [u8], edit at: Int) -> Int {
  if not (skip_byte(line, edit at, 'e') or skip_byte(line, edit at, 'E')) { return 0 }
  sign = read_sign(line, edit at)
  exponent = read_digits(line, edit at)
  if exponent.size > max_exponent_digits { fail Problem.malformed }
  sign * (exponent.parse_digits(10) else fail Problem.malformed)
}

fn read_sign(line: [u8], edit at: Int) -> Int {
  if skip_byte(line, edit at, '-') { return -1 }
  _ = skip_byte(line, edit at, '+')
  1
}

fn read_digits(line: [u8], edit at: Int) -> [u8] {
  start = at
  at = line.skip(at, digits)
  line[start..at]
}

fn skip_byte(line: [u8], edit at: Int, byte: u8) -> Bool {
  is_there = line.get(at) == byte
  if is_there { at += 1 }
  is_there
}
