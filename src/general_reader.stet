// The general reader, which takes any line, and defines the format. The other readers have to agree
// with it on the lines that they take.
part proofs/general_reader

import ./batch { Point }
import ./line_format { Extras, Problem, checked_point, is_text, may_split_number }
import ./units { max_coordinate }

const blanks = ascii_set(" \t\r")
const digits = ascii_set("0123456789")
const byte_order_mark = "\u{feff}"
const max_exponent_digits = 3

// Returns none for a blank line, a comment, or a header, which is a first line with no digits.
pub fn read_line(raw: [u8], is_first: Bool, extras: Extras) -> Point? {
  unmarked = if is_first { raw.strip_prefix(byte_order_mark) else raw } else { raw }
  line = unmarked.trim_chars(blanks)
  is_header = is_first and line.find_in(digits) is none
  if is_header or line.is_empty() or line[0] == '#' {
    if not line.all(is_text) { fail Problem.not_text }
    return none
  }

  read_point(unmarked.trim_end_chars(blanks), extras)
}

// The line has no blanks at its end.
fn read_point(line: [u8], extras: Extras) -> Point {
  var at = line.skip(0, blanks)
  if line[..at].has('\t') { fail Problem.empty_column }
  x = read_number(line, edit at)
  after_x = read_separator(line, edit at)
  y = read_number(line, edit at)
  after_y = read_separator(line, edit at)
  z = read_number(line, edit at)
  if at != line.size {
    if extras == :refused or line[at] is not ' ' | ',' | '\t' { fail Problem.malformed }
    if not line[at..].all(is_text) { fail Problem.not_text }
    if may_split_number(after_x.has(','), after_y.has(','), line[at] == ',') {
      fail Problem.split_number
    }
  }

  checked_point(x, y, z)
}

// A separator is a comma, some blanks, or a comma with blanks around it. A second tab or a second
// comma would end an empty column, and the next one's number would be taken for it.
inline fn read_separator(line: [u8], edit at: Int) -> [u8] {
  claim at == separator_end(line, old at)
  claim succeeds == (at != old at and line[old at..at].count(byte => byte == '\t') <= 1)
  claim if succeeds { result == line[old at..at] }

  start = at
  at = line.skip(at, blanks)
  if skip_byte(line, edit at, ',') { at = line.skip(at, blanks) }
  separator = line[start..at]
  if separator.is_empty() { fail Problem.malformed }
  if separator.count(byte => byte == '\t') > 1 { fail Problem.empty_column }
  separator
}

// Reads a number of meters, such as -1.25 or 2.5e-3, and returns the nearest millimeter. If that's
// too large for a Coordinate, it may return another number that is.
//
// A half always rounds up, even below 0. So two heights that are within the measuring error of each
// other still are after rounding, wherever the datum is.
fn read_number(line: [u8], edit at: Int) -> Int {
  spec number = number_at(line, old at)
  claim succeeds == (number is not none)
  claim if succeeds and number is some(n) {
    at == n.end
      and result
        == to_millimeters(n.sign, line[n.start..n.dot], line[n.fraction..n.mark], n.exponent)
  }

  sign = read_sign(line, edit at)
  whole = read_digits(line, edit at)
  fraction = if skip_byte(line, edit at, '.') { read_digits(line, edit at) } else { line[..0] }
  if whole.is_empty() and fraction.is_empty() { fail Problem.malformed }
  to_millimeters(sign, whole, fraction, read_exponent(line, edit at))
}

fn to_millimeters(sign: Int, whole: [u8], fraction: [u8], exponent: Int) -> Int {
  kept_digits = whole.size + exponent + 3
  var magnitude = 0
  for i in 0..kept_digits {
    magnitude = 10 * magnitude + digit_at(whole, fraction, i)
    if magnitude > max_coordinate { return sign * magnitude }
  }

  next = digit_at(whole, fraction, kept_digits)
  var has_more = false
  for i in max(kept_digits + 1, 0)..whole.size + fraction.size {
    if digit_at(whole, fraction, i) != 0 { has_more = true }
  }

  rounds_away = next > 5 or (next == 5 and (has_more or sign > 0))
  sign * (magnitude + Int(rounds_away))
}

// Counts from a number's first digit, as if it had endless zeros on both sides.
fn digit_at(whole: [u8], fraction: [u8], i: Int) -> Int {
  Int(whole.get(i) else fraction.get(i - whole.size) else '0') - '0'
}

fn read_exponent(line: [u8], edit at: Int) -> Int {
  if not (skip_byte(line, edit at, 'e') or skip_byte(line, edit at, 'E')) { return 0 }
  sign = read_sign(line, edit at)
  exponent = read_digits(line, edit at)
  if exponent.size > max_exponent_digits { fail Problem.malformed }
  sign * (exponent.parse_digits(10) else fail Problem.malformed)
}

fn read_sign(line: [u8], edit at: Int) -> Int {
  if skip_byte(line, edit at, '-') { return -1 }
  _ = skip_byte(line, edit at, '+')
  1
}

fn read_digits(line: [u8], edit at: Int) -> [u8] {
  start = at
  at = line.skip(at, digits)
  line[start..at]
}

fn skip_byte(line: [u8], edit at: Int, byte: u8) -> Bool {
  is_there = line.get(at) == byte
  if is_there { at += 1 }
  is_there
}
