// Why no other column ever changes the point that the general reader finds. The pub functions are
// never run, and each is proved to return true.
part of general_reader

// A point, a header, a comment or a blank line is the same if extra columns are ignored.
pub fn good_lines_stay_the_same(line: [u8], is_first: Bool) -> Bool {
  claim result

  without = read_line(line, is_first, :refused) catch _ { return true }
  ignoring = read_line(line, is_first, :ignored) catch _ { return false }
  ignoring == without
}

// Any text can follow a good `x y z` and a blank, a tab or a comma, and the point stays the same.
// The line is only refused if `x y z` has one comma, or has none and a comma follows it.
pub fn extra_columns_change_nothing(line: [u8], cut: Size) -> Bool {
  require cut < line.size, line[cut] is ' ' | ',' | '\t', line[cut..].all(is_text)
  claim result

  proof numbers_stay(line, cut)
  without = read_point(line[..cut], :refused) catch _ { return true }
  commas = line[..cut].count(byte => byte == ',')
  is_clear = commas == 2 or commas == 0 and line[cut] != ','
  ignoring = read_point(line, :ignored) catch _ { return not is_clear }
  is_clear and ignoring == without
}

// `start..end` is an empty column, between tabs or commas. If the line is good, its whole point
// comes before that column.
pub fn empty_columns_are_never_filled(line: [u8], start: Size, end: Size, extras: Extras) -> Bool {
  require start <= end < line.size, line[start..end].all(byte => byte == ' ')
  require line[end] is ',' | '\t', start == 0 or line[start - 1] == line[end]
  claim result

  cut = max(start - 1, 0)
  proof if start > 0 {
    numbers_stay(line, cut)
    if number_at(line[..cut], run_end(line, 0, blanks)) is some(x) {
      no_separator_spans_a_column(line, cut, end, x.end)
      if number_at(line[..cut], separator_end(line, x.end)) is some(y) {
        no_separator_spans_a_column(line, cut, end, y.end)
      }
    }
  }

  whole = read_point(line, extras) catch _ { return true }
  front = read_point(line[..cut], :ignored) catch _ { return false }
  whole == front
}

// The whole part is `start..dot`, the fraction is `fraction..mark`, and any exponent is
// `mark..end`.
spec data WrittenNumber {
  sign: Int,
  start: Int,
  dot: Int,
  fraction: Int,
  mark: Int,
  exponent: Int,
  end: Int,
}

spec fn run_end(line: [u8], from: Int, set: AsciiSet) -> Int {
  if 0 <= from <= line.size { line.skip(from, set) } else { from }
}

spec fn sign_at(line: [u8], at: Int) -> Int {
  if line.get(at) == '-' { -1 } else { 1 }
}

spec fn sign_end(line: [u8], at: Int) -> Int {
  at + Int(line.get(at) == '-' or line.get(at) == '+')
}

// The number that starts at `from`, or none if it's malformed.
spec fn number_at(line: [u8], from: Int) -> WrittenNumber? {
  opaque

  claim if result is some(n) {
    0 <= from <= n.start <= n.dot <= n.fraction <= n.mark <= n.end <= line.size and from < n.end
  }

  claim if result is some(n) {
    every k in from..n.end { line[k] != ',' }
  }

  if not 0 <= from <= line.size { return none }
  start = sign_end(line, from)
  dot = run_end(line, start, digits)
  fraction = dot + Int(line.get(dot) == '.')
  mark = run_end(line, fraction, digits)
  if start == dot and fraction == mark { return none }
  plain = WrittenNumber {
    sign: sign_at(line, from),
    start,
    dot,
    fraction,
    mark,
    exponent: 0,
    end: mark,
  }

  if line.get(mark) != 'e' and line.get(mark) != 'E' { return plain }
  first = sign_end(line, mark + 1)
  end = run_end(line, first, digits)
  if end - first > max_exponent_digits { return none }
  WrittenNumber {
    ..plain,
    exponent: sign_at(line, mark + 1) * try line[first..end].parse_digits(10),
    end,
  }
}

spec fn separator_end(line: [u8], from: Int) -> Int {
  comma = run_end(line, from, blanks)
  if line.get(comma) == ',' { run_end(line, comma + 1, blanks) } else { comma }
}

// Those of x, y and z that start before a blank, a tab or a comma are the same if the line is cut
// there.
proof fn numbers_stay(line: [u8], cut: Int) {
  require 0 <= cut < line.size, line[cut] is ' ' | ',' | '\t'
  claim every from in 0..=cut { number_at(line, from) == number_at(line[..cut], from) } by {
    number_stays(line, cut, from)
  }

  claim every from in 0..=cut {
    if separator_end(line[..cut], from) < cut {
      separator_end(line, from) == separator_end(line[..cut], from)
    }
  }
}

// No number reaches past a blank, a tab or a comma.
proof fn number_stays(line: [u8], cut: Int, from: Int) {
  require 0 <= cut < line.size, line[cut] is ' ' | ',' | '\t', 0 <= from <= cut
  claim number_at(line, from) == number_at(line[..cut], from)
}

// The column between `cut` and `end` is empty, so a separator with a number after it ends sooner.
proof fn no_separator_spans_a_column(line: [u8], cut: Int, end: Int, from: Int) {
  require 0 <= from <= cut < end < line.size, line[cut + 1..end].all(byte => byte == ' ')
  require line[end] is ',' | '\t', line[cut] == line[end]

  spec to = separator_end(line, from)
  claim if number_at(line, to) is not none and line[from..to].count(byte => byte == '\t') <= 1 {
    to < cut and separator_end(line[..cut], from) == to
  }
}
