import random
import ./batch { capacity }
import ./eight_digit_reader { padding }
import ./units { max_coordinate }

// The last is in CP949, which Korean Windows uses, and isn't UTF-8.
const headings: List<List<u8>> = [
  copy "x\ty\tz".bytes,
  copy "동 북 높이".bytes,
  [0xb5, 0xbf, ' ', 0xba, 0xcf],
]

fn points_in(text: [u8], starts_file: Bool = true, extras: Extras = :refused) -> List<Point> {
  var points = List<Point>(), reader = Reader.new(starts_file, extras)
  reader.read(text, found => {
    for i in 0..found.size { points.push(found.get(i)) }
  })

  points
}

// Reads one line, or fails with its problem. It comes alone, after a file's first line, or after
// many good lines of its size, whose shape the vector reader learns. It comes last, where only the
// general reader can take it, or else where any can.
fn point_in(line: [u8], extras: Extras) -> Point {
  count = each(0, 1, 40)
  usual = "0\t0\t0".pad_end(line.size) + "\n"
  text = concat([usual.repeat(count), line, each("", "\n{padding}")])
  points = points_in(text, starts_file: count == 1, extras: extras) catch bad {
    expect bad.number == count + 1
    fail bad.problem
  }

  expect points.size == count + 1
  points[count]
}

fn x_of(number: Str) -> Int { points_in("{number} 0 0")[0].x }

// Reads a file with the general reader alone.
fn general_points_in(text: [u8], extras: Extras) -> List<Point> {
  var points = List<Point>()
  for i, line in text.split('\n').list() {
    found = general_reader.read_line(line, i == 0, extras) catch problem {
      fail BadLine { number: i + 1, problem }
    }

    if found is some(point) { points.push(point) }
  }

  points
}

fn expect_same_as_general(text: [u8], extras: Extras = :refused) {
  expected = general_points_in(text, extras) catch general_bad {
    _ = points_in(text, extras: extras) catch bad {
      expect bad == general_bad
      return
    }

    panic("a bad line was accepted")
  }

  expect points_in(text, extras: extras) == expected
}

// Returns a number with a `d` for each digit.
fn any_pattern(edit rng: random.Rng, max_whole: Int) -> Text {
  sign = ["", "", "-", "+"][rng.below(4)]
  fraction = ["", ".", ".d", ".dd", ".ddd", ".ddd", ".dddd", "e-d"][rng.below(8)]
  "{sign}{"d".repeat(1 + rng.below(max_whole))}{fraction}"
}

fn with_any_digits(edit rng: random.Rng, pattern: Str) -> List<u8> {
  pattern.bytes.map(byte => if byte == 'd' { u8('0' + rng.below(10)) } else { byte })
}

test "columns are split by blanks or commas" {
  line = each("1.5 -2 0.25", "1.5,-2,0.25\n", " 1.5\t-2  +.25 \r\n", "1.500 , -2., 25e-2\n")
  expect points_in(line) == [Point { x: 1500, y: -2000, height: 250 }]
}

test "a tab before x, or two tabs between numbers, make a bad line" {
  line = each("\t1 2 3", " \r\t 1,2,3", "1\t\t2\t\t3", "1 2 \t\r\t3", "1\t,\t2,3", "1,2,\t\t3")
  expect points_in(
    "{each("", "\u{feff}")}{line}\n{padding}",
    extras: each(Extras.all),
  ) fails BadLine { number: 1, problem: :empty_column }
}

test "tabs may follow a height, and be anywhere in a header, a comment or a blank line" {
  expect points_in("\tx\t\ty\t\tz\n\t\t#\t\t1\n\t\t\n1\t2\t3\t\t\n", extras: each(Extras.all))
    == [Point { x: 1000, y: 2000, height: 3000 }]
}

test "a header, comments and blank lines hold no points" {
  start = each("", "x,y,z\n", "\u{feff}", "\u{feff}동 북 높이\r\n", "# 2026-03-01\n\n \r\n")
  expect points_in("{start}1 2 3\n# end") == [Point { x: 1000, y: 2000, height: 3000 }]
}

test "only a file's first line can be a header" {
  expect points_in("1 2 3\nx y z\n") fails BadLine { number: 2, problem: :malformed }
  expect points_in("x y z\n", starts_file: false) fails BadLine { number: 1, problem: :malformed }
}

test "a line that isn't three numbers is refused" {
  line = each(
    "1 2",
    "1 2 3 4",
    "1,,2,3",
    "1,2,3,",
    "1 2 nan",
    "1 2 -",
    "1 2 .",
    "1-2-3",
    "1.2.3 4",
    "1 2 3m",
    "1 2 3e",
    "1 2 3e0001",
    "1,5 2,5 3,5",
    "1 2 --3",
    "1 2 3\r4 5 6",
  )

  expect points_in("0 0 0\n{line}\n0 0 0\n") fails BadLine { number: 2, problem: :malformed }
}

test "numbers are checked against their ranges" {
  expect points_in("1000000000 -1000000000 -500\n")
    == [Point { x: max_coordinate, y: -max_coordinate, height: -500_000 }]

  far = each("1000000000.001", "-1000000000.0006", "99999999999999999999999", "1e999")
  expect points_in("{far} 0 0\n") fails BadLine { number: 1, problem: :too_far }
  expect points_in("0 {far} 0\n") fails BadLine { number: 1, problem: :too_far }
  expect points_in("0 0 -9999\n") fails BadLine { number: 1, problem: :too_high_or_low }
  expect points_in("0 0 -500.0005\n")[0].height == -500_000
  expect points_in("0 0 -500.00051\n") fails BadLine { number: 1, problem: :too_high_or_low }
  expect points_in("0 0 9000.001\n") fails BadLine { number: 1, problem: :too_high_or_low }
}

test "a number is rounded to the nearest millimeter, and a half goes up" {
  expect ["0.0005", "0.00049", "-0.0005", "-0.00050001"].map(x_of) == [1, 0, 0, -1]
  expect ["2.999999999999999889e-01", "5e-05", "5E-4", "1e-999"].map(x_of) == [300, 0, 1, 0]
  expect ["0e999", "4.1e+6", "00000000000000000000007"].map(x_of) == [0, 4_100_000_000, 7000]
}

test "a number means the same however it's written" (units: i32) {
  places = each(0..8)
  scale = 10.pow(places)
  sign = if units < 0 { "-" } else { "" }
  magnitude = Int(units).abs() % 1_000_000_000
  exact = Int(units).sign() * magnitude
  nearest = (2000 * exact + scale).floor_div(2 * scale)
  expect x_of("{sign}{magnitude / scale}.{(magnitude % scale).zero_pad(places)}") == nearest
  expect x_of("{exact}e-{places}") == nearest
}

test "a damaged file is read or refused, and never panics" (position: u8, new_byte: u8?) {
  var text = copy "x y z\n# note\n-1.5, 2.25 ,3e-2\r\n285000.1234 4100000 .5\n".bytes
  index = Int(position) % text.size
  if new_byte is some(byte) { text[index] = byte } else { text.truncate(index) }
  points = points_in(text) catch bad {
    expect 1 <= bad.number <= 5
    return
  }

  expect points.size <= 2
}

test "damage never hides a point in a comment, a header or extra columns" (seed: u64) {
  var rng = random.new(seed)
  extras = each(Extras.all)
  heading = headings[rng.below(headings.size)]
  rest = if extras == :ignored { concat([" 7,", heading]) } else { [] }
  var lines = List.filled_by(1 + rng.below(8), _ => {
    if rng.below(2) == 0 {
      concat(["# ", heading])
    } else {
      concat(["{rng.below(99)} 0 1.5", rest])
    }
  })

  count = lines.count(line => line[0] != '#')
  if rng.below(2) == 0 { lines.insert(0, heading) }
  var text = lines.join(["\n", "\r\n"][rng.below(2)].bytes)
  points = points_in(text, extras: extras)
  expect points.size == count

  // A stretch is wiped, as on a disk or a memory card, or it gets another system's line endings.
  from = rng.below(text.size)
  to = from + 1 + rng.below(text.size - from)
  if rng.below(2) == 0 {
    text[from..to].fill([u8(0), 0xff][rng.below(2)])
  } else {
    ending = "\r\u{b}\u{c}\u{1e}"[rng.below(4)]
    for edit byte in text[from..to] {
      if byte == '\n' { byte = ending }
    }
  }

  still_read = points_in(text, extras: extras) catch bad {
    expect bad.number > text[..from].count(byte => byte == '\n')
    return
  }

  expect still_read == points
}

test "a bad line has the same number and problem after lines that the eight-digit reader took" {
  expect points_in("1 2 3\n1 2 3\n1 2 -9999\n{padding}") fails BadLine {
    number: 3,
    problem: :too_high_or_low,
  }
}

test "a line of a known shape is read the same if any one byte is changed" {
  samples: [(Str, Extras); 4] = [
    ("270012.345 3930456.789 -1.234\n", :refused),
    ("-123456789.12,+.5 , 8999.999 \t\r\n", :refused),
    ("12.5 -3 -100.25 65535,,갯벌\r\n", :ignored),
    ("12.5,-3,-100.25,65535,,갯벌\r\n", :ignored),
  ]

  (original, extras) = each(samples)
  expect points_in(original, extras: extras).size == 1
  at = each(0..original.size)
  for byte in 0..256 {
    var line = copy original.bytes
    line[at] = u8(byte)

    // The blank lines fill up the batch that the shape is learned from.
    expect_same_as_general(concat([original, "\n".repeat(capacity), line, padding]), extras)
    expect_same_as_general(concat([original.repeat(40), line, original.repeat(12)]), extras)
  }
}

test "a long file with lines of a few shapes is read as the general reader would" (seed: u64) {
  var rng = random.new(seed)
  patterns = List.filled_by(1 + rng.below(5), _ => {
    if rng.below(8) == 0 { return "{["", "# d d d"][rng.below(2)]}\n" }
    numbers = [any_pattern(edit rng, 9), any_pattern(edit rng, 9), any_pattern(edit rng, 3)]
    numbers.join([" ", ",", "\t", ", "][rng.below(4)]) + ["\n", "\r\n"][rng.below(2)]
  })

  var text = List<u8>()
  var pattern = 0
  changes_every = [1, 50][rng.below(2)]
  for _ in 0..rng.below(4 * capacity) {
    if rng.below(changes_every) == 0 { pattern = rng.below(patterns.size) }
    text.extend(with_any_digits(edit rng, patterns[pattern]))
  }

  expect_same_as_general(text, each(Extras.all))
  expect_same_as_general(text[..rng.below(text.size + 1)])
}

// The lines around it teach the vector reader its shape, or one that's only a digit or a sign away.
test "a height is read if it's from -500 m to 9,000 m, wherever it comes" (seed: u64) {
  var rng = random.new(seed)
  near = [-9_999_000, -1_000_000, -999_000, -500_000, 500_000, 9_000_000][rng.below(6)]
  reach = [1, 100_000, 900_000][rng.below(3)]
  height = near + rng.below(2 * reach + 1) - reach
  (sign, meters) = (if height < 0 { "-" } else { "" }, height.abs() / 1000)
  whole = meters.zero_pad(3 + rng.below(3))
  fraction = "{(height.abs() % 1000).zero_pad(3)}{["", "", "0", "e0"][rng.below(4)]}"
  usual = "1 2 {[sign, "-", "+"][rng.below(3)]}{"0".repeat(whole.size)}.{fraction}\n"
  count = rng.below(2 * capacity)
  text = "{usual.repeat(count)}1 2 {sign}{whole}.{fraction}\n{usual.repeat(rng.below(40))}"
  if -500_000 <= height <= 9_000_000 {
    expect points_in(text)[count].height == height
  } else {
    expect points_in(text) fails BadLine { number: count + 1, problem: :too_high_or_low }
  }
}

test "a byte order mark isn't learned as part of a shape" {
  line = "\u{feff}1 2 3\n"
  expect points_in("{line}{"\n".repeat(capacity)}{line}{padding}") fails BadLine { .. }
}

test "the zero bytes of a damaged file don't fit a shape that's yet to be learned" {
  zeros = List.filled(each(32, 1000), u8(0))
  expect points_in(concat(["\n".repeat(each(0, 32)), zeros]), starts_file: false) fails BadLine {
    ..,
  }
}

test "whatever text follows a blank, a tab or a comma after the height is ignored" {
  start = each("1.5 -2 0.25 ", "1.5 -2 0.25\t", "1.5,-2,0.25 ", "1.5,-2,0.25\t", "1.5,-2,0.25,")
  rest =
    each("", "7", ",갯벌", "1e999 nan -9999", "10:32:07\r", "\"a, b\" # c \r\r", "9".repeat(500))
  expect point_in("{start}{rest}", :ignored) == Point { x: 1500, y: -2000, height: 250 }
}

test "extra columns needn't be UTF-8" {
  expect point_in(concat(["1,2,3,", headings[2]]), :ignored)
    == Point { x: 1000, y: 2000, height: 3000 }
}

test "a line with extra columns still has to begin with three numbers" {
  line = each(
    "0 0 1.2m 7",
    "0,0,,7",
    "0,0",
    "0 0 nan 7",
    "0 0 1;7",
    "0 0 1e 7",
    "0 0 1.2.3 7",
    "a 0 0 1",
  )
  expect point_in(line, :ignored) fails :malformed
}

test "a point is a row's first three columns, whichever of them are empty" {
  separator = each("\t", ",")
  blank = each("", " ")
  values = List.filled_by(each(3..6), i => "{i + 1}")
  given: List<Text> = values.map(value => each(value, ""))
  row = given.map(value => "{blank}{value}{blank}").join(separator)
  extras = each(Extras.all)
  if row.is_blank() {
    expect points_in(row, extras: extras).is_empty()
    return
  }

  has_point = given[..3] == values[..3]
  has_more = if separator == "," { given.size > 3 } else { given[3..].join("") != "" }
  if has_point and (extras == :ignored or not has_more) {
    expect point_in(row, extras) == Point { x: 1000, y: 2000, height: 3000 }
  } else {
    expect point_in(row, extras) fails _
  }
}

// README.md names what this leaves out: an x with two commas, and columns that commas separate.
test "a row is read as the numbers in its columns, or refused if a comma is inside one" {
  row: List<Text> = [
    each("270000.25", "270000,25", "270,000.25", "270.000,25"),
    each("3930000.5", "3930000,5", "3,930,000.5"),
    each("1001.99", "1001,99", "1,001.99"),
  ]

  more: List<Text> = each([], [""], ["120", "2"], ["0,5"])
  line = (row + more).join(each(" ", "\t", " \t "))
  if row.any(number => number.has(',')) {
    expect point_in(line, :ignored) fails _
  } else {
    expect point_in(line, :ignored) == Point { x: 270_000_250, y: 3_930_000_500, height: 1_001_990 }
  }
}

test "before extra columns, commas separate all of x, y and z, or none of them" {
  separators = [" ", "\t", ",", " , "]
  (first, second) = (each(separators), each(separators))
  rest = each("", " ", "\t\r", " 7", "\t7,8", " ,7", ",", ",7")
  commas = Int(first.has(',')) + Int(second.has(','))
  is_good = rest.is_blank() or commas == 2 or commas == 0 and not rest.starts_with(",")
  line = "1{first}2{second}3{rest}"
  if is_good {
    expect point_in(line, :ignored) == Point { x: 1000, y: 2000, height: 3000 }
  } else {
    expect point_in(line, :ignored) fails _
  }
}

test "a line with extra columns has the same limits" {
  expect point_in("0 0 -9999 1", :ignored) fails :too_high_or_low
  expect point_in("1000000001 0 1 1", :ignored) fails :too_far
}

test "extra columns can't hide the points after a lone CR or a wiped stretch" {
  expect point_in("1 2 3\r4 5 6", :ignored) fails :malformed
  damaged = concat([each("1 2 3 ", "1 2 3 7"), [each(u8('\r'), 0, 0x1e, 0xff)], "4 5 6 7"])
  expect point_in(damaged, :ignored) fails :not_text
}

test "a header is still a first line with no digits, if extra columns are ignored" {
  expect points_in("x,y,z,class\n1,2,3,4\n", extras: :ignored).size == 1
  expect points_in("x,y,z,band1\n", extras: :ignored) fails BadLine {
    number: 1,
    problem: :malformed,
  }
}

// Lines of a few shapes, some short enough for the vector reader, with other digits each time.
test "an export has the same points as the file with its extra columns cut off" (seed: u64) {
  var rng = random.new(seed)
  patterns = List.filled_by(1 + rng.below(5), _ => {
    widest = 1 + rng.below(9)
    numbers = [
      any_pattern(edit rng, widest),
      any_pattern(edit rng, widest),
      any_pattern(edit rng, 2),
    ]
    columns = List.filled_by(rng.below(4), _ => {
      column = ["", "d", "ddddd", "-d.d", ".d", "e-d", "dd:dd", "갯벌", "#"][rng.below(9)]
      "{[" ", "\t", ","][rng.below(3)]}{column}"
    })

    (point, rest) = (numbers.join([" ", ",", "\t", ", "][rng.below(4)]), columns.join(""))
    (point, if rest.starts_with(",") and not point.has(',') { " {rest}" } else { rest })
  })

  var cut = List<u8>(), export = List<u8>(), pattern = 0
  ending = ["\n", "\r\n"][rng.below(2)]
  changes_every = [1, 50][rng.below(2)]
  for _ in 0..rng.below(4 * capacity) {
    if rng.below(changes_every) == 0 { pattern = rng.below(patterns.size) }
    point = with_any_digits(edit rng, patterns[pattern].0)
    cut.extend(concat([point, ending]))
    export.extend(concat([point, with_any_digits(edit rng, patterns[pattern].1), ending]))
  }

  expect points_in(export, extras: :ignored) == general_points_in(cut, :refused)
}
