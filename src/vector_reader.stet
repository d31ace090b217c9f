// The vector reader, which takes lines that look like one that was read before.
//
// Two lines have the same *shape* if they only differ in the values of their digits. A survey has
// few shapes, so one is remembered for each size of line. It says which bytes a line may have, and
// what each is worth. A line that doesn't fit is left to the caller, and never rejected here.
part proofs/lines, proofs/rows, proofs/shapes

import masks
import ./batch { Batch, Spot, capacity, is_in_range, lanes, spot_in, square_edge, square_stride }
import ./units { Height, PointHeight, max_height, min_height }

// The longest line that can have a shape, with its ending.
const width = 32

// Where shapes are mixed, this many lines are read one by one before the next guess.
const stretch = 32

const digits = ascii_set("0123456789")
const number_starts = ascii_set("0123456789.-")
const exponent_marks = ascii_set("eE")

// Where each digit of x, y and z goes in a row, from the millimeters up. The low eight digits of
// each number are together, and the four high ones of x and y come last.
const places: [List<Int>; 3] = [
  [7, 6, 5, 4, 3, 2, 1, 0, 27, 26, 25, 24],
  [15, 14, 13, 12, 11, 10, 9, 8, 31, 30, 29, 28],
  [23, 22, 21, 20, 19, 18, 17],
]

// What each group of four digits is worth. Only the negative of a square's stride fits an i16.
const scales: [i16; 8] = [10_000, 1, 10_000, 1, 10_000, 1, -square_stride, -1]

// Heights from 9,000 m up and from -500 m down are left to the caller, so a line that fits is
// always in range. That's done by limiting the digits in these places.
const height_kilometers_place = 17
const height_hundreds_place = 18

// Learning costs more than reading a line, so lines of ever-changing shapes mustn't each do it.
const misses_per_lesson = 16

// Byte k of a line may be from `lowest[k]` to `lowest[k] + spans[k]`. Place k of a row gets the
// digit at `sources[k]`, and its weight is 10 or 1 with the number's sign, or 0 if it has no digit.
// No line that has an ending fits the default, since that has no line feed.
type Shape {
  lowest: [u8; width] = [0; width],
  spans: [Digit; width] = [0; width],
  sources: [Source; width] = [0; width],
  weights: [Weight; width] = [0; width],
}

type Digit = u8 where it <= 9
type Pair = i16 where -180 <= it <= 180
type Four = i32 where -18_180 <= it <= 18_180
type Source = u8 where it < width
type Weight = i8 where -10 <= it <= 10

type Row = [u8; width]

// A row for each line of a batch.
type Pairs = [Pair; capacity * width / 2]

// A line that fitted no shape. It's `text[start..end]`, and its place in the batch is `index`.
pub data Miss { index: Size, start: Size, end: Size }

pub type Shapes {
  by_size: [Shape; width] = [Shape {}; width],
  pairs: Pairs = [0; capacity * width / 2],
  starts: [Size; stretch + 4] = [0; stretch + 4],
  misses: [Int; width] = [0; width],
  last_size: Int where 1 <= it <= width = 1,
  lessons: ProofOnly<List<List<u8>>> = proof_only(range_list(0, width).map(_ => [])),
}
  claim @lessons.size == width
    and every i, shape in @by_size { is_learned_from(shape, @lessons[i], i + 1) }
  claim are_pairs(@pairs) and every shape in @by_size { has_small_weights(shape) }

pub fn Shapes.new() -> Shapes {
  claim every size in 1..=width { result.lesson(size).is_empty() }

  Shapes {}
}

// The line that the shape of this size was learned from. It's empty if there's none yet.
pub spec fn Shapes.lesson(self, size: Int) -> [u8] { @lessons.get(size - 1) else [] }

// The lines only differ in the values of their digits.
pub spec fn looks_like(line: [u8], lesson: [u8]) -> Bool {
  line.size == lesson.size and every k, byte in lesson {
    if byte.is_digit() { line[k].is_digit() } else { line[k] == byte }
  }
}

// Where a number is in a line. It has a whole part in `start..dot`, and any fraction in
// `dot + 1..end`.
spec data Numeral { sign: Int, start: Int, dot: Int, end: Int }

// The first number from `from` on.
spec fn numeral_from(line: [u8], from: Int) -> Numeral {
  opaque

  first = end_of_run(line, from, false)
  start = first + Int(line.get(first) == '-')
  dot = end_of_run(line, start, true)
  end = if line.get(dot) == '.' { end_of_run(line, dot + 1, true) } else { dot }
  Numeral { sign: if start > first { -1 } else { 1 }, start, dot, end }
}

// Skips digits, or else the bytes that can't start a number.
spec fn end_of_run(line: [u8], from: Int, of_digits: Bool) -> Int {
  decreases max(line.size - from, 0)
  claim result >= from

  byte = line.get(from) else return from
  goes_on = if of_digits {
    byte.is_digit()
  } else {
    not byte.is_digit() and byte != '.' and byte != '-'
  }

  if goes_on { end_of_run(line, from + 1, of_digits) } else { from }
}

// Reads `count` digits from `from` on, with zeros for those at `end` and beyond.
spec fn decimal(line: [u8], from: Int, count: Int, end: Int) -> Int {
  decreases max(count, 0)

  if count <= 0 { return 0 }
  last = from + count - 1
  10 * decimal(line, from, count - 1, end)
    + if last < end and line.get(last) is some(byte) { byte - '0' } else { 0 }
}

spec fn millimeters(line: [u8], numeral: Numeral) -> Int {
  opaque

  meters = decimal(line, numeral.start, numeral.dot - numeral.start, numeral.dot)
  numeral.sign * (1000 * meters + decimal(line, numeral.dot + 1, 3, numeral.end))
}

// The first three numbers, of a line that has no exponent and nothing to round.
pub spec fn numbers_in(line: [u8]) -> Xyz {
  opaque

  x = numeral_from(line, 0)
  y = numeral_from(line, x.end)
  z = numeral_from(line, y.end)
  Xyz { x: millimeters(line, x), y: millimeters(line, y), z: millimeters(line, z) }
}

// Where a text's lines start, counting from the one at `from`.
pub spec fn line_start(text: [u8], from: Int, index: Int) -> Int {
  decreases max(index, 0)

  if index <= 0 { return from }
  start = line_start(text, from, index - 1)
  if 0 <= start <= text.size and text[start..].find_where(byte => byte == '\n') is some(feed) {
    start + feed + 1
  } else {
    text.size
  }
}

// `text[start..end]` looks like a line that was learned, and has just these numbers.
pub spec fn Shapes.reads_as(self, text: [u8], start: Int, end: Int, numbers: Xyz) -> Bool {
  is_read(@lesson(end - start), text, start, end, numbers)
}

// Reads a batch of lines from `from` on, apart from those that it adds to `missed`, and returns
// where the next line starts. It ends the batch soon after a miss, so that it can learn from it.
pub simd fn Shapes.read(
  edit self,
  text: [u8],
  from: Size,
  edit batch: Batch,
  edit missed: List<Miss>,
) -> Size {
  claim result == line_start(text, from, batch.size) and @lessons == old @lessons

  // No line is skipped or guessed at. It's read exactly, or it's passed on with its true bounds.
  claim every i in 0..batch.size {
    (start, end) = (line_start(text, from, i), line_start(text, from, i + 1))
    @reads_as(text, start, end, Xyz.of(batch.spot(i))) or is_missed(missed, i, start, end)
  }

  var at = from, count: Size = 0
  while at < text.size and count + lanes <= capacity and missed.is_empty() {
    invariant at == line_start(text, from, count) and count <= capacity and @lessons == old @lessons

    // Each line so far is in its row, or else among the missed.
    invariant has_read(@lessons, @pairs, missed, text, from, count)

    spec before = @pairs
    if @read_alike(text, at, count) {
      proof alike_lines_are_read(@lessons, before, @pairs, missed, text, from, count, @last_size)
      at += lanes * @last_size
      count += lanes
      continue
    }

    lines = min(find_lines(text, at, edit @starts), capacity - count)

    var done: Size = 0
    loop {
      spec rows_before = @pairs
      spec started = done
      done = @read_mixed(text, done, lines, count)
      proof mixed_lines_are_read(
        @lessons, rows_before, @pairs, missed, text, from, @starts, count, started, done,
      )
      if done >= lines { break }
      put_row(edit @pairs, count + done, [0; width / 2])
      missed.push(Miss { index: count + done, start: @starts[done], end: @starts[done + 1] })
      done += 1
    }

    at = @starts[lines]
    count += lines
    @last_size = min(at - @starts[lines - 1], width)
  }

  batch.size = count
  for group in 0..batch.size.ceil_div(lanes) {
    invariant batch.size == count
      and every i in 0..group * lanes { Xyz.of(batch.spot(i)) == worth_of(@pairs, i) }

    @join_pairs(group * lanes, edit batch)
  }

  at
}

// Guesses that the next 16 lines have the last one's shape, which saves looking for their ends. If
// they do, it has filled in their rows, from `first` on.
inline fn Shapes.read_alike(edit self, text: [u8], at: Size, first: Size) -> Bool {
  require first + lanes <= capacity
  claim @lessons == old @lessons
    and @last_size == old @last_size
    and keeps_rows(old @pairs, @pairs, first)
  claim if result {
    every i in 0..lanes {
      @reads_as(text, at + i * @last_size, at + (i + 1) * @last_size, worth_of(@pairs, first + i))
    }
  }

  is_learned = @by_size[@last_size - 1].lowest[@last_size - 1] == '\n'
  if not is_learned or at + lanes * width > text.size { return false }

  (size, lines) = (@last_size, text[at..at + lanes * width])
  var shape = Shape {}, highest: Row = [0; width]
  for k in 0..width { shape.lowest[k] = @by_size[size - 1].lowest[k] }
  for k in 0..width { shape.spans[k] = @by_size[size - 1].spans[k] }
  for k in 0..width { shape.sources[k] = @by_size[size - 1].sources[k] }
  for k in 0..width { shape.weights[k] = @by_size[size - 1].weights[k] }
  prove shape == @by_size[size - 1]
  for i in 0..lanes {
    invariant if fits(shape, highest, size) {
      every j in 0..i {
        is_read(
          @lessons[size - 1],
          text,
          at + j * size,
          at + (j + 1) * size,
          worth_of(@pairs, first + j),
        )
      }
    }

    spec highest_before = highest
    values = shape.values_at(lines, i * size)
    for k in 0..width { highest[k] = max(highest[k], values[k]) }
    row = shape.pair_digits(values)
    put_row(edit @pairs, first + i, row)
    proof if fits(shape, highest, size) {
      prove fits(shape, highest_before, size) and fits(shape, values, size)
      fitting_line_is_read(shape, @lessons[size - 1], text, at + i * size, size, values, row)
    }
  }

  shape.allows(highest, size)
}

// Fills in rows, each by its own shape, from line `from` of the stretch until one doesn't fit.
// Returns where it stopped. The stretch's rows begin at `first`.
inline fn Shapes.read_mixed(edit self, text: [u8], from: Size, to: Size, first: Size) -> Size {
  require to <= stretch, first + to <= capacity
  proved require from <= to, are_lines(text, @starts, to)
  claim @lessons == old @lessons
    and @starts == old @starts
    and keeps_rows(old @pairs, @pairs, first + from)
  claim from <= result <= to and every i in from..result {
    @reads_as(text, @starts[i], @starts[i + 1], worth_of(@pairs, first + i))
  }

  for i in from..to {
    at = @starts[i]
    size = @starts[i + 1] - at
    if not 1 <= size <= width or at >= text.size - width { return i }
    values = @by_size[size - 1].values_at(text, at)
    if not @by_size[size - 1].allows(values, size) { return i }
    row = @by_size[size - 1].pair_digits(values)
    proof fitting_line_is_read(@by_size[size - 1], @lessons[size - 1], text, at, size, values, row)
    put_row(edit @pairs, first + i, row)
  }

  to
}

// Finds a stretch of lines from `from` on, and returns how many. Line i goes from `starts[i]` to
// `starts[i + 1]`.
inline fn find_lines(text: [u8], from: Size, edit starts: [Size; stretch + 4]) -> Size {
  proved require from < text.size
  claim 0 < result <= stretch and starts[0] == from and are_lines(text, starts, result)

  starts[0] = from
  var count: Size = 0, at = from
  while at + 64 < text.size {
    invariant count < stretch
      and at < text.size
      and starts[0] == from
      and has_scanned(text, starts, count, at)

    var feeds = masks.bitmask_x64(k => text[at + k] == '\n')
    total = count + feeds.count_ones()

    // Storing three whether or not they're there saves a branch that can't be predicted.
    for k in 1..4 {
      invariant starts[0] == from
        and is_scanning(text, starts, min(count + k - 1, total), total, at, feeds)

      spec before = starts
      starts[count + k] = at + 1 + masks.first_set_bit(feeds)
      proof one_more_feed(text, before, starts, count + k, total, at, feeds)
      feeds = masks.clear_first_set_bit(feeds)
    }

    if feeds != 0 {
      for i in count + 4..min(total, stretch) + 1 {
        invariant starts[0] == from
          and is_scanning(text, starts, min(i - 1, total), total, at, feeds)

        spec before = starts
        starts[i] = at + 1 + masks.first_set_bit(feeds)
        proof one_more_feed(text, before, starts, i, total, at, feeds)
        feeds = masks.clear_first_set_bit(feeds)
      }
    }

    if total >= stretch { return stretch }
    prove feeds == 0
    count = total
    at += 64
  }

  // The last line may have no ending.
  while count < stretch and at < text.size {
    invariant count <= stretch
      and starts[0] == from
      and has_scanned(text, starts, count, at)
      and (count > 0 or at < text.size)

    at = min(at + text[at..].find_or_end('\n') + 1, text.size)
    count += 1
    starts[count] = at
  }

  count
}

// Returns how far each byte is above its lowest. One that's too low wraps around, and is too high.
inline fn Shape.values_at(self, text: [u8], at: Size) -> Row {
  require at + width <= text.size
  claim every k in 0..width { result[k] == text[at + k] -% @lowest[k] }

  var values: Row = [0; width]
  for k in 0..width { values[k] = text[at + k] -% @lowest[k] }
  values
}

inline fn Shape.allows(self, values: Row, size: Int) -> Bool {
  proved require 0 <= size <= width
  claim result == fits(self, values, size)

  (~masks.bitmask_x32(k => min(values[k], @spans[k]) == values[k])).trailing_zeros() >= size
}

// Puts the digits in their places, and joins them two by two. The result only means something if
// the shape allows the values.
inline fn Shape.pair_digits(self, values: Row) -> [Pair; width / 2] {
  proved require has_small_weights(self)
  claim are_pairs(result) and every k in 0..width / 2 {
    result[k] == term(self, values, 2 * k) + term(self, values, 2 * k + 1)
  }

  var allowed = [Digit(0); width], placed = [Digit(0); width], row = [Pair(0); width / 2]
  var weights = [Weight(0); width]
  for k in 0..width { weights[k] = @weights[k] }
  for k in 0..width { allowed[k] = min(values[k], @spans[k]) }
  for k in 0..width { placed[k] = allowed[@sources[k]] }
  for k in 0..width / 2 {
    tens = i32(placed[2 * k]) * i32(weights[2 * k])
    ones = i32(placed[2 * k + 1]) * i32(weights[2 * k + 1])

    // The sum is always in range. With the clamp this is one instruction, and without it, eight.
    row[k] = Pair((tens + ones).clamp(-32_768, 32_767))
  }

  row
}

inline fn put_row(edit pairs: Pairs, index: Size, row: [Pair; width / 2]) {
  require index < capacity
  claim if are_pairs(old pairs) and are_pairs(row) { are_pairs(pairs) }
  claim every i in 0..capacity {
    worth_of(pairs, i) == if i == index { worth_of(row, 0) } else { worth_of(old pairs, i) }
  }

  for k in 0..width / 2 { pairs[index * (width / 2) + k] = row[k] }
}

// Turns the rows of 16 lines into columns of numbers.
inline fn Shapes.join_pairs(self, first: Size, edit batch: Batch) {
  require first + lanes <= capacity
  claim batch.size == old batch.size and every i in 0..capacity {
    if first <= i < first + lanes {
      Xyz.of(batch.spot(i)) == worth_of(@pairs, i)
    } else {
      batch.spot(i) == (old batch).spot(i)
    }
  }

  (xz_front, ys_front) = unzip(@numbers(first), @numbers(first + 4))
  (xz_back, ys_back) = unzip(@numbers(first + 8), @numbers(first + 12))
  (xs, zs) = unzip(xz_front, xz_back)
  (ys, minus_squares) = unzip(ys_front, ys_back)
  var heights = [PointHeight(0); lanes], squares = [i32(0); lanes]
  for k in 0..lanes { heights[k] = zs[k].clamp(min_height, max_height) }
  if masks.bitmask_x16(k => heights[k] != zs[k]) != 0 { panic("no shape allows such a height") }

  for k in 0..lanes { squares[k] = -minus_squares[k] }
  prove every k in 0..lanes {
    xs[k] == number_in(@pairs, first + k, 0)
      and ys[k] == number_in(@pairs, first + k, 1)
      and heights[k] == number_in(@pairs, first + k, 2)
      and squares[k] == -number_in(@pairs, first + k, 3)
  }

  prove every k in 0..lanes {
    is_in_range(squares[k], xs[k], ys[k])
      and Xyz.of(spot_in(squares[k], xs[k], ys[k], heights[k])) == worth_of(@pairs, first + k)
  } by {
    numbers_give_the_point(@pairs, first + k, squares[k], xs[k], ys[k], heights[k])
  }

  batch.set_lanes(first, squares, xs, ys, heights)
}

// Returns four numbers for each of four lines: two offsets, a height and minus the square.
inline fn Shapes.numbers(self, first: Size) -> [i32; 16] {
  proved require first + 4 <= capacity
  claim every k in 0..16 { result[k] == number_in(@pairs, first + k / 4, k % 4) }

  var front = [Pair(0); 32], back = [Pair(0); 32], fours = [i16(0); 32]
  var front_fours = [Four(0); 16], back_fours = [Four(0); 16], numbers = [i32(0); 16]
  var factors = [i16(0); 32]
  for k in 0..32 { factors[k] = scales[k % 8] }
  for k in 0..32 { front[k] = @pairs[16 * first + k] }
  for k in 0..32 { back[k] = @pairs[16 * first + 32 + k] }
  for k in 0..16 {
    front_fours[k] = i32(front[2 * k]) * 100 + i32(front[2 * k + 1])
  }

  for k in 0..16 {
    back_fours[k] = i32(back[2 * k]) * 100 + i32(back[2 * k + 1])
  }

  for k in 0..32 {
    fours[k] = i16(if k < 16 { front_fours[k] } else { back_fours[k - 16] })
  }

  for k in 0..16 {
    numbers[k] =
      i32(fours[2 * k]) * i32(factors[2 * k]) + i32(fours[2 * k + 1]) * i32(factors[2 * k + 1])
  }

  numbers
}

// Deals out the items of `a` and then `b` into two rows.
inline fn unzip(a: [i32; 16], b: [i32; 16]) -> ([i32; 16], [i32; 16]) {
  claim every k in 0..16 {
    result.0[k] == (a + b)[2 * k] and result.1[k] == (a + b)[2 * k + 1]
  }

  var even = [i32(0); 16], odd = [i32(0); 16]
  for k in 0..16 {
    even[k] = if k < 8 { a[2 * k] } else { b[2 * k - 16] }
  }

  for k in 0..16 {
    odd[k] = if k < 8 { a[2 * k + 1] } else { b[2 * k - 15] }
  }

  (even, odd)
}

// Takes note of a line that was missed, and that the caller found to be a valid point.
pub inline fn Shapes.note_miss(edit self, line: [u8]) {
  claim every size in 1..=width {
    @lesson(size) == (old self).lesson(size) or @lesson(size) == line
  }

  if line.size > width { return }
  last = line.size - 1
  if @misses[last] % misses_per_lesson == 0 and shape_of(line) is some(shape) {
    @by_size[last] = shape
    @lessons = proof_only(@lessons.with_item_at(last, line))
  }

  @misses[last] += 1
}

// Returns none if a number has an exponent, has to be rounded or has too many digits.
fn shape_of(line: [u8]) -> Shape? {
  require line.size <= width
  claim if result is some(shape) { has_small_weights(shape) and is_shape_of(shape, line) }

  if line.find_in(exponent_marks) is not none or line.find('\n') != line.size - 1 { return none }

  var shape = Shape {}
  for k, byte in line {
    (shape.lowest[k], shape.spans[k]) = if byte.is_digit() { ('0', 9) } else { (byte, 0) }
  }

  x_end = try shape.learn_number(line, 0, 0)
  y_end = try shape.learn_number(line, x_end, 1)
  _ = try shape.learn_number(line, y_end, 2)
  shape
}

// Gives the digits of the line's next number their places, and returns where it ends.
fn Shape.learn_number(edit self, line: [u8], from: Size, axis: Int) -> Size? {
  spec numeral = numeral_from(line, from)
  proved require 0 <= axis < 3, has_bytes_of(self, line), has_small_weights(self)
  proved require every place in 0..width { axis_of(place) < axis or @weights[place] == 0 }
  claim if result is some(end) {
    end == numeral.end
      and has_learned(self, old self, line, numeral, axis, numeral.end)
      and fits_places(numeral, line, axis)
  }

  first = from + line[from..].find_in_or_end(number_starts)
  proof run_ends_at(line, from, first, false)
  sign = if line[first] == '-' { -1 } else { 1 }
  start = first + Int(sign < 0)
  dot = line.skip(start, digits)
  proof run_ends_at(line, start, dot, true)
  end = if line[dot] == '.' { line.skip(dot + 1, digits) } else { dot }
  proof if end > dot { run_ends_at(line, dot + 1, end, true) }
  prove numeral == Numeral { sign, start, dot, end }
  for k in start..end {
    invariant has_learned(self, old self, line, numeral, axis, k)
    invariant k <= dot + 4 and (k == start or dot - start + 3 <= places[axis].size)

    if k == dot { continue }
    power = if k < dot { dot - k + 2 } else { dot - k + 3 }
    place = try places[axis].get(power)
    @sources[place] = Source(k)
    @weights[place] = Weight(if place % 2 == 0 { 10 * sign } else { sign })
    if place == height_kilometers_place {
      @spans[k] = if sign < 0 { 0 } else { 8 }
    }

    if place == height_hundreds_place and sign < 0 { @spans[k] = 4 }
  }

  end
}
