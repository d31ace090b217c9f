// Reads lines that look like one that was read before, with vector instructions.
//
// Two lines have the same *shape* if they only differ in the values of their digits. A survey has
// few shapes, so one is remembered for each size of line. It says which bytes a line may have, and
// what each is worth. A line that doesn't fit is left to the caller, and never rejected here.
part proofs/lines, proofs/rows

import masks
import ./batch { Batch, Spot, capacity, is_in_range, lanes, spot_in, square_edge, square_stride }
import ./units { Height, max_height }

// The longest line that can have a shape, with its ending.
const width = 32

// Where shapes are mixed, this many lines are read one by one before the next guess.
const stretch = 32

const digits = ascii_set("0123456789")
const number_starts = ascii_set("0123456789.-")
const exponent_marks = ascii_set("eE")

// Where each digit of x, y and z goes in a row, from the millimeters up. The low eight digits of
// each number are together, and the four high ones of x and y come last.
const places: [List<Int>; 3] = [
  [7, 6, 5, 4, 3, 2, 1, 0, 27, 26, 25, 24],
  [15, 14, 13, 12, 11, 10, 9, 8, 31, 30, 29, 28],
  [23, 22, 21, 20, 19, 18, 17],
]

// What each group of four digits is worth. Only the negative of a square's stride fits an i16.
const scales: [i16; 8] = [10_000, 1, 10_000, 1, 10_000, 1, -square_stride, -1]

// Heights of 9,000 m and more are left to the caller, so a line that fits is always in range.
const height_kilometers_place = 17

// Learning costs more than reading a line, so lines of ever-changing shapes mustn't each do it.
const misses_per_lesson = 16

// Byte k of a line may be from `lowest[k]` to `lowest[k] + spans[k]`. Place k of a row gets the
// digit at `sources[k]`, and its weight is 10 or 1 with the number's sign, or 0 if it has no digit.
// No line that has an ending fits the default, since that has no line feed.
type Shape {
  lowest: [u8; width] = [0; width],
  spans: [Digit; width] = [0; width],
  sources: [Source; width] = [0; width],
  weights: [Weight; width] = [0; width],
}

type Digit = u8 where it <= 9
type Pair = i16 where -180 <= it <= 180
type Four = i32 where -18_180 <= it <= 18_180
type Source = u8 where it < width
type Weight = i8 where -10 <= it <= 10

type Row = [u8; width]

// A row for each line of a batch.
type Pairs = [Pair; capacity * width / 2]

// A line that fitted no shape. It's `text[start..end]`, and its place in the batch is `index`.
pub data Miss { index: Size, start: Size, end: Size }

pub type Shapes {
  by_size: [Shape; width] = [Shape {}; width],
  pairs: Pairs = [0; capacity * width / 2],
  starts: [Size; stretch + 4] = [0; stretch + 4],
  misses: [Int; width] = [0; width],
  last_size: Int where 1 <= it <= width = 1,
}
  claim are_pairs(@pairs) and every shape in @by_size { has_small_weights(shape) }

pub fn Shapes.new() -> Shapes { Shapes {} }

// Reads a batch of lines from `from` on, apart from those that it adds to `missed`, and returns
// where the next line starts. It ends the batch soon after a miss, so that it can learn from it.
pub simd fn Shapes.read(
  edit self,
  text: [u8],
  from: Size,
  edit batch: Batch,
  edit missed: List<Miss>,
) -> Size {
  var at = from, count: Size = 0
  while at < text.size and count + lanes <= capacity and missed.is_empty() {
    if @read_alike(text, at, count) {
      at += lanes * @last_size
      count += lanes
      continue
    }

    lines = min(find_lines(text, at, edit @starts), capacity - count)
    var done: Size = 0
    loop {
      done = @read_mixed(text, done, lines, count)
      if done >= lines { break }
      put_row(edit @pairs, count + done, [0; width / 2])
      missed.push(Miss { index: count + done, start: @starts[done], end: @starts[done + 1] })
      done += 1
    }

    at = @starts[lines]
    count += lines
    @last_size = min(at - @starts[lines - 1], width)
  }

  batch.size = count
  for first in 0..batch.size by lanes { @join_pairs(first, edit batch) }
  at
}

// Guesses that the next 16 lines have the last one's shape, which saves looking for their ends. If
// they do, it has filled in their rows, from `first` on.
inline fn Shapes.read_alike(edit self, text: [u8], at: Size, first: Size) -> Bool {
  require first + lanes <= capacity

  is_learned = @by_size[@last_size - 1].lowest[@last_size - 1] == '\n'
  if not is_learned or at + lanes * width > text.size { return false }

  (size, lines) = (@last_size, text[at..at + lanes * width])
  var shape = Shape {}, highest: Row = [0; width]
  for k in 0..width { shape.lowest[k] = @by_size[size - 1].lowest[k] }
  for k in 0..width { shape.spans[k] = @by_size[size - 1].spans[k] }
  for k in 0..width { shape.sources[k] = @by_size[size - 1].sources[k] }
  for k in 0..width { shape.weights[k] = @by_size[size - 1].weights[k] }
  for i in 0..lanes {
    values = shape.values_at(lines, i * size)
    for k in 0..width { highest[k] = max(highest[k], values[k]) }
    put_row(edit @pairs, first + i, shape.pair_digits(values))
  }

  shape.allows(highest, size)
}

// Fills in rows, each by its own shape, from line `from` of the stretch until one doesn't fit.
// Returns where it stopped. The stretch's rows begin at `first`.
inline fn Shapes.read_mixed(edit self, text: [u8], from: Size, to: Size, first: Size) -> Size {
  require to <= stretch, first + to <= capacity

  for i in from..to {
    at = @starts[i]
    size = @starts[i + 1] - at
    if not 1 <= size <= width or at >= text.size - width { return i }
    values = @by_size[size - 1].values_at(text, at)
    if not @by_size[size - 1].allows(values, size) { return i }
    put_row(edit @pairs, first + i, @by_size[size - 1].pair_digits(values))
  }

  to
}

// Finds a stretch of lines from `from` on, and returns how many. Line i goes from `starts[i]` to
// `starts[i + 1]`.
inline fn find_lines(text: [u8], from: Size, edit starts: [Size; stretch + 4]) -> Size {
  proved require from < text.size
  claim 0 < result <= stretch and starts[0] == from and are_lines(text, starts, result)

  starts[0] = from
  var count: Size = 0, at = from
  while at + 64 < text.size {
    invariant count < stretch
      and at < text.size
      and starts[0] == from
      and has_scanned(text, starts, count, at)

    var feeds = masks.bitmask_x64(k => text[at + k] == '\n')
    total = count + feeds.count_ones()

    // Storing three whether or not they're there saves a branch that can't be predicted.
    for k in 1..4 {
      invariant starts[0] == from
        and is_scanning(text, starts, min(count + k - 1, total), total, at, feeds)

      spec before = starts
      starts[count + k] = at + 1 + masks.first_set_bit(feeds)
      proof one_more_feed(text, before, starts, count + k, total, at, feeds)
      feeds = masks.clear_first_set_bit(feeds)
    }

    if feeds != 0 {
      for i in count + 4..min(total, stretch) + 1 {
        invariant starts[0] == from
          and is_scanning(text, starts, min(i - 1, total), total, at, feeds)

        spec before = starts
        starts[i] = at + 1 + masks.first_set_bit(feeds)
        proof one_more_feed(text, before, starts, i, total, at, feeds)
        feeds = masks.clear_first_set_bit(feeds)
      }
    }

    if total >= stretch { return stretch }
    prove feeds == 0
    proof zero_has_no_bits()
    prove every k in at..at + 64 { not has_bit(feeds, k - at) }
    count = total
    at += 64
  }

  // The last line may have no ending.
  while count < stretch and at < text.size {
    invariant count <= stretch
      and starts[0] == from
      and has_scanned(text, starts, count, at)
      and (count > 0 or at < text.size)

    at = min(at + text[at..].find_or_end('\n') + 1, text.size)
    count += 1
    starts[count] = at
  }

  count
}

// Returns how far each byte is above its lowest. One that's too low wraps around, and is too high.
inline fn Shape.values_at(self, text: [u8], at: Size) -> Row {
  require at + width <= text.size

  var values: Row = [0; width]
  for k in 0..width { values[k] = text[at + k] -% @lowest[k] }
  values
}

inline fn Shape.allows(self, values: Row, size: Int) -> Bool {
  (~masks.bitmask_x32(k => min(values[k], @spans[k]) == values[k])).trailing_zeros() >= size
}

// Puts the digits in their places, and joins them two by two. The result only means something if
// the shape allows the values.
inline fn Shape.pair_digits(self, values: Row) -> [Pair; width / 2] {
  proved require has_small_weights(self)
  claim are_pairs(result) and every k in 0..width / 2 {
    result[k] == term(self, values, 2 * k) + term(self, values, 2 * k + 1)
  }

  var allowed = [Digit(0); width], placed = [Digit(0); width], row = [Pair(0); width / 2]
  var weights = [Weight(0); width]
  for k in 0..width { weights[k] = @weights[k] }
  for k in 0..width { allowed[k] = min(values[k], @spans[k]) }
  for k in 0..width { placed[k] = allowed[@sources[k]] }
  for k in 0..width / 2 {
    tens = i32(placed[2 * k]) * i32(weights[2 * k])
    ones = i32(placed[2 * k + 1]) * i32(weights[2 * k + 1])

    // The sum is always in range. With the clamp this is one instruction, and without it, eight.
    row[k] = Pair((tens + ones).clamp(-32_768, 32_767))
  }

  row
}

inline fn put_row(edit pairs: Pairs, index: Size, row: [Pair; width / 2]) {
  require index < capacity
  claim if are_pairs(old pairs) and are_pairs(row) { are_pairs(pairs) }
  claim every i in 0..capacity {
    worth_of(pairs, i) == if i == index { worth_of(row, 0) } else { worth_of(old pairs, i) }
  }

  for k in 0..width / 2 { pairs[index * (width / 2) + k] = row[k] }
}

// Turns the rows of 16 lines into columns of numbers.
inline fn Shapes.join_pairs(self, first: Size, edit batch: Batch) {
  require first + lanes <= capacity
  claim batch.size == old batch.size and every i in 0..capacity {
    if first <= i < first + lanes {
      Xyz.of(batch.spot(i)) == worth_of(@pairs, i)
    } else {
      batch.spot(i) == (old batch).spot(i)
    }
  }

  (xz_front, ys_front) = unzip(@numbers(first), @numbers(first + 4))
  (xz_back, ys_back) = unzip(@numbers(first + 8), @numbers(first + 12))
  (xs, zs) = unzip(xz_front, xz_back)
  (ys, minus_squares) = unzip(ys_front, ys_back)
  var heights = [Height(0); lanes], squares = [i32(0); lanes]
  for k in 0..lanes { heights[k] = zs[k].clamp(-max_height, max_height) }
  if masks.bitmask_x16(k => heights[k] != zs[k]) != 0 { panic("no shape allows such a height") }

  for k in 0..lanes { squares[k] = -minus_squares[k] }
  prove every k in 0..lanes {
    xs[k] == number_in(@pairs, first + k, 0)
      and ys[k] == number_in(@pairs, first + k, 1)
      and heights[k] == number_in(@pairs, first + k, 2)
      and squares[k] == -number_in(@pairs, first + k, 3)
  } by {
    cases k
  }

  prove every k in 0..lanes {
    is_in_range(squares[k], xs[k], ys[k])
      and Xyz.of(spot_in(squares[k], xs[k], ys[k], heights[k])) == worth_of(@pairs, first + k)
  } by {
    numbers_give_the_point(@pairs, first + k, squares[k], xs[k], ys[k], heights[k])
  }

  batch.set_lanes(first, squares, xs, ys, heights)
}

// Returns four numbers for each of four lines: two offsets, a height and minus the square.
inline fn Shapes.numbers(self, first: Size) -> [i32; 16] {
  proved require first + 4 <= capacity
  claim every k in 0..16 { result[k] == number_in(@pairs, first + k / 4, k % 4) } by { cases k }

  var front = [Pair(0); 32], back = [Pair(0); 32], fours = [i16(0); 32]
  var front_fours = [Four(0); 16], back_fours = [Four(0); 16], numbers = [i32(0); 16]
  var factors = [i16(0); 32]
  for k in 0..32 { factors[k] = scales[k % 8] }
  for k in 0..32 { front[k] = @pairs[16 * first + k] }
  for k in 0..32 { back[k] = @pairs[16 * first + 32 + k] }
  for k in 0..16 {
    front_fours[k] = i32(front[2 * k]) * 100 + i32(front[2 * k + 1])
  }

  for k in 0..16 {
    back_fours[k] = i32(back[2 * k]) * 100 + i32(back[2 * k + 1])
  }

  for k in 0..32 {
    fours[k] = i16(if k < 16 { front_fours[k] } else { back_fours[k - 16] })
  }

  for k in 0..16 {
    numbers[k] =
      i32(fours[2 * k]) * i32(factors[2 * k]) + i32(fours[2 * k + 1]) * i32(factors[2 * k + 1])
  }

  numbers
}

// Deals out the items of `a` and then `b` into two rows.
inline fn unzip(a: [i32; 16], b: [i32; 16]) -> ([i32; 16], [i32; 16]) {
  claim every k in 0..16 {
    result.0[k] == (a + b)[2 * k] and result.1[k] == (a + b)[2 * k + 1]
  }

  var even = [i32(0); 16], odd = [i32(0); 16]
  for k in 0..16 {
    even[k] = if k < 8 { a[2 * k] } else { b[2 * k - 16] }
  }

  for k in 0..16 {
    odd[k] = if k < 8 { a[2 * k + 1] } else { b[2 * k - 15] }
  }

  (even, odd)
}

// Takes note of a line that was missed, and that the caller found to be a valid point.
pub inline fn Shapes.note_miss(edit self, line: [u8]) {
  if line.size > width { return }
  last = line.size - 1
  if @misses[last] % misses_per_lesson == 0 and shape_of(line) is some(shape) {
    @by_size[last] = shape
  }

  @misses[last] += 1
}

// Returns none if a number has an exponent, has to be rounded or has too many digits.
fn shape_of(line: [u8]) -> Shape? {
  claim if result is some(shape) { has_small_weights(shape) }

  if line.find_in(exponent_marks) is not none { return none }

  var shape = Shape {}
  for k, byte in line {
    (shape.lowest[k], shape.spans[k]) = if byte.is_digit() { ('0', 9) } else { (byte, 0) }
  }

  var at = 0
  for number_places in places {
    at += line[at..].find_in_or_end(number_starts)
    sign = if line[at] == '-' { -1 } else { 1 }
    start = at + Int(sign < 0)
    dot = line.skip(start, digits)
    at = if line[dot] == '.' { line.skip(dot + 1, digits) } else { dot }
    for k in start..at {
      if k == dot { continue }
      place = try number_places.get(if k < dot { dot - k + 2 } else { dot - k + 3 })
      shape.sources[place] = Source(k)
      shape.weights[place] = Weight(if place % 2 == 0 { 10 * sign } else { sign })
      if place == height_kilometers_place { shape.spans[k] = 8 }
    }
  }

  shape
}
