// Reads lines that look like one that was read before, with vector instructions.
//
// Two lines have the same *shape* if they only differ in the values of their digits. A survey has
// few shapes, so one is remembered for each size of line. It says which bytes a line may have, and
// what each is worth. A line that doesn't fit is left to the caller, and never rejected here.
import arrays
import masks
import ./batch { Batch, Count, capacity, lanes, square_stride }
import ./units { Height }

// The longest line that can have a shape, with its ending.
const width = 32

const digits = ascii_set("0123456789")
const number_starts = ascii_set("0123456789.-")
const exponent_marks = ascii_set("eE")

// Where each digit of x, y and z goes in a row, from the millimeters up. The low eight digits of
// each number are together, and the four high ones of x and y come last.
const places: [List<Int>; 3] = [
  [7, 6, 5, 4, 3, 2, 1, 0, 27, 26, 25, 24],
  [15, 14, 13, 12, 11, 10, 9, 8, 31, 30, 29, 28],
  [23, 22, 21, 20, 19, 18, 17],
]

// What each group of four digits is worth. Only the negative of a square's stride fits an i16.
const scales: [i16; 32] = arrays.filled_by(k => {
  i16([10_000, 1, 10_000, 1, 10_000, 1, -square_stride, -1][k % 8])
})

// Heights of 9,000 m and more are left to the caller, so a line that fits is always in range.
const height_kilometers_place = 17

// Learning costs more than reading a line, so lines of ever-changing shapes mustn't each do it.
const misses_per_lesson = 16

// Byte k of a line may be from `lowest[k]` to `lowest[k] + spans[k]`. Place k of a row gets the
// digit at `sources[k]`, and its weight is 10 or 1 with the number's sign, or 0 if it has no digit.
// No line fits the default, since it has no line feed.
type Shape {
  lowest: [u8; width] = [0; width],
  spans: [Digit; width] = [0; width],
  sources: [Source; width] = [0; width],
  weights: [Weight; width] = [0; width],
}

type Digit = u8 where it <= 9
type Pair = i16 where -180 <= it <= 180
type Four = i32 where -18_180 <= it <= 18_180
type Source = u8 where it < width
type Weight = i8 where -10 <= it <= 10

// Line i of a batch goes from `starts[i]` to `starts[i + 1]`.
pub type Starts = [Size; capacity + 4]

pub type Shapes {
  by_size: [Shape; width] = [Shape {}; width],
  pairs: [Pair; capacity * width / 2] = [0; capacity * width / 2],  // A row for each line.
  misses: [Int; width] = [0; width],
}

pub fn Shapes.new() -> Shapes { Shapes {} }

// Finds a batch of lines from `from` on, and returns how many, which is 0 if no line feed is left.
pub simd fn find_lines(text: [u8], from: Size, edit starts: Starts) -> Count {
  starts[0] = from
  var count: Size = 0, at = from
  while at + 128 <= text.size {
    var feeds = masks.bitmask_x64(k => text[at + k] == '\n')
    total = count + feeds.count_ones()

    // Storing three whether or not they're there saves a branch that can't be predicted.
    for k in 1..=3 {
      starts[count + k] = at + 1 + masks.first_set_bit(feeds)
      feeds = masks.clear_first_set_bit(feeds)
    }

    if feeds != 0 {
      for i in count + 4..=min(total, capacity) {
        starts[i] = at + 1 + masks.first_set_bit(feeds)
        feeds = masks.clear_first_set_bit(feeds)
      }
    }

    if total >= capacity { return capacity }
    count = total
    at += 64
  }

  while count < capacity and text[at..].find('\n') is some(feed) {
    at += feed + 1
    count += 1
    starts[count] = at
  }

  count
}

// Reads the first `batch.size` lines into `batch`, apart from those that it adds to `missed`.
pub simd fn Shapes.read(
  edit self,
  text: [u8],
  starts: Starts,
  edit batch: Batch,
  edit missed: List<Int>,
) {
  var i: Size = 0
  loop {
    i = @pair_digits(text, starts, i, batch.size)
    if i >= batch.size { break }
    @pairs.chunk(i, width / 2).fill(0)
    missed.push(i)
    i += 1
  }

  for group in 0..batch.size.ceil_div(lanes) { @join_pairs(group * lanes, edit batch) }
}

// Fills in rows, from line `from` until one doesn't fit, and returns where it stopped.
inline fn Shapes.pair_digits(edit self, text: [u8], starts: Starts, from: Size, to: Count) -> Size {
  for i in from..to {
    at = starts[i]
    last = starts[i + 1] - at - 1
    if not 0 <= last < width or at > text.size - width { return i }

    // A byte that's too low wraps around, and is then too high.
    var values = [u8(0); width], allowed = [Digit(0); width]
    for k in 0..width { values[k] = text[at + k] -% @by_size[last].lowest[k] }
    for k in 0..width { allowed[k] = min(values[k], @by_size[last].spans[k]) }
    fitting = masks.bitmask_x32(k => values[k] == allowed[k])
    if (~fitting).trailing_zeros() <= last { return i }

    var placed = [Digit(0); width], weights = [Weight(0); width], row = [Pair(0); width / 2]
    for k in 0..width { weights[k] = @by_size[last].weights[k] }
    for k in 0..width { placed[k] = allowed[@by_size[last].sources[k]] }
    for k in 0..width / 2 {
      // The sum is always in range. With the clamp it's one instruction, and without it, eight.
      sum = i32(placed[2 * k]) * i32(weights[2 * k])
        + i32(placed[2 * k + 1]) * i32(weights[2 * k + 1])
      row[k] = Pair(sum.clamp(-32_768, 32_767))
    }

    for k in 0..width / 2 { @pairs[i * (width / 2) + k] = row[k] }
  }

  to
}

// Turns the rows of 16 lines into columns of numbers.
inline fn Shapes.join_pairs(self, first: Size, edit batch: Batch) {
  require first + lanes <= capacity

  (xz_front, ys_front) = unzip(@numbers(first), @numbers(first + 4))
  (xz_back, ys_back) = unzip(@numbers(first + 8), @numbers(first + 12))
  (xs, zs) = unzip(xz_front, xz_back)
  (ys, squares) = unzip(ys_front, ys_back)
  var heights = [Height(0); lanes]
  for k in 0..lanes { heights[k] = Height(zs[k]) }
  for k in 0..lanes { batch.xs[first + k] = xs[k] }
  for k in 0..lanes { batch.ys[first + k] = ys[k] }
  for k in 0..lanes { batch.heights[first + k] = heights[k] }
  for k in 0..lanes { batch.squares[first + k] = -squares[k] }
}

// Returns four numbers for each of four lines: two offsets, a height and minus the square.
inline fn Shapes.numbers(self, first: Size) -> [i32; 16] {
  var front = [Pair(0); 32], back = [Pair(0); 32], fours = [i16(0); 32]
  var front_fours = [Four(0); 16], back_fours = [Four(0); 16], numbers = [i32(0); 16]
  for k in 0..32 { front[k] = @pairs[16 * first + k] }
  for k in 0..32 { back[k] = @pairs[16 * first + 32 + k] }
  for k in 0..16 {
    front_fours[k] = i32(front[2 * k]) * 100 + i32(front[2 * k + 1])
  }

  for k in 0..16 {
    back_fours[k] = i32(back[2 * k]) * 100 + i32(back[2 * k + 1])
  }

  for k in 0..32 {
    fours[k] = i16(if k < 16 { front_fours[k] } else { back_fours[k - 16] })
  }

  for k in 0..16 {
    numbers[k] =
      i32(fours[2 * k]) * i32(scales[2 * k]) + i32(fours[2 * k + 1]) * i32(scales[2 * k + 1])
  }

  numbers
}

// Deals out the items of `a` and then `b` into two rows.
inline fn unzip(a: [i32; 16], b: [i32; 16]) -> ([i32; 16], [i32; 16]) {
  var even = [i32(0); 16], odd = [i32(0); 16]
  for k in 0..16 {
    even[k] = if k < 8 { a[2 * k] } else { b[2 * k - 16] }
  }

  for k in 0..16 {
    odd[k] = if k < 8 { a[2 * k + 1] } else { b[2 * k - 15] }
  }

  (even, odd)
}

// Takes note of a line that was missed, and that the caller found to be a valid point.
pub inline fn Shapes.note_miss(edit self, line: [u8]) {
  if line.size > width { return }
  last = line.size - 1
  if @misses[last] % misses_per_lesson == 0 and shape_of(line) is some(shape) {
    @by_size[last] = shape
  }

  @misses[last] += 1
}

// Returns none if a number has an exponent, has to be rounded or has too many digits.
fn shape_of(line: [u8]) -> Shape? {
  if line.find_in(exponent_marks) is not none { return none }

  var shape = Shape {}
  for k, byte in line {
    (shape.lowest[k], shape.spans[k]) = if byte.is_digit() { ('0', 9) } else { (byte, 0) }
  }

  var at = 0
  for number_places in places {
    at += line[at..].find_in_or_end(number_starts)
    sign = if line[at] == '-' { -1 } else { 1 }
    start = at + Int(sign < 0)
    dot = line.skip(start, digits)
    at = if line[dot] == '.' { line.skip(dot + 1, digits) } else { dot }
    for k in start..at {
      if k == dot { continue }
      place = try number_places.get(if k < dot { dot - k + 2 } else { dot - k + 3 })
      shape.sources[place] = Source(k)
      shape.weights[place] = Weight(if place % 2 == 0 { 10 * sign } else { sign })
      if place == height_kilometers_place { shape.spans[k] = 8 }
    }
  }

  shape
}
