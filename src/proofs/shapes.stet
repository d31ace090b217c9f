// Why a line that fits a shape is read as its numbers.
part of vector_reader

// `places` the other way around: whose digit a place has, and what power of ten that's worth.
spec fn axis_of(place: Int) -> Int {
  if place < 24 { place / 8 } else { (place - 24) / 4 }
}

spec fn power_of(place: Int) -> Int {
  if place < 24 { 7 - place % 8 } else { 11 - place % 4 }
}

// Where the digit that's worth this power of ten would be.
spec fn column_of(numeral: Numeral, power: Int) -> Int {
  numeral.dot + if power < 3 { 3 - power } else { 2 - power }
}

// It's in the line, nothing has to be rounded, and each digit has a place.
spec fn fits_places(numeral: Numeral, line: [u8], axis: Int) -> Bool {
  (numeral.sign == 1 or numeral.sign == -1)
    and 0 <= numeral.start <= numeral.dot <= numeral.end <= min(numeral.dot + 4, line.size)
    and numeral.dot - numeral.start <= (if axis == 2 { 4 } else { 9 })
    and every k in numeral.start..numeral.end { k == numeral.dot or line[k].is_digit() }
}

spec fn has_bytes_of(shape: Shape, line: [u8]) -> Bool {
  line.size <= width and every k, byte in line {
    if byte.is_digit() {
      shape.lowest[k] == '0'
    } else {
      shape.lowest[k] == byte and shape.spans[k] == 0
    }
  }
}

// The axis's places have the numeral's digits before `end`, and no others.
spec fn has_places(shape: Shape, numeral: Numeral, axis: Int, end: Int) -> Bool {
  every place in 0..width {
    column = column_of(numeral, power_of(place))
    axis_of(place) != axis
      or if numeral.start <= column < end {
        shape.sources[place] == column
          and shape.weights[place]
            == (if place % 2 == 0 { 10 * numeral.sign } else { numeral.sign })
      } else {
        shape.weights[place] == 0
      }
  }
}

spec fn has_learned(
  shape: Shape,
  before: Shape,
  line: [u8],
  numeral: Numeral,
  axis: Int,
  end: Int,
) -> Bool {
  has_bytes_of(shape, line)
    and has_small_weights(shape)
    and has_places(shape, numeral, axis, end)
    and every place in 0..width {
      axis_of(place) == axis
        or shape.weights[place] == before.weights[place]
          and shape.sources[place] == before.sources[place]
    }
}

spec fn is_shape_of(shape: Shape, lesson: [u8]) -> Bool {
  opaque

  x = numeral_from(lesson, 0)
  y = numeral_from(lesson, x.end)
  z = numeral_from(lesson, y.end)
  lesson.last() == '\n'
    and is_line(lesson, 0, lesson.size)
    and has_bytes_of(shape, lesson)
    and fits_places(x, lesson, 0)
    and has_places(shape, x, 0, x.end)
    and fits_places(y, lesson, 1)
    and has_places(shape, y, 1, y.end)
    and fits_places(z, lesson, 2)
    and has_places(shape, z, 2, z.end)
}

spec fn is_learned_from(shape: Shape, lesson: [u8], size: Int) -> Bool {
  0 < size <= width
    and if lesson.is_empty() {
      shape.lowest[size - 1] == 0 and shape.spans[size - 1] == 0
    } else {
      lesson.size == size and is_shape_of(shape, lesson)
    }
}

proof fn run_ends_at(line: [u8], from: Int, end: Int, of_digits: Bool) {
  require 0 <= from <= end <= line.size
  require every k in from..end {
    if of_digits { digits.has(line[k]) } else { not number_starts.has(line[k]) }
  }

  require end == line.size
    or if of_digits { not digits.has(line[end]) } else { number_starts.has(line[end]) }
  decreases end - from
  claim end_of_run(line, from, of_digits) == end

  if from < end { run_ends_at(line, from + 1, end, of_digits) }
}

proof fn numerals_are_alike(line: [u8], lesson: [u8], from: Int) {
  require looks_like(line, lesson)
  claim numeral_from(line, from) == numeral_from(lesson, from)
}

// The numeral's digit that's worth this power of ten, or 0 if it has none.
spec fn digit_worth(line: [u8], numeral: Numeral, power: Int) -> Int {
  column = column_of(numeral, power)
  if numeral.start <= column < numeral.end and line.get(column) is some(byte) {
    byte - '0'
  } else {
    0
  }
}

// Four of them, from this power up.
spec fn four_digits(line: [u8], numeral: Numeral, power: Int) -> Int {
  digit_worth(line, numeral, power)
    + 10 * digit_worth(line, numeral, power + 1)
    + 100 * digit_worth(line, numeral, power + 2)
    + 1000 * digit_worth(line, numeral, power + 3)
}

proof fn digits_add_up(line: [u8], numeral: Numeral) {
  require 0 <= numeral.start <= numeral.dot <= numeral.end <= line.size,
    numeral.dot - numeral.start <= 9
  claim millimeters(line, numeral)
    == numeral.sign * (
      four_digits(line, numeral, 0) + 10_000 * four_digits(line, numeral, 4)
        + square_edge * four_digits(line, numeral, 8)
    )

  size = numeral.dot - numeral.start
  prove 1000 * decimal(line, numeral.start, size, numeral.dot)
    == 1000 * digit_worth(line, numeral, 3)
      + 10_000 * four_digits(line, numeral, 4)
      + square_edge * four_digits(line, numeral, 8)

  unfold decimal(line, numeral.dot + 1, 3, numeral.end) 4
}

spec fn fits(shape: Shape, values: Row, size: Int) -> Bool {
  every k in 0..min(size, width) { values[k] <= shape.spans[k] }
}

// The row has what `Shape.pair_digits` makes of the line, which fits the shape.
spec fn is_row_of(row: [Pair], shape: Shape, line: [u8], values: Row) -> Bool {
  line.size <= width
    and row.size == width / 2
    and fits(shape, values, line.size)
    and (every k, byte in line { values[k] == byte -% shape.lowest[k] })
    and every k in 0..width / 2 {
      row[k] == term(shape, values, 2 * k) + term(shape, values, 2 * k + 1)
    }
}

proof fn group_has_its_digits(
  row: [Pair],
  shape: Shape,
  line: [u8],
  values: Row,
  lesson: [u8],
  numeral: Numeral,
  group: Int,
) {
  spec axis = axis_of(4 * group)

  require 0 <= group < 8,
    is_row_of(row, shape, line, values),
    looks_like(line, lesson),
    has_bytes_of(shape, lesson)
  require fits_places(numeral, lesson, axis), has_places(shape, numeral, axis, numeral.end)

  claim four_in(row, 0, group) == numeral.sign * four_digits(line, numeral, power_of(4 * group + 3))

  prove every place in 4 * group..4 * group + 4 {
    term(shape, values, place)
      == (if place % 2 == 0 { 10 } else { 1 }) * numeral.sign
        * digit_worth(line, numeral, power_of(place))
  }
}

// `text[start..end]` is a line that looks like the lesson, and has these numbers.
spec fn is_read(lesson: [u8], text: [u8], start: Int, end: Int, numbers: Xyz) -> Bool {
  opaque

  is_line(text, start, end)
    and looks_like(text[start..end], lesson)
    and numbers == numbers_in(text[start..end])
}

proof fn fitting_line_is_read(
  shape: Shape,
  lesson: [u8],
  text: [u8],
  at: Int,
  size: Int,
  values: Row,
  row: [Pair],
) {
  require is_learned_from(shape, lesson, size),
    0 <= at,
    at + width <= text.size,
    row.size == width / 2
  require text[at + size - 1] == '\n' or shape.lowest[size - 1] == '\n'
  require fits(shape, values, size),
    every k in 0..width { values[k] == text[at + k] -% shape.lowest[k] }
  require every k in 0..width / 2 {
    row[k] == term(shape, values, 2 * k) + term(shape, values, 2 * k + 1)
  }

  claim is_read(lesson, text, at, at + size, worth_of(row, 0))

  line = text[at..at + size]
  row_has_the_numbers(row, shape, line, values, lesson)
}

proof fn row_has_the_numbers(row: [Pair], shape: Shape, line: [u8], values: Row, lesson: [u8]) {
  require is_row_of(row, shape, line, values), looks_like(line, lesson), is_shape_of(shape, lesson)
  claim worth_of(row, 0) == numbers_in(line)

  x = numeral_from(lesson, 0)
  y = numeral_from(lesson, x.end)
  z = numeral_from(lesson, y.end)
  prove worth_of(row, 0).x == millimeters(line, x) by {
    group_has_its_digits(row, shape, line, values, lesson, x, 0)
    group_has_its_digits(row, shape, line, values, lesson, x, 1)
    group_has_its_digits(row, shape, line, values, lesson, x, 6)
  }

  prove worth_of(row, 0).y == millimeters(line, y) by {
    group_has_its_digits(row, shape, line, values, lesson, y, 2)
    group_has_its_digits(row, shape, line, values, lesson, y, 3)
    group_has_its_digits(row, shape, line, values, lesson, y, 7)
  }

  prove worth_of(row, 0).z == millimeters(line, z) by {
    group_has_its_digits(row, shape, line, values, lesson, z, 4)
    group_has_its_digits(row, shape, line, values, lesson, z, 5)
    prove four_digits(line, z, 8) == 0
    digits_add_up(line, z)
  }

  numerals_are_alike(line, lesson, 0)
}
