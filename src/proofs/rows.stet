// What a row of digit pairs is worth.
part of vector_reader

// A line's three numbers, in millimeters.
pub spec data Xyz { x: Int, y: Int, z: Int }

pub spec fn Xyz.of(spot: Spot) -> Xyz { Xyz { x: spot.x, y: spot.y, z: spot.height } }

spec fn has_small_weights(shape: Shape) -> Bool {
  every place in 0..width { place % 2 == 0 or -1 <= shape.weights[place] <= 1 }
}

// What one place adds to its pair.
spec fn term(shape: Shape, values: Row, place: Int) -> Int {
  require 0 <= place < width

  source = shape.sources[place]
  min(values[source], shape.spans[source]) * shape.weights[place]
}

spec fn are_pairs(pairs: [Pair]) -> Bool {
  every pair in pairs { -99 <= pair <= 99 }
}

// One of a row's eight groups of four digits.
spec fn four_in(pairs: [Pair], row: Int, group: Int) -> Int {
  at = 16 * row + 2 * group
  if 0 <= at and at + 1 < pairs.size { 100 * pairs[at] + pairs[at + 1] } else { 0 }
}

// One of the four that `Shapes.numbers` gives for a row.
spec fn number_in(pairs: [Pair], row: Int, which: Int) -> Int {
  opaque

  (high, low) = (four_in(pairs, row, 2 * which), four_in(pairs, row, 2 * which + 1))
  if which == 3 { -square_stride * high - low } else { 10_000 * high + low }
}

spec fn worth_of(pairs: [Pair], row: Int) -> Xyz {
  opaque

  Xyz {
    x: square_edge * four_in(pairs, row, 6)
      + 10_000 * four_in(pairs, row, 0)
      + four_in(pairs, row, 1),
    y: square_edge * four_in(pairs, row, 7)
      + 10_000 * four_in(pairs, row, 2)
      + four_in(pairs, row, 3),
    z: 10_000 * four_in(pairs, row, 4) + four_in(pairs, row, 5),
  }
}

proof fn numbers_give_the_point(
  pairs: [Pair],
  row: Int,
  square: i32,
  x: i32,
  y: i32,
  height: Height,
) {
  require are_pairs(pairs), x == number_in(pairs, row, 0), y == number_in(pairs, row, 1)
  require height == number_in(pairs, row, 2), square == -number_in(pairs, row, 3)
  claim is_in_range(square, x, y) and Xyz.of(spot_in(square, x, y, height)) == worth_of(pairs, row)
}
