// Finds the slots of a batch of points, with vector instructions and no division.
//
// Positions are measured from a tile's corner that's a little southwest of the points, so that they
// fit 32 bits. That covers the nine squares around the batch's first point.
part proofs/locator

import masks
import ./batch { Batch, capacity, east_of, lanes, north_of, square_edge, square_stride }
import ./directory { TileKey }
import ./tiling { Position, Shift, Slot, Tiling, offset_of, slots_stay }
import ./units { CellSize }

// A distance from the corner is less than four squares and a tile, so it fits this many bits.
const distance_bits = 30
const max_tile_edge = 6 * square_edge

// `margins` has the distance from the corner to each of three squares along the axis.
data Axis { first_tile: Int = 0, margins: [u32; lanes] = [0; lanes] }

// Entry i + 1 of each column is for point i, so that the first has something to be compared with.
pub type Locator {
  pub readonly cell_size: CellSize,
  pub readonly shift: Shift,
  divider: Divider,
  center: i32? = none,  // The square that the axes were worked out for.
  east: Axis = Axis {},
  north: Axis = Axis {},
  tile_xs: [u32; capacity + 1] = [0; capacity + 1],
  tile_ys: [u32; capacity + 1] = [0; capacity + 1],
  offsets: [Offset; capacity + 1] = [0; capacity + 1],
}
  claim @divider.divisor == min(@cell_size, max_tile_edge)
  claim if @center is some(square) {
    is_axis(@east, east_of(square) * square_edge, @cell_size << @shift)
      and is_axis(@north, north_of(square) * square_edge, @cell_size << @shift)
  }

// A slot, counted from the first of its tile.
type Offset = i32 where 0 <= it < 1 << 13

pub fn Locator.new(cell_size: CellSize, shift: Shift) -> Locator {
  claim result.cell_size == cell_size and result.shift == shift

  // With a larger cell, `place` never divides.
  Locator { cell_size, shift, divider: Divider.new(min(cell_size, max_tile_edge)) }
}

// Makes the points' tiles, and sets `steps[i]` to point i's slot minus that of the point before.
// Returns false, and places nothing, if the points are too far apart or the tiles too large.
pub simd fn Locator.place(
  edit self,
  points: Batch,
  edit tiling: Tiling,
  edit steps: [i32; capacity],
) -> Bool {
  proved require tiling.shift == @shift
  claim @cell_size == old @cell_size and @shift == old @shift and tiling.extends(old tiling)

  // The steps lead to the slot of the cell that contains each point.
  claim if result {
    every i in 0..points.size { is_step(steps[i], tiling, points, @cell_size, i) }
  }

  if @cell_size << @shift > max_tile_edge { return false }
  if @center != points.squares[0] { @center_on(points.squares[0]) }
  if not @find_tiles(points) { return false }

  // The first point is placed by its key, and each of the others by how far it is from the last.
  (@tile_xs[0], @tile_ys[0]) = (@tile_xs[1], @tile_ys[1])
  first_slot = tiling.first_slot(tiling.visit(@first_key())) + @offsets[1]
  proof if points.size > 0 { tiling.last_tile_has(points.spot(0).cell(@cell_size)) }
  var stayed = points.size - 1, tile_start = first_slot - @offsets[1]
  for block in 0..points.size.ceil_div(64) {
    invariant tiling.extends(old tiling) and tile_start == tiling.last_start()
    invariant if points.size > 0 {
      @has_placed(points, tiling, steps, first_slot, (64 * block).clamp(1, points.size))
    }

    first = 64 * block
    var moves = @find_moves(first, points.size, edit steps)
    stayed -= moves.count_ones()

    spec end = min(first + 64, points.size)
    spec var done = max(first, 1)
    while moves != 0 {
      invariant tiling.extends(old tiling) and tile_start == tiling.last_start()
      invariant max(first, 1) <= done <= end
        and @has_placed(points, tiling, steps, first_slot, done)
      invariant every i in done..end { steps[i] == @offsets[i + 1] - @offsets[i] }
      invariant every k in 0..64 {
        has_bit(moves, k) == (done <= first + k < end and @starts_tile(first + k))
      }

      i = first + masks.first_set_bit(moves)
      proof staying_places(self, points, tiling, steps, first_slot, done, i)
      spec tiling_before = tiling
      spec steps_before = steps
      east = Int(@tile_xs[i + 1]) - @tile_xs[i]
      north = Int(@tile_ys[i + 1]) - @tile_ys[i]
      start = tiling.first_slot(tiling.move_by(east, north))
      steps[i] = i32(steps[i] + start - tile_start)
      proof moving_places(self, points, tiling_before, tiling, steps_before, steps, first_slot, i)
      tile_start = start
      moves = masks.clear_first_set_bit(moves)
      spec done = i + 1
    }

    prove every j in done..end { not has_bit(moves, j - first) and not @starts_tile(j) }
    proof staying_places(self, points, tiling, steps, first_slot, done, end)
  }

  spec placed_steps = steps
  steps[0] = i32(first_slot)
  spec placed = tiling
  tiling.stay(stayed)
  proof slots_stay(placed, tiling)
  proof unfold @has_placed(points, placed, placed_steps, first_slot, points.size)
  true
}

// Point i's cell has a slot, which is `step` after that of the point before.
pub spec fn is_step(step: Int, tiling: Tiling, points: Batch, cell_size: CellSize, i: Int) -> Bool {
  before = if i == 0 { 0 } else { slot_of_point(tiling, points, cell_size, i - 1) else 0 }
  slot_of_point(tiling, points, cell_size, i) == before + step
}

pub spec fn slot_of_point(tiling: Tiling, points: Batch, cell_size: CellSize, i: Int) -> Int? {
  at = points.spot(i).cell(cell_size)
  tiling.slot_of(at.x, at.y)
}

fn Locator.first_key(self) -> TileKey {
  TileKey { x: @east.first_tile + @tile_xs[1], y: @north.first_tile + @tile_ys[1] }
}

fn Locator.center_on(edit self, square: i32) {
  proved require @cell_size << @shift <= max_tile_edge
  claim @center == square and @cell_size == old @cell_size and @shift == old @shift

  (x, y) = batch.corner_of(square)
  @center = square
  @east = axis_around(x, @cell_size << @shift)
  @north = axis_around(y, @cell_size << @shift)
}

fn axis_around(center: Int, tile_edge: Int) -> Axis {
  proved require 0 < tile_edge <= max_tile_edge
  claim is_axis(result, center, tile_edge)

  var axis = Axis { first_tile: (center - 2 * square_edge).floor_div(tile_edge) }
  for i in 0..3 {
    axis.margins[i] = u32(center + (i - 1) * square_edge - axis.first_tile * tile_edge)
  }

  axis
}

// Fills in the columns, and returns whether every point was in one of the nine squares.
inline fn Locator.find_tiles(edit self, points: Batch) -> Bool {
  proved require @center == points.squares[0]
  claim @cell_size == old @cell_size and @shift == old @shift
  claim if result {
    every i in 0..points.size { @has_column(points, i) }
  }

  shift = @shift
  mask = (u32(1) << shift) - 1
  for group in 0..points.size.ceil_div(lanes) {
    first = group * lanes
    (columns, rows) = squares_from_southwest(points, first)
    outside = masks.bitmask_x16(k => max(columns[k], rows[k]) > 2)
    if outside != 0 and first + outside.trailing_zeros() < points.size { return false }
    prove every k in 0..lanes {
      if first + k < points.size { not has_bit(outside, k) and max(columns[k], rows[k]) <= 2 }
    }

    // An offset may be negative, so it's added in two's complement.
    var xs = [u32(0); lanes], ys = [u32(0); lanes], offsets = [Offset(0); lanes]
    for k in 0..lanes {
      xs[k] = @east.margins[columns[k] % lanes] +% u32.wrap(points.xs[first + k])
    }

    for k in 0..lanes {
      ys[k] = @north.margins[rows[k] % lanes] +% u32.wrap(points.ys[first + k])
    }

    spec east_distances = xs
    spec north_distances = ys
    @divider.divide(edit xs)
    @divider.divide(edit ys)
    for k in 0..lanes {
      offsets[k] = Offset(((ys[k] & mask) << shift) + (xs[k] & mask))
    }

    prove every k in 0..lanes {
      if first + k < points.size {
        is_column(
          points.spot(first + k).cell(@cell_size),
          @east.first_tile + (xs[k] >> shift),
          @north.first_tile + (ys[k] >> shift),
          offsets[k],
          shift,
        )
      }
    } by {
      distance_gives_cell(
        @east,
        east_of(points.squares[0]),
        columns[k],
        points.xs[first + k],
        east_distances[k],
        @cell_size,
        shift,
      )
      distance_gives_cell(
        @north,
        north_of(points.squares[0]),
        rows[k],
        points.ys[first + k],
        north_distances[k],
        @cell_size,
        shift,
      )
      unfold points.spot(first + k).cell(@cell_size)
    }

    for k in 0..lanes { @tile_xs[first + 1 + k] = xs[k] >> shift }
    for k in 0..lanes { @tile_ys[first + 1 + k] = ys[k] >> shift }
    for k in 0..lanes { @offsets[first + 1 + k] = offsets[k] }
  }

  true
}

// Counts 16 points' squares from the one southwest of the batch's first point. A square that's
// further south or west wraps around, and is then too far north or east.
inline fn squares_from_southwest(points: Batch, first: Size) -> ([u32; lanes], [u32; lanes]) {
  require first + lanes <= capacity
  claim every k in 0..lanes {
    if max(result.0[k], result.1[k]) <= 2 {
      east_of(points.squares[first + k]) == east_of(points.squares[0]) + result.0[k] - 1
        and north_of(points.squares[first + k]) == north_of(points.squares[0]) + result.1[k] - 1
    }
  }

  southwest = u32.wrap(points.squares[0] - square_stride - 1)
  var squares = [u32(0); lanes], columns = [u32(0); lanes], rows = [u32(0); lanes]
  for k in 0..lanes {
    squares[k] = u32.wrap(points.squares[first + k]) -% southwest
  }

  for k in 0..lanes { columns[k] = squares[k] / square_stride }
  for k in 0..lanes { rows[k] = squares[k] % square_stride }
  (columns, rows)
}

// Does `find_steps` for 64 points, and leaves out the bits of any beyond the batch's `size`.
inline fn Locator.find_moves(self, first: Size, size: Size, edit steps: [i32; capacity]) -> u64 {
  require first + 64 <= capacity, first < size
  claim every i in 0..capacity {
    steps[i] == if first <= i < first + 64 { @offsets[i + 1] - @offsets[i] } else { (old steps)[i] }
  }

  claim every k in 0..64 {
    has_bit(result, k) == (first + k < size and @starts_tile(first + k))
  }

  var moves = u64(0)
  for group in 0..4 {
    invariant every i in 0..capacity {
      steps[i]
        == if first <= i < first + group * lanes {
          @offsets[i + 1] - @offsets[i]
        } else {
          (old steps)[i]
        }
    }

    invariant every k in 0..64 {
      has_bit(moves, k) == (k < group * lanes and @starts_tile(first + k))
    }

    moves |= u64(@find_steps(first + group * lanes, edit steps)) << (group * lanes)
  }

  if size - first < 64 { moves &= (u64(1) << (size - first)) - 1 }
  moves
}

// Sets 16 steps as if the points shared a tile, and returns a bit for each that starts another.
inline fn Locator.find_steps(self, first: Size, edit steps: [i32; capacity]) -> u16 {
  require first + lanes <= capacity
  claim every i in 0..capacity {
    steps[i]
      == if first <= i < first + lanes { @offsets[i + 1] - @offsets[i] } else { (old steps)[i] }
  }

  claim every k in 0..64 {
    has_bit(result, k) == (k < lanes and @starts_tile(first + k))
  }

  for k in 0..lanes {
    steps[first + k] = @offsets[first + 1 + k] - @offsets[first + k]
  }

  masks.bitmask_x16(k => {
    i = first + k
    (@tile_xs[i + 1] ^ @tile_xs[i]) | (@tile_ys[i + 1] ^ @tile_ys[i]) != 0
  })
}

// Divides by multiplying with a reciprocal that's rounded up. It has enough bits to be exact for
// every distance (Granlund and Montgomery, 1994).
type Divider {
  reciprocals: [u32; lanes],
  shift: Int where 0 <= it <= distance_bits,
  divisor: ProofOnly<Int>,
}
  claim every reciprocal in @reciprocals { is_reciprocal(reciprocal, @shift, @divisor) }

fn Divider.new(divisor: Int) -> Divider {
  proved require 0 < divisor <= max_tile_edge
  claim result.divisor == divisor

  shift = (divisor - 1).bit_width()
  reciprocal = u32((1 << (distance_bits + shift)).ceil_div(divisor))
  Divider { reciprocals: [reciprocal; lanes], shift, divisor: proof_only(divisor) }
}

inline fn Divider.divide(self, edit distances: [u32; lanes]) {
  claim every k, distance in old distances {
    if distance < 1 << distance_bits { distances[k] == distance / @divisor }
  } by {
    reciprocal_is_exact(distance, @reciprocals[k], @shift, @divisor)
  }

  for k in 0..lanes { distances[k] = distances[k] <<% (32 - distance_bits) }
  for k in 0..lanes {
    distances[k] = u32((u64(distances[k]) * u64(@reciprocals[k])) >> 32)
  }

  for k in 0..lanes { distances[k] >>= @shift }
}
