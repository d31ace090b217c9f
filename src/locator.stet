// Finds the slots of a batch of points, with vector instructions and no division.
//
// Positions are measured from a tile's corner that's a little southwest of the points, so that they
// fit 32 bits. That covers the nine squares around the batch's first point.
import masks
import ./batch { Batch, capacity, lanes, square_edge, square_stride }
import ./directory { TileKey }
import ./tiling { Shift, Tiling }
import ./units { CellSize }

// A distance from the corner is less than four squares and a tile, so it fits this many bits.
const distance_bits = 30
const max_tile_edge = 6 * square_edge

// `margins` has the distance from the corner to each of three squares along the axis.
data Axis { first_tile: Int = 0, margins: [u32; lanes] = [0; lanes] }

// Entry i + 1 of each column is for point i, so that the first has something to be compared with.
pub type Locator {
  cell_size: CellSize,
  shift: Shift,
  divider: Divider,
  center: i32? = none,  // The square that the axes were worked out for.
  east: Axis = Axis {},
  north: Axis = Axis {},
  tile_xs: [u32; capacity + 1] = [0; capacity + 1],
  tile_ys: [u32; capacity + 1] = [0; capacity + 1],
  offsets: [Offset; capacity + 1] = [0; capacity + 1],
}

// A slot, counted from the first of its tile.
type Offset = i32 where 0 <= it < 1 << 13

pub fn Locator.new(cell_size: CellSize, shift: Shift) -> Locator {
  // With a larger cell, `place` never divides.
  Locator { cell_size, shift, divider: Divider.new(min(cell_size, max_tile_edge)) }
}

// Makes the points' tiles, and sets `steps[i]` to point i's slot minus that of the point before.
// Returns false, and places nothing, if the points are too far apart or the tiles too large.
pub simd fn Locator.place(
  edit self,
  points: Batch,
  edit tiling: Tiling,
  edit steps: [i32; capacity],
) -> Bool {
  if @cell_size << @shift > max_tile_edge { return false }
  if @center != points.squares[0] { @center_on(points.squares[0]) }
  if not @find_tiles(points) { return false }

  // The first point is placed by its key, and each of the others by how far it is from the last.
  var tile_start = tiling.first_slot(tiling.visit(@first_key()))
  (@tile_xs[0], @tile_ys[0]) = (@tile_xs[1], @tile_ys[1])
  first_slot = tile_start + @offsets[1]
  var stayed = points.size - 1
  for first in 0..points.size by 64 {
    var moves = u64(0)
    for group in 0..4 {
      moves |= u64(@find_steps(first + group * lanes, edit steps)) << (group * lanes)
    }

    if points.size - first < 64 { moves &= (u64(1) << (points.size - first)) - 1 }
    stayed -= moves.count_ones()

    while moves != 0 {
      i = first + masks.first_set_bit(moves)
      east = Int(@tile_xs[i + 1]) - @tile_xs[i]
      north = Int(@tile_ys[i + 1]) - @tile_ys[i]
      start = tiling.first_slot(tiling.move_by(east, north))
      steps[i] = i32(steps[i] + start - tile_start)
      tile_start = start
      moves = masks.clear_first_set_bit(moves)
    }
  }

  steps[0] = i32(first_slot)
  tiling.stay(stayed)
  true
}

fn Locator.first_key(self) -> TileKey {
  TileKey { x: @east.first_tile + @tile_xs[1], y: @north.first_tile + @tile_ys[1] }
}

fn Locator.center_on(edit self, square: i32) {
  (x, y) = batch.corner_of(square)
  @center = square
  @east = axis_around(x, @cell_size << @shift)
  @north = axis_around(y, @cell_size << @shift)
}

fn axis_around(center: Int, tile_edge: Int) -> Axis {
  var axis = Axis { first_tile: (center - 2 * square_edge).floor_div(tile_edge) }
  for i in 0..3 {
    axis.margins[i] = u32(center + (i - 1) * square_edge - axis.first_tile * tile_edge)
  }

  axis
}

// Fills in the columns, and returns whether every point was in one of the nine squares.
inline fn Locator.find_tiles(edit self, points: Batch) -> Bool {
  southwest = u32.wrap(points.squares[0] - square_stride - 1)
  shift = @shift
  mask = (u32(1) << shift) - 1
  for first in 0..points.size by lanes {
    // A square that's further south or west wraps around, and is then too far north or east.
    var squares = [u32(0); lanes], columns = [u32(0); lanes], rows = [u32(0); lanes]
    for k in 0..lanes {
      squares[k] = u32.wrap(points.squares[first + k]) -% southwest
    }

    for k in 0..lanes { columns[k] = squares[k] / square_stride }
    for k in 0..lanes { rows[k] = squares[k] % square_stride }
    outside = masks.bitmask_x16(k => max(columns[k], rows[k]) > 2)
    if outside != 0 and first + outside.trailing_zeros() < points.size { return false }

    // An offset may be negative, so it's added in two's complement.
    var xs = [u32(0); lanes], ys = [u32(0); lanes], offsets = [Offset(0); lanes]
    for k in 0..lanes {
      xs[k] = @east.margins[columns[k] % lanes] +% u32.wrap(points.xs[first + k])
    }

    for k in 0..lanes {
      ys[k] = @north.margins[rows[k] % lanes] +% u32.wrap(points.ys[first + k])
    }

    @divider.divide(edit xs)
    @divider.divide(edit ys)
    for k in 0..lanes {
      offsets[k] = Offset(((ys[k] & mask) << shift) + (xs[k] & mask))
    }

    for k in 0..lanes { @tile_xs[first + 1 + k] = xs[k] >> shift }
    for k in 0..lanes { @tile_ys[first + 1 + k] = ys[k] >> shift }
    for k in 0..lanes { @offsets[first + 1 + k] = offsets[k] }
  }

  true
}

// Sets 16 steps as if the points shared a tile, and returns a bit for each that starts another.
inline fn Locator.find_steps(self, first: Size, edit steps: [i32; capacity]) -> u16 {
  require first + lanes <= capacity

  for k in 0..lanes {
    steps[first + k] = @offsets[first + 1 + k] - @offsets[first + k]
  }

  masks.bitmask_x16(k => {
    i = first + k
    (@tile_xs[i + 1] ^ @tile_xs[i]) | (@tile_ys[i + 1] ^ @tile_ys[i]) != 0
  })
}

// Divides by multiplying with a reciprocal that's rounded up. It has enough bits to be exact for
// every distance (Granlund and Montgomery, 1994).
type Divider { reciprocals: [u32; lanes], shift: Int where 0 <= it <= distance_bits }

fn Divider.new(divisor: Int) -> Divider {
  shift = (divisor - 1).bit_width()
  Divider { reciprocals: [u32((1 << (distance_bits + shift)).ceil_div(divisor)); lanes], shift }
}

inline fn Divider.divide(self, edit distances: [u32; lanes]) {
  for k in 0..lanes { distances[k] = distances[k] <<% (32 - distance_bits) }
  for k in 0..lanes {
    distances[k] = u32((u64(distances[k]) * u64(@reciprocals[k])) >> 32)
  }

  for k in 0..lanes { distances[k] >>= @shift }
}
