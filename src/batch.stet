// Points in columns, so that vector code can work on many at a time.
import ./tiling { Position }
import ./units { CellSize, Coordinate, Height, PointHeight }

// A batch and the scratch space that goes with it fit in the processor's first cache.
pub const capacity = 256

// Vector code takes this many points in a step. So it may run past a batch's last point, over
// whatever an earlier batch left there.
pub const lanes = 16

pub type Count = Int where 0 <= it <= capacity

pub data Point { x: Coordinate, y: Coordinate, height: PointHeight }

// So that it fits 32-bit lanes, a position is split into a *square*, which is a corner of a 100 km
// grid, and two offsets from there. A square's number is `east * square_stride + north`.
pub const square_edge = 100_000_000
pub const square_stride = 1 << 15

// No point is more than this many squares from the origin.
const max_squares = 10_000

pub type Batch {
  pub readonly squares: [i32; capacity] = [0; capacity],
  pub readonly xs: [i32; capacity] = [0; capacity],
  pub readonly ys: [i32; capacity] = [0; capacity],
  pub readonly heights: [PointHeight; capacity] = [0; capacity],
  pub size: Count = 0,
}
  claim every i in 0..capacity { is_in_range(@squares[i], @xs[i], @ys[i]) }

pub fn Batch.new(size: Count = 0) -> Batch { Batch { size } }

pub spec fn is_in_range(square: i32, x: i32, y: i32) -> Bool {
  east_of(square).abs() <= max_squares
    and north_of(square).abs() <= max_squares
    and -square_edge < x < square_edge
    and -square_edge < y < square_edge
}

pub spec fn east_of(square: Int) -> Int { (square + square_stride / 2).floor_div(square_stride) }
pub spec fn north_of(square: Int) -> Int { square - east_of(square) * square_stride }

// A point for claims, in millimeters.
pub spec data Spot { x: Int, y: Int, height: Height }

// A cell includes its south and west edges.
pub spec fn Spot.cell(self, cell_size: CellSize) -> Position {
  opaque

  Position { x: @x.floor_div(cell_size), y: @y.floor_div(cell_size) }
}

pub spec fn spot_in(square: Int, x: Int, y: Int, height: Height) -> Spot {
  Spot { x: east_of(square) * square_edge + x, y: north_of(square) * square_edge + y, height }
}

pub spec fn Batch.spot(self, i: Int) -> Spot {
  if 0 <= i < capacity {
    spot_in(@squares[i], @xs[i], @ys[i], @heights[i])
  } else {
    Spot { x: 0, y: 0, height: 0 }
  }
}

pub spec fn Batch.spots(self) -> [Spot] { range_list(0, @size).map(i => @spot(i)) }

pub spec fn Point.spot(self) -> Spot { Spot { x: @x, y: @y, height: @height } }

// Returns where a square is, in millimeters east and north of the origin.
pub fn corner_of(square: i32) -> (Int, Int) {
  east = (Int(square) + square_stride / 2).floor_div(square_stride)
  (east * square_edge, (square - east * square_stride) * square_edge)
}

pub inline fn Batch.get(self, i: Int) -> Point {
  claim result.spot() == @spot(i)

  (x, y) = corner_of(@squares[i])
  Point { x: x + @xs[i], y: y + @ys[i], height: @heights[i] }
}

pub inline fn Batch.set(edit self, i: Int, point: Point) {
  claim @size == old @size and every k in 0..capacity {
    @spot(k) == if k == i { point.spot() } else { (old self).spot(k) }
  }

  @squares[i] = i32(point.x / square_edge * square_stride + point.y / square_edge)
  @xs[i] = i32(point.x % square_edge)
  @ys[i] = i32(point.y % square_edge)
  @heights[i] = point.height
}

// Sets 16 points from `first` on.
pub inline fn Batch.set_lanes(
  edit self,
  first: Size,
  squares: [i32; lanes],
  xs: [i32; lanes],
  ys: [i32; lanes],
  heights: [PointHeight; lanes],
) {
  require first + lanes <= capacity
  proved require every k in 0..lanes { is_in_range(squares[k], xs[k], ys[k]) }
  claim @size == old @size and every i in 0..capacity {
    k = i - first
    @spot(i)
      == if 0 <= k < lanes {
        spot_in(squares[k], xs[k], ys[k], heights[k])
      } else {
        (old self).spot(i)
      }
  }

  for k in 0..lanes { @xs[first + k] = xs[k] }
  for k in 0..lanes { @ys[first + k] = ys[k] }
  for k in 0..lanes { @heights[first + k] = heights[k] }
  for k in 0..lanes { @squares[first + k] = squares[k] }
}

// `indexes` are in rising order.
pub fn Batch.remove_all(edit self, indexes: [Int]) {
  for n, index in indexes {
    for i in index + 1..(indexes.get(n + 1) else @size) { @set(i - n - 1, @get(i)) }
  }

  @size -= indexes.size
}
