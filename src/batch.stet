// Points in columns, so that vector code can work on many at a time.
import ./units { Coordinate, Height }

// A batch and the scratch space that goes with it fit in the processor's first cache.
pub const capacity = 256

// Vector code takes this many points in a step. So it may run past a batch's last point, over
// whatever an earlier batch left there.
pub const lanes = 16

pub type Count = Int where 0 <= it <= capacity

pub data Point { x: Coordinate, y: Coordinate, height: Height }

// So that it fits 32-bit lanes, a position is split into a *square*, which is a corner of a 100 km
// grid, and two offsets from there. A square's number is `east * square_stride + north`.
pub const square_edge = 100_000_000
pub const square_stride = 1 << 15

pub data Batch {
  squares: [i32; capacity] = [0; capacity],
  xs: [i32; capacity] = [0; capacity],
  ys: [i32; capacity] = [0; capacity],
  heights: [Height; capacity] = [0; capacity],
  size: Count = 0,
}

// Returns where a square is, in millimeters east and north of the origin.
pub fn corner_of(square: i32) -> (Int, Int) {
  east = (Int(square) + square_stride / 2).floor_div(square_stride)
  (east * square_edge, (square - east * square_stride) * square_edge)
}

pub inline fn Batch.get(self, i: Int) -> Point {
  (x, y) = corner_of(@squares[i])
  Point { x: x + @xs[i], y: y + @ys[i], height: @heights[i] }
}

pub inline fn Batch.set(edit self, i: Int, point: Point) {
  @squares[i] = i32(point.x / square_edge * square_stride + point.y / square_edge)
  @xs[i] = i32(point.x % square_edge)
  @ys[i] = i32(point.y % square_edge)
  @heights[i] = point.height
}

// `indexes` are in rising order.
pub fn Batch.remove_all(edit self, indexes: [Int]) {
  for n, index in indexes {
    for i in index + 1..(indexes.get(n + 1) else @size) { @set(i - n - 1, @get(i)) }
  }

  @size -= indexes.size
}
