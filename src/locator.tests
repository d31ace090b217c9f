import random
import ./batch { Point }
import ./parts { Sample }
import ./sketch { tile_sizes }

fn batch_of(positions: [(Int, Int)]) -> Batch {
  var points = Batch.new(positions.size)
  for i, (x, y) in positions { points.set(i, Point { x, y, height: 0 }) }
  points
}

test "it places points as the tiling does one by one" (seed: u64) {
  var rng = random.new(seed)
  size = tile_sizes[rng.below(7)]
  cell_size = 1 + rng.below([4, 1000, max_tile_edge / size][rng.below(3)])
  var fast = Tiling.new(size), plain = Tiling.new(size)
  var locator = Locator.new(cell_size, fast.shift), steps = [i32(0); capacity]
  for _ in 0..3 {
    // The points lie around a square's corner, which is often the origin.
    squares = [0, 2, 9000][rng.below(3)]
    x = (rng.below(2 * squares + 1) - squares) * square_edge
    y = (rng.below(2 * squares + 1) - squares) * square_edge
    reach = min([3, 20, 1 << 30][rng.below(3)] * cell_size, square_edge / 2)
    points = batch_of(List.filled_by(1 + rng.below(capacity), _ => {
      (x - reach + rng.below(2 * reach), y - reach + rng.below(2 * reach))
    }))

    expect locator.place(points, edit fast, edit steps)
    var slot = 0
    for i in 0..points.size {
      slot += steps[i]
      expect slot == plain.place(Sample.of(points.get(i), cell_size).cell)
    }

    expect fast.visits == plain.visits
  }
}

test "it gives up on points that are far apart, and on huge tiles" {
  (far, cell_size) = each(
    ((2 * square_edge, 0), 500),
    ((-2 * square_edge, 0), 500),
    ((0, 2 * square_edge), 500),
    ((0, -2 * square_edge), 500),
    ((0, 0), max_tile_edge),
  )

  var tiling = Tiling.new(8), steps = [i32(0); capacity]
  var locator = Locator.new(cell_size, tiling.shift)
  expect not locator.place(batch_of([(0, 0), far]), edit tiling, edit steps)
  expect tiling.tile_count() == 0
}
