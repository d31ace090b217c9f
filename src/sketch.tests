// Builds surveys from small drawings, for tests.
import ./batch { Batch, Point, capacity }
import ./parts { Gatherer, Part, Settings }
import ./survey { Builder, Survey }
import ./tiling { TileSize }
import ./units { Height }

pub const tile_sizes: [TileSize; 7] = [1, 2, 4, 8, 16, 32, 64]

// Each digit is a cell's height in centimeters, and a dot is unmeasured. The first row is at y = 0
// and the next is north of it. A spike has to stand out by more than `spike_cm`.
pub fn sketched(rows: [Str], tile_size: TileSize, spike_cm: u8 = 9) -> Survey {
  var points = List<Point>()
  for y, row in rows {
    for x, mark in row.bytes {
      centimeters = mark.to_digit(10) else continue
      points.push(Point { x, y, height: Height(10 * centimeters) })
    }
  }

  built_from([points], Settings { cell_size: 1, tile_size, spike_limit: 10 * Int(spike_cm) })
}

// Each list of points is a part of the file.
pub fn built_from(pieces: [List<Point>], settings: Settings) -> Survey {
  var builder = Builder.new(settings)
  for points in pieces { builder.add(part_of(points, settings)) }
  builder.finish()
}

pub fn part_of(points: [Point], settings: Settings) -> Part {
  var gatherer = Gatherer.new(settings)
  for few in points.chunks(capacity) {
    var columns = Batch.new(few.size)
    for i, point in few { columns.set(i, point) }
    gatherer.add(columns)
  }

  gatherer.finish()
}
