// Builds surveys from small drawings, for tests.
import ./survey { Builder, Sample, Settings, Survey }
import ./tiling { Cell, TileSize }
import ./units { Height }

pub const tile_sizes: [TileSize; 7] = [1, 2, 4, 8, 16, 32, 64]

// Each digit is a cell's height in centimeters, and a dot is unmeasured. The first row is at y = 0
// and the next is north of it. A spike has to stand out by more than `spike_cm`.
pub fn sketched(rows: [Str], tile_size: TileSize, spike_cm: u8 = 9) -> Survey {
  var builder = Builder.new(Settings { cell_size: 1, tile_size, spike_limit: 10 * Int(spike_cm) })
  for y, row in rows {
    for x, mark in row.bytes {
      centimeters = mark.to_digit(10) else continue
      builder.add_all([Sample { cell: Cell { x, y }, height: Height(10 * centimeters) }])
    }
  }

  builder.finish()
}
