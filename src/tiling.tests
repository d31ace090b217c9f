import ./sketch { tile_sizes }

// The range is small, so that cells often share a tile or touch.
type Near = Int where -9 <= it <= 9

test "each cell keeps a slot of its own" (positions: List<(Near, Near)>, far: i32) {
  var tiling = Tiling.new(each(tile_sizes))
  cells = positions.map(((x, y)) => Cell { x: x + far, y: y - far })
  slots = cells.map(cell => tiling.place(cell))
  for i, cell in cells {
    expect slots[i] < tiling.slot_count()
    expect tiling.find(cell) == slots[i] and tiling.cell_at(slots[i]) == cell
  }
}

test "links lead where the directory does" (positions: List<(Near, Near)>) {
  var tiling = Tiling.new(each(tile_sizes))
  slots = positions.map(((x, y)) => tiling.place(Cell { x, y }))
  for i, (x, y) in positions {
    for east in -1..=1 {
      for north in -1..=1 {
        expect tiling.neighbor(slots[i], east, north)
          == tiling.find(Cell { x: x + east, y: y + north })
      }
    }
  }
}

test "only measured ground gets a tile" {
  var tiling = Tiling.new(16)
  for x in [0, 15, -1, 1_000_000_000_000] { _ = tiling.place(Cell { x, y: -x }) }
  expect tiling.tile_count() == 4 and tiling.slot_count() == 4 * 256
  expect tiling.find(Cell { x: 500, y: -500 }) is none
}

test "walking a strip and back looks each tile up once" {
  var tiling = Tiling.new(4)
  for x in 0..40 { _ = tiling.place(Cell { x, y: x }) }
  for x in reverse 0..40 { _ = tiling.place(Cell { x, y: x }) }
  expect tiling.visits == Visits { same_tile: 61, by_link: 9, by_directory: 10 }
}
