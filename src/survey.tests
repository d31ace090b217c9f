import ./sketch { sketched, tile_sizes }

fn Survey.height_at(self, x: Int, y: Int) -> Height? {
  height_of(@levels[try @tiling.find(Cell { x, y })])
}

fn spike_cells(rows: [Str]) -> Int { sketched(rows, each(tile_sizes), 3).counts.spike_cells }

test "a cell includes its south and west edges, on both sides of the origin" {
  expect Sample.of(Point { x: 0, y: 499, height: 7 }, 500).cell == Cell { x: 0, y: 0 }
  expect Sample.of(Point { x: -1, y: 500, height: 7 }, 500).cell == Cell { x: -1, y: 1 }
  expect Sample.of(Point { x: -500, y: -501, height: 7 }, 500).cell == Cell { x: -1, y: -2 }
}

test "a cell's points are gathered across visits" {
  var builder =
    Builder.new(Settings { cell_size: 1, tile_size: each(tile_sizes), spike_limit: 300 })
  heights: [Height; 3] = [10, 900, 14]
  for height in heights {
    builder.add_all([Sample { cell: Cell { x: 0, y: 0 }, height }])
    builder.add_all([Sample { cell: Cell { x: 1000, y: 0 }, height: 5 }])
  }

  survey = builder.finish()
  expect survey.counts == Counts { points: 6, cells: 2, spike_points: 1 }
  expect survey.height_at(0, 0) == 12 and survey.height_at(1000, 0) == 5
  expect survey.height_at(1, 0) is none
}

test "a spike or a pit becomes unmeasured ground" {
  survey = sketched(["44444", "49404", "44444"], each(tile_sizes), 3)
  expect survey.counts == Counts { points: 15, cells: 13, spike_cells: 2 }
  expect survey.height_at(1, 1) is none and survey.height_at(3, 1) is none
  expect survey.height_at(2, 1) == 40
}

test "a bank isn't a spike" { expect spike_cells(["0099", "0099"]) == 0 }
test "a step halfway up a bank isn't a spike" { expect spike_cells(["00499"]) == 0 }
test "a ridge that runs diagonally isn't a spike" { expect spike_cells(["900", "090", "009"]) == 0 }
test "a cell at exactly the limit isn't a spike" { expect spike_cells(["00300"]) == 0 }
test "a cell with no neighbors isn't a spike" { expect spike_cells(["0.9.0"]) == 0 }
test "removing one spike doesn't make or hide another" { expect spike_cells(["00049.09"]) == 3 }
