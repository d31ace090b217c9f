import random
import ./batch { Point }
import ./model { Rules, ground, kept_points }
import ./parts { Sample }
import ./sketch { built_from, part_of, sketched, tile_sizes }
import ./units { max_height }

fn spike_cells(rows: [Str]) -> Int { sketched(rows, each(tile_sizes), 3).counts.spike_cells }

test "a cell includes its south and west edges, on both sides of the origin" {
  expect Sample.of(Point { x: 0, y: 499, height: 7 }, 500).cell == Cell { x: 0, y: 0 }
  expect Sample.of(Point { x: -1, y: 500, height: 7 }, 500).cell == Cell { x: -1, y: 1 }
  expect Sample.of(Point { x: -500, y: -501, height: 7 }, 500).cell == Cell { x: -1, y: -2 }
}

test "a cell's points are gathered across visits" {
  heights: [Height; 3] = [10, 900, 14]
  visits: List<List<Point>> = heights.map(height => {
    [Point { x: 0, y: 0, height }, Point { x: 1000, y: 0, height: 5 }].list()
  })

  settings = Settings { cell_size: 1, tile_size: each(tile_sizes), spike_limit: 300 }
  survey = if each(true, false) {
    built_from(visits, settings)
  } else {
    built_from([visits.flatten()], settings)
  }

  expect survey.counts == Counts { points: 6, cells: 2, spike_points: 1 }
  expect survey.height_at(0, 0) == 12 and survey.height_at(1000, 0) == 5
  expect survey.height_at(1, 0) is none
}

test "a spike or a pit becomes unmeasured ground" {
  survey = sketched(["44444", "49404", "44444"], each(tile_sizes), 3)
  expect survey.counts == Counts { points: 15, cells: 13, spike_cells: 2 }
  expect survey.height_at(1, 1) is none and survey.height_at(3, 1) is none
  expect survey.height_at(2, 1) == 40
}

test "a bank isn't a spike" { expect spike_cells(["0099", "0099"]) == 0 }
test "a step halfway up a bank isn't a spike" { expect spike_cells(["00499"]) == 0 }
test "a ridge that runs diagonally isn't a spike" { expect spike_cells(["900", "090", "009"]) == 0 }
test "a cell at exactly the limit isn't a spike" { expect spike_cells(["00300"]) == 0 }
test "a cell with no neighbors isn't a spike" { expect spike_cells(["0.9.0"]) == 0 }

test "removing one spike doesn't make or hide another" {
  expect spike_cells(["00049.09"]) == 4
  expect sketched(["0002468"], each(tile_sizes), 1).counts.spike_cells == 2
}

test "two stray cells side by side are both rejected" {
  survey = sketched(["0000", "0490", "0000"], each(tile_sizes), 3)
  expect survey.height_at(1, 1) is none and survey.height_at(2, 1) is none
  expect survey.counts == Counts { points: 12, cells: 10, spike_cells: 2 }
}

test "a cell between two spikes is counted once" {
  expect spike_cells(["0090", "0400", "9000"]) == 3
}

test "a neighbor at exactly the limit backs a cell up" { expect spike_cells(["003900"]) == 1 }

fn expect_same_as_model(pieces: [List<Point>], settings: Settings) {
  survey = built_from(pieces, settings)
  points = pieces.flatten()
  rules = Rules { cell: settings.cell_size, spike: settings.spike_limit, error: 0 }
  numbers = points.map(point => (Int(point.x), Int(point.y), Int(point.height)))
  (kept, heights) = (kept_points(numbers, rules).values(), ground(numbers, rules))
  expect survey.counts == Counts {
    points: points.size,
    cells: heights.size,
    spike_points: points.size - kept.sum(cell => cell.size),
    spike_cells: kept.size - heights.size,
  }

  for (south, west), height in heights {
    expect survey.height_at(west / rules.cell, south / rules.cell) == Height(height)
  }

  var plain = Tiling.new(settings.tile_size)
  for point in points { _ = plain.place(Sample.of(point, rules.cell).cell) }
  expect survey.tiling.visits == plain.visits and survey.tiling.tile_count() == plain.tile_count()
}

test "a survey is the same however its file is cut into parts" (seed: u64) {
  var rng = random.new(seed)
  width = [10, 40, 120][rng.below(3)]
  far = [0, 900_000_000][rng.below(2)]
  pieces = List.filled_by(1 + rng.below(4), _ => List.filled_by(rng.below(300), _ => {
    height = Height(rng.below(if rng.below(15) == 0 { 3000 } else { 60 }) - 30)
    Point { x: rng.below(width) - 20 + far * rng.below(2), y: rng.below(width) - 20, height }
  }))

  spike_limit = [0, 30, 300, 2000][rng.below(4)]
  expect_same_as_model(pieces, Settings {
    cell_size: 10,
    tile_size: tile_sizes[rng.below(7)],
    spike_limit,
  })
}

// With up to 120 points, a cell may be packed, or too full for that, when its next point comes.
test "repeated heights are counted, whichever parts they're in" (seed: u64) {
  var rng = random.new(seed)
  heights = List.filled_by(
    2 + rng.below(3),
    _ => Height([-500_000, 0, 1, 300, 301, 1500, max_height][rng.below(7)]),
  )
  most = each(4, 40)
  pieces = List.filled_by(3, _ => List.filled_by(rng.below(most + 1), _ => {
    Point { x: 0, y: 0, height: heights[rng.below(heights.size)] }
  }))

  settings = Settings { cell_size: 1, tile_size: 8, spike_limit: each(0, 300, 2000) }
  expect_same_as_model(pieces, settings)
  expect_same_as_model([pieces.flatten()], settings)
}

test "the points that a part has no room for still count" {
  settings = Settings { cell_size: 1, tile_size: 64, spike_limit: 300 }
  points = List.filled_by(600, i => Point {
    x: 64 * (i % 70) + i / 500 * 640,
    y: 0,
    height: Height(i % 7),
  })

  expect not part_of(points, settings).leftovers.is_empty()
  expect_same_as_model([points, points], settings)
}
