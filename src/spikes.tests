fn reading_of(heights: [Height], limit: Tolerance) -> Reading {
  var tally = Tally.new(heights[0])
  for height in heights[1..] { tally.merge(Tally.new(height)) }
  tally.reading(limit)
}

test "a bird or a stray echo doesn't move a cell's height" {
  expect reading_of([100, 2100, 104], 300) == Reading { height: 102, spikes: 1 }
  expect reading_of([-900, 100, 104, 2100], 300) == Reading { height: 102, spikes: 2 }
}

test "a point at exactly the limit is kept" {
  expect reading_of([0, 0, 300], 300) == Reading { height: 100, spikes: 0 }
  expect reading_of([0, 0, 301], 300) == Reading { height: 0, spikes: 1 }
}

test "two points that disagree leave the cell unmeasured" {
  expect reading_of([100, 2100], 300) == Reading { height: none, spikes: 2 }
}

test "strays at one height are all dropped, unless they outnumber the rest" {
  expect reading_of([900, 0, 900, 2], 300) == Reading { height: 1, spikes: 2 }
  expect reading_of([-900, 0, -900, 2], 300) == Reading { height: 1, spikes: 2 }
  expect reading_of([900, 0, 900, 0], 300) == Reading { height: none, spikes: 4 }
  expect reading_of([900, 0, 900, 5, 900], 300) == Reading { height: 541, spikes: 0 }
}

test "two stray points on one side leave the cell unmeasured" {
  expect reading_of([0, 0, 0, 900, 5000], 300) == Reading { height: none, spikes: 5 }
  expect reading_of([0, 0, 0, -900, -5000], 300) == Reading { height: none, spikes: 5 }
}

test "a steep cell keeps its height unless it loses a point" {
  expect reading_of([0, 300, 600, 900], 300) == Reading { height: 450, spikes: 0 }
  expect reading_of([0, 300, 600, 901], 300) == Reading { height: none, spikes: 4 }
}

test "a half rounds up on both sides of the datum" {
  expect reading_of([1, 2], 9).height == 2 and reading_of([-1, -2], 9).height == -1
}

test "the highest and lowest possible heights are ordinary" {
  height: Height = each(-max_height, max_height)
  expect reading_of([height], 0) == Reading { height, spikes: 0 }
  expect reading_of([height, -height, height], 0) == Reading { height, spikes: 1 }
}

fn expect_same_as_plain(heights: [Height], limit: Tolerance) {
  var kept = List<Int>()
  for height in heights {
    others = heights.filter(other => other != height)
    is_above_all = others.all(other => height > other + limit)
    is_below_all = others.all(other => height < other - limit)
    if 2 * others.size < heights.size or not (is_above_all or is_below_all) { kept.push(height) }
  }

  is_spread = kept.any(height => kept.any(other => height > other + limit))
  if kept.size < heights.size and is_spread { kept.clear() }

  reading = reading_of(heights, limit)
  expect reading.spikes == heights.size - kept.size
  expect (reading.height is none) == kept.is_empty()
  if reading.height is some(mean) {
    expect -kept.size < 2 * (mean * kept.size - kept.sum()) <= kept.size
  }
}

test "a tally agrees with a look at every point" (first: i8, rest: List<i8>, limit: u8) {
  var heights: List<Height> = [first]
  for height in rest { heights.push(height) }
  expect_same_as_plain(heights, limit)
}

test "a tally agrees with a look at every point, however its points tie" {
  expect_same_as_plain(List.filled_by(each(1..=6), _ => Height(each(0, 1, 3, 6))), each(0, 1, 2))
}
