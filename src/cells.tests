import random
import ./units { height_of, max_height }

test "a cell gives the reading of one tally of all its points" (seed: u64) {
  var rng = random.new(seed)
  limit = each(0, 40, 300, 5000)
  spread = [50, 400, max_spread + 2, 8000][rng.below(4)]
  base = [-max_height, -20, max_height - spread][rng.below(3)]
  var cells = Cells.new(limit), whole: Tally? = none
  cells.grow_to(1)
  for _ in 0..=rng.below(2 * max_count) {
    var point = Tally.new(Height(base + rng.below(spread + 1)))
    cells.add(0, point)
    if whole is some(earlier) { point.merge(earlier) }
    whole = point

    var so_far = copy cells
    (levels, spike_points) = so_far.finish()
    expect height_of(levels[0]) == point.reading(limit).height
    expect spike_points == point.reading(limit).spikes
  }
}

test "the fullest ordinary cell fits its detail" {
  high_points = each(1..max_count)
  var cells = Cells.new(max_spread)
  cells.grow_to(1)
  for i in 0..max_count {
    cells.add(0, Tally.new(if i < high_points { max_spread } else { 0 }))
  }

  tally = cells.unpack(0)
  expect cells.unusual.is_empty() and tally.count == max_count
  expect tally.sum == high_points * max_spread and tally.lowest == 0 and tally.highest == max_spread
}
