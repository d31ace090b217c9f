// The rule for spikes, and its use on the points that fall in one cell.
import ./units { Height, Tolerance, max_height }

// `lowest` and `highest` are those of the other heights around this one.
pub fn is_spike(height: Height, lowest: Height, highest: Height, limit: Tolerance) -> Bool {
  height - highest > limit or lowest - height > limit
}

// A height that another one backs up is never thrown away.
pub proof fn agreement_is_never_a_spike(
  height: Height,
  other: Height,
  lowest: Height,
  highest: Height,
  limit: Tolerance,
) {
  require lowest <= other <= highest, other - limit <= height <= other + limit
  claim not is_spike(height, lowest, highest, limit)
}

// Sums up a cell's points in a fixed space. Only the highest or the lowest point can be a spike,
// so it's enough to keep two from each end. Those next to the ends mean nothing until there are
// two points.
pub data Tally {
  count: Int where it >= 1,
  sum: Int,
  lowest: Height,
  second_lowest: Height,
  second_highest: Height,
  highest: Height,
}

// A cell's height, which is none if every point in it was a spike.
pub data Reading { height: Height?, spikes: Int }

pub fn Tally.new(height: Height) -> Tally {
  Tally {
    count: 1,
    sum: height,
    lowest: height,
    second_lowest: max_height,
    second_highest: -max_height,
    highest: height,
  }
}

pub inline fn Tally.merge(edit self, other: Tally) {
  @count += other.count
  @sum += other.sum
  @second_lowest = min(min(@second_lowest, other.second_lowest), max(@lowest, other.lowest))
  @second_highest = max(max(@second_highest, other.second_highest), min(@highest, other.highest))
  @lowest = min(@lowest, other.lowest)
  @highest = max(@highest, other.highest)
}

// Averages the points that aren't spikes.
pub fn Tally.reading(self, limit: Tolerance) -> Reading {
  if @count == 1 { return Reading { height: @lowest, spikes: 0 } }

  var count: Int = @count, sum = @sum
  if is_spike(@lowest, @second_lowest, @highest, limit) {
    count -= 1
    sum -= @lowest
  }

  if is_spike(@highest, @lowest, @second_highest, limit) {
    count -= 1
    sum -= @highest
  }

  Reading { height: if count == 0 { none } else { mean(sum, count) }, spikes: @count - count }
}

// A half rounds up, as it does when a number is read.
pub fn mean(sum: Int, count: Int) -> Height { Height((2 * sum + count).floor_div(2 * count)) }
