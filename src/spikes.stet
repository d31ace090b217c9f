// The rule for spikes, and its use on the points that fall in one cell.
part proofs/spikes

import ./units { Height, Tolerance, max_height }

// `lowest` and `highest` are those of the other heights around this one.
pub fn is_spike(height: Height, lowest: Height, highest: Height, limit: Tolerance) -> Bool {
  height - highest > limit or lowest - height > limit
}

// A height that another one backs up is never thrown away.
pub proof fn agreement_is_never_a_spike(
  height: Height,
  other: Height,
  lowest: Height,
  highest: Height,
  limit: Tolerance,
) {
  require lowest <= other <= highest, other - limit <= height <= other + limit
  claim not is_spike(height, lowest, highest, limit)
}

// No height is that far from the others and kept.
pub proof fn standing_out_is_always_a_spike(height: Height, others: [Height], limit: Tolerance) {
  require others.all(other => height > other + limit) or others.all(other => height < other - limit)
  claim if others.min() is some(lowest) and others.max() is some(highest) {
    is_spike(height, lowest, highest, limit)
  }
}

// One of a cell's points is *stray* if there are others, and all of them are more than the limit
// below it, or all are more than that above it.
pub spec fn is_stray(height: Height, heights: [Height], limit: Tolerance) -> Bool {
  others = heights.size - 1
  others > 0
    and (heights.count(other => other < height - limit) == others
      or heights.count(other => other > height + limit) == others)
}

// The height of a cell that has these points: the mean of those that aren't stray. If it had a
// stray, the rest have to be within the limit of each other.
pub spec fn plain_height(heights: [Height], limit: Tolerance) -> Int? {
  opaque

  kept = heights.filter(height => not is_stray(height, heights, limit))
  if kept.size == 0 or kept.size < heights.size and not all_agree(kept, limit) { return none }
  (2 * kept.sum() + kept.size).floor_div(2 * kept.size)
}

pub spec fn all_agree(heights: [Height], limit: Tolerance) -> Bool {
  every height in heights {
    every other in heights { height - other <= limit }
  }
}

// A cell's height follows from the summary of its points, and a tally is proved to keep that.
pub proof fn a_summary_gives_the_height(heights: [Height], limit: Tolerance) {
  claim summary_of(heights, limit).height(limit) == plain_height(heights, limit)

  summary = summary_of(heights, limit)
  summary_is_true(heights, limit)
  if heights.size > 1 {
    prove every height in heights {
      is_stray(height, heights, limit)
        == (height == summary.lowest and summary.is_lowest_alone
          or height == summary.highest and summary.is_highest_alone)
    } by {
      only_an_end_can_stray(height, heights, limit)
    }

    (low, high) = (Height(summary.lowest), Height(summary.highest))
    prove if summary.is_lowest_alone { heights.count_of(low) == 1 and low != high }
    prove if summary.is_highest_alone { heights.count_of(high) == 1 }
    dropping(
      heights,
      low,
      summary.is_lowest_alone,
      high,
      summary.is_highest_alone,
      height => not is_stray(height, heights, limit),
    )
    inner_ends_span_the_rest(heights, limit)
  }
}

pub proof fn order_never_changes_a_height(heights: [Height], shuffled: [Height], limit: Tolerance) {
  require is_permutation(heights, shuffled)
  claim plain_height(heights, limit) == plain_height(shuffled, limit)

  kept = heights.filter(height => not is_stray(height, heights, limit))
  also_kept = shuffled.filter(height => not is_stray(height, shuffled, limit))
  prove is_permutation(kept, also_kept)
  prove all_agree(kept, limit) == all_agree(also_kept, limit)
}

pub proof fn doubling_never_changes_a_height(heights: [Height], limit: Tolerance) {
  claim plain_height(heights + heights, limit) == plain_height(heights, limit)
}

// However far out a spike is, the cell's height stays within the range of its other points.
pub proof fn a_spike_never_pulls_a_height(
  heights: [Height],
  spike: Height,
  low: Height,
  high: Height,
  limit: Tolerance,
) {
  require heights.size > 1,
    heights.count_of(spike) == 1,
    spike > high + limit or spike < low - limit
  require every height in heights { height == spike or low <= height <= high }
  claim if plain_height(heights, limit) is some(height) { low <= height <= high }

  one_apart(heights, spike, limit)
  mean_is_within(heights.filter(height => not is_stray(height, heights, limit)), low, high)
}

// However many lesser strays a spike hides, they can't move its cell's height more than the limit
// from any point of the ground.
pub proof fn a_spike_never_hides_a_stray(
  heights: [Height],
  spike: Height,
  ground: Height,
  limit: Tolerance,
) {
  require heights.has(spike), is_stray(spike, heights, limit)
  require heights.has(ground), not is_stray(ground, heights, limit)
  claim if plain_height(heights, limit) is some(height) { (height - ground).abs() <= limit }

  kept = heights.filter(height => not is_stray(height, heights, limit))
  if all_agree(kept, limit) { mean_is_within(kept, ground - limit, ground + limit) }
}

// Sums up a cell's points in a fixed space. Only the highest or the lowest point can be a spike,
// so it's enough to keep two from each end. Those next to the ends mean nothing until there are
// two points.
pub data Tally {
  count: Int where it >= 1,
  sum: Int,
  lowest: Height,
  second_lowest: Height,
  second_highest: Height,
  highest: Height,
}

// A cell's height, and how many of its points were rejected. If they all were, it has no height.
pub data Reading { height: Height?, spikes: Int }

pub fn Tally.new(height: Height) -> Tally {
  claim result.is_sound()
    and every limit: Tolerance { result.summary(limit) == Summary.of_one(height) }

  Tally {
    count: 1,
    sum: height,
    lowest: height,
    second_lowest: max_height,
    second_highest: -max_height,
    highest: height,
  }
}

pub inline fn Tally.merge(edit self, other: Tally) {
  claim if (old self).is_sound() and other.is_sound() {
    @is_sound() and every limit: Tolerance {
      @summary(limit) == (old self).summary(limit).plus(other.summary(limit), limit)
    }
  }

  @count += other.count
  @sum += other.sum
  @second_lowest = min(min(@second_lowest, other.second_lowest), max(@lowest, other.lowest))
  @second_highest = max(max(@second_highest, other.second_highest), min(@highest, other.highest))
  @lowest = min(@lowest, other.lowest)
  @highest = max(@highest, other.highest)
}

// Averages the points that aren't spikes. A spike may hide a lesser stray, so if there was one and
// the rest don't agree, they're all rejected.
pub fn Tally.reading(self, limit: Tolerance) -> Reading {
  claim if @is_sound() { result.height == @summary(limit).height(limit) }

  if @count == 1 { return Reading { height: @lowest, spikes: 0 } }

  var count: Int = @count, sum = @sum, lowest = @lowest, highest = @highest
  if is_spike(@lowest, @second_lowest, @highest, limit) {
    count -= 1
    sum -= @lowest
    lowest = @second_lowest
  }

  if is_spike(@highest, @lowest, @second_highest, limit) {
    count -= 1
    sum -= @highest
    highest = @second_highest
  }

  if count == 0 or (count < @count and highest - lowest > limit) {
    return Reading { height: none, spikes: @count }
  }

  Reading { height: mean(sum, count), spikes: @count - count }
}

// A half rounds up, as it does when a number is read.
pub fn mean(sum: Int, count: Int) -> Height {
  claim if count > 0 { -count < 2 * (result * count - sum) <= count }

  Height((2 * sum + count).floor_div(2 * count))
}
