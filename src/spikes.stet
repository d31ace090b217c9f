// The rule for spikes, and its use on the points that fall in one cell.
//
// A *stray* is a height that isn't the ground's, such as a bird's. The program can't know those. It
// only knows a *spike*, which is a height that stands out. So a stray may be kept.
part proofs/spikes

import ./units { Height, Tolerance, max_height }

// `lowest` and `highest` are those of the other heights around this one.
pub fn is_spike(height: Height, lowest: Height, highest: Height, limit: Tolerance) -> Bool {
  height - highest > limit or lowest - height > limit
}

// A cell's points at one height are spikes if they're at most half of its points, and all the
// others are more than the limit below them, or all are more than that above them.
pub spec fn is_spike_point(height: Height, heights: [Height], limit: Tolerance) -> Bool {
  is_above = every other in heights { other == height or other < height - limit }
  is_below = every other in heights { other == height or other > height + limit }
  2 * heights.count_of(height) <= heights.size and (is_above or is_below)
}

// The height of a cell that has these points: the mean of those that aren't spikes. If it had a
// spike, the rest have to be within the limit of each other.
pub spec fn plain_height(heights: [Height], limit: Tolerance) -> Int? {
  opaque

  kept = heights.filter(height => not is_spike_point(height, heights, limit))
  if kept.size == 0 or kept.size < heights.size and not all_agree(kept, limit) { return none }
  (2 * kept.sum() + kept.size).floor_div(2 * kept.size)
}

pub spec fn all_agree(heights: [Height], limit: Tolerance) -> Bool {
  every height in heights {
    every other in heights { height - other <= limit }
  }
}

// A cell's height follows from the summary of its points, and a tally is proved to keep that.
pub proof fn a_summary_gives_the_height(heights: [Height], limit: Tolerance) {
  claim summary_of(heights, limit).height(limit) == plain_height(heights, limit)

  summary = summary_of(heights, limit)
  summary_is_true(heights, limit)

  // Only the points at an end can be spikes.
  prove every height in heights {
    is_spike_point(height, heights, limit) == summary.drops(height)
  }

  if heights.size > 0 {
    dropping(
      heights,
      Height(summary.lowest),
      summary.drops_lowest(),
      Height(summary.highest),
      summary.drops_highest(),
      height => not is_spike_point(height, heights, limit),
    )
    kept_ends_span_the_rest(heights, limit)
  }
}

pub proof fn order_never_changes_a_height(heights: [Height], shuffled: [Height], limit: Tolerance) {
  require is_permutation(heights, shuffled)
  claim plain_height(heights, limit) == plain_height(shuffled, limit)

  kept = heights.filter(height => not is_spike_point(height, heights, limit))
  also_kept = shuffled.filter(height => not is_spike_point(height, shuffled, limit))
  prove is_permutation(kept, also_kept)
  prove all_agree(kept, limit) == all_agree(also_kept, limit)
}

pub proof fn doubling_never_changes_a_height(heights: [Height], limit: Tolerance) {
  claim plain_height(heights + heights, limit) == plain_height(heights, limit)

  doubled = heights + heights
  prove every height in heights {
    is_spike_point(height, doubled, limit) == is_spike_point(height, heights, limit)
  }

  kept = heights.filter(height => not is_spike_point(height, heights, limit))
  prove heights.filter(height => not is_spike_point(height, doubled, limit)) == kept
  if kept.size > 0 { doubling_keeps_the_mean(kept.sum(), kept.size) }
}

// However far out a spike is, and even if it's half of a cell's points, the cell's height stays
// within the range of the others.
pub proof fn a_spike_never_pulls_a_height(
  heights: [Height],
  spike: Height,
  low: Height,
  high: Height,
  limit: Tolerance,
) {
  require 2 * heights.count_of(spike) <= heights.size, spike > high + limit or spike < low - limit
  require every height in heights { height == spike or low <= height <= high }
  claim if plain_height(heights, limit) is some(height) { low <= height <= high }

  mean_is_within(heights.filter(height => not is_spike_point(height, heights, limit)), low, high)
}

// However many lesser strays a spike hides, they can't move its cell's height more than the limit
// from any point of the ground.
pub proof fn a_spike_never_hides_a_stray(
  heights: [Height],
  spike: Height,
  ground: Height,
  limit: Tolerance,
) {
  require heights.has(spike), is_spike_point(spike, heights, limit)
  require heights.has(ground), not is_spike_point(ground, heights, limit)
  claim if plain_height(heights, limit) is some(height) { (height - ground).abs() <= limit }

  kept = heights.filter(height => not is_spike_point(height, heights, limit))
  if all_agree(kept, limit) { mean_is_within(kept, ground - limit, ground + limit) }
}

// Sums up a cell's points in a fixed space. Only those at the highest or the lowest height can be
// spikes, so it's enough to count them and to keep the next height in from each end. Those next
// heights mean nothing until two points differ.
pub data Tally {
  count: Int where it >= 1,
  sum: Int,
  lowest: Height,
  second_lowest: Height,
  second_highest: Height,
  highest: Height,
  at_lowest: Int,
  at_highest: Int,
}

// A cell's height, and how many of its points were rejected. If they all were, it has no height.
pub data Reading { height: Height?, spikes: Int }

pub fn Tally.new(height: Height) -> Tally {
  claim result.is_sound()
    and every limit: Tolerance { result.summary(limit) == Summary.of_one(height) }

  Tally {
    count: 1,
    sum: height,
    lowest: height,
    second_lowest: max_height,
    second_highest: -max_height,
    highest: height,
    at_lowest: 1,
    at_highest: 1,
  }
}

// The tally of points that are all within the spike limit of each other. If their ends differ, each
// backs the other up for good, so it doesn't matter how many are at an end, or what lies between.
pub inline fn Tally.of_cluster(count: Int, sum: Int, lowest: Height, highest: Height) -> Tally {
  require count > 0
  claim never panics

  if lowest == highest {
    return Tally { ..Tally.new(lowest), count, sum, at_lowest: count, at_highest: count }
  }

  Tally {
    count,
    sum,
    lowest,
    second_lowest: highest,
    second_highest: lowest,
    highest,
    at_lowest: 1,
    at_highest: 1,
  }
}

pub inline fn Tally.merge(edit self, other: Tally) {
  claim if (old self).is_sound() and other.is_sound() {
    @is_sound() and every limit: Tolerance {
      @summary(limit) == (old self).summary(limit).plus(other.summary(limit), limit)
    }
  }

  @count += other.count
  @sum += other.sum
  @at_lowest = copies_at_end(@at_lowest, other.at_lowest, other.lowest - @lowest)
  @at_highest = copies_at_end(@at_highest, other.at_highest, @highest - other.highest)
  @second_lowest = min(@second_lowest, other.second_lowest)
  @second_highest = max(@second_highest, other.second_highest)
  if other.lowest != @lowest {
    @second_lowest = min(@second_lowest, max(@lowest, other.lowest))
  }

  if other.highest != @highest {
    @second_highest = max(@second_highest, min(@highest, other.highest))
  }

  @lowest = min(@lowest, other.lowest)
  @highest = max(@highest, other.highest)
}

// How many points are at one end of two tallies together. Ours is further out than theirs by
// `lead`.
inline fn copies_at_end(ours: Int, theirs: Int, lead: Int) -> Int {
  (if lead >= 0 { ours } else { 0 }) + (if lead <= 0 { theirs } else { 0 })
}

// Averages the points that aren't spikes. A spike may hide a lesser stray, so if there was one and
// the rest don't agree, they're all rejected.
pub fn Tally.reading(self, limit: Tolerance) -> Reading {
  claim if @is_sound() { result.height == @summary(limit).height(limit) }

  if @lowest == @highest { return Reading { height: @lowest, spikes: 0 } }

  var count: Int = @count, sum = @sum, lowest = @lowest, highest = @highest
  if 2 * @at_lowest <= @count and is_spike(@lowest, @second_lowest, @highest, limit) {
    count -= @at_lowest
    sum -= @at_lowest * @lowest
    lowest = @second_lowest
  }

  if 2 * @at_highest <= @count and is_spike(@highest, @lowest, @second_highest, limit) {
    count -= @at_highest
    sum -= @at_highest * @highest
    highest = @second_highest
  }

  if count == 0 or (count < @count and highest - lowest > limit) {
    return Reading { height: none, spikes: @count }
  }

  Reading { height: mean(sum, count), spikes: @count - count }
}

// A half rounds up, as it does when a number is read.
pub fn mean(sum: Int, count: Int) -> Height {
  claim if count > 0 { -count < 2 * (result * count - sum) <= count }

  Height((2 * sum + count).floor_div(2 * count))
}
