// A summary is what each form of a cell's tally stands for, so that proofs can compare them.
part of spikes

// An end is *apart* if no point of another height is within the limit of it. Then `lows` or `highs`
// counts the points at it, and its *inner* height is the next one in. Otherwise that count is 0,
// and its inner height is its own. Points of just one height have a `Tally`'s marks for inner
// heights.
pub spec data Summary {
  count: Int,
  sum: Int,
  lowest: Int,
  highest: Int,
  lows: Int,
  highs: Int,
  inner_lowest: Int,
  inner_highest: Int,
}

pub spec fn Summary.empty() -> Summary {
  Summary {
    count: 0,
    sum: 0,
    lowest: 0,
    highest: 0,
    lows: 0,
    highs: 0,
    inner_lowest: 0,
    inner_highest: 0,
  }
}

pub spec fn Summary.of_one(height: Int) -> Summary { Summary.of_cluster(1, height, height, height) }

// For points that are all within the limit of each other.
pub spec fn Summary.of_cluster(count: Int, sum: Int, lowest: Int, highest: Int) -> Summary {
  is_level = lowest == highest
  Summary {
    count,
    sum,
    lowest,
    highest,
    lows: if is_level { count } else { 0 },
    highs: if is_level { count } else { 0 },
    inner_lowest: if is_level { max_height } else { lowest },
    inner_highest: if is_level { -max_height } else { highest },
  }
}

pub spec fn Summary.plus(self, other: Summary, limit: Tolerance) -> Summary {
  if other.count == 0 { return self }
  if @count == 0 { return other }

  (lowest, highest) = (min(@lowest, other.lowest), max(@highest, other.highest))
  lows = still_apart(@lows, other.lows, other.lowest - @lowest, limit)
  highs = still_apart(@highs, other.highs, @highest - other.highest, limit)
  Summary {
    count: @count + other.count,
    sum: @sum + other.sum,
    lowest,
    highest,
    lows,
    highs,
    inner_lowest: if lows > 0 {
      min(@next_above(lowest), other.next_above(lowest))
    } else {
      lowest
    },
    inner_highest: if highs > 0 {
      max(@next_below(highest), other.next_below(highest))
    } else {
      highest
    },
  }
}

// How many points are apart at one end of two summaries together. Ours is further out by `lead`.
spec fn still_apart(ours: Int, theirs: Int, lead: Int, limit: Tolerance) -> Int {
  if lead > limit { return ours }
  if lead < -limit { return theirs }
  if lead == 0 and ours > 0 and theirs > 0 { ours + theirs } else { 0 }
}

spec fn Summary.next_above(self, end: Int) -> Int {
  if @lowest == end { @inner_lowest } else { @lowest }
}

spec fn Summary.next_below(self, end: Int) -> Int {
  if @highest == end { @inner_highest } else { @highest }
}

spec fn Summary.drops_lowest(self) -> Bool { 0 < 2 * @lows <= @count }
spec fn Summary.drops_highest(self) -> Bool { 0 < 2 * @highs <= @count }

spec fn Summary.drops(self, height: Int) -> Bool {
  height == @lowest and @drops_lowest() or height == @highest and @drops_highest()
}

spec fn Summary.kept_spread(self) -> Int {
  (if @drops_highest() { @inner_highest } else { @highest })
    - (if @drops_lowest() { @inner_lowest } else { @lowest })
}

pub spec fn Summary.height(self, limit: Tolerance) -> Int? {
  lows = if @drops_lowest() { @lows } else { 0 }
  highs = if @drops_highest() { @highs } else { 0 }
  count = @count - lows - highs
  sum = @sum - lows * @lowest - highs * @highest
  if count <= 0 or count < @count and @kept_spread() > limit { return none }
  (2 * sum + count).floor_div(2 * count)
}

// Its numbers are ones that some points could have.
pub spec fn Summary.is_sound(self) -> Bool {
  min(@count, min(@lows, @highs)) >= 0
    and @lowest <= @inner_lowest <= max_height
    and -max_height <= @inner_highest <= @highest
}

pub spec fn summary_of(heights: [Height], limit: Tolerance) -> Summary {
  claim result.count == heights.size and (result.count > 0 or result == Summary.empty())
  claim result.is_sound()

  last = heights.last() else return Summary.empty()
  summary_of(heights[..heights.size - 1], limit).plus(Summary.of_one(last), limit)
}

pub spec fn Tally.summary(self, limit: Tolerance) -> Summary {
  is_lowest_apart = @lowest == @highest or @second_lowest - @lowest > limit
  is_highest_apart = @lowest == @highest or @highest - @second_highest > limit
  Summary {
    count: @count,
    sum: @sum,
    lowest: @lowest,
    highest: @highest,
    lows: if is_lowest_apart { @at_lowest } else { 0 },
    highs: if is_highest_apart { @at_highest } else { 0 },
    inner_lowest: if is_lowest_apart { @second_lowest } else { @lowest },
    inner_highest: if is_highest_apart { @second_highest } else { @highest },
  }
}

// Its numbers agree with each other.
pub spec fn Tally.is_sound(self) -> Bool {
  @count * @lowest <= @sum <= @count * @highest
    and if @lowest == @highest {
      @at_lowest == @count
        and @at_highest == @count
        and @second_lowest == max_height
        and @second_highest == -max_height
    } else {
      min(@at_lowest, @at_highest) > 0
        and @lowest < @second_lowest <= @highest
        and @lowest <= @second_highest < @highest
    }
}

// It doesn't matter where a cell's points are cut into parts.
pub proof fn summaries_add_up(front: [Height], back: [Height], limit: Tolerance) {
  claim summary_of(front + back, limit)
    == summary_of(front, limit).plus(summary_of(back, limit), limit)

  if back.last() is some(last) {
    rest = back[..back.size - 1]
    summaries_add_up(front, rest, limit)
    plus_regroups(summary_of(front, limit), summary_of(rest, limit), last, limit)
  }
}

proof fn plus_regroups(a: Summary, b: Summary, height: Height, limit: Tolerance) {
  require a.is_sound(), b.is_sound()
  claim a.plus(b, limit).plus(Summary.of_one(height), limit)
    == a.plus(b.plus(Summary.of_one(height), limit), limit)
}

pub proof fn points_can_swap(summary: Summary, a: Height, b: Height, limit: Tolerance) {
  require summary.is_sound()
  claim summary.plus(Summary.of_one(a), limit).plus(Summary.of_one(b), limit)
    == summary.plus(Summary.of_one(b), limit).plus(Summary.of_one(a), limit)
}

proof fn summary_is_true(heights: [Height], limit: Tolerance) {
  spec summary = summary_of(heights, limit)
  claim summary.sum == heights.sum()
  claim if heights.size > 0 {
    (every height in heights { summary.lowest <= height <= summary.highest })
      and (any height in heights { height == summary.lowest })
      and (any height in heights { height == summary.highest })
  }

  claim (summary.lows > 0)
    == (heights.size > 0
      and every height in heights { height == summary.lowest or height > summary.lowest + limit })
  claim (summary.highs > 0)
    == (heights.size > 0 and every height in heights {
      height == summary.highest or height < summary.highest - limit
    })

  claim if summary.lows > 0 {
    summary.lows == heights.count(height => height == summary.lowest)
  }

  claim if summary.highs > 0 {
    summary.highs == heights.count(height => height == summary.highest)
  }

  if heights.size > 0 { summary_is_true(heights[..heights.size - 1], limit) }
}

proof fn inner_ends_are_true(heights: [Height], limit: Tolerance) {
  spec summary = summary_of(heights, limit)
  claim every height in heights { height == summary.lowest or summary.inner_lowest <= height }
  claim every height in heights { height == summary.highest or height <= summary.inner_highest }
  claim if summary.lowest < summary.highest {
    (any height in heights { height == summary.inner_lowest })
      and (any height in heights { height == summary.inner_highest })
      and (summary.lows > 0) == (summary.inner_lowest != summary.lowest)
      and (summary.highs > 0) == (summary.inner_highest != summary.highest)
  } else {
    heights.size == 0 or summary.inner_lowest == max_height and summary.inner_highest == -max_height
  }

  if heights.size > 0 {
    rest = heights[..heights.size - 1]
    summary_is_true(rest, limit)
    inner_ends_are_true(rest, limit)
  }
}

proof fn kept_ends_span_the_rest(heights: [Height], limit: Tolerance) {
  spec summary = summary_of(heights, limit)
  spec kept = heights.filter(height => not is_spike_point(height, heights, limit))

  require every height in heights {
    is_spike_point(height, heights, limit) == summary.drops(height)
  }

  claim all_agree(kept, limit) == (summary.kept_spread() <= limit)

  inner_ends_are_true(heights, limit)
  if summary.kept_spread() > limit { summary_is_true(heights, limit) }
}

proof fn dropping(
  heights: [Height],
  low: Height,
  drops_low: Bool,
  high: Height,
  drops_high: Bool,
  is_kept: fn(Height) -> Bool,
) {
  require not (drops_low and drops_high and low == high)
  require every height in heights {
    is_kept(height) == not (height == low and drops_low or height == high and drops_high)
  }

  spec (lows, highs) = (
    if drops_low { heights.count_of(low) } else { 0 },
    if drops_high { heights.count_of(high) } else { 0 },
  )
  claim heights.filter(is_kept).size == heights.size - lows - highs
  claim heights.filter(is_kept).sum() == heights.sum() - lows * low - highs * high

  if heights.size > 0 {
    dropping(heights[..heights.size - 1], low, drops_low, high, drops_high, is_kept)
  }
}

proof fn mean_is_within(heights: [Height], low: Int, high: Int) {
  require every height in heights { low <= height <= high }
  claim if heights.size > 0 {
    low <= (2 * heights.sum() + heights.size).floor_div(2 * heights.size) <= high
  }
}

proof fn doubling_keeps_the_mean(sum: Int, count: Int) {
  require count > 0
  claim (4 * sum + 2 * count).floor_div(4 * count) == (2 * sum + count).floor_div(2 * count)
}
