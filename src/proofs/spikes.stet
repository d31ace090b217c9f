// A summary is what each form of a cell's tally stands for, so that proofs can compare them.
part of spikes

// An end is *alone* if no other point is within the limit of it. Its *inner* height is then that of
// the next point in, and otherwise its own. A single point has a `Tally`'s marks for those.
pub spec data Summary {
  count: Int,
  sum: Int,
  lowest: Int,
  highest: Int,
  is_lowest_alone: Bool,
  is_highest_alone: Bool,
  inner_lowest: Int,
  inner_highest: Int,
}

pub spec fn Summary.empty() -> Summary {
  Summary {
    count: 0,
    sum: 0,
    lowest: 0,
    highest: 0,
    is_lowest_alone: false,
    is_highest_alone: false,
    inner_lowest: 0,
    inner_highest: 0,
  }
}

pub spec fn Summary.of_one(height: Int) -> Summary {
  Summary {
    count: 1,
    sum: height,
    lowest: height,
    highest: height,
    is_lowest_alone: true,
    is_highest_alone: true,
    inner_lowest: max_height,
    inner_highest: -max_height,
  }
}

pub spec fn Summary.plus(self, other: Summary, limit: Tolerance) -> Summary {
  if other.count == 0 { return self }
  if @count == 0 { return other }

  (lowest, highest) = (min(@lowest, other.lowest), max(@highest, other.highest))
  is_lowest_alone = @is_lowest_alone and other.lowest - @lowest > limit
    or other.is_lowest_alone and @lowest - other.lowest > limit
  is_highest_alone = @is_highest_alone and @highest - other.highest > limit
    or other.is_highest_alone and other.highest - @highest > limit
  next_lowest = min(min(@inner_lowest, other.inner_lowest), max(@lowest, other.lowest))
  next_highest = max(max(@inner_highest, other.inner_highest), min(@highest, other.highest))
  Summary {
    count: @count + other.count,
    sum: @sum + other.sum,
    lowest,
    highest,
    is_lowest_alone,
    is_highest_alone,
    inner_lowest: if is_lowest_alone { next_lowest } else { lowest },
    inner_highest: if is_highest_alone { next_highest } else { highest },
  }
}

pub spec fn Summary.height(self, limit: Tolerance) -> Int? {
  (drops_lowest, drops_highest) =
    (@count > 1 and @is_lowest_alone, @count > 1 and @is_highest_alone)
  count = @count - Int(drops_lowest) - Int(drops_highest)
  sum = @sum - (if drops_lowest { @lowest } else { 0 }) - (if drops_highest { @highest } else { 0 })
  if count <= 0 or count < @count and @inner_highest - @inner_lowest > limit { return none }
  (2 * sum + count).floor_div(2 * count)
}

pub spec fn summary_of(heights: [Height], limit: Tolerance) -> Summary {
  claim result.count == heights.size and (result.count > 0 or result == Summary.empty())

  last = heights.last() else return Summary.empty()
  summary_of(heights[..heights.size - 1], limit).plus(Summary.of_one(last), limit)
}

pub spec fn Tally.summary(self, limit: Tolerance) -> Summary {
  is_lowest_alone = @count == 1 or @second_lowest - @lowest > limit
  is_highest_alone = @count == 1 or @highest - @second_highest > limit
  Summary {
    count: @count,
    sum: @sum,
    lowest: @lowest,
    highest: @highest,
    is_lowest_alone,
    is_highest_alone,
    inner_lowest: if is_lowest_alone { @second_lowest } else { @lowest },
    inner_highest: if is_highest_alone { @second_highest } else { @highest },
  }
}

// Its numbers agree with each other.
pub spec fn Tally.is_sound(self) -> Bool {
  @count * @lowest <= @sum <= @count * @highest
    and if @count == 1 {
      @lowest == @highest and @second_lowest == max_height and @second_highest == -max_height
    } else {
      @lowest <= @second_lowest <= @highest and @lowest <= @second_highest <= @highest
    }
}

// It doesn't matter where a cell's points are cut into parts.
pub proof fn summaries_add_up(front: [Height], back: [Height], limit: Tolerance) {
  claim summary_of(front + back, limit)
    == summary_of(front, limit).plus(summary_of(back, limit), limit)

  if back.last() is some(last) {
    rest = back[..back.size - 1]
    summaries_add_up(front, rest, limit)
    plus_regroups(summary_of(front, limit), summary_of(rest, limit), last, limit)
  }
}

spec fn Summary.has_inner_ends_within(self) -> Bool {
  @lowest <= @inner_lowest and @inner_highest <= @highest
}

proof fn plus_regroups(a: Summary, b: Summary, height: Height, limit: Tolerance) {
  require a.count >= 0, b.count >= 0, a.has_inner_ends_within(), b.has_inner_ends_within()
  claim a.plus(b, limit).plus(Summary.of_one(height), limit)
    == a.plus(b.plus(Summary.of_one(height), limit), limit)
}

proof fn summary_is_true(heights: [Height], limit: Tolerance) {
  spec summary = summary_of(heights, limit)
  claim summary.sum == heights.sum()
  claim if heights.size > 0 {
    (every height in heights { summary.lowest <= height <= summary.highest })
      and (any height in heights { height == summary.lowest })
      and (any height in heights { height == summary.highest })
      and summary.is_lowest_alone
        == (count_above(heights, summary.lowest + limit) == heights.size - 1)
      and summary.is_highest_alone
        == (count_below(heights, summary.highest - limit) == heights.size - 1)
  }

  if heights.last() is some(last) {
    rest = heights[..heights.size - 1]
    summary_is_true(rest, limit)
    counts_are_full(rest, summary.lowest + limit)
    counts_are_full(rest, summary.highest - limit)
  }
}

proof fn inner_ends_are_true(heights: [Height], limit: Tolerance) {
  spec summary = summary_of(heights, limit)
  claim if heights.size > 1 {
    (every height in heights {
      summary.inner_lowest <= height or summary.is_lowest_alone and height == summary.lowest
    })
      and (every height in heights {
        height <= summary.inner_highest or summary.is_highest_alone and height == summary.highest
      })
      and (any height in heights { height == summary.inner_lowest })
      and (any height in heights { height == summary.inner_highest })
      and summary.is_lowest_alone == (summary.inner_lowest != summary.lowest)
      and summary.is_highest_alone == (summary.inner_highest != summary.highest)
  }

  if heights.size > 1 {
    rest = heights[..heights.size - 1]
    summary_is_true(rest, limit)
    inner_ends_are_true(rest, limit)
  }
}

proof fn inner_ends_span_the_rest(heights: [Height], limit: Tolerance) {
  spec summary = summary_of(heights, limit)
  spec kept = heights.filter(height => not is_stray(height, heights, limit))

  require heights.size > 1
  require every height in heights {
    is_stray(height, heights, limit)
      == (height == summary.lowest and summary.is_lowest_alone
        or height == summary.highest and summary.is_highest_alone)
  }

  claim all_agree(kept, limit) == (summary.inner_highest - summary.inner_lowest <= limit)

  inner_ends_are_true(heights, limit)
  if summary.inner_highest - summary.inner_lowest > limit { summary_is_true(heights, limit) }
}

spec fn count_above(heights: [Height], bound: Int) -> Int { heights.count(other => other > bound) }
spec fn count_below(heights: [Height], bound: Int) -> Int { heights.count(other => other < bound) }

proof fn counts_are_full(heights: [Height], bound: Int) {
  claim (count_above(heights, bound) == heights.size) == every height in heights { height > bound }
  claim (count_below(heights, bound) == heights.size) == every height in heights { height < bound }
}

proof fn only_an_end_can_stray(height: Height, heights: [Height], limit: Tolerance) {
  spec summary = summary_of(heights, limit)

  require heights.has(height), heights.size > 1

  claim is_stray(height, heights, limit)
    == (height == summary.lowest and summary.is_lowest_alone
      or height == summary.highest and summary.is_highest_alone)

  summary_is_true(heights, limit)
}

proof fn dropping(
  heights: [Height],
  low: Height,
  drops_low: Bool,
  high: Height,
  drops_high: Bool,
  is_kept: fn(Height) -> Bool,
) {
  require not (drops_low and drops_high and low == high)
  require every height in heights {
    is_kept(height) == not (height == low and drops_low or height == high and drops_high)
  }

  spec (lows, highs) = (
    if drops_low { heights.count_of(low) } else { 0 },
    if drops_high { heights.count_of(high) } else { 0 },
  )
  claim heights.filter(is_kept).size == heights.size - lows - highs
  claim heights.filter(is_kept).sum() == heights.sum() - lows * low - highs * high

  if heights.size > 0 {
    dropping(heights[..heights.size - 1], low, drops_low, high, drops_high, is_kept)
  }
}

proof fn one_apart(heights: [Height], spike: Height, limit: Tolerance) {
  claim if (every height in heights { height == spike or height < spike - limit }) {
    count_below(heights, spike - limit) == heights.size - heights.count_of(spike)
  }

  claim if (every height in heights { height == spike or height > spike + limit }) {
    count_above(heights, spike + limit) == heights.size - heights.count_of(spike)
  }
}

proof fn mean_is_within(heights: [Height], low: Int, high: Int) {
  require every height in heights { low <= height <= high }
  claim if heights.size > 0 {
    low <= (2 * heights.sum() + heights.size).floor_div(2 * heights.size) <= high
  }
}
