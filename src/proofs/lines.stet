// The words and lemmas for finding where lines end.
part of vector_reader

// `text[start..end]` is one whole line, with its line feed unless the text ends without one.
pub spec fn is_line(text: [u8], start: Int, end: Int) -> Bool {
  0 <= start < end <= text.size
    and (text[end - 1] == '\n' or end == text.size)
    and every k in start..end - 1 { text[k] != '\n' }
}

spec fn are_lines(text: [u8], starts: [Size], count: Int) -> Bool {
  0 <= count < starts.size and every i in 0..count { is_line(text, starts[i], starts[i + 1]) }
}

// All the line feeds before `at` have been found.
spec fn has_scanned(text: [u8], starts: [Size], count: Int, at: Int) -> Bool {
  are_lines(text, starts, count)
    and starts[count] <= at <= text.size
    and every k in starts[count]..at { text[k] != '\n' }
}

// `feeds` has those of the 64 bytes from `at` on that are left, which will bring the count to
// `total`.
spec fn is_scanning(
  text: [u8],
  starts: [Size],
  count: Int,
  total: Int,
  at: Int,
  feeds: u64,
) -> Bool {
  are_lines(text, starts, count)
    and 0 <= at
    and starts[count] <= at + 64 < text.size
    and feeds.count_ones() == total - count
    and (every k in starts[count]..at { text[k] != '\n' })
    and every k in 0..64 {
      has_bit(feeds, k) == (at + k >= starts[count] and text[at + k] == '\n')
    }
}

proof fn one_bit_fewer(mask: u64) {
  claim masks.clear_first_set_bit(mask).count_ones() == max(mask.count_ones() - 1, 0)
  claim (mask.count_ones() == 0) == (mask == 0)
}

proof fn one_more_feed(
  text: [u8],
  before: [Size],
  after: [Size],
  i: Int,
  total: Int,
  at: Int,
  feeds: u64,
) {
  require 0 < i < after.size,
    after.size == before.size,
    is_scanning(text, before, min(i - 1, total), total, at, feeds)
  require after[i] == at + 1 + masks.first_set_bit(feeds), every k in 0..i { after[k] == before[k] }
  claim is_scanning(text, after, min(i, total), total, at, masks.clear_first_set_bit(feeds))

  one_bit_fewer(feeds)
  if feeds != 0 { prove is_line(text, after[i - 1], after[i]) }
}

pub spec fn is_missed(missed: [Miss], index: Int, start: Int, end: Int) -> Bool {
  any miss in missed {
    miss.index == index and miss.start == start and miss.end == end
  }
}

// The first `count` rows are as they were.
spec fn keeps_rows(before: [Pair], after: [Pair], count: Int) -> Bool {
  every i in 0..count { worth_of(after, i) == worth_of(before, i) }
}

// Each of the first `count` lines has its row, or has been missed.
spec fn has_read(
  lessons: [List<u8>],
  pairs: [Pair],
  missed: [Miss],
  text: [u8],
  from: Int,
  count: Int,
) -> Bool {
  every i in 0..count {
    (start, end) = (line_start(text, from, i), line_start(text, from, i + 1))
    is_read(lessons.get(end - start - 1) else [], text, start, end, worth_of(pairs, i))
      or is_missed(missed, i, start, end)
  }
}

proof fn alike_lines_are_read(
  lessons: [List<u8>],
  before: [Pair],
  after: [Pair],
  missed: [Miss],
  text: [u8],
  from: Int,
  count: Int,
  size: Int,
) {
  spec at = line_start(text, from, count)

  require count >= 0,
    has_read(lessons, before, missed, text, from, count),
    keeps_rows(before, after, count)
  require every i in 0..lanes {
    is_read(
      lessons.get(size - 1) else [],
      text,
      at + i * size,
      at + (i + 1) * size,
      worth_of(after, count + i),
    )
  }

  claim has_read(lessons, after, missed, text, from, count + lanes)
    and line_start(text, from, count + lanes) == at + lanes * size

  prove every i in 0..lanes + 1 { line_start(text, from, count + i) == at + i * size } by {
    if i > 0 {
      unfold is_read(
        lessons.get(size - 1) else [],
        text,
        at + (i - 1) * size,
        at + i * size,
        worth_of(after, count + (i - 1)),
      )
    }
  }
}

proof fn mixed_lines_are_read(
  lessons: [List<u8>],
  before: [Pair],
  after: [Pair],
  missed: [Miss],
  text: [u8],
  from: Int,
  starts: [Size],
  count: Int,
  done: Int,
  next: Int,
) {
  require 0 <= done <= next < starts.size,
    has_read(lessons, before, missed, text, from, count + done),
    keeps_rows(before, after, count + done)
  require every i in 0..next + 1 { starts[i] == line_start(text, from, count + i) }
  require every i in done..next {
    is_read(
      lessons.get(starts[i + 1] - starts[i] - 1) else [],
      text,
      starts[i],
      starts[i + 1],
      worth_of(after, count + i),
    )
  }

  claim has_read(lessons, after, missed, text, from, count + next)
}
