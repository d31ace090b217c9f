// The words and lemmas for finding where lines end.
part of shapes

// `text[start..end]` is one whole line, with its line feed unless the text ends without one.
pub spec fn is_line(text: [u8], start: Int, end: Int) -> Bool {
  0 <= start < end <= text.size
    and (text[end - 1] == '\n' or end == text.size)
    and every k in start..end - 1 { text[k] != '\n' }
}

spec fn are_lines(text: [u8], starts: [Size], count: Int) -> Bool {
  0 <= count < starts.size and every i in 0..count { is_line(text, starts[i], starts[i + 1]) }
}

// All the line feeds before `at` have been found.
spec fn has_scanned(text: [u8], starts: [Size], count: Int, at: Int) -> Bool {
  are_lines(text, starts, count)
    and starts[count] <= at <= text.size
    and every k in starts[count]..at { text[k] != '\n' }
}

// `feeds` has those of the 64 bytes from `at` on that are left, which will bring the count to
// `total`.
spec fn is_scanning(
  text: [u8],
  starts: [Size],
  count: Int,
  total: Int,
  at: Int,
  feeds: u64,
) -> Bool {
  are_lines(text, starts, count)
    and 0 <= at
    and starts[count] <= at + 64 < text.size
    and feeds.count_ones() == total - count
    and (every k in starts[count]..at { text[k] != '\n' })
    and every k in 0..64 {
      has_bit(feeds, k) == (at + k >= starts[count] and text[at + k] == '\n')
    }
}

proof fn one_bit_fewer(mask: u64) {
  claim masks.clear_first_set_bit(mask).count_ones() == max(mask.count_ones() - 1, 0)
  claim (mask.count_ones() == 0) == (mask == 0)
}

proof fn one_more_feed(
  text: [u8],
  before: [Size],
  after: [Size],
  i: Int,
  total: Int,
  at: Int,
  feeds: u64,
) {
  require 0 < i < after.size,
    after.size == before.size,
    is_scanning(text, before, min(i - 1, total), total, at, feeds)
  require after[i] == at + 1 + masks.first_set_bit(feeds), every k in 0..i { after[k] == before[k] }
  claim is_scanning(text, after, min(i, total), total, at, masks.clear_first_set_bit(feeds))

  one_bit_fewer(feeds)
  if feeds != 0 {
    prove every k in at..after[i] - 1 { not has_bit(feeds, k - at) }
    prove is_line(text, after[i - 1], after[i])
  }
}
