import ./batch { Point }

// Returns what `line` is read as once `lesson` has been seen, or none if it's missed.
fn read_after(lesson: Str, line: Str) -> Point? {
  text = "{line.repeat(each(1, 100))}{"#".repeat(width)}"
  var shapes = Shapes.new(), found = Batch.new(), missed = List<Miss>()
  shapes.note_miss(lesson)
  shapes.last_size = lesson.size
  _ = shapes.read(text, 0, edit found, edit missed)
  if missed.all(miss => miss.index > 0) { found.get(0) } else { none }
}

test "a line that only differs in its digits is read" {
  expect read_after("111111.111 1111111.111 -1.111\n", "270012.345 3930456.789 -1.234\n")
    == Point { x: 270_012_345, y: 3_930_456_789, height: -1234 }
  expect read_after("-000000000.000,000000000,0000.\r\n", "-999999999.999,987654321,8999.\r\n")
    == Point { x: -999_999_999_999, y: 987_654_321_000, height: 8_999_000 }
  expect read_after("1 2 -0000.000\n", "1 2 -0499.999\n")?.height == -499_999
}

test "any other line is missed" {
  expect read_after("1 2 -3\n", "1 2 13\n") is none
  expect read_after("1 2 3\n", "1 2 34\n") is none
  expect read_after("1 2 1000\n", "1 2 9999\n") is none
  expect read_after("1 2 -100\n", "1 2 -501\n") is none
  expect read_after("1 2 -0100\n", "1 2 -1100\n") is none
  expect read_after("1 2 3e1\n", "1 2 3e1\n") is none
  expect read_after("1 2 0.0005\n", "1 2 0.0005\n") is none
}
