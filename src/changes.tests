import ./sketch { sketched, tile_sizes }
import ./units { max_height }

test "a difference of exactly the measuring error is ignored" {
  expect change_between(100, 130, 30) == 0 and change_between(100, 70, 30) == 0
  expect change_between(100, 131, 30) == 31 and change_between(100, 69, 30) == -31
}

test "missing ground isn't taken for a height of 0" {
  expect change_between(none, 500, 0) == 0 and change_between(500, none, 0) == 0
  expect change_between(0, 500, 0) == 500
}

test "the largest difference fits" {
  expect change_between(max_height, -max_height, 0) == -2 * max_height
}

test "an error that's larger than any difference hides them all" {
  expect find(sketched(["09"], 2), sketched(["90"], 2), 1 << 40).runs.is_empty()
}

test "only the ground that both strips cover is compared" {
  size = each(tile_sizes)
  later = sketched(["..519555", "5"], size)
  changes = find(sketched(["55555"], size), later, 0)
  expect changes.shared_cells == 3

  var found = List<(Int, Int)>()
  for run in changes.runs {
    for i, change in changes.amounts_in(run) { found.push((run.start.x + i, change)) }
  }

  expect found == [(3, -40), (4, 40)]
}
