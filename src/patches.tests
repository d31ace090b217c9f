import ./sketch { sketched, tile_sizes }
import ./tiling { Cell }
import ./units { Tolerance }

// Compares a drawing with level ground at 5 cm, and gives each patch's kind, cells and depth.
fn patches_of(rows: [Str], error: Tolerance = 0) -> List<(Kind, Int, Int)> {
  size = each(tile_sizes)
  level = rows.map(row => "5".repeat(row.size))
  earlier = sketched(level.map(row => row[..]), size)
  comparison = join(changes.find(earlier, sketched(rows, size), error))
  List
    .filled_by(comparison.patch_count(), i => comparison.patch(i))
    .map(patch => (patch.kind, patch.cells, patch.total_depth))
}

test "a patch that winds in and out of tiles is one patch" {
  expect patches_of(["4444444", "5555554", "4444454", "4555554", "4444444"])
    == [(:erosion, 23, 230)]
}

test "cells that meet at a corner join" {
  expect patches_of(["6556", "5665", "5665", "6556"]) == [(:buildup, 8, 80)]
}

test "erosion and buildup never join or cancel" {
  expect patches_of(["3388"]) == [(:buildup, 2, 60), (:erosion, 2, 40)]
  expect patches_of(["46", "64"]) == [(:erosion, 2, 20), (:buildup, 2, 20)]
}

test "unmeasured or unchanged ground divides patches" {
  expect patches_of(["9.867"], 10) == [(:buildup, 1, 40), (:buildup, 1, 30), (:buildup, 1, 20)]
}

test "patches of equal volume are listed from the south, and then from the west" {
  expect patches_of(["55554", "55555", "65455"])
    == [(:erosion, 1, 10), (:buildup, 1, 10), (:erosion, 1, 10)]
}

test "a volume may be too large for 64 bits" {
  expect volume(18_000_000, 1_000_000_000).text() == "18000000000000000000000000"
}

test "they're listed that way however far apart they are" {
  far = each(10, 1_000_000_000_000)
  var found = Changes { amounts: [5] }
  for (x, y) in [(far, far), (far, -far), (-far, far), (-far, -far)] {
    found.runs.push(Run {
      start: Cell { x, y },
      first_change: 0,
      total_depth: 5,
      size: 1,
      kind: :buildup,
    })
  }

  comparison = join(found)
  expect List.filled_by(4, i => (comparison.patch(i).west, comparison.patch(i).south))
    == [(-far, -far), (far, -far), (-far, far), (far, far)]
}
