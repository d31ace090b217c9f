// The words and lemmas for sorting runs and linking those that touch.
part of patches

spec fn comes_before(a: Run, b: Run) -> Bool {
  a.start.y < b.start.y or a.start.y == b.start.y and a.start.x < b.start.x
}

spec fn are_sorted(runs: [Run]) -> Bool {
  every b in 0..runs.size {
    every a in 0..b { not comes_before(runs[b], runs[a]) }
  }
}

proof fn numbering_keeps_order(a: Run, b: Run, west: Int, south: Int, width: Int) {
  require west <= a.start.x < west + width, west <= b.start.x < west + width
  claim if comes_before(a, b) {
    (a.start.y - south) * width + (a.start.x - west)
      < (b.start.y - south) * width + (b.start.x - west)
  }
}

// They're sorted, none is empty, and no two share a cell.
spec fn are_in_rows(runs: [Run]) -> Bool {
  (every run in runs { run.size > 0 }) and every b in 0..runs.size {
    every a in 0..b {
      runs[a].start.y < runs[b].start.y
        or runs[a].start.y == runs[b].start.y and runs[a].start.x + runs[a].size <= runs[b].start.x
    }
  }
}

// They changed in the same direction, and share an edge or a corner.
spec fn touch(a: Run, b: Run) -> Bool {
  a.kind == b.kind
    and -1 <= a.start.y - b.start.y <= 1
    and a.start.x <= b.start.x + b.size
    and b.start.x <= a.start.x + a.size
}

// `run` is wholly before the cell southwest of `current`.
spec fn is_left_behind(run: Run, current: Run) -> Bool {
  run.start.y < current.start.y - 1
    or run.start.y == current.start.y - 1 and run.start.x + run.size < current.start.x
}

// A way to put each run on one of two sides.
spec data Split { sides: List<Bool> }

spec fn Split.parts_none_that_touch(self, runs: [Run]) -> Bool {
  @sides.size == runs.size and every a in 0..runs.size {
    every b in 0..runs.size {
      if touch(runs[a], runs[b]) { @sides[a] == @sides[b] }
    }
  }
}

// A chain of runs that touch leads from one to the other, so no split parts them.
spec fn are_linked(runs: [Run], a: Int, b: Int) -> Bool {
  opaque

  every split: Split {
    if split.parts_none_that_touch(runs) { split.sides.get(a) == split.sides.get(b) }
  }
}

spec fn is_forest(parents: [Size]) -> Bool {
  every i, parent in parents { parent <= i }
}

spec fn root(parents: [Size], run: Int) -> Int {
  decreases max(run, 0)
  claim if is_forest(parents) and 0 <= run < parents.size {
    0 <= result <= run and parents[result] == result
  }

  if parents.get(run) is some(parent) and parent < run { root(parents, parent) } else { run }
}

spec fn joins_only_linked(parents: [Size], runs: [Run]) -> Bool {
  every i in 0..parents.size { are_linked(runs, i, root(parents, i)) }
}

// That's so for the first `count` runs.
spec fn joins_touching(parents: [Size], runs: [Run], count: Int) -> Bool {
  every b in 0..min(count, runs.size) {
    every a in 0..b {
      if touch(runs[a], runs[b]) { root(parents, a) == root(parents, b) }
    }
  }
}
