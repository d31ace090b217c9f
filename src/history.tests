import ./sketch { sketched, tile_sizes }

// The first survey is level at 5 cm, and the error is 1 cm. By the last, five cells have sunk and
// two have risen. The cell between them is back where it was.
fn snapshot_of(middle: Str, min_area: Size = 0) -> Snapshot {
  size = each(tile_sizes)
  first = sketched(["55555555"], size)
  found = changes.find(first, sketched(["22222588"], size), 10)
  listing = Listing.new(patches.join(found), 1, min_area)
  snapshot(listing, first, sketched([middle], size, spike_cm: 4), 10)
}

test "each patch has a row, and other ground is in none" {
  sunk = Row { measured: 5, changed: 5, net: -100 }
  risen = Row { measured: 2, changed: 1, net: 20 }
  expect snapshot_of("33333357")
    == Snapshot { all: Row { measured: 7, changed: 6, net: -80 }, patches: [sunk, risen] }
}

test "a difference within the error is measured, and isn't a change" {
  expect snapshot_of("46464646").all == Row { measured: 7 }
}

test "a patch's cells may have changed in either direction" {
  expect snapshot_of("33578").patches[0] == Row { measured: 5, changed: 4, net: 10 }
}

test "ground that's missing or rejected isn't counted" {
  expect snapshot_of("33933").patches == [Row { measured: 4, changed: 4, net: -80 }, Row {}]
  expect snapshot_of("").all == Row {}
}

test "a small patch isn't followed" {
  sunk = Row { measured: 5, changed: 5, net: -150 }
  expect snapshot_of("22222588", min_area: 3) == Snapshot { all: sunk, patches: [sunk] }
}

test "a patch that's shared among the cores has each cell once" {
  cells = 2 * runs_per_job + each(0, 1)
  (first, last) = (sketched(["5".repeat(cells)], 1), sketched(["4".repeat(cells)], 1))
  listing = Listing.new(patches.join(changes.find(first, last, 0)), 1, none)
  expect snapshot(listing, first, last, 0).patches
    == [Row { measured: cells, changed: cells, net: -10 * cells }]
}
