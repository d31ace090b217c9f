import ./changes
import ./sketch { sketched, tile_sizes }

// From the largest volume down, its patches have one cell, three and two.
fn three_patches() -> Comparison {
  size = each(tile_sizes)
  patches.join(changes.find(sketched(["55555555"], size), sketched(["44566650"], size), 0))
}

test "a patch is small by its area, whatever its volume" {
  listing = Listing.new(three_patches(), 10, 201)
  expect listing.listed == [1] and listing.small == [0, 2]
}

test "a patch of just the least area is listed" {
  expect Listing.new(three_patches(), 10, 200).listed == [1, 2]
}

test "no patch is small without a least area" {
  expect Listing.new(three_patches(), 1, none).listed == [0, 1, 2]
}

test "an area may be too large for 64 bits" {
  expect Listing.new(three_patches(), 1_000_000_000_000, Int.max_value()).small == []
}
