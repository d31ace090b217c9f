import ./changes { Changes, Run }
import ./patches
import ./tiling { Cell }

test "a map of several pages with long fields has every line" {
  var found = Changes {}, expected = ""
  for i in 0..6000 {
    start = Cell { x: -1_000_000_000, y: -1_000_000_000 + 2 * i }
    found.runs.push(Run {
      start,
      first_change: i,
      total_depth: 18_000_000,
      size: 1,
      kind: :erosion,
    })

    found.amounts.push(-18_000_000)
    expected.add("999999,1000000,{i + 1},{start.x}.000,{start.y}.000,-18000000\n")
  }

  var pages = List<List<u8>>()
  listing = Listing.new(patches.join(found), 1000, none)
  write(Dates { from: 999_999, to: 1_000_000 }, listing, 1000, page => pages.push(page))
  expect pages.size == 2 and pages.flatten() == expected.bytes
}
