import ./sketch { sketched }

fn text_of(section: Section) -> Text {
  List.filled_by(section.page_count(), i => section.page(i)).flatten().utf8_lossy()
}

test "a survey's counts" {
  counts = Counts { points: 1200, cells: 300, spike_points: 2, spike_cells: 1 }
  expect describe_survey(1, "may.xyz", counts)
    == "Survey 1, may.xyz: 1,200 points read, 2 points and 1 cell rejected as spikes, 300 cells kept\n"
}

test "totals come first, and then a row for each patch" {
  found = changes.find(sketched(["5555", "5555"], 2), sketched(["5356", "155."], 2), 0)
  listing = Listing.new(patches.join(found), 500, none)
  expect text_of(describe_comparison(Dates { from: 2, to: 3 }, listing, 500)) == """

    Survey 2 to 3: 7 cells measured both times
    erosion: 1 patch, 2 cells, 15000000 mm3 (0.015 m3)
    buildup: 1 patch, 1 cell, 2500000 mm3 (0.003 m3)
    patch  kind     cells  volume_mm3  volume_m3  depth_m   west  south   east  north
        1  erosion      2    15000000      0.015    0.040  0.000  0.000  1.000  1.000
        2  buildup      1     2500000      0.003    0.010  1.500  0.000  2.000  0.500

    """
}

test "there's no table if nothing changed" {
  listing = Listing.new(patches.join(changes.Changes {}), 500, none)
  expect text_of(describe_comparison(Dates { from: 1, to: 2 }, listing, 500)) == """

    Survey 1 to 2: 0 cells measured both times
    erosion: 0 patches, 0 cells, 0 mm3 (0.000 m3)
    buildup: 0 patches, 0 cells, 0 mm3 (0.000 m3)

    """
}
