// The report's table of patches. Nothing is printed until the last survey has been read, so rows
// wait in about six bytes each, where their text would take a hundred.
import leb128
import ./changes { Kind }
import ./columns {
  Extremes, align_int, align_thousandths, align_volume, cubic_meters, rows_per_page,
}
import ./numerals { int_size, thousandths_size }
import ./patches { Patch }
import ./units { CellSize }

// Headings are aligned to the right, but the column of kinds reads from the left. So its heading is
// padded to the size of "erosion" and "buildup", and that also gives the column its width.
const headings: [Str; 10] = [
  "patch", "kind   ", "cells", "volume_mm3", "volume_m3", "depth_m", "west", "south", "east",
  "north",
]

// What a page's first row is packed against.
const no_patch = Patch {
  kind: :erosion,
  cells: 0,
  total_depth: 0,
  max_depth: 0,
  west: 0,
  south: 0,
  east: 0,
  north: 0,
}

pub type PatchTable {
  cell_size: CellSize,
  pages: List<List<u8>> = [],
  row_count: Size = 0,
  last: Patch = no_patch,
  cells: Extremes = Extremes {},
  total_depth: Extremes = Extremes {},
  max_depth: Extremes = Extremes {},
  west: Extremes = Extremes {},
  south: Extremes = Extremes {},
  east: Extremes = Extremes {},
  north: Extremes = Extremes {},
}

pub fn PatchTable.new(cell_size: CellSize) -> PatchTable { PatchTable { cell_size } }

pub fn PatchTable.add(edit self, patch: Patch) {
  if @row_count % rows_per_page == 0 {
    if edit @pages.last() is some(full) { full.shrink_to_fit() }
    @pages.push([])
    @last = no_patch
  }

  pack(patch, @last, edit @pages[@pages.size - 1])
  @row_count += 1
  @last = patch
  @make_room_for(patch)
}

fn PatchTable.make_room_for(edit self, patch: Patch) {
  @cells.include(patch.cells)
  @total_depth.include(patch.total_depth)
  @max_depth.include(patch.max_depth)
  @west.include(patch.west)
  @south.include(patch.south)
  @east.include(patch.east)
  @north.include(patch.north)
}

// Most patches are one cell, and are near the row above in volume and position.
inline fn pack(patch: Patch, above: Patch, edit page: List<u8>) {
  leb128.put_zigzag(edit page, if patch.kind is :erosion { -patch.cells } else { patch.cells })
  leb128.put_zigzag(edit page, patch.total_depth - above.total_depth)
  leb128.put_zigzag(edit page, patch.west - above.west)
  leb128.put_zigzag(edit page, patch.south - above.south)
  if patch.cells > 1 {
    leb128.put_zigzag(edit page, patch.max_depth)
    leb128.put_zigzag(edit page, patch.east - patch.west)
    leb128.put_zigzag(edit page, patch.north - patch.south)
  }
}

inline fn unpack(page: [u8], edit at: Int, above: Patch) -> Patch {
  signed_cells = next_number(page, edit at)
  total_depth = above.total_depth + next_number(page, edit at)
  west = above.west + next_number(page, edit at)
  south = above.south + next_number(page, edit at)

  kind: Kind = if signed_cells < 0 { :erosion } else { :buildup }
  cells = signed_cells.abs()
  (max_depth, width, height) = if cells == 1 {
    (total_depth, 1, 1)
  } else {
    (next_number(page, edit at), next_number(page, edit at), next_number(page, edit at))
  }

  Patch {
    kind,
    cells,
    total_depth,
    max_depth,
    west,
    south,
    east: west + width,
    north: south + height,
  }
}

inline fn next_number(page: [u8], edit at: Int) -> Int {
  leb128.from_zigzag(leb128.read(page, edit at) else panic("a page has all of its rows"))
}

pub fn PatchTable.size(self) -> Size { @row_count }

// Returns a page's text. The first has the headings.
pub fn PatchTable.page(self, index: Size) -> List<u8> {
  var patch = no_patch, at = 0
  columns.page(headings, @widest(), @row_count, index, (edit line, ends, row) => {
    patch = unpack(@pages[index], edit at, patch)
    write_row(edit line, ends, row + 1, patch, @cell_size)
  })
}

fn PatchTable.widest(self) -> [Int; 10] {
  [
    int_size(@row_count),
    0,
    @cells.widest(cells => int_size(cells)),
    @total_depth.widest(depth => "{patches.volume(depth, @cell_size)}".size),
    @total_depth.widest(depth => cubic_meters(patches.volume(depth, @cell_size)).size),
    @max_depth.widest(depth => thousandths_size(depth)),
    @bound_width(@west),
    @bound_width(@south),
    @bound_width(@east),
    @bound_width(@north),
  ]
}

fn PatchTable.bound_width(self, bounds: Extremes) -> Int {
  bounds.widest(bound => thousandths_size(bound * @cell_size))
}

inline fn write_row(
  edit line: [u8],
  ends: [Int; 10],
  number: Int,
  patch: Patch,
  cell_size: CellSize,
) {
  align_int(edit line, ends[0], number)
  line[ends[1] - headings[1].size..ends[1]].copy_from(patch.kind.name)
  align_int(edit line, ends[2], patch.cells)
  align_volume(edit line, ends[3], ends[4], patches.volume(patch.total_depth, cell_size))
  align_thousandths(edit line, ends[5], patch.max_depth)
  for i, bound in [patch.west, patch.south, patch.east, patch.north] {
    align_thousandths(edit line, ends[6 + i], bound * cell_size)
  }
}
