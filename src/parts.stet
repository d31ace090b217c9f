// Tallies one part of a survey file in tiles of its own, so that each core can take another part.
part proofs/parts

import masks
import ./batch { Batch, Point, Spot, capacity, lanes }
import ./cells { Cells }
import ./locator { Locator, is_step, slot_of_point }
import ./spikes { Summary, Tally, summary_of }
import ./tiling { Cell, Position, Slot, TileSize, Tiling, slots_stay }
import ./units { CellSize, Height, Tolerance, max_height }

// A part that has this many slots leaves the rest of its points to be added to the survey one by
// one.
const max_slots = 1 << 18

// Room for this many is made at the start, so that most parts never have to move their tallies.
const usual_slots = 1 << 15

// A *total* is the sum of a cell's heights, above this many bits that count them.
const count_bits = 20
const max_points = (1 << count_bits) - 1

// The surveys that are compared have to share these.
pub data Settings { cell_size: CellSize, tile_size: TileSize, spike_limit: Tolerance }

// A point whose cell has been worked out.
pub data Sample { cell: Cell, height: Height }

// A cell includes its south and west edges.
pub fn Sample.of(point: Point, cell_size: CellSize) -> Sample {
  claim result.cell.x * cell_size <= point.x < (result.cell.x + 1) * cell_size
  claim result.cell.y * cell_size <= point.y < (result.cell.y + 1) * cell_size
  claim result.height == point.height
  claim result.stands_for(point.spot(), cell_size)

  cell = Cell { x: point.x.floor_div(cell_size), y: point.y.floor_div(cell_size) }
  Sample { cell, height: point.height }
}

pub spec fn Sample.stands_for(self, spot: Spot, cell_size: CellSize) -> Bool {
  spot.cell(cell_size) == Position { x: @cell.x, y: @cell.y } and spot.height == @height
}

// The heights of the points that fall in a cell.
pub spec fn heights_in(spots: [Spot], at: Position, cell_size: CellSize) -> [Height] {
  spots.filter(spot => spot.cell(cell_size) == at).map(spot => spot.height)
}

// Each cell's slot sums up just the points in that cell, and a cell with no slot has no points.
pub spec fn are_tallied(spots: [Spot], tiling: Tiling, cells: Cells, settings: Settings) -> Bool {
  1 << tiling.shift == settings.tile_size
    and cells.spike_limit == settings.spike_limit
    and every at: Position {
      cells.summary_at(tiling.slot_of(at.x, at.y) else -1) == summary_in_cell(spots, at, settings)
    }
}

// `spots` are all its points, and `points` counts them. The `leftovers` are the last of them, and
// the rest are in `cells`.
pub type Part {
  pub readonly settings: Settings,
  pub readonly tiling: Tiling,
  pub readonly cells: Cells,
  pub readonly leftovers: List<Sample>,
  pub readonly points: Int,
  pub readonly spots: ProofOnly<List<Spot>>,
}
  claim @points == @spots.size and are_left_over(@leftovers, @spots, @settings.cell_size)
  claim are_tallied(@spots[..@points - @leftovers.size], @tiling, @cells, @settings)

// A point that's too far from its slot's cluster to join it. It may be ground or a spike. These get
// a whole tally once the part is read, since keeping one for every slot would slow every point.
data Unclustered { slot: Slot, height: Height }

// A slot's *cluster* is its first point, and each later one that's within the spike limit of all
// those in it. That's nearly every point, and a cluster needs no more than a total and two *ends*:
// its lowest height, and minus its highest. A point updates both with one vector minimum.
pub type Gatherer {
  pub readonly settings: Settings,
  tiling: Tiling,
  locator: Locator,
  steps: [i32; capacity] = [0; capacity],
  ends: List<[Height; 2]> = [],
  totals: List<Int> = [],
  unclustered: List<Unclustered> = [],
  leftovers: List<Sample> = [],
  points: Int = 0,
  pub readonly spots: ProofOnly<List<Spot>> = proof_only([]),
}
  claim 1 << @tiling.shift == @settings.tile_size
    and @locator.shift == @tiling.shift
    and @locator.cell_size == @settings.cell_size
  claim @points == @spots.size and are_left_over(@leftovers, @spots, @settings.cell_size)
  claim @totals.size % lanes == 0
    and are_gathered(
      @spots[..@points - @leftovers.size],
      @tiling,
      @ends,
      @totals,
      @unclustered,
      @settings,
    )

pub fn Gatherer.new(settings: Settings) -> Gatherer {
  claim result.settings == settings and result.spots.is_empty()

  tiling = Tiling.new(settings.tile_size)
  locator = Locator.new(settings.cell_size, tiling.shift)
  var gatherer = Gatherer { settings, tiling, locator }
  gatherer.ends.reserve_exact(usual_slots)
  gatherer.totals.reserve_exact(usual_slots)
  gatherer
}

pub fn Gatherer.add(edit self, points: Batch) {
  claim @settings == old @settings and @spots == old @spots + points.spots()

  if @is_full(@points + points.size) {
    for i in 0..points.size {
      invariant @leftovers.size == old @leftovers.size + i
      invariant are_left_over(@leftovers, @spots + points.spots()[..i], @settings.cell_size)

      @leftovers.push(Sample.of(points.get(i), @settings.cell_size))
    }

    prove (@spots + points.spots())[..@points - old @leftovers.size]
      == @spots[..@points - old @leftovers.size]
  } else {
    if not @locator.place(points, edit @tiling, edit @steps) {
      place_one_by_one(points, @settings.cell_size, edit @tiling, edit @steps)
    }

    slots = @tiling.slot_count().round_up(lanes)
    @ends.grow_to(slots, [max_height; 2])
    @totals.grow_to(slots, 0)
    proof new_slots_are_empty(
      @spots,
      old @tiling,
      @tiling,
      old @ends,
      @ends,
      old @totals,
      @totals,
      @unclustered,
      @settings,
    )
    add_heights(
      points,
      @steps,
      @settings.spike_limit,
      edit @ends,
      edit @totals,
      edit @unclustered,
      proof_only(Layout { spots: @spots, tiling: @tiling, settings: @settings }),
    )
  }

  @points += points.size
  @spots = proof_only(@spots + points.spots())
}

// Tiles cost more than they save if the points are scattered, so such a part gives up early.
fn Gatherer.is_full(self, points: Int) -> Bool {
  is_scattered = @tiling.visits.by_directory > points / 3
  room = if is_scattered { usual_slots / 2 } else { max_slots }
  not @leftovers.is_empty() or points > max_points or @tiling.slot_count() > room
}

fn place_one_by_one(
  points: Batch,
  cell_size: CellSize,
  edit tiling: Tiling,
  edit steps: [i32; capacity],
) {
  claim tiling.extends(old tiling)
    and every i in 0..points.size { is_step(steps[i], tiling, points, cell_size, i) }

  var previous = 0
  for i in 0..points.size {
    invariant tiling.extends(old tiling)
      and every k in 0..i { is_step(steps[k], tiling, points, cell_size, k) }
    invariant if i == 0 {
      previous == 0
    } else {
      slot_of_point(tiling, points, cell_size, i - 1) == previous
    }

    spec before = tiling
    slot = tiling.place(Sample.of(points.get(i), cell_size).cell)
    proof slots_stay(before, tiling)

    steps[i] = i32(slot - previous)
    previous = slot
  }
}

simd fn add_heights(
  points: Batch,
  steps: [i32; capacity],
  spike_limit: Tolerance,
  edit ends: [[Height; 2]],
  edit totals: [Int],
  edit unclustered: List<Unclustered>,
  layout: ProofOnly<Layout>,
) {
  require ends.size == totals.size
  proved require are_gathered(
    layout.spots, layout.tiling, ends, totals, unclustered, layout.settings,
  ),
    layout.spots.size + points.size <= max_points,
    layout.settings.spike_limit == spike_limit
  proved require every i in 0..points.size {
    is_step(steps[i], layout.tiling, points, layout.settings.cell_size, i)
  }

  claim are_gathered(
    layout.spots + points.spots(),
    layout.tiling,
    ends,
    totals,
    unclustered,
    layout.settings,
  ) and totals.size == old totals.size

  var slot = 0
  for i in 0..points.size {
    // Each point so far is in its slot's cluster, or else among the unclustered ones.
    invariant are_gathered(
      layout.spots + points.spots()[..i],
      layout.tiling,
      ends,
      totals,
      unclustered,
      layout.settings,
    ) and totals.size == old totals.size
    invariant if i == 0 {
      slot == 0
    } else {
      slot_of_point(layout.tiling, points, layout.settings.cell_size, i - 1) == slot
    }

    spec ends_before = ends
    spec totals_before = totals
    spec unclustered_before = unclustered
    slot += steps[i]
    height = points.heights[i]

    // The narrowest vector has four lanes, and only the first two are used.
    var joined = [Height(0); 4], offered = [Height(0); 4], minus_spread = [i32(0); 4]
    for k in 0..2 { joined[k] = ends[slot][k] }
    for k in 0..4 { offered[k] = height }
    for k in 0..4 {
      offered[k] = if k % 2 == 0 { offered[k] } else { -offered[k] }
    }

    for k in 0..4 { joined[k] = min(joined[k], offered[k]) }
    for k in 0..4 { minus_spread[k] = joined[k] + joined[k ^ 1] }
    if minus_spread[0] >= -spike_limit {
      // Storing the ends first would hold up the load of the total.
      totals[slot] += (Int(height) << count_bits) + 1
      for k in 0..2 { ends[slot][k] = joined[k] }
    } else {
      unclustered.push(Unclustered { slot, height })
    }

    proof one_more_is_gathered(
      layout.spots + points.spots()[..i],
      points.spot(i),
      layout.tiling,
      slot,
      ends_before,
      ends,
      totals_before,
      totals,
      unclustered_before,
      unclustered,
      layout.settings,
    )
    prove layout.spots + points.spots()[..i] + [points.spot(i)]
      == layout.spots + points.spots()[..i + 1]
  }
}

pub fn Gatherer.finish(take self) -> Part {
  claim result.settings == @settings and result.spots == @spots

  var cells = pack(@ends, @totals, @settings.spike_limit)
  add_unclustered(@unclustered, edit cells)
  Part {
    settings: @settings,
    tiling: take @tiling,
    cells,
    leftovers: take @leftovers,
    points: @points,
    spots: @spots,
  }
}

fn add_unclustered(unclustered: [Unclustered], edit packed: Cells) {
  spec limit = old packed.spike_limit
  claim packed.spike_limit == limit and every slot: Slot {
    packed.summary_at(slot)
      == with_unclustered((old packed).summary_at(slot), unclustered, slot, limit)
  }

  for point in unclustered { packed.add(point.slot, Tally.new(point.height)) }
}

simd fn pack(ends: [[Height; 2]], totals: [Int], spike_limit: Tolerance) -> Cells {
  proved require are_sound(ends, totals, spike_limit), totals.size % lanes == 0
  claim result.size() == totals.size and result.spike_limit == spike_limit
  claim every slot: Slot {
    result.summary_at(slot) == cluster_in(ends, totals, slot, spike_limit)
  }

  var packed = Cells.new(spike_limit)
  packed.grow_to(totals.size)
  for group in 0..totals.size / lanes {
    invariant is_packed_up_to(packed, ends, totals, spike_limit, group * lanes, 0)

    first = group * lanes
    spec tallies = range_list(first, first + lanes).map(slot => tally_in(ends, totals, slot))
    var unusual =
      u64(packed.store_ordinary(first, briefs_of(ends, totals, first), proof_only(tallies)))
    while unusual != 0 {
      invariant is_packed_up_to(packed, ends, totals, spike_limit, first + lanes, unusual)
      invariant every k in 0..64 {
        if has_bit(unusual, k) { k < lanes and tally_in(ends, totals, first + k) is not none }
      }

      slot = first + masks.first_set_bit(unusual)
      packed.add(slot, tally_of(ends[slot], totals[slot]))
      unusual = masks.clear_first_set_bit(unusual)
    }
  }

  packed
}

inline fn briefs_of(ends: [[Height; 2]], totals: [Int], first: Slot) -> cells.Briefs {
  proved require are_sound(ends, totals, 2 * max_height)
  claim every k in 0..lanes { result.stand_for(k, tally_in(ends, totals, first + k)) }

  (some_ends, some_totals) = (ends[first..first + lanes], totals[first..first + lanes])
  var brief = cells.Briefs {}
  for k in 0..lanes { brief.counts[k] = i32(some_totals[k] & max_points) }
  for k in 0..lanes { brief.sums[k] = i32.wrap(some_totals[k] >> count_bits) }
  for k in 0..lanes { brief.lowest[k] = some_ends[k][0] }
  for k in 0..lanes { brief.highest[k] = -some_ends[k][1] }
  brief
}

fn tally_of(ends: [Height; 2], total: Int) -> Tally {
  Tally.of_cluster(total & max_points, total >> count_bits, ends[0], -ends[1])
}
