// The rule for spikes among cells, which is README.md's step 3, and what follows from it.
//
// None of this runs. spike_search.stet finds such cells, and `Builder.finish` is proved to give
// every cell its `plain_ground`.
import ./batch { Spot }
import ./parts { Settings }
import ./spikes
import ./tiling { Position }

// What a survey's points say of a cell, by README.md's rules and with no tiles: the mean of its
// points that aren't spikes, unless that stands out, or touches one that does and has no neighbor
// to back it up.
pub spec fn plain_ground(spots: [Spot], at: Position, settings: Settings) -> Int? {
  height = try mean_at(spots, at, settings)
  touches_spike = any beside in cells_around(at) { stands_out(spots, beside, settings) }
  is_backed_up = any beside in cells_around(at) {
    mean_at(spots, beside, settings) is some(other)
      and (height - other).abs() <= settings.spike_limit
  }

  if stands_out(spots, at, settings) or touches_spike and not is_backed_up { none } else { height }
}

pub spec fn stands_out(spots: [Spot], at: Position, settings: Settings) -> Bool {
  opaque

  height = mean_at(spots, at, settings) else return false
  around = cells_around(at).map(beside => mean_at(spots, beside, settings))
  is_above = every beside in around {
    if beside is some(other) { height > other + settings.spike_limit }
  }

  is_below = every beside in around {
    if beside is some(other) { height < other - settings.spike_limit }
  }

  around.any(beside => beside is not none) and (is_above or is_below)
}

pub spec fn cells_around(at: Position) -> [Position] {
  [(-1, 0), (1, 0), (0, -1), (0, 1), (-1, -1), (1, -1), (-1, 1), (1, 1)].map(
    ((east, north)) => Position { x: at.x + east, y: at.y + north }
  )
}

pub spec fn mean_at(spots: [Spot], at: Position, settings: Settings) -> Int? {
  opaque

  spikes.plain_height(parts.heights_in(spots, at, settings.cell_size), settings.spike_limit)
}

// The order of a survey's points makes no difference.
pub proof fn order_never_changes_the_ground(spots: [Spot], shuffled: [Spot], settings: Settings) {
  require is_permutation(spots, shuffled)
  claim every at: Position {
    plain_ground(spots, at, settings) == plain_ground(shuffled, at, settings)
  }

  prove every at: Position {
    mean_at(spots, at, settings) == mean_at(shuffled, at, settings)
  } by {
    permutation_filter(spots, shuffled, spot => spot.cell(settings.cell_size) == at)
    permutation_map(
      spots.filter(spot => spot.cell(settings.cell_size) == at),
      shuffled.filter(spot => spot.cell(settings.cell_size) == at),
      spot => spot.height,
    )
    spikes.order_never_changes_a_height(
      parts.heights_in(spots, at, settings.cell_size),
      parts.heights_in(shuffled, at, settings.cell_size),
      settings.spike_limit,
    )
  }

  prove every at: Position {
    stands_out(spots, at, settings) == stands_out(shuffled, at, settings)
  }
}

// Nor does giving every point twice.
pub proof fn doubling_never_changes_the_ground(spots: [Spot], settings: Settings) {
  claim every at: Position {
    plain_ground(spots + spots, at, settings) == plain_ground(spots, at, settings)
  }

  prove every at: Position {
    mean_at(spots + spots, at, settings) == mean_at(spots, at, settings)
  } by {
    spikes.doubling_never_changes_a_height(
      parts.heights_in(spots, at, settings.cell_size),
      settings.spike_limit,
    )
  }

  prove every at: Position {
    stands_out(spots + spots, at, settings) == stands_out(spots, at, settings)
  }
}

// Two touching cells that disagree are both rejected, if both are far above the ground around them.
// With a `side` of -1, they're far below it.
pub proof fn two_strays_never_pass(
  spots: [Spot],
  outer: Position,
  inner: Position,
  side: Int,
  settings: Settings,
) {
  spec limit = settings.spike_limit

  require side == 1 or side == -1, max((outer.x - inner.x).abs(), (outer.y - inner.y).abs()) == 1
  require mean_at(spots, outer, settings) is some(far)
    and mean_at(spots, inner, settings) is some(near)
    and side * (far - near) > limit
    and every at in cells_around(outer) + cells_around(inner) {
      if at != outer and at != inner and mean_at(spots, at, settings) is some(ground) {
        side * (near - ground) > limit
      }
    }

  claim plain_ground(spots, outer, settings) is none
    and plain_ground(spots, inner, settings) is none

  prove cells_around(outer).has(inner) and cells_around(inner).has(outer)
  prove stands_out(spots, outer, settings) by { unfold stands_out(spots, outer, settings) }
}

// Ground that a neighbor backs up is never lost, whatever else is near it.
pub proof fn agreeing_cells_stay(
  spots: [Spot],
  at: Position,
  beside: Position,
  settings: Settings,
) {
  require max((at.x - beside.x).abs(), (at.y - beside.y).abs()) == 1
  require mean_at(spots, at, settings) is some(height)
    and mean_at(spots, beside, settings) is some(other)
    and (height - other).abs() <= settings.spike_limit
  claim plain_ground(spots, at, settings) == mean_at(spots, at, settings)

  prove cells_around(at).has(beside)
}
