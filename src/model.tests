// A slow and plain version of the whole program, with no tiles. It follows README.md, and calls
// none of the real code. Lengths are in millimeters.

pub type Position = (Int, Int)

pub data Rules { cell: Int, spike: Int, error: Int }

// Each cell is its south edge, its west edge and its change.
pub data PlainPatch { volume: Int, cells: List<(Int, Int, Int)> }

fn stands_out(height: Int, others: [Int], limit: Int) -> Bool {
  if others.is_empty() { return false }
  others.all(other => height > other + limit) or others.all(other => height < other - limit)
}

fn touch(a: Position, b: Position, cell: Int) -> Bool {
  a != b and (a.0 - b.0).abs() <= cell and (a.1 - b.1).abs() <= cell
}

// The heights that aren't rejected, for each cell that has any.
pub fn kept_points(points: [(Int, Int, Int)], rules: Rules) -> Map<Position, List<Int>> {
  var gathered = Map<Position, List<Int>>()
  for (x, y, z) in points {
    gathered.get_or_insert((y - y.floor_mod(rules.cell), x - x.floor_mod(rules.cell)), []).push(z)
  }

  var result = Map<Position, List<Int>>()
  for position, heights in gathered {
    var kept = List<Int>()
    for height in heights {
      others = heights.filter(other => other != height)
      is_majority = 2 * others.size < heights.size
      if is_majority or not stands_out(height, others, rules.spike) { kept.push(height) }
    }

    is_spread = kept.any(height => kept.any(other => height > other + rules.spike))
    if kept.is_empty() or (kept.size < heights.size and is_spread) { continue }
    result[position] = kept
  }

  result
}

pub fn ground(points: [(Int, Int, Int)], rules: Rules) -> Map<Position, Int> {
  var means = Map<Position, Int>()
  for position, kept in kept_points(points, rules) {
    rounds_up = 2 * kept.sum().floor_mod(kept.size) >= kept.size
    means[position] = kept.sum().floor_div(kept.size) + Int(rounds_up)
  }

  var spikes = List<Position>(), backed_up = Set<Position>()
  for position, height in means {
    var around = List<Int>()
    for other, other_height in means {
      if touch(position, other, rules.cell) { around.push(other_height) }
    }

    if stands_out(height, around, rules.spike) { spikes.push(position) }
    if around.any(other => (height - other).abs() <= rules.spike) { backed_up.add(position) }
  }

  means.retain((position, _) => {
    touches_spike = spikes.any(spike => touch(position, spike, rules.cell))
    not spikes.has(position) and (backed_up.has(position) or not touches_spike)
  })

  means
}

pub fn plain_patches(
  earlier: [(Int, Int, Int)],
  later: [(Int, Int, Int)],
  rules: Rules,
) -> List<PlainPatch> {
  before = ground(earlier, rules)
  var groups = List<List<(Int, Int, Int)>>()
  for (south, west), height in ground(later, rules) {
    change = height - (before.get((south, west)) else continue)
    if change.abs() <= rules.error { continue }

    // The cell merges all the groups that it touches, if they changed in the same direction.
    var merged: List<(Int, Int, Int)> = [(south, west, change)]
    var apart = List<List<(Int, Int, Int)>>()
    for group in groups {
      joins = group.any(((y, x, other)) => {
        touch((south, west), (y, x), rules.cell) and other.sign() == change.sign()
      })

      if joins { merged.extend(group) } else { apart.push(group) }
    }

    apart.push(merged)
    groups = apart
  }

  groups
    .map(group => PlainPatch {
      volume: group.sum(cell => cell.2.abs() * rules.cell * rules.cell),
      cells: group.sorted(),
    })
    .sorted_by(patch => (-patch.volume, patch.cells[0]))
}

// `min_area` is in square millimeters.
pub fn is_small(patch: PlainPatch, rules: Rules, min_area: Int) -> Bool {
  patch.cells.size * rules.cell * rules.cell < min_area
}

// How many of the patches' cells the later ground has, and the differences of those that changed.
pub fn plain_history(
  patches: [PlainPatch],
  first: Map<Position, Int>,
  later: Map<Position, Int>,
  rules: Rules,
) -> (Int, List<Int>) {
  differences = patches
    .flat_map(patch => patch.cells)
    .filter_map(((south, west, _)) => (try later.get((south, west))) - first[(south, west)])

  (differences.size, differences.filter(difference => difference.abs() > rules.error))
}
