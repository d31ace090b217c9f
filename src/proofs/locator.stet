part of locator

spec fn is_reciprocal(reciprocal: Int, shift: Int, divisor: Int) -> Bool {
  0 <= shift <= distance_bits
    and 0 < divisor <= 1 << shift
    and 0 <= reciprocal * divisor - (1 << (distance_bits + shift)) < divisor
}

proof fn reciprocal_is_exact(distance: Int, reciprocal: Int, shift: Int, divisor: Int) {
  require 0 <= distance < 1 << distance_bits, is_reciprocal(reciprocal, shift, divisor)
  claim ((4 * distance * reciprocal) >> 32) >> shift == distance / divisor

  (scale, quotient) = (1 << (distance_bits + shift), distance / divisor)
  excess = reciprocal * divisor - scale
  prove scale == (1 << distance_bits) * (1 << shift)
  prove 0 <= distance * excess < scale

  // Rounding the reciprocal up adds too little to reach the next quotient.
  prove distance * reciprocal * divisor == distance * scale + distance * excess
  prove quotient * scale * divisor
    <= distance * reciprocal * divisor
    < (quotient + 1) * scale * divisor
}

spec fn is_axis(axis: Axis, center: Int, tile_edge: Int) -> Bool {
  tile_edge <= max_tile_edge
    and square_edge <= axis.margins[0] < square_edge + tile_edge
    and every i in 0..3 {
      axis.margins[i] == center + (i - 1) * square_edge - axis.first_tile * tile_edge
    }
}

proof fn distance_gives_cell(
  axis: Axis,
  center: Int,
  square: u32,
  offset: i32,
  distance: u32,
  cell_size: CellSize,
  shift: Shift,
) {
  require is_axis(axis, center * square_edge, cell_size << shift),
    square <= 2,
    -square_edge < offset < square_edge
  require distance == axis.margins[square] +% u32.wrap(offset)

  spec cell = ((center + square - 1) * square_edge + offset).floor_div(cell_size)
  spec cells = distance / cell_size
  claim distance < 1 << distance_bits and cell_size <= max_tile_edge
  claim cell >> shift == axis.first_tile + (cells >> shift)
  claim cell.floor_mod(1 << shift) == cells & ((1 << shift) - 1)

  prove cell == (axis.first_tile << shift) + cells
}

spec fn is_column(at: Position, tile_x: Int, tile_y: Int, offset: Int, shift: Shift) -> Bool {
  tile_x == at.x >> shift and tile_y == at.y >> shift and offset == offset_of(at.x, at.y, shift)
}

// The columns have point i's tile, and its place in that.
spec fn Locator.has_column(self, points: Batch, i: Int) -> Bool {
  0 <= i < capacity
    and is_column(
      points.spot(i).cell(@cell_size),
      @east.first_tile + @tile_xs[i + 1],
      @north.first_tile + @tile_ys[i + 1],
      @offsets[i + 1],
      @shift,
    )
}

spec fn Locator.starts_tile(self, i: Int) -> Bool {
  0 <= i < capacity and (@tile_xs[i + 1] != @tile_xs[i] or @tile_ys[i + 1] != @tile_ys[i])
}

spec fn Locator.is_in_last_tile(self, tiling: Tiling, i: Int) -> Bool {
  0 <= i < capacity
    and tiling.shift == @shift
    and tiling.last_key() is some(key)
    and key.x == @east.first_tile + @tile_xs[i + 1]
    and key.y == @north.first_tile + @tile_ys[i + 1]
}

// The first `done` points have their tiles and steps, except that the first step is kept aside.
spec fn Locator.has_placed(
  self,
  points: Batch,
  tiling: Tiling,
  steps: [i32; capacity],
  first_slot: Int,
  done: Int,
) -> Bool {
  opaque

  0 < done <= points.size
    and @is_in_last_tile(tiling, done - 1)
    and (every i in 0..points.size { @has_column(points, i) })
    and is_step(first_slot, tiling, points, @cell_size, 0)
    and every i in 1..done { is_step(steps[i], tiling, points, @cell_size, i) }
}

proof fn staying_places(
  locator: Locator,
  points: Batch,
  tiling: Tiling,
  steps: [i32; capacity],
  first_slot: Int,
  done: Int,
  next: Int,
) {
  require locator.has_placed(points, tiling, steps, first_slot, done),
    0 < done <= next <= points.size
  require every i in done..next {
    not locator.starts_tile(i) and steps[i] == locator.offsets[i + 1] - locator.offsets[i]
  }

  claim locator.has_placed(points, tiling, steps, first_slot, next)
    and locator.is_in_last_tile(tiling, next - 1)

  unfold locator.has_placed(points, tiling, steps, first_slot, done)
  prove every i in done - 1..next { locator.is_in_last_tile(tiling, i) }
  prove every i in done - 1..next {
    slot_of_point(tiling, points, locator.cell_size, i)
      == tiling.last_start() + locator.offsets[i + 1]
  } by {
    tiling.last_tile_has(points.spot(i).cell(locator.cell_size))
  }
}

proof fn moving_places(
  locator: Locator,
  points: Batch,
  before: Tiling,
  after: Tiling,
  old_steps: [i32; capacity],
  steps: [i32; capacity],
  first_slot: Int,
  i: Int,
) {
  require locator.has_placed(points, before, old_steps, first_slot, i), 0 < i < points.size
  require after.extends(before),
    locator.is_in_last_tile(after, i),
    every k in 1..i { steps[k] == old_steps[k] }
  require steps[i]
    == locator.offsets[i + 1] - locator.offsets[i] + after.last_start() - before.last_start()
  claim locator.has_placed(points, after, steps, first_slot, i + 1)

  prove locator.has_column(points, i - 1) and locator.has_column(points, i)

  before.last_tile_has(points.spot(i - 1).cell(locator.cell_size))
  slots_stay(before, after)
  prove every k in 0..i {
    slot_of_point(after, points, locator.cell_size, k)
      == slot_of_point(before, points, locator.cell_size, k)
  }
}
