part of tiling

// `tile` is the one at (x, y), or is `no_tile` if there's none.
spec fn is_tile_at(tile: TileId, x: Int, y: Int, keys: [TileKey]) -> Bool {
  if tile == no_tile {
    every key in keys { key.x != x or key.y != y }
  } else {
    tile < keys.size and keys[tile].x == x and keys[tile].y == y
  }
}

spec fn is_link(tile: TileId, link: Int, from: TileKey, keys: [TileKey]) -> Bool {
  is_tile_at(tile, from.x + link % 3 - 1, from.y + link / 3 - 1, keys)
}

spec fn is_linked(links: [TileId; 9], from: TileKey, keys: [TileKey]) -> Bool {
  every link in 0..9 { is_link(links[link], link, from, keys) }
}

// The first `done` of a new tile's links have been made both ways, and no other link has changed.
spec fn are_linked_both_ways(
  tiles: [Tile],
  before: [Tile],
  links: [TileId; 9],
  tile: TileId,
  done: Int,
) -> Bool {
  tiles.size == before.size and every other in 0..tiles.size {
    every link in 0..9 {
      is_back = 8 - link < done and links[8 - link] != no_tile and links[8 - link] == other
      tiles[other].links[link]
        == if other == tile and link < done {
          links[link]
        } else if is_back {
          tile
        } else {
          before[other].links[link]
        }
    }
  }
}

proof fn one_more_neighbor(
  before: [TileId; 9],
  after: [TileId; 9],
  tile: Int,
  links: [TileId; 9],
  key: TileKey,
  keys: [TileKey],
) {
  require 0 <= tile < keys.size < no_tile, not keys.has(key), keys.all_distinct(other => other)
  require is_linked(before, keys[tile], keys), is_linked(links, key, keys)
  require every link in 0..9 {
    after[link] == if links[8 - link] == tile { TileId(keys.size) } else { before[link] }
  }

  claim every link in 0..9 { is_link(after[link], link, keys[tile], keys + [key]) }
}

// Where a cell is among its tile's slots.
pub spec fn offset_of(x: Int, y: Int, shift: Shift) -> Int {
  (y.floor_mod(1 << shift) << shift) + x.floor_mod(1 << shift)
}

proof fn slot_is_in_its_tile(tiling: Tiling, slot: Int) {
  require tiling.has_slot(slot)

  spec (x, y) = (tiling.position_of(slot).x, tiling.position_of(slot).y)
  spec tile = slot >> (2 * tiling.shift)
  claim 0 <= tile < tiling.keys().size by { cases tiling.shift }
  claim tiling.keys()[tile].x == x >> tiling.shift
  claim tiling.keys()[tile].y == y >> tiling.shift
  claim slot == (tile << (2 * tiling.shift)) + offset_of(x, y, tiling.shift)
}

proof fn tile_has_its_cell(tiling: Tiling, tile: Int, x: Int, y: Int) {
  require 0 <= tile < tiling.keys().size
  require tiling.keys()[tile].x == x >> tiling.shift, tiling.keys()[tile].y == y >> tiling.shift
  claim tiling.slot_of(x, y) == (tile << (2 * tiling.shift)) + offset_of(x, y, tiling.shift)

  slot = (tile << (2 * tiling.shift)) + offset_of(x, y, tiling.shift)
  prove tiling.has_slot(slot) and slot >> (2 * tiling.shift) == tile by { cases tiling.shift }
  prove tiling.position_of(slot) == Position { x, y }
}

// A cell has a slot exactly if its tile has been made.
proof fn slot_is_by_tile(tiling: Tiling, x: Int, y: Int) {
  claim every tile, key in tiling.keys() {
    if key.x == x >> tiling.shift and key.y == y >> tiling.shift {
      tiling.slot_of(x, y) == (tile << (2 * tiling.shift)) + offset_of(x, y, tiling.shift)
    }
  } by {
    tile_has_its_cell(tiling, tile, x, y)
  }

  claim if is_tile_at(no_tile, x >> tiling.shift, y >> tiling.shift, tiling.keys()) {
    tiling.slot_of(x, y) is none
  }
}

// Where a step from a slot's cell leads, in terms of the slot's own tile.
proof fn step_from_slot(tiling: Tiling, slot: Slot, east: Step, north: Step) {
  require tiling.has_slot(slot)

  spec shift = tiling.shift
  spec tile = slot >> (2 * shift)
  spec x = within_tile(slot, shift) + east
  spec y = within_tile(slot >> shift, shift) + north
  spec to = Position { x: tiling.position_of(slot).x + east, y: tiling.position_of(slot).y + north }
  claim 0 <= tile < tiling.keys().size by { cases shift }
  claim -1 <= x >> shift <= 1 and -1 <= y >> shift <= 1 by { cases shift }
  claim to.x >> shift == tiling.keys()[tile].x + (x >> shift) by { cases shift }
  claim to.y >> shift == tiling.keys()[tile].y + (y >> shift)
  claim offset_of(to.x, to.y, shift) == offset_of(x, y, shift)
  claim if (x | y) >> shift == 0 { x >> shift == 0 and y >> shift == 0 }
  claim if x >> shift == 0 and y >> shift == 0 {
    (tile << (2 * shift)) + offset_of(x, y, shift) == slot + (north << shift) + east
  }
}
