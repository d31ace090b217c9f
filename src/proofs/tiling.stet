part of tiling

// `tile` is the one at (x, y), or is `no_tile` if there's none.
spec fn is_tile_at(tile: TileId, x: Int, y: Int, keys: [TileKey]) -> Bool {
  if tile == no_tile {
    every key in keys { key.x != x or key.y != y }
  } else {
    tile < keys.size and keys[tile].x == x and keys[tile].y == y
  }
}

spec fn is_link(tile: TileId, link: Int, from: TileKey, keys: [TileKey]) -> Bool {
  is_tile_at(tile, from.x + link % 3 - 1, from.y + link / 3 - 1, keys)
}

spec fn is_linked(links: [TileId; 9], from: TileKey, keys: [TileKey]) -> Bool {
  every link in 0..9 { is_link(links[link], link, from, keys) }
}
