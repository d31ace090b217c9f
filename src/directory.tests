test "it finds the same tiles as the built-in Map" (positions: List<(Int, Int)>) {
  var directory = Directory.new(), model = Map<TileKey, TileId>()
  for (x, y) in positions {
    key = TileKey { x, y }
    expect directory.get(key) == model.get(key)
    if model.has(key) { continue }
    expect directory.add(key) == TileId(model.size)
    model[key] = TileId(model.size)
  }

  for key, tile in model { expect directory.get(key) == tile }
}

test "the origin isn't mistaken for a vacant entry" {
  var directory = Directory.new()
  origin = TileKey { x: 0, y: 0 }
  expect directory.get(origin) is none
  _ = directory.add(origin)
  expect directory.get(origin) == 0
}

test "tiles in a straight line stay close to where they hash" {
  (east, north) = each((1, 0), (0, 1), (1, 1), (1, -1), (1 << 20, 1 << 32))
  keys = List.filled_by(4000, i => TileKey { x: i * east, y: i * north })
  var directory = Directory.new()
  for key in keys { _ = directory.add(key) }
  for i, key in keys { expect directory.get(key) == TileId(i) }

  size = directory.entries.size
  var extra_steps = 0
  for i, key in keys {
    var at = Int(hash_of(key)) % size
    while directory.entries[at].tile != i {
      at = (at + probe_step) % size
      extra_steps += 1
    }
  }

  expect extra_steps < keys.size
}
