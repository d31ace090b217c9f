test "it finds the same tiles as the built-in Map" (positions: List<(Int, Int)>) {
  var directory = Directory.new(), model = Map<TileKey, TileId>()
  for (x, y) in positions {
    key = TileKey { x, y }
    expect directory.get(key) == model.get(key)
    if model.has(key) { continue }
    directory.add(key, TileId(model.size))
    model[key] = TileId(model.size)
  }

  for key, tile in model { expect directory.get(key) == tile }
}

test "the origin isn't mistaken for a vacant entry" {
  var directory = Directory.new()
  origin = TileKey { x: 0, y: 0 }
  expect directory.get(origin) is none
  directory.add(origin, 0)
  expect directory.get(origin) == 0
}

test "tiles in a straight line stay close to where they hash" {
  (east, north) = each((1, 0), (0, 1), (1, 1), (1, -1), (1 << 20, 1 << 32))
  keys = List.filled_by(4000, i => TileKey { x: i * east, y: i * north })
  var directory = Directory.new()
  for i, key in keys { directory.add(key, TileId(i)) }
  for i, key in keys { expect directory.get(key) == TileId(i) }

  size = directory.entries.size
  extra_steps = keys.sum(key => {
    (probe(directory.entries, key) - Int(hash(key) % u64(size))).floor_mod(size)
  })

  expect extra_steps < keys.size
}
