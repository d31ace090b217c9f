part of directory

spec data Steps { count: Int }

// Where a search is after some steps.
spec fn probe(hash: u32, steps: Int, size: Int) -> Int {
  require 0 < size <= 1 << 56
  claim 0 <= result < size

  if steps <= 0 {
    Int(hash) & (size - 1)
  } else {
    (probe(hash, steps - 1, size) + probe_step) & (size - 1)
  }
}

spec fn is_found_after(entries: [Entry], entry: Entry, steps: Steps) -> Bool {
  0 < entries.size <= 1 << 56
    and steps.count >= 0
    and entries[probe(entry.hash, steps.count, entries.size)] == entry
    and every n in 0..steps.count { entries[probe(entry.hash, n, entries.size)].tile != no_tile }
}

// A search comes to the entry before any vacant one.
spec fn is_findable(entries: [Entry], entry: Entry) -> Bool {
  any steps: Steps { is_found_after(entries, entry, steps) }
}

spec fn indexes(entries: [Entry], keys: [TileKey]) -> Bool {
  keys.size <= no_tile and every tile in 0..keys.size {
    is_findable(entries, Entry { hash: hash_of(keys[tile]), tile: TileId(tile) })
  }
}

// A search for `key` goes on past this entry.
spec fn is_passed(entry: Entry, keys: [TileKey], key: TileKey) -> Bool {
  entry.tile != no_tile
    and not (entry.hash == hash_of(key) and entry.tile < keys.size and keys[entry.tile] == key)
}
