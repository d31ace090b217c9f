// A flat hash table from a tile's position to its number, with open addressing.
//
// A new tile looks up the ones around it, so each block of four by four tiles hashes to entries
// that are side by side. Those are then in the cache already, and the table seldom has to be waited
// for.
part proofs/directory

const block_entries = 16
const initial_entries = 1024

// A search moves on to the next block's entries. The step is odd, so it can reach every entry.
const probe_step = block_entries + 1

// A tile's position, counted in tiles east and north of the origin.
pub data TileKey { x: Int, y: Int }

// Tiles are numbered in the order that they're added.
pub type TileId = u32

pub const no_tile = TileId.max_value()

// The hash rules out nearly every other key, without a look at it.
data Entry { hash: u32, tile: TileId }

const vacant = Entry { hash: 0, tile: no_tile }

// At least half of the entries are vacant, so a search soon reaches one.
pub type Directory { entries: List<Entry>, pub readonly keys: List<TileKey> }
  where entries.size.is_power_of_two()
  // No position has two tiles.
  claim every a in 0..@keys.size {
    every b in 0..a { @keys[a] != @keys[b] }
  }
  claim @keys.size <= no_tile and indexes(@entries, @keys)

pub fn Directory.new() -> Directory {
  claim result.keys.is_empty()

  Directory { entries: List.filled(initial_entries, vacant), keys: [] }
}

pub fn Directory.clear(edit self) {
  claim @keys.is_empty()

  @entries.fill(vacant)
  @keys.clear()
}

pub inline fn Directory.get(self, key: TileKey) -> TileId? {
  // A tile that was added is always found, and never mistaken for another.
  claim if result is some(tile) { tile < @keys.size and @keys[tile] == key }
  claim if result is none { not @keys.has(key) }

  hash = hash_of(key)
  mask = @entries.size - 1
  var at = Int(hash) & mask
  spec var steps = 0
  while @entries[at].tile != no_tile {
    invariant steps >= 0 and at == probe(hash, steps, @entries.size)
    invariant every n in 0..steps {
      is_passed(@entries[probe(hash, n, @entries.size)], @keys, key)
    }

    entry = @entries[at]
    if entry.hash == hash and @keys[entry.tile] == key { return entry.tile }
    at = (at + probe_step) & mask
    spec steps += 1
  }

  none
}

pub fn Directory.prefetch(self, key: TileKey) {
  @entries.prefetch(Int(hash_of(key)) & (@entries.size - 1))
}

// Adds a key that isn't in the directory yet, and returns its number.
pub inline fn Directory.add(edit self, key: TileKey) -> TileId {
  proved require not @keys.has(key)
  claim @keys == old @keys + [key] and result == old @keys.size and result != no_tile

  if @keys.size == no_tile { panic("a survey can't have 2^32 tiles") }
  tile = TileId(@keys.size)
  @keys.push(key)
  insert(edit @entries, Entry { hash: hash_of(key), tile })
  if @keys.size > @entries.size / 2 { @grow() }
  tile
}

fn Directory.grow(edit self) {
  claim @keys == old @keys

  var larger = List.filled(2 * @entries.size, vacant)
  for tile, key in @keys {
    invariant larger.size == 2 * @entries.size and indexes(larger, @keys[..tile])

    insert(edit larger, Entry { hash: hash_of(key), tile: TileId(tile) })
  }

  @entries = larger
}

inline fn insert(edit entries: [Entry], entry: Entry) {
  require entries.size.is_power_of_two()
  claim entries.size == old entries.size and is_findable(entries, entry)
  claim every other: Entry {
    if other.tile != no_tile and is_findable(old entries, other) { is_findable(entries, other) }
  }

  mask = entries.size - 1
  var at = Int(entry.hash) & mask
  spec var steps = 0
  while entries[at].tile != no_tile {
    invariant steps >= 0 and at == probe(entry.hash, steps, entries.size)
    invariant every n in 0..steps { entries[probe(entry.hash, n, entries.size)].tile != no_tile }

    at = (at + probe_step) & mask
    spec steps += 1
  }

  entries[at] = entry
}

// Strips put their blocks in rows, columns and diagonals. Mixing x before y comes in keeps any of
// those from piling up in one part of the table.
inline fn hash_of(key: TileKey) -> u32 {
  block = mix(mix(u64.wrap(key.x >> 2)) +% u64.wrap(key.y >> 2))
  u32.wrap(block) +% u32(4 * (key.y & 3) + (key.x & 3))
}

inline fn mix(word: u64) -> u64 {
  factor = u64(0xd6e8_feb8_6659_fd93)
  (word *% factor) ^ word.mul_high(factor)
}
