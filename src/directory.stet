// A flat hash table from a tile's position to its number, with open addressing. Positions are
// stored in the table itself, so a lookup usually touches one cache line.

const initial_entries = 16

// A tile's position, counted in tiles east and north of the origin.
pub data TileKey { x: Int, y: Int }

pub type TileId = u32

data Entry { key: TileKey, tile: TileId? }

const vacant = Entry { key: TileKey { x: 0, y: 0 }, tile: none }

// At least half of the entries are vacant, so a search soon reaches one.
pub type Directory { entries: List<Entry>, size: Size } where entries.size.is_power_of_two()

pub fn Directory.new() -> Directory {
  Directory { entries: List.filled(initial_entries, vacant), size: 0 }
}

pub fn Directory.get(self, key: TileKey) -> TileId? { @entries[probe(@entries, key)].tile }

// Adds a key that isn't in the directory yet.
pub fn Directory.add(edit self, key: TileKey, tile: TileId) {
  at = probe(@entries, key)
  if @entries[at].tile is not none { panic("a tile is only added once") }
  @entries[at] = Entry { key, tile }
  @size += 1
  if @size > @entries.size / 2 { @grow() }
}

fn Directory.grow(edit self) {
  var larger = List.filled(2 * @entries.size, vacant)
  for entry in @entries {
    if entry.tile is not none { larger[probe(larger, entry.key)] = entry }
  }

  @entries = larger
}

// Returns the entry that holds the key, or else the vacant one where it belongs.
fn probe(entries: [Entry], key: TileKey) -> Int {
  require entries.size.is_power_of_two()

  mask = entries.size - 1
  var at = Int(hash(key) & u64(mask))
  while entries[at].tile is not none and entries[at].key != key { at = (at + 1) & mask }
  at
}

// Strips put their tiles in rows, columns and diagonals. Mixing x before y comes in keeps any of
// those from piling up in one part of the table.
fn hash(key: TileKey) -> u64 { mix(mix(u64.wrap(key.x)) +% u64.wrap(key.y)) }

fn mix(word: u64) -> u64 {
  factor = u64(0xd6e8_feb8_6659_fd93)
  product = (word ^ (word >> 32)) *% factor
  again = (product ^ (product >> 32)) *% factor
  again ^ (again >> 32)
}
