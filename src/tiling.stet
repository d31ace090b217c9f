// Lays out the cells of an unbounded plane in square tiles, which are made as they're needed.
//
// A tiling holds no heights. It gives each cell of each tile a *slot*, which is an index into
// whatever lists its owner keeps. A tile's slots are consecutive, in rows from south to north.
part proofs/tiling

import ./directory { Directory, TileId, TileKey, no_tile }

// A cell's position, counted in cells east and north of the origin.
pub data Cell { x: Int, y: Int }

// The same for claims, whose numbers have no limit.
pub spec data Position { x: Int, y: Int }

pub type Slot = Size

// Slots are asked for this far ahead, so that they're in the cache when their turn comes.
pub const prefetch_slots = 1024

// The number of cells along a tile's edge.
pub type TileSize = Int where it is 1 | 2 | 4 | 8 | 16 | 32 | 64, "must be a power of two up to 64"

pub type Shift = Int where 0 <= it <= 6

// A move of at most one cell, or one tile, along an axis.
pub type Step = Int where -1 <= it <= 1

pub const directions: [(Step, Step); 8] = [
  (-1, 0),
  (1, 0),
  (0, -1),
  (0, 1),
  (-1, -1),
  (1, -1),
  (-1, 1),
  (1, 1),
]

const row_starts_by_shift: [u64; 7] = [
  0xffff_ffff_ffff_ffff,
  0x5555_5555_5555_5555,
  0x1111_1111_1111_1111,
  0x0101_0101_0101_0101,
  0x0001_0001_0001_0001,
  0x0000_0001_0000_0001,
  0x0000_0000_0000_0001,
]

// `links` has the three-by-three block of tiles around this one, in the order of `link_index`, and
// `entered_from` was the last tile used when this one was made. Any of them may be `no_tile`.
type Tile { links: [TileId; 9], entered_from: TileId }

const unlinked = Tile { links: [no_tile; 9], entered_from: no_tile }

// How many points found their tile in each way.
pub data Visits { same_tile: Int = 0, by_link: Int = 0, by_directory: Int = 0 }

pub type Tiling {
  pub readonly shift: Shift,
  directory: Directory,
  tiles: List<Tile>,
  last: TileId,
  pub readonly visits: Visits,
}
  claim @tiles.size == @directory.keys.size and (@last == no_tile or @last < @tiles.size)

  // Tiles are linked if they touch, and only then.
  claim every tile in 0..@tiles.size {
    is_linked(@tiles[tile].links, @directory.keys[tile], @directory.keys)
  }

pub fn Tiling.new(size: TileSize) -> Tiling {
  claim result.tile_count() == 0 and 1 << result.shift == size

  Tiling {
    shift: size.bit_width() - 1,
    directory: Directory.new(),
    tiles: [],
    last: no_tile,
    visits: Visits {},
  }
}

// Removes every tile, and keeps the memory.
pub fn Tiling.clear(edit self) {
  claim @tile_count() == 0 and @shift == old @shift

  @directory.clear()
  @tiles.clear()
  @last = no_tile
  @visits = Visits {}
}

// Each tile's position.
pub spec fn Tiling.keys(self) -> [TileKey] { @directory.keys }

pub spec fn Tiling.last_key(self) -> TileKey? { @directory.keys.get(@last) }

// The first slot of the last tile used.
pub spec fn Tiling.last_start(self) -> Int { Int(@last) << (2 * @shift) }

// It has all the tiles that `before` had, in the same order.
pub spec fn Tiling.extends(self, before: Tiling) -> Bool {
  @shift == before.shift and before.keys().is_prefix_of(@keys())
}

// New tiles never move a cell.
pub proof fn slots_stay(before: Tiling, after: Tiling) {
  require after.extends(before)
  claim every slot in 0..before.slot_count() {
    after.has_slot(slot) and after.position_of(slot) == before.position_of(slot)
  }

  claim every at: Position {
    if before.slot_of(at.x, at.y) is some(slot) {
      after.slot_of(at.x, at.y) == slot
    } else {
      not before.has_slot(after.slot_of(at.x, at.y) else -1)
    }
  }
}

pub proof fn Tiling.last_tile_has(self, at: Position) {
  require @last_key() is some(key) and key.x == at.x >> @shift and key.y == at.y >> @shift
  claim @slot_of(at.x, at.y) == @last_start() + offset_of(at.x, at.y, @shift)

  tile_has_its_cell(self, @last, at.x, at.y)
}

// `tile` is the one at (x, y), and no other has been made or moved.
pub spec fn Tiling.has_visited(self, before: Tiling, x: Int, y: Int, tile: TileId) -> Bool {
  @shift == before.shift
    and tile < @keys().size
    and @keys()[tile].x == x
    and @keys()[tile].y == y
    and (@keys() == before.keys() or @keys() == before.keys() + [@keys()[tile]])
}

pub fn Tiling.tile_count(self) -> Size { @tiles.size }

pub fn Tiling.slots_per_tile(self) -> Size { 1 << (2 * @shift) }

pub fn Tiling.first_slot(self, tile: TileId) -> Slot { Int(tile) << (2 * @shift) }

pub fn Tiling.slot_count(self) -> Size { @tiles.size * @slots_per_tile() }

// The cell that a slot stands for.
pub spec fn Tiling.position_of(self, slot: Int) -> Position {
  opaque

  require @has_slot(slot)

  edge = 1 << @shift
  key = @keys()[slot >> (2 * @shift)]
  Position { x: key.x * edge + slot % edge, y: key.y * edge + slot / edge % edge }
}

pub spec fn Tiling.has_slot(self, slot: Int) -> Bool { 0 <= slot < @keys().size << (2 * @shift) }

// The slot that stands for a cell. Claims speak of cells through this, so they don't depend on
// tiles.
pub spec fn Tiling.slot_of(self, x: Int, y: Int) -> Int? {
  opaque

  claim if result is some(slot) { @has_slot(slot) and @position_of(slot) == Position { x, y } }

  range_list(0, @keys().size << (2 * @shift))
    .find_where(slot => @position_of(slot) == Position { x, y })
}

// No two slots stand for the same cell.
pub proof fn a_cell_has_one_slot(tiling: Tiling, slot: Int) {
  about tiling.position_of(slot)

  require tiling.has_slot(slot)

  claim tiling.slot_of(tiling.position_of(slot).x, tiling.position_of(slot).y) == slot

  Position { x, y } = tiling.position_of(slot)
  prove tiling.slot_of(x, y) is not none
  if tiling.slot_of(x, y) is some(other) {
    slot_is_in_its_tile(tiling, slot)
    slot_is_in_its_tile(tiling, other)
  }
}

// Returns the cell's slot, and makes its tile if there's none yet.
pub inline fn Tiling.place(edit self, cell: Cell) -> Slot {
  claim @slot_of(cell.x, cell.y) == result

  // The only tile that's ever made is the one that holds the cell.
  claim @shift == old @shift
  claim @keys() == old @keys() or @keys() == old @keys() + [key_of(cell, @shift)]

  tile = @visit(key_of(cell, @shift))
  proof slot_is_by_tile(self, cell.x, cell.y)
  @slot_in(tile, cell.x, cell.y)
}

// Returns a point's tile, and makes it if there's none yet.
pub inline fn Tiling.visit(edit self, key: TileKey) -> TileId {
  claim @has_visited(old self, key.x, key.y, result) and @last == result

  tile = @reach(key)
  @last = tile
  tile
}

// Like `visit`, for a point in another tile that's this many tiles from the last one used.
pub inline fn Tiling.move_by(edit self, east: Int, north: Int) -> TileId {
  claim @has_moved(old self, east, north, result)

  if -1 <= east <= 1
      and -1 <= north <= 1
      and @linked(@last, link_index(east, north)) is some(tile) {
    @visits.by_link += 1
    @last = tile
    return tile
  }

  @jump_by(east, north)
}

fn Tiling.jump_by(edit self, east: Int, north: Int) -> TileId {
  claim @has_moved(old self, east, north, result)

  from = @directory.keys[@last]
  @visit(TileKey { x: from.x + east, y: from.y + north })
}

// This is `move_by`'s result.
pub spec fn Tiling.has_moved(self, before: Tiling, east: Int, north: Int, tile: TileId) -> Bool {
  before.last_key() is some(from)
    and @has_visited(before, from.x + east, from.y + north, tile)
    and @last == tile
}

// Counts points that the caller has seen to be in the last tile used.
pub fn Tiling.stay(edit self, points: Int) {
  claim @shift == old @shift and @keys() == old @keys()

  @visits.same_tile += points
}

// No tile comes twice, and those from `known` on come in order with none left out.
pub spec fn are_in_order(tiles: [TileId], known: Int) -> Bool {
  tiles.all_distinct(tile => tile) and every i, tile in tiles {
    tile < known or tile == known + tiles[..i].count(id => id >= known)
  }
}

// Has the effect of placing all the points that `later` was given, and returns where its tiles are
// here. Only the first visit to each could have gone differently, so just those are made again.
pub fn Tiling.absorb(edit self, later: Tiling) -> List<TileId> {
  spec known = old @tile_count()
  claim @shift == old @shift and (old self).keys().is_prefix_of(@keys())
  claim result.size == later.tile_count()
  claim every i, tile in result { tile < @tile_count() and @keys()[tile] == later.keys()[i] }
  claim are_in_order(result, known) and @tile_count() == known + result.count(id => id >= known)
  claim every tile in known..@tile_count() { result.has(TileId(tile)) }

  var ids = List<TileId>()
  for key in later.directory.keys { @directory.prefetch(key) }
  for i, tile in later.tiles {
    invariant @shift == old @shift and (old self).keys().is_prefix_of(@keys()) and ids.size == i
    invariant every k, id in ids { id < @tile_count() and @keys()[id] == later.keys()[k] }
    invariant are_in_order(ids, known) and @tile_count() == known + ids.count(id => id >= known)
    invariant every made in known..@tile_count() { ids.has(TileId(made)) }

    if tile.entered_from != no_tile { @last = ids[tile.entered_from] }
    ids.push(@visit(later.directory.keys[i]))
  }

  if later.last != no_tile { @last = ids[later.last] }
  @visits.same_tile += later.visits.same_tile
  @visits.by_link += later.visits.by_link
  @visits.by_directory += later.visits.by_directory - later.tiles.size
  ids
}

// A cell has the same place in its tile after that has been absorbed.
pub proof fn absorbed_cell(whole: Tiling, part: Tiling, tiles: [TileId], at: Position) {
  spec size = whole.slots_per_tile()

  require whole.shift == part.shift, tiles.size == part.tile_count()
  require every i, tile in tiles {
    tile < whole.tile_count() and whole.keys()[tile] == part.keys()[i]
  }

  claim if part.slot_of(at.x, at.y) is some(slot) {
    slot / size < tiles.size
      and whole.slot_of(at.x, at.y) == tiles[slot / size] * size + slot % size
  } else if whole.slot_of(at.x, at.y) is some(slot) {
    every tile in tiles { tile != slot / size }
  } else {
    true
  }

  slot_is_by_tile(whole, at.x, at.y)
  slot_is_by_tile(part, at.x, at.y)
  if part.slot_of(at.x, at.y) is some(slot) {
    slot_is_in_its_tile(part, slot)
    prove slot >> (2 * whole.shift) == slot / size
        and slot % size == offset_of(at.x, at.y, whole.shift) by {
      cases whole.shift
    }
  }

  if whole.slot_of(at.x, at.y) is some(slot) {
    slot_is_in_its_tile(whole, slot)
    prove slot >> (2 * whole.shift) == slot / size by { cases whole.shift }
  }
}

// Returns the cell's slot, if its tile has been made.
pub fn Tiling.find(self, cell: Cell) -> Slot? {
  claim result == @slot_of(cell.x, cell.y)

  proof slot_is_by_tile(self, cell.x, cell.y)
  @slot_in(try @directory.get(key_of(cell, @shift)), cell.x, cell.y)
}

// Returns the first slot of some cells from `start` eastward, which have to be in one tile.
pub fn Tiling.find_row(self, start: Cell, size: Size) -> Slot? {
  require within_tile(start.x, @shift) + size <= 1 << @shift
  claim every x in start.x..start.x + size {
    @slot_of(x, start.y) == if result is some(slot) { slot + x - start.x } else { none }
  }

  prove every x in start.x..start.x + size {
    @slot_of(x, start.y)
      == if @slot_of(start.x, start.y) is some(slot) { slot + x - start.x } else { none }
  } by {
    slot_is_by_tile(self, start.x, start.y)
    slot_is_by_tile(self, x, start.y)
    prove x >> @shift == start.x >> @shift
      and offset_of(x, start.y, @shift) == offset_of(start.x, start.y, @shift) + x - start.x
  }

  @find(start)
}

// Returns the tile here, if any, that's in the place of each of `other`'s in `from..to`.
pub fn Tiling.find_tiles_of(self, other: Tiling, from: Size, to: Size) -> List<TileId?> {
  require from <= to
  claim result.size == to - from and (from == to or to <= other.tile_count())
  claim every i, tile in result {
    if tile is some(id) {
      @keys().get(id) == other.keys()[from + i]
    } else {
      not @keys().has(other.keys()[from + i])
    }
  }

  var found = List<TileId?>(), nearby: TileId? = none
  for at in from..to {
    invariant found.size == at - from and (at == from or at <= other.tile_count())
    invariant every i, tile in found {
      if tile is some(id) {
        @keys().get(id) == other.keys()[from + i]
      } else {
        not @keys().has(other.keys()[from + i])
      }
    }

    tile = @find_tile(other.directory.keys[at], nearby)
    found.push(tile)
    nearby = tile else nearby
  }

  found
}

// Two tilings with the same size of tile lay a tile's cells out in the same order.
pub proof fn Tiling.matches_tile(self, partner: TileId?, other: Tiling, tile: Int, offset: Int) {
  require @shift == other.shift, 0 <= tile < other.tile_count(), 0 <= offset < @slots_per_tile()
  require if partner is some(id) {
    @keys().get(id) == other.keys()[tile]
  } else {
    not @keys().has(other.keys()[tile])
  }

  spec slot = tile * @slots_per_tile() + offset
  claim other.has_slot(slot)
  claim @slot_of(other.position_of(slot).x, other.position_of(slot).y)
    == if partner is some(id) { id * @slots_per_tile() + offset } else { none }

  prove slot >> (2 * @shift) == tile
  slot_is_in_its_tile(other, slot)
  slot_is_by_tile(self, other.position_of(slot).x, other.position_of(slot).y)
}

// Returns a tile, if it has been made. That takes no lookup if it touches `nearby`.
inline fn Tiling.find_tile(self, key: TileKey, nearby: TileId?) -> TileId? {
  claim is_tile_at(result else no_tile, key.x, key.y, @keys())

  if nearby is some(tile) and @link_toward(tile, key) is some(link) { return @linked(tile, link) }
  @directory.get(key)
}

pub spec fn Tiling.starts_row(self, slot: Int) -> Bool { slot % (1 << @shift) == 0 }

pub proof fn Tiling.rows_run_east(self, slot: Int) {
  require @has_slot(slot), not @starts_row(slot)
  claim slot > 0
      and @position_of(slot)
        == Position { x: @position_of(slot - 1).x + 1, y: @position_of(slot - 1).y } by {
    cases @shift
  }
}

// Returns a bit for each of 64 slots, from a tile's first on, that's at the west end of a row.
pub fn Tiling.row_starts(self) -> u64 {
  claim every k in 0..64 { has_bit(result, k) == @starts_row(k) }

  row_starts_by_shift[@shift]
}

pub fn Tiling.key_at(self, slot: Slot) -> TileKey { @directory.keys[slot >> (2 * @shift)] }

pub fn Tiling.cell_at(self, slot: Slot) -> Cell {
  claim @has_slot(slot) and @position_of(slot) == Position { x: result.x, y: result.y }

  key = @key_at(slot)
  Cell {
    x: (key.x << @shift) + within_tile(slot, @shift),
    y: (key.y << @shift) + within_tile(slot >> @shift, @shift),
  }
}

// Returns the slot of a cell that touches this one, if its tile has been made. It follows a link
// across a tile's edge, and never needs the directory.
pub inline fn Tiling.neighbor(self, slot: Slot, east: Step, north: Step) -> Slot? {
  proved require @has_slot(slot)
  claim result == @slot_of(@position_of(slot).x + east, @position_of(slot).y + north)

  proof step_from_slot(self, slot, east, north)
  proof slot_is_by_tile(self, @position_of(slot).x + east, @position_of(slot).y + north)
  x = within_tile(slot, @shift) + east
  y = within_tile(slot >> @shift, @shift) + north
  if (x | y) >> @shift == 0 { return slot + (north << @shift) + east }
  tile = try @linked(slot >> (2 * @shift), link_index(x >> @shift, y >> @shift))
  @slot_in(tile, x, y)
}

inline fn Tiling.linked(self, tile: Size, link: Int) -> TileId? {
  other = @tiles[tile].links[link]
  if other == no_tile { none } else { other }
}

// Returns which of a tile's links is for `key`, if that's near enough to have one.
inline fn Tiling.link_toward(self, tile: TileId, key: TileKey) -> Int? {
  (east, north) = (key.x - @directory.keys[tile].x, key.y - @directory.keys[tile].y)
  if -1 <= east <= 1 and -1 <= north <= 1 { link_index(east, north) } else { none }
}

// A survey moves along its strip, so a point is usually in the last tile or one that touches it.
inline fn Tiling.reach(edit self, key: TileKey) -> TileId {
  claim @has_visited(old self, key.x, key.y, result)

  if @last != no_tile and @link_toward(@last, key) is some(link) {
    // Tiles that touch are always linked, so without a link the tile is new.
    tile = @linked(@last, link) else return @add_tile(key)
    if tile == @last { @visits.same_tile += 1 } else { @visits.by_link += 1 }
    return tile
  }

  tile = @directory.get(key) else return @add_tile(key)
  @visits.by_directory += 1
  tile
}

// Makes a tile, and links it both ways with each one that it touches.
fn Tiling.add_tile(edit self, key: TileKey) -> TileId {
  proved require not @keys().has(key)
  claim @has_visited(old self, key.x, key.y, result)

  links = @links_around(key)
  @visits.by_directory += 1
  tile = @directory.add(key)
  @tiles.push(unlinked)
  @tiles[tile].entered_from = @last
  link_both_ways(edit @tiles, links, tile)
  @tiles[tile].links[link_index(0, 0)] = tile

  // The earlier tiles only gain links to the new one.
  prove every other in 0..Int(tile) {
    is_linked(@tiles[other].links, @directory.keys[other], @directory.keys)
  } by {
    one_more_neighbor(
      (old @tiles)[other].links,
      @tiles[other].links,
      other,
      links,
      key,
      old @directory.keys,
    )
  }

  tile
}

// Returns the links of a tile that's yet to be made.
inline fn Tiling.links_around(self, key: TileKey) -> [TileId; 9] {
  proved require not @keys().has(key)
  claim is_linked(result, key, @keys())

  var links = [no_tile; 9]
  nearby = if @last == no_tile { none } else { @last }
  for i, (east, north) in directions {
    invariant links[link_index(0, 0)] == no_tile and every (x, y) in directions[..i] {
      is_link(links[link_index(x, y)], link_index(x, y), key, @keys())
    }

    links[link_index(east, north)] =
      @find_tile(TileKey { x: key.x + east, y: key.y + north }, nearby) else no_tile
  }

  links
}

// The link in the opposite direction is as far from the end as this one is from the start.
inline fn link_both_ways(edit tiles: [Tile], links: [TileId; 9], tile: TileId) {
  proved require tile < tiles.size, tiles[tile].links == unlinked.links, not links.has(tile)
  claim are_linked_both_ways(tiles, old tiles, links, tile, 9)

  for link in 0..9 {
    other = links[link]
    if other == no_tile { continue }
    tiles[tile].links[link] = other
    tiles[other].links[8 - link] = tile
  }
}

fn Tiling.slot_in(self, tile: TileId, x: Int, y: Int) -> Slot {
  claim result == (Int(tile) << (2 * @shift)) + offset_of(x, y, @shift)

  @first_slot(tile) + (within_tile(y, @shift) << @shift) + within_tile(x, @shift)
}

// The shift rounds down, so the tiles west and south of the origin are like all the others.
fn key_of(cell: Cell, shift: Shift) -> TileKey {
  TileKey { x: cell.x >> shift, y: cell.y >> shift }
}

fn within_tile(position: Int, shift: Shift) -> Int { position & ((1 << shift) - 1) }

fn link_index(east: Step, north: Step) -> Int { 3 * (north + 1) + east + 1 }
