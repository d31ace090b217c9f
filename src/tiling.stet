// Lays out the cells of an unbounded plane in square tiles, which are made as they're needed.
//
// A tiling holds no heights. It gives each cell of each tile a *slot*, which is an index into
// whatever lists its owner keeps. A tile's slots are consecutive, in rows from south to north.
import ./directory { Directory, TileId, TileKey }

// A cell's position, counted in cells east and north of the origin.
pub data Cell { x: Int, y: Int }

pub type Slot = Size

// The number of cells along a tile's edge.
pub type TileSize = Int where it is 1 | 2 | 4 | 8 | 16 | 32 | 64, "must be a power of two up to 64"

pub type Shift = Int where 0 <= it <= 6

// A move of at most one cell, or one tile, along an axis.
pub type Step = Int where -1 <= it <= 1

pub const directions: [(Step, Step); 8] = [
  (-1, 0),
  (1, 0),
  (0, -1),
  (0, 1),
  (-1, -1),
  (1, -1),
  (-1, 1),
  (1, 1),
]

// `links` has the three-by-three block of tiles around this one, in the order of `link_index`.
// `entered_from` was the last tile used when this one was made.
type Tile { key: TileKey, links: [TileId?; 9], entered_from: TileId? }

// How many points found their tile in each way.
pub data Visits { same_tile: Int = 0, by_link: Int = 0, by_directory: Int = 0 }

pub type Tiling {
  pub readonly shift: Shift,
  directory: Directory,
  tiles: List<Tile>,
  last: TileId?,
  pub readonly visits: Visits,
}

pub fn Tiling.new(size: TileSize) -> Tiling {
  Tiling {
    shift: size.bit_width() - 1,
    directory: Directory.new(),
    tiles: [],
    last: none,
    visits: Visits {},
  }
}

pub fn Tiling.tile_count(self) -> Size { @tiles.size }

pub fn Tiling.slots_per_tile(self) -> Size { 1 << (2 * @shift) }

pub fn Tiling.first_slot(self, tile: TileId) -> Slot { Int(tile) << (2 * @shift) }

pub fn Tiling.slot_count(self) -> Size { @tiles.size * @slots_per_tile() }

// Returns the cell's slot, and makes its tile if there's none yet.
pub inline fn Tiling.place(edit self, cell: Cell) -> Slot {
  tile = @visit(key_of(cell, @shift))
  @slot_in(tile, cell.x, cell.y)
}

// Returns a point's tile, and makes it if there's none yet.
pub inline fn Tiling.visit(edit self, key: TileKey) -> TileId {
  tile = @reach(key)
  @last = tile
  tile
}

// Counts points that the caller has seen to be in the last tile used.
pub fn Tiling.stay(edit self, points: Int) { @visits.same_tile += points }

// Has the effect of placing all the points that `later` was given, and returns where its tiles are
// here. Only the first visit to each could have gone differently, so just those are made again.
pub fn Tiling.absorb(edit self, later: Tiling) -> List<TileId> {
  var ids = List<TileId>()
  for tile in later.tiles {
    if tile.entered_from is some(previous) { @last = ids[previous] }
    ids.push(@visit(tile.key))
  }

  if later.last is some(last) { @last = ids[last] }
  @visits.same_tile += later.visits.same_tile
  @visits.by_link += later.visits.by_link
  @visits.by_directory += later.visits.by_directory - later.tiles.size
  ids
}

// Returns the cell's slot, if its tile has been made.
pub fn Tiling.find(self, cell: Cell) -> Slot? {
  @slot_in(try @directory.get(key_of(cell, @shift)), cell.x, cell.y)
}

// Returns a tile, if it has been made. That takes no lookup if it touches `nearby`.
pub inline fn Tiling.find_tile(self, key: TileKey, nearby: TileId?) -> TileId? {
  if nearby is some(tile) {
    (east, north) = (key.x - @tiles[tile].key.x, key.y - @tiles[tile].key.y)
    if -1 <= east <= 1 and -1 <= north <= 1 { return @tiles[tile].links[link_index(east, north)] }
  }

  @directory.get(key)
}

// Returns a bit for each of 64 slots, from a tile's first on, that's at the west end of a row.
pub fn Tiling.row_starts(self) -> u64 {
  var bits = u64(0)
  for k in 0..64 by 1 << @shift { bits |= u64(1) << k }
  bits
}

pub fn Tiling.key_at(self, slot: Slot) -> TileKey { @tiles[slot >> (2 * @shift)].key }

pub fn Tiling.cell_at(self, slot: Slot) -> Cell {
  key = @key_at(slot)
  Cell {
    x: (key.x << @shift) + within_tile(slot, @shift),
    y: (key.y << @shift) + within_tile(slot >> @shift, @shift),
  }
}

// Returns the slot of a cell that touches this one, if its tile has been made. It follows a link
// across a tile's edge, and never needs the directory.
pub inline fn Tiling.neighbor(self, slot: Slot, east: Step, north: Step) -> Slot? {
  x = within_tile(slot, @shift) + east
  y = within_tile(slot >> @shift, @shift) + north
  tile = try @tiles[slot >> (2 * @shift)].links[link_index(x >> @shift, y >> @shift)]
  @slot_in(tile, x, y)
}

// A survey moves along its strip, so a point is usually in the last tile or one that touches it.
inline fn Tiling.reach(edit self, key: TileKey) -> TileId {
  if @last is some(last) {
    east = key.x - @tiles[last].key.x
    north = key.y - @tiles[last].key.y
    if east == 0 and north == 0 {
      @visits.same_tile += 1
      return last
    }

    if -1 <= east <= 1
        and -1 <= north <= 1
        and @tiles[last].links[link_index(east, north)] is some(linked) {
      @visits.by_link += 1
      return linked
    }
  }

  @visits.by_directory += 1
  @directory.get(key) else @add_tile(key)
}

// Makes a tile, and links it both ways with each one that it touches.
fn Tiling.add_tile(edit self, key: TileKey) -> TileId {
  tile = TileId(@tiles.size)
  var links: [TileId?; 9] = [none; 9]
  links[link_index(0, 0)] = tile
  for (east, north) in directions {
    other = @directory.get(TileKey { x: key.x + east, y: key.y + north }) else continue
    links[link_index(east, north)] = other
    @tiles[other].links[link_index(-east, -north)] = tile
  }

  @tiles.push(Tile { key, links, entered_from: @last })
  @directory.add(key, tile)
  tile
}

fn Tiling.slot_in(self, tile: TileId, x: Int, y: Int) -> Slot {
  @first_slot(tile) + (within_tile(y, @shift) << @shift) + within_tile(x, @shift)
}

// The shift rounds down, so the tiles west and south of the origin are like all the others.
fn key_of(cell: Cell, shift: Shift) -> TileKey {
  TileKey { x: cell.x >> shift, y: cell.y >> shift }
}

// No two cells share a tile and a position in it, for any size of tile.
pub proof fn tile_and_offset_give_the_cell(cell: Cell, shift: Shift) {
  claim key_of(cell, shift).x * (1 << shift) + within_tile(cell.x, shift) == cell.x
  claim key_of(cell, shift).y * (1 << shift) + within_tile(cell.y, shift) == cell.y
}

fn within_tile(position: Int, shift: Shift) -> Int { position & ((1 << shift) - 1) }

fn link_index(east: Step, north: Step) -> Int { 3 * (north + 1) + east + 1 }
