// The command line. The comments on `Options` and its fields are the text of `--help`.
import cli
import ./line_format { Extras }
import ./parts { Settings }
import ./tiling { TileSize }
import ./units { Area, Meters }

type Margin = Meters where it >= 0, "can't be negative"
type Edge = Meters where 0 < it <= 1_000_000_000, "must be from 0.001 to 1000000000"
type SquareMeters = Decimal(3)
type MinArea = SquareMeters where 0 <= it <= 1_000_000_000, "must be from 0 to 1000000000"

// Compares each survey of a tidal flat with the next, and reports patches of erosion and buildup.
// A survey is a text file with x y z, in meters, on each line. Name the earliest first.
pub data Options {
  surveys: List<cli.File>,
  error: Margin,        // ignore height differences up to this measuring error
  cell: Edge = 0.5,     // the length of a cell's edge
  spike: Margin = 0.3,  // reject a height that's more than this above or below all around it
  extra_columns: Bool,  // ignore any columns after x y z, in every survey
  min_area: MinArea?,   // only list patches of at least this many square meters
  season: Bool,         // compare just the first and last surveys, and add a history
  map: cli.File?,       // write every cell of the listed patches to this CSV file
  tile: TileSize = 8,   // cells along a tile's edge, which only affects speed and memory
  stats: Bool,          // also say how many tiles each survey took, and how they were found
} where surveys.size >= 2, "name at least two surveys"

pub Options is cli.Cli {
  surveys as "SURVEY",
  error as "--error METERS",
  cell as "--cell METERS",
  spike as "--spike METERS",
  min_area as "--min-area M2",
  map as "--map FILE",
  tile as "--tile CELLS"
}

pub fn Options.settings(self) -> Settings {
  Settings { cell_size: @cell.units, tile_size: @tile, spike_limit: @spike.units }
}

pub fn Options.extras(self) -> Extras {
  if @extra_columns { :ignored } else { :refused }
}

// The option's own units are thousandths of a square meter.
pub fn Options.min_square_mm(self) -> Area? { @min_area.map(area => Area(1000 * area.units)) }
