// Every length in the program is a whole number of millimeters, so that sums are exact and don't
// depend on the order of their terms.

// A million kilometers is more than any map projection needs.
pub const max_coordinate = 1_000_000_000_000

// No land is outside this range, which keeps a "no data" mark such as -999 from passing as ground.
pub const min_height = -500_000
pub const max_height = 9_000_000

pub type Coordinate = Int where -max_coordinate <= it <= max_coordinate

// A height as a survey may give it. No reader can pass on another.
pub type PointHeight = i32 where min_height <= it <= max_height

// A height in a calculation. Its range is wider so that it can be negated.
pub type Height = i32 where -max_height <= it <= max_height

// A later height minus an earlier one.
pub type Change = i32 where -2 * max_height <= it <= 2 * max_height

// The length of a cell's edge.
pub type CellSize = Int where 1 <= it <= max_coordinate

// In square millimeters.
pub type Area = Int where it >= 0

// A difference in height that's still acceptable.
pub type Tolerance = Int where it >= 0

// A length as people write it. Its `units` are millimeters.
pub type Meters = Decimal(3)

// A cell's height or a mark in its place, in a form that vector code can work on.
pub type Level = i32 where set_aside <= it <= max_height

pub const unmeasured = -max_height - 1

// While a survey is being built, this marks a cell whose tally is kept elsewhere.
pub const set_aside = -max_height - 2

pub fn height_of(level: Level) -> Height? {
  if level > unmeasured { level } else { none }
}
