// What can be wrong with a survey's line, and the rules that more than one reader needs.
import ./batch { Point }
import ./units { Coordinate, PointHeight }

pub table Problem | message: Str {
  malformed       | "expected three numbers, x y z"
  empty_column    | "expected three numbers, x y z, but a tab leaves a column empty"
  split_number    | "expected three numbers, x y z, but a comma may be inside one"
  not_text        | "expected text, in lines that end with LF or CR LF"
  too_far         | "x and y must be within 1,000,000,000 m of 0"
  too_high_or_low | "a height must be from -500 m to 9,000 m"
}

// What becomes of a line that has more columns after its height.
pub type Extras = refused | ignored

// In a line with extra columns, a comma that doesn't separate all of x, y and z may be a decimal
// comma or a thousands separator.
pub fn may_split_number(comma_after_x: Bool, comma_after_y: Bool, comma_after_z: Bool) -> Bool {
  comma_after_x != comma_after_y or comma_after_z and not comma_after_y
}

// Any other byte in a comment, a header or an extra column may hide points. It could be a line
// ending of another kind, or the 0x00 or 0xff that a disk or a memory card gives for lost lines.
pub fn is_text(byte: u8) -> Bool { byte is '\t' | ' '..=0xfe }

pub fn checked_point(x: Int, y: Int, z: Int) -> Point {
  east = Coordinate.of(x) else fail Problem.too_far
  north = Coordinate.of(y) else fail Problem.too_far
  height = PointHeight.of(z) else fail Problem.too_high_or_low
  Point { x: east, y: north, height }
}
