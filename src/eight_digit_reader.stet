// The eight-digit reader, which converts that many digits at a time.
//
// It gets the lines that the vector reader missed, such as those that are too long, have to be
// rounded or have a new shape. It takes one if x, y and z are plain decimals with a single blank,
// tab or comma between them. It gives up on anything else, and never rejects a line itself.
import ./line_format { Extras, is_text, may_split_number }

// The bytes that have to follow the start of a line. A number here has a sign, a dot and twice
// eight digits at most, so no read of one goes further.
const reach = 64

const each_byte = u64(0x0101_0101_0101_0101)
const ten_nanometers_per_meter = 100_000_000
const ten_nanometers_per_millimeter = 100_000

// The numbers are in millimeters, and `size` includes the line's ending.
pub data Line { x: Int, y: Int, z: Int, size: Int }

// Reads the line at the start of `text`.
pub inline fn read(text: [u8], extras: Extras) -> Line? {
  claim never panics
  claim if result is some(line) { 0 < line.size <= text.size and text[line.size - 1] == '\n' }

  if text.size < reach { return none }

  (x, x_end) = try read_number(text, 0)
  if text[x_end] is not ' ' | ',' | '\t' { return none }
  (y, y_end) = try read_number(text, x_end + 1)
  if text[y_end] is not ' ' | ',' | '\t' { return none }
  (z, z_end) = try read_number(text, y_end + 1)
  var end = z_end
  if extras == :ignored and text[end] is ' ' | ',' | '\t' {
    if may_split_number(text[x_end] == ',', text[y_end] == ',', text[z_end] == ',') { return none }
    end += try text[end..].find_where(byte => not is_text(byte))
  }

  end += Int(text[end] == '\r')
  if text.get(end) != '\n' { return none }
  Line { x, y, z, size: end + 1 }
}

// Returns the nearest millimeter, and where the number ends. If a run has more than eight digits,
// it stops at the ninth, and the caller then finds no separator.
inline fn read_number(text: [u8], start: Int) -> (Int, Int)? {
  is_negative = text[start] == '-'
  var at = start + Int(is_negative)
  (whole, whole_size) = try digit_run(text.load_le64(at))
  var magnitude = value_of(whole) * ten_nanometers_per_meter
  at += whole_size

  if text[at] == '.' {
    // Moving the digits back to the front pads them with zeros to eight places.
    (fraction, fraction_size) = try digit_run(text.load_le64(at + 1))
    magnitude += value_of(fraction >> (64 - 8 * fraction_size))
    at += 1 + fraction_size
  }

  exact = if is_negative { -magnitude } else { magnitude }
  ((exact + ten_nanometers_per_millimeter / 2).floor_div(ten_nanometers_per_millimeter), at)
}

// Finds the digits that a little-endian word of text starts with, if there are any. Returns their
// values, moved to the last bytes of a word of zeros, and how many there are.
inline fn digit_run(word: u64) -> (u64, Int)? {
  values = word ^ ('0' * each_byte)

  // Adding 118 sets a byte's top bit if it's 10 or more.
  not_digits = (((values & (0x7f * each_byte)) + 118 * each_byte) | values) & (0x80 * each_byte)
  size = not_digits.trailing_zeros() / 8
  if size == 0 { return none }
  (values <<% (64 - 8 * size), size)
}

// Joins eight digits, one in each byte, into pairs, then fours, and then one number.
inline fn value_of(digits: u64) -> Int {
  pairs = (digits *% 10 +% (digits >> 8)) & 0x00ff_00ff_00ff_00ff
  fours = (pairs *% 100 +% (pairs >> 16)) & 0x0000_ffff_0000_ffff
  Int((fours *% 10_000 +% (fours >> 32)) & 0xffff_ffff)
}
