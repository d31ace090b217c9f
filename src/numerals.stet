// Writes numbers as text into a page of bytes, up to eight digits at a time.

// The most that one number takes, with the blanks that may be written after it.
pub const max_number_bytes = 32

const each_byte = u64(0x0101_0101_0101_0101)
const eight_digits = 100_000_000

// ".000" to ".999", as little-endian words.
const fractions: List<u32> = List.filled_by(1000, n => ".{n.zero_pad(3)}".bytes.load_le32(0))

// Each of these writes at `at`, and returns where its text ends. Up to seven blanks may follow.
pub inline fn put_int(edit page: [u8], at: Size, number: Int) -> Size {
  page[at] = '-'
  put_whole(edit page, at + Int(number < 0), u64(number.abs()))
}

// Writes a number of thousandths with three decimal places.
pub inline fn put_thousandths(edit page: [u8], at: Size, number: Int) -> Size {
  page[at] = '-'
  magnitude = u64(number.abs())
  dot = put_whole(edit page, at + Int(number < 0), magnitude / 1000)
  page.store_le32(dot, fractions[Int(magnitude % 1000)])
  dot + 4
}

pub inline fn int_size(number: Int) -> Int { Int(number < 0) + digit_count(u64(number.abs())) }

pub inline fn thousandths_size(number: Int) -> Int {
  Int(number < 0) + max(digit_count(u64(number.abs())), 4) + 1
}

inline fn digit_count(number: u64) -> Int { (number | 1).ilog10() + 1 }

inline fn put_whole(edit page: [u8], at: Size, number: u64) -> Size {
  if number >= eight_digits { return put_long(edit page, at, number) }

  digits = digits_of(number)
  zeros = (digits | (1 << 56)).trailing_zeros() / 8
  blanks = ' ' * each_byte
  page.store_le64(at, ((digits | ('0' * each_byte)) >> (8 * zeros)) | blanks)
  at + 8 - zeros
}

fn put_long(edit page: [u8], at: Size, number: u64) -> Size {
  end = put_whole(edit page, at, number / eight_digits)
  page.store_le64(end, digits_of(number % eight_digits) | ('0' * each_byte))
  end + 8
}

// Splits a number into fours, then pairs, and then eight digits, with the first in the low byte.
// The multipliers divide every field at once, by 100 and then by 10.
inline fn digits_of(number: u64) -> u64 {
  require number < eight_digits

  fours = (number / 10_000) | ((number % 10_000) << 32)
  hundreds = ((fours * 10_486) >> 20) & 0x0000_007f_0000_007f
  pairs = hundreds | ((fours - hundreds * 100) << 16)
  tens = ((pairs * 103) >> 10) & 0x000f_000f_000f_000f
  tens | ((pairs - tens * 10) << 8)
}
