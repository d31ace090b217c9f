// Writes numbers as text into a page of bytes, three digits at a time.

// The most that one number takes, with the blanks that may be written after it.
pub const max_number_bytes = 32

// These are little-endian words, from "0   " to "999 ", and from "000 " to "999 ".
const leading_groups: List<u32> = List.filled_by(1000, n => "{n}".pad_end(4).bytes.load_le32(0))
const full_groups: List<u32> = List.filled_by(1000, n => "{n.zero_pad(3)} ".bytes.load_le32(0))

// Each of these writes at `at`, and returns where its text ends. Up to three blanks may follow.
pub inline fn put_int(edit page: [u8], at: Size, number: Int) -> Size {
  page[at] = '-'
  put_whole(edit page, at + Int(number < 0), u64(number.abs()))
}

// Writes a number of thousandths with three decimal places.
pub inline fn put_thousandths(edit page: [u8], at: Size, number: Int) -> Size {
  page[at] = '-'
  magnitude = u64(number.abs())
  dot = put_whole(edit page, at + Int(number < 0), magnitude / 1000)
  page.store_le32(dot, (full_groups[Int(magnitude % 1000)] <<% 8) | '.')
  dot + 4
}

pub inline fn int_size(number: Int) -> Int { Int(number < 0) + digit_count(u64(number.abs())) }

pub inline fn thousandths_size(number: Int) -> Int {
  Int(number < 0) + max(digit_count(u64(number.abs())), 4) + 1
}

inline fn digit_count(number: u64) -> Int { (number | 1).ilog10() + 1 }

// Up to nine digits need no call.
inline fn put_whole(edit page: [u8], at: Size, number: u64) -> Size {
  if number < 1000 { return put_leading(edit page, at, number) }

  thousands = number / 1000
  end = if thousands < 1000 {
    put_leading(edit page, at, thousands)
  } else if thousands < 1_000_000 {
    put_group(edit page, put_leading(edit page, at, thousands / 1000), thousands % 1000)
  } else {
    put_long(edit page, at, thousands)
  }

  put_group(edit page, end, number % 1000)
}

fn put_long(edit page: [u8], at: Size, number: u64) -> Size { put_whole(edit page, at, number) }

inline fn put_leading(edit page: [u8], at: Size, group: u64) -> Size {
  page.store_le32(at, leading_groups[Int(group)])
  at + 1 + Int(group >= 10) + Int(group >= 100)
}

inline fn put_group(edit page: [u8], at: Size, group: u64) -> Size {
  page.store_le32(at, full_groups[Int(group)])
  at + 3
}
