import ./batch { Point }
import ./general_reader
import ./units { PointHeight }

// The eight-digit reader leaves the last few lines of a text to the general one.
pub const padding = "#".repeat(64)

fn expect_readers_agree(line: [u8], extras: Extras = :refused) {
  taken = read(concat([line, "\n", padding]), extras) else return
  expect taken.size == line.size + 1
  point = general_reader.read_line(line, false, extras) catch problem {
    expect problem == :too_high_or_low and not -500_000 <= taken.z <= 9_000_000
    return
  }

  expect point == Point { x: taken.x, y: taken.y, height: PointHeight(taken.z) }
}

test "the eight-digit reader takes ordinary lines" {
  expect read("-12.5,300\t0.125\r\n{padding}", each(Extras.all))
    == Line { x: -12_500, y: 300_000, z: 125, size: 17 }

  longest = "-99999999.99999999"
  expect read("{longest} {longest} {longest}\r\n{padding}", :refused)?.size == 58

  export = "1,2,3,,갯벌 {"7".repeat(each(0, 100))}{each("\n", "\r\n")}"
  expect read("{export}{padding}", :ignored)
    == Line { x: 1000, y: 2000, z: 3000, size: export.size }
}

test "the eight-digit reader rounds as the general one does, at every length" {
  sign = each("", "-")
  for whole_size in 0..=10 {
    for fraction_size in 0..=10 {
      for pattern in ["9876543210", "0005000000", "0005000100", "9994999999", "9999999999"] {
        number = "{sign}{pattern[..whole_size]}.{pattern[..fraction_size]}"
        expect_readers_agree("{number} {number} 1")
        expect_readers_agree("{sign}{pattern[..whole_size]},1,{number}")
      }
    }
  }
}

test "the eight-digit reader agrees with the general one if any one byte is changed" {
  (first, second) = (each(" ", ","), each(" ", ","))
  original = "-285000.1235{first}41000001{second}-0.0005{each("", " 7,갯벌")}\r"
  extras = each(Extras.all)
  for at in 0..original.size {
    for byte in 0..256 {
      if byte == '\n' { continue }  // That would make two lines.
      var line = copy original.bytes
      line[at] = u8(byte)
      expect_readers_agree(line, extras)
    }
  }
}
