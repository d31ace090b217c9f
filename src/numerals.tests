import ./units { Meters }

fn expect_usual_text(number: Int) {
  var page = [u8(' '); max_number_bytes]
  expect put_int(edit page, 0, number) == int_size(number)
  expect page[..] == "{number}".pad_end(max_number_bytes).bytes
    and int_size(number) == "{number}".size

  meters = "{Meters.units(number)}"
  expect put_thousandths(edit page, 0, number) == meters.size
  expect page[..] == meters.pad_end(max_number_bytes).bytes
    and thousandths_size(number) == meters.size
}

test "numbers are written in the usual way" (high: i32, low: i32) {
  expect_usual_text(low)
  expect_usual_text(Int(high) * low / 16)
}

test "so are those around each power of ten" {
  expect_usual_text(each(1, -1) * (10.pow(each(0..18)) + each(-1..=1)))
}

test "and every group of four digits" {
  for n in 0..10_000 { expect_usual_text(n * 10_001) }
}
