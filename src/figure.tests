fn printed(amount: F64) -> Figure {
  i32(amount.to_fixed(4).replace(".", "").to_int() else panic("these are digits"))
}

test "a figure has the digits that the library prints, even beside a half" (count: u16, runs: u8) {
  half = F64(runs) + (F64(count) + 0.5) / 10_000.0
  for amount in [half, half.nextafter(0.0), half.nextafter(1e9), F64(count) / 32.0, half + 3e-5] {
    expect rounded(amount, 0.0) == printed(amount)
    expect rounded(-amount, 0.0) == -printed(amount)
  }
}

test "a figure is refused only if its error could change it" {
  expect rounded(each(0.12344999, 0.12345001, -0.12345, 0.03125), 1e-7) fails TooClose {}
  expect rounded(0.1234498, 1e-7) == 1234
  expect rounded(0.1234502, 1e-7) == 1235
  expect rounded(-1e-15, 1e-7) == 0
}

test "the margin around a half is the whole error" {
  expect rounded(each(0.123449901, 0.123450099), 1e-7) fails TooClose {}
  expect rounded(each(0.123449899, 0.123450101), 1e-7) succeeds

  // A small chance's error is relative, so here it's 9e-10 of the first digit's place.
  expect significant(each(9.0004999992e-20, 9.0005000008e-20), 1e-10) fails TooClose {}
  expect significant(each(9.000499999e-20, 9.000500001e-20), 1e-10) succeeds
}

test "a small chance is written as printf would" (digits: u16, zeros: u8) {
  for mantissa in [F64(digits) + 0.3, 9999.7, 1000.0, 1200.0, 1030.0] {
    chance = mantissa * 1e-10 * 0.1.powi(zeros)
    text = significant(chance, 1e-10) catch TooClose(_) { continue }
    expect text == printf.format_double(chance, 'g', 4)
  }

  expect significant(4.5031e-27, 1e-10) == "4.503e-27"
  expect significant(4.5035e-27, 1e-10) fails TooClose {}
}
