// Rounds numbers as they're printed, and refuses if an error in one could change what's printed.

// A number to four places, as a count of ten-thousandths. No game has more than 6,000 runs.
pub type Figure = i32

pub const per_unit = 10_000

// An answer is too near a tie to be settled, given how far off it might be.
pub data TooClose {}

// Rounds to the nearest whole number after multiplying by `scale`. A half goes away from zero.
// `error` is how far off the amount might be, and if that's 0, this never fails.
fn scaled(amount: F64, scale: F64, error: F64) -> Figure {
  product = amount.abs() * scale
  whole = i32(product.to_int() else panic("runs and chances are finite"))
  past_half = product - F64(whole) - 0.5
  if past_half.abs() < error * scale { fail TooClose {} }

  // If the product is just a half, what matters is which way it was rounded to get there.
  is_up = if past_half == 0.0 {
    amount.abs().mul_add(scale, -product) >= 0.0
  } else {
    past_half > 0.0
  }

  size = whole + i32(Int(is_up))
  if amount < 0.0 { -size } else { size }
}

pub fn rounded(amount: F64, error: F64) -> Figure { scaled(amount, F64(per_unit), error) }
