// Rounds numbers as they're printed, and refuses if an error in one could change what's printed.
import printf

// A number to four places, as a count of ten-thousandths. No game has more than 6,000 runs.
pub type Figure = i32

pub const per_unit = 10_000

// An answer is too near a tie to be settled, given how far off it might be.
pub data TooClose {}

// Rounds to the nearest whole number after multiplying by `scale`. A half goes away from zero.
// `error` is how far off the amount might be, and if that's 0, this never fails.
fn scaled(amount: F64, scale: F64, error: F64) -> Figure {
  claim if succeeds and scale == 1e4 { stands_for(result, amount) and result == nearest(amount) }

  product = amount.abs() * scale
  whole = i32(product.to_int() else panic("runs and chances are finite"))
  past_half = product - (F64(whole) + 0.5)
  if past_half.abs() < error * scale { fail TooClose {} }

  // If the product is just a half, what matters is which way it was rounded to get there.
  is_up = if past_half == 0.0 {
    amount.abs().mul_add(scale, -product) >= 0.0
  } else {
    past_half > 0.0
  }

  size = whole + i32(Int(is_up))
  if amount < 0.0 { -size } else { size }
}

// The figure is the nearest to the amount, or either of two that are all but tied.
pub spec fn stands_for(figure: Figure, amount: F64) -> Bool {
  amount.abs() <= 3e9 and (F64(figure) - amount * 1e4).abs() <= 0.500_01
}

// Says just which figure that is, even in a tie.
pub spec fn nearest(amount: F64) -> Int {
  if amount < 0.0 { -nearest_size(amount.abs()) } else { nearest_size(amount.abs()) }
}

spec fn nearest_size(size: F64) -> Int {
  product = size * 1e4
  whole = product.to_int() else return 0
  past_half = product - (F64(whole) + 0.5)
  whole + Int(past_half > 0.0 or (past_half == 0.0 and size.mul_add(1e4, -product) >= 0.0))
}

pub fn rounded(amount: F64, error: F64) -> Figure {
  claim if succeeds { stands_for(result, amount) and result == nearest(amount) }

  scaled(amount, F64(per_unit), error)
}

// A gain is never printed as a loss, however small it is.
pub proof fn keeps_order(before: F64, after: F64) {
  require -3e9 <= before <= after <= 3e9
  claim nearest(before) <= nearest(after)

  if before >= 0.0 { sizes_keep_order(before.abs(), after.abs()) }
  if after < 0.0 { sizes_keep_order(after.abs(), before.abs()) }
}

proof fn sizes_keep_order(small: F64, large: F64) {
  require 0.0 <= small <= large <= 3e9
  claim nearest_size(small) <= nearest_size(large)

  spec (low, high) = (small * 1e4, large * 1e4)
  prove low <= high
  prove small.mul_add(1e4, -low) <= large.mul_add(1e4, -low)
  spec (below, above) = (low.to_int() else 0, high.to_int() else 0)
  prove below <= above
  prove low - (F64(below) + 0.5) <= high - (F64(below) + 0.5)
}

// The difference from a gain or a tie is never printed as negative.
pub proof fn keeps_sign(difference: Figure, before: F64, after: F64) {
  require stands_for(difference, after - before), before.abs() <= 3e9, after.abs() <= 3e9
  require before <= after or before - after < 1e-8
  claim difference >= 0
}

// Writes a chance to four significant digits, as "%.4g" does. If it has an error, which is relative
// to its size, it has to be under 0.00001.
pub fn significant(chance: F64, error: F64) -> Text {
  require error == 0.0 or 0.0 <= chance < 1e-5

  if chance == 0.0 { return "0" }
  if error == 0.0 { return printf.format_double(chance, 'g', 4) }

  var mantissa = chance, zeros = 0
  while mantissa < 1.0 { (mantissa, zeros) = (mantissa * 10.0, zeros + 1) }
  var digits = Int(scaled(mantissa, 1000.0, mantissa * error))
  if digits == 10_000 { (digits, zeros) = (1000, zeros - 1) }

  var text = "{digits / 1000}"
  if digits % 1000 > 0 { text.push('.') }
  while digits % 1000 > 0 {
    digits = digits % 1000 * 10
    text.add_int(digits / 1000)
  }

  text.add(if zeros < 10 { "e-0" } else { "e-" })
  text.add_int(zeros)
  text
}
