// Rounds numbers as they're printed, and refuses if an error in one could change what's printed.
import printf

// A number to four places, as a count of ten-thousandths. No game has more than 6,000 runs.
pub type Figure = i32

pub const per_unit = 10_000

// An answer is too near a tie to be settled, given how far off it might be.
pub data TooClose {}

// Rounds to the nearest whole number after multiplying by `scale`. A half goes away from zero.
// `error` is how far off the amount might be, and if that's 0, this never fails.
fn scaled(amount: F64, scale: F64, error: F64) -> Figure {
  claim if succeeds and scale == 1e4 { stands_for(result, amount) }

  product = amount.abs() * scale
  whole = i32(product.to_int() else panic("runs and chances are finite"))
  past_half = product - F64(whole) - 0.5
  if past_half.abs() < error * scale { fail TooClose {} }

  // If the product is just a half, what matters is which way it was rounded to get there.
  is_up = if past_half == 0.0 {
    amount.abs().mul_add(scale, -product) >= 0.0
  } else {
    past_half > 0.0
  }

  size = whole + i32(Int(is_up))
  if amount < 0.0 { -size } else { size }
}

// The figure is the nearest to the amount, or either of two that are all but tied.
pub spec fn stands_for(figure: Figure, amount: F64) -> Bool {
  amount.abs() <= 3e9 and (F64(figure) - amount * 1e4).abs() <= 0.500_01
}

pub fn rounded(amount: F64, error: F64) -> Figure {
  claim if succeeds { stands_for(result, amount) }

  scaled(amount, F64(per_unit), error)
}

// A gain of half the last place is never printed as a loss.
pub proof fn keeps_order(low: Figure, high: Figure, before: F64, after: F64) {
  require stands_for(low, before), stands_for(high, after), after - before >= 0.00005
  claim low <= high
}

pub proof fn keeps_sign(difference: Figure, before: F64, after: F64) {
  require stands_for(difference, after - before), -3e9 <= before <= after <= 3e9
  claim difference >= 0
}

// Writes a chance to four significant digits, as "%.4g" does. If it has an error, which is relative
// to its size, it has to be under 0.00001.
pub fn significant(chance: F64, error: F64) -> Text {
  require error == 0.0 or 0.0 <= chance < 1e-5

  if chance == 0.0 { return "0" }
  if error == 0.0 { return printf.format_double(chance, 'g', 4) }

  var mantissa = chance, zeros = 0
  while mantissa < 1.0 { (mantissa, zeros) = (mantissa * 10.0, zeros + 1) }
  var digits = Int(scaled(mantissa, 1000.0, mantissa * error))
  if digits == 10_000 { (digits, zeros) = (1000, zeros - 1) }

  var text = "{digits / 1000}"
  if digits % 1000 > 0 { text.push('.') }
  while digits % 1000 > 0 {
    digits = digits % 1000 * 10
    text.add_int(digits / 1000)
  }

  text.add(if zeros < 10 { "e-0" } else { "e-" })
  text.add_int(zeros)
  text
}
