// Rounds a float for a sheet. This works on the digits that the float prints with, and not on its
// binary value, so 1.000025 ends in a half even though it's stored as a little less.

// The least number that has more than six digits.
const too_long = 1_000_000

// Rounds to six significant digits, or to a whole number if more than six come before the point.
pub fn rounded(number: F64) -> F64 {
  (digits, exponent) = number.decimal_digits() else return number
  (kept, dropped) = round_digits(digits.abs(), max(-exponent, 0))
  F64.from_decimal(digits.sign() * kept, exponent + dropped)
}

// The last `places` of `digits` come after the point. Returns the rounded digits, and how many were
// dropped from the end.
fn round_digits(digits: Int, places: Int) -> (Int, Int) {
  require digits >= 0, places >= 0

  var kept = digits, dropped = 0, next_digit = 0
  while kept >= too_long and dropped < places {
    next_digit = kept % 10
    kept /= 10
    dropped += 1
  }

  (if next_digit >= 5 { kept + 1 } else { kept }, dropped)
}
