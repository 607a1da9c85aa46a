// Rounds a float for a sheet. This works on the digits that the float prints with, and not on its
// binary value, so 1.000025 ends in a half even though it's stored as a little less.

// The least number that has more than six digits.
const too_long = 1_000_000

// Rounds to six significant digits, or to a whole number if more than six come before the point.
pub fn rounded(number: F64) -> F64 {
  (digits, exponent) = number.decimal_digits() else return number
  (kept, dropped) = round_digits(digits.abs(), max(-exponent, 0))
  F64.from_decimal(kept, exponent + dropped).copysign(number)
}

// The last `places` of `digits` come after the point. Returns the rounded digits, and how many were
// dropped from the end.
fn round_digits(digits: Int, places: Size) -> (Int, Size) {
  require digits >= 0
  spec count = result.1
  spec unit = 10.power(count)
  spec error = result.0 * unit - digits

  // No digit before the point is dropped, and six are kept unless more come before it.
  claim 0 <= count <= places
  claim count == places or digits < 1_000_000 * unit
  claim count == 0 or digits >= 100_000 * unit

  // It's the nearest number with that many digits, and a half goes up.
  claim 2 * error <= unit and 2 * error + unit > 0

  // The harm to rule out: a setting is shown wrong by more than 5 parts in a million.
  claim error.abs() * 200_000 <= digits

  var kept = digits, dropped = 0, next_digit = 0
  while kept >= too_long and dropped < places {
    decreases kept
    invariant kept * 10.power(dropped) <= digits < (kept + 1) * 10.power(dropped)

    // The last digit that was dropped says whether all of them come to a half.
    invariant (next_digit >= 5) == (2 * (digits - kept * 10.power(dropped)) >= 10.power(dropped))

    next_digit = kept % 10
    kept /= 10
    dropped += 1
  }

  (if next_digit >= 5 { kept + 1 } else { kept }, dropped)
}
