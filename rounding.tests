fn written(number: F64) -> Text { "{rounded(number)}" }

test written {
  320.0                 => "320"
  0.123456              => "0.123456"
  -0.0                  => "0"
  180.0 * 1.1           => "198"
  -2.0 / 3.0            => "-0.666667"
  1.000025              => "1.00003"
  -1.000025             => "-1.00003"
  1.0000249999999997    => "1.00002"
  1.0000049             => "1"
  99.99996              => "100"
  123456.49             => "123456"
  999999.5              => "1000000"
  -1234566.5            => "-1234567"
  123456789.0           => "123456789"
  4503599627370495.5    => "4503599627370496"
  1.2345678e21          => "1.2345678e+21"
  F64.max_value()       => "1.7976931348623157e+308"
  1.23456789e-7         => "1.23457e-7"
  9.999996e-7           => "0.000001"
  F64.smallest_normal() => "2.22507e-308"
  5e-324                => "5e-324"
  F64.nan()             => "NaN"
  -F64.infinity()       => "-Infinity"
}

// Rounds as one would on paper, on the number written out in full.
fn by_hand(number: F64) -> Text {
  if not number.is_finite() { return "{number}" }
  if number < 0.0 { return "-{by_hand(-number)}" }

  in_full = number.without_exponent()
  (whole, fraction) = in_full.cut('.')
  all = "0{whole}{fraction else ""}"
  point = 1 + whole.size
  first = all.bytes.find_where(digit => digit != '0') else return "0"
  end = max(point, first + 6)
  if end >= all.size { return in_full }

  var digits = copy all.bytes[..end]
  if all[end] >= '5' {
    var at = end - 1
    while digits[at] == '9' {
      digits[at] = '0'
      at -= 1
    }

    digits[at] += 1
  }

  before = digits[..point].utf8_lossy()
  after = digits[point..].utf8_lossy()
  last = after.bytes.find_last_where(digit => digit != '0')
  "{before.to_int() else panic("not a number")}"
    + if last is some(at) { ".{after[..at + 1]}" } else { "" }
}

fn expect_rounded_well(number: F64) {
  shown = rounded(number)
  expect shown.without_exponent() == by_hand(number)

  // The harm to rule out is a setting that's read wrongly. Half of a sixth digit is at most 5 parts
  // in a million, and the rest allows for each float's own last bit.
  if number.is_finite() {
    expect (shown - number).abs() <= number.abs() * 5.000001e-6 + 5e-324
  }
}

test "any float is rounded as it would be by hand" (number: F64, bits: u64) {
  expect_rounded_well(number)
  expect_rounded_well(F64.from_bits(bits))
}

test "so are halves, carries and their neighbors, at every scale" {
  for exponent in -335..=305 {
    for digits in [1_000_005, 1_234_565, 1_999_995, 9_999_995, 12_345_649, -98_765_432_101] {
      number = F64.from_decimal(digits, exponent)
      for near in [number.nextafter(0.0), number, number.nextafter(number * 2.0)] {
        expect_rounded_well(near)
      }
    }
  }
}
