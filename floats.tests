const unit_exponent = -1074

test "a float's digits and exponent give it back" (number: Finite) {
  (digits, exponent) = split(number)
  expect F64(digits).ldexp(exponent + unit_exponent) == number
}

test split {
  -0.0                  => (0, 0)
  -5e-324               => (-1, 0)
  F64.smallest_normal() => (0x10_0000_0000_0000, 0)
  1.0                   => (0x10_0000_0000_0000, 1022)
  F64.max_value()       => (0x1f_ffff_ffff_ffff, 2045)
}

fn expect_same_as_big(digits: Integer, exponent: Exponent, count: Size) {
  expected = digits.shl(exponent).divide_to_float(Integer.from_int(count).shl(-unit_exponent))
  expect nearest(digits, exponent, count).bits() == expected.map(number => number.bits())
}

test "a fraction rounds as it does in `big`" (digits: i128, exponent: u16, more: u32) {
  expect_same_as_big(Integer.from_i128(digits), exponent % 1970, 1 + Int(more))
}

test "so do ties, and fractions on either side of a power of two" {
  for length in [0, 1, 52, 53, 54, 55, 130] {
    for count in 1..=6 {
      for offset in -26..=26 {
        digits = Integer.from_int(count).shl(length).add_int(offset)
        for exponent in [0, 1, 2, 1000] {
          expect_same_as_big(digits, exponent, count)
          expect_same_as_big(digits.neg(), exponent, count)
        }
      }
    }
  }
}
