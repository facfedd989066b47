// Lemmas about the values of floats, and about rounding to the nearest one.

part of floats

pub proof fn values_are_in_order(a: F64, b: F64) {
  require a.is_finite(), b.is_finite()

  claim (a <= b) == (exact(a) <= exact(b))

  bits_a = Int(a.bits() % sign_bit)
  bits_b = Int(b.bits() % sign_bit)
  magnitude_grows(bits_a, bits_b)
  magnitude_grows(bits_b, bits_a)
}

pub proof fn value_is_in_range(number: F64) {
  require number.is_finite()

  claim exact(number).abs() <= largest()

  prove Int(number.bits() % sign_bit) <= largest_bits

  magnitude_grows(Int(number.bits() % sign_bit), largest_bits)
}

pub proof fn factor_keeps_order(factor: Int, a: Int, b: Int) {
  require factor > 0

  claim (a <= b) == (factor * a <= factor * b)
}

proof fn magnitude_grows(low: Int, high: Int) {
  claim if 0 <= low < high { magnitude(low) < magnitude(high) }

  if 0 <= low < high {
    low_scale = max(low / leading_one - 1, 0)
    high_scale = max(high / leading_one - 1, 0)
    low_digits = low - low_scale * leading_one
    magnitude_of_parts(low_digits, low_scale)
    if low_scale < high_scale { big.power_of_two_is_monotonic(low_scale + 1, high_scale) }
  }
}

// Digits that have been rounded up to 2^53 carry into the exponent, and are still worth the same.
proof fn magnitude_of_parts(digits: Int, scale: Int) {
  require scale >= 0, 0 <= digits <= 2 * leading_one, scale == 0 or digits >= leading_one

  claim magnitude(scale * leading_one + digits) == digits * power(2, scale)
}

proof fn scale_fits(
  digits: Int,
  length: Int,
  exponent: Int,
  count: Int,
  count_length: Int,
  scale: Int,
) {
  require length >= 1, power(2, length - 1) <= digits < power(2, length)
  require count_length >= 1, power(2, count_length - 1) <= count < power(2, count_length)
  require exponent >= 0, scale == max(length + exponent - count_length - 53, 0)

  claim digits * power(2, exponent) < 4 * leading_one * (count * power(2, scale)) by {
    big.exponents_add(2, length, exponent)
    big.power_of_two_is_monotonic(length + exponent, 54 + (count_length - 1 + scale))
    big.exponents_add(2, 54, count_length - 1 + scale)
    big.exponents_add(2, count_length - 1, scale)
  }

  claim if scale > 0 {
    leading_one * (count * power(2, scale)) <= digits * power(2, exponent)
  }
}

proof fn scale_is_in_range(total: Int, count: Int, scale: Int) {
  require count >= 1, total <= count * largest()
  require scale <= 0 or leading_one * (count * power(2, scale)) <= total

  claim scale <= 2045

  if scale > 0 {
    magnitude_grows(largest_bits, scale * leading_one + leading_one)
  }
}

proof fn common_power_cancels(
  digits: Int,
  exponent: Int,
  divisor: Int,
  scale: Int,
  quotient: Int,
  remainder: Int,
) {
  spec top = digits * power(2, exponent + 1 - scale)
  spec bottom = divisor * power(2, scale - exponent - 1)
  spec total = digits * power(2, exponent)
  spec whole = divisor * power(2, scale)

  require digits >= 0, exponent >= 0, divisor >= 1, scale >= 0
  require quotient == top / bottom, remainder == top % bottom

  claim quotient * whole <= 2 * total < (quotient + 1) * whole
  claim if remainder == 0 { quotient * whole == 2 * total }

  common = power(2, min(exponent + 1, scale))

  // The two fractions differ only by that factor.
  prove 2 * total == top * common and whole == bottom * common
}

proof fn halves_round_to_nearest(
  total: Int,
  whole: Int,
  halves: Int,
  step: Int,
  rounded: Int,
  gap: Int,
) {
  require whole > 0, halves * whole <= 2 * total < (halves + 1) * whole
  require step == 2 or step == 4, 2 * gap == step * whole
  require -step <= 2 * (halves - step * rounded) <= step
  require 2 * (halves - step * rounded) < step or halves * whole == 2 * total

  claim 2 * (rounded * gap - total).abs() <= gap
  claim (halves >= 2 * leading_one) == (leading_one * whole <= total)
  claim (halves >= 4 * leading_one) == (2 * leading_one * whole <= total)
}

// A float at this scale or a larger one is a multiple of 2^scale, and one at a smaller scale is
// further off than the lowest at this one.
proof fn nearest_at_its_scale_is_nearest(digits: Int, scale: Int, total: Int, count: Int) {
  spec gap = count * power(2, scale)

  require count >= 1, scale >= 0, 0 <= digits <= 2 * leading_one
  require scale == 0 or (digits >= leading_one and leading_one * gap <= total)
  require 2 * (digits * gap - total).abs() <= gap

  claim are_nearest_bits(scale * leading_one + digits, total, count)

  magnitude_of_parts(digits, scale)
  prove count * magnitude(scale * leading_one + digits) == digits * gap
  prove every other in 0..=largest_bits {
    (digits * gap - total).abs() <= (count * magnitude(other) - total).abs()
  } by {
    other_scale = max(other / leading_one - 1, 0)
    other_digits = other - other_scale * leading_one
    if other_scale >= scale {
      multiple = other_digits * power(2, other_scale - scale)
      big.exponents_add(2, other_scale - scale, scale)
      prove count * magnitude(other) == multiple * gap
      no_multiple_is_nearer(digits, multiple, gap, total)
    } else {
      magnitude_grows(other, scale * leading_one + leading_one)
    }
  }
}

proof fn no_multiple_is_nearer(best: Int, other: Int, gap: Int, total: Int) {
  require gap > 0, 2 * (best * gap - total).abs() <= gap

  claim (best * gap - total).abs() <= (other * gap - total).abs()
}

proof fn nearest_is_finite(bits: Int, total: Int, count: Int) {
  require count >= 1, total <= count * largest(), are_nearest_bits(bits, total, count)

  claim bits <= largest_bits

  magnitude_grows(largest_bits, bits)
}
