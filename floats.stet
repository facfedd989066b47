// What a float is worth exactly, and which float is nearest to a fraction.
//
// Every finite float is a whole number of the smallest one, 2^-1074, so that's the unit here.

import big { Integer, Nat, power }

part proofs/rounding

const sign_bit: u64 = 1 << 63
const leading_one = 1 << 52
const largest_bits = 0x7fef_ffff_ffff_ffff

pub type Finite = F64 where it.is_finite()
pub type Exponent = Int where 0 <= it <= 2045

// Splits a float into `digits` and an `exponent`, so that it's digits * 2^exponent units.
pub fn split(number: Finite) -> (Int, Exponent) {
  claim exact(number) == result.0 * power(2, result.1)

  bits = Int(number.bits() % sign_bit)
  exponent = max(bits / leading_one - 1, 0)
  digits = bits - exponent * leading_one
  (if number.bits() >= sign_bit { -digits } else { digits }, exponent)
}

pub fn to_units(number: Finite) -> Integer {
  claim result.value() == exact(number)

  (digits, exponent) = split(number)
  Integer.from_int(digits).shl(exponent)
}

// Returns the float that's nearest to digits * 2^exponent / count units, or the even one of two.
// `Integer.divide_to_float` does the same job, but has no claims for a proof to build on.
pub fn nearest(digits: Integer, exponent: Exponent, count: Size) -> Finite {
  spec total = digits.value() * power(2, exponent)

  proved require count >= 1 and total.abs() <= count * largest()

  claim is_nearest(result, total, count)

  bits = nearest_bits(digits.magnitude, exponent, count)
  proof nearest_is_finite(bits, total.abs(), count)
  F64.from_bits(u64(bits) + if digits.negative { sign_bit } else { 0 })
}

fn nearest_bits(digits: Nat, exponent: Exponent, count: Size) -> Int {
  spec total = digits.value() * power(2, exponent)

  proved require count >= 1 and total <= count * largest()

  claim are_nearest_bits(result, total, count)

  if digits.is_zero() { return 0 }
  divisor = Nat.from_u64(u64(count))

  // At this scale the quotient has 53 or 54 bits, unless it's too small for that.
  var scale = max(digits.bit_length() + exponent - divisor.bit_length() - 53, 0)
  proof scale_fits(
    digits.value(),
    digits.bit_length(),
    exponent,
    count,
    divisor.bit_length(),
    scale,
  )
  proof scale_is_in_range(total, count, scale)
  (halves, is_exact) = count_halves(digits, exponent, divisor, scale)

  // Round to 53 bits, by dropping the half, and one more bit if there are 54.
  spec whole = count * power(2, scale)
  step = if halves < 4 * leading_one { 2 } else { 4 }
  if step == 4 { scale += 1 }
  prove 2 * (count * power(2, scale)) == step * whole
  var rounded = halves / step
  rest = halves % step
  if 2 * rest > step or (2 * rest == step and (not is_exact or rounded % 2 == 1)) { rounded += 1 }

  proof halves_round_to_nearest(total, whole, halves, step, rounded, count * power(2, scale))
  proof nearest_at_its_scale_is_nearest(rounded, scale, total, count)
  proof scale_is_in_range(total, count, scale)
  scale * leading_one + rounded
}

// Returns how many halves of 2^scale there are in digits * 2^exponent / divisor, and whether that
// leaves nothing over.
fn count_halves(digits: Nat, exponent: Exponent, divisor: Nat, scale: Exponent) -> (Int, Bool) {
  spec total = digits.value() * power(2, exponent)
  spec whole = divisor.value() * power(2, scale)

  proved require divisor.value() >= 1 and total < 4 * leading_one * whole

  claim 0 <= result.0 < 8 * leading_one
  claim result.0 * whole <= 2 * total < (result.0 + 1) * whole
  claim if result.1 { result.0 * whole == 2 * total }

  shift = exponent + 1 - scale
  division = if shift >= 0 {
    digits.shl(shift).long_div_rem(divisor)
  } else {
    digits.long_div_rem(divisor.shl(-shift))
  }

  found = division else never
  proof common_power_cancels(
    digits.value(),
    exponent,
    divisor.value(),
    scale,
    found.quotient.value(),
    found.remainder.value(),
  )
  proof factor_keeps_order(whole, 8 * leading_one, found.quotient.value())
  (Int(found.quotient.to_u64() else never), found.remainder.is_zero())
}

// A finite float's value in units, as IEEE 754 defines it from the bits.
pub spec fn exact(number: F64) -> Int {
  opaque

  size = magnitude(Int(number.bits() % sign_bit))
  if number.bits() >= sign_bit { -size } else { size }
}

spec fn magnitude(bits: Int) -> Int {
  opaque

  claim if bits >= 0 { result >= 0 }

  exponent = max(bits / leading_one - 1, 0)
  (bits - exponent * leading_one) * power(2, exponent)
}

// The value of the largest finite float.
pub spec fn largest() -> Int { magnitude(largest_bits) }

// Whether no finite float is nearer than this one to `total / count`.
pub spec fn is_nearest(number: F64, total: Int, count: Int) -> Bool {
  opaque

  every other: Finite {
    (count * exact(number) - total).abs() <= (count * exact(other) - total).abs()
  }
}

spec fn are_nearest_bits(bits: Int, total: Int, count: Int) -> Bool {
  bits >= 0 and every other in 0..=largest_bits {
    (count * magnitude(bits) - total).abs() <= (count * magnitude(other) - total).abs()
  }
}
