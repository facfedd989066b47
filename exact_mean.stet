// The mean of some floats, worked out exactly and rounded once.
//
// A running sum in floats would overflow on large scores, lose small ones, and depend on the order
// of the additions. An answer turns on whether two means tie, so even their last bits matter.

import big { Integer, power }
import ./floats { Exponent, Finite, exact, is_nearest }

// The largest Size.
pub const max_count = 1 << 56

// Any exponent is right for a zero. This is 0.5's, which keeps a sum with ordinary scores short.
const exponent_for_zero = 1021

pub type ExactMean { digits: Integer, exponent: Exponent, pub readonly count: Size }
  where count >= 1
  // The mean is within the range of the finite floats.
  claim (@digits.value() * power(2, @exponent)).abs() <= @count * floats.largest()

// What the numbers' `exact` values add up to.
pub spec fn ExactMean.total(self) -> Int { @digits.value() * power(2, @exponent) }

pub fn ExactMean.of(number: Finite) -> ExactMean {
  claim result.total() == exact(number) and result.count == 1

  (digits, exponent) = floats.split(number)
  proof floats.value_is_in_range(number)
  ExactMean {
    digits: Integer.from_int(digits),
    exponent: if digits == 0 { exponent_for_zero } else { exponent },
    count: 1,
  }
}

// Takes in all of the other's numbers.
pub fn ExactMean.merge(edit self, other: ExactMean) {
  proved require @count + other.count <= max_count

  claim @total() == (old self).total() + other.total() and @count == old @count + other.count

  spec total = @total() + other.total()
  proof big.exponents_add(2, (@exponent - other.exponent).abs(), min(@exponent, other.exponent))
  @digits = if other.exponent >= @exponent {
    @digits.add(other.digits.shl(other.exponent - @exponent))
  } else {
    other.digits.add(@digits.shl(@exponent - other.exponent))
  }

  @exponent = min(@exponent, other.exponent)
  @count += other.count
  prove @digits.value() * power(2, @exponent) == total
}

// Returns the float that's nearest to the mean.
pub fn ExactMean.rounded(self) -> Finite {
  claim is_nearest(result, @total(), @count)

  floats.nearest(@digits, @exponent, @count)
}
