// The mean of some floats, worked out exactly and rounded once.
//
// A running sum in floats would overflow on large scores, lose small ones, and depend on the order
// of the additions. An answer turns on whether two means tie, so even their last bits matter.

import big { Integer }

const significand_bits = 53

// The numbers add up to exactly `units` * 2^`exponent`.
pub type ExactMean { units: Integer, exponent: Int, count: Int } where count >= 1

pub fn ExactMean.of(number: F64) -> ExactMean {
  (fraction, exponent) = number.frexp()
  units = fraction.ldexp(significand_bits).to_int() else panic("a score is finite")
  ExactMean { units: Integer.from_int(units), exponent: exponent - significand_bits, count: 1 }
}

// Takes in all of the other's numbers.
pub fn ExactMean.merge(edit self, other: ExactMean) {
  @units = if other.exponent >= @exponent {
    @units.add(other.units.shl(other.exponent - @exponent))
  } else {
    other.units.add(@units.shl(@exponent - other.exponent))
  }

  @exponent = min(@exponent, other.exponent)
  @count += other.count
}

// Returns the float that's nearest to the mean.
pub fn ExactMean.rounded(self) -> F64 {
  count = Integer.from_int(@count)
  mean = if @exponent >= 0 {
    @units.shl(@exponent).divide_to_float(count)
  } else {
    @units.divide_to_float(count.shl(-@exponent))
  }

  mean else panic("a mean of finite numbers is finite")
}
