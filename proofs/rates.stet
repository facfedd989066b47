// Why a share of the examples can be compared with a rate in floats.

part of specificity

// If the two fractions differ at all, it's by more than rounding can hide.
proof fn shares_keep_their_order(errors: u32, examples: u32, in_ten_thousand: u16) {
  require 1 <= examples, errors <= examples, in_ten_thousand <= 10_000

  spec share = F64(errors) / F64(examples)
  spec rate = F64(in_ten_thousand) / 1e4

  claim if share <= rate { errors * 10_000 < in_ten_thousand * examples + 1 }
  claim if share > rate { errors * 10_000 > in_ten_thousand * examples - 1 }
}
