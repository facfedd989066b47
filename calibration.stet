// Chooses the threshold that keeps answers most specific within an error allowance.

part of specificity

pub type Rate = F64 where 0.0 <= it <= 1.0

// How many of the examples may be answered wrongly, as a count or as a share of them.
pub type Allowance = errors(Size) | rate(Rate)

// With no examples, any threshold would seem safe, and the boldest of all would be chosen.
pub data NoExamples {}

pub NoExamples is Shown {
  fn text(self) -> Text { "a threshold can't be chosen without examples" }
}

// Chooses the lowest threshold whose errors on the examples are within the allowance, and reports
// on it. That's negative infinity if even the deepest answers are within it.
pub fn calibrate(examples: [Example], allowance: Allowance) -> Report fails NoExamples {
  spec limit = allowance.max_errors(examples.size)

  claim fails == examples.is_empty()
  claim if succeeds {
    identical(result, evaluate(examples, result.threshold)) and result.errors <= limit
  }

  claim if succeeds {
    every other: Threshold {
      if examples.count(example => example.is_wrong_at(other)) <= limit {
        result.threshold <= other and every example in examples {
          example.depth_at(result.threshold) >= example.depth_at(other)
        }
      }
    }
  }

  if examples.is_empty() { fail NoExamples {} }

  // An example is wrong until the threshold reaches its first mistake. So the highest mistakes are
  // the ones to allow, and the threshold has to reach the highest of the rest.
  mistakes = examples.map(example => example.first_mistake).sorted()
  to_prevent = examples.size - allowance.max_errors(examples.size)
  threshold = if to_prevent > 0 { mistakes[to_prevent - 1] } else { lowest_threshold }
  prove every other: Threshold {
    examples.count(example => example.is_wrong_at(other))
      == mistakes.count(mistake => mistake > other)
  }

  proof sorted_cutoff(mistakes, to_prevent)
  evaluate(examples, threshold)
}

// Returns how many errors this allows among so many examples.
pub fn Allowance.max_errors(self, examples: Size) -> Size {
  claim match self {
    :errors(count) => result == count
    :rate(rate) => result <= examples
      and (result == 0 or F64(result) / F64(examples) <= rate)
      and (result == examples or F64(result + 1) / F64(examples) > rate)
  }

  match self {
    :errors(count) => count
    :rate(rate) => {
      // Multiplying would allow only 28 errors in 100 at a rate of 0.29, as the product rounds
      // down.
      examples.partition_point(count => F64(count + 1) / F64(examples) <= rate)
    }
  }
}

// A rate with up to four decimal places never allows more errors than it says, in exact arithmetic,
// and it allows every count that's under that.
pub proof fn a_rate_keeps_to_its_share(rate: Rate, in_ten_thousand: u16, examples: u32) {
  require in_ten_thousand <= 10_000, rate == F64(in_ten_thousand) / 1e4

  spec allowed = Allowance.rate(rate).max_errors(examples)

  claim allowed * 10_000 <= in_ten_thousand * examples <= (allowed + 1) * 10_000

  // In floats, this count is within the rate, and the next one is over it.
  if allowed > 0 {
    shares_keep_their_order(u32(allowed), examples, in_ten_thousand)
  }

  if allowed < examples {
    shares_keep_their_order(u32(allowed + 1), examples, in_ten_thousand)
  }
}

// A threshold leaves at most `size - to_prevent` of the sorted mistakes above it just if it reaches
// the last of the first `to_prevent`.
proof fn sorted_cutoff(mistakes: [Threshold], to_prevent: Int) {
  require every j in 0..mistakes.size {
    every i in 0..j { mistakes[i] <= mistakes[j] }
  }

  claim every threshold: Threshold {
    if 0 < to_prevent <= mistakes.size {
      (mistakes.count(mistake => mistake > threshold) <= mistakes.size - to_prevent)
        == (mistakes[to_prevent - 1] <= threshold)
    }
  }
}
