// A threshold that's saved as README.md shows, or rounded.

import json
import random
import specificity { Report, Threshold, calibrate, evaluate }
import /test/support { lowest_threshold }
import ./worlds { examples_of, hiding_at_random, pets, random_labeled, random_tree }

fn saved_and_read(threshold: Threshold) -> Threshold {
  json.decode<Threshold>(json.encode(threshold))
}

test "a threshold keeps its allowance if it's saved or rounded up, but not if it's rounded down" {
  examples = List.filled_by(100, at => {
    pets()
      .example_partial([("Norfolk", 1.0 / 3.0)], :sum, if at < 34 { "Norfolk" } else { "tabby" })
  })

  report = calibrate(examples, :rate(0.05))
  expect report.threshold == 0.3333333333333333 and report.errors == 0
  expect evaluate(examples, saved_and_read(report.threshold)) == report
  expect evaluate(examples, 0.333334).errors == 0
  expect evaluate(examples, 0.333333).errors == 66
}

test "a chosen threshold of negative infinity can be saved" {
  report = calibrate([pets().example_partial([("Norfolk", 0.5)], :sum, "Norfolk")], :errors(0))
  expect report == Report { threshold: lowest_threshold, examples: 1, errors: 0, total_depth: 3 }
  expect saved_and_read(report.threshold) == lowest_threshold
}

test "any threshold is read back bit for bit" (seed: u64) {
  var rng = random.new(seed)
  if Threshold.of(F64.from_bits(rng.next())) is some(threshold) {
    expect saved_and_read(threshold).bits() == threshold.bits()
  }
}

test "so are the extreme ones, with either sign" {
  size = each(0.0, 5e-324, 2.2250738585072014e-308, 1e21, F64.max_value(), F64.infinity())
  threshold = each(size, -size)
  expect saved_and_read(threshold).bits() == threshold.bits()
}

test "text that isn't a threshold is refused" {
  expect json.decode<Threshold>(each(`"NaN"`, "", "0.5 or so")) fails json.Error { .. }
}

test "any chosen threshold stays within its allowance when it's rounded up" (seed: u64) {
  var rng = random.new(seed)
  tree = hiding_at_random(edit rng, random_tree(edit rng, 10))
  examples = examples_of(tree, random_labeled(edit rng, tree))
  for limit in 0..=examples.size {
    chosen = calibrate(examples, :errors(limit)).threshold
    expect evaluate(examples, (chosen * 64.0).ceil() / 64.0).errors <= limit
  }
}
