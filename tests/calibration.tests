import random
import specificity { Allowance, Example, NoExamples, Rate, Report, calibrate }
import /test/support { lowest_threshold }
import /test/trees { tree_of }
import ./worlds {
  examples_of, hiding_at_random, random_labeled, random_tree, report_by_answering,
  telling_thresholds,
}

// Examples in which the classifier picks "1" with these scores, and is wrong or right.
fn guesses(wrong: [F64], right: [F64]) -> List<Example> {
  tree = tree_of([none, 0, 0])
  wrong.map(score => tree.example([1.0, score, -9.0], "2"))
    + right.map(score => tree.example([1.0, score, -9.0], "1"))
}

test "each error that's allowed buys more specific answers" {
  examples = guesses(wrong: [0.6, 0.8], right: [0.5, 0.7, 0.9])
  expect calibrate(examples, :errors(0))
    == Report { threshold: 0.8, examples: 5, errors: 0, total_depth: 1 }
  expect calibrate(examples, :errors(1))
    == Report { threshold: 0.6, examples: 5, errors: 1, total_depth: 3 }
  expect calibrate(examples, :rate(0.39)) == calibrate(examples, :errors(1))
}

test "if every mistake is allowed, nothing holds an answer back" {
  examples = guesses(wrong: [-0.6, 0.8], right: [0.5])
  expect calibrate(examples, each(Allowance.errors(2), :errors(3), :errors(1 << 56), :rate(1.0)))
    == Report { threshold: lowest_threshold, examples: 3, errors: 2, total_depth: 3 }
}

test "mistakes that tie are prevented together, and the report has the true count" {
  report = calibrate(guesses(wrong: [0.7, 0.7, 0.7], right: [0.9]), :errors(2))
  expect report == Report { threshold: 0.7, examples: 4, errors: 0, total_depth: 1 }
}

test "a classifier that's certain and wrong gets only the root" {
  report = calibrate(guesses(wrong: [1.0], right: [1.0]), :rate(0.0))
  expect report == Report { threshold: 1.0, examples: 2, errors: 0, total_depth: 0 }
}

test "a rate allows what it says in decimal" {
  for examples in [1, 7, 100, 300, 1000] {
    for percent in 0..=100 {
      expect Allowance.rate(F64(percent) / 100.0).max_errors(examples) == percent * examples / 100
    }
  }
}

test "so does one with six places, among billions of examples" (drawn: u32, examples: u32) {
  millionths = Int(drawn) % 1_000_001
  expect Allowance.rate(F64(millionths) / 1e6).max_errors(examples)
    == millionths * examples / 1_000_000
}

test "a rate of a huge number of examples is counted at once" {
  expect Allowance.rate(0.05).max_errors(1_000_000_000_000_000) == 50_000_000_000_000
  expect Allowance.rate(1.0).max_errors(1 << 56) == 1 << 56
}

test "any rate of any number of examples is counted at once" (rate: Rate, drawn: u64) {
  examples = Int(drawn >> each(8, 24, 40, 56))
  allowed = Allowance.rate(rate).max_errors(examples)
  expect allowed == 0 or F64(allowed) / F64(examples) <= rate
  expect allowed == examples or F64(allowed + 1) / F64(examples) > rate
}

test "no examples, or a rate that isn't a share, is refused" {
  expect calibrate([], :errors(0)) fails NoExamples {}
  expect Rate.of(each(-0.1, 5.0, F64.nan())) is none
}

test "of all thresholds, none that's within the allowance is more specific" (seed: u64) {
  var rng = random.new(seed)
  var tree = random_tree(edit rng, 10)
  if each(false, true) { tree = hiding_at_random(edit rng, tree) }
  labeled = random_labeled(edit rng, tree)
  examples = examples_of(tree, labeled)
  reports = telling_thresholds(tree, labeled)
    .map(threshold => report_by_answering(tree, labeled, threshold))
  for limit in 0..=labeled.size {
    chosen = calibrate(examples, :errors(limit))
    expect chosen == report_by_answering(tree, labeled, chosen.threshold) and chosen.errors <= limit
    for other in reports.filter(report => report.errors <= limit) {
      expect chosen.threshold <= other.threshold and chosen.total_depth >= other.total_depth
    }
  }
}
