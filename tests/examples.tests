import random
import specificity { Report, Threshold, UnknownLabel, evaluate }
import ./worlds {
  examples_of, hiding_at_random, pets, random_labeled, random_tree, report_by_answering,
  telling_thresholds, torn_between_terriers,
}

fn is_wrong(label: Str, threshold: Threshold) -> Bool {
  pets().example(torn_between_terriers, label).is_wrong_at(threshold)
}

test "the label and its ancestors are correct" {
  expect not is_wrong("Norfolk", each(0.1, 0.5, 0.9, 0.99))
}

test "an answer is wrong until the threshold reaches its first step away from the label" {
  expect is_wrong("Norwich", 0.41) and not is_wrong("Norwich", 0.42)
  expect is_wrong("cat", 0.1) and is_wrong("cat", 0.94) and not is_wrong("cat", 0.95)
}

test "an answer below the label is wrong" {
  expect is_wrong("dog", 0.5) and not is_wrong("dog", 0.8)
  expect is_wrong("animal", 0.9) and not is_wrong("animal", 0.95)
}

test "a report counts the errors and adds up the depths" {
  examples = ["Norfolk", "poodle", "cat"].map(label => pets().example(torn_between_terriers, label))
  expect evaluate(examples, 0.5)
    == Report { threshold: 0.5, examples: 3, errors: 2, total_depth: 6 }
  expect evaluate([], 0.5) == Report { threshold: 0.5, examples: 0, errors: 0, total_depth: 0 }
}

test "an example needs a known label and good scores" {
  expect pets().example(torn_between_terriers, "pug") fails UnknownLabel { label: "pug" }
  expect pets().example([1.0], "dog") fails specificity.ScoreError.wrong_count(8, 1)
  expect "{UnknownLabel { label: "pug" }}" == `the label "pug" isn't in the tree`
}

test "the label is checked before the scores" {
  expect pets().example([1.0], "wolf") fails UnknownLabel { label: "wolf" }
}

test "a report agrees with the answers at every threshold" (seed: u64) {
  var rng = random.new(seed)
  var tree = random_tree(edit rng, 10)
  if each(false, true) { tree = hiding_at_random(edit rng, tree) }
  labeled = random_labeled(edit rng, tree)
  examples = examples_of(tree, labeled)
  for threshold in telling_thresholds(tree, labeled) {
    expect evaluate(examples, threshold) == report_by_answering(tree, labeled, threshold)
  }
}
