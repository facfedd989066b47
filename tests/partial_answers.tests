import random
import specificity { Answer, Filling, PairError, Report, Tree, UnknownLabel, calibrate }
import ./partial_model { Pairs, leaves, random_pairs, reconcile_slowly }
import ./worlds {
  hiding_at_random, is_at_or_above, lowest_threshold, pets, random_tenths, random_tree,
}

test "a higher threshold gives a broader answer" {
  expect [0.25, 0.5, 0.625, 0.75].map(limit => pets().answer_partial(leaves, :sum, limit).name)
    == ["Norfolk", "terrier", "dog", "animal"]
  expect pets().answer_partial(leaves, :sum, 0.5)
    == Answer { name: "terrier", position: 4, depth: 2, score: 0.625 }
  expect pets().answer_partial(leaves, :highest, 0.5).name == "animal"
}

test "an answer goes by the scores after adjusting and filling" {
  conflicting: Pairs = [("dog", 0.25), ("Norfolk", 0.75), ("cat", 0.125)]
  expect pets().answer_partial(conflicting, each(Filling.all), 0.25)
    == Answer { name: "Norfolk", position: 6, depth: 3, score: 0.5 }
  capped: Pairs = [("dog", 0.625), ("Norfolk", 0.5), ("Norwich", 0.375)]
  expect pets().answer_partial(capped, :sum, 0.5).name == "terrier"
  expect pets().answer_partial(capped, :highest, 0.5).name == "dog"
}

test "a category with no score is never an answer, and beats no negative score" {
  expect pets().answer_partial([("dog", 0.5)], each(Filling.all), lowest_threshold).name == "dog"
  expect pets().answer_partial([("cat", 0.5)], each(Filling.all), lowest_threshold).name == "cat"
  negative: Pairs = [("poodle", -2.0), ("tabby", -3.0)]
  expect pets().answer_partial(negative, :highest, lowest_threshold).name == "poodle"
  expect pets().answer_partial(negative, :highest, -2.0).name == "animal"
}

test "a category with no score makes no tie" {
  expect pets().answer_partial([("poodle", 0.0)], :sum, lowest_threshold).name == "poodle"
  expect pets().answer_partial([("poodle", -F64.max_value())], :highest, lowest_threshold).name
    == "poodle"
}

test "a tie that filling made stops an answer" {
  pairs: Pairs = [("Norfolk", 0.1), ("Norwich", 0.2), ("poodle", 0.3), ("tabby", 0.6)]
  expect pets().answer_partial(pairs, :sum, 0.0)
    == Answer { name: "animal", position: 0, depth: 0, score: 1.2 }
}

test "examples of all three kinds are calibrated together" {
  examples = [
    pets().example_partial(leaves, :sum, "Norwich"),
    pets().example_partial([("Norfolk", 0.5), ("tabby", 0.25)], :highest, "poodle"),
    pets().example([1.0, 0.875, 0.125, 0.75, 0.0, 0.0, 0.0, 0.0], "tabby"),
  ]

  expect calibrate(examples, :errors(0))
    == Report { threshold: 0.5, examples: 3, errors: 0, total_depth: 4 }
  expect calibrate(examples, :errors(1))
    == Report { threshold: 0.375, examples: 3, errors: 1, total_depth: 7 }
  expect calibrate(examples, :errors(2))
    == Report { threshold: lowest_threshold, examples: 3, errors: 2, total_depth: 8 }
}

test "bad pairs and an unknown label are refused" {
  expect pets().answer_partial([], :sum, 0.5) fails :no_pairs
  expect pets().example_partial([("dog", -1.0)], :sum, "dog") fails PairError.below_zero("dog")
  expect pets().example_partial(leaves, :sum, "wolf") fails UnknownLabel { label: "wolf" }
  expect pets().example_partial([], :sum, "wolf") fails UnknownLabel { label: "wolf" }
}

test "a log probability of negative infinity is refused, but its category can be left out" {
  pairs: Pairs = [("Norfolk", -0.5), ("Norwich", -2.0), ("tabby", -F64.infinity())]
  expect pets().answer_partial(pairs, :highest, -1.0) fails :not_finite("tabby")
  expect pets().answer_partial(pairs.filter(pair => pair.1.is_finite()), :highest, -1.0)
    == Answer { name: "Norfolk", position: 6, depth: 3, score: -0.5 }
}

fn descend_slowly(tree: Tree, scores: [F64?], threshold: F64, from: Int) -> Int {
  var children = List<(F64, Int)>()
  for at, node in tree.nodes {
    if node.parent == from and scores[at] is some(score) { children.push((score, at)) }
  }

  (best, child) = children.max_by(entry => entry.0) else return from
  if best <= threshold or children.count(entry => entry.0 == best) > 1 { return from }
  below = descend_slowly(tree, scores, threshold, child)
  if tree.hidden[below] { from } else { below }
}

test "answers and examples follow the model toward the root" (seed: u64, filling: Filling) {
  var rng = random.new(seed)
  var tree = random_tree(edit rng, 20)
  if each(false, true) { tree = hiding_at_random(edit rng, tree) }
  pairs = random_pairs(edit rng, tree, random_tenths(edit rng, tree))
  label = rng.below(tree.nodes.size)
  example = tree.example_partial(pairs, filling, tree.nodes[label].name)
  scores = reconcile_slowly(tree, pairs, filling)
  var previous = descend_slowly(tree, scores, lowest_threshold, tree.root)
  for threshold in [lowest_threshold] + scores.filter_map(score => score).sorted() {
    answer = tree.answer_partial(pairs, filling, threshold)
    expect answer.position == descend_slowly(tree, scores, threshold, tree.root)
    expect scores[answer.position] == answer.score
    expect is_at_or_above(tree, answer.position, previous)
    expect example.is_wrong_at(threshold) == not is_at_or_above(tree, answer.position, label)
    expect example.depth_at(threshold) == answer.depth
    previous = answer.position
  }
}
