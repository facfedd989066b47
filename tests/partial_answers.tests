import random
import specificity {
  Answer, Category, Filling, PairError, Report, Tree, UnknownLabel, calibrate, evaluate,
}
import /test/support { lowest_threshold }
import /test/trees { categories_of, grow_tree, hiding }
import ./partial_model { Pairs, leaves, random_pairs, reconcile_slowly }
import ./worlds { hiding_at_random, is_at_or_above, pets, random_tenths, random_tree }

test "a higher threshold gives a broader answer" {
  expect [0.25, 0.5, 0.625, 0.75].map(limit => pets().answer_partial(leaves, :sum, limit).name)
    == ["Norfolk", "terrier", "dog", "animal"]
  expect pets().answer_partial(leaves, :sum, 0.5)
    == Answer { name: "terrier", position: 4, depth: 2, score: 0.625 }
  expect pets().answer_partial(leaves, :highest, 0.5).name == "animal"
}

test "an answer goes by the scores after adjusting and filling" {
  conflicting: Pairs = [("dog", 0.25), ("Norfolk", 0.75), ("cat", 0.125)]
  expect pets().answer_partial(conflicting, each(Filling.all), 0.25)
    == Answer { name: "Norfolk", position: 6, depth: 3, score: 0.5 }
  capped: Pairs = [("dog", 0.625), ("Norfolk", 0.5), ("Norwich", 0.375)]
  expect pets().answer_partial(capped, :sum, 0.5).name == "terrier"
  expect pets().answer_partial(capped, :highest, 0.5).name == "dog"
}

test "a category with no score is never an answer, and beats no negative score" {
  expect pets().answer_partial([("dog", 0.5)], each(Filling.all), lowest_threshold).name == "dog"
  expect pets().answer_partial([("cat", 0.5)], each(Filling.all), lowest_threshold).name == "cat"
  negative: Pairs = [("poodle", -2.0), ("tabby", -3.0)]
  expect pets().answer_partial(negative, :highest, lowest_threshold).name == "poodle"
  expect pets().answer_partial(negative, :highest, -2.0).name == "animal"
}

test "a category with no score makes no tie" {
  expect pets().answer_partial([("poodle", 0.0)], :sum, lowest_threshold).name == "poodle"
  expect pets().answer_partial([("poodle", -F64.max_value())], :highest, lowest_threshold).name
    == "poodle"
}

test "a tie that filling made stops an answer" {
  pairs: Pairs = [("Norfolk", 0.1), ("Norwich", 0.2), ("poodle", 0.3), ("tabby", 0.6)]
  expect pets().answer_partial(pairs, :sum, 0.0)
    == Answer { name: "animal", position: 0, depth: 0, score: 1.2 }
}

test "scores and positions are in the tree's order, even if the root comes last" {
  tree = Tree(categories_of(pets()).reversed())
  pairs: Pairs = [("Norfolk", 0.375), ("Norwich", 0.25)]
  expect tree.reconcile_partial(pairs, :sum) == [0.25, 0.375, none, 0.625, none, 0.625, none, 0.625]
  expect tree.answer_partial(pairs, :sum, 0.5)
    == Answer { name: "terrier", position: 3, depth: 2, score: 0.625 }
  expect tree.answer_partial(pairs, :sum, 0.625)
    == Answer { name: "animal", position: 7, depth: 0, score: 0.625 }
}

test "a tree of one category answers with it, and still needs its score" {
  tree = Tree([Category { name: "only" }])
  expect tree.answer_partial([("only", 0.5)], :sum, lowest_threshold)
    == Answer { name: "only", position: 0, depth: 0, score: 0.5 }
  expect calibrate([tree.example_partial([("only", 0.5)], :sum, "only")], :errors(0))
    == Report { threshold: lowest_threshold, examples: 1, errors: 0, total_depth: 0 }
  expect tree.reconcile([]) fails :wrong_count(1, 0)
  expect "{specificity.ScoreError.wrong_count(1, 0)}"
    == "expected 1 score, one for each category, but got 0"
}

test "a label may be far below every score, with hidden categories on the way" {
  // This is a chain from 0 to 40, with 41 under 10.
  plain = grow_tree(42, at => if at == 41 { 10 } else { at - 1 })
  for (tree, depth) in [(plain, 10), (hiding(plain, ["9", "10"]), 8)] {
    examples = [tree.example_partial([("10", 0.75), ("41", 0.5)], :sum, "40")]
    expect calibrate(examples, :errors(0))
      == Report { threshold: 0.5, examples: 1, errors: 0, total_depth: depth }
    expect evaluate(examples, 0.25)
      == Report { threshold: 0.25, examples: 1, errors: 1, total_depth: 11 }
  }
}

test "log probabilities are calibrated to a threshold below zero" {
  terriers: Pairs = [("terrier", -0.25), ("Norfolk", -0.5), ("Norwich", -2.0)]
  examples = [
    pets().example_partial(terriers, :highest, "Norwich"),
    pets().example_partial([("poodle", -1.0), ("tabby", -3.0)], :highest, "tabby"),
  ]

  expect calibrate(examples, :errors(0))
    == Report { threshold: -0.5, examples: 2, errors: 0, total_depth: 2 }
  expect calibrate(examples, :errors(1))
    == Report { threshold: -1.0, examples: 2, errors: 1, total_depth: 3 }
}

test "examples of all three kinds are calibrated together" {
  examples = [
    pets().example_partial(leaves, :sum, "Norwich"),
    pets().example_partial([("Norfolk", 0.5), ("tabby", 0.25)], :highest, "poodle"),
    pets().example([1.0, 0.875, 0.125, 0.75, 0.0, 0.0, 0.0, 0.0], "tabby"),
  ]

  expect calibrate(examples, :errors(0))
    == Report { threshold: 0.5, examples: 3, errors: 0, total_depth: 4 }
  expect calibrate(examples, :errors(1))
    == Report { threshold: 0.375, examples: 3, errors: 1, total_depth: 7 }
  expect calibrate(examples, :errors(2))
    == Report { threshold: lowest_threshold, examples: 3, errors: 2, total_depth: 8 }
}

test "bad pairs and an unknown label are refused" {
  expect pets().answer_partial([], :sum, 0.5) fails :no_pairs
  expect pets().example_partial([("dog", -1.0)], :sum, "dog") fails PairError.below_zero("dog")
  expect pets().example_partial(leaves, :sum, "wolf") fails UnknownLabel { label: "wolf" }
  expect pets().example_partial([], :sum, "wolf") fails UnknownLabel { label: "wolf" }
}

test "a log probability of negative infinity is refused, but its category can be left out" {
  pairs: Pairs = [("Norfolk", -0.5), ("Norwich", -2.0), ("tabby", -F64.infinity())]
  expect pets().answer_partial(pairs, :highest, -1.0) fails :not_finite("tabby")
  expect pets().answer_partial(pairs.filter(pair => pair.1.is_finite()), :highest, -1.0)
    == Answer { name: "Norfolk", position: 6, depth: 3, score: -0.5 }
}

fn descend_slowly(tree: Tree, scores: [F64?], threshold: F64, from: Int) -> Int {
  var children = List<(F64, Int)>()
  for at, node in tree.nodes {
    if node.parent == from and scores[at] is some(score) { children.push((score, at)) }
  }

  (best, child) = children.max_by(entry => entry.0) else return from
  if best <= threshold or children.count(entry => entry.0 == best) > 1 { return from }
  below = descend_slowly(tree, scores, threshold, child)
  if tree.hidden[below] { from } else { below }
}

test "answers and examples follow the model toward the root" (seed: u64, filling: Filling) {
  var rng = random.new(seed)
  var tree = random_tree(edit rng, 20)
  if each(false, true) { tree = hiding_at_random(edit rng, tree) }
  pairs = random_pairs(edit rng, tree, random_tenths(edit rng, tree))
  label = rng.below(tree.nodes.size)
  example = tree.example_partial(pairs, filling, tree.nodes[label].name)
  scores = reconcile_slowly(tree, pairs, filling)
  var previous = descend_slowly(tree, scores, lowest_threshold, tree.root)
  for threshold in [lowest_threshold] + scores.filter_map(score => score).sorted() {
    answer = tree.answer_partial(pairs, filling, threshold)
    expect answer.position == descend_slowly(tree, scores, threshold, tree.root)
    expect scores[answer.position] == answer.score
    expect is_at_or_above(tree, answer.position, previous)
    expect example.is_wrong_at(threshold) == not is_at_or_above(tree, answer.position, label)
    expect example.depth_at(threshold) == answer.depth
    previous = answer.position
  }
}
