import random
import specificity { Answer, Threshold, Tree }
import /test/support { lowest_threshold }
import /test/trees { categories_of, tree_of }
import ./worlds {
  Spread, is_at_or_above, pets, random_scores, random_tenths, random_tree, torn_between_terriers,
}

fn name_at(threshold: Threshold) -> Text { pets().answer(torn_between_terriers, threshold).name }

test "a higher threshold gives a broader answer" {
  expect name_at(0.4) == "Norfolk"
  expect name_at(0.5) == "terrier"
  expect name_at(0.9) == "dog"
  expect name_at(0.99) == "animal"
}

test "a score that only equals the threshold doesn't clear it" { expect name_at(0.8) == "dog" }

test "of two children that clear the threshold, the better is taken" {
  expect name_at(0.1) == "Norfolk" and name_at(lowest_threshold) == "Norfolk"
}

test "the root is the answer when nothing clears the threshold" {
  expect name_at(F64.infinity()) == "animal"
  expect tree_of([none]).answer([0.0], 0.5)
    == Answer { name: "0", position: 0, depth: 0, score: 0.0 }
}

test "a tie between the best children stops at their parent" {
  expect pets().answer([1.0, 0.1, 0.9, 0.1, 0.9, 0.0, 0.45, 0.45], 0.1).name == "terrier"
  expect tree_of([none, 0, 0, 0]).answer([1.0, 0.2, 0.2, 0.6], 0.1).name == "3"
}

test "children that are pooled with their parent tie" {
  expect tree_of([none, 0, 0]).answer([0.2, 0.9, 0.6], 0.1).name == "0"
}

test "a confident child lifts a doubtful parent over the threshold" {
  expect pets().answer([1.0, 0.1, 0.5, 0.1, 0.25, 0.0, 1.5, 0.0], 0.6)
    == Answer { name: "Norfolk", position: 6, depth: 3, score: 0.75 }
}

test "bad scores and a threshold that isn't a number are refused" {
  expect pets().answer([1.0], 0.5) fails :wrong_count(8, 1)
  expect Threshold.of(F64.nan()) is none
}

test "raising the threshold only moves an answer toward the root" (seed: u64) {
  var rng = random.new(seed)
  tree = random_tree(edit rng, 20)
  scores = random_tenths(edit rng, tree)
  answers = List.filled_by(23, step => tree.answer(scores, F64(step - 1) / 20.0).position)
  expect every at in 1..answers.size { is_at_or_above(tree, answers[at], answers[at - 1]) }
  expect answers.last() == tree.root
}

test "the order of the categories makes no difference" (seed: u64) {
  var rng = random.new(seed)
  tree = random_tree(edit rng, 20)
  tenths = random_tenths(edit rng, tree)
  threshold = F64(rng.below(6)) / 10.0
  expect_same_when_shuffled(edit rng, tree, tenths, threshold)
  for spread in Spread.all {
    scores = random_scores(edit rng, tree, spread)
    expect_same_when_shuffled(edit rng, tree, scores, lowest_threshold)
  }
}

fn expect_same_when_shuffled(
  edit rng: random.Rng,
  tree: Tree,
  scores: [F64],
  threshold: Threshold,
) {
  var order = List.filled_by(scores.size, at => at)
  rng.shuffle(edit order)
  categories = categories_of(tree)
  shuffled = Tree(order.map(at => categories[at]))
  before = tree.answer(scores, threshold)
  after = shuffled.answer(order.map(at => scores[at]), threshold)
  expect after.name == before.name and after.score == before.score
}
