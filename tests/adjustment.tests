import random
import specificity { ScoreError }
import /test/trees { tree_of }
import ./worlds { is_at_or_above, pets, random_tenths, random_tree }

test "a child that outscores its parent meets it halfway" {
  expect tree_of([none, 0]).reconcile([0.25, 0.75]) == [0.5, 0.5]
}

test "the highest child is pooled first, which can spare a lower one" {
  expect tree_of([none, 0, 0]).reconcile([0.0, 4.0, 10.0]) == [5.0, 4.0, 5.0]
}

test "a pool that has been pulled down takes in what now outscores it" {
  expect tree_of([none, 0, 1]).reconcile([0.0, 10.0, 8.0]) == [6.0, 6.0, 6.0]
}

test "consistent scores come back bit for bit" {
  scores = [0.1, -0.0, 0.1, -0.0, 0.1, 5e-324, 0.1, -7.0]
  expect pets().reconcile(scores).map(score => score.bits()) == scores.map(score => score.bits())
  expect tree_of([none, 0]).reconcile([-0.0, 0.0])[1].bits() == 0
}

test "the largest scores don't overflow" {
  largest = F64.max_value()
  expect tree_of([none, 0, 1, 2]).reconcile([-largest, largest, largest, largest])
    == List.filled(4, largest / 2.0)
}

test "there has to be one finite score for each category" {
  tree = tree_of([none, 0])
  expect tree.reconcile([]) fails :wrong_count(2, 0)
  expect tree.reconcile([1.0, 1.0, 1.0]) fails :wrong_count(2, 3)
  expect tree.reconcile([1.0, each(F64.nan(), F64.infinity(), -F64.infinity())]) fails :not_finite(
    "1"
  )
  expect "{ScoreError.wrong_count(2, 3)}" == "expected 2 scores, one for each category, but got 3"
}

test "a score that conflicts with none above or below it is left alone" (seed: u64) {
  var rng = random.new(seed)
  tree = random_tree(edit rng, 20)
  scores = random_tenths(edit rng, tree)
  adjusted = tree.reconcile(scores)
  for node, score in scores {
    is_clear = every other, other_score in scores {
      not (is_at_or_above(tree, other, node) and other_score < score)
        and not (is_at_or_above(tree, node, other) and other_score > score)
    }

    if is_clear { expect adjusted[node] == score }
  }
}
