// Compares the calls on pairs with the same work on a tree that hasn't been pruned. That takes
// private functions, so these tests can't be in tests/.

import random
import ./tests/partial_model { Pairs, random_pairs, scores_for }
import ./tests/worlds { Spread, hiding_at_random, random_tree }

fn expect_pruning_changes_nothing(tree: Tree, pairs: Pairs, filling: Filling) {
  scores = tree.adjust_and_fill(tree.check_pairs(pairs, filling), filling)
  expect tree.reconcile_partial(pairs, filling).map(score => score?.bits())
    == scores.map(score => score?.bits())

  adjusted = as_evidence(scores)
  for threshold in [lowest_threshold] + adjusted {
    answer = tree.answer_partial(pairs, filling, threshold)
    expected = tree.answer_from(adjusted, threshold)
    expect answer == expected and answer.score.bits() == expected.score.bits()
  }

  for truth, label in tree.nodes {
    expect tree.example_partial(pairs, filling, label.name).bits()
      == tree.example_from(adjusted, truth).bits()
  }
}

fn Example.bits(self) -> List<u64> { @steps.map(step => step.bits()) + [@first_mistake.bits()] }

test "pruning changes no bit of a result" (seed: u64, spread: Spread, filling: Filling) {
  var rng = random.new(seed)
  tree = hiding_at_random(edit rng, random_tree(edit rng, 40))
  pairs = random_pairs(edit rng, tree, scores_for(filling, edit rng, tree, spread))
  expect_pruning_changes_nothing(tree, pairs.first_items(each(3, 40)), filling)
}

test "nor does it change the sign of a zero" (seed: u64, filling: Filling) {
  var rng = random.new(seed)
  tree = hiding_at_random(edit rng, random_tree(edit rng, 20))
  zeros = tree.nodes.map(_ => [0.0, -0.0, 0.0, -0.0, 5e-324][rng.below(5)])
  expect_pruning_changes_nothing(tree, random_pairs(edit rng, tree, zeros), filling)
}
