// Results are in the order animal, cat, dog, tabby, terrier, poodle, Norfolk, Norwich.

import random
import specificity { Filling, PairError }
import ./partial_model { Pairs, leaves, random_pairs, reconcile_slowly, scores_for }
import ./worlds { Spread, pets, random_tree }

fn bits_of(scores: [F64?]) -> List<u64?> { scores.map(score => score?.bits()) }

test "a category that's left out takes the highest of its nearest given descendants" {
  expect pets().reconcile_partial(leaves, :highest)
    == [0.375, 0.25, 0.375, 0.25, 0.375, 0.125, 0.375, 0.25]
  expect pets().reconcile_partial([("dog", 0.625), ("Norfolk", 0.5), ("Norwich", 0.375)], :highest)
    == [0.625, none, 0.625, none, 0.5, none, 0.5, 0.375]
  expect pets().reconcile_partial([("poodle", -2.0), ("tabby", -3.0)], :highest)
    == [-2.0, -3.0, -2.0, -3.0, none, -2.0, none, none]
}

test "scores are adjusted across a category that's left out, and then it's filled in" {
  pairs: Pairs = [("dog", 0.25), ("Norfolk", 0.75), ("cat", 0.125)]
  expect pets().reconcile_partial(pairs, :highest) == [0.5, 0.125, 0.5, none, 0.5, none, 0.5, none]
  expect pets().reconcile_partial(pairs, :sum) == [0.625, 0.125, 0.5, none, 0.5, none, 0.5, none]
}

test "a sum adds up the nearest given descendants" {
  expect pets().reconcile_partial(leaves, :sum)
    == [1.0, 0.25, 0.75, 0.25, 0.625, 0.125, 0.375, 0.25]
}

test "a sum is cut down to the nearest given ancestor's adjusted score" {
  expect pets().reconcile_partial([("dog", 0.625), ("Norfolk", 0.5), ("Norwich", 0.375)], :sum)
    == [0.625, none, 0.625, none, 0.625, none, 0.5, 0.375]
  expect pets().reconcile_partial([("animal", 0.25), ("Norfolk", 0.75), ("Norwich", 0.375)], :sum)
    == [0.5, none, 0.5, none, 0.5, none, 0.5, 0.375]
}

test "a sum is rounded once, whatever the order of the pairs" (seed: u64) {
  var rng = random.new(seed)
  var pairs: Pairs = [("Norfolk", 0.1), ("Norwich", 0.2), ("poodle", 0.3), ("tabby", 0.6)]
  rng.shuffle(edit pairs)
  expect pets().reconcile_partial(pairs, :sum)
    == [1.2, 0.6, 0.6, 0.6, 0.30000000000000004, 0.3, 0.1, 0.2]
}

test "a sum that's halfway goes to the even float, unless the smallest of scores tips it" {
  step = F64.epsilon()
  pairs: Pairs = [("Norfolk", 1.0), ("Norwich", step / 2.0), ("poodle", 5e-324)]
  expect pets().reconcile_partial(pairs, :sum)
    == [1.0 + step, none, 1.0 + step, none, 1.0, 5e-324, 1.0, step / 2.0]
  expect pets().reconcile_partial([("cat", 1.0 + step), ("dog", step / 2.0)], :sum)[0]
    == 1.0 + 2.0 * step
}

test "a sum that's too large becomes the largest float" {
  largest = 1.7976931348623157e308
  expect pets().reconcile_partial([("Norfolk", 1e308), ("Norwich", 1e308)], :sum)
    == [largest, none, largest, none, largest, none, 1e308, 1e308]
}

test "a sum refuses a score below zero, but not negative zero" {
  expect pets().reconcile_partial([("poodle", -2.0), ("tabby", 0.5)], :sum) fails :below_zero(
    "poodle"
  )
  expect bits_of(pets().reconcile_partial([("poodle", -0.0)], :sum))
    == bits_of([0.0, none, 0.0, none, none, -0.0, none, none])
}

test "bad pairs are refused, by name" {
  tree = pets()
  filling = each(Filling.all)
  expect tree.reconcile_partial([], filling) fails :no_pairs
  expect tree.reconcile_partial([("wolf", 0.5)], filling) fails :unknown_name("wolf")
  expect tree.reconcile_partial([("dog", 0.5), ("dog", 0.5)], filling) fails :given_twice("dog")
  bad = each(F64.nan(), F64.infinity(), -F64.infinity())
  expect tree.reconcile_partial([("cat", bad)], filling) fails :not_finite("cat")
  expect tree.reconcile_partial([("cat", bad), ("wolf", 0.5)], filling) fails :not_finite("cat")
  expect "{PairError.unknown_name("wolf")}" == `"wolf" has a score, but isn't in the tree`
}

test "a refusal is about the first bad pair, and about its name before its score" {
  tree = pets()
  expect tree.reconcile_partial([("wolf", -F64.infinity())], :sum) fails :unknown_name("wolf")
  repeated: Pairs = [("dog", 0.5), ("dog", -F64.infinity())]
  expect tree.reconcile_partial(repeated, :sum) fails :given_twice("dog")
  expect tree.reconcile_partial([("dog", -1.0), ("wolf", 0.5)], :sum) fails :below_zero("dog")
  expect "{PairError.given_twice("dog")}" == `"dog" has more than one score`
  expect "{PairError.below_zero("dog")}"
    == `the score for "dog" is below zero, so it can't go in a sum`
}

test "any pairs reconcile as the slow model says" (seed: u64, spread: Spread, filling: Filling) {
  var rng = random.new(seed)
  tree = random_tree(edit rng, 40)
  pairs = random_pairs(edit rng, tree, scores_for(filling, edit rng, tree, spread))
  reconciled = tree.reconcile_partial(pairs, filling)
  expect reconciled == reconcile_slowly(tree, pairs, filling)
  for at, node in tree.nodes {
    if reconciled[at] is some(score) and node.parent is some(parent) {
      expect reconciled[parent] is some(above) and score <= above
    }
  }

  expect bits_of(tree.reconcile_partial(pairs.reversed(), filling)) == bits_of(reconciled)
}

test "naming every category gives what the whole list does" (
  seed: u64,
  spread: Spread,
  filling: Filling,
) {
  var rng = random.new(seed)
  tree = random_tree(edit rng, 40)
  scores = scores_for(filling, edit rng, tree, spread)
  pairs: Pairs = List.filled_by(scores.size, at => (tree.nodes[at].name, scores[at]))
  expect bits_of(tree.reconcile_partial(pairs, filling))
    == tree.reconcile(scores).map(score => some(score.bits()))
}
