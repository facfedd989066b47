import random
import specificity { Filling, PairError }
import ./partial_model { Pairs, pets, random_pairs, reconcile_slowly }
import ./worlds { Spread, random_scores, random_tree }

// Results are in the order animal, cat, dog, tabby, terrier, poodle, Norfolk, Norwich.
const leaves: Pairs = [("Norfolk", 0.375), ("Norwich", 0.25), ("poodle", 0.125), ("tabby", 0.25)]

fn bits_of(scores: [F64?]) -> List<u64?> { scores.map(score => score?.bits()) }

test "a category that's left out takes the highest of its nearest given descendants" {
  expect pets().reconcile_partial(leaves, :highest)
    == [0.375, 0.25, 0.375, 0.25, 0.375, 0.125, 0.375, 0.25]
  expect pets().reconcile_partial([("dog", 0.625), ("Norfolk", 0.5), ("Norwich", 0.375)], :highest)
    == [0.625, none, 0.625, none, 0.5, none, 0.5, 0.375]
  expect pets().reconcile_partial([("poodle", -2.0), ("tabby", -3.0)], :highest)
    == [-2.0, -3.0, -2.0, -3.0, none, -2.0, none, none]
}

test "scores are adjusted across a category that's left out, and then it's filled in" {
  pairs: Pairs = [("dog", 0.25), ("Norfolk", 0.75), ("cat", 0.125)]
  expect pets().reconcile_partial(pairs, :highest) == [0.5, 0.125, 0.5, none, 0.5, none, 0.5, none]
}

test "bad pairs are refused, by name" {
  tree = pets()
  filling = each(Filling.all)
  expect tree.reconcile_partial([], filling) fails :no_pairs
  expect tree.reconcile_partial([("wolf", 0.5)], filling) fails :unknown_name("wolf")
  expect tree.reconcile_partial([("dog", 0.5), ("dog", 0.5)], filling) fails :given_twice("dog")
  bad = each(F64.nan(), F64.infinity(), -F64.infinity())
  expect tree.reconcile_partial([("cat", bad)], filling) fails :not_finite("cat")
  expect tree.reconcile_partial([("cat", bad), ("wolf", 0.5)], filling) fails :not_finite("cat")
  expect "{PairError.unknown_name("wolf")}" == `"wolf" has a score, but isn't in the tree`
}

test "any pairs reconcile as the slow model says" (seed: u64, spread: Spread, filling: Filling) {
  var rng = random.new(seed)
  tree = random_tree(edit rng, 40)
  pairs = random_pairs(edit rng, tree, random_scores(edit rng, tree, spread))
  reconciled = tree.reconcile_partial(pairs, filling)
  expect reconciled == reconcile_slowly(tree, pairs, filling)
  for at, node in tree.nodes {
    if reconciled[at] is some(score) and node.parent is some(parent) {
      expect reconciled[parent] is some(above) and score <= above
    }
  }

  expect bits_of(tree.reconcile_partial(pairs.reversed(), filling)) == bits_of(reconciled)
}

test "naming every category gives what the whole list does" (
  seed: u64,
  spread: Spread,
  filling: Filling,
) {
  var rng = random.new(seed)
  tree = random_tree(edit rng, 40)
  scores = random_scores(edit rng, tree, spread)
  pairs: Pairs = List.filled_by(scores.size, at => (tree.nodes[at].name, scores[at]))
  expect bits_of(tree.reconcile_partial(pairs, filling))
    == tree.reconcile(scores).map(score => some(score.bits()))
}
