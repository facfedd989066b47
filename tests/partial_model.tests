// Pairs for the other tests, and a slow model of what they reconcile to.

import big { Integer }
import random
import specificity { Filling, Tree }
import /test/optimum { exactly }
import /test/trees { tree_of }
import ./worlds { Spread, is_at_or_above, random_scores }

pub type Pairs = List<(Text, F64)>

// A score for each leaf of `pets`.
pub const leaves: Pairs = [
  ("Norfolk", 0.375),
  ("Norwich", 0.25),
  ("poodle", 0.125),
  ("tabby", 0.25),
]

// A score for each category, which this filling accepts.
pub fn scores_for(filling: Filling, edit rng: random.Rng, tree: Tree, spread: Spread) -> List<F64> {
  random_scores(edit rng, tree, spread)
    .map(score => if filling is :sum { score.abs() } else { score })
}

// Pairs for one or more of these scores, in any order.
pub fn random_pairs(edit rng: random.Rng, tree: Tree, scores: [F64]) -> Pairs {
  var pairs: Pairs = List.filled_by(scores.size, at => (tree.nodes[at].name, scores[at]))
  rng.shuffle(edit pairs)
  pairs.truncate(1 + rng.below(pairs.size))
  pairs
}

pub fn reconcile_slowly(tree: Tree, pairs: Pairs, filling: Filling) -> List<F64?> {
  given = Map.of(pairs, ((name, score)) => (Int(tree.position(name) else panic("known")), score))
  adjusted = adjust_by_subtrees(tree, given)
  List.filled_by(tree.nodes.size, node => {
    if adjusted.has(node) { some(adjusted[node]) } else { fill_in(tree, adjusted, node, filling) }
  })
}

// With the other nodes removed, the given ones form separate trees, and each has a whole list.
fn adjust_by_subtrees(tree: Tree, given: Map<Int, F64>) -> Map<Int, F64> {
  var adjusted = Map<Int, F64>()
  for top in given.keys().filter(node => given_ancestor(tree, given, node) is none) {
    members = given.keys().filter(node => is_at_or_above(tree, top, node))
    subtree = tree_of(members.map(node => members.find(try given_ancestor(tree, given, node))))
    for at, score in subtree.reconcile(members.map(node => given[node])) {
      adjusted[members[at]] = score
    }
  }

  adjusted
}

fn fill_in(tree: Tree, adjusted: Map<Int, F64>, node: Int, filling: Filling) -> F64? {
  above = given_ancestor(tree, adjusted, node)
  nearest = adjusted.keys()
    .filter(other => is_at_or_above(tree, node, other))
    .filter(other => given_ancestor(tree, adjusted, other) == above)
    .map(other => adjusted[other])
  if nearest.is_empty() { return none }
  match filling {
    :highest => nearest.max()
    :sum => {
      var sum = Integer.from_int(0)
      for score in nearest { sum = sum.add(exactly(score)) }

      rounded = sum.divide_to_float(exactly(1.0)) else F64.max_value()
      if above is some(ancestor) { min(rounded, adjusted[ancestor]) } else { rounded }
    }
  }
}

fn given_ancestor(tree: Tree, given: Map<Int, F64>, node: Int) -> Int? {
  parent = try tree.nodes[node].parent
  if given.has(parent) { parent } else { given_ancestor(tree, given, parent) }
}
