// Trees and scores for the other tests.

import random
import specificity { Category, Tree }

// Scores for this tree come in the order animal, dog, cat, terrier, beagle, norfolk, norwich.
pub fn animals() -> Tree {
  Tree([
    Category { name: "animal" },
    Category { name: "dog", parent: "animal" },
    Category { name: "cat", parent: "animal" },
    Category { name: "terrier", parent: "dog" },
    Category { name: "beagle", parent: "dog" },
    Category { name: "norfolk", parent: "terrier" },
    Category { name: "norwich", parent: "terrier" },
  ])
}

// Each node is named by its position, and its entry is its parent's.
pub fn tree_of(parents: [Int?]) -> Tree {
  Tree(List.filled_by(parents.size, at => {
    Category { name: "{at}", parent: parents[at].map(parent => "{parent}") }
  }))
}

// A tree of 1 to `max_size` nodes, from a chain to a bush, whose nodes are listed in any order.
pub fn random_tree(edit rng: random.Rng, max_size: Int) -> Tree {
  var order = List.filled_by(1 + rng.below(max_size), at => at)
  rng.shuffle(edit order)
  reach = 1 + rng.below(order.size)
  var parents = List<Int?>.filled(order.size, none)
  for at in 1..order.size {
    parents[order[at]] = order[at - 1 - rng.below(min(at, reach))]
  }

  tree_of(parents)
}

// Scores in tenths, which often tie or miss a tie only by rounding.
pub fn random_tenths(edit rng: random.Rng, tree: Tree) -> List<F64> {
  tree.nodes.map(_ => F64(rng.below(11)) / 10.0)
}

// Whether the first node is the second, or one of its ancestors.
pub fn is_at_or_above(tree: Tree, upper: Int, lower: Int) -> Bool {
  upper == lower
    or (tree.nodes[lower].parent is some(parent) and is_at_or_above(tree, upper, parent))
}
