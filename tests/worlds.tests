// Trees and scores for the other tests.

import random
import specificity { Category, Example, Report, Threshold, Tree }
import /test/trees { hiding, tree_of }

pub fn pets() -> Tree {
  Tree([
    Category { name: "animal" },
    Category { name: "cat", parent: "animal" },
    Category { name: "dog", parent: "animal" },
    Category { name: "tabby", parent: "cat" },
    Category { name: "terrier", parent: "dog" },
    Category { name: "poodle", parent: "dog" },
    Category { name: "Norfolk", parent: "terrier" },
    Category { name: "Norwich", parent: "terrier" },
  ])
}

// Scores for `pets`. The answer is Norfolk under 0.42, terrier under 0.8, dog under 0.95, and
// animal from there up.
pub const torn_between_terriers: List<F64> = [1.0, 0.05, 0.95, 0.05, 0.8, 0.15, 0.42, 0.38]

// A tree of 1 to `max_size` nodes, from a chain to a bush, whose nodes are listed in any order.
pub fn random_tree(edit rng: random.Rng, max_size: Int) -> Tree {
  var order = List.filled_by(1 + rng.below(max_size), at => at)
  rng.shuffle(edit order)
  reach = 1 + rng.below(order.size)
  var parents = List<Int?>.filled(order.size, none)
  for at in 1..order.size {
    parents[order[at]] = order[at - 1 - rng.below(min(at, reach))]
  }

  tree_of(parents)
}

// The same tree, with anything from none to all of the categories below its root hidden.
pub fn hiding_at_random(edit rng: random.Rng, tree: Tree) -> Tree {
  var names = tree.nodes.filter(node => node.parent is not none).map(node => node.name)
  rng.shuffle(edit names)
  hiding(tree, names.first_items(rng.below(names.size + 1)))
}

// Scores in tenths, which often tie or miss a tie only by rounding.
pub fn random_tenths(edit rng: random.Rng, tree: Tree) -> List<F64> {
  tree.nodes.map(_ => F64(rng.below(11)) / 10.0)
}

pub type Spread = even | last_bits | tiny | huge | any_size

pub fn random_scores(edit rng: random.Rng, tree: Tree, spread: Spread) -> List<F64> {
  tree.nodes.map(_ => match spread {
    :even => rng.float()
    :last_bits => 1.0 + F64(rng.below(9) - 4) * F64.epsilon() / 2.0
    :tiny => F64(rng.below(21) - 10) * 5e-324
    :huge => (2.0 * rng.float() - 1.0) * F64.max_value()
    :any_size => (rng.float() - 0.5).ldexp(1024 - rng.below(2100))
  })
}

// Whether the first node is the second, or one of its ancestors.
pub fn is_at_or_above(tree: Tree, upper: Int, lower: Int) -> Bool {
  upper == lower
    or (tree.nodes[lower].parent is some(parent) and is_at_or_above(tree, upper, parent))
}

// An example as its owner has it, before the package has seen it.
pub data Labeled { scores: List<F64>, label: Int }

// Up to 12 examples, whose labels may be at any depth.
pub fn random_labeled(edit rng: random.Rng, tree: Tree) -> List<Labeled> {
  List.filled_by(1 + rng.below(12), _ => {
    Labeled { scores: random_tenths(edit rng, tree), label: rng.below(tree.nodes.size) }
  })
}

pub fn examples_of(tree: Tree, labeled: [Labeled]) -> List<Example> {
  labeled.map(item => tree.example(item.scores, tree.nodes[item.label].name))
}

// Makes a report the slow way, by asking for each answer and comparing it with its label.
pub fn report_by_answering(tree: Tree, labeled: [Labeled], threshold: Threshold) -> Report {
  var report = Report { threshold, examples: labeled.size, errors: 0, total_depth: 0 }
  for item in labeled {
    answer = tree.answer(item.scores, threshold)
    if not is_at_or_above(tree, answer.position, item.label) { report.errors += 1 }
    report.total_depth += answer.depth
  }

  report
}

// Every threshold at which an answer could change, and the floats on both sides of it.
pub fn telling_thresholds(tree: Tree, labeled: [Labeled]) -> List<F64> {
  infinity = F64.infinity()
  var scores = labeled.flat_map(item => tree.reconcile(item.scores)).sorted()
  scores.dedup()
  var thresholds: List<F64> = [-infinity, infinity]
  for score in scores {
    thresholds.extend([score.nextafter(-infinity), score, score.nextafter(infinity)])
  }

  thresholds
}
