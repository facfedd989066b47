// Simulates a classifier, to measure how thresholds that were chosen from few examples do on new
// inputs. It prints the rows of README.md's table, and fails if README.md doesn't have them.

import io
import random
import specificity { Example, Tree, calibrate }
import ./support { verify }
import ./trees { grow_tree }

const allowed_rate = 0.05
const thresholds = 1000
const new_inputs = 100_000

// Each category's evidence is its parent's plus noise, and a boost if it leads to the true leaf.
// The classifier turns the leaves' evidence into probabilities, and returns its best five.
fn simulate_example(tree: Tree, leaves: [Size], edit rng: random.Rng) -> Example {
  truth = leaves[rng.below(leaves.size)]
  var evidence = tree.nodes.map(_ => rng.normal()), on_path = truth
  while tree.nodes[on_path].parent is some(parent) {
    evidence[on_path] += 2.0
    on_path = parent
  }

  for at, node in tree.nodes {
    if node.parent is some(parent) { evidence[at] += evidence[parent] }
  }

  total = leaves.sum(leaf => evidence[leaf].exp())
  ranked = leaves.sorted_by(leaf => -evidence[leaf])
  pairs = ranked.first_items(5).map(leaf => (tree.nodes[leaf].name, evidence[leaf].exp() / total))
  tree.example_partial(pairs, :sum, tree.nodes[truth].name)
}

fn percent(share: F64) -> Text { "{(100.0 * share).to_fixed(1)}%" }

fn table_row(examples: Int, error_rates: [F64]) -> Text {
  rates = error_rates.sorted()
  cells = [
    examples.with_commas(),
    "{rates.count(rate => rate > allowed_rate)} of {rates.size.with_commas()}",
    percent(rates.sum() / F64(rates.size)),
    percent(rates[rates.size * 95 / 100 - 1]),
    percent(rates[rates.size - 1]),
  ]

  "| {cells.join(" | ")} |"
}

fn main() {
  var rng = random.new(1)
  tree = grow_tree(1 + 4 + 16 + 64, at => (at - 1) / 4)
  leaves = List<Size>.filled_by(tree.nodes.size, at => at).filter(at => tree.nodes[at].depth == 3)
  unseen = List.filled_by(new_inputs, _ => simulate_example(tree, leaves, edit rng))
  rows = [20, 100, 1000].map(count => {
    error_rates = List.filled_by(thresholds, _ => {
      examples = List.filled_by(count, _ => simulate_example(tree, leaves, edit rng))
      threshold = calibrate(examples, :rate(allowed_rate)).threshold
      F64(unseen.count(example => example.is_wrong_at(threshold))) / F64(new_inputs)
    })

    table_row(count, error_rates)
  })

  figures = rows.join("\n")
  Console.print(figures)
  verify(io.read("README.md").contains(figures), "README.md's figures")
}
