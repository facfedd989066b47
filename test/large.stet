// Runs the package on inputs of a real size, and on the shapes of tree that would show up a
// quadratic step or a deep recursion. It prints how long each part took.

import random
import specificity { Category, Example, Tree, calibrate }
import ./optimum { find_flaw }

const large_tree = 200_000

data Mismatch { what: Text }

Mismatch is Shown {
  fn text(self) -> Text { "wrong result: {@what}" }
}

fn verify(is_right: Bool, what: Str) {
  if not is_right { fail Mismatch { what } }
}

// Node 0 is the root, and `parent_of` gives an earlier node for each of the others.
fn tree_of(size: Size, parent_of: fn(Int) -> Int) -> Tree {
  Tree(List.filled_by(size, at => {
    Category { name: "{at}", parent: if at == 0 { none } else { "{parent_of(at)}" } }
  }))
}

fn reconcile_shape(shape: Str, edit rng: random.Rng, parent_of: fn(Int) -> Int) {
  tree = tree_of(large_tree, parent_of)
  for (kind, scores) in [
    ("random", tree.nodes.map(_ => rng.float())),
    ("rising", List.filled_by(large_tree, at => F64(at) / F64(large_tree))),
    ("falling", List.filled_by(large_tree, at => 1.0 - F64(at) / F64(large_tree))),
    ("tiny to 1", tree.nodes.map(_ => rng.float().ldexp(-rng.below(1074)))),
    ("tiny", tree.nodes.map(_ => rng.float().ldexp(-1060))),
    ("tiny to huge", tree.nodes.map(_ => (rng.float() - 0.5).ldexp(1024 - rng.below(2100)))),
  ] {
    start = Clock.monotonic()
    adjusted = tree.reconcile(scores)
    Console.print("{shape} of {large_tree}, {kind} scores: {(Clock.monotonic() - start).ms()} ms")
    if find_flaw(tree, scores, adjusted) is some(flaw) { fail Mismatch { what: "{flaw}" } }

    // The deepest answer is right for itself, however long its path is.
    deepest = tree.answer(scores, -F64.infinity())
    report = calibrate([tree.example(scores, deepest.name)], :errors(0))
    verify(report.errors == 0 and report.total_depth == deepest.depth, "the deepest answer")
  }
}

// The tree has as many nodes as the one over ImageNet's 1,000 classes. Scores are noise, with a
// boost along the label's path.
fn calibrate_many(edit rng: random.Rng, count: Int) {
  tree = tree_of(1372, at => (at - 1) / 4)
  start = Clock.monotonic()
  var examples = List<Example>()
  for _ in 0..count {
    var scores = tree.nodes.map(_ => 0.6 * rng.float()), node = rng.below(tree.nodes.size)
    label = tree.nodes[node].name
    scores[tree.root] = 1.0
    while tree.nodes[node].parent is some(parent) {
      scores[node] += 0.4
      node = parent
    }

    examples.push(tree.example(scores, label))
  }

  report = calibrate(examples, :rate(0.05))
  Console.print("calibrating on {count} examples: {(Clock.monotonic() - start).ms()} ms")
  verify(report.errors == count / 20 and report.total_depth > count, "the calibration")
}

fn main() {
  var rng = random.new(1)
  reconcile_shape("chain", edit rng, at => at - 1)
  reconcile_shape("star", edit rng, _ => 0)
  reconcile_shape("binary tree", edit rng, at => (at - 1) / 2)
  reconcile_shape("comb", edit rng, at => (at - 1) / 2 * 2)
  reconcile_shape("broom", edit rng, at => min(at - 1, large_tree / 2))
  calibrate_many(edit rng, 5000)
}
