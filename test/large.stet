// Runs the package on inputs of a real size, and on the shapes of tree that would show up a
// quadratic step or a deep recursion. It prints how long each part took.

import random
import specificity { Category, Example, Filling, Tree, calibrate }
import ./optimum { find_flaw }
import ./support { Mismatch, large_tree, verify }
import ./trees { grow_tree, hiding_where }

fn reconcile_shape(shape: Str, edit rng: random.Rng, parent_of: fn(Int) -> Int) {
  tree = grow_tree(large_tree, parent_of)
  for (kind, scores) in [
    ("random", tree.nodes.map(_ => rng.float())),
    ("rising", List.filled_by(large_tree, at => F64(at) / F64(large_tree))),
    ("falling", List.filled_by(large_tree, at => 1.0 - F64(at) / F64(large_tree))),
    ("tiny to 1", tree.nodes.map(_ => rng.float().ldexp(-rng.below(1074)))),
    ("tiny", tree.nodes.map(_ => rng.float().ldexp(-1060))),
    ("tiny to huge", tree.nodes.map(_ => (rng.float() - 0.5).ldexp(1024 - rng.below(2100)))),
  ] {
    start = Clock.monotonic()
    adjusted = tree.reconcile(scores)
    Console.print("{shape} of {large_tree}, {kind} scores: {(Clock.monotonic() - start).ms()} ms")
    if find_flaw(tree, scores, adjusted) is some(flaw) { fail Mismatch { what: "{flaw}" } }

    // The deepest answer is right for itself, however long its path is.
    deepest = tree.answer(scores, -F64.infinity())
    report = calibrate([tree.example(scores, deepest.name)], :errors(0))
    verify(report.errors == 0 and report.total_depth == deepest.depth, "the deepest answer")
  }

  parents = Set.of(tree.nodes.filter_map(node => node.parent))
  all = List<Size>.filled_by(large_tree, at => at)
  for (which, given) in [
    ("leaves", all.filter(node => not parents.has(node))),
    ("even nodes", all.filter(node => node % 2 == 0)),
    ("odd nodes", all.filter(node => node % 2 == 1)),
  ] {
    for (kind, scores) in [
      ("random", given.map(_ => rng.float())),
      ("tiny to huge", given.map(_ => rng.float().ldexp(1024 - rng.below(2100)))),
    ] {
      reconcile_some("{shape}, {kind} scores for {which}", tree, given, scores)
    }
  }

  for spacing in [2, 1000, large_tree] { hide_levels(shape, tree, spacing) }
}

// Leaves visible just the levels whose depth is a multiple of `spacing`.
fn hide_levels(shape: Str, plain: Tree, spacing: Int) {
  tree = hiding_where(plain, node => node.depth % spacing != 0)

  // Later siblings score higher, which takes the descent to the bottom of a comb too.
  scores = List.filled_by(large_tree, at => F64(at) / F64(large_tree) - F64(tree.nodes[at].depth))
  pairs: List<(Text, F64)> = List.filled_by(large_tree, at => ("{at}", scores[at]))
  start = Clock.monotonic()
  example = tree.example(scores, "0")
  Console.print("{shape}, 1 level in {spacing} visible: {(Clock.monotonic() - start).ms()} ms")
  for threshold in [-F64.infinity(), -1501.0, -1.5] {
    answer = tree.answer(scores, threshold)
    verify(answer.depth == plain.answer(scores, threshold).depth / spacing * spacing, "the depth")
    verify(tree.answer_partial(pairs, :highest, threshold) == answer, "the answer for pairs")
    verify(example.depth_at(threshold) == answer.depth, "the example's depth")
    verify(example.is_wrong_at(threshold) == (answer.depth > 0), "the example's error")
  }
}

fn reconcile_some(title: Str, tree: Tree, given: [Size], scores: [F64]) {
  pairs: List<(Text, F64)> = List.filled_by(given.size, at => ("{given[at]}", scores[at]))
  expected = with_only(tree, given).reconcile([F64.max_value()] + scores)
  for filling in Filling.all {
    what = "{title}, {filling.name}"
    reconciled = timed(what, () => tree.reconcile_partial(pairs, filling))
    for at, node in given {
      verify(reconciled[node] == expected[at + 1], "a given score")
    }

    for at, node in tree.nodes {
      if reconciled[at] is some(score) and node.parent is some(parent) {
        verify(reconciled[parent] is some(above) and score <= above, "a parent's score")
      }
    }

    deepest = timed("{what}, answer", () => tree.answer_partial(pairs, filling, -F64.infinity()))
    example = timed("{what}, example", () => tree.example_partial(pairs, filling, deepest.name))
    report = calibrate([example], :errors(0))
    verify(report.errors == 0 and report.total_depth == deepest.depth, "the deepest answer")
  }
}

// Prints how long a call took, and fails if that's more than a couple of seconds.
fn timed<T: Owned, E>(title: Str, call: fn() -> T fails E) -> T {
  start = Clock.monotonic()
  outcome = call()
  time = Clock.monotonic() - start
  Console.print("{title}: {time.ms()} ms")
  verify(time <= 2s, "{title} took {time}")
  outcome
}

// A tree of just these nodes, which are in rising order, under a new root.
fn with_only(tree: Tree, kept: [Size]) -> Tree {
  // This is the new position of the nearest node that's kept, at or above each old one.
  var nearest = List.filled(tree.nodes.size, 0)
  for at, node in kept { nearest[node] = at + 1 }

  for at, node in tree.nodes {
    if nearest[at] == 0 and node.parent is some(parent) { nearest[at] = nearest[parent] }
  }

  grow_tree(kept.size + 1, at => {
    if tree.nodes[kept[at - 1]].parent is some(parent) { nearest[parent] } else { 0 }
  })
}

// The tree has as many nodes as the one over ImageNet's 1,000 classes. Scores are noise, with a
// boost along the label's path.
fn calibrate_many(edit rng: random.Rng, count: Int) {
  tree = grow_tree(1372, at => (at - 1) / 4)
  start = Clock.monotonic()
  var examples = List<Example>()
  for _ in 0..count {
    var scores = tree.nodes.map(_ => 0.6 * rng.float()), node = rng.below(tree.nodes.size)
    label = tree.nodes[node].name
    scores[tree.root] = 1.0
    while tree.nodes[node].parent is some(parent) {
      scores[node] += 0.4
      node = parent
    }

    examples.push(tree.example(scores, label))
  }

  report = calibrate(examples, :rate(0.05))
  Console.print("calibrating on {count} examples: {(Clock.monotonic() - start).ms()} ms")
  verify(report.errors == count / 20 and report.total_depth > count, "the calibration")
}

fn main() {
  var rng = random.new(1)
  reconcile_shape("chain", edit rng, at => at - 1)
  reconcile_shape("star", edit rng, _ => 0)
  reconcile_shape("binary tree", edit rng, at => (at - 1) / 2)
  reconcile_shape("comb", edit rng, at => (at - 1) / 2 * 2)
  reconcile_shape("broom", edit rng, at => min(at - 1, large_tree / 2))
  calibrate_many(edit rng, 5000)
}
