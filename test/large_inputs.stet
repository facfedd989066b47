// Checks the package's results on inputs of a real size, and on the shapes of tree that would show
// up a quadratic step or a deep recursion. It prints how long each part took.

import random
import specificity { Answer, Example, Filling, Tree, calibrate }
import ./optimum { find_flaw }
import ./support { Mismatch, large_tree, lowest_threshold, verify }
import ./trees { grow_tree, hiding_where }

fn check_shape(shape: Str, edit rng: random.Rng, parent_of: fn(Int) -> Int) {
  tree = grow_tree(large_tree, parent_of)
  check_whole_lists(shape, tree, edit rng)
  check_sets_of_pairs(shape, tree, edit rng)
  for spacing in [2, 1000, large_tree] { check_hidden_levels(shape, tree, spacing) }
}

fn check_whole_lists(shape: Str, tree: Tree, edit rng: random.Rng) {
  for (kind, scores) in [
    ("random", tree.nodes.map(_ => rng.float())),
    ("rising", List.filled_by(large_tree, at => F64(at) / F64(large_tree))),
    ("falling", List.filled_by(large_tree, at => 1.0 - F64(at) / F64(large_tree))),
    ("tiny to 1", tree.nodes.map(_ => rng.float().ldexp(-rng.below(1074)))),
    ("tiny", tree.nodes.map(_ => rng.float().ldexp(-1060))),
    ("tiny to huge", tree.nodes.map(_ => (rng.float() - 0.5).ldexp(1024 - rng.below(2100)))),
  ] {
    start = Clock.monotonic()
    adjusted = tree.reconcile(scores)
    Console.print("{shape} of {large_tree}, {kind} scores: {(Clock.monotonic() - start).ms()} ms")
    if find_flaw(tree, scores, adjusted) is some(flaw) { fail Mismatch { what: "{flaw}" } }

    deepest = tree.answer(scores, lowest_threshold)
    verify_deepest(deepest, tree.example(scores, deepest.name))
  }
}

fn check_sets_of_pairs(shape: Str, tree: Tree, edit rng: random.Rng) {
  parents = Set.of(tree.nodes.filter_map(node => node.parent))
  all = List<Size>.filled_by(large_tree, at => at)
  for (which, given) in [
    ("leaves", all.filter(node => not parents.has(node))),
    ("even nodes", all.filter(node => node % 2 == 0)),
    ("odd nodes", all.filter(node => node % 2 == 1)),
  ] {
    for (kind, scores) in [
      ("random", given.map(_ => rng.float())),
      ("tiny to huge", given.map(_ => rng.float().ldexp(1024 - rng.below(2100)))),
    ] {
      check_calls_on_pairs("{shape}, {kind} scores for {which}", tree, given, scores)
    }
  }
}

fn check_calls_on_pairs(title: Str, tree: Tree, given: [Size], scores: [F64]) {
  pairs: List<(Text, F64)> = List.filled_by(given.size, at => ("{given[at]}", scores[at]))
  expected = given_under_new_root(tree, given).reconcile([F64.max_value()] + scores)
  for filling in Filling.all {
    what = "{title}, {filling.name}"
    reconciled = timed(what, () => tree.reconcile_partial(pairs, filling))
    for at, node in given {
      verify(reconciled[node] == expected[at + 1], "a given score")
    }

    for at, node in tree.nodes {
      if reconciled[at] is some(score) and node.parent is some(parent) {
        verify(reconciled[parent] is some(above) and score <= above, "a parent's score")
      }
    }

    deepest = timed("{what}, answer", () => tree.answer_partial(pairs, filling, lowest_threshold))
    example = timed("{what}, example", () => tree.example_partial(pairs, filling, deepest.name))
    verify_deepest(deepest, example)
  }
}

// A tree of just these nodes, which are in rising order. Each hangs from its nearest given
// ancestor, or else from a new root.
fn given_under_new_root(tree: Tree, given: [Size]) -> Tree {
  // This is the new position of the nearest node that's given, at or above each old one.
  var nearest = List.filled(tree.nodes.size, 0)
  for at, node in given { nearest[node] = at + 1 }

  for at, node in tree.nodes {
    if nearest[at] == 0 and node.parent is some(parent) { nearest[at] = nearest[parent] }
  }

  grow_tree(given.size + 1, at => {
    if tree.nodes[given[at - 1]].parent is some(parent) { nearest[parent] } else { 0 }
  })
}

// Leaves visible just the levels whose depth is a multiple of `spacing`.
fn check_hidden_levels(shape: Str, plain: Tree, spacing: Int) {
  tree = hiding_where(plain, node => node.depth % spacing != 0)

  // Later siblings score higher, which takes the descent to the bottom of a comb too.
  scores = List.filled_by(large_tree, at => F64(at) / F64(large_tree) - F64(tree.nodes[at].depth))
  pairs: List<(Text, F64)> = List.filled_by(large_tree, at => ("{at}", scores[at]))
  start = Clock.monotonic()
  example = tree.example(scores, "0")
  Console.print("{shape}, 1 level in {spacing} visible: {(Clock.monotonic() - start).ms()} ms")
  for threshold in [lowest_threshold, -1501.0, -1.5] {
    answer = tree.answer(scores, threshold)
    verify(answer.depth == plain.answer(scores, threshold).depth / spacing * spacing, "the depth")
    verify(tree.answer_partial(pairs, :highest, threshold) == answer, "the answer for pairs")
    verify(example.depth_at(threshold) == answer.depth, "the example's depth")
    verify(example.is_wrong_at(threshold) == (answer.depth > 0), "the example's error")
  }
}

// The tree has as many nodes as the one over ImageNet's 1,000 classes. Scores are noise, with a
// boost along the label's path.
fn check_calibration(edit rng: random.Rng, count: Int) {
  tree = grow_tree(1372, at => (at - 1) / 4)
  start = Clock.monotonic()
  var examples = List<Example>()
  for _ in 0..count {
    var scores = tree.nodes.map(_ => 0.6 * rng.float()), node = rng.below(tree.nodes.size)
    label = tree.nodes[node].name
    scores[tree.root] = 1.0
    while tree.nodes[node].parent is some(parent) {
      scores[node] += 0.4
      node = parent
    }

    examples.push(tree.example(scores, label))
  }

  report = calibrate(examples, :rate(0.05))
  Console.print("calibrating on {count} examples: {(Clock.monotonic() - start).ms()} ms")
  verify(report.errors == count / 20 and report.total_depth > count, "the calibration")
}

// The deepest answer is right for an example that's labeled with it, however long its path is.
fn verify_deepest(deepest: Answer, take example: Example) {
  report = calibrate([example], :errors(0))
  verify(report.errors == 0 and report.total_depth == deepest.depth, "the deepest answer")
}

// Prints how long a call took, and fails if that's more than a couple of seconds.
fn timed<T: Owned, E>(title: Str, call: fn() -> T fails E) -> T {
  start = Clock.monotonic()
  outcome = call()
  time = Clock.monotonic() - start
  Console.print("{title}: {time.ms()} ms")
  verify(time <= 2s, "{title} took {time}")
  outcome
}

fn main() {
  var rng = random.new(1)
  check_shape("chain", edit rng, at => at - 1)
  check_shape("star", edit rng, _ => 0)
  check_shape("binary tree", edit rng, at => (at - 1) / 2)
  check_shape("comb", edit rng, at => (at - 1) / 2 * 2)
  check_shape("broom", edit rng, at => min(at - 1, large_tree / 2))
  check_calibration(edit rng, 5000)
}
