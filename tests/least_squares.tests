// Checks that no smaller squared adjustment would do, in three ways that share nothing with the
// package's own: by trying every candidate on small trees, and on large ones by splitting them and
// by a certificate.

import big { Integer }
import random
import specificity { Tree }
import /test/optimum { find_flaw }
import /test/trees { tree_of }
import ./worlds { Spread, random_scores, random_tenths, random_tree }

const max_nodes = 7

// Every pool's size divides this, so a mean is a whole number of units.
const common_multiple = 420

// In the best adjustment, each connected group of equal scores sits at the mean of its old ones, or
// else moving it a little would do better. So this tries every set of edges that could join such
// groups, in exact arithmetic, and keeps the consistent candidate that's nearest.
fn nearest_consistent(tree: Tree, scores: [F64]) -> List<F64> {
  places = scores.map(binary_places).max() else 0
  exact = scores.map(score => scaled(score, places))
  candidates = List
    .filled_by(1 << scores.size, joined => group_means(tree, exact, joined))
    .filter(means => every node, mean in means {
      tree.nodes[node].parent is not some(parent) or mean.compare(means[parent]) <= 0
    })

  var best = candidates[0]
  for means in candidates {
    if squared_distance(means, exact).compare(squared_distance(best, exact)) < 0 { best = means }
  }

  one = Integer.from_int(common_multiple).shl(places)
  best.map(mean => mean.divide_to_float(one) else panic("a mean is finite"))
}

// How many binary places it takes to write the number exactly.
fn binary_places(number: F64) -> Int {
  var places = 0
  while number.ldexp(places) != number.ldexp(places).floor() { places += 1 }
  places
}

fn scaled(number: F64, places: Int) -> Integer {
  own = binary_places(number)
  whole = Integer.from_float(number.ldexp(own)) else panic("a score is finite")
  whole.shl(places - own).mul_int(common_multiple)
}

// A node is in its parent's group if its bit is set in `joined`.
fn group_means(tree: Tree, scores: [Integer], joined: Int) -> List<Integer> {
  tops = List.filled_by(scores.size, node => {
    var top = node
    while (joined >> top & 1) == 1 and tree.nodes[top].parent is some(parent) { top = parent }
    top
  })

  tops.map(top => {
    var sum = Integer.from_int(0)
    for node, score in scores {
      if tops[node] == top { sum = sum.add(score) }
    }

    size = Integer.from_int(tops.count(other => other == top))
    sum.div_rounded(size, :half_even) else panic("a group isn't empty")
  })
}

fn squared_distance(a: [Integer], b: [Integer]) -> Integer {
  var sum = Integer.from_int(0)
  for at in 0..a.size { sum = sum.add(a[at].sub(b[at]).pow(2)) }
  sum
}

test "the model finds a known optimum" {
  expect nearest_consistent(tree_of([none, 0, 0]), [0.0, 0.25, 1.0]) == [0.5, 0.25, 0.5]
}

test "scores in tenths get the exact optimum" (seed: u64) {
  var rng = random.new(seed)
  tree = random_tree(edit rng, max_nodes)
  scores = random_tenths(edit rng, tree)
  expect tree.reconcile(scores) == nearest_consistent(tree, scores)
}

test "scores that differ only in their last bits get the exact optimum" (seed: u64) {
  var rng = random.new(seed)
  tree = random_tree(edit rng, max_nodes)
  scores = tree.nodes.map(_ => 1.0 + F64(rng.below(5)) * F64.epsilon())
  expect tree.reconcile(scores) == nearest_consistent(tree, scores)
}

type Finite = F64 where it.is_finite()

test "scores of any size get the exact optimum" (seed: u64, numbers: [Finite; max_nodes]) {
  var rng = random.new(seed)
  tree = random_tree(edit rng, max_nodes)
  scores = numbers[..tree.nodes.size].map(number => F64(number))
  expect tree.reconcile(scores) == nearest_consistent(tree, scores)
}

// Splits the nodes into those that belong above their mean and the rest, and then each of those
// groups in turn. A group that doesn't split sits at its mean, which is only then rounded.
fn nearest_by_splitting(tree: Tree, scores: [F64]) -> List<F64> {
  places = scores.map(binary_places).max() else 0
  exact = scores.map(score => scaled(score, places))
  one = Integer.from_int(common_multiple).shl(places)
  top_down = List.filled_by(scores.size, node => node).sorted_by(node => tree.nodes[node].depth)
  var nearest = copy scores, groups: List<List<Int>> = [top_down]
  while groups.pop() is some(group) {
    var sum = Integer.from_int(0)
    for node in group { sum = sum.add(exact[node]) }

    upper = nodes_above_mean(tree, exact, group, sum)
    if upper.is_empty() {
      mean = sum.divide_to_float(one.mul_int(group.size)) else panic("a mean is finite")
      for node in group { nearest[node] = mean }
    } else {
      groups.push(group.filter(node => upper.has(node)))
      groups.push(group.filter(node => not upper.has(node)))
    }
  }

  nearest
}

// The nodes whose scores exceed the group's mean by the most in all, where a node can only be
// chosen along with its ancestors in the group. The group lists parents before their children.
fn nodes_above_mean(tree: Tree, scores: [Integer], group: [Int], sum: Integer) -> Set<Int> {
  var excess = Map.of(group, node => (node, scores[node].mul_int(group.size).sub(sum)))
  for node in reverse group {
    if excess[node].sign() > 0 and tree.nodes[node].parent is some(parent) and excess.has(parent) {
      excess[parent] = excess[parent].add(excess[node])
    }
  }

  var upper = Set<Int>()
  for node in group {
    is_held_down =
      tree.nodes[node].parent is some(parent) and excess.has(parent) and not upper.has(parent)
    if excess[node].sign() > 0 and not is_held_down { upper.add(node) }
  }

  upper
}

test "in a large tree, each score is the exact optimum, rounded once" (seed: u64, spread: Spread) {
  var rng = random.new(seed)
  tree = random_tree(edit rng, 200)
  scores = random_scores(edit rng, tree, spread)
  expect tree.reconcile(scores) == nearest_by_splitting(tree, scores)
}

test "in a large tree, no group of scores would be nearer at the next float" (seed: u64) {
  var rng = random.new(seed)
  tree = random_tree(edit rng, 200)
  for spread in Spread.all {
    scores = random_scores(edit rng, tree, spread)
    expect find_flaw(tree, scores, tree.reconcile(scores)) is none
  }
}

test "the certificate rejects wrong answers, however tiny the scores are" {
  tree = tree_of([none, 0, 0])
  unit = each(1.0, 5e-324, F64(1).ldexp(1000))
  scores = [0.0, 4.0 * unit, 10.0 * unit]
  expect find_flaw(tree, scores, [5.0, 4.0, 5.0].map(score => score * unit)) is none
  expect find_flaw(tree, scores, scores) == :outscores_parent(1)
  expect find_flaw(tree, scores, [0.0, 0.0, 0.0]) == :should_be_higher(0)
  expect find_flaw(tree, scores, List.filled(3, 5.0 * unit)) == :should_be_lower(1)
  expect find_flaw(tree, scores, [6.0, 4.0, 6.0].map(score => score * unit)) == :should_be_lower(0)
}

test "of all the lists of a few neighboring floats, the certificate accepts just the nearest" (
  seed: u64,
) {
  var rng = random.new(seed)
  tree = random_tree(edit rng, 4)
  given = tree.nodes.map(_ => rng.below(4))
  candidates = List
    .filled_by(4.pow(given.size), code => List.filled_by(given.size, at => code / 4.pow(at) % 4))
    .filter(steps => every node, step in steps {
      tree.nodes[node].parent is not some(parent) or step <= steps[parent]
    })

  distances = candidates.map(steps => {
    List.filled_by(given.size, at => (steps[at] - given[at]).pow(2)).sum()
  })

  for at, steps in candidates {
    flaw = find_flaw(tree, floats_after_one(given), floats_after_one(steps))
    expect (flaw is none) == (distances[at] == distances.min())
  }
}

fn floats_after_one(steps: [Int]) -> List<F64> {
  steps.map(step => 1.0 + F64(step) * F64.epsilon())
}
