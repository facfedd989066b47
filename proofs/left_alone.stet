// Why the smallest adjustment leaves a score alone if it's in no conflict. Had it moved, then
// moving it back, along with the scores that are in its way, would make a smaller adjustment.

part of specificity

proof fn only_a_descendant_raises(tree: Tree, scores: [F64], adjusted: [F64], node: Size) {
  require are_scores(tree.nodes, scores), is_smallest_adjustment(tree.nodes, scores, adjusted)
  require node < scores.size, adjusted.size == scores.size
  require every other, score in scores {
    if tree.covers(node, other) { score <= scores[node] }
  }

  claim adjusted[node] <= scores[node]

  lowered = range_list(0, scores.size).map(at => {
    if tree.covers(node, at) and adjusted[at] > scores[node] { scores[node] } else { adjusted[at] }
  })

  nothing_moves_back(tree, scores, adjusted, lowered, node)
}

proof fn only_an_ancestor_lowers(tree: Tree, scores: [F64], adjusted: [F64], node: Size) {
  require are_scores(tree.nodes, scores), is_smallest_adjustment(tree.nodes, scores, adjusted)
  require node < scores.size, adjusted.size == scores.size
  require every other, score in scores {
    if tree.covers(other, node) { score >= scores[node] }
  }

  claim adjusted[node] >= scores[node]

  raised = range_list(0, scores.size).map(at => {
    if tree.covers(at, node) and adjusted[at] < scores[node] { scores[node] } else { adjusted[at] }
  })

  prove every at in 0..scores.size {
    if tree.covers(at, node) and tree.nodes[at].parent is some(parent) { tree.covers(parent, node) }
  } by {
    if tree.covers(at, node) { parent_covers_too(tree, at, node) }
  }

  nothing_moves_back(tree, scores, adjusted, raised, node)
}

// No other consistent scores lie between the smallest adjustment and the scores that were given.
proof fn nothing_moves_back(
  tree: Tree,
  scores: [F64],
  adjusted: [F64],
  between: [F64],
  node: Size,
) {
  require are_scores(tree.nodes, scores), are_scores(tree.nodes, adjusted), node < scores.size
  require is_smallest_adjustment(tree.nodes, scores, adjusted)
  require are_scores(tree.nodes, between), is_consistent(tree.nodes, between)
  require every at in 0..scores.size { is_between(between[at], scores[at], adjusted[at]) }

  claim between[node] == adjusted[node]

  given = scores.map(score => some(score))
  a_whole_change_is_the_distance(scores, given)
  change_between_is_smaller(given, adjusted, between, node, scores.size)
}

// Moving values toward the given scores makes the change no larger, and makes it smaller if `node`
// was given and has moved. The sums are over the first `size` nodes.
proof fn change_between_is_smaller(given: [F64?], far: [F64], near: [F64], node: Int, size: Int) {
  require 0 <= size <= given.size, far.size == given.size, near.size == given.size
  require every at, entry in given {
    if entry is some(score) { is_between(near[at], score, far[at]) }
  }

  decreases size

  spec to_near = range_list(0, size).sum(at => squared_move(given[at], near[at]))
  spec to_far = range_list(0, size).sum(at => squared_move(given[at], far[at]))

  claim to_near <= to_far
  claim if 0 <= node < size and given[node] is not none and near[node] != far[node] {
    to_near < to_far
  }

  if size > 0 {
    change_between_is_smaller(given, far, near, node, size - 1)
    if given[size - 1] is some(score) {
      score_between_is_nearer(score, far[size - 1], near[size - 1])
    }
  }
}

proof fn score_between_is_nearer(score: F64, far: F64, near: F64) {
  require is_between(near, score, far)

  spec to_near = exact(score) - exact(near)
  spec to_far = exact(score) - exact(far)

  claim to_near * to_near <= to_far * to_far
  claim if near != far { to_near * to_near < to_far * to_far }

  floats.values_are_in_order(near, far)
}

spec fn is_between(middle: F64, a: F64, b: F64) -> Bool {
  a.is_finite() and b.is_finite() and (a <= middle <= b or b <= middle <= a)
}
