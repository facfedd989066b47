// Lemmas about adjusting scores that were given for only some of the nodes.

part of specificity

proof fn a_whole_list_is_a_special_case(tree: Tree, scores: [F64], given: [F64?], adjusted: [F64]) {
  require are_scores(tree.nodes, scores), given.size == scores.size
  require every at, score in scores { given[at] is some(same) and identical(same, score) }
  require are_scores(tree.nodes, adjusted), is_consistent(tree.nodes, adjusted)
  require is_nearest_to_given(tree.nodes, given, adjusted)

  claim is_smallest_adjustment(tree.nodes, scores, adjusted) by {
    prove squared_distance(scores, adjusted) == squared_change(given, adjusted)
    prove every other: List<F64> {
      squared_distance(scores, other) == squared_change(given, other)
    }
  }

  claim if is_consistent(tree.nodes, scores) { tree.are_in_agreement(given) } by {
    part_of_consistent_scores_agrees(tree, scores, given)
  }
}

proof fn part_of_consistent_scores_agrees(tree: Tree, scores: [F64], kept: [F64?]) {
  require are_scores(tree.nodes, scores),
    is_consistent(tree.nodes, scores),
    kept.size == scores.size
  require every at, entry in kept {
    if entry is some(score) { score == scores[at] }
  }

  claim tree.are_in_agreement(kept)

  prove every upper in 0..kept.size {
    every lower in 0..kept.size {
      if tree.covers(upper, lower) { scores[lower] <= scores[upper] }
    }
  } by {
    ancestor_scores_no_less(tree, scores, upper, lower)
  }
}

proof fn ancestor_scores_no_less(tree: Tree, scores: [F64], upper: Int, lower: Int) {
  require are_scores(tree.nodes, scores), is_consistent(tree.nodes, scores)
  require 0 <= upper < scores.size, tree.covers(upper, lower)
  decreases tree.depth_of(lower)

  claim scores[lower] <= scores[upper]

  if upper != lower and tree.nodes[lower].parent is some(parent) {
    ancestor_scores_no_less(tree, scores, upper, parent)
  }
}

proof fn ceilings_fall(tree: Tree, scores: [F64?], node: Int) {
  require are_partial_scores(tree.nodes, scores), 0 <= node < scores.size

  claim -largest_score <= tree.ceiling(scores, node) <= largest_score
  claim if tree.are_in_agreement(scores) and tree.nodes[node].parent is some(parent) {
    tree.ceiling(scores, node) <= tree.ceiling(scores, parent)
  }

  ceiling_is_above_descendant(tree, scores, node, node)
  if tree.nodes[node].parent is some(parent) {
    ceiling_is_above_descendant(tree, scores, parent, node)
  }
}

proof fn ceiling_is_above_descendant(tree: Tree, scores: [F64?], upper: Int, lower: Int) {
  require are_partial_scores(tree.nodes, scores),
    0 <= upper < scores.size,
    tree.covers(upper, lower)
  decreases tree.depth_of(upper)

  claim -largest_score <= tree.ceiling(scores, upper) <= largest_score
  claim if tree.are_in_agreement(scores) and scores[lower] is some(score) {
    score <= tree.ceiling(scores, upper)
  }

  if tree.nodes[upper].parent is some(parent) {
    parent_covers_too(tree, upper, lower)
    ceiling_is_above_descendant(tree, scores, parent, lower)
  }
}
