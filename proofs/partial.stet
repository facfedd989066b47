// Lemmas about adjusting scores that were given for only some of the nodes.

part of specificity

proof fn a_whole_list_is_a_special_case(tree: Tree, scores: [F64], given: [F64?], adjusted: [F64]) {
  require are_scores(tree.nodes, scores), given.size == scores.size
  require every at, score in scores { given[at] is some(same) and identical(same, score) }
  require are_scores(tree.nodes, adjusted), is_consistent(tree.nodes, adjusted)
  require is_nearest_to_given(tree.nodes, given, adjusted)

  claim is_smallest_adjustment(tree.nodes, scores, adjusted) by {
    a_whole_change_is_the_distance(scores, given)
  }

  claim if is_consistent(tree.nodes, scores) { tree.are_in_agreement(given) } by {
    part_of_consistent_scores_agrees(tree, scores, given)
  }
}

proof fn a_whole_change_is_the_distance(scores: [F64], given: [F64?]) {
  require given.size == scores.size
  require every at, score in scores { given[at] is some(same) and identical(same, score) }

  claim every other: List<F64> {
    squared_distance(scores, other) == squared_change(given, other)
  }
}

proof fn part_of_consistent_scores_agrees(tree: Tree, scores: [F64], given: [F64?]) {
  require are_scores(tree.nodes, scores),
    is_consistent(tree.nodes, scores),
    given.size == scores.size
  require every at, entry in given {
    if entry is some(score) { score == scores[at] }
  }

  claim tree.are_in_agreement(given)

  prove every upper in 0..given.size {
    every lower in 0..given.size {
      if tree.covers(upper, lower) { scores[lower] <= scores[upper] }
    }
  } by {
    ancestor_scores_no_less(tree, scores, upper, lower)
  }
}

proof fn ancestor_scores_no_less(tree: Tree, scores: [F64], upper: Int, lower: Int) {
  require are_scores(tree.nodes, scores), is_consistent(tree.nodes, scores)
  require 0 <= upper < scores.size, tree.covers(upper, lower)
  decreases tree.depth_of(lower)

  claim scores[lower] <= scores[upper]

  if upper != lower and tree.nodes[lower].parent is some(parent) {
    ancestor_scores_no_less(tree, scores, upper, parent)
  }
}

proof fn ceilings_fall(tree: Tree, scores: [F64?], node: Int) {
  require are_partial_scores(tree.nodes, scores), 0 <= node < scores.size

  claim -largest_score <= tree.ceiling(scores, node) <= largest_score
  claim if tree.are_in_agreement(scores) and tree.nodes[node].parent is some(parent) {
    tree.ceiling(scores, node) <= tree.ceiling(scores, parent)
  }

  if tree.nodes[node].parent is some(parent) {
    ceiling_is_above_descendant(tree, scores, parent, node)
  }
}

proof fn ceiling_is_above_descendant(tree: Tree, scores: [F64?], upper: Int, lower: Int) {
  require are_partial_scores(tree.nodes, scores),
    0 <= upper < scores.size,
    tree.covers(upper, lower)
  decreases tree.depth_of(upper)

  claim -largest_score <= tree.ceiling(scores, upper) <= largest_score
  claim if tree.are_in_agreement(scores) and scores[lower] is some(score) {
    score <= tree.ceiling(scores, upper)
  }

  if tree.nodes[upper].parent is some(parent) {
    parent_covers_too(tree, upper, lower)
    ceiling_is_above_descendant(tree, scores, parent, lower)
  }
}

// Whether this is what `Tree.adjust` says of its result.
spec fn Tree.is_adjusted(self, given: [F64?], adjusted: [F64]) -> Bool {
  are_partial_scores(@nodes, given)
    and are_scores(@nodes, adjusted)
    and is_consistent(@nodes, adjusted)
    and is_nearest_to_given(@nodes, given, adjusted)
    and every node, entry in given {
      if entry is none { adjusted[node] == cap_of(@nodes, adjusted, node) }
    }
}

proof fn adjusted_scores_are_ceilings(tree: Tree, given: [F64?], adjusted: [F64]) {
  require tree.is_adjusted(given, adjusted)

  claim every node, score in adjusted {
    score == tree.ceiling(only_given(given, adjusted), node)
      and (score >= 0.0 or not none_below_zero(given))
  } by {
    adjusted_score_is_its_ceiling(tree, given, adjusted, node)
  }
}

proof fn adjusted_score_is_its_ceiling(tree: Tree, given: [F64?], adjusted: [F64], node: Int) {
  require tree.is_adjusted(given, adjusted), 0 <= node < given.size
  decreases tree.depth_of(node)

  claim adjusted[node] == tree.ceiling(only_given(given, adjusted), node)
  claim if none_below_zero(given) { adjusted[node] >= 0.0 }

  if given[node] is not none {
    if none_below_zero(given) { no_score_is_moved_below_zero(tree, given, adjusted, node) }
  } else if tree.nodes[node].parent is some(parent) {
    adjusted_score_is_its_ceiling(tree, given, adjusted, parent)
  }
}

// If one were, raising all such scores to zero would make a smaller adjustment.
proof fn no_score_is_moved_below_zero(tree: Tree, given: [F64?], adjusted: [F64], node: Int) {
  require tree.is_adjusted(given, adjusted), none_below_zero(given)
  require 0 <= node < given.size, given[node] is not none

  claim adjusted[node] >= 0.0

  raised = adjusted.map(score => if score < 0.0 { 0.0 } else { score })
  nothing_consistent_is_nearer(tree, given, adjusted, raised)
  change_between_is_smaller(given, adjusted, raised, node, given.size)
}

proof fn nothing_consistent_is_nearer(tree: Tree, given: [F64?], adjusted: [F64], other: [F64]) {
  require is_nearest_to_given(tree.nodes, given, adjusted)
  require are_scores(tree.nodes, other), is_consistent(tree.nodes, other)

  claim squared_change(given, adjusted) <= squared_change(given, other)
}

proof fn filling_keeps_the_adjustment(tree: Tree, given: [F64?], adjusted: [F64], filled: [F64?]) {
  require tree.is_adjusted(given, adjusted), any entry in given { entry is not none }
  require parents_score_no_less(tree.nodes, filled)
  require every at, entry in given {
    if entry is not none { identical(filled[at], some(adjusted[at])) }
  }

  claim identical(only_given(given, evidence(filled)), only_given(given, adjusted))
  claim filled[tree.root] is not none by {
    if given.find_where(entry => entry is not none) is some(node) {
      root_has_a_score(tree, filled, node)
    }
  }

  claim tree.is_smallest_partial_adjustment(given, evidence(filled)) by {
    part_of_consistent_scores_agrees(tree, adjusted, only_given(given, evidence(filled)))
    only_given_values_count(given, adjusted, evidence(filled))
    prove every other: List<F64> {
      if are_scores(tree.nodes, other) and tree.are_in_agreement(only_given(given, other)) {
        squared_change(given, adjusted) <= squared_change(given, other)
      }
    } by {
      nothing_in_agreement_is_nearer(tree, given, adjusted, other)
    }
  }
}

// Scores that agree become a consistent whole list, if each node is given its ceiling.
proof fn nothing_in_agreement_is_nearer(tree: Tree, given: [F64?], adjusted: [F64], other: [F64]) {
  require given.size == tree.nodes.size, is_nearest_to_given(tree.nodes, given, adjusted)
  require are_scores(tree.nodes, other), tree.are_in_agreement(only_given(given, other))

  claim squared_change(given, adjusted) <= squared_change(given, other)

  other_given = only_given(given, other)
  whole = range_list(0, given.size).map(node => tree.ceiling(other_given, node))
  prove every at, node in tree.nodes {
    -largest_score <= whole[at] <= largest_score
      and if node.parent is some(parent) { whole[at] <= whole[parent] }
  } by {
    ceilings_fall(tree, other_given, at)
  }

  only_given_values_count(given, whole, other)
}

proof fn only_given_values_count(given: [F64?], a: [F64], b: [F64]) {
  require a.size == given.size, b.size == given.size
  require every at, entry in given {
    if entry is not none { identical(a[at], b[at]) }
  }

  claim squared_change(given, a) == squared_change(given, b)
}

proof fn root_has_a_score(tree: Tree, scores: [F64?], node: Int) {
  require parents_score_no_less(tree.nodes, scores),
    0 <= node < scores.size,
    scores[node] is not none
  decreases tree.depth_of(node)

  claim scores[tree.root] is not none

  if tree.nodes[node].parent is some(parent) { root_has_a_score(tree, scores, parent) }
}
