// Lemmas about the path that the evidence supports.

part of specificity

proof fn support_survives_lowering(tree: Tree, scores: [F64], low: F64, high: F64, node: Int) {
  require low <= high, tree.is_supported(scores, high, node)
  decreases tree.depth_of(node)

  claim tree.is_supported(scores, low, node)

  if tree.nodes[node].parent is some(parent) {
    support_survives_lowering(tree, scores, low, high, parent)
  }
}

// Whether the evidence supports this node, and none of its children.
spec fn Tree.ends_descent(self, scores: [F64], threshold: F64, node: Int) -> Bool {
  @is_supported(scores, threshold, node) and every child in 0..@nodes.size {
    if @is_child(child, node) { not @is_supported(scores, threshold, child) }
  }
}

proof fn last_visible_is_the_answer(
  tree: Tree,
  scores: [F64],
  threshold: F64,
  node: Int,
  end: Int,
) {
  require tree.ends_descent(scores, threshold, end), tree.is_nearest_visible(node, end)

  claim tree.is_answer(scores, threshold, node)

  ancestors_are_supported(tree, scores, threshold, node, end)
  prove every other in 0..tree.nodes.size {
    if tree.is_supported(scores, threshold, other) { tree.covers(other, end) }
  } by {
    supported_covers_end(tree, scores, threshold, other, end)
  }
}

// The supported nodes are a single path, which runs from the root to the end of the descent.
proof fn supported_covers_end(tree: Tree, scores: [F64], threshold: F64, node: Int, end: Int) {
  require tree.is_supported(scores, threshold, node), tree.ends_descent(scores, threshold, end)

  claim tree.covers(node, end)

  if tree.depth_of(node) <= tree.depth_of(end) {
    shallower_covers_deeper(tree, scores, threshold, node, end)
  } else {
    nothing_is_deeper_than_end(tree, scores, threshold, node, end)
  }
}

proof fn shallower_covers_deeper(
  tree: Tree,
  scores: [F64],
  threshold: F64,
  upper: Int,
  lower: Int,
) {
  require tree.is_supported(scores, threshold, upper), tree.is_supported(scores, threshold, lower)
  require tree.depth_of(upper) <= tree.depth_of(lower)
  decreases tree.depth_of(lower)

  claim tree.covers(upper, lower)

  if tree.depth_of(upper) == tree.depth_of(lower) {
    one_is_supported_at_each_depth(tree, scores, threshold, upper, lower)
  } else if tree.nodes[lower].parent is some(parent) {
    shallower_covers_deeper(tree, scores, threshold, upper, parent)
  }
}

proof fn nothing_is_deeper_than_end(
  tree: Tree,
  scores: [F64],
  threshold: F64,
  node: Int,
  end: Int,
) {
  require tree.is_supported(scores, threshold, node), tree.ends_descent(scores, threshold, end)
  decreases tree.depth_of(node)

  claim tree.depth_of(node) <= tree.depth_of(end)

  if tree.nodes[node].parent is some(parent) {
    nothing_is_deeper_than_end(tree, scores, threshold, parent, end)
    if tree.depth_of(parent) == tree.depth_of(end) {
      one_is_supported_at_each_depth(tree, scores, threshold, parent, end)
    }
  }
}

proof fn one_is_supported_at_each_depth(tree: Tree, scores: [F64], threshold: F64, a: Int, b: Int) {
  require tree.is_supported(scores, threshold, a), tree.is_supported(scores, threshold, b)
  require tree.depth_of(a) == tree.depth_of(b)
  decreases tree.depth_of(a)

  claim a == b

  if tree.nodes[a].parent is some(above_a) and tree.nodes[b].parent is some(above_b) {
    one_is_supported_at_each_depth(tree, scores, threshold, above_a, above_b)
  }
}

proof fn ancestors_are_supported(
  tree: Tree,
  scores: [F64],
  threshold: F64,
  upper: Int,
  lower: Int,
) {
  require tree.is_supported(scores, threshold, lower)
  decreases tree.depth_of(lower)

  claim if tree.covers(upper, lower) { tree.is_supported(scores, threshold, upper) }

  if tree.nodes[lower].parent is some(parent) {
    ancestors_are_supported(tree, scores, threshold, upper, parent)
  }
}

// Consistent scores only rise toward the root, so a node that clears the threshold has ancestors
// that do too.
proof fn clearing_is_enough(tree: Tree, scores: [F64], threshold: F64, node: Int) {
  require is_consistent(tree.nodes, scores), tree.is_supported(scores, lowest_threshold, node)
  decreases tree.depth_of(node)

  claim if scores[node] > threshold { tree.is_supported(scores, threshold, node) }

  if tree.nodes[node].parent is some(parent) { clearing_is_enough(tree, scores, threshold, parent) }
}

// Whether these are the answers at this threshold and at the lowest, for consistent scores.
spec fn Tree.are_answers(self, scores: [F64], threshold: F64, answer: Int, deepest: Int) -> Bool {
  is_consistent(@nodes, scores)
    and @is_answer(scores, threshold, answer)
    and @is_answer(scores, lowest_threshold, deepest)
    and @covers(answer, deepest)
}

proof fn answer_reaches_steps_that_clear(
  tree: Tree,
  scores: [F64],
  threshold: F64,
  answer: Int,
  deepest: Int,
  node: Int,
) {
  require tree.are_answers(scores, threshold, answer, deepest), tree.covers(node, deepest)

  claim if tree.is_visible(node) and node != tree.root {
    (scores[node] > threshold) == (tree.depth_of(node) <= tree.depth_of(answer))
  }

  clearing_is_enough(tree, scores, threshold, node)
  ancestor_is_no_deeper(tree, node, answer)
  ancestors_are_in_line(tree, node, answer, deepest)
  ancestors_are_supported(tree, scores, threshold, node, answer)
}

proof fn steps_that_clear_end_at_answer(
  tree: Tree,
  scores: [F64],
  threshold: F64,
  answer: Int,
  deepest: Int,
  node: Int,
  below: F64,
) {
  require tree.are_answers(scores, threshold, answer, deepest)
  require 0 <= node < tree.nodes.size, tree.covers(node, deepest)
  require if tree.hidden[node] {
    (below > threshold) == (tree.depth_of(node) < tree.depth_of(answer))
  }

  decreases tree.depth_of(node)

  claim tree.path_scores(scores, node, below).count(score => score > threshold)
    == min(tree.depth_of(answer), tree.depth_of(node))

  answer_reaches_steps_that_clear(tree, scores, threshold, answer, deepest, node)
  ancestors_are_in_line(tree, node, answer, deepest)
  parent_covers_too(tree, node, deepest)
  if tree.nodes[node].parent is some(parent) {
    step = if tree.hidden[node] { below } else { scores[node] }
    steps_that_clear_end_at_answer(tree, scores, threshold, answer, deepest, parent, step)
  }
}

// The answer at any threshold is on the path to the deepest one, and it's wrong just if it has
// taken that path's first visible step away from the label.
proof fn path_decides_every_threshold(
  tree: Tree,
  scores: [F64],
  deepest: Int,
  label: Int,
  wrong_step: Size?,
) {
  require is_consistent(tree.nodes, scores), tree.is_answer(scores, lowest_threshold, deepest)
  require 0 <= label < tree.nodes.size, tree.is_first_visible_step_away(wrong_step, label, deepest)

  claim every threshold: Threshold {
    every answer in 0..tree.nodes.size {
      if tree.is_answer(scores, threshold, answer) {
        (wrong_step is some(step) and scores[step] > threshold) == not tree.covers(answer, label)
          and tree.path_scores(scores, deepest, scores[deepest]).count(score => score > threshold)
            == tree.depth_of(answer)
      }
    }
  } by {
    support_survives_lowering(tree, scores, lowest_threshold, threshold, answer)
    steps_that_clear_end_at_answer(
      tree,
      scores,
      threshold,
      answer,
      deepest,
      deepest,
      scores[deepest],
    )
    if wrong_step is some(step) {
      answer_reaches_steps_that_clear(tree, scores, threshold, answer, deepest, step)
      ancestors_are_in_line(tree, step, answer, deepest)
      covering_is_transitive(tree, step, answer, label)
      root_covers_all(tree, label)
    }
  }
}
