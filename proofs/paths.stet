// Lemmas about ancestors, and about the path that the evidence supports.

part of specificity

proof fn support_survives_lowering(tree: Tree, scores: [F64], low: F64, high: F64, node: Int) {
  require low <= high, tree.is_supported(scores, high, node)
  decreases tree.depth_of(node)

  claim tree.is_supported(scores, low, node)

  if tree.nodes[node].parent is some(parent) {
    support_survives_lowering(tree, scores, low, high, parent)
  }
}

// The supported nodes are a single path, which runs from the root to the answer.
proof fn supported_covers_answer(
  tree: Tree,
  scores: [F64],
  threshold: F64,
  node: Int,
  answer: Int,
) {
  require tree.is_supported(scores, threshold, node), tree.is_answer(scores, threshold, answer)

  claim tree.covers(node, answer)

  if tree.depth_of(node) <= tree.depth_of(answer) {
    shallower_covers_deeper(tree, scores, threshold, node, answer)
  } else {
    nothing_is_deeper_than_answer(tree, scores, threshold, node, answer)
  }
}

proof fn shallower_covers_deeper(
  tree: Tree,
  scores: [F64],
  threshold: F64,
  upper: Int,
  lower: Int,
) {
  require tree.is_supported(scores, threshold, upper), tree.is_supported(scores, threshold, lower)
  require tree.depth_of(upper) <= tree.depth_of(lower)
  decreases tree.depth_of(lower)

  claim tree.covers(upper, lower)

  if tree.depth_of(upper) == tree.depth_of(lower) {
    one_is_supported_at_each_depth(tree, scores, threshold, upper, lower)
  } else if tree.nodes[lower].parent is some(parent) {
    shallower_covers_deeper(tree, scores, threshold, upper, parent)
  }
}

proof fn nothing_is_deeper_than_answer(
  tree: Tree,
  scores: [F64],
  threshold: F64,
  node: Int,
  answer: Int,
) {
  require tree.is_supported(scores, threshold, node), tree.is_answer(scores, threshold, answer)
  decreases tree.depth_of(node)

  claim tree.depth_of(node) <= tree.depth_of(answer)

  if tree.nodes[node].parent is some(parent) {
    nothing_is_deeper_than_answer(tree, scores, threshold, parent, answer)
    if tree.depth_of(parent) == tree.depth_of(answer) {
      one_is_supported_at_each_depth(tree, scores, threshold, parent, answer)
    }
  }
}

proof fn one_is_supported_at_each_depth(tree: Tree, scores: [F64], threshold: F64, a: Int, b: Int) {
  require tree.is_supported(scores, threshold, a), tree.is_supported(scores, threshold, b)
  require tree.depth_of(a) == tree.depth_of(b)
  decreases tree.depth_of(a)

  claim a == b

  if tree.nodes[a].parent is some(above_a) and tree.nodes[b].parent is some(above_b) {
    one_is_supported_at_each_depth(tree, scores, threshold, above_a, above_b)
  }
}
