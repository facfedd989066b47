// Lemmas about two trees that differ only in which nodes are hidden.

part of specificity

proof fn hiding_keeps_the_nodes(before: [Category], after: [Category], plain: Tree, tree: Tree) {
  require hides_more(before, after), plain.has_categories(before), tree.has_categories(after)

  claim identical(plain.nodes, tree.nodes) and identical(plain.top_down, tree.top_down)

  prove every at, node in tree.nodes { identical(plain.nodes[at], node) } by {
    depth_follows_from_parents(plain, tree, at)
  }
}

proof fn depth_follows_from_parents(plain: Tree, tree: Tree, node: Int) {
  require plain.nodes.size == tree.nodes.size, 0 <= node < tree.nodes.size
  require every at, other in tree.nodes { plain.nodes[at].parent == other.parent }
  decreases tree.depth_of(node)

  claim plain.depth_of(node) == tree.depth_of(node)

  if tree.nodes[node].parent is some(parent) { depth_follows_from_parents(plain, tree, parent) }
}

proof fn answer_falls_back(
  plain: Tree,
  tree: Tree,
  scores: [F64],
  threshold: F64,
  answer: Int,
  moved: Int,
) {
  require identical(plain.nodes, tree.nodes)
  require every node in 0..tree.nodes.size {
    if plain.hidden[node] { tree.hidden[node] }
  }

  require plain.is_answer(scores, threshold, answer), tree.is_answer(scores, threshold, moved)

  claim tree.is_nearest_visible(moved, answer)

  support_ignores_hiding(plain, tree, scores, threshold, answer)
  support_ignores_hiding(plain, tree, scores, threshold, moved)
  covering_ignores_hiding(plain, tree, moved, answer)
  prove every node in 0..tree.nodes.size {
    if tree.covers(node, answer) { tree.is_supported(scores, threshold, node) }
  } by {
    ancestors_are_supported(tree, scores, threshold, node, answer)
  }
}

proof fn support_ignores_hiding(plain: Tree, tree: Tree, scores: [F64], threshold: F64, node: Int) {
  require identical(plain.nodes, tree.nodes)
  decreases tree.depth_of(node)

  claim plain.is_supported(scores, threshold, node) == tree.is_supported(scores, threshold, node)

  if 0 <= node < tree.nodes.size and tree.nodes[node].parent is some(parent) {
    support_ignores_hiding(plain, tree, scores, threshold, parent)
  }
}

proof fn covering_ignores_hiding(plain: Tree, tree: Tree, upper: Int, lower: Int) {
  require identical(plain.nodes, tree.nodes)
  decreases tree.depth_of(lower)

  claim plain.covers(upper, lower) == tree.covers(upper, lower)

  if 0 <= lower < tree.nodes.size and tree.nodes[lower].parent is some(parent) {
    covering_ignores_hiding(plain, tree, upper, parent)
  }
}

proof fn partial_answer_falls_back(
  plain: Tree,
  tree: Tree,
  pairs: [(Text, F64)],
  filling: Filling,
  threshold: Threshold,
) {
  require identical(plain.nodes, tree.nodes)
  require every node in 0..tree.nodes.size {
    if plain.hidden[node] { tree.hidden[node] }
  }

  claim plain.are_pairs(pairs, filling) == tree.are_pairs(pairs, filling)
  claim if plain.are_pairs(pairs, filling) {
    identical(tree.reconcile_partial(pairs, filling), plain.reconcile_partial(pairs, filling))
  }

  claim if plain.answer_partial(pairs, filling, threshold) returns answer
      and tree.answer_partial(pairs, filling, threshold) returns moved {
    tree.is_nearest_visible(moved.position, answer.position)
  }

  prove plain.are_pairs(pairs, filling) == tree.are_pairs(pairs, filling)

  reconciling_ignores_hiding(plain, tree, pairs, filling)
  if plain.reconcile_partial(pairs, filling) returns scores
      and plain.answer_partial(pairs, filling, threshold) returns answer
      and tree.answer_partial(pairs, filling, threshold) returns moved {
    prove identical(tree.reconcile_partial(pairs, filling), scores)
    answer_falls_back(plain, tree, evidence(scores), threshold, answer.position, moved.position)
  }
}

proof fn reconciling_ignores_hiding(
  plain: Tree,
  tree: Tree,
  pairs: [(Text, F64)],
  filling: Filling,
) {
  require identical(plain.nodes, tree.nodes)

  claim if plain.reconcile_partial(pairs, filling) returns before
      and tree.reconcile_partial(pairs, filling) returns after {
    identical(before, after)
  }

  a = plain.pruned_to(pairs)
  b = tree.pruned_to(pairs)
  prove plain.root == tree.root
  prove identical(
    pairs.map(((name, _)) => plain.position(name)),
    pairs.map(((name, _)) => tree.position(name)),
  )
  prove identical(a.originals, b.originals)
  pruning_ignores_hiding(plain, tree, a, b)
  if a.tree.check_pairs(pairs, filling) returns given {
    scores = a.tree.adjust_and_fill(given, filling)
    same = b.tree.adjust_and_fill(given, filling)
    filling_ignores_hiding(a.tree, b.tree, given, filling)
    prove identical(scores, same)
    spread_is_unique(plain, a, scores, a.spread(plain, scores), b.spread(tree, same))
  }
}

proof fn pruning_ignores_hiding(plain: Tree, tree: Tree, a: Pruned, b: Pruned) {
  require identical(plain.nodes, tree.nodes), identical(a.originals, b.originals)
  require a.is_part_of(plain), b.is_part_of(tree)

  claim identical(a.tree.nodes, b.tree.nodes)
}

proof fn filling_ignores_hiding(plain: Tree, tree: Tree, given: [F64?], filling: Filling) {
  require identical(plain.nodes, tree.nodes)
  require are_partial_scores(tree.nodes, given), any entry in given { entry is not none }
  require filling is :highest or none_below_zero(given)

  claim identical(plain.adjust_and_fill(given, filling), tree.adjust_and_fill(given, filling))
}
