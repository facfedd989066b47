// Which categories are visible, what hiding others changes, and what it leaves alone.

part of specificity

// Whether the node isn't hidden, whatever its ancestors are. Only such a node can be an answer.
pub spec fn Tree.is_visible(self, node: Int) -> Bool {
  0 <= node < @nodes.size and not @hidden[node]
}

// Whether the upper node is the lower one if that's visible, or else its nearest visible ancestor.
pub spec fn Tree.is_nearest_visible(self, upper: Int, lower: Int) -> Bool {
  @is_visible(upper) and @covers(upper, lower) and every other in 0..@nodes.size {
    if @is_visible(other) and @covers(other, lower) { @covers(other, upper) }
  }
}

// Whether `after` is the same categories as `before`, with any number more of them hidden.
pub spec fn hides_more(before: [Category], after: [Category]) -> Bool {
  after.size == before.size and every at, category in before {
    after[at].name == category.name
      and after[at].parent == category.parent
      and if category.hidden { after[at].hidden }
  }
}

// Hiding changes no reconciled score. It changes an answer only if that's now hidden, and then to
// its nearest visible ancestor.
pub proof fn hiding_moves_only_hidden_answers(
  before: [Category],
  after: [Category],
  scores: [F64],
  threshold: Threshold,
) {
  require hides_more(before, after)

  claim if Tree(before) returns plain
      and Tree(after) returns tree
      and plain.answer(scores, threshold) returns answer {
    identical(tree.reconcile(scores), plain.reconcile(scores))
      and tree.is_nearest_visible(tree.answer(scores, threshold).position, answer.position)
  }

  if Tree(before) returns plain and Tree(after) returns tree {
    hiding_keeps_the_nodes(before, after, plain, tree)
    if plain.reconcile(scores) returns adjusted
        and plain.answer(scores, threshold) returns answer
        and tree.answer(scores, threshold) returns moved {
      answer_falls_back(plain, tree, adjusted, threshold, answer.position, moved.position)
    }
  }
}

// The same goes for pairs, with either filling.
pub proof fn hiding_moves_only_hidden_partial_answers(
  before: [Category],
  after: [Category],
  pairs: [(Text, F64)],
  filling: Filling,
  threshold: Threshold,
) {
  require hides_more(before, after)

  claim if Tree(before) returns plain
      and Tree(after) returns tree
      and plain.answer_partial(pairs, filling, threshold) returns answer {
    identical(tree.reconcile_partial(pairs, filling), plain.reconcile_partial(pairs, filling))
      and tree.is_nearest_visible(
        tree.answer_partial(pairs, filling, threshold).position,
        answer.position,
      )
  }

  if Tree(before) returns plain and Tree(after) returns tree {
    hiding_keeps_the_nodes(before, after, plain, tree)
    partial_answer_falls_back(plain, tree, pairs, filling, threshold)
  }
}
