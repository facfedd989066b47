// Why filling from the leaves up gathers just the nearest given descendants of each node, which are
// its sources. A source has arrived at a node once the child that it comes through is done.

part of specificity

spec fn Tree.arrivals(self, scores: [F64?], is_done: [Bool], node: Int) -> [Bool] {
  range_list(0, scores.size)
    .map(at => scores[at] is not none and @has_arrived(scores, is_done, at, node))
}

spec fn Tree.has_arrived(self, scores: [F64?], is_done: [Bool], lower: Int, upper: Int) -> Bool {
  decreases @depth_of(lower)

  if scores.size != @nodes.size or is_done.size != @nodes.size { return false }
  if not 0 <= lower < @nodes.size { return false }
  parent = @nodes[lower].parent else return false
  scores[parent] is none
    and if parent == upper { is_done[lower] } else { @has_arrived(scores, is_done, parent, upper) }
}

spec fn is_disjoint_union(both: [Bool], a: [Bool], b: [Bool]) -> Bool {
  a.size == both.size
    and b.size == both.size
    and every at in 0..both.size { both[at] == (a[at] or b[at]) and not (a[at] and b[at]) }
}

proof fn nothing_has_arrived(tree: Tree, scores: [F64?], is_done: [Bool]) {
  require every done in is_done { not done }

  claim every node in 0..scores.size { not tree.arrivals(scores, is_done, node).has(true) } by {
    prove every at in 0..scores.size { not tree.has_arrived(scores, is_done, at, node) } by {
      source_has_not_arrived(tree, scores, is_done, at, node)
    }
  }
}

proof fn source_has_not_arrived(
  tree: Tree,
  scores: [F64?],
  is_done: [Bool],
  lower: Int,
  upper: Int,
) {
  require every done in is_done { not done }
  decreases tree.depth_of(lower)

  claim not tree.has_arrived(scores, is_done, lower, upper)

  if 0 <= lower < tree.nodes.size and tree.nodes[lower].parent is some(parent) {
    source_has_not_arrived(tree, scores, is_done, parent, upper)
  }
}

// When a node's turn comes, it has all of its sources. They then arrive at its parent, unless that
// has a score of its own.
proof fn sources_move_up(tree: Tree, scores: [F64?], is_done: [Bool], at: Int) {
  require scores.size == tree.nodes.size, 0 <= at < scores.size, tree.is_done_from(at + 1, is_done)

  spec node = tree.top_down[at]
  spec next = is_done.with_item_at(node, true)
  spec sources = tree.sources(scores, node)

  claim tree.is_done_from(at, next) and not is_done[node]
  claim if tree.nodes[node].parent is some(parent) { not next[parent] } by {
    parent_comes_later(tree, is_done, at)
  }

  claim if scores[node] is none {
    sources == tree.arrivals(scores, is_done, node)
  } else {
    every other in 0..scores.size { sources[other] == (other == node) }
  } by {
    prove every lower in 0..scores.size {
      tree.reaches(scores, lower, node)
          == (lower == node or tree.has_arrived(scores, is_done, lower, node))
        and (scores[node] is none or not tree.has_arrived(scores, is_done, lower, node))
    } by {
      source_is_there_in_time(tree, scores, is_done, lower, node)
    }
  }

  claim every upper in 0..scores.size {
    if tree.is_child(node, upper) and scores[upper] is none {
      is_disjoint_union(
        tree.arrivals(scores, next, upper),
        tree.arrivals(scores, is_done, upper),
        sources,
      )
    } else {
      tree.arrivals(scores, next, upper) == tree.arrivals(scores, is_done, upper)
    }
  } by {
    prove every lower in 0..scores.size {
      tree.arrives_once(scores, is_done, node, lower, upper)
    } by {
      source_arrives_once(tree, scores, is_done, node, lower, upper)
    }
  }
}

proof fn parent_comes_later(tree: Tree, is_done: [Bool], at: Int) {
  require 0 <= at < tree.nodes.size, tree.is_done_from(at + 1, is_done)

  claim if tree.nodes[tree.top_down[at]].parent is some(parent) { not is_done[parent] }

  if tree.nodes[tree.top_down[at]].parent is some(parent) {
    found = tree.top_down.find_where(listed => listed == parent)
    prove found is not none
    if found is some(place) {
      prove tree.nodes[tree.top_down[place]].depth < tree.nodes[tree.top_down[at]].depth
      prove place < at
    }
  }
}

proof fn source_is_there_in_time(
  tree: Tree,
  scores: [F64?],
  is_done: [Bool],
  lower: Int,
  upper: Int,
) {
  require scores.size == tree.nodes.size, is_done.size == scores.size
  require 0 <= lower < scores.size, 0 <= upper < scores.size
  require every child in 0..scores.size {
    if tree.is_child(child, upper) { is_done[child] }
  }

  decreases tree.depth_of(lower)

  spec has_arrived = tree.has_arrived(scores, is_done, lower, upper)

  claim tree.reaches(scores, lower, upper) == (lower == upper or has_arrived)
  claim if has_arrived { scores[upper] is none }

  if tree.nodes[lower].parent is some(parent) {
    source_is_there_in_time(tree, scores, is_done, parent, upper)
  }
}

// Whether doing `node` brings `lower` to `upper` just if that's its way, and for the first time.
spec fn Tree.arrives_once(
  self,
  scores: [F64?],
  is_done: [Bool],
  node: Int,
  lower: Int,
  upper: Int,
) -> Bool {
  require 0 <= node < is_done.size, 0 <= upper < scores.size

  before = @has_arrived(scores, is_done, lower, upper)
  after = @has_arrived(scores, is_done.with_item_at(node, true), lower, upper)
  if @reaches(scores, lower, node) and @is_child(node, upper) and scores[upper] is none {
    after and not before
  } else {
    after == before
  }
}

proof fn source_arrives_once(
  tree: Tree,
  scores: [F64?],
  is_done: [Bool],
  node: Int,
  lower: Int,
  upper: Int,
) {
  require scores.size == tree.nodes.size, is_done.size == scores.size
  require 0 <= lower < scores.size,
    0 <= upper < scores.size,
    0 <= node < scores.size,
    not is_done[node]
  decreases tree.depth_of(lower)

  claim tree.arrives_once(scores, is_done, node, lower, upper)
  claim if tree.reaches(scores, lower, node) { tree.depth_of(node) <= tree.depth_of(lower) }

  if tree.nodes[lower].parent is some(parent) {
    source_arrives_once(tree, scores, is_done, node, parent, upper)
  }
}

proof fn parent_has_the_same_sources(tree: Tree, scores: [F64?], child: Int, parent: Int) {
  require scores.size == tree.nodes.size, tree.is_child(child, parent)

  claim every at in 0..scores.size {
    if tree.sources(scores, child)[at] {
      tree.covers(parent, at) and (scores[parent] is not none or tree.sources(scores, parent)[at])
    }
  } by {
    parent_is_reached_too(tree, scores, at, child, parent)
  }
}

proof fn parent_is_reached_too(tree: Tree, scores: [F64?], lower: Int, child: Int, parent: Int) {
  require scores.size == tree.nodes.size,
    tree.is_child(child, parent),
    tree.reaches(scores, lower, child)
  decreases tree.depth_of(lower)

  claim tree.covers(parent, lower)
  claim if scores[parent] is none { tree.reaches(scores, lower, parent) }

  if lower != child and tree.nodes[lower].parent is some(above) {
    parent_is_reached_too(tree, scores, above, child, parent)
  }
}

proof fn highest_rises_toward_the_root(
  tree: Tree,
  scores: [F64?],
  adjusted: [F64],
  filled: [F64?],
) {
  require are_scores(tree.nodes, adjusted), is_consistent(tree.nodes, adjusted)
  require scores.size == adjusted.size, filled.size == adjusted.size
  require every at, entry in scores {
    if entry is some(score) { score == adjusted[at] }
  }

  require every at, entry in scores {
    if entry is not none { identical(filled[at], entry) }
  }

  require every at, entry in filled { is_highest(entry, scores, tree.sources(scores, at)) }

  claim parents_score_no_less(tree.nodes, filled)

  prove every at in 0..scores.size {
    every parent in 0..scores.size {
      if tree.is_child(at, parent) { is_at_most(filled[at], filled[parent]) }
    }
  } by {
    parent_has_the_same_sources(tree, scores, at, parent)
    prove every lower in 0..scores.size {
      if tree.covers(parent, lower) { adjusted[lower] <= adjusted[parent] }
    } by {
      ancestor_scores_no_less(tree, adjusted, parent, lower)
    }
  }
}

spec fn is_at_most(lower: F64?, upper: F64?) -> Bool {
  if lower is some(low) { upper is some(high) and low <= high }
}
