// Why each sum is the exact total of a node's sources, and why rounding leaves no child above its
// parent.

part of specificity

spec fn is_total(entry: Integer?, scores: [F64?], marks: [Bool]) -> Bool {
  sum = entry else return not marks.has(true)
  marks.has(true) and sum.value() == total_of(scores, marks)
}

// Whether this is what `fill_with_sums` leaves at the node.
spec fn Tree.is_summed(self, scores: [F64?], node: Int, cap: F64, entry: F64?) -> Bool {
  require 0 <= node < scores.size

  if scores[node] is not none { return identical(entry, scores[node]) }
  sources = @sources(scores, node)
  score = entry else return not sources.has(true)
  sources.has(true) and is_rounded_under(score, cap, total_of(scores, sources))
}

// This names the code that rounds. It isn't enough that a float is nearest, since a parent and a
// child with the same total could then round a tie different ways.
spec fn is_rounded_under(score: F64, cap: F64, total: Int) -> Bool {
  opaque

  if total > exact(cap) { return identical(score, cap) }
  0 <= total <= floats.largest() and floats.is_nearest(score, total, 1) and any sum: Integer {
    sum.value() == total and identical(score, floats.nearest(sum, 0, 1))
  }
}

proof fn totals_move_up(tree: Tree, scores: [F64?], is_done: [Bool], at: Int) {
  require scores.size == tree.nodes.size, 0 <= at < scores.size, tree.is_done_from(at + 1, is_done)
  require none_below_zero(scores)

  spec node = tree.top_down[at]
  spec next = is_done.with_item_at(node, true)
  spec sources = tree.sources(scores, node)

  claim total_of(scores, sources) >= 0
  claim if scores[node] is some(score) {
    sources.has(true) and total_of(scores, sources) == exact(score)
  }

  claim if tree.nodes[node].parent is some(parent) and scores[parent] is none {
    adds_up(
      scores,
      tree.arrivals(scores, next, parent),
      tree.arrivals(scores, is_done, parent),
      sources,
    )
  }

  sources_move_up(tree, scores, is_done, at)
  more_scores_total_more(scores, sources, sources)
  if tree.nodes[node].parent is some(parent) and scores[parent] is none {
    totals_add(
      scores,
      tree.arrivals(scores, next, parent),
      tree.arrivals(scores, is_done, parent),
      sources,
    )
  }
}

spec fn adds_up(scores: [F64?], both: [Bool], a: [Bool], b: [Bool]) -> Bool {
  total_of(scores, both) == total_of(scores, a) + total_of(scores, b)
    and both.has(true) == (a.has(true) or b.has(true))
    and (a.has(true) or total_of(scores, a) == 0)
}

proof fn totals_add(scores: [F64?], both: [Bool], a: [Bool], b: [Bool]) {
  require both.size == scores.size, is_disjoint_union(both, a, b)

  claim adds_up(scores, both, a, b)
}

proof fn more_scores_total_more(scores: [F64?], few: [Bool], more: [Bool]) {
  require none_below_zero(scores), few.size == scores.size, more.size == scores.size
  require every at in 0..scores.size {
    if few[at] { more[at] }
  }

  claim 0 <= total_of(scores, few) <= total_of(scores, more)

  prove every entry in scores {
    if entry is some(score) { exact(score) >= 0 }
  }
}

proof fn a_score_is_its_own_total(tree: Tree, scores: [F64?], node: Int) {
  require scores.size == tree.nodes.size, 0 <= node < scores.size

  spec sources = tree.sources(scores, node)

  claim if scores[node] is some(score) {
    sources[node] and total_of(scores, sources) == exact(score)
  }

  if scores[node] is some(score) {
    prove every at in 0..scores.size { sources[at] == (at == node) } by {
      source_is_there_in_time(tree, scores, scores.map(_ => true), at, node)
    }

    total_of_one(scores, sources, node, score, scores.size)
  }
}

proof fn total_of_one(scores: [F64?], marks: [Bool], node: Int, only: F64, size: Int) {
  require marks.size == scores.size, 0 <= node < scores.size, 0 <= size <= scores.size
  require identical(scores[node], some(only)), every at, mark in marks { mark == (at == node) }
  decreases size

  claim range_list(0, size)
      .sum(at => if marks[at] and scores[at] is some(score) { exact(score) } else { 0 })
    == if node < size { exact(only) } else { 0 }

  if size > 0 { total_of_one(scores, marks, node, only, size - 1) }
}

proof fn sums_are_filled_in(tree: Tree, scores: [F64?], caps: [F64], filled: [F64?]) {
  require are_scores(tree.nodes, caps), is_consistent(tree.nodes, caps)
  require scores.size == caps.size, none_below_zero(scores), are_partial_scores(tree.nodes, filled)
  require every at, cap in caps { cap == tree.ceiling(scores, at) }
  require every at, entry in filled { tree.is_summed(scores, at, caps[at], entry) }

  claim tree.is_filled_in(scores, :sum, filled)
  claim parents_score_no_less(tree.nodes, filled)

  prove every at in 0..scores.size {
    every parent in 0..scores.size {
      if tree.is_child(at, parent) { is_at_most(filled[at], filled[parent]) }
    }
  } by {
    if filled[at] is some(score) {
      sum_is_at_most_its_parents(tree, scores, caps, at, parent, score, filled[parent])
    }
  }
}

proof fn sum_is_at_most_its_parents(
  tree: Tree,
  scores: [F64?],
  caps: [F64],
  child: Int,
  parent: Int,
  low: Finite,
  above: F64?,
) {
  require are_scores(tree.nodes, caps), scores.size == caps.size, none_below_zero(scores)
  require tree.is_child(child, parent), caps[child] <= caps[parent]
  require caps[child] == tree.ceiling(scores, child), caps[parent] == tree.ceiling(scores, parent)
  require tree.is_summed(scores, child, caps[child], some(low))
  require tree.is_summed(scores, parent, caps[parent], above)
  require if above is some(high) { high.is_finite() }

  claim is_at_most(some(low), above)

  part = total_of(scores, tree.sources(scores, child))
  whole = total_of(scores, tree.sources(scores, parent))
  a_score_is_its_own_total(tree, scores, child)
  if scores[child] is none { rounded_is_nearest(low, caps[child], part) }
  if scores[parent] is none {
    parent_has_the_same_sources(tree, scores, child, parent)
    more_scores_total_more(scores, tree.sources(scores, child), tree.sources(scores, parent))
    if above is some(high) {
      if scores[child] is none {
        rounding_keeps_order(low, caps[child], part, high, caps[parent], whole)
      } else {
        rounding_passes_no_float(low, high, caps[parent], whole)
      }
    }
  }
}

proof fn rounded_is_nearest(score: Finite, cap: Finite, total: Int) {
  require is_rounded_under(score, cap, total)

  claim floats.is_nearest(score, min(total, exact(cap)), 1) and score <= cap

  floats.values_are_in_order(score, cap)
}

proof fn rounding_passes_no_float(low: Finite, score: Finite, cap: Finite, total: Int) {
  require is_rounded_under(score, cap, total), low <= cap, exact(low) <= total

  claim low <= score

  floats.values_are_in_order(low, cap)
}

proof fn rounding_keeps_order(
  low: Finite,
  low_cap: Finite,
  less: Int,
  high: Finite,
  high_cap: Finite,
  more: Int,
) {
  require is_rounded_under(low, low_cap, less), is_rounded_under(high, high_cap, more)
  require low_cap <= high_cap, less <= more

  claim low <= high

  rounded_is_nearest(low, low_cap, less)
  floats.values_are_in_order(low, high)
  if less > exact(low_cap) {
    // The lower sum was cut down to a float, which the higher one can't round past.
    rounding_passes_no_float(low_cap, high, high_cap, more)
  } else if more <= exact(high_cap) {
    no_float_is_nearer(high, more, low)
    prove every a: Integer {
      every b: Integer {
        if a.value() == b.value() { a == b }
      }
    } by {
      a.equals_by_value(b)
    }
  }
}

proof fn no_float_is_nearer(score: F64, total: Int, other: Finite) {
  require floats.is_nearest(score, total, 1)

  claim (exact(score) - total).abs() <= (exact(other) - total).abs()
}
