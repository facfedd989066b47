// Why the scores that a pruned tree reconciles to are right for the whole one, once they're spread
// over it. `few` is a list for the pruned tree, and `all` is the same list for the whole one.

part of specificity

proof fn named_scores_spread(whole: Tree, pruned: Pruned, pairs: [(Text, F64)]) {
  require pruned.is_part_of(whole), pruned.keeps_named(whole, pairs)

  claim pruned.is_spread(whole, pruned.tree.named_scores(pairs), whole.named_scores(pairs))
}

proof fn spreading_keeps_the_rules(
  whole: Tree,
  pruned: Pruned,
  few: [F64?],
  all: [F64?],
  pairs: [(Text, F64)],
  filling: Filling,
) {
  spec few_given = pruned.tree.named_scores(pairs)
  spec all_given = whole.named_scores(pairs)

  require pruned.is_part_of(whole), pruned.keeps_named(whole, pairs)
  require pruned.is_spread(whole, few, all), pruned.tree.is_reconciled(few_given, filling, few)

  claim whole.is_reconciled(all_given, filling, all)

  named_scores_spread(whole, pruned, pairs)
  few_adjusted = only_given(few_given, evidence(few))
  all_adjusted = only_given(all_given, evidence(all))
  spreading_keeps_the_order(whole, pruned, few, all)
  spreading_keeps_agreement(whole, pruned, few_given, all_given)
  spreading_keeps_the_least_change(
    whole,
    pruned,
    few_given,
    all_given,
    evidence(few),
    evidence(all),
  )
  spreading_keeps_the_filling(whole, pruned, few_adjusted, all_adjusted, filling, few, all)
}

proof fn spread_is_unique(whole: Tree, pruned: Pruned, few: [F64?], a: [F64?], b: [F64?]) {
  require pruned.is_spread(whole, few, a), pruned.is_spread(whole, few, b)

  claim identical(a, b)
}

// Whether `few` has the values that `all` does at the nodes that were kept.
spec fn Pruned.is_picked(self, few: [F64], all: [F64]) -> Bool {
  few.size == @originals.size and every at, original in @originals {
    original < all.size and identical(few[at], all[original])
  }
}

proof fn given_values_spread(
  whole: Tree,
  pruned: Pruned,
  few_given: [F64?],
  all_given: [F64?],
  few: [F64],
  all: [F64],
) {
  require pruned.is_spread(whole, few_given, all_given),
    pruned.is_picked(few, all),
    all.size == all_given.size

  claim pruned.is_spread(whole, only_given(few_given, few), only_given(all_given, all))
}

proof fn spreading_keeps_the_order(whole: Tree, pruned: Pruned, few: [F64?], all: [F64?]) {
  require pruned.is_part_of(whole), pruned.is_spread(whole, few, all)
  require are_partial_scores(pruned.tree.nodes, few), parents_score_no_less(pruned.tree.nodes, few)

  claim are_partial_scores(whole.nodes, all) and parents_score_no_less(whole.nodes, all)
  claim identical(all[whole.root], few[pruned.tree.root])
}

proof fn spreading_keeps_agreement(whole: Tree, pruned: Pruned, few: [F64?], all: [F64?]) {
  require pruned.is_part_of(whole), pruned.is_spread(whole, few, all)

  claim pruned.tree.are_in_agreement(few) == whole.are_in_agreement(all)

  prove every upper in 0..few.size {
    every lower in 0..few.size {
      pruned.tree.covers(upper, lower)
        == whole.covers(pruned.originals[upper], pruned.originals[lower])
    }
  } by {
    pruning_keeps_covering(whole, pruned, upper, lower)
  }
}

// A sum is the same without the terms that are zero. `count` of the places are under `size`.
proof fn zeros_add_nothing(places: [Size], few: [Int], all: [Int], count: Int, size: Int) {
  require is_rising(places), few.size == places.size, 0 <= count <= few.size, 0 <= size <= all.size
  require every at, place in places {
    place < all.size and few[at] == all[place] and (at < count) == (place < size)
  }

  require every node, term in all {
    term == 0 or any place in places { place == node }
  }

  decreases size

  claim few[..count].sum() == all[..size].sum()

  if count > 0 and places[count - 1] == size - 1 {
    zeros_add_nothing(places, few, all, count - 1, size - 1)
  } else if size > 0 {
    zeros_add_nothing(places, few, all, count, size - 1)
  }
}

proof fn spreading_keeps_the_change(
  whole: Tree,
  pruned: Pruned,
  few_given: [F64?],
  all_given: [F64?],
  few: [F64],
  all: [F64],
) {
  require pruned.is_part_of(whole), pruned.is_spread(whole, few_given, all_given)
  require pruned.is_picked(few, all), all.size == all_given.size

  claim squared_change(few_given, few) == squared_change(all_given, all) by {
    zeros_add_nothing(
      pruned.originals,
      range_list(0, few.size).map(at => squared_move(few_given[at], few[at])),
      range_list(0, all.size).map(at => squared_move(all_given[at], all[at])),
      few.size,
      all.size,
    )
  }

  claim pruned.tree.are_in_agreement(only_given(few_given, few))
      == whole.are_in_agreement(only_given(all_given, all)) by {
    spreading_keeps_agreement(whole, pruned, only_given(few_given, few), only_given(all_given, all))
  }
}

proof fn spreading_keeps_the_least_change(
  whole: Tree,
  pruned: Pruned,
  few_given: [F64?],
  all_given: [F64?],
  few: [F64],
  all: [F64],
) {
  require pruned.is_part_of(whole), pruned.is_spread(whole, few_given, all_given)
  require pruned.is_picked(few, all), all.size == all_given.size
  require pruned.tree.is_smallest_partial_adjustment(few_given, few)

  claim whole.is_smallest_partial_adjustment(all_given, all)

  given_values_spread(whole, pruned, few_given, all_given, few, all)
  spreading_keeps_the_change(whole, pruned, few_given, all_given, few, all)
  prove are_partial_scores(whole.nodes, only_given(all_given, all))
  prove every other: List<F64> {
    if are_scores(whole.nodes, other) and whole.are_in_agreement(only_given(all_given, other)) {
      squared_change(all_given, all) <= squared_change(all_given, other)
    }
  } by {
    picked = pruned.originals.map(original => other[original])
    spreading_keeps_the_change(whole, pruned, few_given, all_given, picked, other)
  }
}

proof fn spreading_keeps_the_ceiling(
  whole: Tree,
  pruned: Pruned,
  few: [F64?],
  all: [F64?],
  at: Int,
) {
  require pruned.is_part_of(whole), pruned.is_spread(whole, few, all), 0 <= at < few.size
  decreases pruned.tree.depth_of(at)

  claim identical(pruned.tree.ceiling(few, at), whole.ceiling(all, pruned.originals[at]))

  if pruned.tree.nodes[at].parent is some(parent) {
    spreading_keeps_the_ceiling(whole, pruned, few, all, parent)
  }
}

proof fn spreading_keeps_reach(
  whole: Tree,
  pruned: Pruned,
  few: [F64?],
  all: [F64?],
  lower: Int,
  upper: Int,
) {
  require pruned.is_part_of(whole), pruned.is_spread(whole, few, all)
  require 0 <= lower < few.size, 0 <= upper < few.size
  decreases pruned.tree.depth_of(lower)

  claim pruned.tree.reaches(few, lower, upper)
    == whole.reaches(all, pruned.originals[lower], pruned.originals[upper])

  if pruned.tree.nodes[lower].parent is some(parent) {
    spreading_keeps_reach(whole, pruned, few, all, parent, upper)
  }
}

proof fn only_an_ancestor_is_reached(tree: Tree, scores: [F64?], lower: Int, upper: Int) {
  decreases tree.depth_of(lower)

  claim if tree.reaches(scores, lower, upper) { tree.covers(upper, lower) }

  if 0 <= lower < tree.nodes.size and tree.nodes[lower].parent is some(parent) {
    only_an_ancestor_is_reached(tree, scores, parent, upper)
  }
}

proof fn a_cut_node_has_no_sources(
  whole: Tree,
  pruned: Pruned,
  few: [F64?],
  all: [F64?],
  node: Int,
) {
  require pruned.is_part_of(whole), pruned.is_spread(whole, few, all), not pruned.keeps(node)

  claim not whole.sources(all, node).has(true)

  prove every at, original in pruned.originals { not whole.reaches(all, original, node) } by {
    only_an_ancestor_is_reached(whole, all, original, node)
    ancestors_are_kept(whole, pruned, node, at)
  }
}

// Whether the two lists mark the same nodes.
spec fn Pruned.marks_alike(self, few: [Bool], all: [Bool]) -> Bool {
  few.size == @originals.size
    and (every at, original in @originals { original < all.size and few[at] == all[original] })
    and every node, mark in all { not mark or @keeps(node) }
}

proof fn spreading_keeps_the_sources(
  whole: Tree,
  pruned: Pruned,
  few: [F64?],
  all: [F64?],
  at: Int,
) {
  require pruned.is_part_of(whole), pruned.is_spread(whole, few, all), 0 <= at < few.size

  claim pruned.marks_alike(pruned.tree.sources(few, at), whole.sources(all, pruned.originals[at]))

  prove every lower, original in pruned.originals {
    pruned.tree.reaches(few, lower, at) == whole.reaches(all, original, pruned.originals[at])
  } by {
    spreading_keeps_reach(whole, pruned, few, all, lower, at)
  }
}

proof fn same_sources_fill_alike(
  whole: Tree,
  pruned: Pruned,
  few: [F64?],
  all: [F64?],
  few_marks: [Bool],
  all_marks: [Bool],
  entry: F64?,
) {
  require is_rising(pruned.originals), pruned.is_spread(whole, few, all)
  require pruned.marks_alike(few_marks, all_marks), all_marks.size == all.size

  claim few_marks.has(true) == all_marks.has(true)
  claim if is_highest(entry, few, few_marks) { is_highest(entry, all, all_marks) }
  claim total_of(few, few_marks) == total_of(all, all_marks) by {
    zeros_add_nothing(
      pruned.originals,
      range_list(0, few.size)
        .map(at => if few_marks[at] and few[at] is some(score) { exact(score) } else { 0 }),
      range_list(0, all.size)
        .map(at => if all_marks[at] and all[at] is some(score) { exact(score) } else { 0 }),
      few.size,
      all.size,
    )
  }
}

proof fn spreading_keeps_the_filling(
  whole: Tree,
  pruned: Pruned,
  few: [F64?],
  all: [F64?],
  filling: Filling,
  few_filled: [F64?],
  all_filled: [F64?],
) {
  require pruned.is_part_of(whole),
    pruned.is_spread(whole, few, all),
    pruned.is_spread(whole, few_filled, all_filled)
  require pruned.tree.is_filled_in(few, filling, few_filled)

  claim whole.is_filled_in(all, filling, all_filled)

  prove every node, entry in all_filled {
    if all[node] is none {
      match filling {
        :highest => is_highest(entry, all, whole.sources(all, node))
        :sum => is_sum(entry, all, whole.sources(all, node), whole.ceiling(all, node))
      }
    }
  } by {
    if pruned.originals.find_where(original => original == node) is some(at) {
      spreading_keeps_the_ceiling(whole, pruned, few, all, at)
      spreading_keeps_the_sources(whole, pruned, few, all, at)
      same_sources_fill_alike(
        whole,
        pruned,
        few,
        all,
        pruned.tree.sources(few, at),
        whole.sources(all, node),
        entry,
      )
    } else {
      a_cut_node_has_no_sources(whole, pruned, few, all, node)
    }
  }
}

// If every node was kept, the pruned tree does the same work as the whole one, in the same order.
proof fn nothing_is_pruned(whole: Tree, pruned: Pruned, few: [F64?], all: [F64?]) {
  require pruned.is_part_of(whole), pruned.is_spread(whole, few, all)

  claim if every node in 0..all.size { pruned.keeps(node) } {
    identical(pruned.tree.nodes, whole.nodes)
      and identical(pruned.tree.top_down, whole.top_down)
      and identical(few, all)
  } by {
    prove every node in 0..all.size { node < few.size and pruned.originals[node] == node }

    prove few.size == all.size by { prove pruned.originals[few.size - 1] < all.size }
  }
}
