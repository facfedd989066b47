// Why a pruned tree has the same ancestors, refusals, answers and examples as the whole one.

part of specificity

proof fn ancestors_are_kept(whole: Tree, pruned: Pruned, upper: Int, at: Int) {
  require pruned.is_part_of(whole), 0 <= at < pruned.originals.size
  decreases pruned.tree.depth_of(at)

  claim if whole.covers(upper, pruned.originals[at]) { pruned.keeps(upper) }

  if pruned.tree.nodes[at].parent is some(parent) {
    ancestors_are_kept(whole, pruned, upper, parent)
  }
}

proof fn nothing_kept_is_skipped(whole: Tree, pruned: Pruned, upper: Int, lower: Int) {
  require pruned.is_part_of(whole), whole.covers(upper, lower)

  claim pruned.keeps(upper) or pruned.has_same_ancestors(whole, upper, lower)

  if not pruned.keeps(upper) {
    prove every at, original in pruned.originals {
      whole.covers(original, upper) == whole.covers(original, lower)
    } by {
      ancestors_are_kept(whole, pruned, upper, at)
      ancestors_are_in_line(whole, original, upper, lower)
      covering_is_transitive(whole, original, upper, lower)
    }
  }
}

proof fn pruning_keeps_covering(whole: Tree, pruned: Pruned, upper: Int, lower: Int) {
  require pruned.is_part_of(whole),
    0 <= upper < pruned.originals.size,
    0 <= lower < pruned.originals.size
  decreases pruned.tree.depth_of(lower)

  claim pruned.tree.covers(upper, lower)
    == whole.covers(pruned.originals[upper], pruned.originals[lower])

  if pruned.tree.nodes[lower].parent is some(parent) {
    pruning_keeps_covering(whole, pruned, upper, parent)
  }
}

proof fn pruning_keeps_refusals(
  whole: Tree,
  pruned: Pruned,
  pairs: [(Text, F64)],
  filling: Filling,
) {
  require pruned.is_part_of(whole), pruned.keeps_named(whole, pairs)

  claim pruned.tree.are_pairs(pairs, filling) == whole.are_pairs(pairs, filling)
  claim every error: PairError {
    if pruned.tree.is_fault_of_pairs(error, pairs, filling) {
      whole.is_fault_of_pairs(error, pairs, filling)
    }
  }

  prove every pair in pairs {
    (any node in whole.nodes { node.name == pair.0 })
      == any node in pruned.tree.nodes { node.name == pair.0 }
  }
}

proof fn pruning_keeps_support(
  whole: Tree,
  pruned: Pruned,
  few: [F64?],
  all: [F64?],
  threshold: F64,
  at: Int,
) {
  require pruned.is_part_of(whole), pruned.is_spread(whole, few, all), 0 <= at < few.size
  decreases pruned.tree.depth_of(at)

  claim pruned.tree.is_supported(evidence(few), threshold, at)
    == whole.is_supported(evidence(all), threshold, pruned.originals[at])

  if pruned.tree.nodes[at].parent is some(parent) {
    pruning_keeps_support(whole, pruned, few, all, threshold, parent)
    if evidence(few)[at] > threshold { pruning_keeps_the_lead(whole, pruned, few, all, at) }
  }
}

// A sibling that was cut off has no score, so it's behind any node that has one.
proof fn pruning_keeps_the_lead(whole: Tree, pruned: Pruned, few: [F64?], all: [F64?], at: Int) {
  require pruned.is_part_of(whole), pruned.is_spread(whole, few, all), 0 <= at < few.size
  require evidence(few)[at] > no_evidence

  claim pruned.tree.leads(evidence(few), at) == whole.leads(evidence(all), pruned.originals[at])

  prove every other, original in pruned.originals {
    identical(evidence(few)[other], evidence(all)[original])
      and (other == at) == (original == pruned.originals[at])
      and (pruned.tree.nodes[other].parent == pruned.tree.nodes[at].parent)
        == (whole.nodes[original].parent == whole.nodes[pruned.originals[at]].parent)
  }
}

proof fn supported_is_kept(
  whole: Tree,
  pruned: Pruned,
  few: [F64?],
  all: [F64?],
  threshold: F64,
  node: Int,
) {
  require pruned.is_part_of(whole), pruned.is_spread(whole, few, all)
  require whole.is_supported(evidence(all), threshold, node)

  claim pruned.keeps(node)
}

proof fn pruning_keeps_the_answer(
  whole: Tree,
  pruned: Pruned,
  few: [F64?],
  all: [F64?],
  threshold: F64,
  answer: Int,
) {
  require pruned.is_part_of(whole), pruned.is_spread(whole, few, all), 0 <= answer < few.size

  claim pruned.tree.is_answer(evidence(few), threshold, answer)
    == whole.is_answer(evidence(all), threshold, pruned.originals[answer])

  prove every at, original in pruned.originals {
    pruned.tree.is_supported(evidence(few), threshold, at)
        == whole.is_supported(evidence(all), threshold, original)
      and pruned.tree.covers(at, answer) == whole.covers(original, pruned.originals[answer])
  } by {
    pruning_keeps_support(whole, pruned, few, all, threshold, at)
    pruning_keeps_covering(whole, pruned, at, answer)
  }

  prove every node in 0..all.size {
    if whole.is_supported(evidence(all), threshold, node) { pruned.keeps(node) }
  }
}

proof fn pruning_keeps_the_example(
  whole: Tree,
  pruned: Pruned,
  few: [F64?],
  all: [F64?],
  example: Example,
  nearest: Int,
  truth: Int,
) {
  require pruned.is_part_of(whole), pruned.is_spread(whole, few, all), 0 <= nearest < few.size
  require pruned.has_same_ancestors(whole, pruned.originals[nearest], truth)
  require pruned.tree.is_example_of(example, evidence(few), nearest)

  claim whole.is_example_of(example, evidence(all), truth)

  prove every threshold: Threshold {
    every answer in 0..all.size {
      if whole.is_answer(evidence(all), threshold, answer) {
        example.is_wrong_at(threshold) == not whole.covers(answer, truth)
          and example.depth_at(threshold) == whole.nodes[answer].depth
      }
    }
  } by {
    supported_is_kept(whole, pruned, few, all, threshold, answer)
    if pruned.originals.find_where(original => original == answer) is some(at) {
      pruning_keeps_the_answer(whole, pruned, few, all, threshold, at)
      pruning_keeps_covering(whole, pruned, at, nearest)
    }
  }
}
