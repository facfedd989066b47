// The calls that take scores for only some of the categories, as pairs of a name and a score.

part of specificity

// Makes the smallest squared adjustment that leaves no given score above a given ancestor's, and
// then fills in the other categories. The result is in the order of `nodes`, and has none for a
// category with no score at or below it.
pub fn Tree.reconcile_partial(self, pairs: [(Text, F64)], filling: Filling) -> List<F64?>
    fails PairError {
  spec named = @named_scores(pairs)

  claim succeeds == @are_pairs(pairs, filling)
  claim if fails error { @is_fault_of_pairs(error, pairs, filling) }
  claim if succeeds {
    are_partial_scores(@nodes, result) and parents_score_no_less(@nodes, result)
  }

  claim if succeeds { result[@root] is not none }
  claim if succeeds { @is_smallest_partial_adjustment(named, evidence(result)) }
  claim if succeeds and @are_in_agreement(named) {
    identical(only_given(named, evidence(result)), named)
  }

  claim if succeeds {
    @is_filled_in(only_given(named, evidence(result)), filling, result)
  }

  // Pairs that name every category give just what the whole list does.
  claim if succeeds {
    every whole: List<F64> {
      if identical(named, whole.map(score => some(score))) {
        identical(result, @reconcile(whole).map(score => some(score)))
      }
    }
  }

  (pruned, scores) = @prune_and_reconcile(pairs, filling)
  all = pruned.spread(self, scores)
  proof spreading_keeps_the_rules(self, pruned, scores, all, pairs, filling)
  proof nothing_is_pruned(self, pruned, scores, all)
  all
}

// Reconciles the pairs, and descends as `answer` does. It never takes a category with no score.
pub fn Tree.answer_partial(
  self,
  pairs: [(Text, F64)],
  filling: Filling,
  threshold: Threshold,
) -> Answer fails PairError {
  claim succeeds == @are_pairs(pairs, filling)
  claim if fails error { @is_fault_of_pairs(error, pairs, filling) }
  claim if succeeds { not @hidden[result.position] }
  claim if succeeds and @reconcile_partial(pairs, filling) returns scores {
    @is_answer(evidence(scores), threshold, result.position)
      and result.name == @nodes[result.position].name
      and result.depth == @nodes[result.position].depth
      and scores[result.position] is some(score)
      and result.score == score
  }

  (pruned, scores) = @prune_and_reconcile(pairs, filling)
  answer = pruned.tree.answer_from(as_evidence(scores), threshold)
  spec all = pruned.spread(self, scores)
  proof pruning_keeps_the_answer(self, pruned, scores, all, threshold, answer.position)
  Answer { ..answer, position: pruned.originals[answer.position] }
}

// Makes an example from its pairs and its true category, which needn't have a score.
pub fn Tree.example_partial(self, pairs: [(Text, F64)], filling: Filling, label: Str) -> Example
    fails PairError | UnknownLabel {
  claim succeeds == (@are_pairs(pairs, filling) and @position(label) is not none)
  claim if fails PairError(error) { @is_fault_of_pairs(error, pairs, filling) }
  claim if fails UnknownLabel(error) { error.label == label and @position(label) is none }
  claim if succeeds
      and @reconcile_partial(pairs, filling) returns scores
      and @position(label) is some(truth) {
    @is_example_of(result, evidence(scores), truth)
  }

  truth = @position(label) else fail UnknownLabel { label }
  (pruned, scores) = @prune_and_reconcile(pairs, filling)

  // Only a node that was kept can be an answer, so the label's nearest such ancestor stands for it.
  nearest = @nearest_kept(pruned, truth)
  example = pruned.tree.example_from(as_evidence(scores), nearest)
  spec all = pruned.spread(self, scores)
  proof pruning_keeps_the_example(self, pruned, scores, all, example, nearest, truth)
  example
}

// Prunes the tree to the pairs, refuses them if they're at fault, and reconciles them there. The
// scores are in the order of the pruned tree's nodes.
fn Tree.prune_and_reconcile(self, pairs: [(Text, F64)], filling: Filling) -> (Pruned, List<F64?>)
    fails PairError {
  claim succeeds == @are_pairs(pairs, filling)
  claim if fails error { @is_fault_of_pairs(error, pairs, filling) }
  claim if succeeds and result is (pruned, scores) {
    pruned.is_part_of(self)
      and pruned.keeps_named(self, pairs)
      and pruned.tree.is_reconciled(pruned.tree.named_scores(pairs), filling, scores)
  }

  claim if succeeds and result is (pruned, scores) {
    every whole: List<F64> {
      if identical(pruned.tree.named_scores(pairs), whole.map(score => some(score))) {
        identical(scores, pruned.tree.reconcile(whole).map(score => some(score)))
      }
    }
  }

  pruned = @pruned_to(pairs)
  proof pruning_keeps_refusals(self, pruned, pairs, filling)
  given = pruned.tree.check_pairs(pairs, filling)
  scores = pruned.tree.adjust_and_fill(given, filling)
  (pruned, scores)
}

// Adjusts the given scores, and then fills in the others. This visits every node, so call it on a
// tree that's been pruned.
fn Tree.adjust_and_fill(self, given: [F64?], filling: Filling) -> List<F64?> {
  proved require are_partial_scores(@nodes, given) and any entry in given { entry is not none }
  proved require filling is :highest or none_below_zero(given)

  claim @is_reconciled(given, filling, result)
  claim every whole: List<F64> {
    if identical(given, whole.map(score => some(score))) {
      identical(result, @reconcile(whole).map(score => some(score)))
    }
  }

  adjusted = @adjust(given)
  proof adjusted_scores_are_ceilings(self, given, adjusted)
  filled = match filling {
    :highest => @fill_with_highest(given, adjusted)
    :sum => @fill_with_sums(given, adjusted)
  }

  proof filling_keeps_the_adjustment(self, given, adjusted, filled)
  filled
}

fn as_evidence(reconciled: [F64?]) -> List<F64> {
  claim identical(result, evidence(reconciled))

  reconciled.map(score => score else no_evidence)
}

// The scores as a descent sees them.
pub spec fn evidence(scores: [F64?]) -> [F64] { scores.map(score => score else no_evidence) }

// Whether the scores keep the rules that `reconcile_partial` claims of its result.
spec fn Tree.is_reconciled(self, given: [F64?], filling: Filling, scores: [F64?]) -> Bool {
  adjusted_given = only_given(given, evidence(scores))
  are_partial_scores(@nodes, scores)
    and parents_score_no_less(@nodes, scores)
    and scores[@root] is not none
    and @is_smallest_partial_adjustment(given, evidence(scores))
    and (not @are_in_agreement(given) or identical(adjusted_given, given))
    and @is_filled_in(adjusted_given, filling, scores)
}

// Whether the given nodes' values agree, and no other floats that do are nearer to their scores.
pub spec fn Tree.is_smallest_partial_adjustment(self, given: [F64?], values: [F64]) -> Bool {
  opaque

  values.size == given.size
    and are_partial_scores(@nodes, only_given(given, values))
    and @are_in_agreement(only_given(given, values))
    and every other: List<F64> {
      if are_scores(@nodes, other) and @are_in_agreement(only_given(given, other)) {
        squared_change(given, values) <= squared_change(given, other)
      }
    }
}

// With pairs too, asking for more evidence gives the same answer or one of its ancestors.
pub proof fn raising_the_threshold_moves_a_partial_answer_toward_the_root(
  tree: Tree,
  pairs: [(Text, F64)],
  filling: Filling,
  low: Threshold,
  high: Threshold,
) {
  require low <= high

  claim if tree.answer_partial(pairs, filling, low) returns bold
      and tree.answer_partial(pairs, filling, high) returns cautious {
    tree.covers(cautious.position, bold.position)
  }

  if tree.reconcile_partial(pairs, filling) returns scores
      and tree.answer_partial(pairs, filling, high) returns cautious {
    support_survives_lowering(tree, evidence(scores), low, high, cautious.position)
  }
}

// What an example from pairs says of a threshold is true of the answer that they give.
pub proof fn partial_examples_agree_with_answers(
  tree: Tree,
  pairs: [(Text, F64)],
  filling: Filling,
  label: Str,
  threshold: Threshold,
) {
  claim if tree.example_partial(pairs, filling, label) returns example
      and tree.answer_partial(pairs, filling, threshold) returns answer {
    tree.position(label) is some(truth)
      and example.is_wrong_at(threshold) == not tree.covers(answer.position, truth)
      and example.depth_at(threshold) == answer.depth
  }
}
