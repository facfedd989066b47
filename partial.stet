// Takes scores for only some of the categories, as pairs of a name and a score.

part of specificity

// Each case with a text names the category that's at fault.
pub type PairError =
  | no_pairs
  | unknown_name(Text)
  | given_twice(Text)
  | not_finite(Text)
  | below_zero(Text)

pub PairError is Shown {
  fn text(self) -> Text {
    match self {
      :no_pairs => "at least one category needs a score"
      :unknown_name(name) => "\"{name}\" has a score, but isn't in the tree"
      :given_twice(name) => "\"{name}\" has more than one score"
      :not_finite(name) => "the score for \"{name}\" isn't a finite number"
      :below_zero(name) => "the score for \"{name}\" is below zero, so it can't go in a sum"
    }
  }
}

// Makes the smallest squared adjustment that leaves no given score above a given ancestor's, and
// then fills in the other categories. The result is in the order of `nodes`, and has none for a
// category with no score at or below it.
pub fn Tree.reconcile_partial(self, pairs: [(Text, F64)], filling: Filling) -> List<F64?>
    fails PairError {
  given = @given_scores(pairs, filling)
  adjusted = @adjust(given)
  match filling {
    :highest => @fill_with_highest(given, adjusted)
    :sum => @fill_with_sums(given, adjusted)
  }
}

// Reconciles the pairs, and descends as `answer` does. It never takes a category with no score.
pub fn Tree.answer_partial(
  self,
  pairs: [(Text, F64)],
  filling: Filling,
  threshold: Threshold,
) -> Answer fails PairError {
  @answer_from(as_evidence(@reconcile_partial(pairs, filling)), threshold)
}

// Makes an example from its pairs and its true category, which needn't have a score.
pub fn Tree.example_partial(self, pairs: [(Text, F64)], filling: Filling, label: Str) -> Example
    fails PairError | UnknownLabel {
  truth = @position(label) else fail UnknownLabel { label }
  @example_from(as_evidence(@reconcile_partial(pairs, filling)), truth)
}

fn as_evidence(reconciled: [F64?]) -> List<F64> { reconciled.map(score => score else no_evidence) }

// Checks the pairs, and puts their scores in the order of `nodes`.
fn Tree.given_scores(self, pairs: [(Text, F64)], filling: Filling) -> List<F64?> fails PairError {
  if pairs.is_empty() { fail :no_pairs }
  var given = List<F64?>.filled(@nodes.size, none)
  for (name, score) in pairs {
    node = @position(name) else fail :unknown_name(name)
    if given[node] is not none { fail :given_twice(name) }
    if not score.is_finite() { fail :not_finite(name) }
    if filling is :sum and score < 0.0 { fail :below_zero(name) }
    given[node] = score
  }

  given
}
