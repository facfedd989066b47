// Checks pairs of a name and a score, and says why any are refused.

part of specificity

// Each case with a text names the category that's at fault.
pub type PairError =
  | no_pairs
  | unknown_name(Text)
  | given_twice(Text)
  | not_finite(Text)
  | below_zero(Text)

pub PairError is Shown {
  fn text(self) -> Text {
    match self {
      :no_pairs => "at least one category needs a score"
      :unknown_name(name) => "\"{name}\" has a score, but isn't in the tree"
      :given_twice(name) => "\"{name}\" has more than one score"
      :not_finite(name) => "the score for \"{name}\" isn't a finite number"
      :below_zero(name) => "the score for \"{name}\" is below zero, so it can't go in a sum"
    }
  }
}

// Refuses the first pair that's at fault, or else returns the scores in the order of `nodes`.
fn Tree.check_pairs(self, pairs: [(Text, F64)], filling: Filling) -> List<F64?> fails PairError {
  claim succeeds == @are_pairs(pairs, filling)
  claim if fails error { @is_fault_of_pairs(error, pairs, filling) }
  claim if succeeds { identical(result, @named_scores(pairs)) }
  claim if succeeds {
    are_partial_scores(@nodes, result) and any entry in result { entry is not none }
  }

  claim if succeeds and filling is :sum { none_below_zero(result) }

  if pairs.is_empty() { fail :no_pairs }
  var given = List<F64?>.filled(@nodes.size, none)
  for at, (name, score) in pairs {
    invariant every i in 0..at {
      @position(pairs[i].0) is some(place) and identical(given[place], some(pairs[i].1))
    }

    invariant every place, entry in given {
      entry is none or any i in 0..at { pairs[i].0 == @nodes[place].name }
    }

    node = @position(name) else fail :unknown_name(name)
    if given[node] is not none { fail :given_twice(name) }
    if not score.is_finite() { fail :not_finite(name) }
    if filling is :sum and score < 0.0 { fail :below_zero(name) }
    given[node] = score
  }

  given
}

// The score that the pairs give each node, if any.
pub spec fn Tree.named_scores(self, pairs: [(Text, F64)]) -> [F64?] {
  @nodes.map(node => score_named(pairs, node.name))
}

spec fn score_named(pairs: [(Text, F64)], name: Str) -> F64? {
  pairs[try pairs.find_where(pair => pair.0 == name)].1
}

// Whether each score is finite and at least zero, as a sum needs.
spec fn none_below_zero(scores: [F64?]) -> Bool {
  every entry in scores {
    if entry is some(score) { 0.0 <= score <= largest_score }
  }
}

// Whether there are pairs, their names are known and differ, and their scores suit the filling.
pub spec fn Tree.are_pairs(self, pairs: [(Text, F64)], filling: Filling) -> Bool {
  pairs.size > 0 and every at in 0..pairs.size { @is_good_pair(pairs, at, filling) }
}

spec fn Tree.is_good_pair(self, pairs: [(Text, F64)], at: Int, filling: Filling) -> Bool {
  require 0 <= at < pairs.size

  (name, score) = pairs[at]
  (any node in @nodes { node.name == name })
    and (every earlier in 0..at { pairs[earlier].0 != name })
    and -largest_score <= score <= largest_score
    and (filling is :highest or score >= 0.0)
}

// Whether what the error says about the pairs is true.
pub spec fn Tree.is_fault_of_pairs(
  self,
  error: PairError,
  pairs: [(Text, F64)],
  filling: Filling,
) -> Bool {
  match error {
    :no_pairs => pairs.size == 0
    :unknown_name(name) => (any pair in pairs { pair.0 == name })
      and every node in @nodes { node.name != name }
    :given_twice(name) => any at, pair in pairs {
      pair.0 == name and any earlier in 0..at { pairs[earlier].0 == name }
    }
    :not_finite(name) => any pair in pairs { pair.0 == name and not pair.1.is_finite() }
    :below_zero(name) => filling is :sum and any pair in pairs { pair.0 == name and pair.1 < 0.0 }
  }
}
