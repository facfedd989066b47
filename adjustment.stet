// The smallest squared adjustment that leaves no child above its parent, which is known as isotonic
// regression on a tree.
//
// The best adjustment splits the tree into connected pools, and gives each node the mean of its
// pool's scores. Working up from the leaves, each node starts a pool, which takes in the highest
// pool that hangs from it for as long as that one has a higher mean.

part of specificity

pub type ScoreError =
  | wrong_count(expected: Size, given: Size)
  | not_finite(Text)  // This names the category.

pub ScoreError is Shown {
  fn text(self) -> Text {
    match self {
      :wrong_count(expected, given) =>
        "expected {expected.with_noun("score", "scores")}, one for each category, but got {given}"
      :not_finite(name) => "the score for \"{name}\" isn't a finite number"
    }
  }
}

// Returns the consistent scores that are nearest to these, by the sum of squared differences. Each
// is the exact optimum, rounded to the nearest float. Both lists are in the order of `nodes`.
pub fn Tree.reconcile(self, scores: [F64]) -> List<F64> fails ScoreError {
  claim succeeds == are_scores(@nodes, scores)
  claim if succeeds { are_scores(@nodes, result) and is_consistent(@nodes, result) }
  claim if succeeds and is_consistent(@nodes, scores) { identical(result, scores) }

  if scores.size != @nodes.size { fail :wrong_count(@nodes.size, scores.size) }
  if scores.find_where(score => not score.is_finite()) is some(at) {
    fail :not_finite(@nodes[at].name)
  }

  // A pool that was taken in by another is left with a level that's at least that one's. So capping
  // each node at its parent's score gives it the level of the pool that it ended up in.
  var adjusted = @pool_levels(scores)
  for node in @top_down {
    if @nodes[node].parent is some(parent) and adjusted[node] > adjusted[parent] {
      adjusted[node] = adjusted[parent]
    }
  }

  adjusted
}

// Returns the level of the pool that each node starts, as it stands before any ancestor takes it
// in.
fn Tree.pool_levels(self, scores: [F64]) -> List<F64> {
  proved require are_scores(@nodes, scores)

  claim are_scores(@nodes, result)
  claim if is_consistent(@nodes, scores) { identical(result, scores) }

  spec was_consistent = is_consistent(@nodes, scores)
  var levels = copy scores
  var pools_below = List.filled_by(scores.size, _ => Heap<Pool>())
  for node in reverse @top_down {
    invariant every heap in pools_below { is_ordered(heap) }
    invariant are_scores(@nodes, levels)
    invariant if was_consistent {
      identical(levels, scores) and every at, heap in pools_below { none_above(heap, scores[at]) }
    }

    var below = replace(edit pools_below[node], Heap())
    levels[node] = start_pool(scores[node], edit below)
    if @nodes[node].parent is some(parent) { merge_heaps(edit pools_below[parent], below) }
  }

  levels
}

// Whether there's one finite score for each node.
pub spec fn are_scores(nodes: [Node], scores: [F64]) -> Bool {
  scores.size == nodes.size and every score in scores { score.is_finite() }
}

// Whether no child outscores its parent.
pub spec fn is_consistent(nodes: [Node], scores: [F64]) -> Bool {
  scores.size == nodes.size and every at, node in nodes {
    if node.parent is some(parent) { parent < scores.size and scores[at] <= scores[parent] }
  }
}
