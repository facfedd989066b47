// The smallest squared adjustment that leaves no child above its parent, which is known as isotonic
// regression on a tree.
//
// The best adjustment splits the tree into connected pools, and gives each node the mean of its
// pool's scores. Working up from the leaves, each node starts a pool, which takes in the highest
// pool that hangs from it for as long as that one has a higher mean. A node that wasn't given a
// score starts no pool, and passes on the ones that hang from it.

part of specificity

const largest_score = F64.max_value()

pub type ScoreError =
  | wrong_count(expected: Size, given: Size)
  | not_finite(Text)  // This names the category.

pub ScoreError is Shown {
  fn text(self) -> Text {
    match self {
      :wrong_count(expected, given) =>
        "expected {expected.with_noun("score", "scores")}, one for each category, but got {given}"
      :not_finite(name) => "the score for \"{name}\" isn't a finite number"
    }
  }
}

// Returns the consistent scores that are nearest to these, by the sum of squared differences. Each
// is the exact optimum, rounded to the nearest float. Both lists are in the order of `nodes`.
pub fn Tree.reconcile(self, scores: [F64]) -> List<F64> fails ScoreError {
  claim succeeds == are_scores(@nodes, scores)
  claim if fails error { is_fault_of_scores(error, @nodes, scores) }
  claim if succeeds { are_scores(@nodes, result) and is_consistent(@nodes, result) }
  claim if succeeds and is_consistent(@nodes, scores) { identical(result, scores) }
  claim if succeeds { is_smallest_adjustment(@nodes, scores, result) }

  if scores.size != @nodes.size { fail :wrong_count(@nodes.size, scores.size) }
  if scores.find_where(score => not score.is_finite()) is some(at) {
    fail :not_finite(@nodes[at].name)
  }

  given = scores.map(score => some(score))
  adjusted = @adjust(given)
  proof a_whole_list_is_a_special_case(self, scores, given, adjusted)
  adjusted
}

// Adjusts the scores that were given. Any other node gets the most that it could score, which is
// the adjusted score of its nearest given ancestor, or else the largest float.
fn Tree.adjust(self, scores: [F64?]) -> List<F64> {
  proved require are_partial_scores(@nodes, scores)

  claim are_scores(@nodes, result) and is_consistent(@nodes, result)
  claim is_nearest_to_given(@nodes, scores, result)
  claim every node, entry in scores {
    match entry {
      some(score) => if @are_in_agreement(scores) { identical(result[node], score) }
      none => result[node] == cap_of(@nodes, result, node)
    }
  }

  // A pool that was taken in by another is left with a level that's at least that one's. So capping
  // each node at its parent's score gives it the level of the pool that it ended up in.
  var adjusted = @pool_levels(scores)
  spec levels = adjusted
  for at, node in @top_down {
    invariant are_scores(@nodes, adjusted)
    invariant every i, listed in @top_down {
      if i < at {
        is_capped(@nodes, levels, adjusted, listed)
      } else {
        identical(adjusted[listed], levels[listed])
      }
    }

    invariant if @are_in_agreement(scores) {
      every i, listed in @top_down {
        if i < at {
          adjusted[listed] == @ceiling(scores, listed)
            and (scores[listed] is none or identical(adjusted[listed], levels[listed]))
        }
      }
    }

    proof ceilings_fall(self, scores, node)
    if @nodes[node].parent is some(parent) and adjusted[node] > adjusted[parent] {
      adjusted[node] = adjusted[parent]
    }
  }

  adjusted
}

// Returns the level of the pool that each node starts, as it stands before any ancestor takes it
// in.
fn Tree.pool_levels(self, scores: [F64?]) -> List<F64> {
  spec unpooled = scores.map(score => score else largest_score)

  proved require are_partial_scores(@nodes, scores)

  claim are_scores(@nodes, result) and are_best_levels(@nodes, scores, result)
  claim every node, score in scores {
    if score is none { result[node] == largest_score }
  }

  claim if @are_in_agreement(scores) { identical(result, unpooled) }

  spec in_agreement = @are_in_agreement(scores)
  var levels = scores.map(score => score else largest_score)
  var pools_below = List.filled_by(scores.size, _ => Heap<Pool>())
  spec var progress = no_progress(scores)
  proof accounting_starts(@nodes, scores, levels, pools_below)
  for at, node in reverse @top_down {
    invariant @is_done_from(at, progress.is_done)
    invariant accounts_for_distance(progress, @nodes, scores, levels, pools_below)
    invariant pools_below.sum(heap => nodes_in(heap)) <= @nodes.size - at
    invariant every heap in pools_below { is_ordered(heap) }
    invariant every i, score in scores {
      if score is none { levels[i] == largest_score }
    }

    invariant if in_agreement {
      identical(levels, unpooled)
        and every i, heap in pools_below { none_above(heap, @ceiling(scores, i)) }
    }

    proof ceilings_fall(self, scores, node)
    spec levels_before = levels
    spec before = pools_below
    var below = replace(edit pools_below[node], Heap())
    if scores[node] is some(score) { levels[node] = start_pool(score, edit below) }
    spec pools = below.items()
    if @nodes[node].parent is some(parent) { merge_heaps(edit pools_below[parent], below) }
    proof accounting_goes_on(
      progress,
      @nodes,
      scores,
      levels_before,
      before,
      node,
      levels[node],
      pools,
      pools_below,
    )
    spec progress = progress.after(@nodes, node, pools)
  }

  proof accounting_ends(progress, @nodes, scores, levels, pools_below)
  levels
}

// Whether there's one finite score for each node. It avoids `is_finite`, since a `proved require`
// that calls ordinary code would keep an importer from proving `must not panic`.
pub spec fn are_scores(nodes: [Node], scores: [F64]) -> Bool {
  scores.size == nodes.size and every score in scores { -largest_score <= score <= largest_score }
}

// Whether each node has a finite score or none.
pub spec fn are_partial_scores(nodes: [Node], scores: [F64?]) -> Bool {
  scores.size == nodes.size and every entry in scores {
    if entry is some(score) { -largest_score <= score <= largest_score }
  }
}

// Whether what the error says about the scores is true.
pub spec fn is_fault_of_scores(error: ScoreError, nodes: [Node], scores: [F64]) -> Bool {
  match error {
    :wrong_count(expected, given) =>
      expected == nodes.size and given == scores.size and given != expected
    :not_finite(name) => any at, score in scores {
      at < nodes.size and nodes[at].name == name and not score.is_finite()
    }
  }
}

// Whether no child outscores its parent.
pub spec fn is_consistent(nodes: [Node], scores: [F64]) -> Bool {
  scores.size == nodes.size and every at, node in nodes {
    if node.parent is some(parent) { parent < scores.size and scores[at] <= scores[parent] }
  }
}

// The most that a node may score, given its parent's score.
spec fn cap_of(nodes: [Node], values: [F64], node: Int) -> F64 {
  if 0 <= node < nodes.size and nodes[node].parent is some(parent) and parent < values.size {
    values[parent]
  } else {
    largest_score
  }
}

// Whether the node's value is its level, or its cap if that's lower.
spec fn is_capped(nodes: [Node], levels: [F64], values: [F64], node: Int) -> Bool {
  cap = cap_of(nodes, values, node)
  0 <= node < min(levels.size, values.size)
    and values[node] == if levels[node] > cap { cap } else { levels[node] }
}

// Whether `adjusted` is consistent, and no other consistent floats are nearer to the scores.
pub spec fn is_smallest_adjustment(nodes: [Node], scores: [F64], adjusted: [F64]) -> Bool {
  opaque

  are_scores(nodes, adjusted) and is_consistent(nodes, adjusted) and every other: List<F64> {
    if are_scores(nodes, other) and is_consistent(nodes, other) {
      squared_distance(scores, adjusted) <= squared_distance(scores, other)
    }
  }
}

// The sum of the squared differences, with no rounding.
pub spec fn squared_distance(a: [F64], b: [F64]) -> Int {
  opaque

  range_list(0, min(a.size, b.size))
    .sum(at => (exact(a[at]) - exact(b[at])) * (exact(a[at]) - exact(b[at])))
}

// Whether no score is above that of an ancestor, however many nodes lie between them.
pub spec fn Tree.are_in_agreement(self, scores: [F64?]) -> Bool {
  opaque

  every upper in 0..scores.size {
    every lower in 0..scores.size {
      if @covers(upper, lower) and scores[upper] is some(high) and scores[lower] is some(low) {
        low <= high
      }
    }
  }
}

// The score of the nearest node at or above this one that has one, or else the largest float.
pub spec fn Tree.ceiling(self, scores: [F64?], node: Int) -> F64 {
  decreases @depth_of(node)

  if scores.size != @nodes.size or not 0 <= node < @nodes.size { return largest_score }
  if scores[node] is some(score) { return score }
  parent = @nodes[node].parent else return largest_score
  @ceiling(scores, parent)
}

// Whether no consistent floats are nearer than `adjusted` to the scores that were given.
spec fn is_nearest_to_given(nodes: [Node], scores: [F64?], adjusted: [F64]) -> Bool {
  opaque

  every other: List<F64> {
    if are_scores(nodes, other) and is_consistent(nodes, other) {
      squared_change(scores, adjusted) <= squared_change(scores, other)
    }
  }
}

// Whether capping these levels gives the smallest adjustment.
spec fn are_best_levels(nodes: [Node], scores: [F64?], levels: [F64]) -> Bool {
  opaque

  every values: List<F64> {
    if are_scores(nodes, values)
        and is_consistent(nodes, values)
        and (every node in 0..nodes.size { is_capped(nodes, levels, values, node) }) {
      is_nearest_to_given(nodes, scores, values)
    }
  }
}

// The sum of the squared differences, with no rounding, over just the scores that were given.
pub spec fn squared_change(scores: [F64?], values: [F64]) -> Int {
  opaque

  range_list(0, min(scores.size, values.size)).sum(at => squared_move(scores[at], values[at]))
}

spec fn squared_move(given: F64?, value: F64) -> Int {
  score = given else return 0
  (exact(score) - exact(value)) * (exact(score) - exact(value))
}

// A score that's above none of its ancestors, and below none of its descendants, is left alone,
// whatever conflicts there are elsewhere.
pub proof fn a_score_in_no_conflict_is_left_alone(tree: Tree, scores: [F64], node: Size) {
  require node < scores.size
  require every other, score in scores {
    if tree.covers(other, node) { score >= scores[node] }
  }

  require every other, score in scores {
    if tree.covers(node, other) { score <= scores[node] }
  }

  claim if tree.reconcile(scores) returns adjusted { adjusted[node] == scores[node] }

  if tree.reconcile(scores) returns adjusted {
    only_a_descendant_raises(tree, scores, adjusted, node)
    only_an_ancestor_lowers(tree, scores, adjusted, node)
  }
}
