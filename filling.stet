// Fills in the categories that weren't given a score, from their nearest descendants that were.

part of specificity

// `highest` suits separate confidences, and `sum` suits probabilities or votes.
pub type Filling = highest | sum

fn Tree.fill_with_highest(self, given: [F64?], adjusted: [F64]) -> List<F64?> {
  spec adjusted_given = only_given(given, adjusted)

  proved require given.size == @nodes.size and are_scores(@nodes, adjusted)
  proved require is_consistent(@nodes, adjusted)

  claim @is_filled_in(adjusted_given, :highest, result)
  claim are_partial_scores(@nodes, result) and parents_score_no_less(@nodes, result)

  var filled = List<F64?>.filled(@nodes.size, none)
  spec var is_done = given.map(_ => false)
  proof nothing_has_arrived(self, adjusted_given, is_done)
  for at, node in reverse @top_down {
    invariant @is_done_from(at, is_done) and are_partial_scores(@nodes, filled)
    invariant every i, entry in filled {
      is_highest(
        entry,
        adjusted_given,
        if is_done[i] {
          @sources(adjusted_given, i)
        } else {
          @arrivals(adjusted_given, is_done, i)
        },
      )
    }

    invariant every i, entry in adjusted_given {
      if is_done[i] and entry is not none { identical(filled[i], entry) }
    }

    proof sources_move_up(self, adjusted_given, is_done, at)
    spec is_done = is_done.with_item_at(node, true)
    if given[node] is not none { filled[node] = adjusted[node] }
    score = filled[node] else continue
    if @nodes[node].parent is some(parent) and given[parent] is none {
      if filled[parent] is not some(highest) or score > highest { filled[parent] = score }
    }
  }

  proof highest_rises_toward_the_root(self, adjusted_given, adjusted, filled)
  filled
}

// A parent is given its children's exact sums and not their scores, so nothing is rounded twice.
fn Tree.fill_with_sums(self, given: [F64?], adjusted: [F64]) -> List<F64?> {
  spec adjusted_given = only_given(given, adjusted)

  proved require given.size == @nodes.size and are_scores(@nodes, adjusted)
  proved require is_consistent(@nodes, adjusted)
  proved require every node, score in adjusted {
    score >= 0.0 and score == @ceiling(adjusted_given, node)
  }

  claim @is_filled_in(adjusted_given, :sum, result)
  claim are_partial_scores(@nodes, result) and parents_score_no_less(@nodes, result)

  var filled = List<F64?>.filled(@nodes.size, none)
  var sums = List<Integer?>.filled(@nodes.size, none)
  spec var is_done = given.map(_ => false)
  proof nothing_has_arrived(self, adjusted_given, is_done)
  for at, node in reverse @top_down {
    invariant every i, sum in sums {
      is_done[i] or is_total(sum, adjusted_given, @arrivals(adjusted_given, is_done, i))
    }

    invariant every i, entry in filled {
      if is_done[i] { @is_summed(adjusted_given, i, adjusted[i], entry) } else { entry is none }
    }

    proof sources_move_up(self, adjusted_given, is_done, at)
    proof totals_move_up(self, adjusted_given, is_done, at)
    spec is_done = is_done.with_item_at(node, true)
    if given[node] is not none { sums[node] = floats.to_units(adjusted[node]) }
    sum = sums[node].take() else continue

    // For a node that wasn't given, `adjusted` has the most that it may score.
    filled[node] = if given[node] is none {
      round_under(adjusted[node], sum)
    } else {
      adjusted[node]
    }

    if @nodes[node].parent is some(parent) and given[parent] is none {
      sums[parent] = if sums[parent] is some(earlier) { earlier.add(sum) } else { sum }
    }
  }

  proof sums_are_filled_in(self, adjusted_given, adjusted, filled)
  filled
}

// Returns the float that's nearest to a sum in units, or the cap if the sum is above that.
fn round_under(cap: Finite, sum: Integer) -> Finite {
  proved require sum.value() >= 0

  claim is_rounded_under(result, cap, sum.value())

  proof floats.value_is_in_range(cap)
  if sum.compare(floats.to_units(cap)) > 0 { cap } else { floats.nearest(sum, 0, 1) }
}

// The values of just the nodes that were given a score.
pub spec fn only_given(given: [F64?], values: [F64]) -> [F64?] {
  range_list(0, min(given.size, values.size))
    .map(at => if given[at] is none { none } else { some(values[at]) })
}

// Whether each node that has a score is the root, or has a parent that scores at least as much.
pub spec fn parents_score_no_less(nodes: [Node], scores: [F64?]) -> Bool {
  scores.size == nodes.size and every at, node in nodes {
    if scores[at] is some(score) and node.parent is some(parent) {
      parent < scores.size and scores[parent] is some(above) and score <= above
    }
  }
}

// Whether `filled` keeps these scores, and has what the filling calls for at each other node.
pub spec fn Tree.is_filled_in(self, scores: [F64?], filling: Filling, filled: [F64?]) -> Bool {
  filled.size == scores.size and every node, entry in filled {
    if scores[node] is not none {
      identical(entry, scores[node])
    } else {
      match filling {
        :highest => is_highest(entry, scores, @sources(scores, node))
        :sum => is_sum(entry, scores, @sources(scores, node), @ceiling(scores, node))
      }
    }
  }
}

// Marks the node itself if it has a score, and otherwise its nearest descendants that have one.
spec fn Tree.sources(self, scores: [F64?], node: Int) -> [Bool] {
  range_list(0, scores.size).map(at => scores[at] is not none and @reaches(scores, at, node))
}

// Whether a climb from the lower node gets to the upper one, and steps onto none that has a score.
spec fn Tree.reaches(self, scores: [F64?], lower: Int, upper: Int) -> Bool {
  decreases @depth_of(lower)

  if scores.size != @nodes.size or not 0 <= lower < @nodes.size { return false }
  lower == upper
    or (@nodes[lower].parent is some(parent)
      and scores[parent] is none
      and @reaches(scores, parent, upper))
}

// Whether the entry is the highest of the marked scores, or is none if there aren't any.
spec fn is_highest(entry: F64?, scores: [F64?], marks: [Bool]) -> Bool {
  opaque

  highest = entry else return not marks.has(true)
  marks.size == scores.size
    and (any at in 0..marks.size { marks[at] and scores[at] is some(score) and score == highest })
    and every at in 0..marks.size {
      if marks[at] and scores[at] is some(score) { score <= highest }
    }
}

// Whether the entry is the float that's nearest to the sum of the marked scores, once that's cut
// down to the cap, or is none if there aren't any.
spec fn is_sum(entry: F64?, scores: [F64?], marks: [Bool], cap: F64) -> Bool {
  sum = entry else return not marks.has(true)
  marks.has(true) and floats.is_nearest(sum, min(total_of(scores, marks), exact(cap)), 1)
}

spec fn total_of(scores: [F64?], marks: [Bool]) -> Int {
  opaque

  range_list(0, min(scores.size, marks.size))
    .sum(at => if marks[at] and scores[at] is some(score) { exact(score) } else { 0 })
}
