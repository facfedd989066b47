// Fills in the categories that weren't given a score, from their nearest descendants that were.

part of specificity

// `highest` suits separate confidences, and `sum` suits probabilities or votes.
pub type Filling = highest | sum

fn Tree.fill_with_highest(self, given: [F64?], adjusted: [F64]) -> List<F64?> {
  proved require given.size == @nodes.size and are_scores(@nodes, adjusted)

  var filled = List<F64?>.filled(@nodes.size, none)
  for node in reverse @top_down {
    if given[node] is not none { filled[node] = adjusted[node] }
    score = filled[node] else continue
    if @nodes[node].parent is some(parent) and given[parent] is none {
      if filled[parent] is not some(highest) or score > highest { filled[parent] = score }
    }
  }

  filled
}

// A parent is given its children's exact sums and not their scores, so nothing is rounded twice.
fn Tree.fill_with_sums(self, given: [F64?], adjusted: [F64]) -> List<F64?> {
  proved require given.size == @nodes.size and are_scores(@nodes, adjusted)
  proved require every score in adjusted { score >= 0.0 }

  var filled = List<F64?>.filled(@nodes.size, none)
  var sums = List<Integer?>.filled(@nodes.size, none)
  for node in reverse @top_down {
    if given[node] is not none { sums[node] = floats.to_units(adjusted[node]) }
    sum = sums[node].take() else continue

    // For a node that wasn't given, `adjusted` has the most that it may score.
    filled[node] = if given[node] is none {
      round_under(adjusted[node], sum)
    } else {
      adjusted[node]
    }

    if @nodes[node].parent is some(parent) and given[parent] is none {
      sums[parent] = if sums[parent] is some(earlier) { earlier.add(sum) } else { sum }
    }
  }

  filled
}

// Returns the float that's nearest to a sum in units, or the cap if the sum is above that.
fn round_under(cap: Finite, sum: Integer) -> Finite {
  proved require sum.value() >= 0

  if sum.compare(floats.to_units(cap)) > 0 { cap } else { floats.nearest(sum, 0, 1) }
}
