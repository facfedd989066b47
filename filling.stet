// Fills in the categories that weren't given a score, from their nearest descendants that were.

part of specificity

// `highest` suits separate confidences.
pub type Filling = | highest

fn Tree.fill_with_highest(self, given: [F64?], adjusted: [F64]) -> List<F64?> {
  proved require given.size == @nodes.size and are_scores(@nodes, adjusted)

  var filled = List<F64?>.filled(@nodes.size, none)
  for node in reverse @top_down {
    if given[node] is not none { filled[node] = adjusted[node] }
    score = filled[node] else continue
    if @nodes[node].parent is some(parent) and given[parent] is none {
      if filled[parent] is not some(highest) or score > highest { filled[parent] = score }
    }
  }

  filled
}
