// Picks an answer by walking down from the root while the adjusted scores support it.

part of specificity

// A score clears a threshold by being above it.
pub type Threshold = F64 where not it.is_nan()

// Every real score clears this, so it gives the deepest answer.
const lowest_threshold = -F64.infinity()

// This stands for a category with no score. It clears no threshold, and ties with no real score.
const no_evidence = -F64.infinity()

// The position is in `Tree.nodes`, and the score is the reconciled one.
pub data Answer { name: Text, position: Size, depth: Size, score: F64 }

// Reconciles the scores, and then moves from the root to its best child, and so on, for as long as
// that child clears the threshold and doesn't tie with a sibling. The root needs no evidence. The
// answer is the last visible category on the way.
pub fn Tree.answer(self, scores: [F64], threshold: Threshold) -> Answer fails ScoreError {
  claim succeeds == are_scores(@nodes, scores)
  claim if fails error { is_fault_of_scores(error, @nodes, scores) }
  claim if succeeds { not @hidden[result.position] }
  claim if succeeds and @reconcile(scores) returns adjusted {
    @is_answer(adjusted, threshold, result.position)
      and result.name == @nodes[result.position].name
      and result.depth == @nodes[result.position].depth
      and result.score == adjusted[result.position]
  }

  @answer_from(@reconcile(scores), threshold)
}

fn Tree.answer_from(self, adjusted: [F64], threshold: Threshold) -> Answer {
  proved require are_comparable(@nodes, adjusted)

  position = @descend(adjusted, threshold)
  node = @nodes[position]
  Answer { name: node.name, position, depth: node.depth, score: adjusted[position] }
}

fn Tree.descend(self, scores: [F64], threshold: Threshold) -> Size {
  proved require are_comparable(@nodes, scores)

  claim @is_answer(scores, threshold, result)
  claim terminates

  leaders = @leading_children(scores)
  var node = @root, last_visible = @root
  while leaders[node] is some(child) and scores[child] > threshold {
    decreases @height() - @depth_of(node)

    // Each step so far cleared the threshold and beat its siblings.
    invariant @is_supported(scores, threshold, node)

    // This would be the answer if the descent stopped here.
    invariant @is_nearest_visible(last_visible, node)

    node = child
    if not @hidden[node] { last_visible = node }
  }

  proof last_visible_is_the_answer(self, scores, threshold, last_visible, node)
  last_visible
}

// Returns, for each node, the child that outscores all of its other children, if there is one.
fn Tree.leading_children(self, scores: [F64]) -> List<Size?> {
  proved require are_comparable(@nodes, scores)

  claim result.size == @nodes.size
  claim every parent, leader in result {
    if leader is some(child) { @is_child(child, parent) }
  }

  claim every child, node in @nodes {
    if node.parent is some(parent) { (result[parent] == child) == @leads(scores, child) }
  }

  var leaders = List<Size?>.filled(@nodes.size, none)
  for child, node in @nodes {
    invariant every parent, leader in leaders {
      if leader is some(best) { @is_child(best, parent) }
    }

    invariant every seen in 0..child {
      if @nodes[seen].parent is some(parent) {
        leaders[parent] is some(best) and scores[seen] <= scores[best]
      }
    }

    parent = node.parent else continue
    if leaders[parent] is not some(leader) or scores[child] > scores[leader] {
      leaders[parent] = child
    }
  }

  // Breaking a tie would make the answer depend on the order that the categories were listed in.
  spec highest = leaders
  for child, node in @nodes {
    invariant every parent, leader in leaders {
      if leader is none {
        highest[parent] is not some(best) or not @leads(scores, best)
      } else {
        leader == highest[parent]
      }
    }

    invariant every seen in 0..child {
      if @nodes[seen].parent is some(parent) and leaders[parent] is some(best) {
        seen == best or scores[seen] < scores[best]
      }
    }

    parent = node.parent else continue
    if leaders[parent] is some(leader) and leader != child and scores[child] == scores[leader] {
      leaders[parent] = none
    }
  }

  leaders
}

// Whether there's one score for each node, and none is NaN.
spec fn are_comparable(nodes: [Node], scores: [F64]) -> Bool {
  scores.size == nodes.size and every score in scores { score >= no_evidence }
}

// Whether this is the deepest of the visible nodes that the evidence supports.
pub spec fn Tree.is_answer(self, scores: [F64], threshold: F64, node: Int) -> Bool {
  @is_visible(node) and @is_supported(scores, threshold, node) and every other in 0..@nodes.size {
    if @is_visible(other) and @is_supported(scores, threshold, other) { @covers(other, node) }
  }
}

// Whether each node on the way down to this one clears the threshold and outscores its siblings.
pub spec fn Tree.is_supported(self, scores: [F64], threshold: F64, node: Int) -> Bool {
  decreases @depth_of(node)

  if scores.size != @nodes.size or not 0 <= node < @nodes.size { return false }
  parent = @nodes[node].parent else return true
  scores[node] > threshold and @leads(scores, node) and @is_supported(scores, threshold, parent)
}

// Whether the node outscores all of its siblings.
pub spec fn Tree.leads(self, scores: [F64], node: Int) -> Bool {
  scores.size == @nodes.size and 0 <= node < @nodes.size and every other, sibling in @nodes {
    if other != node and sibling.parent == @nodes[node].parent { scores[other] < scores[node] }
  }
}

// Asking for more evidence gives the same answer or one of its ancestors.
pub proof fn raising_the_threshold_moves_toward_the_root(
  tree: Tree,
  scores: [F64],
  low: Threshold,
  high: Threshold,
) {
  require low <= high

  claim if tree.answer(scores, low) returns bold and tree.answer(scores, high) returns cautious {
    tree.covers(cautious.position, bold.position)
  }

  if tree.reconcile(scores) returns adjusted and tree.answer(scores, high) returns cautious {
    support_survives_lowering(tree, adjusted, low, high, cautious.position)
  }
}
