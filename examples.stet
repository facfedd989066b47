// Labeled examples, and how a threshold does on them.

part of specificity

// What a labeled example comes to at every threshold. It keeps only one path of the tree, so a
// large set of examples fits in memory even when their scores wouldn't.
pub type Example {
  // A score for each level from the deepest answer up to the root, leaving out the root's. An
  // answer is at least that deep just if the score clears the threshold.
  steps: List<F64>,
  // The score of the first visible step away from the label, or `no_mistake` if there's none.
  first_mistake: Threshold,
}

// This clears no threshold, so an example with it is never wrong.
const no_mistake = lowest_threshold

pub data UnknownLabel { label: Text }

pub UnknownLabel is Shown {
  fn text(self) -> Text { "the label \"{@label}\" isn't in the tree" }
}

// How a threshold does on some examples. `total_depth` adds up the depths of their answers, right
// or wrong, so it's larger when they're more specific. It's an i128 so that it can't overflow.
pub data Report { threshold: Threshold, examples: Size, errors: Size, total_depth: i128 }

// Makes an example from its scores and its true category, which needn't be a leaf.
pub fn Tree.example(self, scores: [F64], label: Str) -> Example fails ScoreError | UnknownLabel {
  claim succeeds == (are_scores(@nodes, scores) and @position(label) is not none)
  claim if fails ScoreError(error) { is_fault_of_scores(error, @nodes, scores) }
  claim if fails UnknownLabel(error) { error.label == label and @position(label) is none }
  claim if succeeds and @reconcile(scores) returns adjusted and @position(label) is some(truth) {
    @is_example_of(result, adjusted, truth)
  }

  truth = @position(label) else fail UnknownLabel { label }
  @example_from(@reconcile(scores), truth)
}

fn Tree.example_from(self, adjusted: [F64], truth: Size) -> Example {
  proved require are_comparable(@nodes, adjusted) and is_consistent(@nodes, adjusted)
  proved require truth < @nodes.size

  claim @is_example_of(result, adjusted, truth)

  deepest = @descend(adjusted, lowest_threshold)
  wrong_step = @first_visible_step_away(truth, deepest)
  proof path_decides_every_threshold(self, adjusted, deepest, truth, wrong_step)
  first_mistake = match wrong_step {
    some(node) => adjusted[node]
    none => no_mistake
  }

  Example { steps: @scores_up_from(deepest, adjusted), first_mistake }
}

// Whether the answer at this threshold is neither the label nor one of its ancestors.
pub fn Example.is_wrong_at(self, threshold: Threshold) -> Bool { @first_mistake > threshold }

// The depth of the answer at this threshold.
pub fn Example.depth_at(self, threshold: Threshold) -> Size {
  @steps.count(score => score > threshold)
}

// Reports on the examples' answers at this threshold. Those are what `answer` or `answer_partial`
// gives, on the tree that made each example.
pub fn evaluate(examples: [Example], threshold: Threshold) -> Report {
  claim result.threshold == threshold and result.examples == examples.size
  claim result.errors == examples.count(example => example.is_wrong_at(threshold))
  claim result.total_depth == examples.sum(example => example.depth_at(threshold))

  Report {
    threshold,
    examples: examples.size,
    errors: examples.count(example => example.is_wrong_at(threshold)),
    total_depth: examples.sum(example => i128(example.depth_at(threshold))),
  }
}

// Returns the first visible node on the way from the root to `end` that doesn't lead to `label`. It
// climbs from both until they meet.
fn Tree.first_visible_step_away(self, label: Size, end: Size) -> Size? {
  proved require label < @nodes.size and end < @nodes.size

  claim @is_first_visible_step_away(result, label, end)
  claim terminates

  var from_label = label, from_end = end, step: Size? = none
  while from_label != from_end {
    decreases @depth_of(from_label) + @depth_of(from_end)
    invariant @covers(from_label, label) and @covers(from_end, end)
    invariant from_label == label or @nodes[from_label].depth >= @nodes[from_end].depth
    invariant if step is some(node) {
      @is_visible_step_away(node, label, end) and @depth_of(node) > @depth_of(from_end)
    }

    invariant every other in 0..@nodes.size {
      if @is_visible_step_away(other, label, end) {
        @covers(other, from_end) or (step is some(node) and @depth_of(node) <= @depth_of(other))
      }
    }

    proof ancestors_are_in_line(self, from_end, from_label, label)
    proof ancestor_is_no_deeper(self, from_end, label)
    if @nodes[from_end].depth >= @nodes[from_label].depth {
      if not @hidden[from_end] { step = from_end }
      proof parent_covers_too(self, from_end, end)
      from_end = @parent(from_end)
    } else {
      from_label = @parent(from_label)
    }
  }

  prove every other in 0..@nodes.size {
    if @covers(other, from_end) { @covers(other, label) }
  } by {
    covering_is_transitive(self, other, from_end, label)
  }

  step
}

// Returns the scores of `end` and its ancestors, leaving out the root's. An answer only gets past a
// hidden node by reaching the next visible one, so a hidden node is given that one's score.
fn Tree.scores_up_from(self, end: Size, scores: [F64]) -> List<F64> {
  proved require end < @nodes.size and scores.size == @nodes.size

  claim identical(result, @path_scores(scores, end, scores[end]))
  claim terminates

  var steps = List<F64>(), node = end, score = scores[end]
  while @nodes[node].parent is some(parent) {
    decreases @depth_of(node)

    if not @hidden[node] { score = scores[node] }
    steps.push(score)
    node = parent
  }

  steps
}

// Whether what the example says of each threshold is true of the answer for these scores.
pub spec fn Tree.is_example_of(self, example: Example, scores: [F64], truth: Int) -> Bool {
  every threshold: Threshold {
    every answer in 0..@nodes.size {
      if @is_answer(scores, threshold, answer) {
        example.is_wrong_at(threshold) == not @covers(answer, truth)
          and example.depth_at(threshold) == @nodes[answer].depth
      }
    }
  }
}

spec fn Tree.is_first_visible_step_away(self, step: Size?, label: Int, end: Int) -> Bool {
  (if step is some(node) { @is_visible_step_away(node, label, end) })
    and every other in 0..@nodes.size {
      if @is_visible_step_away(other, label, end) {
        step is some(node) and @depth_of(node) <= @depth_of(other)
      }
    }
}

spec fn Tree.is_visible_step_away(self, node: Int, label: Int, end: Int) -> Bool {
  @is_visible(node) and @covers(node, end) and not @covers(node, label)
}

// `below` is the score of the next visible node on the way down.
spec fn Tree.path_scores(self, scores: [F64], node: Int, below: F64) -> [F64] {
  decreases @depth_of(node)

  if scores.size != @nodes.size or not 0 <= node < @nodes.size { return [] }
  parent = @nodes[node].parent else return []
  score = if @hidden[node] { below } else { scores[node] }
  [score] + @path_scores(scores, parent, score)
}

// What an example says of a threshold is true of the answer that `Tree.answer` gives.
pub proof fn examples_agree_with_answers(
  tree: Tree,
  scores: [F64],
  label: Str,
  threshold: Threshold,
) {
  claim if tree.example(scores, label) returns example
      and tree.answer(scores, threshold) returns answer {
    tree.position(label) is some(truth)
      and example.is_wrong_at(threshold) == not tree.covers(answer.position, truth)
      and example.depth_at(threshold) == answer.depth
  }
}
