import random
import specificity { Answer, Category, Filling, Report, Tree, TreeError, calibrate, evaluate }
import /test/support { lowest_threshold }
import /test/trees { hiding, tree_of }
import ./partial_model { Pairs, random_pairs }
import ./worlds { hiding_at_random, pets, random_tenths, random_tree }

// With nothing hidden, the answer is Norfolk under 0.375, terrier under 0.625 and dog under 0.75.
const likely_norfolk: List<F64> = [1.0, 0.25, 0.75, 0.25, 0.625, 0.125, 0.375, 0.25]

test "the tree says which categories are hidden, and their descendants aren't" {
  expect hiding(pets(), ["terrier"]).hidden
    == [false, false, false, false, true, false, false, false]
  expect pets().hidden == List.filled(8, false)
}

test "a hidden root is refused by name, wherever it's listed" {
  expect hiding(pets(), ["animal"]) fails :hidden_root("animal")
  expect hiding(tree_of([1, none]), ["0", "1"]) fails :hidden_root("1")
  expect "{TreeError.hidden_root("animal")}" == `"animal" is the root, so it can't be hidden`
}

test "any other fault is reported before a hidden root" {
  root = Category { name: "a", hidden: true }
  expect Tree([root, Category { name: "b" }]) fails :second_root("b")
  expect Tree([root, Category { name: "b", parent: "b" }]) fails :cycle("b")
}

test "a hidden answer gives way to its nearest visible ancestor" {
  expect hiding(pets(), ["terrier"]).answer(likely_norfolk, 0.5)
    == Answer { name: "dog", position: 2, depth: 1, score: 0.75 }
  expect hiding(pets(), ["dog", "terrier"]).answer(likely_norfolk, 0.5)
    == Answer { name: "animal", position: 0, depth: 0, score: 1.0 }
}

test "the descent passes through hidden categories, and depth counts them" {
  norfolk = Answer { name: "Norfolk", position: 6, depth: 3, score: 0.375 }
  expect hiding(pets(), ["terrier"]).answer(likely_norfolk, 0.25) == norfolk
  expect hiding(pets(), ["dog", "terrier"]).answer(likely_norfolk, 0.25) == norfolk
}

test "a hidden category still beats or ties with its siblings" {
  tree = hiding(pets(), ["terrier"])
  dog = Answer { name: "dog", position: 2, depth: 1, score: 0.875 }
  expect tree.answer([1.0, 0.0, 0.875, 0.0, 0.75, 0.625, 0.5, 0.5], 0.25) == dog
  expect tree.answer([1.0, 0.0, 0.875, 0.0, 0.625, 0.625, 0.5, 0.0], 0.25) == dog
}

test "a hidden category still takes part in the adjustment" {
  tree = hiding(pets(), ["terrier"])
  scores = [1.0, 0.125, 0.25, 0.0, 0.75, 0.0, 0.0, 0.0]
  expect tree.reconcile(scores) == [1.0, 0.125, 0.5, 0.0, 0.5, 0.0, 0.0, 0.0]
  expect tree.reconcile(scores) == pets().reconcile(scores)
  expect tree.answer(scores, 0.375) == Answer { name: "dog", position: 2, depth: 1, score: 0.5 }
}

test "a hidden leaf still fills in its ancestors" {
  tree = hiding(pets(), ["Norfolk"])
  pairs: Pairs = [("Norfolk", 0.5), ("Norwich", 0.25)]
  expect tree.answer_partial(pairs, :sum, lowest_threshold)
    == Answer { name: "terrier", position: 4, depth: 2, score: 0.75 }
  expect tree.answer_partial(pairs, :highest, lowest_threshold)
    == Answer { name: "terrier", position: 4, depth: 2, score: 0.5 }
}

test "everything but the root can be hidden" {
  tree = hiding(pets(), ["cat", "dog", "tabby", "terrier", "poodle", "Norfolk", "Norwich"])
  expect tree.answer(likely_norfolk, lowest_threshold).name == "animal"
}

// The answer for this node, or for its nearest visible ancestor if it's hidden.
fn fall_back(tree: Tree, scores: [F64?], position: Size) -> Answer {
  node = tree.nodes[position]
  if tree.hidden[position] {
    return fall_back(tree, scores, node.parent else panic("not the root"))
  }

  Answer {
    name: node.name,
    position,
    depth: node.depth,
    score: scores[position] else panic("scored"),
  }
}

test "hiding changes no score, and moves only hidden answers" (seed: u64) {
  var rng = random.new(seed)
  plain = random_tree(edit rng, 20)
  tree = hiding_at_random(edit rng, plain)
  scores = random_tenths(edit rng, tree)
  adjusted = plain.reconcile(scores)
  expect tree.reconcile(scores) == adjusted
  for threshold in [lowest_threshold] + adjusted {
    expect tree.answer(scores, threshold) == fall_back(
      tree,
      adjusted.map(score => some(score)),
      plain.answer(scores, threshold).position,
    )
  }
}

test "with pairs too, hiding moves only hidden answers" (seed: u64, filling: Filling) {
  var rng = random.new(seed)
  plain = random_tree(edit rng, 20)
  tree = hiding_at_random(edit rng, plain)
  pairs = random_pairs(edit rng, tree, random_tenths(edit rng, tree))
  filled = plain.reconcile_partial(pairs, filling)
  expect tree.reconcile_partial(pairs, filling) == filled
  for threshold in [lowest_threshold] + filled.filter_map(score => score) {
    expect tree.answer_partial(pairs, filling, threshold)
      == fall_back(tree, filled, plain.answer_partial(pairs, filling, threshold).position)
  }
}

test "a hidden category can be a label" {
  tree = hiding(pets(), ["terrier"])
  tabby = tree.example_partial([("tabby", 0.5)], each(Filling.all), "terrier")
  expect tabby.is_wrong_at(0.25) and not tabby.is_wrong_at(0.5)

  // An answer below the label is still an error.
  norfolk = tree.example(likely_norfolk, "terrier")
  expect norfolk.is_wrong_at(0.25) and not norfolk.is_wrong_at(0.375)
}

test "an example's depth is that of the visible answer" {
  example = hiding(pets(), ["terrier"]).example(likely_norfolk, "Norfolk")
  expect [0.25, 0.375, 0.625, 0.75].map(threshold => example.depth_at(threshold)) == [3, 1, 1, 0]
}

test "a wrong turn into a hidden category is no error until it reaches a visible one" {
  example = hiding(pets(), ["terrier"]).example(likely_norfolk, "poodle")
  expect calibrate([example], :errors(0))
    == Report { threshold: 0.375, examples: 1, errors: 0, total_depth: 1 }
  never_wrong = hiding(pets(), ["terrier", "Norfolk"]).example(likely_norfolk, "poodle")
  expect calibrate([never_wrong], :errors(0))
    == Report { threshold: lowest_threshold, examples: 1, errors: 0, total_depth: 1 }
}

test "an example goes by the tree that made it, so it has to be made again after hiding" {
  before = pets().example(likely_norfolk, "poodle")
  after = hiding(pets(), ["terrier"]).example(likely_norfolk, "poodle")
  expect evaluate([before], 0.5)
    == Report { threshold: 0.5, examples: 1, errors: 1, total_depth: 2 }
  expect evaluate([after], 0.5) == Report { threshold: 0.5, examples: 1, errors: 0, total_depth: 1 }
}
