# How Specific an Answer

A classifier may be torn between two kinds of terrier, and still be sure that it sees a dog. This
Stet package takes a category tree and scores for all or some of its categories, makes the scores
agree across levels, and answers with the most specific label that they support. Given labeled
examples, it also chooses how much evidence to ask for.

## Using it
Add it to your project with `stet add PATH_TO_THIS_FOLDER labels/specificity`.

```stet
import labels/specificity { Category, Tree, calibrate }

fn main() {
  tree = Tree([
    Category { name: "animal" },
    Category { name: "cat", parent: "animal" },
    Category { name: "dog", parent: "animal" },
    Category { name: "Norfolk terrier", parent: "dog" },
    Category { name: "Norwich terrier", parent: "dog" },
  ])

  // There's a score for each category, in the order above. Here Norfolk outscores dog.
  Console.print("{tree.reconcile([1.0, 0.1, 0.5, 0.9, 0.2])}")  // [1, 0.1, 0.7, 0.7, 0.2]

  // Choose a threshold that gets at most 5% of the labeled examples wrong.
  examples = [
    tree.example([1.0, 0.1, 0.9, 0.8, 0.1], "Norfolk terrier"),
    tree.example([1.0, 0.1, 0.9, 0.6, 0.3], "Norwich terrier"),
  ]

  report = calibrate(examples, :rate(0.05))
  Console.print("{report.threshold}, with {report.errors} errors")  // 0.6, with 0 errors

  Console.print(tree.answer([1.0, 0.05, 0.95, 0.5, 0.45], report.threshold).name)  // dog
}
```

demo/main.stet is a longer program. `stet build demo/main.stet -o tmp/demo` builds it.

| Call | What it does |
|-|-|
| `Tree(categories)` | Builds a tree from categories in any order. It fails unless they have distinct names and form one tree, whose root isn't hidden. |
| `tree.nodes`, `tree.root`, `tree.position(name)` | Give each category's name, parent and depth, and its place in a list of scores. |
| `tree.reconcile(scores)` | Returns the scores after the smallest squared adjustment that leaves no child above its parent. |
| `tree.answer(scores, threshold)` | Reconciles the scores, and returns the answer's `name`, `position`, `depth` and adjusted `score`. |
| `tree.example(scores, label)` | Makes a labeled example, which lasts for one run and belongs to this tree. Keep its scores and label, to make it again. |
| `evaluate(examples, threshold)` | Reports the number of `errors`, and the `total_depth` of the answers, which is an i128. |
| `calibrate(examples, allowance)` | Reports on the lowest threshold within `:errors(count)` or `:rate(share)`. It fails if there are no examples. |
| `allowance.max_errors(count)` | Returns how many errors an allowance permits among that many examples. |

- **Scores** are any finite numbers, one for every category. They needn't add up to anything. A
  list of the wrong length, or with a NaN or an infinity, is refused.
- **A log probability of negative infinity** is refused too, in a list or in a pair. Leave such
  categories out, and give the rest as pairs, filled by `:highest`, as in
  [Scores for only some categories](#scores-for-only-some-categories).
- **An answer** starts at the root, and moves to the best child for as long as that child's adjusted
  score is *above* the threshold. Any lead is enough, so 0.91 is chosen over 0.90. It stops if the
  best children tie, even if adjusting or filling made the tie. The root needn't clear the
  threshold, but its score is adjusted like any other. So don't give it, or any parent, 0 as a
  placeholder: that pulls its children down, and can make them tie. Leave it out instead, as in
  [Scores for only some categories](#scores-for-only-some-categories). To keep a category from being
  an answer, see [Hiding a category](#hiding-a-category).
- **Examples last for one run, and belong to the tree that made them.** Each holds just one path of
  that tree, so it takes little memory, but it can't be saved. Keep your categories, and each
  example's label and scores, or its label, pairs and filling. You need them to calibrate in a later
  run, or after any change to the tree.
- **An error** is an answer that's neither the label nor one of its ancestors.
- **The chosen threshold** is negative infinity if even the deepest answers are within the
  allowance. To keep it for a later run, see [Saving a threshold](#saving-a-threshold). The
  allowance holds for the examples that you gave. With few of them, new inputs can do much worse, as
  in [How many examples you need](#how-many-examples-you-need).
- **A threshold that's NaN, a rate outside 0 to 1, or a count of errors outside 0 to 2^56, panics.**
  Check one that comes from outside with `Threshold.of(number)`, `Rate.of(number)` or
  `Size.of(number)`, which return none for those.

Reconciling n scores takes O(n log² n) time at worst. On a typical machine, that's about 0.2 ms for
1,400 categories and 50 ms for 200,000.

## How many examples you need
These figures come from a simulation, and not from a real classifier, so yours will differ. For each
row, 1,000 thresholds were chosen with `:rate(0.05)`, each from its own examples, and then tried on
100,000 new inputs.

| Examples | Thresholds over 5% on new inputs | Average error | 1 in 20 was worse than | Worst |
|-:|-:|-:|-:|-:|
| 20 | 723 of 1,000 | 9.5% | 22.1% | 29.9% |
| 100 | 593 of 1,000 | 5.9% | 10.0% | 15.5% |
| 1,000 | 536 of 1,000 | 5.1% | 6.2% | 7.1% |

More examples make a miss smaller, but about half of the thresholds still go over. If you need to
stay under a rate, ask for a lower one, and check the threshold with `evaluate` on examples that it
wasn't chosen from.

test/simulated_error_rates.stet is the simulation. Its classifier returns the best five of 64 leaves, in a
tree of 85 categories, and the rest are filled in by `:sum`.

## Saving a threshold
Write a threshold with `json.encode`, and read it with `json.decode<Threshold>`. That gives back the
same number, and so the same answers. Reading fails if the text isn't a threshold.

```stet
import json
import labels/specificity { Category, Threshold, Tree, calibrate }

fn main() {
  tree = Tree([
    Category { name: "animal" },
    Category { name: "cat", parent: "animal" },
    Category { name: "dog", parent: "animal" },
  ])

  for label in ["cat", "dog"] {
    report = calibrate([tree.example([1.0, 0.25, 1.0 / 3.0], label)], :errors(0))

    // This is 0.3333333333333333 for cat, and "-Infinity", with its quotes, for dog.
    saved = json.encode(report.threshold)
    threshold = json.decode<Threshold>(saved)
    Console.print("{saved} reads back: {threshold == report.threshold}")  // true both times
  }
}
```

- **You may round a threshold up, but never down.** A chosen threshold is exactly the score of a
  mistake that it has to prevent, and many examples can share that score. So 0.3333333333333333 can
  make no errors in 100, where 0.333333 makes 66. Rounding up, to 0.333334, stays within the
  allowance, though some answers may get broader. Up means higher, so -0.6667 can become -0.66.
  `to_fixed` rounds to the nearest, which may be down.
- **Don't read one with `to_float`.** A chosen threshold can be negative infinity, which prints as
  `-Infinity`, and `to_float` refuses that.

## Scores for only some categories
If your classifier scores only the leaves, or returns only its best few labels, give just those, as
pairs of a name and a score in any order. Choose `:highest` to fill in the rest if they're separate
confidences or log probabilities, or `:sum` if they're probabilities or votes.

```stet
import labels/specificity { Category, Tree, calibrate }

fn main() {
  tree = Tree([
    Category { name: "animal" },
    Category { name: "cat", parent: "animal" },
    Category { name: "dog", parent: "animal" },
    Category { name: "Norfolk terrier", parent: "dog" },
    Category { name: "Norwich terrier", parent: "dog" },
  ])

  pairs: List<(Text, F64)> = [("Norwich terrier", 0.375), ("Norfolk terrier", 0.5)]
  scores = tree.reconcile_partial(pairs, :sum)
  Console.print("{scores}")  // [some(0.875), none, some(0.875), some(0.5), some(0.375)]

  report = calibrate([tree.example_partial(pairs, :sum, "Norwich terrier")], :errors(0))
  answer = tree.answer_partial(pairs, :sum, report.threshold)
  Console.print("{answer.name}, at {report.threshold}")  // dog, at 0.5
}
```

| Call | What it does |
|-|-|
| `tree.reconcile_partial(pairs, filling)` | Adjusts the given scores, and fills in the rest. It returns an `F64?` for each category, in the tree's order. |
| `tree.answer_partial(pairs, filling, threshold)` | Reconciles the pairs, and descends as `answer` does. |
| `tree.example_partial(pairs, filling, label)` | Makes a labeled example, which can be mixed with this tree's others. |

- **Only your scores are adjusted,** by the smallest squared adjustment that leaves none above that
  of a given ancestor. Filling in comes afterward, and doesn't change them.
- **A category with nothing given at or below it** has `none` for its score. It's never an answer
  and never makes a tie, but it can be a label.
- **Any other that you left out** gets the highest, or the sum, of the adjusted scores of its
  nearest given descendants: those with no given category between it and them.
- **A sum** is exact, and then rounded once, with a tie going to the even float. It's cut down to
  the adjusted score of the nearest given ancestor, or with no such ancestor, to the largest float.
- **A refusal** is a `PairError`: `:no_pairs`, or `:unknown_name`, `:given_twice`, `:not_finite` or
  `:below_zero` with the name. Only `:sum` refuses a score below zero.

The time for an answer or an example goes by the categories that you give and their ancestors,
however many others there are. On 200,000 categories, that's under 0.01 ms for five pairs that are
eight levels down, and about 100 ms for all the leaves. `reconcile_partial` returns an entry for
every category, so its time goes by the size of the tree too.

## Hiding a category
A category such as "placental mammal" can help to organize the scores, and still be no use as an
answer. Mark it with `hidden: true`.

```stet
import labels/specificity { Category, Tree }

fn main() {
  tree = Tree([
    Category { name: "animal" },
    Category { name: "placental mammal", parent: "animal", hidden: true },
    Category { name: "cat", parent: "placental mammal" },
    Category { name: "dog", parent: "placental mammal" },
  ])

  Console.print("{tree.hidden}")  // [false, true, false, false]

  scores = [1.0, 0.9, 0.3, 0.6]
  Console.print(tree.answer(scores, 0.5).name)  // dog
  Console.print(tree.answer(scores, 0.8).name)  // animal
}
```

- **When you change what's hidden, make your examples and choose the threshold again.** An old
  example still goes by the old tree, so it can report an error that the new tree doesn't make, or
  miss one that it does.
- **Any category but the root can be hidden,** even a leaf. That doesn't hide its descendants. A
  hidden root is refused with the `TreeError` `:hidden_root`, which has its name.
- **`tree.hidden`** has a Bool for each category, in the tree's order.
- **A hidden category** takes a score, is adjusted or filled in, and competes with its siblings like
  any other. The descent passes through it, and it can be an example's label.
- **An answer that would be hidden** is its nearest visible ancestor instead, with that one's name,
  position, depth and score. That goes for pairs too. Depth counts every level, hidden or not.
- **Reports and the chosen threshold** go by those answers. So a wrong turn into a hidden category
  is no error until the answer reaches a visible category below it.

## What's proved
These hold for every input, on the floats themselves and with no tolerance.
- Every call ends, and none panics, so your own program can use the package under `must not panic`
  and `must terminate`. But your code does panic if it passes a NaN threshold, or an allowance
  that's out of range.
- Categories are accepted if their names differ, there's one root and it isn't hidden, every parent
  is listed, and no category is its own ancestor. Any others are refused, for a reason that's true.
- A tree that's accepted has the names, parents and hidden marks that were given, one root, and no
  cycle.
- Any list with one finite score for each category is accepted, and no other is. When scores or a
  label are refused, the reason is true.
- After adjustment, no child outscores its parent.
- The adjustment is the smallest: no consistent list of finite floats is nearer to the scores, by the
  exact sum of squared differences.
- If the scores were already consistent, they come back bit for bit. Where only some conflict, one
  that conflicts with no ancestor or descendant keeps its value.
- The answer is the deepest visible category that the evidence supports. A category is supported if
  each step from the root down to it clears the threshold and outscores its siblings.
- Raising the threshold gives the same answer or one of its ancestors.
- A report's errors and depths are exact, with an ancestor counted as correct. They go by the
  answers of the tree that made each example, so make your examples again if you change what's
  hidden.
- On the examples that you gave, the chosen threshold makes no more errors than are allowed. No
  other threshold within the allowance is lower, or gives any example a deeper answer.
- The share of errors that a rate allows is within that rate, and one more error wouldn't be. The
  share is worked out in floats. With up to four decimal places in the rate, and up to 4 billion
  examples, rounding never allows a share that's over the rate, or rules out one that's under it.

With scores for only some categories, these hold for either filling.
- Pairs are accepted if there's at least one, their names are known and differ, and their scores are
  finite and, for a sum, not below zero. Any others are refused, for a reason that's true.
- Your scores get the smallest adjustment that leaves none above a given ancestor's. The categories
  that you left out don't count toward its size. If your scores already agreed, they come back bit
  for bit.
- Accepted pairs that name every category reconcile to what the whole list does, bit for bit.
- A category that you left out has no score if it has no given descendant. Otherwise it has the
  highest of its nearest given descendants' adjusted scores, or their exact sum, rounded to a
  nearest float and cut down as described above.
- Every category with a score is the root, or has a parent that scores at least as much.
- An answer always has a score.
- The rules above on the answer, raising the threshold, reports and the chosen threshold hold too,
  even if you mix examples from pairs and from whole lists.

All of those hold whichever categories are hidden. So do these, for whole lists and for pairs.
- A hidden category is never an answer.
- Hiding categories, or more of them, leaves every reconciled score the same, bit for bit. At the
  same threshold, it changes an answer only if that's now hidden, and then to its nearest visible
  ancestor.

The proofs stop at these points.
- They assume the claims of Stet's standard library and of its big integers, and that some unproved
  library code works as its authors say.
- A call can still run out of memory.
- The rules on the smallest adjustment and on sums take each float's value from its bits, by `exact`
  in floats.stet. It's proved that this keeps the floats in order, but only tested that it gives
  their IEEE 754 values.

## What's only tested
- That each adjusted score is the optimum over the real numbers, rounded once, with a tie going to
  the even float. It's compared, with no tolerance, with an exhaustive search on trees of up to 7
  nodes, and with another exact method on trees of up to 200. Where several lists of floats are
  equally near, the proof doesn't say which is returned.
- That the scores in pairs are rounded as a whole list's are, that a sum halfway between two floats
  goes to the even one, and that the order of accepted pairs makes no difference. They're compared,
  with no tolerance, with a slow model on trees of up to 40 nodes.
- That a rate allows a share that's exactly equal to it, as 0.29 does 29 errors in 100, in spite of
  rounding.
- That a threshold that's saved as JSON is read back bit for bit, and that a chosen one stays within
  its allowance when it's rounded up.
- That `max_errors` is quick, however many examples there are.
- That the time for an answer or an example from pairs doesn't go by the other categories.
  test/speed_ignores_unscored.stet compares it before and after adding nearly 200,000 of them, and
  test/speed_in_bulk.stet makes 50,000 calls at a time.
- That skipping those categories changes no bit of a result, even the sign of a zero. The proved
  rules hold all the same.
- That the order of the categories doesn't change an answer.
- That any other fault in the categories is reported before a hidden root.

test/large_inputs.stet also checks, with no tolerance, that the built code's adjustment is the smallest on
trees of 200,000 nodes. It gives those trees pairs too, for all their leaves and for every second
category, with a limit of two seconds a call, and checks their answers with most levels hidden. The
times above are measured by the scripts in test/, and aren't proved.

`sh slow/as_a_dependency.sh` adds the package to a new program, and proves and runs this page's
examples there. That takes about two minutes with an empty cache, so .ci/run leaves it out.
