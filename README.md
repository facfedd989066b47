# How Specific an Answer

A classifier may be torn between two kinds of terrier, and still be sure that it sees a dog. This
Stet package takes a category tree and scores for all or some of its categories, makes the scores
agree across levels, and answers with the most specific label that they support. Given labeled
examples, it also chooses how much evidence to ask for.

## Getting started
Add the package to your project with `stet add PATH_TO_THIS_FOLDER labels/specificity`. Then build a
tree of your categories, choose a threshold from labeled examples, and ask for answers at that
threshold. This program does all three, with just one example.

```stet
import labels/specificity { Category, Tree, calibrate }

fn main() {
  tree = Tree([
    Category { name: "animal" },
    Category { name: "cat", parent: "animal" },
    Category { name: "dog", parent: "animal" },
    Category { name: "Norfolk terrier", parent: "dog" },
    Category { name: "Norwich terrier", parent: "dog" },
  ])

  // The classifier scored just the terriers. Their ancestors get the sum, and cat gets no score.
  pairs: List<(Text, F64)> = [("Norwich terrier", 0.375), ("Norfolk terrier", 0.5)]
  scores = tree.reconcile_partial(pairs, :sum)
  Console.print("{scores}")  // [some(0.875), none, some(0.875), some(0.5), some(0.375)]

  // It was really a Norwich terrier. Choose a threshold that makes no error on that example.
  report = calibrate([tree.example_partial(pairs, :sum, "Norwich terrier")], :errors(0))
  answer = tree.answer_partial(pairs, :sum, report.threshold)
  Console.print("{answer.name}, at {report.threshold}")  // dog, at 0.5
}
```

demo/main.stet is a longer program. `stet build demo/main.stet -o tmp/demo` builds it.

## The calls
| Call | What it does |
|-|-|
| `Tree(categories)` | Builds a tree. |
| `tree.nodes`, `tree.hidden` | Give each category's name, parent and depth, and whether it's hidden. |
| `tree.root`, `tree.position(name)` | Give a category's place in those lists, and in a list of scores. |
| `tree.reconcile_partial(pairs, filling)` | Adjusts the given scores, and fills in the rest. It returns an `F64?` for each category. |
| `tree.reconcile(scores)` | Adjusts a whole list of scores. |
| `tree.answer_partial(pairs, filling, threshold)`, `tree.answer(scores, threshold)` | Reconcile the scores, and return the answer's `name`, `position`, `depth` and reconciled `score`. |
| `tree.example_partial(pairs, filling, label)`, `tree.example(scores, label)` | Make a labeled example. |
| `calibrate(examples, allowance)` | Reports on the lowest threshold within `:errors(count)` or `:rate(share)`. It fails if there are no examples. |
| `evaluate(examples, threshold)` | Reports the number of `errors`, and the `total_depth` of the answers, which is an i128. |
| `allowance.max_errors(count)` | Returns how many errors an allowance permits among that many examples. |

## Building a tree
List your categories in any order. The tree keeps that order, and so does every list of scores.
`Tree` fails with a `TreeError` unless the categories have distinct names and form one tree, whose
root isn't [hidden](#hiding-a-category).

## Giving scores
Scores are any finite numbers, and needn't add up to anything. They may disagree, as when a terrier
outscores dog. Reconciling them makes the smallest squared adjustment that leaves none of your
scores above one that you gave to an ancestor.

### For only some categories
Most classifiers score only the leaves, or return only their best few labels. Give just those, as
pairs of a name and a score in any order. Choose `:highest` to fill in the rest if they're separate
confidences or log probabilities, or `:sum` if they're probabilities or votes.

- **Only your scores are adjusted.** Filling in comes afterward, and doesn't change them.
- **A category with nothing given at or below it** has `none` for its score. It's never an answer
  and never makes a tie, but it can be a label.
- **Any other that you left out** gets the highest, or the sum, of the adjusted scores of its
  nearest given descendants: those with no given category between it and them.
- **A sum** is exact, and then rounded once, with a tie going to the even float. It's cut down to
  the adjusted score of the nearest given ancestor, or with no such ancestor, to the largest float.
- **A refusal** is a `PairError`: `:no_pairs`, or `:unknown_name`, `:given_twice`, `:not_finite` or
  `:below_zero` with the name. Only `:sum` refuses a score below zero.
- **A log probability of negative infinity** is refused, in a pair or in a whole list. Leave such
  categories out, and give the rest as pairs, filled by `:highest`.

### For every category
If your classifier scores every category, you can give a whole list instead. One of the wrong
length, or with a NaN or an infinity, is refused with a `ScoreError`.

```stet
import labels/specificity { Category, Tree, calibrate }

fn main() {
  tree = Tree([
    Category { name: "animal" },
    Category { name: "cat", parent: "animal" },
    Category { name: "dog", parent: "animal" },
    Category { name: "Norfolk terrier", parent: "dog" },
    Category { name: "Norwich terrier", parent: "dog" },
  ])

  // There's a score for each category, in the order above. Here Norfolk outscores dog.
  Console.print("{tree.reconcile([1.0, 0.1, 0.5, 0.9, 0.2])}")  // [1, 0.1, 0.7, 0.7, 0.2]

  // Choose a threshold that gets at most 5% of the labeled examples wrong.
  examples = [
    tree.example([1.0, 0.1, 0.9, 0.8, 0.1], "Norfolk terrier"),
    tree.example([1.0, 0.1, 0.9, 0.6, 0.3], "Norwich terrier"),
  ]

  report = calibrate(examples, :rate(0.05))
  Console.print("{report.threshold}, with {report.errors} errors")  // 0.6, with 0 errors

  Console.print(tree.answer([1.0, 0.05, 0.95, 0.5, 0.45], report.threshold).name)  // dog
}
```

Don't give the root, or any parent, 0 as a placeholder. It's adjusted like any other score, so it
pulls its children down, and can make them tie. Use pairs, and leave it out.

## Getting an answer
An answer starts at the root, and moves to the best child for as long as that child's reconciled
score is *above* the threshold. The root needn't clear the threshold. Any lead is enough, so 0.91 is
chosen over 0.90. The answer stops if the best children tie, even if adjusting or filling made the
tie.

## Choosing a threshold
Make an example from each input whose true label you know, and give them to `calibrate` with the
errors that you'll allow. You can mix examples from pairs and from whole lists.

- **An error** is an answer that's neither the label nor one of its ancestors, so one that's more
  specific than the label is an error too.
- **The chosen threshold** is the lowest that's within the allowance. It's negative infinity if even
  the deepest answers are within it.
- **Examples last for one run, and belong to the tree that made them.** Each holds just one path of
  that tree, so it takes little memory, but it can't be saved. To calibrate in a later run, keep
  your categories, and each example's label and scores, or its label, pairs and filling. After any
  change to the tree, even to what's hidden, make your examples and choose the threshold again. An
  old example can report an error that the new tree doesn't make, or miss one that it does.
- **A threshold that's NaN, a rate outside 0 to 1, or a count of errors outside 0 to 2^56, panics.**
  Check one that comes from outside with `Threshold.of(number)`, `Rate.of(number)` or
  `Size.of(number)`, which return none for those.

### How many examples you need
The allowance holds for the examples that you gave, with no margin for new inputs. With few
examples, new inputs can do much worse.

These figures come from a simulation, and not from a real classifier, so yours will differ. For each
row, 1,000 thresholds were chosen with `:rate(0.05)`, each from its own examples, and then tried on
100,000 new inputs.

| Examples | Thresholds over 5% on new inputs | Average error | 1 in 20 was worse than | Worst |
|-:|-:|-:|-:|-:|
| 20 | 723 of 1,000 | 9.5% | 22.1% | 29.9% |
| 100 | 593 of 1,000 | 5.9% | 10.0% | 15.5% |
| 1,000 | 536 of 1,000 | 5.1% | 6.2% | 7.1% |

More examples make a miss smaller, but about half of the thresholds still go over. If you need to
stay under a rate, ask for a lower one, and check the threshold with `evaluate` on examples that it
wasn't chosen from.

test/simulated_error_rates.stet is the simulation. Its classifier returns the best five of 64
leaves, in a tree of 85 categories, and the rest are filled in by `:sum`.

## Saving a threshold
Write a threshold with `json.encode`, and read it with `json.decode<Threshold>`. That gives back the
same number, and so the same answers. Reading fails if the text isn't a threshold.

```stet
import json
import labels/specificity { Category, Threshold, Tree, calibrate }

fn main() {
  tree = Tree([
    Category { name: "animal" },
    Category { name: "cat", parent: "animal" },
    Category { name: "dog", parent: "animal" },
  ])

  for label in ["cat", "dog"] {
    report = calibrate([tree.example([1.0, 0.25, 1.0 / 3.0], label)], :errors(0))

    // This is 0.3333333333333333 for cat, and "-Infinity", with its quotes, for dog.
    saved = json.encode(report.threshold)
    threshold = json.decode<Threshold>(saved)
    Console.print("{saved} reads back: {threshold == report.threshold}")  // true both times
  }
}
```

- **You may round a threshold up, but never down.** A chosen threshold is exactly the score of a
  mistake that it has to prevent, and many examples can share that score. So 0.3333333333333333 can
  make no errors in 100, where 0.333333 makes 66. Rounding up, to 0.333334, stays within the
  allowance, though some answers may get broader. Up means higher, so -0.6667 can become -0.66.
  `to_fixed` rounds to the nearest, which may be down.
- **Don't read one with `to_float`.** A chosen threshold can be negative infinity, which prints as
  `-Infinity`, and `to_float` refuses that.

## Hiding a category
A category such as "placental mammal" can help to organize the scores, and still be no use as an
answer. Mark it with `hidden: true`.

```stet
import labels/specificity { Category, Tree }

fn main() {
  tree = Tree([
    Category { name: "animal" },
    Category { name: "placental mammal", parent: "animal", hidden: true },
    Category { name: "cat", parent: "placental mammal" },
    Category { name: "dog", parent: "placental mammal" },
  ])

  Console.print("{tree.hidden}")  // [false, true, false, false]

  scores = [1.0, 0.9, 0.3, 0.6]
  Console.print(tree.answer(scores, 0.5).name)  // dog
  Console.print(tree.answer(scores, 0.8).name)  // animal
}
```

- **Any category but the root can be hidden,** even a leaf. That doesn't hide its descendants. A
  hidden root is refused with the `TreeError` `:hidden_root`, which has its name.
- **A hidden category** takes a score, is adjusted or filled in, and competes with its siblings like
  any other. The descent passes through it, and it can be an example's label.
- **An answer that would be hidden** is its nearest visible ancestor instead, with that one's name,
  position, depth and score. That goes for pairs too. Depth counts every level, hidden or not.
- **Reports and the chosen threshold** go by those answers. So a wrong turn into a hidden category
  is no error until the answer reaches a visible category below it.

## How long it takes
The time for an answer or an example from pairs goes by the categories that you give and their
ancestors, however many others there are. On 200,000 categories and a typical machine, that's under
0.01 ms for five pairs that are eight levels down, and about 100 ms for all the leaves.
`reconcile_partial` returns an entry for every category, so its time goes by the size of the tree
too.

Reconciling a whole list of n scores takes O(n log² n) time at worst. That's about 0.2 ms for 1,400
categories and 50 ms for 200,000.

## What's proved
These hold for every input, on the floats themselves and with no tolerance. Unless a line says
otherwise, it holds for whole lists and for pairs, with either filling, and whatever is hidden.

**Every call**
- Every call ends, and none panics, so your own program can use the package under `must not panic`
  and `must terminate`. But your code does panic if it passes a NaN threshold, or an allowance
  that's out of range.

**Trees**
- Categories are accepted if their names differ, there's one root and it isn't hidden, every parent
  is listed, and no category is its own ancestor. Any others are refused, for a reason that's true.
- A tree that's accepted has the names, parents and hidden marks that were given, one root, and no
  cycle.

**Accepting scores and labels**
- Pairs are accepted if there's at least one, their names are known and differ, and their scores are
  finite and, for a sum, not below zero.
- A whole list is accepted if it has one finite score for each category.
- A label is accepted if it's in the tree.
- Any others are refused, for a reason that's true.

**Reconciled scores**
- Every category with a score is the root, or has a parent that scores at least as much.
- Your scores get the smallest adjustment that leaves none above a given ancestor's. No other finite
  floats that do so are nearer, by the exact sum of squared differences. Categories that pairs leave
  out don't count toward that sum.
- If your scores already agreed, they come back bit for bit.
- In a whole list where only some scores conflict, one that conflicts with no ancestor or descendant
  keeps its value.
- A category that pairs leave out has no score if it has no given descendant. Otherwise it has the
  highest of its nearest given descendants' adjusted scores, or their exact sum, rounded to a
  nearest float and cut down to the nearest given ancestor's adjusted score, or the largest float.
- Accepted pairs that name every category reconcile to what the whole list does, bit for bit.

**Answers**
- The answer is the deepest visible category that the evidence supports. A category is supported if
  each step from the root down to it clears the threshold and outscores its siblings.
- An answer always has a score, and is never a hidden category.
- Raising the threshold gives the same answer or one of its ancestors.

**Reports and chosen thresholds**
- A report's errors and depths are exact, with an ancestor counted as correct. They go by the
  answers of the tree that made each example, even if you mix examples from pairs and whole lists.
- On the examples that you gave, the chosen threshold makes no more errors than are allowed. No
  other threshold within the allowance is lower, or gives any example a deeper answer.
- The share of errors that a rate allows is within that rate, and one more error wouldn't be. The
  share is worked out in floats. With up to four decimal places in the rate, and up to 4 billion
  examples, rounding never allows a share that's over the rate, or rules out one that's under it.

**Hiding**
- Hiding categories, or more of them, leaves every reconciled score the same, bit for bit. At the
  same threshold, it changes an answer only if that's now hidden, and then to its nearest visible
  ancestor.

### Where the proofs stop
- They assume the claims of Stet's standard library and of its big integers, and that some unproved
  library code works as its authors say.
- A call can still run out of memory.
- The rules on the smallest adjustment and on sums take each float's value from its bits, by `exact`
  in floats.stet. It's proved that this keeps the floats in order, but only tested that it gives
  their IEEE 754 values.

## What's only tested
- In a whole list, each adjusted score is the optimum over the real numbers, rounded once, with a
  tie going to the even float. It's compared, with no tolerance, with an exhaustive search on trees
  of up to 7 nodes, and with another exact method on trees of up to 200. Where several lists of
  floats are equally near, the proof doesn't say which is returned.
- The scores in pairs are rounded as a whole list's are, a sum halfway between two floats goes to
  the even one, and the order of accepted pairs makes no difference. They're compared, with no
  tolerance, with a slow model on trees of up to 40 nodes.
- The calls on pairs skip the categories with no score at or below them, and that changes no bit of
  a result, even the sign of a zero. The proved rules don't depend on this test.
- The order of the categories doesn't change an answer.
- Any other fault in the categories is reported before a hidden root.
- A rate allows a share that's exactly equal to it, as 0.29 does 29 errors in 100, in spite of
  rounding.
- A threshold that's saved as JSON is read back bit for bit, and a chosen one stays within its
  allowance when it's rounded up.
- All times are measured, and none is proved. test/speed_ignores_unscored.stet times pairs before
  and after adding nearly 200,000 other categories, and test/speed_in_bulk.stet makes 50,000 calls
  at a time. A test checks that `max_errors` is quick, however many examples there are.

test/large_inputs.stet also checks, with no tolerance, that the built code's adjustment is the
smallest on trees of 200,000 nodes. It gives those trees pairs too, for all their leaves and for
every second category, with a limit of two seconds a call, and checks their answers with most levels
hidden.

`sh slow/as_a_dependency.sh` adds the package to a new program, and proves and runs this page's
examples there. That takes about two minutes with an empty cache, so .ci/run leaves it out.
