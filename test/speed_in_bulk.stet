// Checks that a few pairs on a large tree give the right answers and examples, and quickly.

import specificity { Answer, Example, Filling, Report, Tree, calibrate }
import ./support { large_tree, verify }
import ./trees { grow_tree, hiding }

const best_five: List<(Text, F64)> = [
  ("199999", 0.5),
  ("199998", 0.125),
  ("199995", 0.125),
  ("100000", 0.125),
  ("50000", 0.125),
]

fn verify_answer(answer: Answer, position: Size, depth: Size, score: F64) {
  verify(answer == Answer { name: "{position}", position, depth, score }, "the answer {position}")
}

// Does the work 50,000 times, and fails as soon as that has taken more than a few seconds.
fn in_bulk<E>(title: Str, work: fn() fails E) {
  start = Clock.monotonic()
  for done in 0..50_000 {
    work()
    verify(Clock.monotonic() - start < 5s, "only {done} {title} in 5 seconds")
  }

  Console.print("50,000 {title}: {(Clock.monotonic() - start).ms()} ms")
}

fn five_children_each() {
  tree = grow_tree(large_tree, at => (at - 1) / 5)
  verify_answer(tree.answer_partial(best_five, :sum, 0.25), 199_999, depth: 8, score: 0.5)
  verify_answer(tree.answer_partial(best_five, :sum, 0.5), 39_999, depth: 7, score: 0.625)
  verify_answer(tree.answer_partial(best_five, :sum, 0.625), 7999, depth: 6, score: 0.75)
  verify_answer(tree.answer_partial(best_five, :highest, 0.5), 0, depth: 0, score: 0.5)

  var examples = List<Example>()
  in_bulk("examples", () => examples.push(tree.example_partial(best_five, :sum, "199998")))
  expected = Report { threshold: 0.5, examples: 50_000, errors: 0, total_depth: 350_000 }
  verify(calibrate(examples, :errors(0)) == expected, "the calibration")

  one_hidden = hiding(tree, ["39999"])
  verify_answer(one_hidden.answer_partial(best_five, :sum, 0.5), 7999, depth: 6, score: 0.75)
  report = calibrate([one_hidden.example_partial(best_five, :sum, "199995")], :errors(0))
  verify(report == Report { threshold: 0.5, examples: 1, errors: 0, total_depth: 6 }, "hiding")
}

fn all_under_the_root() {
  tree = grow_tree(large_tree, _ => 0)
  for filling in Filling.all {
    in_bulk("answers by {filling.name}", () => {
      verify_answer(tree.answer_partial(best_five, filling, 0.25), 199_999, depth: 1, score: 0.5)
    })
  }
}

fn main() {
  five_children_each()
  all_under_the_root()
}
