// A program that uses the package. It chooses a threshold from a few labeled photos, and then
// names what's in some new ones.

import specificity { Category, Tree, calibrate }

fn main() {
  tree = Tree([
    Category { name: "animal" },
    Category { name: "cat", parent: "animal" },
    Category { name: "dog", parent: "animal" },
    Category { name: "beagle", parent: "dog" },
    Category { name: "terrier", parent: "dog" },
    Category { name: "Norfolk terrier", parent: "terrier" },
    Category { name: "Norwich terrier", parent: "terrier" },
  ])

  // Each photo has a score for each category, in the order above.
  examples = [
    tree.example([1.0, 0.02, 0.98, 0.05, 0.90, 0.85, 0.05], "Norfolk terrier"),
    tree.example([1.0, 0.05, 0.95, 0.10, 0.85, 0.55, 0.30], "Norwich terrier"),
    tree.example([1.0, 0.10, 0.90, 0.40, 0.50, 0.30, 0.20], "beagle"),
    tree.example([1.0, 0.90, 0.10, 0.05, 0.05, 0.02, 0.03], "cat"),
    tree.example([1.0, 0.25, 0.75, 0.60, 0.15, 0.10, 0.05], "cat"),
  ]

  report = calibrate(examples, :rate(0.2))
  Console.print("Threshold {report.threshold} gets {report.errors} of {report.examples} wrong.")

  for (photo, scores) in [
    ("A clear photo", [1.0, 0.01, 0.99, 0.04, 0.95, 0.05, 0.90]),
    ("Torn between terriers", [1.0, 0.02, 0.98, 0.08, 0.90, 0.46, 0.44]),
    ("Torn between dogs", [1.0, 0.05, 0.95, 0.45, 0.50, 0.25, 0.25]),
    ("More beagle than dog", [1.0, 0.30, 0.50, 0.90, 0.10, 0.05, 0.05]),
    ("A blur", [1.0, 0.48, 0.52, 0.30, 0.22, 0.11, 0.11]),
  ] {
    answer = tree.answer(scores, report.threshold)
    Console.print("{photo}: {answer.name} ({answer.score.to_fixed(2)})")
  }
}
