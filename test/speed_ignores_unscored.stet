// Checks that the categories with no score at or below them add next to nothing to the time for
// pairs. It draws a small tree and pairs, and times each call before and after a great many other
// categories are hung from that tree.

import random
import specificity { Filling, Tree }
import ./support { large_tree, verify }
import ./trees { grow_tree, hiding_where }

// Noise stays well under this, and even one quick pass over the large tree is far above it.
const most_slowdown = 10

type Shape = chain | star | binary | comb | scattered
type Call = answer | example | refusal

// The parent of one of the other categories, which come after the small tree's.
fn Shape.parent_of(self, at: Int, small_size: Int, edit rng: random.Rng) -> Int {
  if at == small_size { return rng.below(small_size) }
  match self {
    :chain => at - 1
    :star => rng.below(small_size)
    :binary => (at - 1) / 2
    :comb => (at - 1) / 2 * 2
    :scattered => rng.below(at)
  }
}

// Takes the best of several short runs, so that a busy machine doesn't count.
fn time_of(call: Call, tree: Tree, pairs: [(Text, F64)], filling: Filling, label: Str) -> Duration {
  with_repeat = pairs + pairs[..1]
  times = List.filled_by(15, _ => {
    start = Clock.monotonic()
    for _ in 0..20 {
      match call {
        :answer => verify(tree.answer_partial(pairs, filling, 0.0).score >= 0.0, "a score")
        :example =>
          verify(tree.example_partial(pairs, filling, label).depth_at(9.0) == 0, "a depth")
        :refusal => {
          _ = tree.answer_partial(with_repeat, filling, 0.0) catch :given_twice(_) { continue }
          verify(false, "a repeated name")
        }
      }
    }

    Clock.monotonic() - start
  })

  times.min() else panic("there's a run")
}

fn compare(shape: Shape, hidden_share: F64, edit rng: random.Rng) {
  size = rng.between(20, 40)
  parents = List.filled_by(size, at => rng.below(max(at, 1)))
  is_hidden = List.filled_by(large_tree, depth => depth > 0 and rng.chance(hidden_share))
  small = hiding_where(grow_tree(size, at => parents[at]), node => is_hidden[node.depth])
  large = hiding_where(
    grow_tree(large_tree, at => parents.get(at) else shape.parent_of(at, size, edit rng)),
    node => is_hidden[node.depth],
  )

  pairs = rng.sample(small.nodes, rng.between(1, 8)).map(node => (node.name, rng.float()))
  label = "{rng.between(large_tree / 2, large_tree - 1)}"
  for filling in Filling.all {
    for call in Call.all {
      before = time_of(call, small, pairs, filling, "0")
      after = time_of(call, large, pairs, filling, label)
      summary = "{call.name} by {filling.name}, {shape.name}: {before} became {after}"
      Console.print(summary)
      verify(after <= before * most_slowdown, summary)
    }
  }
}

fn main() {
  var rng = random.new(1)
  for shape in Shape.all {
    for hidden_share in [0.0, 0.5, 1.0] { compare(shape, hidden_share, edit rng) }
  }
}
