// Checks that an adjustment is the smallest, in exact arithmetic and in one pass over the tree. It
// shares no code with the package.
//
// The squared distance is convex in each score. So if any consistent floats are nearer than these,
// then so are some that differ only by moving a connected group of equal scores to the next float.

import big { Integer }
import specificity { Tree }

pub type Flaw = outscores_parent(Int) | should_be_higher(Int) | should_be_lower(Int)

// Returns a node at which `adjusted` isn't the nearest consistent list to `scores`, if there's one.
pub fn find_flaw(tree: Tree, scores: [F64], adjusted: [F64]) -> Flaw? {
  // A node that moves up may bring any of the children that are level with it. One that moves down
  // has to bring them all.
  var gain_up = gains_toward(F64.max_value(), scores, adjusted)
  var gain_down = gains_toward(-F64.max_value(), scores, adjusted)
  deepest_first =
    List.filled_by(scores.size, node => node).sorted_by(node => -tree.nodes[node].depth)
  for node in deepest_first {
    if gain_down[node].sign() > 0 { return :should_be_lower(node) }
    if tree.nodes[node].parent is some(parent) and adjusted[node] >= adjusted[parent] {
      if adjusted[node] > adjusted[parent] { return :outscores_parent(node) }
      gain_down[parent] = gain_down[parent].add(gain_down[node])
      if gain_up[node].sign() > 0 { gain_up[parent] = gain_up[parent].add(gain_up[node]) }
    } else if gain_up[node].sign() > 0 {
      return :should_be_higher(node)
    }
  }

  none
}

// How much each squared difference would shrink if its adjusted score moved to the next float,
// divided by the length of that step.
fn gains_toward(end: F64, scores: [F64], adjusted: [F64]) -> List<Integer> {
  List.filled_by(scores.size, node => {
    here = exactly(adjusted[node])
    next = exactly(adjusted[node].nextafter(end))
    exactly(scores[node]).mul_int(2).sub(here).sub(next).mul_int(next.compare(here))
  })
}

// Returns the number times 2^1200, which is always whole.
pub fn exactly(number: F64) -> Integer {
  (fraction, exponent) = number.frexp()
  digits = Integer.from_float(fraction.ldexp(53)) else panic("a score is finite")
  digits.shl(1200 + exponent - 53)
}
