// Finds each node's depth from the parents that were given, or else a cycle among them.

part of specificity

data Cycle { through: Size }

// Climbs from each node to one whose depth is known, and fills in the depths on the way back down.
// Each node is climbed through once, however deep the tree is.
fn depths_below(root: Size, parents: [Size?]) -> List<Size> fails Cycle {
  proved require root < parents.size and every at, parent in parents {
    (parent is none) == (at == root) and if parent is some(above) { above < parents.size }
  }

  claim if fails Cycle { through } { is_own_ancestor(parents, through) }
  claim if succeeds { result.size == parents.size and result[root] == 0 }
  claim if succeeds {
    every at, parent in parents {
      if parent is some(above) { result[at] == result[above] + 1 }
    }
  }

  var depths = List<Size?>.filled(parents.size, none), trail = List<Size>()
  depths[root] = 0
  for start in 0..parents.size {
    invariant trail.is_empty() and known_depths_fit(depths, parents, root)
    invariant are_counted(depths) and every earlier in 0..start { depths[earlier] is not none }

    var node: Size = start
    while depths[node] is none {
      invariant node < parents.size and climbs_to(node, trail, parents)

      invariant (trail.first() else node) == start

      // A climb that's longer than the tree is large has been going around a cycle.
      if trail.size >= parents.size {
        proof long_climb_ends_on_cycle(parents, trail, node)
        fail Cycle { through: node }
      }

      trail.push(node)
      node = parents[node] else never
    }

    while trail.pop() is some(below) {
      invariant node < parents.size and climbs_to(node, trail, parents)
      invariant (trail.first() else node) == start and depths[node] is not none
      invariant are_counted(depths) and every earlier in 0..start { depths[earlier] is not none }

      depths[below] = 1 + (depths[node] else never)
      node = below
    }
  }

  depths.map(depth => depth else never)
}

// Whether a climb from the node comes back to it. That can only happen before there's a `Tree`.
spec fn is_own_ancestor(parents: [Size?], node: Int) -> Bool {
  0 <= node < parents.size
    and any steps in 1..=parents.size { end_of_climb(parents, node, steps) == node }
}

// The node that's so many steps up, unless the climb runs out of parents.
spec fn end_of_climb(parents: [Size?], node: Int, steps: Int) -> Int? {
  if steps <= 0 { return node }
  below = try end_of_climb(parents, node, steps - 1)
  if 0 <= below < parents.size and parents[below] is some(parent) { Int(parent) } else { none }
}

spec fn climbs_to(end: Int, trail: [Size], parents: [Size?]) -> Bool {
  every at, node in trail {
    node < parents.size
      and parents[node] is some(above)
      and above == if at + 1 < trail.size { trail[at + 1] } else { end }
  }
}

// Whether each known depth is less than the number that are known, which keeps them in range.
spec fn are_counted(depths: [Size?]) -> Bool {
  every known in depths {
    if known is some(depth) { depth < depths.count(other => other is not none) }
  }
}

spec fn known_depths_fit(depths: [Size?], parents: [Size?], root: Int) -> Bool {
  depths.size == parents.size
    and 0 <= root < depths.size
    and depths[root] == 0
    and every at, parent in parents {
      if parent is some(above) and depths[at] is some(depth) {
        above < depths.size and depths[above] is some(higher) and depth == higher + 1
      }
    }
}
