// Lemmas about cycles among the categories.

part of specificity

// A climb with as many steps as there are nodes has passed some node twice, and has gone around the
// same cycle ever since.
proof fn long_climb_ends_on_cycle(parents: [Size?], trail: [Size], end: Size) {
  require trail.size == parents.size, end < parents.size, climbs_to(end, trail, parents)

  claim is_own_ancestor(parents, end)

  if trail.find(end) is some(at) {
    climb_follows_the_trail(parents, trail, end, at, trail.size - at)
  } else {
    // Any repeat would have brought the climb back to its end, so the trail has every node.
    prove trail.all_distinct(node => Int(node))
    pigeonhole_in_range(trail, node => Int(node), 0, parents.size)
  }
}

proof fn climb_follows_the_trail(parents: [Size?], trail: [Size], end: Size, at: Int, steps: Int) {
  require climbs_to(end, trail, parents), 0 <= at < trail.size, 0 <= steps <= trail.size - at
  decreases steps

  claim end_of_climb(parents, trail[at], steps) == Int(trail.get(at + steps) else end)

  if steps > 0 { climb_follows_the_trail(parents, trail, end, at, steps - 1) }
}

proof fn depths_rule_out_cycles(parents: [Size?], depths: [Size]) {
  require depths_fit(depths, parents)

  claim every node in 0..parents.size {
    every steps in 1..=parents.size { end_of_climb(parents, node, steps) != node }
  } by {
    each_step_climbs_a_level(parents, depths, node, steps)
  }
}

proof fn each_step_climbs_a_level(parents: [Size?], depths: [Size], node: Int, steps: Int) {
  require depths_fit(depths, parents), 0 <= node < parents.size, steps >= 0
  decreases steps

  claim if end_of_climb(parents, node, steps) is some(above) {
    0 <= above < depths.size and depths[above] == depths[node] - steps
  }

  if steps > 0 { each_step_climbs_a_level(parents, depths, node, steps - 1) }
}

spec fn depths_fit(depths: [Size], parents: [Size?]) -> Bool {
  depths.size == parents.size and every at, parent in parents {
    if parent is some(above) { above < depths.size and depths[at] == depths[above] + 1 }
  }
}
