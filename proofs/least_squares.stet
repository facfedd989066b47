// Why the pools' levels give the smallest adjustment.
//
// Take any consistent scores. Their squared distance is a constant plus a cost for each node. As
// the nodes are pooled from the leaves up, each one's cost is replaced by that of its pools under
// its parent's score. That never raises the sum, and it keeps the sum exact if the node is at its
// level, capped by its parent. In the end only a constant is left. So no consistent scores are
// nearer than that constant, and the capped levels are just that near.

part of specificity

// Which nodes have been pooled, and the part of the distance that no choice of scores can change.
spec data Progress { is_done: List<Bool>, constant: Int }

spec fn no_progress(scores: [F64?]) -> Progress {
  Progress {
    is_done: scores.map(_ => false),
    constant: range_list(0, scores.size).sum(at => own_square(scores[at])),
  }
}

spec fn own_square(given: F64?) -> Int {
  if given is some(score) { exact(score) * exact(score) } else { 0 }
}

// A node that wasn't given a score costs nothing itself, but still holds down the pools below it.
spec fn node_cost(given: F64?, below: [Pool], value: Int) -> Int {
  if given is some(score) { subtree_cost(score, below, value) } else { cost_under(value, below) }
}

// Nothing holds the root's pools down, so their cost is a constant.
spec fn Progress.after(self, nodes: [Node], node: Int, pools: [Pool]) -> Progress {
  require 0 <= node < nodes.size, @is_done.size == nodes.size

  settled = if nodes[node].parent is none { cost_under(exact(largest_score), pools) } else { 0 }
  Progress { is_done: @is_done.with_item_at(node, true), constant: @constant + settled }
}

// What each node that's still to be pooled costs at these values, with the pools that hang from it.
spec fn open_costs(is_done: [Bool], scores: [F64?], heaps: [Heap<Pool>], values: [F64]) -> [Int] {
  require is_done.size == scores.size, heaps.size == scores.size, values.size == scores.size

  range_list(0, scores.size).map(node => {
    if is_done[node] {
      0
    } else {
      node_cost(scores[node], heaps[node].items(), exact(values[node]))
    }
  })
}

spec fn accounts_for_distance(
  progress: Progress,
  nodes: [Node],
  scores: [F64?],
  levels: [F64],
  heaps: [Heap<Pool>],
) -> Bool {
  opaque

  every values: List<F64> { accounts_for(values, progress, nodes, scores, levels, heaps) }
}

spec fn accounts_for(
  values: [F64],
  progress: Progress,
  nodes: [Node],
  scores: [F64?],
  levels: [F64],
  heaps: [Heap<Pool>],
) -> Bool {
  if progress.is_done.size != nodes.size or scores.size != nodes.size or heaps.size != nodes.size {
    return false
  }

  if not are_scores(nodes, values) or not is_consistent(nodes, values) { return true }
  least = progress.constant + open_costs(progress.is_done, scores, heaps, values).sum()
  is_at_levels = every node, is_done in progress.is_done {
    if is_done { is_capped(nodes, levels, values, node) }
  }

  least <= squared_change(scores, values)
    and (not is_at_levels or least == squared_change(scores, values))
}

proof fn accounting_starts(nodes: [Node], scores: [F64?], levels: [F64], heaps: [Heap<Pool>]) {
  require scores.size == nodes.size,
    heaps.size == nodes.size,
    every heap in heaps { heap.size == 0 }

  claim accounts_for_distance(no_progress(scores), nodes, scores, levels, heaps)

  prove every values: List<F64> {
    accounts_for(values, no_progress(scores), nodes, scores, levels, heaps)
  } by {
    if values.size == nodes.size {
      costs = open_costs(no_progress(scores).is_done, scores, heaps, values)
      prove every at in 0..scores.size {
        squared_move(scores[at], values[at]) == own_square(scores[at]) + costs[at]
      } by {
        unfold cost_under(exact(values[at]), heaps[at].items())
        if scores[at] is some(score) { unfold cost(exact(score), 1, exact(values[at])) }
      }

      squares_expand(scores, values, costs, scores.size)
    }
  }
}

proof fn squares_expand(a: [F64?], b: [F64], costs: [Int], size: Int) {
  require 0 <= size <= a.size, b.size == a.size, costs.size == a.size
  require every at in 0..a.size { squared_move(a[at], b[at]) == own_square(a[at]) + costs[at] }
  decreases size

  claim range_list(0, size).sum(at => squared_move(a[at], b[at]))
    == range_list(0, size).sum(at => own_square(a[at])) + costs[..size].sum()

  if size > 0 { squares_expand(a, b, costs, size - 1) }
}

proof fn accounting_goes_on(
  progress: Progress,
  nodes: [Node],
  scores: [F64?],
  levels: [F64],
  before: [Heap<Pool>],
  node: Int,
  level: Finite,
  pools: [Pool],
  after: [Heap<Pool>],
) {
  require accounts_for_distance(progress, nodes, scores, levels, before)
  require progress.is_done.size == nodes.size, scores.size == nodes.size, levels.size == nodes.size
  require before.size == nodes.size, after.size == nodes.size, 0 <= node < nodes.size
  require not progress.is_done[node], is_passed_up(scores[node], before[node].items(), level, pools)
  require if nodes[node].parent is some(parent) {
    parent < nodes.size
      and parent != node
      and not progress.is_done[parent]
      and is_permutation(after[parent].items(), before[parent].items() + pools)
  }

  require every other in 0..nodes.size {
    other == node or nodes[node].parent == other or identical(after[other], before[other])
  }

  claim accounts_for_distance(
    progress.after(nodes, node, pools),
    nodes,
    scores,
    levels.with_item_at(node, level),
    after,
  )

  next = progress.after(nodes, node, pools)
  next_levels = levels.with_item_at(node, level)
  prove every values: List<F64> {
    accounts_for(values, next, nodes, scores, next_levels, after)
  } by {
    if are_scores(nodes, values) and is_consistent(nodes, values) {
      cap = cap_of(nodes, values, node)
      costs = open_costs(progress.is_done, scores, before, values)
      next_costs = open_costs(next.is_done, scores, after, values)
      passed_up = cost_under(exact(cap), pools)
      if nodes[node].parent is some(parent) {
        costs_of_heaps_add(exact(cap), before[parent].items(), pools, after[parent].items())
        prove next_costs
          == costs.with_item_at(node, 0).with_item_at(parent, costs[parent] + passed_up)
      } else {
        prove next_costs == costs.with_item_at(node, 0)
      }

      // The node's own cost has been replaced by that of the pools that it passes up.
      prove next.constant + next_costs.sum()
        == progress.constant + costs.sum() - costs[node] + passed_up
      pools_stand_for_node(scores[node], before[node].items(), level, pools, values[node], cap)
    }
  }
}

// Whether `pools` are what a node passes up to its parent.
spec fn is_passed_up(given: F64?, below: [Pool], level: F64, pools: [Pool]) -> Bool {
  match given {
    some(score) => is_pooled(score, below, level, pools)
    none => level == largest_score and identical(pools, below)
  }
}

proof fn pools_stand_for_node(
  given: F64?,
  below: [Pool],
  level: Finite,
  pools: [Pool],
  value: Finite,
  cap: Finite,
) {
  require is_passed_up(given, below, level, pools), value <= cap

  claim cost_under(exact(cap), pools) <= node_cost(given, below, exact(value))
  claim if value == (if level > cap { cap } else { level }) {
    cost_under(exact(cap), pools) == node_cost(given, below, exact(value))
  }

  if given is some(score) { unfold is_pooled(score, below, level, pools) }
  floats.values_are_in_order(value, level)
  higher_cap_costs_no_more(pools, value, exact(cap))
}

proof fn higher_cap_costs_no_more(pools: [Pool], low: Finite, high: Int) {
  require exact(low) <= high

  claim cost_under(high, pools) <= cost_under(exact(low), pools)

  prove every pool in pools {
    pool.cost_at(min(exact(pool.level), high)) <= pool.cost_at(min(exact(pool.level), exact(low)))
  } by {
    if exact(low) < exact(pool.level) {
      level_is_cheapest(pool, low)
      midpoint_decides(pool.total(), pool.count(), exact(low), min(exact(pool.level), high))
    }
  }
}

proof fn costs_of_heaps_add(cap: Int, a: [Pool], b: [Pool], both: [Pool]) {
  require is_permutation(both, a + b)

  claim cost_under(cap, both) == cost_under(cap, a) + cost_under(cap, b)
}

proof fn accounting_ends(
  progress: Progress,
  nodes: [Node],
  scores: [F64?],
  levels: [F64],
  heaps: [Heap<Pool>],
) {
  require accounts_for_distance(progress, nodes, scores, levels, heaps)
  require progress.is_done.size == nodes.size, scores.size == nodes.size, heaps.size == nodes.size
  require every is_done in progress.is_done { is_done }

  claim are_best_levels(nodes, scores, levels)

  // Only the constant is left, and the capped levels are just that near.
  prove every values: List<F64> {
    if are_scores(nodes, values) and is_consistent(nodes, values) {
      progress.constant <= squared_change(scores, values)
        and if every node in 0..nodes.size { is_capped(nodes, levels, values, node) } {
          progress.constant == squared_change(scores, values)
        }
    }
  }
}
