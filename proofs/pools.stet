// Lemmas about what pools cost, and why taking in the highest one loses nothing.

part of specificity

// Whether a growing pool and the rest cost just what the node and the pools below it do, up to the
// cap, and no value above the cap costs less than it does.
spec fn is_pooled_under(cap: F64, score: F64, below: [Pool], pool: Pool, rest: [Pool]) -> Bool {
  opaque

  every value: Finite {
    if exact(value) <= exact(cap) {
      joint_cost(pool, rest, exact(value)) == subtree_cost(score, below, exact(value))
    } else {
      joint_cost(pool, rest, exact(cap)) <= subtree_cost(score, below, exact(value))
    }
  }
}

spec fn joint_cost(pool: Pool, rest: [Pool], value: Int) -> Int {
  pool.cost_at(value) + cost_under(value, rest)
}

proof fn pooling_goes_on(
  cap: Finite,
  score: F64,
  below: [Pool],
  pool: Pool,
  before: [Pool],
  top: Pool,
  union: Pool,
  rest: [Pool],
) {
  require is_pooled_under(cap, score, below, pool, before)
  require pool.level < top.level <= cap, every other in before { other.level <= top.level }
  require union.is_union_of(pool, top), is_permutation(rest + [top], before)

  claim is_pooled_under(top.level, score, below, union, rest)
  claim union.level <= top.level

  union_is_no_higher(pool, top, union)
  floats.values_are_in_order(top.level, pool.level)
  prove every value: Finite {
    if exact(value) <= exact(top.level) {
      joint_cost(union, rest, exact(value)) == subtree_cost(score, below, exact(value))
    } else {
      joint_cost(union, rest, exact(top.level)) <= subtree_cost(score, below, exact(value))
    }
  } by {
    high = min(exact(value), exact(cap))
    low = min(exact(value), exact(top.level))
    costs_add(pool, top, union, low)
    cost_with_one_more(low, rest, top, before)
    if exact(value) > exact(top.level) {
      cost_rises_above_level(pool, top.level, high)
      high_cap_costs_nothing(before, top.level, high)
    }
  }
}

proof fn pooling_ends(
  cap: Finite,
  score: F64,
  below: [Pool],
  pool: Pool,
  rest: [Pool],
  pools: [Pool],
) {
  require is_pooled_under(cap, score, below, pool, rest), is_permutation(rest + [pool], pools)
  require pool.level <= cap, every other in rest { other.level <= pool.level }

  claim is_pooled(score, below, pool.level, pools)

  floats.values_are_in_order(pool.level, cap)
  unfold is_pooled_under(cap, score, below, pool, rest)
  prove every value: Finite {
    cost_under(exact(value), pools) <= subtree_cost(score, below, exact(value))
      and cost_under(exact(value), pools)
        == subtree_cost(score, below, min(exact(pool.level), exact(value)))
  } by {
    cost_with_one_more(exact(value), rest, pool, pools)
    if exact(value) > exact(pool.level) {
      high_cap_costs_nothing(rest, pool.level, exact(value))
      high_cap_costs_nothing(rest, pool.level, exact(cap))
      level_is_cheapest(pool, value)
      level_is_cheapest(pool, cap)
    }
  }
}

// Which of two values costs less depends on which side of their midpoint the mean is.
proof fn midpoint_decides(total: Int, count: Int, low: Int, high: Int) {
  require low <= high

  claim if count * (low + high) <= 2 * total { cost(total, count, high) <= cost(total, count, low) }
  claim if count * (low + high) >= 2 * total { cost(total, count, low) <= cost(total, count, high) }
}

proof fn level_is_cheapest(pool: Pool, other: Finite) {
  spec level = exact(pool.level)

  claim if exact(other) < level { pool.count() * (exact(other) + level) <= 2 * pool.total() }
  claim if exact(other) > level { pool.count() * (exact(other) + level) >= 2 * pool.total() }
  claim pool.cost_at(level) <= pool.cost_at(exact(other))

  prove (pool.count() * level - pool.total()).abs()
    <= (pool.count() * exact(other) - pool.total()).abs()
  floats.factor_keeps_order(pool.count(), level, exact(other))
}

proof fn cost_rises_above_level(pool: Pool, low: Finite, high: Int) {
  require exact(pool.level) < exact(low) <= high

  claim pool.cost_at(exact(low)) <= pool.cost_at(high)

  level_is_cheapest(pool, low)
  floats.factor_keeps_order(pool.count(), exact(pool.level), high)
}

proof fn union_is_no_higher(low: Pool, high: Pool, union: Pool) {
  require low.level < high.level, union.is_union_of(low, high)

  claim union.level <= high.level

  floats.values_are_in_order(high.level, low.level)
  level_is_cheapest(union, high.level)
  level_is_cheapest(high, union.level)
  level_is_cheapest(low, union.level)
  floats.factor_keeps_order(low.count(), exact(high.level), exact(low.level))
}

proof fn costs_add(a: Pool, b: Pool, union: Pool, value: Int) {
  require union.is_union_of(a, b)

  claim union.cost_at(value) == a.cost_at(value) + b.cost_at(value)
}

proof fn cost_with_one_more(cap: Int, rest: [Pool], pool: Pool, all: [Pool]) {
  require is_permutation(rest + [pool], all)

  claim cost_under(cap, all) == cost_under(cap, rest) + pool.cost_at(min(exact(pool.level), cap))
}

proof fn high_cap_costs_nothing(pools: [Pool], limit: Finite, cap: Int) {
  require exact(limit) <= cap, every pool in pools { pool.level <= limit }

  claim cost_under(cap, pools) == cost_under(exact(limit), pools)

  prove every pool in pools { exact(pool.level) <= exact(limit) } by {
    floats.values_are_in_order(pool.level, limit)
  }
}

proof fn first_is_highest(pools: [Pool], at: Int) {
  require is_heap(pools, (a, b) => a.level > b.level), 0 <= at < pools.size
  decreases at

  claim pools[at].level <= pools[0].level

  if at > 0 { first_is_highest(pools, (at - 1) / 2) }
}
