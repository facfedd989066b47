// Pools of nodes that share one adjusted score, and what it costs to hold them down.

part of specificity

// The level is the rounded mean of the pool's scores. Most pools have only one, which is the level
// itself, so `mean` is left out until there's a second.
type Pool { level: Finite, mean: ExactMean? = none }
  claim if @mean is some(known) { floats.is_nearest(@level, known.total(), known.count) }

fn is_higher(a: Pool, b: Pool) -> Bool { a.level > b.level }

// Starts a pool at a node, has it take in the pools below that outscore it, and adds it to the
// rest. Returns its level.
fn start_pool(score: Finite, edit below: Heap<Pool>) -> Finite {
  proved require is_ordered(below) and nodes_in(below) < exact_mean.max_count

  claim is_ordered(below) and nodes_in(below) == nodes_in(old below) + 1
  claim is_pooled(score, (old below).items(), result, below.items())
  claim if none_above(old below, score) { identical(result, score) and none_above(below, score) }

  spec given = below
  spec var cap = largest_score
  var pool = Pool { level: score }
  while below.peek() is some(highest) and highest.level > pool.level {
    invariant is_ordered(below) and cap.is_finite() and pool.level <= cap and none_above(below, cap)
    invariant pool.count() + nodes_in(below) == nodes_in(given) + 1
    invariant is_pooled_under(cap, score, given.items(), pool, below.items())
    invariant if none_above(given, score) {
      identical(pool.level, score) and none_above(below, score)
    }

    spec smaller = pool
    spec before = below.items()
    taken = below.pop(is_higher) else never
    spec top = taken
    pool.take_in(taken)
    proof pooling_goes_on(cap, score, given.items(), smaller, before, top, pool, below.items())
    spec cap = top.level
  }

  // What's left in `below` is no higher than this pool, so no ancestor takes it in too soon.
  spec rest = below.items()
  prove every at in 0..rest.size { rest[at].level <= pool.level } by { first_is_highest(rest, at) }
  spec finished = pool
  level = pool.level
  below.push(pool, is_higher)
  proof pooling_ends(cap, score, given.items(), finished, rest, below.items())
  level
}

fn Pool.take_in(edit self, take other: Pool) {
  proved require @count() + other.count() <= exact_mean.max_count

  claim @is_union_of(old self, other)

  var mean = @mean.take() else ExactMean.of(@level)
  mean.merge(other.mean.take() else ExactMean.of(other.level))
  self = Pool { level: mean.rounded(), mean }
}

// Moves the smaller heap's pools into the larger, so that a deep tree doesn't take quadratic time.
fn merge_heaps(edit heap: Heap<Pool>, take other: Heap<Pool>) {
  proved require is_ordered(heap) and is_ordered(other)

  claim is_ordered(heap) and is_permutation(heap.items(), (old heap).items() + other.items())
  claim nodes_in(heap) == nodes_in(old heap) + nodes_in(other)
  claim every limit: F64 {
    if none_above(old heap, limit) and none_above(old other, limit) { none_above(heap, limit) }
  }

  if other.size > heap.size { swap(edit heap, edit other) }
  spec larger = heap.items()
  spec smaller = other.items()
  for at, pool in take other.into_list() {
    invariant is_permutation(heap.items(), larger + smaller[..at])

    heap.push(pool, is_higher)
  }
}

spec fn is_ordered(heap: Heap<Pool>) -> Bool { is_heap(heap.items(), (a, b) => a.level > b.level) }

spec fn nodes_in(heap: Heap<Pool>) -> Int {
  claim result >= 0

  heap.items().sum(pool => pool.count())
}

spec fn none_above(heap: Heap<Pool>, limit: F64) -> Bool {
  every pool in heap.items() { pool.level <= limit }
}

spec fn Pool.total(self) -> Int {
  if @mean is some(mean) { mean.total() } else { exact(@level) }
}

spec fn Pool.count(self) -> Int {
  claim result >= 1

  if @mean is some(mean) { mean.count } else { 1 }
}

spec fn Pool.is_union_of(self, a: Pool, b: Pool) -> Bool {
  @total() == a.total() + b.total() and @count() == a.count() + b.count()
}

// The squared adjustment that moves `count` scores with this total to one value. It leaves out the
// sum of their own squares, which is the same for any value.
spec fn cost(total: Int, count: Int, value: Int) -> Int {
  opaque

  count * value * value - 2 * total * value
}

spec fn Pool.cost_at(self, value: Int) -> Int { cost(@total(), @count(), value) }

// The cost of leaving each pool at its level, or at the cap if that's lower.
spec fn cost_under(cap: Int, pools: [Pool]) -> Int {
  opaque

  pools.sum(pool => pool.cost_at(min(exact(pool.level), cap)))
}

// The cost of giving a node this value, and holding the pools below it to that.
spec fn subtree_cost(score: F64, below: [Pool], value: Int) -> Int {
  cost(exact(score), 1, value) + cost_under(value, below)
}

// Whether `pools` can stand for a node and the pools below it. They cost no more than it does at
// any value, and under any cap they cost just what it does when it's as near to `level` as that
// allows.
spec fn is_pooled(score: F64, below: [Pool], level: F64, pools: [Pool]) -> Bool {
  opaque

  every cap: Finite {
    cost_under(exact(cap), pools) <= subtree_cost(score, below, exact(cap))
      and cost_under(exact(cap), pools) == subtree_cost(score, below, min(exact(level), exact(cap)))
  }
}
