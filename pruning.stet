// Cuts a tree down to the categories that some pairs name, and their ancestors. No other category
// can get a score or be an answer, so the work on pairs needn't visit it.

part of specificity

// `originals` has each node's position in the tree that was pruned.
type Pruned { tree: Tree, originals: List<Size> }
  claim @originals.size == @tree.nodes.size

fn Tree.pruned_to(self, pairs: [(Text, F64)]) -> Pruned {
  claim result.is_part_of(self) and result.keeps_named(self, pairs)

  // An unknown name is refused later, so that the first pair that's at fault is the one reported.
  named = pairs.map(((name, _)) => @position(name))
  @with_only(with_ancestors(@nodes, @root, named))
}

// Returns the root, the named nodes and those between. Each is climbed through once.
fn with_ancestors(nodes: [Node], root: Size, named: [Size?]) -> List<Size> {
  proved require is_tree(nodes, root) and every entry in named {
    if entry is some(node) { node < nodes.size }
  }

  claim are_rooted(result, nodes, root) and is_rising(result)
  claim every entry in named {
    if entry is some(node) { result.has(node) }
  }

  claim terminates

  var kept = Set.of([root])
  for at, entry in named {
    invariant kept.has(root) and every member in kept {
      member < nodes.size and if nodes[member].parent is some(parent) { kept.has(parent) }
    }

    invariant every i in 0..at {
      if named[i] is some(earlier) { kept.has(earlier) }
    }

    start = entry else continue
    var node = start
    while not kept.has(node) {
      decreases nodes[node].depth
      invariant node < nodes.size and (node == start or kept.has(start))
      invariant kept.has(root) and every member in kept {
        member < nodes.size
          and if nodes[member].parent is some(parent) { parent == node or kept.has(parent) }
      }

      invariant every i in 0..at {
        if named[i] is some(earlier) { kept.has(earlier) }
      }

      kept.add(node)
      node = nodes[node].parent else never
    }
  }

  // The nodes keep their order, since that decides whether the highest of 0 and -0 is 0 or -0.
  var originals = kept.keys()
  originals.sort_by_int(node => node)
  prove every node: Size { originals.has(node) == kept.has(node) }
  originals
}

// Copies these nodes into a tree of their own, and points each at its parent's new position.
fn Tree.with_only(self, take originals: List<Size>) -> Pruned {
  proved require are_rooted(originals, @nodes, @root) and is_rising(originals)

  claim result.is_part_of(self) and result.originals == old originals

  var positions = Map<Text, Size>()
  for at, original in originals {
    invariant every name, earlier in positions {
      earlier < at and @nodes[originals[earlier]].name == name
    }

    invariant every earlier in 0..at { positions.get(@nodes[originals[earlier]].name) == earlier }

    positions[@nodes[original].name] = at
  }

  var nodes = originals.map(original => @nodes[original])
  for at, original in originals {
    invariant nodes.size == originals.size and every i, node in nodes {
      if i < at {
        is_copy(node, @nodes[originals[i]], originals)
      } else {
        identical(node, @nodes[originals[i]])
      }
    }

    if @nodes[original].parent is some(parent) { nodes[at].parent = positions[@nodes[parent].name] }
  }

  hidden = originals.map(original => @hidden[original])
  root = positions[@nodes[@root].name]
  Pruned { tree: Tree.of_nodes(nodes, root, hidden, positions), originals }
}

// Puts the pruned tree's scores in their places in the whole one.
fn Pruned.spread(self, whole: Tree, scores: [F64?]) -> List<F64?> {
  proved require @is_part_of(whole) and scores.size == @originals.size

  claim @is_spread(whole, scores, result)

  var all = List<F64?>.filled(whole.nodes.size, none)
  for at, original in @originals { all[original] = scores[at] }

  all
}

// Returns where the pruned tree has this node, or else the nearest of its ancestors that's there.
fn Tree.nearest_kept(self, pruned: Pruned, start: Size) -> Size {
  proved require pruned.is_part_of(self) and start < @nodes.size

  claim result < pruned.originals.size
    and pruned.has_same_ancestors(self, pruned.originals[result], start)
  claim terminates

  var node = start
  loop {
    decreases @depth_of(node)
    invariant node < @nodes.size and pruned.has_same_ancestors(self, node, start)

    if pruned.tree.position(@nodes[node].name) is some(kept) { return kept }

    // A shortcut to a node that was kept might pass over a nearer one.
    far = @shortcuts[node]
    proof a_shortcut_covers(self, node)
    proof nothing_kept_is_skipped(self, pruned, far, node)
    node = if pruned.tree.position(@nodes[far].name) is none { far } else { @parent(node) }
  }
}

// Whether the root is among these nodes, and so is each one's parent.
spec fn are_rooted(kept: [Size], nodes: [Node], root: Size) -> Bool {
  kept.has(root) and every node in kept {
    node < nodes.size and if nodes[node].parent is some(parent) { kept.has(parent) }
  }
}

spec fn is_rising(positions: [Size]) -> Bool {
  every j in 0..positions.size {
    every i in 0..j { positions[i] < positions[j] }
  }
}

// Whether each node has the name, depth, mark and parent of its original, and they're in order.
spec fn Pruned.is_part_of(self, whole: Tree) -> Bool {
  is_rising(@originals) and every at, original in @originals {
    original < whole.nodes.size
      and is_copy(@tree.nodes[at], whole.nodes[original], @originals)
      and @tree.hidden[at] == whole.hidden[original]
  }
}

spec fn is_copy(node: Node, original: Node, originals: [Size]) -> Bool {
  node.name == original.name and node.depth == original.depth and match node.parent {
    some(parent) => parent < originals.size and original.parent == originals[parent]
    none => original.parent is none
  }
}

spec fn Pruned.keeps(self, node: Int) -> Bool {
  any original in @originals { original == node }
}

spec fn Pruned.keeps_named(self, whole: Tree, pairs: [(Text, F64)]) -> Bool {
  every pair in pairs {
    every at, node in whole.nodes {
      if node.name == pair.0 { @keeps(at) }
    }
  }
}

// Whether `all` has the pruned tree's scores at their original nodes, and none at any other.
spec fn Pruned.is_spread(self, whole: Tree, scores: [F64?], all: [F64?]) -> Bool {
  scores.size == @originals.size
    and all.size == whole.nodes.size
    and (every at, original in @originals {
      original < all.size and identical(all[original], scores[at])
    })
    and every node, entry in all { entry is none or @keeps(node) }
}

// Whether the same kept nodes are at or above these two nodes of the whole tree.
spec fn Pruned.has_same_ancestors(self, whole: Tree, a: Int, b: Int) -> Bool {
  every original in @originals { whole.covers(original, a) == whole.covers(original, b) }
}
