// Cuts a tree down to the categories that some pairs name, and their ancestors. No other category
// can get a score or be an answer, so the work on pairs needn't visit it.

part of specificity

// `originals` has each node's position in the tree that was pruned.
type Pruned { tree: Tree, originals: List<Size> }

fn Tree.pruned_to(self, pairs: [(Text, F64)]) -> Pruned {
  // The nodes keep their order, since that decides whether the highest of 0 and -0 is 0 or -0.
  var originals = @named_and_above(pairs).into_list()
  originals.sort_by_int(node => node)
  var positions = Map<Text, Size>()
  for at, original in originals { positions[@nodes[original].name] = at }
  nodes = originals.map(original => Node {
    ..@nodes[original],
    parent: @nodes[original].parent.map(parent => positions[@nodes[parent].name]),
  })

  hidden = originals.map(original => @hidden[original])
  root = positions[@nodes[@root].name]
  Pruned { tree: Tree.of_nodes(nodes, root, hidden, positions), originals }
}

// Returns the root, the nodes that the pairs name, and those between. Each is climbed through once.
fn Tree.named_and_above(self, pairs: [(Text, F64)]) -> Set<Size> {
  var kept = Set.of([@root])
  for (name, _) in pairs {
    var node = @position(name) else continue
    while kept.add(node) { node = @parent(node) }
  }

  kept
}

// Puts the pruned tree's scores in their original places, among so many nodes.
fn Pruned.spread(self, scores: [F64?], size: Size) -> List<F64?> {
  var all = List<F64?>.filled(size, none)
  for at, original in @originals { all[original] = scores[at] }
  all
}

// Returns where the pruned tree has this node, or else the nearest of its ancestors that's there.
fn Tree.nearest_kept(self, pruned: Pruned, start: Size) -> Size {
  var node = start
  loop {
    if pruned.tree.position(@nodes[node].name) is some(kept) { return kept }

    // A shortcut to a node that was kept might pass over a nearer one.
    far = @shortcuts[node]
    node = if pruned.tree.position(@nodes[far].name) is none { far } else { @parent(node) }
  }
}
