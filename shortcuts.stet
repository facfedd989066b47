// Gives each node a shortcut to one of its ancestors, so that a climb can skip most levels.

part of specificity

// A shortcut joins the parent's and the next one if they're equally long, and otherwise goes to the
// parent. These are known as skew-binary jump pointers, and reach any ancestor in O(log depth)
// moves. The root's shortcut is to itself.
fn shortcuts_of(nodes: [Node], root: Size, top_down: [Size]) -> List<Size> {
  proved require is_tree(nodes, root) and every node in top_down { node < nodes.size }

  claim are_shortcuts(result, nodes)

  var shortcuts = nodes.map(node => node.parent else root)
  for node in top_down {
    parent = nodes[node].parent else continue
    near = shortcuts[parent]
    far = shortcuts[near]
    if nodes[parent].depth - nodes[near].depth == nodes[near].depth - nodes[far].depth {
      proof ancestry_is_transitive(nodes, far, near, parent)
      shortcuts[node] = far
    }
  }

  shortcuts
}

spec fn are_shortcuts(shortcuts: [Size], nodes: [Node]) -> Bool {
  shortcuts.size == nodes.size and every node, far in shortcuts {
    far < nodes.size
      and if nodes[node].parent is none { far == node } else { is_ancestor(nodes, far, node) }
  }
}

// Unlike `Tree.covers`, this can be said of nodes that aren't yet in a tree.
spec fn is_ancestor(nodes: [Node], upper: Int, lower: Int) -> Bool {
  decreases if 0 <= lower < nodes.size { nodes[lower].depth } else { 0 }

  0 <= lower < nodes.size
    and nodes[lower].parent is some(parent)
    and parent < nodes.size
    and nodes[parent].depth < nodes[lower].depth
    and (parent == upper or is_ancestor(nodes, upper, parent))
}

proof fn ancestry_is_transitive(nodes: [Node], upper: Int, middle: Int, lower: Int) {
  require 0 <= lower < nodes.size
  decreases nodes[lower].depth

  claim if is_ancestor(nodes, upper, middle) and is_ancestor(nodes, middle, lower) {
    is_ancestor(nodes, upper, lower)
  }

  if is_ancestor(nodes, middle, lower) and nodes[lower].parent is some(parent) {
    ancestry_is_transitive(nodes, upper, middle, parent)
  }
}
