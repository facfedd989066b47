// Gives each node a shortcut to one of its ancestors, so that a climb can skip most levels.

part of specificity

// A shortcut joins the parent's and the next one if they're equally long, and otherwise goes to the
// parent. These are known as skew-binary jump pointers, and reach any ancestor in O(log depth)
// moves. The root's shortcut is to itself.
fn shortcuts_of(nodes: [Node], root: Size, top_down: [Size]) -> List<Size> {
  proved require is_tree(nodes, root) and is_top_down(top_down, nodes)

  claim are_shortcuts(result, nodes)

  var shortcuts = nodes.map(node => node.parent else root)
  for at, node in top_down {
    // No shortcut has been built on the one that's about to change.
    invariant every other, end in shortcuts {
      if at < top_down.size and nodes[other].depth > nodes[top_down[at]].depth {
        nodes[other].parent == end
      }
    }

    parent = nodes[node].parent else continue
    near = shortcuts[parent]
    far = shortcuts[near]
    if nodes[parent].depth - nodes[near].depth == nodes[near].depth - nodes[far].depth {
      shortcuts[node] = far
    }
  }

  shortcuts
}

// Whether each shortcut but the root's leads up, to the parent or two shortcuts on from there.
spec fn are_shortcuts(shortcuts: [Size], nodes: [Node]) -> Bool {
  shortcuts.size == nodes.size
    and (every far in shortcuts { far < nodes.size })
    and every node, far in shortcuts {
      match nodes[node].parent {
        some(parent) => parent < nodes.size
          and nodes[far].depth < nodes[node].depth
          and (far == parent or far == shortcuts[shortcuts[parent]])
        none => far == node
      }
    }
}
