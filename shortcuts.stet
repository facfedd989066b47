// Gives each node a shortcut to one of its ancestors, so that a climb can skip most levels.

part of specificity

// A shortcut joins the parent's and the next one if they're equally long, and otherwise goes to the
// parent. These are known as skew-binary jump pointers, and reach any ancestor in O(log depth)
// moves. The root's shortcut is to itself.
fn shortcuts_of(nodes: [Node], root: Size, top_down: [Size]) -> List<Size> {
  var shortcuts = nodes.map(node => node.parent else root)
  for node in top_down {
    parent = nodes[node].parent else continue
    near = shortcuts[parent]
    far = shortcuts[near]
    if nodes[parent].depth - nodes[near].depth == nodes[near].depth - nodes[far].depth {
      shortcuts[node] = far
    }
  }

  shortcuts
}
