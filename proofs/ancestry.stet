// Lemmas about `Tree.covers`.

part of specificity

proof fn parent_covers_too(tree: Tree, upper: Int, lower: Int) {
  require 0 <= upper < tree.nodes.size, tree.covers(upper, lower)

  claim if tree.nodes[upper].parent is some(parent) { tree.covers(parent, lower) }
}

proof fn root_covers_all(tree: Tree, node: Int) {
  require 0 <= node < tree.nodes.size
  decreases tree.depth_of(node)

  claim tree.covers(tree.root, node)

  if tree.nodes[node].parent is some(parent) { root_covers_all(tree, parent) }
}

proof fn covering_is_transitive(tree: Tree, upper: Int, middle: Int, lower: Int) {
  decreases tree.depth_of(lower)

  claim if tree.covers(upper, middle) and tree.covers(middle, lower) { tree.covers(upper, lower) }

  if 0 <= lower < tree.nodes.size and tree.nodes[lower].parent is some(parent) {
    covering_is_transitive(tree, upper, middle, parent)
  }
}

proof fn ancestor_is_no_deeper(tree: Tree, upper: Int, lower: Int) {
  decreases tree.depth_of(lower)

  claim if tree.covers(upper, lower) {
    upper == lower or tree.depth_of(upper) < tree.depth_of(lower)
  }

  if 0 <= lower < tree.nodes.size and tree.nodes[lower].parent is some(parent) {
    ancestor_is_no_deeper(tree, upper, parent)
  }
}

// Of two ancestors of one node, the shallower covers the deeper.
proof fn ancestors_are_in_line(tree: Tree, a: Int, b: Int, lower: Int) {
  decreases tree.depth_of(lower)

  claim if tree.covers(a, lower) and tree.covers(b, lower) {
    if tree.depth_of(a) == tree.depth_of(b) {
      a == b
    } else if tree.depth_of(a) < tree.depth_of(b) {
      tree.covers(a, b)
    } else {
      tree.covers(b, a)
    }
  }

  ancestor_is_no_deeper(tree, a, lower)
  if 0 <= lower < tree.nodes.size and tree.nodes[lower].parent is some(parent) {
    ancestors_are_in_line(tree, a, b, parent)
  }
}

proof fn a_shortcut_covers(tree: Tree, node: Int) {
  require 0 <= node < tree.nodes.size
  decreases tree.depth_of(node)

  claim tree.covers(tree.shortcuts[node], node)

  if tree.nodes[node].parent is some(parent) {
    near = tree.shortcuts[parent]
    a_shortcut_covers(tree, parent)
    a_shortcut_covers(tree, near)
    covering_is_transitive(tree, tree.shortcuts[near], near, parent)
  }
}
