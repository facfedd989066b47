// Builds trees for the scripts in this folder, and for the tests in tests/.

import specificity { Category, Node, Tree }

// Each node is named by its position, and its entry is its parent's.
pub fn tree_of(parents: [Int?]) -> Tree {
  Tree(List.filled_by(parents.size, at => {
    Category { name: "{at}", parent: parents[at].map(parent => "{parent}") }
  }))
}

// Node 0 is the root, and `parent_of` gives an earlier node for each of the others.
pub fn grow_tree(size: Size, parent_of: fn(Int) -> Int) -> Tree {
  tree_of(List<Int?>.filled_by(size, at => if at == 0 { none } else { parent_of(at) }))
}

// The categories that would build this tree, in its order.
pub fn categories_of(tree: Tree) -> List<Category> {
  List.filled_by(tree.nodes.size, at => Category {
    name: tree.nodes[at].name,
    parent: tree.nodes[at].parent.map(parent => tree.nodes[parent].name),
    hidden: tree.hidden[at],
  })
}

// The same tree, with just the categories that pass the test hidden.
pub fn hiding_where(tree: Tree, is_hidden: fn(Node) -> Bool) -> Tree {
  var categories = categories_of(tree)
  for at, node in tree.nodes { categories[at].hidden = is_hidden(node) }

  Tree(categories)
}

pub fn hiding(tree: Tree, names: [Text]) -> Tree {
  hiding_where(tree, node => names.has(node.name))
}
