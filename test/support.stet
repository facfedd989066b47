// What the scripts in this folder share.

import specificity { Category, Node, Tree }

pub const large_tree = 200_000

pub data Mismatch { what: Text }

pub Mismatch is Shown {
  fn text(self) -> Text { "wrong result: {@what}" }
}

pub fn verify(is_right: Bool, what: Str) {
  if not is_right { fail Mismatch { what } }
}

// Node 0 is the root, and `parent_of` gives an earlier node for each of the others.
pub fn tree_of(size: Size, parent_of: fn(Int) -> Int) -> Tree {
  Tree(List.filled_by(size, at => {
    Category { name: "{at}", parent: if at == 0 { none } else { "{parent_of(at)}" } }
  }))
}

// The same tree, with just these categories hidden.
pub fn with_hidden(tree: Tree, is_hidden: fn(Node) -> Bool) -> Tree {
  Tree(tree.nodes.map(node => Category {
    name: node.name,
    parent: node.parent.map(parent => "{parent}"),
    hidden: is_hidden(node),
  }))
}
