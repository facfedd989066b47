// The category tree, and how it's built from a list of categories.

part of specificity

// A category as the caller describes it. Only the root has no parent. A hidden category is scored
// like any other, but is never an answer.
pub data Category { name: Text, parent: Text? = none, hidden: Bool = false }

// A category in a tree. Its parent is a position in `Tree.nodes`, and the root's depth is 0.
pub data Node { name: Text, parent: Size?, depth: Size }

// The nodes are in the order that the categories were given, and so is every list of scores.
pub type Tree {
  pub readonly nodes: List<Node>,
  pub readonly root: Size,
  // Whether each node is hidden. It's kept apart from `nodes`, so that reconciling never reads it.
  pub readonly hidden: List<Bool>,
  positions: Map<Text, Size>,
  top_down: List<Size>,
  shortcuts: List<Size>,
}
  // There's one root, and every other node is one level below its parent, so there are no cycles.
  claim is_tree(@nodes, @root)
  claim @hidden.size == @nodes.size and not @hidden[@root]
  claim is_top_down(@top_down, @nodes)
  claim @top_down == by_depth(@nodes)  // So hiding can't change the order of the work.
  claim are_shortcuts(@shortcuts, @nodes)
  claim every name, position in @positions {
    position < @nodes.size and @nodes[position].name == name
  }
  claim every position, node in @nodes { @positions.get(node.name) == position }

// Each case names the category that's at fault.
pub type TreeError =
  | no_root
  | second_root(Text)
  | duplicate(Text)
  | unknown_parent(Text)
  | cycle(Text)
  | hidden_root(Text)

pub TreeError is Shown {
  fn text(self) -> Text {
    match self {
      :no_root => "the tree needs a root, which is a category with no parent"
      :second_root(name) => "\"{name}\" has no parent, but the tree already has a root"
      :duplicate(name) => "two categories are named \"{name}\""
      :unknown_parent(name) => "the parent of \"{name}\" isn't in the tree"
      :cycle(name) => "\"{name}\" is its own ancestor"
      :hidden_root(name) => "\"{name}\" is the root, so it can't be hidden"
    }
  }
}

// Builds a tree from its categories, which may come in any order.
pub fn Tree.new(categories: [Category]) -> Tree fails TreeError {
  claim succeeds == (forms_tree(categories) and not hides_root(categories))
  claim if fails error { is_fault_of(error, categories) }
  claim if succeeds { result.has_categories(categories) }
  claim if succeeds { result.hidden == categories.map(category => category.hidden) }

  positions = positions_by_name(categories)
  root = only_root(categories)
  parents = parent_positions(categories, positions)
  prove identical(parents, parents_of(categories))
  depths = depths_below(root, parents) catch Cycle { through } {
    fail TreeError.cycle(categories[through].name)
  }

  proof depths_rule_out_cycles(parents, depths)
  if categories[root].hidden { fail :hidden_root(categories[root].name) }
  nodes = List.filled_by(categories.size, at => {
    Node { name: categories[at].name, parent: parents[at], depth: depths[at] }
  })

  Tree.of_nodes(nodes, root, categories.map(category => category.hidden), positions)
}

fn Tree.of_nodes(
  take nodes: List<Node>,
  root: Size,
  take hidden: List<Bool>,
  take positions: Map<Text, Size>,
) -> Tree {
  proved require is_tree(nodes, root) and hidden.size == nodes.size and not hidden[root]
  proved require every name, at in positions { at < nodes.size and nodes[at].name == name }
  proved require every at, node in nodes { positions.get(node.name) == at }

  top_down = by_depth(nodes)
  Tree { shortcuts: shortcuts_of(nodes, root, top_down), top_down, nodes, root, hidden, positions }
}

// Returns a category's position in `nodes`, and so in a list of scores.
pub fn Tree.position(self, name: Str) -> Size? {
  claim if result is some(at) { at < @nodes.size and @nodes[at].name == name }
  claim every at, node in @nodes {
    if node.name == name { result == at }
  }

  try @positions.get(name)
}

fn positions_by_name(categories: [Category]) -> Map<Text, Size> fails TreeError {
  claim if fails error { error is :duplicate(_) and is_fault_of(error, categories) }
  claim if succeeds {
    every name, at in result { at < categories.size and categories[at].name == name }
  }

  claim if succeeds {
    every at, category in categories { result.get(category.name) == at }
  }

  var positions = Map<Text, Size>()
  for at, category in categories {
    invariant every name, earlier in positions { earlier < at and categories[earlier].name == name }

    if positions.has(category.name) { fail :duplicate(category.name) }
    positions[category.name] = at
  }

  positions
}

fn only_root(categories: [Category]) -> Size fails TreeError {
  claim if fails error {
    error is :no_root | :second_root(_) and is_fault_of(error, categories)
  }

  claim if succeeds {
    result < categories.size
      and every at, category in categories { (category.parent is none) == (at == result) }
  }

  root = categories.find_where(category => category.parent is none) else fail :no_root
  for category in categories[root + 1..] {
    if category.parent is none { fail :second_root(category.name) }
  }

  root
}

fn parent_positions(categories: [Category], positions: Map<Text, Size>) -> List<Size?>
    fails TreeError {
  claim if fails error {
    error is :unknown_parent(name) and any category in categories {
      category.name == name and category.parent is some(parent) and not positions.has(parent)
    }
  }

  claim if succeeds {
    result.size == categories.size and every at, category in categories {
      match category.parent {
        some(name) => result[at] is some(parent) and positions.get(name) == parent
        none => result[at] is none
      }
    }
  }

  var parents = List<Size?>()
  for category in categories {
    parents.push(match category.parent {
      some(name) => some(positions.get(name) else fail :unknown_parent(category.name))
      none => none
    })
  }

  parents
}

fn by_depth(nodes: [Node]) -> List<Size> {
  claim is_top_down(result, nodes)

  var order = List<Size>.filled_by(nodes.size, at => at)
  order.sort_by_int(at => nodes[at].depth)
  order
}

// Whether the names differ, one category is the root, each parent is listed, and there's no cycle.
pub spec fn forms_tree(categories: [Category]) -> Bool {
  categories.all_distinct(category => category.name)
    and (any root in 0..categories.size {
      every at, category in categories { (category.parent is none) == (at == root) }
    })
    and (every category in categories { not has_unknown_parent(category, categories) })
    and every at in 0..categories.size { not is_own_ancestor(parents_of(categories), at) }
}

// Whether the nodes have these categories' names and parents.
pub spec fn Tree.has_categories(self, categories: [Category]) -> Bool {
  @nodes.size == categories.size and every at, node in @nodes {
    node.name == categories[at].name and match node.parent {
      some(parent) => categories[at].parent == categories[parent].name
      none => categories[at].parent is none
    }
  }
}

pub spec fn hides_root(categories: [Category]) -> Bool {
  any category in categories { category.parent is none and category.hidden }
}

// Whether what the error says about the categories is true.
pub spec fn is_fault_of(error: TreeError, categories: [Category]) -> Bool {
  match error {
    :no_root => every category in categories { category.parent is not none }
    :second_root(name) => any at, category in categories {
      category.name == name
        and category.parent is none
        and any earlier in 0..at { categories[earlier].parent is none }
    }
    :duplicate(name) => any at, category in categories {
      category.name == name and any earlier in 0..at { categories[earlier].name == name }
    }
    :unknown_parent(name) => any category in categories {
      category.name == name and has_unknown_parent(category, categories)
    }
    :cycle(name) => any at, category in categories {
      category.name == name and is_own_ancestor(parents_of(categories), at)
    }
    :hidden_root(name) => any category in categories {
      category.name == name and category.parent is none and category.hidden
    }
  }
}

spec fn has_unknown_parent(category: Category, categories: [Category]) -> Bool {
  category.parent is some(parent) and every other in categories { other.name != parent }
}

spec fn parents_of(categories: [Category]) -> [Size?] {
  claim result.size == categories.size

  categories.map(child => Size.of(try categories.find_where(other => child.parent == other.name)))
}

spec fn is_tree(nodes: [Node], root: Int) -> Bool {
  0 <= root < nodes.size and every at, node in nodes {
    match node.parent {
      some(parent) => at != root and parent < nodes.size and node.depth == nodes[parent].depth + 1
      none => at == root and node.depth == 0
    }
  }
}

// Whether the order has every node once, with the shallower ones first.
spec fn is_top_down(order: [Size], nodes: [Node]) -> Bool {
  order.size == nodes.size
    and (every node in order { node < nodes.size })
    and (every node in 0..nodes.size {
      any listed in order { listed == node }
    })
    and every j in 0..order.size {
      every i in 0..j {
        order[i] != order[j] and nodes[order[i]].depth <= nodes[order[j]].depth
      }
    }
}

// Whether just the nodes in `top_down[at..]` are done, as they are in a pass from the leaves up.
spec fn Tree.is_done_from(self, at: Int, is_done: [Bool]) -> Bool {
  is_done.size == @nodes.size and every i, listed in @top_down { is_done[listed] == (i >= at) }
}
