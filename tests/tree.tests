import specificity { Category, Node, Tree, TreeError }

fn root(name: Str) -> Category { Category { name } }

fn child(name: Str, parent: Str) -> Category { Category { name, parent } }

test "categories keep their order, even if a child comes before its parent" {
  tree = Tree([child("terrier", "dog"), root("animal"), child("dog", "animal")])
  expect tree.root == 1
  expect tree.nodes == [
    Node { name: "terrier", parent: 2, depth: 2 },
    Node { name: "animal", parent: none, depth: 0 },
    Node { name: "dog", parent: 1, depth: 1 },
  ]

  expect tree.position("dog") == 2 and tree.position("Dog") is none
}

test "a list that isn't a tree is refused" {
  expect Tree([]) fails :no_root
  expect Tree([child("a", "b"), child("b", "a")]) fails :no_root
  expect Tree([root("a"), root("b")]) fails :second_root("b")
  expect Tree([root("a"), child("b", "a"), child("b", "a")]) fails :duplicate("b")
  expect Tree([root("a"), child("b", "c")]) fails :unknown_parent("b")
  expect Tree([root("a"), child("b", "b")]) fails :cycle("b")
}

test "a cycle is reported by a category that's on it, and not one that hangs from it" {
  categories = [child("tail", "neck"), child("neck", "loop"), child("loop", "loop"), root("a")]
  expect Tree(categories) fails :cycle("loop")
}

test "a refusal names the category" {
  expect "{TreeError.unknown_parent("pug")}" == `the parent of "pug" isn't in the tree`
}

test "of all the ways to link four categories, just the trees are accepted" {
  // 4 stands for no parent. By Cayley's formula, there are 4^3 rooted trees on four nodes.
  var accepted = 0
  for code in 0..625 {
    categories = List.filled_by(4, at => {
      parent = code / 5.pow(at) % 5
      if parent == 4 { root("{at}") } else { child("{at}", "{parent}") }
    })

    tree = Tree(categories) catch _ { continue }
    expect every at in 0..4 { tree.position("{at}") == at }
    accepted += 1
  }

  expect accepted == 64
}
