import specificity { Category, Tree, TreeError }
import ./partial_model { pets }
import ./worlds { hiding, tree_of }

test "the tree says which categories are hidden, and their descendants aren't" {
  expect hiding(pets(), ["terrier"]).hidden
    == [false, false, false, false, true, false, false, false]
  expect pets().hidden == List.filled(8, false)
}

test "a hidden root is refused by name, wherever it's listed" {
  expect hiding(pets(), ["animal"]) fails :hidden_root("animal")
  expect hiding(tree_of([1, none]), ["0", "1"]) fails :hidden_root("1")
  expect "{TreeError.hidden_root("animal")}" == `"animal" is the root, so it can't be hidden`
}

test "any other fault is reported before a hidden root" {
  root = Category { name: "a", hidden: true }
  expect Tree([root, Category { name: "b" }]) fails :second_root("b")
  expect Tree([root, Category { name: "b", parent: "b" }]) fails :cycle("b")
}
