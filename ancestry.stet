// How the nodes of a tree are related. To say that one is at or above another, use `Tree.covers`,
// whose lemmas are in proofs/ancestry.stet.

part of specificity

fn Tree.parent(self, node: Size) -> Size {
  proved require node < @nodes.size and node != @root

  @nodes[node].parent else never
}

// Whether the upper node is the lower one, or one of its ancestors.
pub spec fn Tree.covers(self, upper: Int, lower: Int) -> Bool {
  decreases @depth_of(lower)

  0 <= lower < @nodes.size
    and (upper == lower or (@nodes[lower].parent is some(parent) and @covers(upper, parent)))
}

pub spec fn Tree.is_child(self, child: Int, parent: Int) -> Bool {
  0 <= child < @nodes.size and @nodes[child].parent is some(above) and above == parent
}

spec fn Tree.depth_of(self, node: Int) -> Int {
  if 0 <= node < @nodes.size { @nodes[node].depth } else { 0 }
}

spec fn Tree.height(self) -> Int {
  claim every node in 0..@nodes.size { @depth_of(node) <= result }

  if @top_down.last() is some(deepest) { @depth_of(deepest) } else { 0 }
}
