// Matches many selectors against your own tree together.

pub module

import ./tree

pub type Tree<Node> = tree.Tree<Node>
pub type NodeId = tree.NodeId

// Indexes a tree in which each node holds a list of its children. No node is copied.
pub fn nested_tree<Node>(root: Node, children: fn(Node) -> [Node]) -> Tree<read Node> {
  tree.nested(root, children)
}
