// An index of the user's own tree, which selectors are matched against.

import ./shape { Shape }

// A node of a Tree, by its place in document order. The root's position is 0. It's a bug to
// give a tree, or its results, a position past its last node, and that panics.
pub data NodeId { position: Size }

NodeId is Ordered

// Holds an id or a borrow for each of the user's nodes, and how they're linked.
pub type Tree<Node> { internal nodes: List<Node>, internal shape: Shape }

// Indexes a tree whose nodes are named by small values, such as ids or `read` borrows. `children`
// is called once for each node. It mustn't lead in a circle, or the tree would have no end.
pub fn Tree.of<Node: Copy>(take root: Node, children: fn(take Node) -> List<Node>) -> Tree<Node> {
  var nodes: List<Node> = [root], child_starts = List<Size>()
  while child_starts.size < nodes.size {
    found = children(nodes[child_starts.size])
    child_starts.push(nodes.size)
    nodes.append(found)
  }

  child_starts.push(nodes.size)
  Tree { nodes, shape: Shape(child_starts) }
}

// Indexes a tree in which each node holds a list of its children. No node is copied.
pub fn nested<Node>(root: Node, children: fn(Node) -> [Node]) -> Tree<read Node> {
  Tree<read Node>.of(root, node => borrow_each(children(node)))
}

fn borrow_each<Node>(nodes: [Node]) -> List<read Node> {
  var borrows = List<read Node>()
  for node in nodes { borrows.push(node) }
  borrows
}

// Returns how many nodes the tree has.
pub fn Tree.size(self) -> Size { @shape.size() }

// Returns the user's node.
pub fn Tree.node(self, id: NodeId) -> read Node { @nodes[@slot_of(id)] }

// Returns a node's parent, or none for the root.
pub fn Tree.parent(self, id: NodeId) -> NodeId? { @id_of(try @shape.parent(@slot_of(id))) }

// Returns the first node in document order that `is_wanted` accepts.
pub fn Tree.find(self, is_wanted: fn(Node) -> Bool) -> NodeId? {
  for position in 0..@size() {
    if is_wanted(@node(NodeId { position })) { return NodeId { position } }
  }

  none
}

internal fn Tree.slot_of(self, id: NodeId) -> Size {
  require id.position < @size()

  @shape.slot_at(id.position)
}

internal fn Tree.id_of(self, slot: Size) -> NodeId { NodeId { position: @shape.position_of(slot) } }
