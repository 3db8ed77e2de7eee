// An index of the user's own tree, which selectors are matched against.

import ./meaning { Scene }
import ./shape { Relation, Shape, positions_and_slots_agree, positions_are_document_order }

// A node of a Tree, by its place in document order. The root's position is 0. It's a bug to
// give a tree, or its results, a position past its last node, and that panics.
pub data NodeId { position: Size }

NodeId is Ordered

// Holds an id or a borrow for each of the user's nodes, and how they're linked.
pub type Tree<Node> { internal readonly nodes: List<Node>, internal readonly shape: Shape }
  claim @nodes.size == @shape.size()

// Indexes a tree whose nodes are named by small values, such as ids or `read` borrows. `children`
// is called once for each node. If it leads in a circle it fills memory, so use `of_at_most`
// for links that can't be trusted.
pub fn Tree.of<Node: Copy>(take root: Node, children: fn(take Node) -> List<Node>) -> Tree<Node> {
  claim result.is_given_by(old root, children)

  Tree<Node>.of_at_most(root, Int.max_value(), children) catch _ { panic("no list is that long") }
}

// The greatest number of nodes that a tree may have.
pub type NodeLimit = Int where it >= 1

pub data TooManyNodes { limit: NodeLimit }

// Does what `of` does, for links that can't be trusted. It fails if there are more nodes than the
// limit, as there are if the links lead in a circle, and calls `children` at most that many times.
// If `children` fails first, as it may for a node that's missing, this stops with that failure.
pub fn Tree.of_at_most<Node: Copy, E>(
  take root: Node,
  limit: NodeLimit,
  children: fn(take Node) -> List<Node> fails E,
) -> Tree<Node> fails TooManyNodes | E {
  claim if succeeds {
    result.is_given_by(old root, children) and result.size() <= limit
  }

  // It never refuses a tree that fits.
  claim every whole: Tree<Node> {
    if whole.is_given_by(old root, children) { succeeds == (whole.size() <= limit) }
  }

  var nodes: List<Node> = [root], child_starts = List<Size>()
  while child_starts.size < nodes.size {
    spec starts = child_starts + [nodes.size]

    invariant every s in 0..child_starts.size {
      children(nodes[s]) returns given and identical(nodes[starts[s]..starts[s + 1]], given)
    }

    invariant nodes.size <= limit
    invariant every whole: Tree<Node> {
      if whole.is_given_by(old root, children) { whole.begins_with(nodes, starts) }
    }

    found = children(nodes[child_starts.size])
    if nodes.size + found.size > limit { fail TooManyNodes { limit } }
    child_starts.push(nodes.size)
    nodes.append(found)
  }

  child_starts.push(nodes.size)
  Tree { nodes, shape: Shape(child_starts) }
}

// Says that these are a tree's first nodes, and where the first few nodes' children start.
spec fn Tree.begins_with(self, nodes: [Node], child_starts: [Int]) -> Bool {
  nodes.size <= @size()
    and (every s, node in nodes { identical(@nodes[s], node) })
    and every s, start in child_starts { @shape.first_child(s) == start }
}

// Says that the tree is the user's: it has their root, and each node has their children, in order.
pub spec fn Tree.is_given_by<Node: Copy, E>(
  self,
  root: Node,
  children: fn(take Node) -> List<Node> fails E,
) -> Bool {
  identical(@nodes[0], root) and every slot, node in @nodes {
    children(node) returns given
      and identical(@nodes[@shape.first_child(slot)..@shape.first_child(slot + 1)], given)
  }
}

// Indexes a tree in which each node holds a list of its children. No node is copied.
pub fn nested<Node>(root: Node, children: fn(Node) -> [Node]) -> Tree<read Node> {
  claim is_index_of(result, root, children)

  Tree<read Node>.of(root, node => borrow_each(children(node)))
}

// Says that a tree has this root, and that each node has just these children, in their order.
pub spec fn is_index_of<Node>(
  tree: Tree<read Node>,
  root: Node,
  children: fn(Node) -> [Node],
) -> Bool {
  identical(tree.nodes[0], root) and every slot, node in tree.nodes {
    first = tree.shape.first_child(slot)
    tree.shape.first_child(slot + 1) == first + children(node).size
      and every i, child in children(node) {
        tree.nodes.get(first + i) is some(stored) and identical(stored, child)
      }
  }
}

fn borrow_each<Node>(nodes: [Node]) -> List<read Node> {
  claim result.size == nodes.size and every i, node in nodes { identical(result[i], node) }

  var borrows = List<read Node>()
  for node in nodes { borrows.push(node) }
  borrows
}

// This is `slot_of`, for claims. It's -1 for an id that isn't in the tree.
pub spec fn Tree.slot(self, id: NodeId) -> Int {
  if id.position < @size() { @shape.slot_at(id.position) } else { -1 }
}

// Says whether `other` is such a relative of `node`.
pub spec fn Tree.is_related(self, node: NodeId, relation: Relation, other: NodeId) -> Bool {
  @shape.is_related(@slot(node), relation, @slot(other))
}

// Says that a scene is of this tree, and has the user's answers to some tests.
pub spec fn Tree.is_seen_in<Node, Test: Key + Copy + Owned, E>(
  self,
  scene: Scene<Test>,
  tests: [Test],
  passes_test: fn(Node, Test) -> Bool fails E,
) -> Bool {
  identical(scene.shape, @shape) and every test in tests {
    every slot, node in @nodes {
      passes_test(node, test) returns answer and scene.passing(test).has(slot) == answer
    }
  }
}

// Says whether a node is before another in document order, going by how they're related.
pub spec fn Tree.comes_before(self, a: NodeId, b: NodeId) -> Bool {
  @shape.comes_before(@slot(a), @slot(b))
}

// Ids are in document order, and no two are for the same node.
pub proof fn ids_are_in_document_order<Node>(tree: Tree<Node>, a: NodeId, b: NodeId) {
  require a.position < tree.size(), b.position < tree.size()
  claim (a.position < b.position) == tree.comes_before(a, b)
  claim (a == b) == (tree.slot(a) == tree.slot(b))

  positions_and_slots_agree(tree.shape)
  positions_are_document_order(tree.shape, tree.slot(a), tree.slot(b))
}

// Returns how many nodes the tree has.
pub fn Tree.size(self) -> Size { @shape.size() }

// Returns the user's node.
pub fn Tree.node(self, id: NodeId) -> read Node {
  claim identical(result, @nodes[@slot(id)])

  @nodes[@slot_of(id)]
}

// Returns a node's parent, or none for the root.
pub fn Tree.parent(self, id: NodeId) -> NodeId? {
  claim every other: NodeId { (result == other) == @is_related(id, :parent, other) }

  @id_of(try @shape.parent(@slot_of(id)))
}

// Returns the first node in document order that `is_wanted` accepts.
pub fn Tree.find(self, is_wanted: fn(Node) -> Bool) -> NodeId? {
  for position in 0..@size() {
    if is_wanted(@node(NodeId { position })) { return NodeId { position } }
  }

  none
}

internal fn Tree.slot_of(self, id: NodeId) -> Size {
  require id.position < @size()
  claim result == @slot(id) and result < @size() and @shape.position_of(result) == id.position

  proof positions_and_slots_agree(@shape)
  @shape.slot_at(id.position)
}

internal fn Tree.id_of(self, slot: Size) -> NodeId {
  claim slot < @size() and @slot(result) == slot

  proof positions_and_slots_agree(@shape)
  NodeId { position: @shape.position_of(slot) }
}
