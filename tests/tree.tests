import selectors { Tree, nested_tree }

import ./documents { Move, Tags, grow, id, parse }

test "ids count nodes in document order" (root: Tags, rest: List<(Tags, Move)>) {
  document = grow(root, rest)
  tree = document.tree
  expect tree.size() == document.size()
  for node, parent in document.parents {
    expect tree.node(id(node)) == node
    expect tree.parent(id(node)) == parent.map(position => id(position))
  }
}

test "find gives the first node in document order, and not the shallowest" {
  document = parse("a(b(c) c)")
  tree = document.tree
  expect tree.find(node => document.passes(node, "c")) == id(2)
  expect tree.find(node => document.passes(node, "x")) is none
}

type Outline { children: List<Outline> }

// Returns the number of children of each node, in document order.
fn child_counts(outline: Outline) -> List<Int> {
  [Int(outline.children.size)].list() + outline.children.flat_map(child => child_counts(child))
}

test "a nested tree is in document order" (outline: Outline) {
  wanted = each(0..3)
  tree = nested_tree(outline, node => node.children)
  counts = child_counts(outline)
  expect List.filled_by(tree.size(), position => tree.node(id(position)).children.size) == counts
  expect tree.find(node => node.children.size == wanted)?.position == counts.find(wanted)
}

// It's unique, so this wouldn't compile if a node were copied.
unique type Folder { name: Text, inside: List<Folder> = [] }

test "a nested tree is borrowed" {
  root = Folder { name: "home", inside: [Folder { name: "mail" }, Folder { name: "music" }] }
  tree = nested_tree(root, folder => folder.inside)
  expect tree.size() == 3 and tree.node(id(2)).name == "music"
}

type Formula = number(Int) | negate(Formula) | add(Formula, Formula)

fn operands(formula: Formula) -> List<read Formula> {
  match formula {
    :number(_) => []
    :negate(inner) => [inner]
    :add(left, right) => [left, right]
  }
}

test "a variant's parts can be its children" {
  formula: Formula = :add(:negate(:number(1)), :number(2))
  tree = Tree<read Formula>.of(formula, node => operands(node))
  expect tree.find(node => node is :number(2)) == id(3)
}

test "depth is no limit" {
  tree = Tree<Int>.of(0, node => if node < 200_000 { [node + 1] } else { [] })
  expect tree.parent(id(200_000)) == id(199_999)
}
