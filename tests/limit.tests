// Indexing with a limit on the number of nodes.

import selectors { Selector, SelectorSet, TooManyNodes, Tree }

import ./documents { id }

test "links that lead in a circle are refused" {
  var asked = 0
  expect Tree<Int>.of_at_most(0, 1000, node => {
    asked += 1
    expect asked <= 1000
    [(node + 1) % 3]
  }) fails TooManyNodes { limit: 1000 }
}

fn two_leaves(node: Int) -> List<Int> {
  if node == 0 { [1, 2] } else { [] }
}

test "a tree may have as many nodes as the limit, and no more" {
  tree = Tree<Int>.of_at_most(0, each(3, Int.max_value()), node => two_leaves(node))
  var set = SelectorSet<Int>.new()
  added = set.add(Selector.any_node())
  expect set.run(tree, (_, _) => true).matches(added) == [id(0), id(1), id(2)]
  expect Tree<Int>.of_at_most(0, 2, node => two_leaves(node)) fails TooManyNodes { limit: 2 }
  expect Tree<Int>.of_at_most(0, 1, _ => []).size() == 1
}
