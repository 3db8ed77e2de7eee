// Indexing with a limit on the number of nodes.

import selectors { NodeLimit, Selector, TooManyNodes, Tree }

import ./documents { id, set_of }

test "links that lead in a circle are refused" {
  var asked = 0
  expect Tree<Int>.of_at_most(0, 1000, node => {
    asked += 1
    expect asked <= 1000
    [(node + 1) % 3]
  }) fails TooManyNodes { limit: 1000 }
}

fn two_leaves(node: Int) -> List<Int> {
  if node == 0 { [1, 2] } else { [] }
}

test "a tree may have as many nodes as the limit, and no more" {
  tree = Tree<Int>.of_at_most(0, each(3, Int.max_value()), node => two_leaves(node))
  (set, added) = set_of(Selector<Int>.any_node())
  expect set.run(tree, (_, _) => true).matches(added) == [id(0), id(1), id(2)]
  expect Tree<Int>.of_at_most(0, 2, node => two_leaves(node)) fails TooManyNodes { limit: 2 }
  expect Tree<Int>.of_at_most(0, 1, _ => []).size() == 1
}

type Vertex = Int where 0 <= it <= 5

test "any links give the whole tree if it fits, and else a failure" (
  links: List<(Vertex, Vertex)>,
) {
  size = unfolded_size(links, 0, 0)
  for limit in 1..=40 {
    var asked = 0
    tree = Tree<Int>.of_at_most(0, limit, node => {
      asked += 1
      expect asked <= limit
      linked_from(links, node)
    }) catch refusal {
      expect refusal.limit == limit and not (size is some(nodes) and nodes <= limit)
      continue
    }

    whole = Tree<Int>.of(0, node => linked_from(links, node))
    expect size == tree.size() and tree.size() <= limit
    for at in 0..whole.size() {
      expect tree.node(id(at)) == whole.node(id(at)) and tree.parent(id(at)) == whole.parent(id(at))
    }
  }
}

fn linked_from(links: [(Vertex, Vertex)], node: Int) -> List<Int> {
  links.filter(link => link.0 == node).map(link => Int(link.1))
}

// Counts a node once for each way to it. Returns none if a way is so long that it has a circle.
fn unfolded_size(links: [(Vertex, Vertex)], node: Int, depth: Int) -> Int? {
  if depth > 5 { return none }
  var size = 1
  for child in linked_from(links, node) { size += try unfolded_size(links, child, depth + 1) }
  size
}

test "a node that's given twice counts twice, though there's no circle" {
  var asked = 0
  expect Tree<Int>.of_at_most(0, 1_000_000, node => {
    asked += 1
    expect asked <= 1_000_000
    if node < 40 { [node + 1, node + 1] } else { [] }
  }) fails TooManyNodes { limit: 1_000_000 }
}

data MissingNode { node: Int }

// Indexes a file's links, and notes each node whose children are asked for.
fn index_file(links: [List<Int>], limit: NodeLimit, edit asked: List<Int>) -> Tree<Int> {
  Tree<Int>.of_at_most(0, limit, node => {
    asked.push(node)
    links.get(node) else fail MissingNode { node }
  })
}

test "a link to a missing node gives the user's own failure" {
  var asked = List<Int>()
  expect index_file([[1], [7], []], 1000, edit asked) fails MissingNode { node: 7 }
  expect asked == [0, 1, 7]
}

test "a file with no nodes gives the user's own failure for the root" {
  var asked = List<Int>()
  expect index_file([], 1, edit asked) fails MissingNode { node: 0 }
  expect asked == [0]
}

test "too many nodes are met first, if the link to the missing one is over the limit" {
  var asked = List<Int>()
  expect index_file([[1], [7], []], 2, edit asked) fails TooManyNodes { limit: 2 }
  expect asked == [0, 1]
}

test "a function that can fail still indexes a sound file, and still refuses a circle" {
  var asked = List<Int>()
  expect index_file([[1], [2], []], 1000, edit asked).size() == 3
  expect index_file([[1], [2], [0]], 1000, edit asked) fails TooManyNodes { limit: 1000 }
}

type Outcome = whole(Int) | missing(Int) | too_many

// The file has the nodes below `size`, so any of its links may lead to a missing one.
test "any damaged file gives its whole tree or the first fault, and nothing is asked after that" (
  links: List<(Vertex, Vertex)>,
  size: Vertex,
) {
  file = List.filled_by(size, node => linked_from(links, node))
  for limit in 1..=40 {
    var asked = List<Int>()
    outcome: Outcome = Outcome.whole(index_file(file, limit, edit asked).size()) catch problem {
      match problem {
        MissingNode { node } => :missing(node)
        TooManyNodes(_) => :too_many
      }
    }

    expect (outcome, asked) == first_fault(file, limit)
  }
}

// Goes through a file level by level. Also returns the nodes whose children that takes.
fn first_fault(file: [List<Int>], limit: Int) -> (Outcome, List<Int>) {
  var level: List<Int> = [0], asked = List<Int>(), size = 1
  while not level.is_empty() {
    for node in level {
      asked.push(node)
      if node >= file.size { return (:missing(node), asked) }
      size += file[node].size
      if size > limit { return (:too_many, asked) }
    }

    level = level.flat_map(node => file[node])
  }

  (:whole(size), asked)
}
