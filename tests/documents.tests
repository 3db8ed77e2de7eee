// The trees that the tests use. A node's number is its place in document order.

import selectors { NodeId, Selector, SelectorSet, Tree }

pub data Document { tags: List<Char>, parents: List<Int?> }

// Reads a tree such as "a(b c(d))", in which each letter is a node's tag.
pub fn parse(text: Str) -> Document {
  var document = Document { tags: [], parents: [] }, open = List<Int>()
  for c in text.chars {
    match c {
      '(' => open.push(document.tags.size - 1)
      ')' => _ = open.pop()
      ' ' => {}
      else => {
        document.tags.push(c)
        document.parents.push(open.last())
      }
    }
  }

  document
}

// With only three tags, generated selectors often match.
pub table Tag | letter: Char {
  a           | 'a'
  b           | 'b'
  c           | 'c'
}

// Where a generated node goes, compared with the one before it.
pub type Move = below | beside | up_one | up_two

// Builds a tree of any shape from generated values.
pub fn grow(root: Tag, rest: [(Tag, Move)]) -> Document {
  var document = Document { tags: [root.letter], parents: [none] }
  for (new_tag, move) in rest {
    climbs = Int(move)
    var parent = document.tags.size - 1
    for _ in 0..climbs { parent = document.parents[parent] else 0 }
    document.tags.push(new_tag.letter)
    document.parents.push(parent)
  }

  document
}

pub fn Document.size(self) -> Int { @tags.size }

pub fn Document.nodes_where(self, is_wanted: fn(Int) -> Bool) -> List<Int> {
  List.filled_by(@size(), node => node).filter(node => is_wanted(node))
}

pub fn Document.tree(self) -> Tree<Int> {
  Tree<Int>.of(0, parent => @nodes_where(node => @parents[node] == parent))
}

pub fn id(position: Int) -> NodeId { NodeId { position } }

pub fn tag(letter: Char) -> Selector<Char> { Selector.of(letter) }

// Returns the nodes that a selector finds when it's run alone.
pub fn Document.select(self, selector: Selector<Char>) -> List<Int> {
  var set = SelectorSet<Char>.new()
  added = set.add(selector)
  tree = @tree()
  set.run(tree, (node, letter) => @tags[node] == letter).matches(added).map(node => node.position)
}
