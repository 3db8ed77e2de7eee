// The trees that the tests use. A node's number is its place in document order.

import selectors { NodeId, Selector, SelectorSet, Tree }

// A node's tags are the letters of the tests that it passes, which may be none or several.
pub data Document { tags: List<Text>, parents: List<Int?> }

// Reads a tree such as "a(b c(d))", in which each letter is a node's tag.
pub fn parse(text: Str) -> Document {
  var document = Document { tags: [], parents: [] }, open = List<Int>()
  for c in text.chars {
    match c {
      '(' => open.push(document.tags.size - 1)
      ')' => _ = open.pop()
      ' ' => {}
      else => {
        document.tags.push("{c}")
        document.parents.push(open.last())
      }
    }
  }

  document
}

// With only three tags, generated selectors often match.
pub table Tag | letter: Char {
  a           | 'a'
  b           | 'b'
  c           | 'c'
}

pub type Tags = List<Tag>

fn letters(tags: Tags) -> Text { tags.map(each => each.name).join("") }

// Where a generated node goes, compared with the one before it.
pub type Move = below | beside | up_one | up_two

// Builds a tree of any shape from generated values.
pub fn grow(root: Tags, rest: [(Tags, Move)]) -> Document {
  var document = Document { tags: [letters(root)], parents: [none] }
  for (tags, move) in rest {
    climbs = Int(move)
    var parent = document.tags.size - 1
    for _ in 0..climbs { parent = document.parents[parent] else 0 }
    document.tags.push(letters(tags))
    document.parents.push(parent)
  }

  document
}

pub fn Document.size(self) -> Int { @tags.size }

pub fn Document.passes(self, node: Int, letter: Char) -> Bool { @tags[node].chars.has(letter) }

pub fn Document.nodes_where(self, is_wanted: fn(Int) -> Bool) -> List<Int> {
  List.filled_by(@size(), node => node).filter(node => is_wanted(node))
}

pub fn Document.tree(self) -> Tree<Int> {
  Tree<Int>.of(0, parent => @nodes_where(node => @parents[node] == parent))
}

pub fn id(position: Int) -> NodeId { NodeId { position } }

pub fn tag(letter: Char) -> Selector<Char> { Selector.of(letter) }

// Returns the nodes that a selector finds when it's run alone.
pub fn Document.select(self, selector: Selector<Char>) -> List<Int> {
  var set = SelectorSet<Char>.new()
  added = set.add(selector)
  tree = @tree()
  set.run(tree, (node, letter) => @passes(node, letter)).matches(added).map(node => node.position)
}
