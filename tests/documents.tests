// The trees that the tests use, and short ways to ask about them. A node's number is its place in
// document order, and a node test asks for a tag.

import selectors { Explanation, NodeId, Relation, Results, Selector, SelectorId, SelectorSet, Tree }

// A node may have several tags, or none.
pub data Document { tags: List<List<Text>>, parents: List<Int?>, tree: Tree<Int> }

fn Document.new(take tags: List<List<Text>>, take parents: List<Int?>) -> Document {
  var children = List.filled(parents.size, List<Int>())
  for node, parent in parents {
    if parent is some(above) { children[above].push(node) }
  }

  Document { tags, parents, tree: Tree<Int>.of(0, node => children[node]) }
}

// Reads a tree such as "doc(a.b c(d))", where the node a.b has the tags a and b.
pub fn parse(text: Str) -> Document {
  var tags = List<List<Text>>(), parents = List<Int?>(), open = List<Int>()
  for word in text.replace("(", " ( ").replace(")", " ) ").words() {
    match word {
      "(" => open.push(tags.size - 1)
      ")" => _ = open.pop()
      else => {
        tags.push(word.split('.').map(name => "{name}"))
        parents.push(open.last())
      }
    }
  }

  Document(tags, parents)
}

// With only three tags, generated selectors often match.
pub type Tag = a | b | c

pub type Tags = List<Tag>

fn names_of(tags: Tags) -> List<Text> { tags.map(each => "{each.name}") }

// Where a generated node goes, compared with the one before it.
pub type Move = below | beside | up_one | up_two

// Builds a tree of any shape from generated values.
pub fn grow(root: Tags, rest: [(Tags, Move)]) -> Document {
  var tags: List<List<Text>> = [names_of(root)], parents: List<Int?> = [none]
  for (own, move) in rest {
    climbs = Int(move)
    var parent = tags.size - 1
    for _ in 0..climbs { parent = parents[parent] else 0 }
    tags.push(names_of(own))
    parents.push(parent)
  }

  Document(tags, parents)
}

pub fn Document.size(self) -> Int { @tags.size }

pub fn Document.passes(self, node: Int, name: Str) -> Bool { @tags[node].has(name) }

pub fn Document.nodes_where(self, is_wanted: fn(Int) -> Bool) -> List<Int> {
  List.filled_by(@size(), node => node).filter(node => is_wanted(node))
}

pub fn id(position: Int) -> NodeId { NodeId { position } }

pub fn tag(name: Str) -> Selector<Text> { Selector<Text>.of(name) }

// Returns a set that has just this selector, and its id there.
pub fn set_of<Test: Key + Copy + Owned>(
  selector: Selector<Test>,
  prefers_further_passes: Bool = false,
) -> (SelectorSet<Test>, SelectorId) {
  var set = SelectorSet<Test>.new(prefers_further_passes)
  added = set.add(selector)
  (set, added)
}

pub fn set_of_all(selectors: [Selector<Text>]) -> (SelectorSet<Text>, List<SelectorId>) {
  var set = SelectorSet<Text>.new()
  ids = selectors.map(selector => set.add(selector))
  (set, ids)
}

pub fn Document.run(self, set: SelectorSet<Text>) -> Results<Int, Text> {
  from self, set

  set.run(@tree, (node, name) => @passes(node, name))
}

// Writes an explanation as text, in which a node is called by its tags and its number.
pub fn Document.outline(self, explanation: Explanation<Text>) -> Text {
  explanation.outline(node => "{@tags[node.position].join(".")} {node.position}")
}

// The rest run one selector alone. This one returns the nodes that it finds.
pub fn Document.select(self, selector: Selector<Text>) -> List<Int> {
  (set, added) = set_of(selector)
  @run(set).matches(added).map(node => node.position)
}

// Returns a match's links, or none for a miss.
pub fn Document.chain(self, selector: Selector<Text>, node: Int) -> List<(Int, Relation, Int)>? {
  (set, added) = set_of(selector)
  links = try @run(set).witnesses(added, id(node))
  links.map(link => (link.from.position, link.relation, link.to.position))
}

pub fn Document.explain(self, selector: Selector<Text>, node: Int) -> Explanation<Text> {
  (set, added) = set_of(selector)
  @run(set).explain(added, id(node))
}

pub fn Document.why(self, selector: Selector<Text>, node: Int) -> Text {
  @outline(@explain(selector, node))
}
