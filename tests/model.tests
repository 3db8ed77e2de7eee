// A slow, plain meaning for selectors, which shares no code with the package.

import selectors { Selector }

import ./documents { Document, Tag }

// One case for each way to build a selector.
pub type Recipe =
  | tag(Tag)
  | any_node
  | also(Recipe, Recipe)
  | or_else(Recipe, Recipe)
  | except(Recipe, Recipe)

pub fn Recipe.selector(self) -> Selector<Char> {
  match self {
    :tag(tag) => Selector.of(tag.letter)
    :any_node => Selector.any_node()
    :also(a, b) => a.selector().also(b.selector())
    :or_else(a, b) => a.selector().or_else(b.selector())
    :except(a, b) => a.selector().except(b.selector())
  }
}

// Returns the nodes that the recipe describes, in document order.
pub fn Recipe.expected(self, document: Document) -> List<Int> {
  match self {
    :tag(tag) => document.nodes_where(node => document.tags[node] == tag.letter)
    :any_node => document.nodes_where(_ => true)
    :also(a, b) => sift(document, a, b, (node, xs, ys) => xs.has(node) and ys.has(node))
    :or_else(a, b) => sift(document, a, b, (node, xs, ys) => xs.has(node) or ys.has(node))
    :except(a, b) => sift(document, a, b, (node, xs, ys) => xs.has(node) and not ys.has(node))
  }
}

fn sift(
  document: Document,
  a: Recipe,
  b: Recipe,
  keep: fn(Int, [Int], [Int]) -> Bool,
) -> List<Int> {
  xs = a.expected(document)
  ys = b.expected(document)
  document.nodes_where(node => keep(node, xs, ys))
}
