// A slow, plain meaning for selectors, which shares no code with the package.

import selectors { Relation, Selector }

import ./documents { Document, Tag, tag }

pub type First = Int where 1 <= it <= 3
pub type Stride = Int where 0 <= it <= 3

// One case for each way to build a selector.
pub type Recipe =
  | tag(Tag)
  | any_node
  | root
  | also(Recipe, Recipe)
  | or_else(Recipe, Recipe)
  | except(Recipe, Recipe)
  | having(Recipe, Relation, Recipe)
  | lacking(Recipe, Relation, Recipe)
  // These two end with a boundary.
  | having_within(Recipe, Relation, Recipe, Recipe)
  | lacking_within(Recipe, Relation, Recipe, Recipe)
  | contains(Recipe, Recipe)
  | child(Recipe, Recipe)
  | descendant(Recipe, Recipe)
  | next_sibling(Recipe, Recipe)
  | later_sibling(Recipe, Recipe)
  | nth(Recipe, First, Stride)
  | nth_last(Recipe, First, Stride)
  | named(Recipe, Text)

pub fn Recipe.selector(self) -> Selector<Text> {
  match self {
    :tag(tag) => Selector<Text>.of(tag.name)
    :any_node => Selector.any_node()
    :root => Selector.root()
    :also(a, b) => a.selector().also(b.selector())
    :or_else(a, b) => a.selector().or_else(b.selector())
    :except(a, b) => a.selector().except(b.selector())
    :having(a, relation, b) => a.selector().having(relation, b.selector())
    :lacking(a, relation, b) => a.selector().lacking(relation, b.selector())
    :having_within(a, relation, b, c) =>
      a.selector().having(relation, b.selector(), boundary: c.selector())
    :lacking_within(a, relation, b, c) =>
      a.selector().lacking(relation, b.selector(), boundary: c.selector())
    :contains(a, b) => a.selector().contains(b.selector())
    :child(a, b) => a.selector().child(b.selector())
    :descendant(a, b) => a.selector().descendant(b.selector())
    :next_sibling(a, b) => a.selector().next_sibling(b.selector())
    :later_sibling(a, b) => a.selector().later_sibling(b.selector())
    :nth(a, first, step) => a.selector().nth(first, step)
    :nth_last(a, first, step) => a.selector().nth_last(first, step)
    :named(a, name) => a.selector().named(name)
  }
}

// Returns the nodes that the recipe describes, in document order.
pub fn Recipe.expected(self, document: Document) -> List<Int> {
  match self {
    :tag(tag) => document.nodes_where(node => document.passes(node, tag.name))
    :any_node => document.nodes_where(_ => true)
    :root => [0]
    :also(a, b) => sift(document, a, b, (node, xs, ys) => xs.has(node) and ys.has(node))
    :or_else(a, b) => sift(document, a, b, (node, xs, ys) => xs.has(node) or ys.has(node))
    :except(a, b) => sift(document, a, b, (node, xs, ys) => xs.has(node) and not ys.has(node))
    :having(a, relation, b) => sift(document, a, b, (node, xs, ys) => {
      xs.has(node) and ys.any(other => is_related(document, node, relation, other))
    })
    :lacking(a, relation, b) => sift(document, a, b, (node, xs, ys) => {
      xs.has(node) and not ys.any(other => is_related(document, node, relation, other))
    })
    :having_within(a, relation, b, c) | :lacking_within(a, relation, b, c) => {
      stops = c.expected(document)
      sift(document, a, b, (node, xs, ys) => {
        xs.has(node)
          and ys.any(other => is_in_reach(document, node, relation, other, stops))
            == (self is :having_within(_, _, _, _))
      })
    }
    :contains(a, b) => Recipe.having(a, :descendant, b).expected(document)
    :child(a, b) => Recipe.having(b, :parent, a).expected(document)
    :descendant(a, b) => Recipe.having(b, :ancestor, a).expected(document)
    :next_sibling(a, b) => Recipe.having(b, :previous_sibling, a).expected(document)
    :later_sibling(a, b) => Recipe.having(b, :earlier_sibling, a).expected(document)
    :nth(a, first, step) => count_off(document, a, :earlier_sibling, first, step)
    :nth_last(a, first, step) => count_off(document, a, :later_sibling, first, step)
    :named(a, _) => a.expected(document)
  }
}

fn count_off(document: Document, a: Recipe, ahead: Relation, first: Int, step: Int) -> List<Int> {
  xs = a.expected(document)
  wanted = List.filled_by(xs.size, n => first + n * step)
  xs.filter(node => wanted.has(1 + xs.count(other => is_related(document, node, ahead, other))))
}

fn sift(
  document: Document,
  a: Recipe,
  b: Recipe,
  keep: fn(Int, [Int], [Int]) -> Bool,
) -> List<Int> {
  xs = a.expected(document)
  ys = b.expected(document)
  document.nodes_where(node => keep(node, xs, ys))
}

// Returns true if `other` is such a relative of `node`.
pub fn is_related(document: Document, node: Int, relation: Relation, other: Int) -> Bool {
  match relation {
    :parent => document.parents[node] == other
    :ancestor => document.parents[node] is some(parent)
      and (parent == other or is_related(document, parent, :ancestor, other))
    :child => is_related(document, other, :parent, node)
    :descendant => is_related(document, other, :ancestor, node)
    :previous_sibling => is_related(document, other, :next_sibling, node)
    :next_sibling => is_related(document, node, :later_sibling, other)
      and not document.parents[node + 1..other].has(document.parents[node])
    :earlier_sibling => is_related(document, other, :later_sibling, node)
    :later_sibling => other > node and document.parents[other] == document.parents[node]
  }
}

// Returns the nodes strictly between a node and such a relative, starting with the nearest to it.
pub fn between(document: Document, node: Int, relation: Relation, other: Int) -> List<Int> {
  (first, last) = (min(node, other), max(node, other))
  var nodes = List<Int>()
  match relation {
    :parent | :ancestor | :child | :descendant => {
      var below = last
      while document.parents[below] is some(parent) and parent != first {
        nodes.insert(0, parent)
        below = parent
      }
    }
    else => for sibling in first + 1..last {
      if document.parents[sibling] == document.parents[node] { nodes.push(sibling) }
    }
  }

  if other < node { nodes.reversed() } else { nodes }
}

// Returns the nodes that match the boundary of the recipe's last demand, if it has one.
pub fn Recipe.stops(self, document: Document) -> List<Int> {
  if self is :having_within(_, _, _, c) | :lacking_within(_, _, _, c) {
    c.expected(document)
  } else {
    []
  }
}

// `stops` are the nodes that match the boundary.
pub fn is_in_reach(
  document: Document,
  node: Int,
  relation: Relation,
  other: Int,
  stops: [Int],
) -> Bool {
  is_related(document, node, relation, other)
    and (stops.is_empty()
      or not between(document, node, relation, other).any(each => stops.has(each)))
}

pub fn Recipe.condition_count(self) -> Int {
  match self {
    :any_node => 0
    :tag(_) | :root => 1
    :also(a, b) => a.condition_count() + b.condition_count()
    :or_else(a, b) => max(a.condition_count(), b.condition_count())
    :except(a, _) | :nth(a, _, _) | :nth_last(a, _, _) => a.condition_count() + 1
    :having(a, _, _) | :lacking(a, _, _) | :contains(a, _) => a.condition_count() + 1
    :having_within(a, _, _, _) | :lacking_within(a, _, _, _) => a.condition_count() + 1
    :child(_, b) | :descendant(_, b) => b.condition_count() + 1
    :next_sibling(_, b) | :later_sibling(_, b) => b.condition_count() + 1
    :named(a, _) => a.condition_count()
  }
}

// Returns how many conditions each node meets before its first miss.
pub fn Recipe.met_in_a_row(self, document: Document) -> List<Int> {
  var met: List<Int> = match self {
    :any_node | :tag(_) | :root => List.filled(document.size(), 0)
    :also(a, b) => {
      var both = a.met_in_a_row(document)
      of_b = b.met_in_a_row(document)
      for node in a.expected(document) { both[node] += of_b[node] }
      both
    }
    :or_else(a, b) => {
      (of_a, of_b) = (a.met_in_a_row(document), b.met_in_a_row(document))
      List.filled_by(document.size(), node => max(of_a[node], of_b[node]))
    }
    :except(a, _) | :nth(a, _, _) | :nth_last(a, _, _) => a.met_in_a_row(document)
    :having(a, _, _) | :lacking(a, _, _) | :contains(a, _) => a.met_in_a_row(document)
    :having_within(a, _, _, _) | :lacking_within(a, _, _, _) => a.met_in_a_row(document)
    :child(_, b) | :descendant(_, b) => b.met_in_a_row(document)
    :next_sibling(_, b) | :later_sibling(_, b) => b.met_in_a_row(document)
    :named(a, _) => a.met_in_a_row(document)
  }

  for node in @expected(document) { met[node] = @condition_count() }
  met
}

// Returns the relative within reach that comes closest to fitting, which is one that fits if any
// does.
pub fn Recipe.closest(
  self,
  document: Document,
  node: Int,
  relation: Relation,
  stops: [Int] = [],
) -> Int? {
  met = @met_in_a_row(document)
  var relatives = document.nodes_where(other => is_in_reach(document, node, relation, other, stops))
  if relation is :ancestor | :earlier_sibling { relatives.reverse() }
  most = try relatives.map(relative => met[relative]).max()
  relatives.first_where(relative => met[relative] == most)
}

// Returns the relative that would be the witness with no boundary, and the nearest boundary node on
// the way to it.
pub fn Recipe.cut_off(
  self,
  document: Document,
  node: Int,
  relation: Relation,
  stops: [Int],
) -> (Int, Int)? {
  witness = try @closest(document, node, relation)
  if not @expected(document).has(witness) { return none }
  (witness, try between(document, node, relation, witness).first_where(each => stops.has(each)))
}
