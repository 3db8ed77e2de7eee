// Reporting on every node of a large tree is prompt. If each node searched afresh, these would run
// out of time.

import selectors { Explanation, Fact, Link, Reason, Relation, Selector, SelectorSet, Tree }

import ./documents { id, set_of, tag }

// A node test asks for one of these.
type Element = table | row | cell | caption

fn element(wanted: Element) -> Selector<Element> { Selector.of(wanted) }

fn table_of(children: List<Element>, cells_in_a_row: Size) -> Tree<Element> {
  Tree<Element>.of(:table, node => match node {
    :table => children
    :row => List.filled(cells_in_a_row, Element.cell)
    :cell | :caption => []
  })
}

fn link(from: Int, relation: Relation, to: Int) -> Link {
  Link { from: id(from), relation, to: id(to) }
}

fn reason(depth: Size, node: Int, fact: Fact<Element>) -> Reason<Element> {
  Reason { depth, node: id(node), fact }
}

fn captioned_rows() -> Selector<Element> {
  element(:table).contains(element(:caption)).descendant(element(:row))
}

test "each of 100,000 rows is linked to the caption at the table's end" {
  tree = table_of(List.filled(100_000, Element.row) + [Element.caption], 5)
  (set, added) = set_of(captioned_rows())
  results = set.run(tree, (node, wanted) => node == wanted)
  chains = results.witnesses_of_each(added, results.matches(added))
  expect chains.size == 100_000
  for i, chain in chains {
    expect try chain == [link(1 + 6 * i, :ancestor, 0), link(0, :descendant, 600_001)]
  }
}

test "each of 100,000 rows is told that its table has no caption" {
  tree = table_of(List.filled(100_000, Element.row), 5)
  (set, added) = set_of(captioned_rows())
  results = set.run(tree, (node, wanted) => node == wanted)
  explanations = results.explain_each(added, List.filled_by(100_000, i => id(1 + 6 * i)))
  expect explanations.size == 100_000
  for i, why in explanations {
    expect why.reasons == [
      reason(0, 1 + 6 * i, :no_relative_fits(:ancestor, id(0))),
      reason(1, 0, :no_relative_fits(:descendant, id(1))),
      reason(2, 1, :failed(:caption)),
    ]
  }
}

test "a line of 200,000 rows is reported on, looking up and looking down" {
  tree = Tree<Int>.of(0, node => if node < 200_000 { [node + 1] } else { [] })
  var set = SelectorSet<Element>.new()
  inside = set.add(element(:table).descendant(element(:row)))
  captioned = set.add(element(:row).contains(element(:caption)))
  results = set.run(tree, (node, wanted) => wanted == if node == 0 { Element.table } else { :row })
  rows = List.filled_by(200_000, i => id(i + 1))
  chains = results.witnesses_of_each(inside, rows)
  explanations = results.explain_each(captioned, rows)
  for row in 1..=200_000 {
    expect try chains[row - 1] == [link(row, :ancestor, 0)]
    expect explanations[row - 1].reasons[0].fact
      == if row < 200_000 {
        :no_relative_fits(:descendant, id(row + 1))
      } else {
        :no_relative(:descendant)
      }
  }
}

test "each of 200,000 siblings is told that the one before it comes closest" {
  tree = table_of(List.filled(200_000, Element.row), 0)
  (set, added) = set_of(element(:caption).later_sibling(element(:row)))
  results = set.run(tree, (node, wanted) => node == wanted)
  explanations = results.explain_each(added, List.filled_by(200_000, i => id(i + 1)))
  expect explanations[0].reasons == [reason(0, 1, :no_relative(:earlier_sibling))]
  for row in 2..=200_000 {
    expect explanations[row - 1].reasons[0].fact == :no_relative_fits(:earlier_sibling, id(row - 1))
  }
}

test "two rows are explained promptly, though a long part is used many times" {
  // A test asks for a node by its number. Only the last node passes any test of the part.
  last = 19_999
  var part = Selector<Int>.of(last).also(Selector.of(-1))
  for n in 1..500 {
    part = part.or_else(Selector<Int>.of(-1 - n % 25).also(Selector.of(-1 - n / 25)))
  }

  var uses = Selector<Int>.any_node().contains(part)
  for n in 0..500 {
    tail = Selector<Int>.of(-1 - n % 25).also(Selector.of(-1 - n / 25))
    uses = uses.or_else(Selector<Int>.any_node().contains((copy part).also(tail)))
  }

  tree = Tree<Int>.of(0, node => [node * 2 + 1, node * 2 + 2].filter(child => child <= last))
  (set, added) = set_of(uses.child(Selector.any_node()))
  results = set.run(tree, (node, wanted) => node == wanted)
  rows = [1, 2].map(row => tree.find(node => node == row) else panic("the root has two children"))
  for why in results.explain_each(added, rows) {
    expect why.reasons.count(line => line.fact is :no_relative_fits(:descendant, _)) == 501
  }
}

// Explains the nodes from `first` on, none of which matches. Each node is numbered by its position.
fn explain_misses(
  selector: Selector<Text>,
  tree: Tree<Int>,
  first: Int,
  name_of: fn(Int) -> Text,
) -> List<Explanation<Text>> {
  (set, added) = set_of(selector)
  results = set.run(tree, (node, wanted) => name_of(node) == wanted)
  expect results.matches(added).is_empty()
  results.explain_each(added, List.filled_by(200_000, i => id(first + i)))
}

fn line_of(size: Int) -> Tree<Int> {
  Tree<Int>.of(0, node => if node + 1 < size { [node + 1] } else { [] })
}

fn expect_cut_off(
  why: Explanation<Text>,
  relation: Relation,
  closest: Int,
  relative: Int,
  blocker: Int,
) {
  expect why.reasons.size == 4
  expect why.reasons[0].fact == :no_relative_in_reach_fits(relation, id(closest))
  expect why.reasons[2].fact == :cut_off(relation, id(relative), id(blocker))
}

test "each of a line of 200,000 awaits is cut off from the loop at the top" {
  rule = tag("await").having(:ancestor, tag("loop"), boundary: tag("fn"))
  for i, why in explain_misses(
    rule,
    line_of(200_002),
    2,
    node => ["loop", "fn", "await"][min(node, 2)],
  ) {
    expect_cut_off(why, :ancestor, i + 1, 0, 1)
  }
}

test "each of 200,000 paragraphs is cut off from the first heading" {
  rule = tag("h2").later_sibling(tag("p"), boundary: tag("h1").or_else(tag("h2")))
  tree = Tree<Int>.of(0, node => List.filled_by(if node == 0 { 200_002 } else { 0 }, i => i + 1))
  for i, why in explain_misses(rule, tree, 3, node => ["doc", "h2", "h1", "p"][min(node, 3)]) {
    expect_cut_off(why, :earlier_sibling, i + 2, 1, 2)
  }
}

test "each of a line of 200,000 blocks is cut off from the await at the bottom" {
  rule = tag("block").contains(tag("await"), boundary: tag("fn"))
  for i, why in explain_misses(
    rule,
    line_of(200_002),
    0,
    node => ["block", "fn", "await"][max(node - 199_999, 0)],
  ) {
    expect_cut_off(why, :descendant, i + 1, 200_001, 200_000)
  }
}

test "each of a line of 200,000 functions is cut off from the await by the next" {
  rule = tag("fn").contains(tag("await"), boundary: tag("fn").or_else(tag("arrow")))
  for i, why in explain_misses(
    rule,
    line_of(200_002),
    0,
    node => ["fn", "arrow", "await"][max(node - 199_999, 0)],
  ) {
    expect_cut_off(why, :descendant, i + 1, 200_001, i + 1)
  }
}
