// Demands that stop at a boundary.

import selectors { Relation, Selector, SelectorSet }

import ./documents { id }
import ./pages { Page, named, page }

fn found(within: Page, selector: Selector<Text>) -> List<Int> {
  var set = SelectorSet<Text>.new()
  added = set.add(selector)
  tree = within.document.tree()
  set
    .run(tree, (node, wanted) => within.passes(node, wanted))
    .matches(added)
    .map(node => node.position)
}

// Returns a match's links as text.
fn links(within: Page, selector: Selector<Text>, node: Int) -> List<Text> {
  var set = SelectorSet<Text>.new()
  added = set.add(selector)
  tree = within.document.tree()
  results = set.run(tree, (each, wanted) => within.passes(each, wanted))
  chain = results.witnesses(added, id(node)) else panic("that node is a match")
  chain.map(link => "{link.from.position} {link.relation} {link.to.position}")
}

fn await_rule() -> Selector<Text> {
  named("await").having(:ancestor, named("loop"), boundary: named("fn"))
}

test "an await is in a loop only if no function comes between them" {
  code = page("fn(loop(fn(await) await) await)")
  expect found(code, await_rule()) == [4]
  expect links(code, await_rule(), 4) == ["4 ancestor 1"]
}

test "a function is a generator only if the yield is its own" {
  code = page("module(fn(fn(yield)) fn(fn(yield) if(yield)))")
  generator = named("fn").contains(named("yield"), boundary: named("fn"))
  ordinary = named("fn").lacking(:descendant, named("yield"), boundary: named("fn"))
  expect found(code, generator) == [2, 4, 5]
  expect links(code, generator, 4) == ["4 descendant 8"]
  expect found(code, ordinary) == [1]
  expect links(code, ordinary, 1).is_empty()
}

test "a row belongs to its own table" {
  tables = page("table(caption row(table(row row)) row)")
  captioned = named("table").having(:child, named("caption"))
  second = named("row").nth(2, step: 2)
  (any_row, own_row) =
    (captioned.descendant(second), captioned.descendant(second, boundary: named("table")))
  var set = SelectorSet<Text>.new()
  (any_id, own_id) = (set.add(any_row), set.add(own_row))
  tree = tables.document.tree()
  results = set.run(tree, (node, wanted) => tables.passes(node, wanted))
  expect any_id != own_id
  expect results.matches(any_id) == [id(5), id(6)] and results.matches(own_id) == [id(6)]
  expect links(tables, own_row, 6) == ["6 ancestor 0", "0 child 1"]
}

test "a paragraph belongs to the last heading" {
  text = page("doc(h2 p h1 h2 note p h1 p)")
  heading = named("h1").or_else(named("h2"))
  under_h2 = named("h2").later_sibling(named("p"), boundary: heading)
  noted = heading.having(:later_sibling, named("note"), boundary: heading)
  expect found(text, under_h2) == [2, 6]
  expect links(text, under_h2, 2) == ["2 earlier_sibling 1"]
  expect links(text, under_h2, 6) == ["6 earlier_sibling 4"]
  expect found(text, noted) == [4]
}

test "what's inside a sibling isn't in the way" {
  under_h2 = named("h2").later_sibling(named("p"), boundary: named("h1"))
  expect found(page("doc(h2 div(h1) p)"), under_h2) == [4]
}

test "a boundary limits its own demand, and not one inside it" {
  code = page("fn(fn(loop(await)) loop(fn(await)))")
  (own, nested) =
    (named("fn").contains(await_rule(), boundary: named("fn")), named("fn").contains(await_rule()))
  expect found(code, own) == [1] and found(code, nested) == [0, 1]
  expect links(code, own, 1) == ["1 descendant 3", "3 ancestor 2"]

  in_any_loop = named("loop").descendant(named("await"))
  expect found(code, named("fn").contains(in_any_loop, boundary: named("fn"))) == [1, 5]
}

test "neither end is ever in the way" {
  tree = page("a(b(b) b)")
  (a, b, any_node) = (named("a"), named("b"), Selector<Text>.any_node())
  expect found(tree, a.descendant(b, boundary: any_node)) == [1, 3]
  expect found(tree, a.descendant(b, boundary: named("none"))) == [1, 2, 3]
  expect found(tree, b.having(:parent, a, boundary: any_node)) == [1, 3]
}

test "a boundary makes no other selector of a demand about a next-door relative" {
  relation = each(Relation.parent, :child, :previous_sibling, :next_sibling)
  (a, b, c) = (named("a"), named("b"), named("c"))
  var set = SelectorSet<Text>.new()
  expect set.add(a.having(relation, b, boundary: c)) == set.add(a.having(relation, b))
  expect set.add(a.lacking(relation, b, boundary: c)) == set.add(a.lacking(relation, b))
}

test "contains and the two links are short for having, with a boundary too" {
  (a, b, c) = (named("a"), named("b"), named("c"))
  var set = SelectorSet<Text>.new()
  expect set.add(a.contains(b, boundary: c)) == set.add(a.having(:descendant, b, boundary: c))
  expect set.add(a.descendant(b, boundary: c)) == set.add(b.having(:ancestor, a, boundary: c))
  expect set.add(a.later_sibling(b, boundary: c))
    == set.add(b.having(:earlier_sibling, a, boundary: c))
}

test "a boundary is any selector" {
  code = page("loop(class(fn(await)) fn(await))")
  rule =
    named("await").having(:ancestor, named("loop"), boundary: named("class").child(named("fn")))
  expect found(code, rule) == [5]
  expect links(code, rule, 5) == ["5 ancestor 0"]
}
