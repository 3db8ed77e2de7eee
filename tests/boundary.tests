// Demands that stop at a boundary.

import selectors { Reason, Relation, Selector, SelectorSet }

import ./documents { id }
import ./pages { found, links, named, page, why }

fn await_rule() -> Selector<Text> {
  named("await").having(:ancestor, named("loop"), boundary: named("fn"))
}

test "an await is in a loop only if no function comes between them" {
  code = page("fn(loop(fn(await) await) await)")
  expect found(code, await_rule()) == [4]
  expect links(code, await_rule(), 4) == ["4 ancestor 1"]
  expect why(code, await_rule(), 5) == """
    await 5 has no ancestor within reach that fits, and fn 0 comes closest
      fn 0 fails the test loop
    """
  expect why(code, await_rule(), 3) == """
    await 3 has no ancestor within reach that fits, and fn 2 comes closest
      fn 2 fails the test loop
    await 3 is cut off from the ancestor loop 1 by fn 2
      fn 2 passes the test fn
    """
}

test "both reasons are given as data" {
  code = page("fn(loop(fn(await) await) await)")
  var set = SelectorSet<Text>.new()
  added = set.add(await_rule())
  tree = code.document.tree()
  results = set.run(tree, (node, wanted) => code.passes(node, wanted))
  expect results.explain(added, id(3)).reasons == [
    Reason { depth: 0, node: id(3), fact: :no_relative_in_reach_fits(:ancestor, id(2)) },
    Reason { depth: 1, node: id(2), fact: :failed("loop") },
    Reason { depth: 0, node: id(3), fact: :cut_off(:ancestor, id(1), id(2)) },
    Reason { depth: 1, node: id(2), fact: :passed("fn") },
  ]
}

test "a demand that's met, or has no such relative, is explained as it is with no boundary" {
  code = page("await(loop(await))")
  plain = named("await").having(:ancestor, named("loop"))
  for node in [0, 2] {
    expect why(code, await_rule(), node) == why(code, plain, node)
  }
}

test "a function is a generator only if the yield is its own" {
  code = page("module(fn(fn(yield)) fn(fn(yield) if(yield)))")
  generator = named("fn").contains(named("yield"), boundary: named("fn"))
  ordinary = named("fn").lacking(:descendant, named("yield"), boundary: named("fn"))
  expect found(code, generator) == [2, 4, 5]
  expect links(code, generator, 4) == ["4 descendant 8"]
  expect found(code, ordinary) == [1]
  expect links(code, ordinary, 1).is_empty()
  expect why(code, ordinary, 1) == """
    fn 1 passes the test fn
    fn 1 isn't ruled out
      fn 1 has no descendant within reach that fits, and fn 2 comes closest
        fn 2 fails the test yield
      fn 1 is cut off from the descendant yield 3 by fn 2
        fn 2 passes the test fn
    """
}

test "a descendant is cut off by the highest boundary node on the way to it" {
  generator = named("fn").contains(named("yield"), boundary: named("fn"))
  expect why(page("fn(fn if(fn(fn(yield))) fn(yield))"), generator, 0).lines()[2]
    == "fn 0 is cut off from the descendant yield 5 by fn 3"
}

test "a row belongs to its own table" {
  tables = page("table(caption row(table(row row)) row)")
  captioned = named("table").having(:child, named("caption"))
  second = named("row").nth(2, step: 2)
  (any_row, own_row) =
    (captioned.descendant(second), captioned.descendant(second, boundary: named("table")))
  var set = SelectorSet<Text>.new()
  (any_id, own_id) = (set.add(any_row), set.add(own_row))
  tree = tables.document.tree()
  results = set.run(tree, (node, wanted) => tables.passes(node, wanted))
  expect any_id != own_id
  expect results.matches(any_id) == [id(5), id(6)] and results.matches(own_id) == [id(6)]
  expect links(tables, own_row, 6) == ["6 ancestor 0", "0 child 1"]
  expect why(tables, own_row, 5) == """
    row 5 has no ancestor within reach that fits, and table 3 comes closest
      table 3 has no child that fits, and row 4 comes closest
        row 4 fails the test caption
    row 5 is cut off from the ancestor table 0 by table 3
      table 3 passes the test table
    """
}

test "a paragraph belongs to the last heading" {
  text = page("doc(h2 p h1 h2 note p h1 p)")
  heading = named("h1").or_else(named("h2"))
  under_h2 = named("h2").later_sibling(named("p"), boundary: heading)
  noted = heading.having(:later_sibling, named("note"), boundary: heading)
  expect found(text, under_h2) == [2, 6]
  expect links(text, under_h2, 2) == ["2 earlier_sibling 1"]
  expect links(text, under_h2, 6) == ["6 earlier_sibling 4"]
  expect found(text, noted) == [4]
  expect why(text, under_h2, 8).lines().has("p 8 is cut off from the earlier sibling h2 4 by h1 7")
  expect why(text, noted, 1) == """
    h2 1 has no later sibling within reach that fits, and p 2 comes closest
      p 2 fails the test note
    h2 1 is cut off from the later sibling note 5 by h1 3
      h1 3 passes the test h1
    """
}

test "what's inside a sibling isn't in the way" {
  under_h2 = named("h2").later_sibling(named("p"), boundary: named("h1"))
  expect found(page("doc(h2 div(h1) p)"), under_h2) == [4]
}

test "a boundary limits its own demand, and not one inside it" {
  code = page("fn(fn(loop(await)) loop(fn(await)))")
  (own, nested) =
    (named("fn").contains(await_rule(), boundary: named("fn")), named("fn").contains(await_rule()))
  expect found(code, own) == [1] and found(code, nested) == [0, 1]
  expect links(code, own, 1) == ["1 descendant 3", "3 ancestor 2"]
  var set = SelectorSet<Text>.new()
  _ = set.add(own)
  _ = set.add(nested)
  expect set.pass_count() == 2

  in_any_loop = named("loop").descendant(named("await"))
  expect found(code, named("fn").contains(in_any_loop, boundary: named("fn"))) == [1, 5]
}

test "neither end is ever in the way" {
  tree = page("a(b(b) b)")
  (a, b, any_node) = (named("a"), named("b"), Selector<Text>.any_node())
  expect found(tree, a.descendant(b, boundary: any_node)) == [1, 3]
  expect found(tree, a.descendant(b, boundary: named("none"))) == [1, 2, 3]
  expect found(tree, b.having(:parent, a, boundary: any_node)) == [1, 3]
  for node in 0..4 {
    expect why(tree, b.having(:parent, a, boundary: any_node), node)
      == why(tree, b.having(:parent, a), node)
  }
}

test "a boundary makes no other selector of a demand about a next-door relative" {
  relation = each(Relation.parent, :child, :previous_sibling, :next_sibling)
  (a, b, c) = (named("a"), named("b"), named("c"))
  var set = SelectorSet<Text>.new()
  expect set.add(a.having(relation, b, boundary: c)) == set.add(a.having(relation, b))
  expect set.add(a.lacking(relation, b, boundary: c)) == set.add(a.lacking(relation, b))
}

test "contains and the two links are short for having, with a boundary too" {
  (a, b, c) = (named("a"), named("b"), named("c"))
  var set = SelectorSet<Text>.new()
  expect set.add(a.contains(b, boundary: c)) == set.add(a.having(:descendant, b, boundary: c))
  expect set.add(a.descendant(b, boundary: c)) == set.add(b.having(:ancestor, a, boundary: c))
  expect set.add(a.later_sibling(b, boundary: c))
    == set.add(b.having(:earlier_sibling, a, boundary: c))
}

test "a boundary is any selector" {
  code = page("loop(class(fn(await)) fn(await))")
  rule =
    named("await").having(:ancestor, named("loop"), boundary: named("class").child(named("fn")))
  expect found(code, rule) == [5]
  expect links(code, rule, 5) == ["5 ancestor 0"]
  expect why(code, rule, 3) == """
    await 3 has no ancestor within reach that fits, and fn 2 comes closest
      fn 2 fails the test loop
    await 3 is cut off from the ancestor loop 0 by fn 2
      fn 2 passes the test fn
      fn 2 has the parent class 1, which fits
        class 1 passes the test class
    """
}

test "a boundary can be as above, and so can a demand's two reasons" {
  method = named("class").child(named("fn"))
  inside_for = named("await").having(:ancestor, named("for"), boundary: method)
  inside_while = named("await").having(:ancestor, named("while"), boundary: method)
  expect why(
    page("for(while(class(fn(await))))"),
    inside_for.or_else(inside_while).or_else(inside_for),
    4,
  ) == """
    await 4 has no ancestor within reach that fits, and fn 3 comes closest
      fn 3 fails the test for
    await 4 is cut off from the ancestor for 0 by fn 3
      fn 3 passes the test fn
      fn 3 has the parent class 2, which fits
        class 2 passes the test class
    await 4 has no ancestor within reach that fits, and fn 3 comes closest
      fn 3 fails the test while
    await 4 is cut off from the ancestor while 1 by fn 3
      fn 3 fits, as above
    await 4 doesn't fit, as above
    """
}
