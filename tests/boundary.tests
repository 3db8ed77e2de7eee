// Demands that stop at a boundary.

import selectors { Reason, Relation, Selector, SelectorSet }

import ./documents { id, parse, set_of, set_of_all, tag }

fn await_rule() -> Selector<Text> {
  tag("await").having(:ancestor, tag("loop"), boundary: tag("fn"))
}

test "an await is in a loop only if no function comes between them" {
  code = parse("fn(loop(fn(await) await) await)")
  expect code.select(await_rule()) == [4]
  expect try code.chain(await_rule(), 4) == [(4, :ancestor, 1)]
  expect code.why(await_rule(), 5) == """
    await 5 has no ancestor within reach that fits, and fn 0 comes closest
      fn 0 fails the test loop
    """
  expect code.why(await_rule(), 3) == """
    await 3 has no ancestor within reach that fits, and fn 2 comes closest
      fn 2 fails the test loop
    await 3 is cut off from the ancestor loop 1 by fn 2
      fn 2 passes the test fn
    """
}

test "the two reasons for a relative that's cut off are given as data" {
  code = parse("fn(loop(fn(await) await) await)")
  expect code.explain(await_rule(), 3).reasons == [
    Reason { depth: 0, node: id(3), fact: :no_relative_in_reach_fits(:ancestor, id(2)) },
    Reason { depth: 1, node: id(2), fact: :failed("loop") },
    Reason { depth: 0, node: id(3), fact: :cut_off(:ancestor, id(1), id(2)) },
    Reason { depth: 1, node: id(2), fact: :passed("fn") },
  ]
}

test "a demand that's met, or has no such relative, is explained as it is with no boundary" {
  code = parse("await(loop(await))")
  plain = tag("await").having(:ancestor, tag("loop"))
  for node in [0, 2] { expect code.why(await_rule(), node) == code.why(plain, node) }
}

test "a function is a generator only if the yield is its own" {
  code = parse("module(fn(fn(yield)) fn(fn(yield) if(yield)))")
  generator = tag("fn").contains(tag("yield"), boundary: tag("fn"))
  ordinary = tag("fn").lacking(:descendant, tag("yield"), boundary: tag("fn"))
  expect code.select(generator) == [2, 4, 5]
  expect try code.chain(generator, 4) == [(4, :descendant, 8)]
  expect code.select(ordinary) == [1]
  expect try code.chain(ordinary, 1) == []
  expect code.why(ordinary, 1) == """
    fn 1 passes the test fn
    fn 1 isn't ruled out
      fn 1 has no descendant within reach that fits, and fn 2 comes closest
        fn 2 fails the test yield
      fn 1 is cut off from the descendant yield 3 by fn 2
        fn 2 passes the test fn
    """
}

test "a descendant is cut off by the highest boundary node on the way to it" {
  generator = tag("fn").contains(tag("yield"), boundary: tag("fn"))
  expect parse("fn(fn if(fn(fn(yield))) fn(yield))").why(generator, 0).lines()[2]
    == "fn 0 is cut off from the descendant yield 5 by fn 3"
}

test "a row belongs to its own table" {
  tables = parse("table(caption row(table(row row)) row)")
  captioned = tag("table").having(:child, tag("caption"))
  second = tag("row").nth(2, step: 2)
  (any_row, own_row) =
    (captioned.descendant(second), captioned.descendant(second, boundary: tag("table")))
  (set, ids) = set_of_all([any_row, own_row])
  (any_id, own_id) = (ids[0], ids[1])
  results = tables.run(set)
  expect any_id != own_id
  expect results.matches(any_id) == [id(5), id(6)] and results.matches(own_id) == [id(6)]
  expect try tables.chain(own_row, 6) == [(6, :ancestor, 0), (0, :child, 1)]
  expect tables.why(own_row, 5) == """
    row 5 has no ancestor within reach that fits, and table 3 comes closest
      table 3 has no child that fits, and row 4 comes closest
        row 4 fails the test caption
    row 5 is cut off from the ancestor table 0 by table 3
      table 3 passes the test table
    """
}

test "a paragraph belongs to the last heading" {
  text = parse("doc(h2 p h1 h2 note p h1 p)")
  heading = tag("h1").or_else(tag("h2"))
  under_h2 = tag("h2").later_sibling(tag("p"), boundary: heading)
  noted = heading.having(:later_sibling, tag("note"), boundary: heading)
  expect text.select(under_h2) == [2, 6]
  expect try text.chain(under_h2, 2) == [(2, :earlier_sibling, 1)]
  expect try text.chain(under_h2, 6) == [(6, :earlier_sibling, 4)]
  expect text.select(noted) == [4]
  expect text.why(under_h2, 8).lines().has("p 8 is cut off from the earlier sibling h2 4 by h1 7")
  expect text.why(noted, 1) == """
    h2 1 has no later sibling within reach that fits, and p 2 comes closest
      p 2 fails the test note
    h2 1 is cut off from the later sibling note 5 by h1 3
      h1 3 passes the test h1
    """
}

test "a node lacks an earlier sibling that's cut off" {
  text = parse("doc(h2 p h1 p)")
  rule = tag("p").lacking(:earlier_sibling, tag("h2"), boundary: tag("h1"))
  expect text.select(rule) == [4]
  expect try text.chain(rule, 4) == []
  expect text.why(rule, 2) == """
    p 2 is ruled out
      p 2 has the earlier sibling h2 1, which fits
        h2 1 passes the test h2
    """
  expect text.why(rule, 4) == """
    p 4 passes the test p
    p 4 isn't ruled out
      p 4 has no earlier sibling within reach that fits, and h1 3 comes closest
        h1 3 fails the test h2
      p 4 is cut off from the earlier sibling h2 1 by h1 3
        h1 3 passes the test h1
    """
}

test "what's inside a sibling isn't in the way" {
  under_h2 = tag("h2").later_sibling(tag("p"), boundary: tag("h1"))
  expect parse("doc(h2 div(h1) p)").select(under_h2) == [4]
}

test "a boundary limits its own demand, and not one inside it" {
  code = parse("fn(fn(loop(await)) loop(fn(await)))")
  (own, nested) =
    (tag("fn").contains(await_rule(), boundary: tag("fn")), tag("fn").contains(await_rule()))
  expect code.select(own) == [1] and code.select(nested) == [0, 1]
  expect try code.chain(own, 1) == [(1, :descendant, 3), (3, :ancestor, 2)]
  (set, _) = set_of_all([own, nested])
  expect set.pass_count() == 2

  in_any_loop = tag("loop").descendant(tag("await"))
  expect code.select(tag("fn").contains(in_any_loop, boundary: tag("fn"))) == [1, 5]
}

test "neither end is ever in the way" {
  tree = parse("a(b(b) b)")
  (a, b, any_node) = (tag("a"), tag("b"), Selector<Text>.any_node())
  expect tree.select(a.descendant(b, boundary: any_node)) == [1, 3]
  expect tree.select(a.descendant(b, boundary: tag("none"))) == [1, 2, 3]
  expect tree.select(b.having(:parent, a, boundary: any_node)) == [1, 3]
  for node in 0..4 {
    expect tree.why(b.having(:parent, a, boundary: any_node), node)
      == tree.why(b.having(:parent, a), node)
  }
}

test "a boundary makes no other selector of a demand about a next-door relative" {
  relation = each(Relation.parent, :child, :previous_sibling, :next_sibling)
  (a, b, c) = (tag("a"), tag("b"), tag("c"))
  var set = SelectorSet<Text>.new()
  expect set.add(a.having(relation, b, boundary: c)) == set.add(a.having(relation, b))
  expect set.add(a.lacking(relation, b, boundary: c)) == set.add(a.lacking(relation, b))
}

test "no test is asked for the sake of a boundary on a demand about a child" {
  document = parse("doc(p(em))")
  (set, added) = set_of(tag("p").having(:child, tag("em"), boundary: tag("code")))
  var asked = List<Text>()
  results = set.run(document.tree, (node, name) => {
    asked.push(name)
    document.passes(node, name)
  })

  expect results.matches(added) == [id(1)]
  expect asked.size == 6 and not asked.has("code")
}

test "contains and the two links are short for having, with a boundary too" {
  (a, b, c) = (tag("a"), tag("b"), tag("c"))
  var set = SelectorSet<Text>.new()
  expect set.add(a.contains(b, boundary: c)) == set.add(a.having(:descendant, b, boundary: c))
  expect set.add(a.descendant(b, boundary: c)) == set.add(b.having(:ancestor, a, boundary: c))
  expect set.add(a.later_sibling(b, boundary: c))
    == set.add(b.having(:earlier_sibling, a, boundary: c))
}

test "a boundary is any selector" {
  code = parse("loop(class(fn(await)) fn(await))")
  rule = tag("await").having(:ancestor, tag("loop"), boundary: tag("class").child(tag("fn")))
  expect code.select(rule) == [5]
  expect try code.chain(rule, 5) == [(5, :ancestor, 0)]
  expect code.why(rule, 3) == """
    await 3 has no ancestor within reach that fits, and fn 2 comes closest
      fn 2 fails the test loop
    await 3 is cut off from the ancestor loop 0 by fn 2
      fn 2 passes the test fn
      fn 2 has the parent class 1, which fits
        class 1 passes the test class
    """
}

test "a boundary can be as above, and so can a demand's two reasons" {
  method = tag("class").child(tag("fn"))
  inside_for = tag("await").having(:ancestor, tag("for"), boundary: method)
  inside_while = tag("await").having(:ancestor, tag("while"), boundary: method)
  code = parse("for(while(class(fn(await))))")
  expect code.why(inside_for.or_else(inside_while).or_else(inside_for), 4) == """
    await 4 has no ancestor within reach that fits, and fn 3 comes closest
      fn 3 fails the test for
    await 4 is cut off from the ancestor for 0 by fn 3
      fn 3 passes the test fn
      fn 3 has the parent class 2, which fits
        class 2 passes the test class
    await 4 has no ancestor within reach that fits, and fn 3 comes closest
      fn 3 fails the test while
    await 4 is cut off from the ancestor while 1 by fn 3
      fn 3 fits, as above
    await 4 doesn't fit, as above
    """
}
