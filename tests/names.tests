// Parts of a selector that have been given names.

import random
import selectors { Explanation, Fact, NodeId, Reason, Relation, Selector, SelectorSet }

import ./documents { id, parse, tag }
import ./drawn { draw_boundaries, draw_conditions, draw_document, draw_names, draw_recipe }
import ./model { Recipe }

fn heading() -> Selector<Text> { tag("h1").or_else(tag("h2")).named("a heading") }

fn await_rule() -> Selector<Text> {
  a_loop = tag("for").or_else(tag("while")).named("a loop")
  function = tag("def").or_else(tag("lambda")).named("a function")
  tag("await").having(:ancestor, a_loop, boundary: function)
}

test "what's wanted and the boundary are called by their names" {
  code = parse("while(lambda(await) await)")
  expect code.select(await_rule()) == [3]
  expect try code.chain(await_rule(), 3) == [(3, :ancestor, 0)]
  expect code.why(await_rule(), 2) == """
    await 2 has no ancestor within reach that fits, and lambda 1 comes closest
      lambda 1 doesn't count as a loop
        lambda 1 fails the test for
        lambda 1 fails the test while
    await 2 is cut off from the ancestor while 0 by lambda 1
      lambda 1 counts as a function
        lambda 1 passes the test lambda
    """
}

test "a name's reason is given as data" {
  code = parse("while(lambda(await) await)")
  reasons = code.explain(await_rule(), 2).reasons
  expect reasons[1] == Reason<Text> { depth: 1, node: id(1), fact: :does_not_count_as("a loop") }
  expect reasons[5] == Reason<Text> { depth: 1, node: id(1), fact: :counts_as("a function") }
}

test "a name hides no condition from the search for the closest relative" {
  tables = parse("table(body(row))")
  captioned = tag("table").having(:child, tag("caption")).named("a captioned table")
  listed = tag("row").having(:ancestor, captioned).named("a listed row")
  expect tables.select(listed).is_empty()
  expect tables.why(listed, 2) == """
    row 2 doesn't count as a listed row
      row 2 has no ancestor that fits, and table 0 comes closest
        table 0 doesn't count as a captioned table
          table 0 has no child that fits, and body 1 comes closest
            body 1 fails the test caption
    """
}

test "a name doesn't count as a condition" {
  first = tag("a").named("one").named("two").also(Selector<Text>.any_node().named("three"))
  wanted = first.also(tag("z")).or_else(tag("b").also(tag("c")).also(tag("z")))
  expect parse("doc(b.c a x)").why(wanted.later_sibling(tag("x")), 3).lines()[0]
    == "x 3 has no earlier sibling that fits, and b.c 1 comes closest"
}

test "a part that gives no reason still has its name's" {
  text = parse("doc(h1 p)")
  rest = Selector<Text>.any_node().named("anything").except(heading())
  expect text.select(rest) == [0, 2]
  expect try text.chain(rest, 0) == [] and try text.chain(rest, 2) == []
  expect text.why(rest, 2) == """
    p 2 counts as anything
    p 2 isn't ruled out
      p 2 doesn't count as a heading
        p 2 fails the test h1
        p 2 fails the test h2
    """
}

test "a name is only given where the explanation comes to its part" {
  text = parse("doc(h1 p h2)")
  second = heading().nth(2)
  expect text.select(second) == [3]
  expect text.why(second, 1) == "h1 1 is number 1 among siblings like it, and not number 2"
  expect text.why(second, 2) == """
    p 2 doesn't count as a heading
      p 2 fails the test h1
      p 2 fails the test h2
    """
}

test "the outer name comes first" {
  prose = tag("p").named("a paragraph").named("prose")
  expect parse("doc(p)").select(prose) == [1]
  expect parse("doc(p)").why(prose, 1) == """
    p 1 counts as prose
      p 1 counts as a paragraph
        p 1 passes the test p
    """
}

test "a named part is spelled out once for a node" {
  marked = heading().having(:child, tag("em")).or_else(heading().having(:child, tag("code")))
  expect parse("doc(h2)").select(marked).is_empty()
  expect parse("doc(h2)").why(marked, 0) == """
    doc 0 doesn't count as a heading
      doc 0 fails the test h1
      doc 0 fails the test h2
    doc 0 doesn't fit, as above
    """
}

test "a named part that's just a test, or any node, is spelled out once for a node" {
  (part, grounds) = each((tag("p"), "\n  p 0 passes the test p"), (Selector<Text>.any_node(), ""))
  twice = part.named("it").also(part.named("it"))
  expect parse("p").why(twice, 0) == "p 0 counts as it{grounds}\np 0 fits, as above"
}

test "a part that's above still shows each new name" {
  plain = tag("h1").or_else(tag("h2"))
  expect parse("p").why(plain.or_else(heading()).or_else(plain.named("a title")), 0) == """
    p 0 fails the test h1
    p 0 fails the test h2
    p 0 doesn't count as a heading
      p 0 doesn't fit, as above
    p 0 doesn't count as a title
      p 0 doesn't fit, as above
    """
}

test "two parts can have the same name" {
  expect parse("p").why(tag("p").named("text").except(tag("em").named("text")), 0) == """
    p 0 counts as text
      p 0 passes the test p
    p 0 isn't ruled out
      p 0 doesn't count as text
        p 0 fails the test em
    """
}

test "a name is shown just as it was given" (generated: Text) {
  name: Text = each(generated, "", " a_b ", "two\nlines", "\"\{x}\" \\ é 木")
  expect parse("p").why(Selector<Text>.any_node().named(name), 0) == "p 0 counts as " + name
}

test "a selector's names are part of how it was built" {
  var set = SelectorSet<Text>.new()
  first = set.add(tag("p").named("prose"))
  expect set.add(tag("p").named("prose")) == first
  expect set.add(tag("p").named("Prose")) != first and set.add(tag("p")) != first
}

test "names change no match, no witness and no relative that comes closest" {
  var rng = random.new(each(0..200)), set = SelectorSet<Text>.new()
  document = draw_document(edit rng, 30, [:below, :below, :beside, :beside, :up_one, :up_two])
  wanted = Recipe.or_else(draw_conditions(edit rng, 1 + rng.below(4)), draw_recipe(edit rng, 3))
  pairs = Relation.all.map(relation => {
    bare = draw_boundaries(edit rng, :having(:any_node, relation, wanted))
    with_names = draw_names(edit rng, bare)
    (set.add(with_names.selector()), set.add(bare.selector()))
  })

  results = document.run(set)
  nodes = List.filled_by(document.size(), node => id(node))
  for (with_names, bare) in pairs {
    expect results.matches(with_names) == results.matches(bare)
    expect results.witnesses_of_each(with_names, nodes) == results.witnesses_of_each(bare, nodes)
    for i, explanation in results.explain_each(with_names, nodes) {
      expect findings(explanation) == findings(results.explain(bare, nodes[i]))
    }
  }
}

// Returns what an explanation says of the tree, in order and without repeats. A name can only make
// it say a thing again where it would have been "as above".
fn findings(explanation: Explanation<Text>) -> List<(NodeId, Fact<Text>)> {
  said = explanation.reasons.filter(
    reason => reason.fact is not :counts_as(_)
      | :does_not_count_as(_)
      | :fits_as_above
      | :misses_as_above
  )
  Set.of(said.map(reason => (reason.node, reason.fact))).keys()
}

test "a named part that's used again and again is only spelled out once" {
  var doubled = tag("a")
  for _ in 0..100 {
    doubled = doubled.named("left").or_else(doubled.named("right"))
  }

  lines = parse("doc(b)").why(doubled.descendant(tag("b")), 1).lines()
  expect lines.size == 1 + 3 * 100 + 1
  expect lines.count(line => line.ends_with("as above")) == 99
}
