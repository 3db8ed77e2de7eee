import random
import selectors { Explanation, Fact, Reason, Selector, SelectorSet }

import ./documents { Document, id, parse, tag }
import ./drawn { draw_boundaries, draw_document, draw_names, draw_recipe }
import ./model { is_related }
import ./pages { named, page }

fn explain(document: Document, selector: Selector<Char>, node: Int) -> Explanation<Char> {
  var set = SelectorSet<Char>.new()
  added = set.add(selector)
  tree = document.tree()
  set.run(tree, (each, letter) => document.passes(each, letter)).explain(added, id(node))
}

// Names a node by its tag and its position.
fn why(document: Document, selector: Selector<Char>, node: Int) -> Text {
  explain(document, selector, node).outline(each => "{document.tags[each.position]}{each.position}")
}

fn tables() -> Document { parse("d(t(b(r r)) t(c r r r))") }

fn second_rows() -> Selector<Char> {
  tag('t').having(:child, tag('c')).descendant(tag('r').nth(2, step: 2))
}

expect why(tables(), second_rows(), 2) == "b2 fails the test r"

expect why(tables(), second_rows(), 9)
  == "r9 is number 3 among siblings like it, and not one of 2, 4 and so on"

expect why(parse("x(a a)"), tag('a').nth_last(1), 1)
  == "a1 is number 2 from the end among siblings like it, and not number 1"

expect why(parse("a"), tag('b').child(tag('a')), 0) == "a0 has no parent"
expect why(parse("a"), tag('b').or_else(tag('c')), 0) == "a0 fails the test b\na0 fails the test c"

test "the ancestor that came closest is blamed, and not the nearest" {
  expect why(tables(), second_rows(), 4) == """
    r4 has no ancestor that fits, and t1 comes closest
      t1 has no child that fits, and b2 comes closest
        b2 fails the test c
    """
}

test "a match is explained too" {
  expect why(tables(), second_rows(), 8) == """
    r8 is number 2 among siblings like it, which is wanted
    r8 passes the test r
    r8 has the ancestor t5, which fits
      t5 passes the test t
      t5 has the child c6, which fits
        c6 passes the test c
    """
}

test "what rules a node out is shown" {
  outside = tag('a').lacking(:previous_sibling, tag('b'))
  expect why(parse("x(b a a)"), outside, 2) == """
    a2 is ruled out
      a2 has the previous sibling b1, which fits
        b1 passes the test b
    """
  expect why(parse("x(b a a)"), outside, 3) == """
    a3 passes the test a
    a3 isn't ruled out
      a3 has the previous sibling a2, which doesn't fit
        a2 fails the test b
    """
}

test "a part that's used again and again is only explained once" {
  var doubled = tag('a').child(tag('b'))
  for _ in 0..100 { doubled = doubled.or_else(doubled) }
  expect why(parse("b"), doubled, 0)
    == "b0 has no parent" + "\nb0 doesn't fit, as above".repeat(100)
}

test "a node test is spelled out each time that it comes up" {
  selector =
    named("p").having(:child, named("em")).or_else(named("p").having(:child, named("code")))
  expect pages.why(page("doc"), selector, 0) == "doc 0 fails the test p\ndoc 0 fails the test p"
}

test "a part that gave no reason isn't said to be above" {
  any_node = Selector<Char>.any_node()
  var silent = each((copy any_node).also(any_node), tag('x').or_else(any_node))
  for _ in 0..each(1, 100) { silent = silent.also(silent) }
  expect why(parse("b"), silent.also(tag('b')), 0) == "b0 passes the test b"
}

test "every explanation is true of the tree, and argues for the right answer" {
  var rng = random.new(each(0..200))
  document = draw_document(edit rng, 16, [:below, :below, :beside, :beside, :up_one])
  var recipe = draw_recipe(edit rng, 1 + rng.below(8))
  if each(false, true) { recipe = draw_boundaries(edit rng, recipe) }
  if each(false, true) { recipe = draw_names(edit rng, recipe) }
  expected = recipe.expected(document)
  for node in 0..document.size() {
    explanation = explain(document, recipe.selector(), node)
    expect explanation.is_match == expected.has(node)
    expect_case(document, explanation.reasons, 0, node, explanation.is_match)
  }
}

// Checks reasons that should show that a node fits, or that it doesn't, and all their grounds.
fn expect_case(document: Document, reasons: [Reason<Char>], depth: Int, node: Int, fits: Bool) {
  expect fits or not reasons.is_empty()
  var rest = reasons
  while rest.first() is some(reason) {
    end = 1 + (rest[1..].find_where(next => next.depth <= depth) else rest.size - 1)
    grounds = rest[1..end]
    expect reason.depth == depth and reason.node == id(node) and is_in_favor(reason.fact) == fits
    match reason.fact {
      :passed(letter) | :failed(letter) => expect document.passes(node, letter) == fits
      :relative_fits(relation, other)
          | :no_relative_fits(relation, other)
          | :no_relative_in_reach_fits(relation, other) => {
        expect is_related(document, node, relation, other.position)
        expect_case(document, grounds, depth + 1, other.position, fits)
      }
      :cut_off(relation, other, blocker) => {
        expect is_related(document, node, relation, blocker.position)
        expect is_related(document, blocker.position, relation, other.position)
        expect_case(document, grounds, depth + 1, blocker.position, true)
      }
      :no_relative(relation) => {
        expect document.nodes_where(other => is_related(document, node, relation, other)) == []
      }
      :ruled_out | :not_ruled_out => expect_case(document, grounds, depth + 1, node, not fits)
      :right_rank(rank, ranks) | :wrong_rank(rank, ranks) => {
        expect List.filled_by(rank, n => ranks.first + n * ranks.step).has(rank) == fits
      }
      :counts_as(_) | :does_not_count_as(_) => expect_case(document, grounds, depth + 1, node, fits)
      :fits_as_above | :misses_as_above => {}
    }

    rest = rest[end..]
  }
}

fn is_in_favor(fact: Fact<Char>) -> Bool {
  fact is :passed(_)
    | :relative_fits(_, _)
    | :not_ruled_out
    | :right_rank(_, _)
    | :counts_as(_)
    | :fits_as_above
}
