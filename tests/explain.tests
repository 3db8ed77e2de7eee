import random
import selectors { Fact, Reason, Selector }

import ./documents { Document, id, parse, tag }
import ./drawn { draw_boundaries, draw_document, draw_names, draw_recipe }
import ./model { is_related }

fn tables() -> Document { parse("d(t(b(r r)) t(c r r r))") }

fn second_rows() -> Selector<Text> {
  tag("t").having(:child, tag("c")).descendant(tag("r").nth(2, step: 2))
}

expect tables().why(second_rows(), 2) == "b 2 fails the test r"

expect tables().why(second_rows(), 9)
  == "r 9 is number 3 among siblings like it, and not one of 2, 4 and so on"

expect parse("x(a a)").why(tag("a").nth_last(1), 1)
  == "a 1 is number 2 from the end among siblings like it, and not number 1"

expect parse("a").why(tag("b").child(tag("a")), 0) == "a 0 has no parent"
expect parse("a").why(tag("b").or_else(tag("c")), 0) == "a 0 fails the test b\na 0 fails the test c"

test "the ancestor that came closest is blamed, and not the nearest" {
  expect tables().why(second_rows(), 4) == """
    r 4 has no ancestor that fits, and t 1 comes closest
      t 1 has no child that fits, and b 2 comes closest
        b 2 fails the test c
    """
}

test "a match is explained too" {
  expect tables().why(second_rows(), 8) == """
    r 8 is number 2 among siblings like it, which is wanted
    r 8 passes the test r
    r 8 has the ancestor t 5, which fits
      t 5 passes the test t
      t 5 has the child c 6, which fits
        c 6 passes the test c
    """
}

test "what rules a node out is shown" {
  outside = tag("a").lacking(:previous_sibling, tag("b"))
  expect parse("x(b a a)").why(outside, 2) == """
    a 2 is ruled out
      a 2 has the previous sibling b 1, which fits
        b 1 passes the test b
    """
  expect parse("x(b a a)").why(outside, 3) == """
    a 3 passes the test a
    a 3 isn't ruled out
      a 3 has the previous sibling a 2, which doesn't fit
        a 2 fails the test b
    """
}

test "the root is explained as a node that has no parent" {
  (document, root) = (parse("doc(p)"), Selector<Text>.root())
  expect document.select(root) == [0]
  expect try document.chain(root, 0) == []
  expect document.why(root, 0) == """
    doc 0 isn't ruled out
      doc 0 has no parent
    """
  expect document.why(root, 1) == """
    p 1 is ruled out
      p 1 has the parent doc 0, which fits
    """
}

test "the ranks that are wanted are written out, even past the largest Int" {
  (document, selector) = (parse("x(a)"), tag("a").nth(9223372036854775807, step: 1))
  expect document.select(selector) == []
  expect document.why(selector, 1)
    == "a 1 is number 1 among siblings like it, and not one of 9223372036854775807, "
      + "9223372036854775808 and so on"
}

test "a part that's used again and again is only explained once" {
  var doubled = tag("a").child(tag("b"))
  for _ in 0..100 { doubled = doubled.or_else(doubled) }
  expect parse("b").why(doubled, 0)
    == "b 0 has no parent" + "\nb 0 doesn't fit, as above".repeat(100)
}

test "a node test is spelled out each time that it comes up" {
  selector = tag("p").having(:child, tag("em")).or_else(tag("p").having(:child, tag("code")))
  expect parse("doc").why(selector, 0) == "doc 0 fails the test p\ndoc 0 fails the test p"
}

test "a part that gave no reason isn't said to be above" {
  any_node = Selector<Text>.any_node()
  var silent = each((copy any_node).also(any_node), tag("x").or_else(any_node))
  for _ in 0..each(1, 100) { silent = silent.also(silent) }
  expect parse("b").why(silent.also(tag("b")), 0) == "b 0 passes the test b"
}

test "every explanation is true of the tree, and argues for the right answer" {
  var rng = random.new(each(0..200))
  document = draw_document(edit rng, 16, [:below, :below, :beside, :beside, :up_one])
  var recipe = draw_recipe(edit rng, 1 + rng.below(8))
  if each(false, true) { recipe = draw_boundaries(edit rng, recipe) }
  if each(false, true) { recipe = draw_names(edit rng, recipe) }
  expected = recipe.expected(document)
  for node in 0..document.size() {
    explanation = document.explain(recipe.selector(), node)
    expect explanation.is_match == expected.has(node)
    expect_case(document, explanation.reasons, 0, node, explanation.is_match)
  }
}

// Checks reasons that should show that a node fits, or that it doesn't, and all their grounds.
fn expect_case(document: Document, reasons: [Reason<Text>], depth: Int, node: Int, fits: Bool) {
  expect fits or not reasons.is_empty()
  var rest = reasons
  while rest.first() is some(reason) {
    end = 1 + (rest[1..].find_where(next => next.depth <= depth) else rest.size - 1)
    grounds = rest[1..end]
    expect reason.depth == depth and reason.node == id(node) and is_in_favor(reason.fact) == fits
    match reason.fact {
      :passed(name) | :failed(name) => expect document.passes(node, name) == fits
      :relative_fits(relation, other)
          | :no_relative_fits(relation, other)
          | :no_relative_in_reach_fits(relation, other) => {
        expect is_related(document, node, relation, other.position)
        expect_case(document, grounds, depth + 1, other.position, fits)
      }
      :cut_off(relation, other, blocker) => {
        expect is_related(document, node, relation, blocker.position)
        expect is_related(document, blocker.position, relation, other.position)
        expect_case(document, grounds, depth + 1, blocker.position, true)
      }
      :no_relative(relation) => {
        expect document.nodes_where(other => is_related(document, node, relation, other)) == []
      }
      :ruled_out | :not_ruled_out => expect_case(document, grounds, depth + 1, node, not fits)
      :right_rank(rank, ranks) | :wrong_rank(rank, ranks) => {
        expect List.filled_by(rank, n => ranks.first + n * ranks.step).has(rank) == fits
      }
      :counts_as(_) | :does_not_count_as(_) => expect_case(document, grounds, depth + 1, node, fits)
      :fits_as_above | :misses_as_above => {}
    }

    rest = rest[end..]
  }
}

fn is_in_favor(fact: Fact<Text>) -> Bool {
  fact is :passed(_)
    | :relative_fits(_, _)
    | :not_ruled_out
    | :right_rank(_, _)
    | :counts_as(_)
    | :fits_as_above
}
