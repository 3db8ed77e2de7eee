// Which relative an explanation says comes closest.

import random
import selectors { Relation, Selector, Tree }

import ./documents { Move, id, parse, set_of, tag }
import ./drawn { draw_conditions, draw_document, draw_recipe }
import ./reasons { expect_reasons, expect_reasons_about }

fn rows() -> Selector<Text> {
  tag("table")
    .having(:child, tag("caption"))
    .or_else(tag("grid").having(:child, tag("label")))
    .descendant(tag("row"))
}

test "an ancestor that gets part of the way through one side of an or_else comes closest" {
  expect parse("doc(table(body(row)))").why(rows(), 3) == """
    row 3 has no ancestor that fits, and table 1 comes closest
      table 1 has no child that fits, and body 2 comes closest
        body 2 fails the test caption
      table 1 fails the test grid
    """
}

test "a descendant that gets part of the way through one side of an or_else comes closest" {
  picture = tag("img").also(tag("alt")).or_else(tag("svg").also(tag("title")))
  expect parse("section(p img)").why(tag("section").contains(picture), 0) == """
    section 0 has no descendant that fits, and img 2 comes closest
      img 2 fails the test alt
      img 2 fails the test svg
    """
}

test "it makes no difference how also is bracketed" {
  (a, b, c) = (tag("a"), tag("b"), tag("c"))
  all_three = if each(false, true) { a.also(b.also(c)) } else { a.also(b).also(c) }
  expect parse("doc(a.b(a(x)))").why(all_three.descendant(tag("x")), 3) == """
    x 3 has no ancestor that fits, and a.b 1 comes closest
      a.b 1 fails the test c
    """
}

test "a tie between the sides of an or_else goes to the nearer relative" {
  expect parse("doc(table(grid(body(row))))").why(rows(), 4) == """
    row 4 has no ancestor that fits, and grid 2 comes closest
      grid 2 fails the test table
      grid 2 has no child that fits, and body 3 comes closest
        body 3 fails the test label
    """
}

test "if no relative meets a condition, the nearest comes closest" {
  expect parse("doc(div(body(row)))").why(rows(), 3) == """
    row 3 has no ancestor that fits, and body 2 comes closest
      body 2 fails the test table
      body 2 fails the test grid
    """
}

fn abc() -> Selector<Text> { tag("a").also(tag("b")).also(tag("c")) }

test "a missed or_else counts as its better side" {
  selector = abc().or_else(tag("d").also(tag("e"))).later_sibling(tag("x"))
  expect parse("doc(a.b d p x)").why(selector, 4) == """
    x 4 has no earlier sibling that fits, and a.b 1 comes closest
      a.b 1 fails the test c
      a.b 1 fails the test d
    """
}

test "an or_else that's met counts as its longer side" {
  selector = abc().or_else(tag("d")).also(tag("e")).later_sibling(tag("x"))
  expect parse("doc(d a.b p x)").why(selector, 4) == """
    x 4 has no earlier sibling that fits, and d 1 comes closest
      d 1 fails the test e
    """
}

// Returns a selector of 2^doublings conditions.
fn doubled(name: Text, doublings: Int) -> Selector<Text> {
  var selector = tag(name)
  for _ in 0..doublings { selector = selector.also(selector) }
  selector
}

test "one more condition counts, even after half a billion" {
  wanted = doubled("a", 29).also(tag("b")).also(tag("c"))
  expect parse("doc(a.b a x)").why(wanted.later_sibling(tag("x")), 3) == """
    x 3 has no earlier sibling that fits, and a.b 1 comes closest
      a.b 1 fails the test c
    """
}

test "a count that's too large for an Int beats a small one, and loses to a relative that fits" {
  selector =
    doubled("a", 100).also(tag("b")).or_else(tag("d").also(tag("e"))).later_sibling(tag("x"))
  expect parse("doc(a d x)").why(selector, 3).lines()[0]
    == "x 3 has no earlier sibling that fits, and a 1 comes closest"
  expect parse("doc(d.e a x)").why(selector, 3).lines()[1]
    == "x 3 has the earlier sibling d.e 1, which fits"
}

test "counts that are too large for an Int tie, however far apart the relatives are" {
  gap = each(1, 5000)
  tree = Tree<Int>.of(0, node => List.filled_by(if node == 0 { gap + 2 } else { 0 }, i => i + 1))
  wanted = doubled("a", 100).also(tag("b")).also(tag("c"))
  (set, added) = set_of(wanted.later_sibling(Selector.any_node()))
  results = set.run(tree, (node, name) => {
    (node == 1 and name != "c") or (node == 1 + gap and name == "a")
  })

  expect results.explain(added, id(2 + gap)).reasons[0].fact
    == :no_relative_fits(:earlier_sibling, id(1 + gap))
}

test "a node that has many ways to a part is counted by its best" {
  var wanted = tag("c").also(tag("d"))
  for _ in 0..100 {
    wanted = tag("a").also(wanted).or_else(tag("b").also(tag("b")).also(wanted))
  }

  expect parse("doc(a.b.c b a.c x)").why(wanted.later_sibling(tag("x")), 4).lines()[0]
    == "x 4 has no earlier sibling that fits, and a.b.c 1 comes closest"
}

test "nodes that reach a part by different ways both go on through it" {
  shared = tag("c").also(tag("d"))
  wanted = tag("a").also(shared).or_else(tag("b").also(shared))
  (first, second) = each(("a.c", "b"), ("b.c", "a"))
  expect parse("doc({first} {second} x)").why(wanted.later_sibling(tag("x")), 3).lines()[0]
    == "x 3 has no earlier sibling that fits, and {first} 1 comes closest"
}

test "a part is tried once, though each of 2^50 ways to it has a different count" {
  var wanted = tag("c").also(tag("d"))
  for doublings in 0..50 {
    wanted = doubled("a", doublings).also(wanted).or_else(wanted)
  }

  expect parse("doc(a.c p x)").why(wanted.later_sibling(tag("x")), 3).lines()[0]
    == "x 3 has no earlier sibling that fits, and a.c 1 comes closest"
}

test "of each kind of relative, the one that's named met the most conditions in a row" {
  var rng = random.new(each(0..150))
  document = draw_document(edit rng, 14, [:below, :below, :beside, :beside, :beside, :up_one])
  wanted = draw_conditions(edit rng, 1 + rng.below(5))
  for relation in Relation.all {
    nodes = [0, rng.below(14), rng.below(14)]
    expect_reasons_about(document, [:having(:any_node, relation, wanted)], nodes)
  }
}

test "the closest relative is named where the relatives fill several words of bits" {
  var rng = random.new(each(0..12))
  (relation, moves): (Relation, List<Move>) = each(
    (:child, [:up_one]),
    (:earlier_sibling, [:beside]),
    (:later_sibling, [:beside]),
    (:ancestor, [:below, :below, :below, :beside]),
    (:descendant, [:below, :below, :beside, :beside, :up_one, :up_two]),
  )
  document = draw_document(edit rng, 140, moves)
  wanted = draw_conditions(edit rng, 3)
  expect_reasons_about(document, [:having(:any_node, relation, wanted)], [0, 70, 139])
}

test "the closest relative is named at every depth of an explanation" {
  var rng = random.new(each(0..150))
  document = draw_document(edit rng, 14, [:below, :below, :beside, :beside, :beside, :up_one])
  var recipe = draw_conditions(edit rng, 3)
  for _ in 0..2 {
    own = draw_recipe(edit rng, rng.below(2))
    relation = Relation.all[rng.below(Relation.all.size)]
    recipe = if rng.below(4) == 0 {
      :lacking(own, relation, recipe)
    } else {
      :having(own, relation, recipe)
    }
  }

  expect_reasons(document, [recipe])
}

// Relatives are taken 4,096 at a time, and these are further apart than that.
test "relatives that are thousands of nodes apart are compared" {
  (relation, fan_out, node, tie_winner): (Relation, Int, Int, Int) = each(
    (:child, 10_000, 0, 100),
    (:later_sibling, 10_000, 1, 100),
    (:earlier_sibling, 10_000, 10_000, 9000),
    (:ancestor, 1, 10_000, 9000),
    // Node 9000 is on a lower level than node 100, but earlier in the document.
    (:descendant, 2, 0, 9000),
  )
  tree = Tree<Int>.of(0, parent => {
    first = parent * fan_out + 1
    List.filled_by((10_001 - first).clamp(0, fan_out), i => first + i)
  })

  (set, added) = set_of(Selector<Text>.any_node().having(relation, abc()))
  has_b: Int? = each(100, 9000, none)
  results = set.run(tree, (number, name) => {
    (name == "a" and number is 100 | 9000) or (name == "b" and number == has_b)
  })

  closest = try tree.find(number => number == (has_b else tie_winner))
  expect results.explain(added, id(node)).reasons[0].fact == :no_relative_fits(relation, closest)
}
