// How many steps and passes an ordinary set takes.

import random
import selectors { Selector, SelectorSet }

import ./documents { id, parse, set_of, tag }
import ./drawn { draw_boundaries, draw_boundary, draw_names, draw_recipe, far_relations }
import ./model { Recipe }

test "common parts are merged" {
  var set = SelectorSet<Text>.new()
  first = set.add(tag("a").or_else(tag("b")))
  steps = set.step_count()
  expect set.add(tag("a").or_else(tag("b"))) == first
  _ = set.add(tag("b").or_else(tag("a")))
  expect set.step_count() == steps

  // This needs the test for c, and the step that takes it away.
  _ = set.add(tag("a").or_else(tag("b")).except(tag("c")))
  expect set.step_count() == steps + 2
}

test "a part that two selectors have is only worked out for the first" {
  var rng = random.new(each(0..100)), set = SelectorSet<Text>.new()
  (a, b) = (draw_recipe(edit rng, 6).selector(), draw_recipe(edit rng, 6).selector())
  _ = set.add((copy a).or_else(b))
  steps = set.step_count()
  _ = set.add(a)
  _ = set.add(b)
  expect set.step_count() == steps

  // This needs a step to find the siblings, and one to join the two conditions.
  _ = set.add(a.later_sibling(b))
  expect set.step_count() <= steps + 2
}

test "a long chain inside contains takes a few steps for each link" {
  var chain = tag("a")
  for link in 0..100 {
    chain = if link % 2 == 0 { chain.child(tag("b")) } else { chain.descendant(tag("a")) }
  }

  (set, _) = set_of(Selector<Text>.any_node().contains(chain))
  expect set.step_count() < 1000 and set.pass_count() == 2
}

test "selectors of an ordinary size take two passes together" {
  var rng = random.new(1), set = SelectorSet<Text>.new()
  for _ in 0..1000 {
    _ = set.add(tag("a").contains(draw_recipe(edit rng, 5).selector()))
  }

  expect set.pass_count() == 2
}

test "small selectors take two passes together, even with boundaries that look back up" {
  var rng = random.new(1), set = SelectorSet<Text>.new()
  for _ in 0..1000 {
    inner = draw_recipe(edit rng, 1)
    _ = set.add(
      tag("a").contains(
        draw_boundaries(edit rng, inner).selector(),
        boundary: draw_boundary(edit rng).selector(),
      )
    )
  }

  expect set.pass_count() == 2
}

test "a demand with a boundary takes one step, and shares the rest" {
  relation = each(far_relations)
  var set = SelectorSet<Text>.new()
  _ = set.add(tag("a").having(relation, tag("b")).except(tag("c")))
  steps = set.step_count()

  // The other step joins the two conditions.
  _ = set.add(tag("a").having(relation, tag("b"), boundary: tag("c")))
  expect set.step_count() == steps + 2 and set.pass_count() == 2
}

test "a boundary with too many cases takes a third pass" {
  var boundary = tag("p")
  for letter in "a b c d e f g h".words() { boundary = boundary.having(:ancestor, tag(letter)) }
  selector = tag("s").contains(tag("x"), boundary: boundary)
  (set, _) = set_of(selector)
  expect set.pass_count() == 3
  expect parse("a(b(c(d(e(f(g(s(p(x)) h(s(p(x))))))))))").select(selector) == [7]
}

// Returns how many passes `s.contains(inner)` takes, alone in a set.
fn passes_around(inner: Selector<Text>) -> Size {
  (set, _) = set_of(tag("s").contains(inner))
  set.pass_count()
}

// This test and the next three are the table in README.md.
test "five demands for an ancestor fit in two passes, and six don't" {
  var inner = tag("p")
  for letter in "a b c d e".words() { inner = inner.having(:ancestor, tag(letter)) }
  expect passes_around(inner) == 2
  expect passes_around(inner.having(:ancestor, tag("f"))) == 3
}

test "with boundaries, four demands for an ancestor fit in two passes, and five don't" {
  (letters, passes) = each(("a b c d", 2), ("a b c d e", 3))
  var inner = tag("p")
  for letter in letters.words() {
    inner = inner.having(:ancestor, tag(letter), boundary: tag("z"))
  }

  (set, _) = set_of(tag("s").contains(inner, boundary: tag("z")))
  expect set.pass_count() == passes
}

test "five operators can take three passes" {
  line = tag("a").child(tag("b")).child(tag("c")).child(tag("d")).child(tag("e"))
  expect passes_around(tag("p").lacking(:ancestor, line)) == 3
}

test "a plain chain takes three passes if it's long enough" {
  (links, passes) = each((100, 2), (300, 3))
  var chain = tag("a")
  for _ in 0..links { chain = chain.descendant(tag("b")) }
  expect passes_around(chain) == passes
}

// Planning it as if it had an empty boundary would use up the budget after 156 links.
test "a chain with no boundary doesn't pay for one" {
  var chain = tag("a")
  for _ in 0..250 { chain = chain.descendant(tag("b")) }
  expect passes_around(chain) == 2
}

test "names take no steps, and don't keep selectors from sharing theirs" {
  var rng = random.new(each(0..200)), set = SelectorSet<Text>.new(), alone = SelectorSet<Text>.new()
  inner = draw_recipe(edit rng, 1 + rng.below(each(8, 150)))
  bare = draw_boundaries(edit rng, Recipe.contains(:tag(:a), inner))
  _ = alone.add(bare.selector())
  for recipe in [draw_names(edit rng, bare), bare, draw_names(edit rng, bare)] {
    _ = set.add(recipe.selector())
    expect set.step_count() == alone.step_count() and set.pass_count() == alone.pass_count()
  }
}

test "a demand for an ancestor is one condition, whatever names it's given" {
  var inner = tag("p")
  for n in 0..20 { inner = inner.having(:ancestor, tag("a").named("name {n}")) }
  expect passes_around(inner) == 2
}

fn looking_up(outer: Str) -> Selector<Text> {
  tag(outer).descendant(tag(outer.upper_ascii())).having(:next_sibling, tag("z"))
}

test "the steps of a rewrite that's given up aren't used by a later one" {
  var choices = looking_up("a")
  for outer in "b c d e f g h i j k l m n o p q r s t u v w".words() {
    choices = choices.or_else(looking_up(outer))
  }

  var set = SelectorSet<Text>.new()
  _ = set.add(tag("x").contains(choices.nth(2)))
  expect set.pass_count() == 3
  later = set.add(tag("x").contains(looking_up("c")))

  document = parse("c(x(C z) x(C))")
  expect document.run(set).matches(later) == [id(1)]
}

// Each pair doubles the cases, and this once ran for as long as it was left to.
test "a selector with too many cases takes more passes, and not more steps" {
  var choices = tag("a").descendant(tag("b"))
  for outer in "c d e f g h i j k l m n o p q r s t u v w".words() {
    choices = choices.or_else(tag(outer).descendant(tag(outer.upper_ascii())))
  }

  second = tag("x").contains(choices.nth(2))
  (set, _) = set_of(second)
  expect set.step_count() < 200 and set.pass_count() == 3

  document = parse("a(x(c(b D C)) x(d(b C)))")
  expect document.select(second) == [1]
  expect document.select(second.descendant(tag("b"))) == [3]
}
