// A set that prefers further passes to rewriting a selector.

import random
import selectors { Link, Relation, Selector, SelectorSet }

import ./documents { id, parse, set_of, tag }
import ./drawn { draw_boundaries, draw_document, draw_names, draw_recipe }
import ./model { Recipe }

test "a selector that looks down and back up takes a third pass, and has the same answers" {
  (prefers_further_passes, passes) = each((false, 2), (true, 3))
  inner = tag("p").having(:ancestor, tag("a")).having(:ancestor, tag("b"))
  (set, added) = set_of(tag("s").contains(inner), prefers_further_passes)
  expect set.pass_count() == passes

  document = parse("a(s(b(p)) s(p))")
  results = document.run(set)
  expect results.matches(added) == [id(1)]
  expect try results.witnesses(added, id(1)) == [
    Link { from: id(1), relation: :descendant, to: id(3) },
    Link { from: id(3), relation: :ancestor, to: id(0) },
    Link { from: id(3), relation: :ancestor, to: id(2) },
  ]

  expect document.outline(results.explain(added, id(4))) == """
    s 4 has no descendant that fits, and p 5 comes closest
      p 5 has no ancestor that fits, and s 4 comes closest
        s 4 fails the test b
    """
}

test "a selector that looks up, down and up again takes four passes, and has the same chain" {
  (prefers_further_passes, passes) = each((false, 2), (true, 4))
  selector = tag("a").contains(tag("b").child(tag("c"))).child(tag("d"))
  (set, added) = set_of(selector, prefers_further_passes)
  expect set.pass_count() == passes

  document = parse("x(a(b(c) d) a(b d))")
  results = document.run(set)
  expect results.matches(added) == [id(4)]
  expect try results.witnesses(added, id(4)) == [
    Link { from: id(4), relation: :parent, to: id(1) },
    Link { from: id(1), relation: :descendant, to: id(3) },
    Link { from: id(3), relation: :parent, to: id(2) },
  ]
}

test "looking up in one selector and down in another takes two passes" {
  var set = SelectorSet<Text>.new(prefers_further_passes: each(false, true))
  _ = set.add(tag("s").descendant(tag("p")))
  _ = set.add(tag("s").contains(tag("p")))
  expect set.pass_count() == 2
}

test "both kinds of set give the model's matches, and the same witnesses and explanations" {
  var rng = random.new(each(0..150))
  document = draw_document(edit rng, 20, [:below, :below, :beside, :up_one, :up_two])
  var ordinary = SelectorSet<Text>.new(), lean = SelectorSet<Text>.new(prefers_further_passes: true)
  recipes = List.filled_by(6, i => {
    bare = Recipe.contains(:any_node, draw_recipe(edit rng, 1 + i * i))
    bounded = draw_boundaries(edit rng, bare)
    draw_names(edit rng, bounded)
  })

  ids = recipes.map(recipe => (ordinary.add(recipe.selector()), lean.add(recipe.selector())))
  ours = document.run(ordinary)
  theirs = document.run(lean)
  nodes = List.filled_by(document.size(), node => id(node))
  for i, (one, other) in ids {
    expected = recipes[i].expected(document).map(node => id(node))
    expect ours.matches(one) == expected and theirs.matches(other) == expected
    expect ours.witnesses_of_each(one, nodes) == theirs.witnesses_of_each(other, nodes)
    expect ours.explain_each(one, nodes) == theirs.explain_each(other, nodes)
  }
}

test "a set that prefers further passes shares common parts" {
  var set = SelectorSet<Text>.new(prefers_further_passes: true)
  inner = tag("a").descendant(tag("p"))
  _ = set.add(tag("s").contains(inner))
  steps = set.step_count()

  // This needs the test for t, and the step that joins the two conditions.
  _ = set.add(tag("t").contains(inner))
  expect set.step_count() == steps + 2
}

// Adds 1,000 rules like "a section that contains a paragraph with these ancestors".
fn add_rules(edit set: SelectorSet<Int>, ancestors: Size) {
  for i in 0..1000 {
    parts = List.filled_by(2 + ancestors, j => Selector<Int>.of((i + j * (1 + i / 100)) % 100))
    var inner = copy parts[1]
    for ancestor in parts[2..] { inner = inner.having(:ancestor, ancestor) }
    _ = set.add((copy parts[0]).contains(inner))
  }
}

test "a thousand rules about ancestors inside a contains take a few steps each" {
  (ancestors, most_steps) = each((3, 8000), (5, 10_000))
  var set = SelectorSet<Int>.new(prefers_further_passes: true)
  add_rules(edit set, ancestors)
  expect set.step_count() < most_steps
  expect set.pass_count() == 3
}

test "an ordinary set keeps a thousand rules about ancestors to two passes, with more steps" {
  var set = SelectorSet<Int>.new()
  add_rules(edit set, 3)
  expect set.step_count() == 72_702 and set.pass_count() == 2
}

test "any selector takes at most two steps for each part that's written" {
  var rng = random.new(each(0..300)), set = SelectorSet<Text>.new(prefers_further_passes: true)
  inner = draw_recipe(edit rng, 1 + rng.below(each(8, 60)))
  recipe = draw_boundaries(edit rng, Recipe.contains(:tag(:a), inner))
  steps = set.step_count()
  _ = set.add(draw_names(edit rng, recipe).selector())
  expect set.step_count() - steps <= 2 * written_size(recipe)
}

test "a selector that doesn't look down at nodes that look back up takes two passes" {
  var rng = random.new(1), set = SelectorSet<Text>.new(prefers_further_passes: true)
  for _ in 0..2000 {
    bare = draw_recipe(edit rng, rng.below(10))
    recipe = draw_boundaries(edit rng, bare)
    if not looks_down_and_back_up(recipe) { _ = set.add(recipe.selector()) }
  }

  expect set.step_count() > 2000 and set.pass_count() == 2
}

// Returns a recipe's own parts, and any demand that it makes: the relation, and the parts that are
// asked of the relative and the boundary.
fn parts_of(recipe: Recipe) -> (List<Recipe>, Relation?, List<Recipe>) {
  match recipe {
    :tag(_) | :any_node => ([], none, [])
    :root => ([], :parent, [])
    :also(a, b) | :or_else(a, b) | :except(a, b) => ([a, b], none, [])
    :nth(a, _, _) | :nth_last(a, _, _) | :named(a, _) => ([a], none, [])
    :having(a, relation, b) | :lacking(a, relation, b) => ([a], relation, [b])
    :having_within(a, relation, b, c) | :lacking_within(a, relation, b, c) =>
      ([a], relation, [b, c])
    :contains(a, b) => ([a], :descendant, [b])
    :child(a, b) => ([b], :parent, [a])
    :descendant(a, b) => ([b], :ancestor, [a])
    :next_sibling(a, b) => ([b], :previous_sibling, [a])
    :later_sibling(a, b) => ([b], :earlier_sibling, [a])
  }
}

fn written_size(recipe: Recipe) -> Int {
  (own, _, theirs) = parts_of(recipe)
  1 + (own + theirs).sum(part => written_size(part))
}

fn looks_up(recipe: Recipe) -> Bool {
  (own, relation, theirs) = parts_of(recipe)
  relation is some(:parent | :ancestor) or (own + theirs).any(part => looks_up(part))
}

fn looks_down_and_back_up(recipe: Recipe) -> Bool {
  (own, relation, theirs) = parts_of(recipe)
  (relation is some(:child | :descendant) and theirs.any(part => looks_up(part)))
    or (own + theirs).any(part => looks_down_and_back_up(part))
}
