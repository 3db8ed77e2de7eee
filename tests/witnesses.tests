import random
import selectors { Link, Relation }

import ./documents { Document, id, parse, set_of_all, tag }
import ./drawn { draw_demand, draw_document, draw_recipe, far_relations }
import ./model { Recipe, is_in_reach, is_related }

test "a chain leads from the row to its table, and on to the caption" {
  document = parse("t(c b(r t(r)))")
  rows = tag("t").having(:child, tag("c")).descendant(tag("r"))
  expect try document.chain(rows, 5) == [(5, :ancestor, 0), (0, :child, 1)]
  expect document.chain(rows, 2) is none
  expect try document.chain(tag("r"), 5) == []
}

test "the nearest relative is the witness, or the first of those below" {
  document = parse("a(a(a a b(x(a) a a) a a))")
  for (relation, witness) in [
    (Relation.ancestor, 1),
    (:earlier_sibling, 3),
    (:later_sibling, 9),
    (:child, 7),
    (:descendant, 6),
  ] {
    expect try document.chain(tag("b").having(relation, tag("a")), 4) == [(4, relation, witness)]
  }
}

test "a part that's used again and again is only followed once" {
  var doubled = tag("a").child(tag("b"))
  for _ in 0..100 { doubled = doubled.also(doubled) }
  expect try parse("a(b)").chain(doubled, 1) == [(1, :parent, 0)]
}

test "every chain is real, and is enough to show the match" {
  var rng = random.new(each(0..200))
  document = draw_document(edit rng, 16, [:below, :below, :beside, :beside, :up_one])
  recipe = draw_recipe(edit rng, 1 + rng.below(6))
  expected = recipe.expected(document)
  for node in 0..document.size() {
    links = document.chain(recipe.selector(), node)
    expect (links is not none) == expected.has(node)
    if links is some(found) {
      var reached = Set.of([node])
      for (from, relation, to) in found {
        expect reached.has(from) and is_related(document, from, relation, to)
        reached.add(to)
      }

      expect is_shown(recipe, node, found, document)
    }
  }
}

test "every chain has just the links that the model picks, even among other selectors" {
  var rng = random.new(each(0..150))
  document = draw_document(edit rng, 16, [:below, :below, :beside, :beside, :up_one, :up_two])
  recipes = List.filled_by(6, i => draw_recipe(edit rng, 1 + i))
  (set, ids) = set_of_all(recipes.map(recipe => recipe.selector()))
  results = document.run(set)
  for i, recipe in recipes {
    for node in recipe.expected(document) {
      links = try results.witnesses(ids[i], id(node))
      expect links == Set.of(should_link(recipe, node, document)).keys()
    }
  }
}

test "a chain with boundaries has just the model's links, and none of them crosses one" {
  var rng = random.new(each(0..100))
  document = draw_document(edit rng, 16, [:below, :below, :beside, :beside, :up_one, :up_two])
  wanted = draw_recipe(edit rng, rng.below(4))
  recipe = draw_demand(edit rng, each(far_relations), wanted)
  for node in recipe.expected(document) {
    links = try document.chain(recipe.selector(), node)
    expect is_shown(recipe, node, links, document)
    expect links.map(((from, relation, to)) => Link { from: id(from), relation, to: id(to) })
      == Set.of(should_link(recipe, node, document)).keys()
  }
}

// Returns the links for a node that matches, with repeats.
fn should_link(recipe: Recipe, node: Int, document: Document) -> List<Link> {
  match recipe {
    :tag(_) | :any_node | :root => []
    :also(a, b) => should_link(a, node, document) + should_link(b, node, document)
    :or_else(a, b) =>
      should_link(if a.expected(document).has(node) { a } else { b }, node, document)
    :except(a, _)
      | :lacking(a, _, _)
      | :lacking_within(a, _, _, _)
      | :nth(a, _, _)
      | :nth_last(a, _, _)
      | :named(a, _) => should_link(a, node, document)
    :having(a, relation, b) | :having_within(a, relation, b, _) => {
      stops = recipe.stops(document)
      var fitting =
        b.expected(document).filter(other => is_in_reach(document, node, relation, other, stops))
      if relation is :ancestor | :earlier_sibling { fitting.reverse() }
      var links = should_link(a, node, document)
      links.push(Link { from: id(node), relation, to: id(fitting[0]) })
      links + should_link(b, fitting[0], document)
    }
    :contains(a, b) => should_link(:having(a, :descendant, b), node, document)
    :child(a, b) => should_link(:having(b, :parent, a), node, document)
    :descendant(a, b) => should_link(:having(b, :ancestor, a), node, document)
    :next_sibling(a, b) => should_link(:having(b, :previous_sibling, a), node, document)
    :later_sibling(a, b) => should_link(:having(b, :earlier_sibling, a), node, document)
  }
}

// Whether the node matches if these are the only links that a selector may follow.
fn is_shown(recipe: Recipe, node: Int, links: [(Int, Relation, Int)], document: Document) -> Bool {
  if not recipe.expected(document).has(node) { return false }
  match recipe {
    :tag(_) | :any_node | :root => true
    :also(a, b) => is_shown(a, node, links, document) and is_shown(b, node, links, document)
    :or_else(a, b) => is_shown(a, node, links, document) or is_shown(b, node, links, document)
    :except(a, _)
      | :lacking(a, _, _)
      | :lacking_within(a, _, _, _)
      | :nth(a, _, _)
      | :nth_last(a, _, _)
      | :named(a, _) => is_shown(a, node, links, document)
    :having(a, wanted, b) | :having_within(a, wanted, b, _) => is_shown(a, node, links, document)
      and links.any(((from, relation, to)) => {
        from == node
          and relation == wanted
          and is_in_reach(document, from, relation, to, recipe.stops(document))
          and is_shown(b, to, links, document)
      })
    :contains(a, b) => is_shown(:having(a, :descendant, b), node, links, document)
    :child(a, b) => is_shown(:having(b, :parent, a), node, links, document)
    :descendant(a, b) => is_shown(:having(b, :ancestor, a), node, links, document)
    :next_sibling(a, b) => is_shown(:having(b, :previous_sibling, a), node, links, document)
    :later_sibling(a, b) => is_shown(:having(b, :earlier_sibling, a), node, links, document)
  }
}
