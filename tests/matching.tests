import random
import selectors { Relation, Selector, SelectorSet }

import ./documents { Document, Move, Tags, grow, id, parse, set_of, set_of_all, tag }
import ./drawn { draw_boundaries, draw_demand, draw_document, draw_recipe, far_relations }
import ./model { Recipe }

test "selectors combine as sets of nodes" {
  document = parse("a(b(c) c a)")
  expect document.select(tag("c")) == [2, 3]
  expect document.select(tag("c").or_else(tag("a")).or_else(tag("c"))) == [0, 2, 3, 4]
  expect document.select(Selector<Text>.any_node().except(tag("a"))) == [1, 2, 3]
  expect document.select(tag("a").also(tag("b"))) == []
}

test "a selector finds what the model does, alone and among others" (
  root: Tags,
  rest: List<(Tags, Move)>,
  recipes: List<Recipe>,
) {
  expect_model(grow(root, rest), recipes)
}

test "a selector that looks down at a deep one finds what the model does" {
  var rng = random.new(each(0..150))
  document = draw_document(edit rng, 24, [:below, :below, :beside, :up_one, :up_two])
  recipes = List.filled_by(8, i => {
    relation: Relation = if i % 2 == 0 { :child } else { :descendant }
    Recipe.having(:any_node, relation, draw_recipe(edit rng, 2 + i))
  })

  expect_model(document, recipes)
}

test "a selector with too many cases for two passes finds what the model does" {
  var rng = random.new(each(0..20))
  document = draw_document(edit rng, 24, [:below, :below, :beside, :up_one, :up_two])
  expect_model(document, List.filled_by(3, _ => draw_recipe(edit rng, 120)))
}

// Three parts are rewritten together. With twenty that's given up, and mustn't spoil the parts for
// the selectors that come after.
test "selectors that share their parts with one that has many cases find what the model does" {
  var rng = random.new(each(0..30))
  document = draw_document(edit rng, 24, [:below, :beside, :beside, :up_one])
  parts = List.filled_by(
    each(3, 20),
    _ => Recipe.descendant(draw_recipe(edit rng, 1), draw_recipe(edit rng, 1)),
  )
  var any_part = parts[0]
  for each_part in parts[1..] { any_part = :or_else(any_part, each_part) }
  inner = [Recipe.nth(any_part, 2, 0)].list() + parts
  expect_model(document, inner.map(recipe => Recipe.contains(:any_node, recipe)))
}

test "a selector finds what the model does on levels that span several words" {
  var rng = random.new(each(0..4))
  var moves = List.filled(each(6, 40), Move.beside)
  moves.extend([:below, :up_one, :up_two])
  expect_model(
    draw_document(edit rng, 200, moves),
    List.filled_by(16, i => draw_recipe(edit rng, 1 + i % 4)),
  )
}

test "a selector with boundaries finds what the model does, whichever way it and they look" {
  var rng = random.new(each(0..150)), recipes = List<Recipe>()
  document = draw_document(edit rng, 24, [:below, :below, :beside, :beside, :up_one, :up_two])
  for relation in far_relations {
    wanted = draw_recipe(edit rng, rng.below(4))
    demand = draw_demand(edit rng, relation, wanted)
    recipes.push(demand)
    recipes.push(:having(:any_node, :child, demand))
    recipes.push(draw_demand(edit rng, :descendant, :except(:tag(:a), demand)))
  }

  expect_model(document, recipes)
}

test "a selector with boundaries and too many cases for two passes finds what the model does" {
  var rng = random.new(each(0..20))
  document = draw_document(edit rng, 24, [:below, :below, :beside, :up_one, :up_two])
  recipes = List.filled_by(3, _ => draw_recipe(edit rng, 80))
  expect_model(document, recipes.map(recipe => draw_boundaries(edit rng, recipe)))
}

test "a selector with boundaries finds what the model does on levels that span several words" {
  var rng = random.new(each(0..4))
  var moves = List.filled(each(6, 80), Move.beside)
  moves.extend([:below, :up_one, :up_two])
  document = draw_document(edit rng, 200, moves)
  expect_model(document, List.filled_by(12, i => {
    wanted = draw_recipe(edit rng, i / 4)
    draw_demand(edit rng, far_relations[i % 4], wanted)
  }))
}

fn expect_model(document: Document, recipes: [Recipe]) {
  (set, ids) = set_of_all(recipes.map(recipe => recipe.selector()))
  results = document.run(set)
  for i, recipe in recipes {
    expected = recipe.expected(document)
    expect results.matches(ids[i]) == expected.map(node => id(node))
    expect document.nodes_where(node => results.is_match(ids[i], id(node))) == expected
    expect document.select(recipe.selector()) == expected
  }
}

test "no test is asked twice about a node" (
  root: Tags,
  rest: List<(Tags, Move)>,
  recipes: List<Recipe>,
) {
  document = grow(root, rest)
  (set, _) = set_of_all(recipes.map(recipe => recipe.selector()))
  var asked = List<(Int, Text)>()
  _ = set.run(document.tree, (node, name) => {
    asked.push((node, name))
    document.passes(node, name)
  })

  expect Set.of(asked).size == asked.size
  expect asked.map(question => question.0).is_sorted()
}

test "a set with no selectors has two steps and two passes, and asks no test" {
  set = SelectorSet<Text>.new(prefers_further_passes: each(false, true))
  expect set.step_count() == 2 and set.pass_count() == 2

  var asked = 0
  _ = set.run(parse("a(b)").tree, (_, _) => {
    asked += 1
    true
  })

  expect asked == 0
}

test "a set that has been run can be added to, and run on another tree" {
  var set = SelectorSet<Text>.new()
  inside = set.add(tag("p").descendant(tag("em")))
  expect parse("doc(p(em))").run(set).matches(inside) == [id(2)]

  around = set.add(tag("p").contains(tag("em")))
  document = parse("doc(em p p(em))")
  results = document.run(set)
  expect results.matches(inside) == [id(4)] and results.matches(around) == [id(3)]
}

data Unreadable { node: Int }

test "a test that fails ends the run with its own failure" {
  tree = parse("a(b c)").tree
  (set, _) = set_of(tag("a"))
  expect set.run(tree, (node, _) => if node > 0 {
    fail Unreadable { node }
  } else {
    true
  }) fails Unreadable { node: 1 }
}
