// Asking about many nodes at once gives the answers that they'd each get alone.

import random
import selectors { Link, NodeId, Relation, Selector }
import sim
import tasks

import ./documents { Document, Move, Tags, grow, id, parse, set_of, set_of_all, tag }
import ./drawn { draw_conditions, draw_demand, draw_document, draw_recipe, far_relations }
import ./model { Recipe }

// Rows in a table that contains a caption.
fn rule() -> Selector<Text> { tag("t").contains(tag("c")).descendant(tag("r")) }

test "there's a chain or a miss for each node that's listed, in the list's order" {
  document = parse("t(r r c)")
  (set, added) = set_of(rule())
  results = document.run(set)
  expect results.witnesses_of_each(added, [id(2), id(0), id(1), id(2)])
    == [to_caption(2), none, to_caption(1), to_caption(2)]
  expect results.witnesses_of_each(added, []).is_empty()
  expect results.explain_each(added, []).is_empty()
}

fn to_caption(row: Int) -> List<Link>? {
  [
    Link { from: id(row), relation: :ancestor, to: id(0) },
    Link { from: id(0), relation: :descendant, to: id(3) },
  ]
}

test "each explanation stands by itself, and no node test is asked again" {
  document = parse("p(t(c r) t(r r))")
  (set, added) = set_of(rule())
  var asked = 0
  results = set.run(document.tree, (node, name) => {
    asked += 1
    document.passes(node, name)
  })

  outlines = results.explain_each(added, [id(6), id(5)]).map(why => document.outline(why))
  expect outlines == [6, 5].map(row => """
    r {row} has no ancestor that fits, and t 4 comes closest
      t 4 has no descendant that fits, and r 5 comes closest
        r 5 fails the test c
    """)
  _ = results.witnesses_of_each(added, [id(3), id(5)])
  expect asked == 3 * document.size()
}

test "a node outside the tree panics, as it does alone" {
  sim.allow_panics(1)
  call = each(0..4)
  expect tasks.isolated(f: () => {
    tree = parse("t(r)").tree
    (set, added) = set_of(rule())
    results = set.run(tree, (_, _) => true)
    match call {
      0 => _ = results.witnesses(added, id(2))
      1 => _ = results.witnesses_of_each(added, [id(0), id(2)])
      2 => _ = results.explain(added, id(2))
      else => _ = results.explain_each(added, [id(0), id(2)])
    }
  }) fails tasks.StopReport { .. }
}

test "any list of nodes gets the answers that they do alone" (
  root: Tags,
  rest: List<(Tags, Move)>,
  recipe: Recipe,
  picks: List<u16>,
) {
  document = grow(root, rest)
  expect_same_alone(document, [recipe.selector()], picks.map(pick => id(pick % document.size())))
}

test "nodes with hundreds of relatives get the answers that they do alone, for ranks too" {
  var rng = random.new(each(0..8))
  moves: List<Move> = each(
    [:beside],
    [:below],
    [:below, :beside],
    [:below, :below, :below, :below, :beside, :up_one, :up_two],
    List.filled(100, Move.beside) + [Move.below, :below, :up_one],
  )
  var document = draw_document(edit rng, 800, moves)

  // Most nodes lose their tags, or every search would end close to where it began.
  rarity = [1, 10, 60][rng.below(3)]
  for edit tags in document.tags {
    if rng.below(rarity) > 0 { tags.clear() }
  }

  counted = draw_recipe(edit rng, rng.below(2))
  var recipes: List<Recipe> = [:nth(counted, 2, 3), :nth_last(counted, 2, 3)]
  for relation in Relation.all {
    recipes.push(:having(:any_node, relation, draw_conditions(edit rng, 1 + rng.below(4))))
    recipes.push(:having(:any_node, relation, draw_recipe(edit rng, rng.below(4))))
  }

  nodes = List.filled_by(60, _ => id(if rng.below(20) == 0 { 0 } else { rng.below(800) }))
  expect_same_alone(document, recipes.map(recipe => recipe.selector()), nodes)
}

// It asks about every node, since searches are only shared once plain ones have paid for it.
test "nodes get the answers that they do alone where a boundary cuts some relatives off" {
  var rng = random.new(each(0..4))
  moves: List<Move> = each(
    [:beside],
    [:below],
    [:below, :beside],
    [:below, :below, :below, :below, :beside, :up_one, :up_two],
  )
  var document = draw_document(edit rng, 700, moves)
  rarity = each(10, 100)
  for edit tags in document.tags {
    if rng.below(rarity) > 0 { tags.clear() }
  }

  var recipes = List<Recipe>()
  for relation in far_relations {
    wanted = draw_conditions(edit rng, 1 + rng.below(3))
    recipes.push(draw_demand(edit rng, relation, wanted))
    recipes.push(:having_within(:any_node, relation, :also(:tag(:a), :tag(:b)), :tag(:c)))
  }

  nodes = List.filled_by(700, i => id(i * 311 % 700))
  expect_same_alone(document, recipes.map(recipe => recipe.selector()), nodes)
}

fn expect_same_alone(document: Document, selectors: [Selector<Text>], nodes: [NodeId]) {
  (set, ids) = set_of_all(selectors)
  results = document.run(set)
  for added in ids {
    expect results.witnesses_of_each(added, nodes)
      == nodes.map(node => results.witnesses(added, node))
    expect results.explain_each(added, nodes) == nodes.map(node => results.explain(added, node))
  }
}
