// Compares whole explanations with a plain model of what NOTES.md and README.md say that they hold.

import random
import selectors { Fact, Ranks, Reason, Relation }

import ./documents { Document, Move, Tags, grow, id, set_of_all }
import ./drawn {
  draw_conditions, draw_demand, draw_document, draw_names, draw_recipe, far_relations,
}
import ./model { Recipe, is_related }

test "an explanation has the model's reasons" (
  root: Tags,
  rest: List<(Tags, Move)>,
  recipe: Recipe,
) {
  expect_reasons(grow(root, rest), [recipe])
}

test "reasons are the model's if a selector reuses its parts, and others share them" {
  var rng = random.new(each(0..150))
  document = draw_document(edit rng, 12, [:below, :beside, :beside, :beside, :up_one])
  part = draw_conditions(edit rng, 1 + rng.below(4))
  other = draw_recipe(edit rng, 1 + rng.below(6))
  relation = Relation.all[rng.below(Relation.all.size)]
  expect_reasons(document, [other, part, :also(:having(part, relation, part), other)])
}

test "reasons are the model's for a rank among more siblings than fit in a word of bits" {
  var rng = random.new(each(0..6))
  document = draw_document(edit rng, 140, [:beside])
  counted = Recipe.or_else(:tag(:a), draw_recipe(edit rng, 0))
  expect_reasons(document, [each(Recipe.nth(counted, 2, 3), :nth_last(counted, 2, 3))])
}

test "reasons are the model's with boundaries, which may share parts with what's wanted" {
  var rng = random.new(each(0..100))
  document = draw_document(edit rng, 14, [:below, :below, :beside, :beside, :beside, :up_one])
  relation = each(far_relations)
  wanted = draw_conditions(edit rng, rng.below(3))
  demand = draw_demand(edit rng, relation, wanted)
  other = Relation.all[rng.below(Relation.all.size)]
  expect_reasons(document, [
    demand,
    :or_else(demand, :lacking_within(:tag(:a), other, wanted, demand)),
  ])
}

test "reasons are the model's if boundary nodes leave gaps in levels that span several words" {
  var rng = random.new(each(0..6))
  var moves = List.filled(each(3, 30), Move.beside)
  moves.extend([:below, :up_one])
  document = draw_document(edit rng, 140, moves)
  wanted = each(Recipe.also(:tag(:a), :tag(:b)), :also(:also(:tag(:a), :tag(:b)), :root))
  expect_reasons(document, [:having_within(:any_node, :descendant, wanted, :tag(:c))])
}

test "reasons are the model's if named parts also come up bare and under other names" {
  var rng = random.new(each(0..200))
  document = draw_document(edit rng, 12, [:below, :below, :beside, :beside, :beside, :up_one])
  wanted = draw_conditions(edit rng, rng.below(4))
  relation = Relation.all[rng.below(Relation.all.size)]
  bare = draw_demand(edit rng, relation, wanted)
  (one, other) = (draw_names(edit rng, bare), draw_names(edit rng, bare))
  expect_reasons(document, [
    draw_names(edit rng, wanted),
    :or_else(one, :or_else(bare, :or_else(other, one))),
    :also(bare, :also(one, :also(one, other))),
  ])
}

pub fn expect_reasons(document: Document, recipes: [Recipe]) {
  expect_reasons_about(document, recipes, document.nodes_where(_ => true))
}

pub fn expect_reasons_about(document: Document, recipes: [Recipe], nodes: [Int]) {
  (set, ids) = set_of_all(recipes.map(recipe => recipe.selector()))
  results = document.run(set)
  for i, recipe in recipes {
    for node in nodes {
      var outline = Outline { document }
      outline.add(:whole(plain(recipe)), node, 0)
      expect results.explain(ids[i], id(node)).reasons == outline.reasons
    }
  }
}

// One part of a selector. Two ways to write the same thing, such as `a.child(b)` and
// `b.having(:parent, a)`, make the same part.
type Part = whole(Recipe) | demand(Relation, Recipe, Recipe?)

// Rewrites a recipe's shorthands, at every depth.
fn plain(recipe: Recipe) -> Recipe {
  match recipe {
    :tag(_) | :any_node => recipe
    :root => :lacking(:any_node, :parent, :any_node)
    :also(a, b) => :also(plain(a), plain(b))
    :or_else(a, b) => :or_else(plain(a), plain(b))
    :except(a, b) => :except(plain(a), plain(b))
    :having(a, relation, b) => :having(plain(a), relation, plain(b))
    :lacking(a, relation, b) => :lacking(plain(a), relation, plain(b))
    :having_within(a, relation, b, c) => if far_relations.has(relation) {
      :having_within(plain(a), relation, plain(b), plain(c))
    } else {
      :having(plain(a), relation, plain(b))
    }
    :lacking_within(a, relation, b, c) => if far_relations.has(relation) {
      :lacking_within(plain(a), relation, plain(b), plain(c))
    } else {
      :lacking(plain(a), relation, plain(b))
    }
    :contains(a, b) => :having(plain(a), :descendant, plain(b))
    :child(a, b) => :having(plain(b), :parent, plain(a))
    :descendant(a, b) => :having(plain(b), :ancestor, plain(a))
    :next_sibling(a, b) => :having(plain(b), :previous_sibling, plain(a))
    :later_sibling(a, b) => :having(plain(b), :earlier_sibling, plain(a))
    :nth(a, first, step) => :nth(plain(a), first, step)
    :nth_last(a, first, step) => :nth_last(plain(a), first, step)
    :named(a, name) => :named(plain(a), name)
  }
}

type Outline {
  document: Document,
  reasons: List<Reason<Text>> = [],
  // The parts that have given a reason about a node.
  spelled_out: List<(Part, Int)> = [],
}

fn Outline.fits(self, part: Part, node: Int) -> Bool {
  match part {
    :whole(recipe) => recipe.expected(@document).has(node)
    :demand(relation, b, none) =>
      Recipe.having(:any_node, relation, b).expected(@document).has(node)
    :demand(relation, b, some(c)) =>
      Recipe.having_within(:any_node, relation, b, c).expected(@document).has(node)
  }
}

fn Outline.say(edit self, fact: Fact<Text>, node: Int, depth: Int) {
  @reasons.push(Reason { depth, node: id(node), fact })
}

fn Outline.add(edit self, part: Part, node: Int, depth: Int) {
  fits = @fits(part, node)
  if part is not :whole(:tag(_)) and @spelled_out.has((part, node)) {
    return @say(if fits { :fits_as_above } else { :misses_as_above }, node, depth)
  }

  before = @reasons.size
  match part {
    :whole(recipe) => @spell_out(recipe, fits, node, depth)
    :demand(relation, b, some(c)) => @spell_out_within(relation, b, c, fits, node, depth)
    :demand(relation, b, none) => if b.closest(@document, node, relation) is some(relative) {
      fact: Fact<Text> = if fits {
        :relative_fits(relation, id(relative))
      } else {
        :no_relative_fits(relation, id(relative))
      }

      @say(fact, node, depth)
      @add(:whole(b), relative, depth + 1)
    } else {
      @say(:no_relative(relation), node, depth)
    }
  }

  if @reasons.size > before { @spelled_out.push((part, node)) }
}

fn Outline.spell_out_within(
  edit self,
  relation: Relation,
  wanted: Recipe,
  boundary: Recipe,
  fits: Bool,
  node: Int,
  depth: Int,
) {
  stops = boundary.expected(@document)
  relative = wanted.closest(@document, node, relation, stops)
    else return @say(:no_relative(relation), node, depth)
  fact: Fact<Text> = if fits {
    :relative_fits(relation, id(relative))
  } else {
    :no_relative_in_reach_fits(relation, id(relative))
  }

  @say(fact, node, depth)
  @add(:whole(wanted), relative, depth + 1)
  if not fits and wanted.cut_off(@document, node, relation, stops) is some((beyond, blocker)) {
    @say(:cut_off(relation, id(beyond), id(blocker)), node, depth)
    @add(:whole(boundary), blocker, depth + 1)
  }
}

fn Outline.spell_out(edit self, recipe: Recipe, fits: Bool, node: Int, depth: Int) {
  match recipe {
    :any_node => {}
    :tag(tag) => @say(if fits { :passed(tag.name) } else { :failed(tag.name) }, node, depth)
    :or_else(a, b) => {
      is_first_met = @fits(:whole(a), node)
      if is_first_met or not fits { @add(:whole(a), node, depth) }
      if not is_first_met { @add(:whole(b), node, depth) }
    }
    :also(a, b) => if @add_first(a, fits, node, depth) { @add(:whole(b), node, depth) }
    :having(a, relation, b) => if @add_first(a, fits, node, depth) {
      @add(:demand(relation, b, none), node, depth)
    }
    :except(a, b) => if @add_first(a, fits, node, depth) { @rule_out(:whole(b), node, depth) }
    :lacking(a, relation, b) => if @add_first(a, fits, node, depth) {
      @rule_out(:demand(relation, b, none), node, depth)
    }
    :having_within(a, relation, b, c) => if @add_first(a, fits, node, depth) {
      @add(:demand(relation, b, c), node, depth)
    }
    :lacking_within(a, relation, b, c) => if @add_first(a, fits, node, depth) {
      @rule_out(:demand(relation, b, c), node, depth)
    }
    :nth(a, first, step) | :nth_last(a, first, step) => {
      ranks = Ranks { first, step, is_from_end: recipe is :nth_last(_, _, _) }
      ahead: Relation = if ranks.is_from_end { :later_sibling } else { :earlier_sibling }
      counted = a.expected(@document)
      rank = 1 + counted.count(other => is_related(@document, node, ahead, other))
      if counted.has(node) {
        @say(if fits { :right_rank(rank, ranks) } else { :wrong_rank(rank, ranks) }, node, depth)
      }

      _ = @add_first(a, fits, node, depth)
    }
    :named(a, name) => {
      @say(if fits { :counts_as(name) } else { :does_not_count_as(name) }, node, depth)
      @add(:whole(a), node, depth + 1)
    }
    else => panic("a plain recipe has no shorthands")
  }
}

// The first of two conditions is explained if the whole is met, or if it's the one that was missed.
// Returns true if the node gets past it.
fn Outline.add_first(edit self, first: Recipe, whole_fits: Bool, node: Int, depth: Int) -> Bool {
  is_met = @fits(:whole(first), node)
  if whole_fits or not is_met { @add(:whole(first), node, depth) }
  is_met
}

fn Outline.rule_out(edit self, part: Part, node: Int, depth: Int) {
  @say(if @fits(part, node) { :ruled_out } else { :not_ruled_out }, node, depth)
  @add(part, node, depth + 1)
}
