// Trees and selectors of a chosen size. Generated parameters are seldom deep enough to nest one
// relation in another, or wide enough to fill a word of bits.

import random { Rng }
import selectors { Relation }

import ./documents { Document, Move, Tag, Tags, grow }
import ./model { Recipe }

pub fn draw_document(edit rng: Rng, size: Size, moves: [Move]) -> Document {
  rest = List.filled_by(size - 1, _ => (draw_tags(edit rng), moves[rng.below(moves.size)]))
  grow(draw_tags(edit rng), rest)
}

// Half of the nodes get exactly one tag, so that few fit a long selector. The rest get any of them.
fn draw_tags(edit rng: Rng) -> Tags {
  if rng.below(2) == 0 { [Tag.all[rng.below(3)]] } else { Tag.all.filter(_ => rng.below(2) == 0) }
}

// Returns a recipe with this many operators.
pub fn draw_recipe(edit rng: Rng, operators: Size) -> Recipe {
  if operators == 0 {
    return match rng.below(12) {
      0 => :root
      1..=4 => :any_node
      else => :tag(Tag.all[rng.below(3)])
    }
  }

  if rng.below(8) == 0 {
    counted = draw_recipe(edit rng, operators - 1)
    (first, step) = (1 + rng.below(2), rng.below(3))
    return if rng.below(2) == 0 {
      :nth(counted, first, step)
    } else {
      :nth_last(counted, first, step)
    }
  }

  on_left = rng.below(operators)
  a = draw_recipe(edit rng, on_left)
  b = draw_recipe(edit rng, operators - 1 - on_left)
  relation = Relation.all[rng.below(Relation.all.size)]
  match rng.below(13) {
    0 => :also(a, b)
    1 | 2 => :or_else(a, b)
    3 => :except(a, b)
    4 => :child(a, b)
    5 => :descendant(a, b)
    6 => :contains(a, b)
    7 => :next_sibling(a, b)
    8 => :later_sibling(a, b)
    9 | 10 => :lacking(a, relation, b)
    else => :having(a, relation, b)
  }
}

// Returns a recipe that asks many things of the node itself, so that nodes get unevenly far through
// it. Its parts are used again and again, in any bracketing.
pub fn draw_conditions(edit rng: Rng, joins: Size) -> Recipe {
  var parts = List<Recipe>()
  for _ in 0..3 { parts.push(draw_recipe(edit rng, rng.below(3))) }
  for _ in 0..joins {
    newest = parts[parts.size - 1]
    other = parts[rng.below(parts.size)]
    fresh = draw_recipe(edit rng, rng.below(2))
    joined: Recipe = match rng.below(6) {
      0 => :also(newest, fresh)
      1 => :also(fresh, newest)
      2 => :also(other, newest)
      3 => :or_else(newest, :also(fresh, other))
      4 => :or_else(:also(other, fresh), newest)
      else => :or_else(other, newest)
    }

    parts.push(joined)
  }

  parts[parts.size - 1]
}

// Gives boundaries to about half of a recipe's demands, at every depth.
pub fn draw_boundaries(edit rng: Rng, recipe: Recipe) -> Recipe {
  match recipe {
    :tag(_) | :any_node | :root => recipe
    :having_within(_, _, _, _) | :lacking_within(_, _, _, _) => recipe
    :also(a, b) => :also(draw_boundaries(edit rng, a), draw_boundaries(edit rng, b))
    :or_else(a, b) => :or_else(draw_boundaries(edit rng, a), draw_boundaries(edit rng, b))
    :except(a, b) => :except(draw_boundaries(edit rng, a), draw_boundaries(edit rng, b))
    :nth(a, first, step) => :nth(draw_boundaries(edit rng, a), first, step)
    :nth_last(a, first, step) => :nth_last(draw_boundaries(edit rng, a), first, step)
    :named(a, name) => :named(draw_boundaries(edit rng, a), name)
    :having(a, relation, b) | :lacking(a, relation, b) => {
      (own, theirs) = (draw_boundaries(edit rng, a), draw_boundaries(edit rng, b))
      is_having = recipe is :having(_, _, _)
      if rng.below(2) == 0 {
        return if is_having {
          :having(own, relation, theirs)
        } else {
          :lacking(own, relation, theirs)
        }
      }

      boundary = draw_boundary(edit rng)
      if is_having {
        :having_within(own, relation, theirs, boundary)
      } else {
        :lacking_within(own, relation, theirs, boundary)
      }
    }
    :contains(a, b) => draw_boundaries(edit rng, :having(a, :descendant, b))
    :child(a, b) => draw_boundaries(edit rng, :having(b, :parent, a))
    :descendant(a, b) => draw_boundaries(edit rng, :having(b, :ancestor, a))
    :next_sibling(a, b) => draw_boundaries(edit rng, :having(b, :previous_sibling, a))
    :later_sibling(a, b) => draw_boundaries(edit rng, :having(b, :earlier_sibling, a))
  }
}

// Half are one test. The rest are small selectors, which may have boundaries of their own.
pub fn draw_boundary(edit rng: Rng) -> Recipe {
  if rng.below(2) == 0 { return :tag(Tag.all[rng.below(3)]) }
  boundary = draw_recipe(edit rng, rng.below(3))
  draw_boundaries(edit rng, boundary)
}

// The relations in which a node can be in the way.
pub const far_relations = [Relation.ancestor, :descendant, :earlier_sibling, :later_sibling]

// Returns a demand with a boundary, for a relative that fits `wanted` with boundaries added to it.
pub fn draw_demand(edit rng: Rng, relation: Relation, wanted: Recipe) -> Recipe {
  :having_within(:any_node, relation, draw_boundaries(edit rng, wanted), draw_boundary(edit rng))
}

// Gives names to about a third of a recipe's parts, at every depth. There are few to choose from,
// so different parts often get the same one.
pub fn draw_names(edit rng: Rng, recipe: Recipe) -> Recipe {
  var named: Recipe = match recipe {
    :tag(_) | :any_node | :root => recipe
    :also(a, b) => :also(draw_names(edit rng, a), draw_names(edit rng, b))
    :or_else(a, b) => :or_else(draw_names(edit rng, a), draw_names(edit rng, b))
    :except(a, b) => :except(draw_names(edit rng, a), draw_names(edit rng, b))
    :having(a, relation, b) => :having(draw_names(edit rng, a), relation, draw_names(edit rng, b))
    :lacking(a, relation, b) => :lacking(draw_names(edit rng, a), relation, draw_names(edit rng, b))
    :having_within(a, relation, b, c) => :having_within(
      draw_names(edit rng, a),
      relation,
      draw_names(edit rng, b),
      draw_names(edit rng, c),
    )
    :lacking_within(a, relation, b, c) => :lacking_within(
      draw_names(edit rng, a),
      relation,
      draw_names(edit rng, b),
      draw_names(edit rng, c),
    )
    :contains(a, b) => :contains(draw_names(edit rng, a), draw_names(edit rng, b))
    :child(a, b) => :child(draw_names(edit rng, a), draw_names(edit rng, b))
    :descendant(a, b) => :descendant(draw_names(edit rng, a), draw_names(edit rng, b))
    :next_sibling(a, b) => :next_sibling(draw_names(edit rng, a), draw_names(edit rng, b))
    :later_sibling(a, b) => :later_sibling(draw_names(edit rng, a), draw_names(edit rng, b))
    :nth(a, first, step) => :nth(draw_names(edit rng, a), first, step)
    :nth_last(a, first, step) => :nth_last(draw_names(edit rng, a), first, step)
    :named(a, name) => :named(draw_names(edit rng, a), name)
  }

  while rng.below(3) == 0 { named = :named(named, "name {rng.below(3)}") }
  named
}

test "drawn nodes pass every combination of the tests" {
  var rng = random.new(1)
  expect Set.of(draw_document(edit rng, 200, [:beside]).tags).size == 8
}
