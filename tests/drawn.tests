// Trees and selectors of a chosen size. Generated parameters are seldom deep enough to nest one
// relation in another, or wide enough to fill a word of bits.

import random { Rng }
import selectors { Relation }

import ./documents { Document, Move, Tag, grow }
import ./model { Recipe }

pub fn draw_document(edit rng: Rng, size: Size, moves: [Move]) -> Document {
  rest = List.filled_by(size - 1, _ => (Tag.all[rng.below(3)], moves[rng.below(moves.size)]))
  grow(Tag.all[rng.below(3)], rest)
}

// Returns a recipe with this many operators.
pub fn draw_recipe(edit rng: Rng, operators: Size) -> Recipe {
  if operators == 0 {
    return if rng.below(3) == 0 { :any_node } else { :tag(Tag.all[rng.below(3)]) }
  }

  if rng.below(8) == 0 {
    counted = draw_recipe(edit rng, operators - 1)
    (first, step) = (1 + rng.below(2), rng.below(3))
    return if rng.below(2) == 0 {
      :nth(counted, first, step)
    } else {
      :nth_last(counted, first, step)
    }
  }

  on_left = rng.below(operators)
  a = draw_recipe(edit rng, on_left)
  b = draw_recipe(edit rng, operators - 1 - on_left)
  relation = Relation.all[rng.below(Relation.all.size)]
  match rng.below(11) {
    0 => :also(a, b)
    1 | 2 => :or_else(a, b)
    3 => :except(a, b)
    4 => :child(a, b)
    5 => :descendant(a, b)
    6 => :contains(a, b)
    7 | 8 => :lacking(a, relation, b)
    else => :having(a, relation, b)
  }
}
