// The words in which claims say what steps and terms mean. Nothing here is built.

import ./counting { Ranks }
import ./shape { Relation, Shape }

// Some of a tree's nodes, by slot.
pub spec data Row { bits: List<Bool> }

pub spec fn Row.has(self, slot: Int) -> Bool {
  opaque

  0 <= slot < @bits.size and @bits[slot]
}

pub spec fn no_nodes() -> Row { Row { bits: [] } }

pub spec fn all_nodes(shape: Shape) -> Row {
  opaque

  claim every s in 0..shape.size() { result.has(s) }

  Row { bits: range_list(0, shape.size()).map(_ => true) }
}

pub spec fn Row.intersection(self, other: Row) -> Row {
  opaque

  claim every s: Size { result.has(s) == (@has(s) and other.has(s)) }

  Row { bits: range_list(0, @bits.size).map(s => @has(s) and other.has(s)) }
}

pub spec fn Row.union(self, other: Row) -> Row {
  opaque

  claim every s: Size { result.has(s) == (@has(s) or other.has(s)) }

  Row { bits: range_list(0, max(@bits.size, other.bits.size)).map(s => @has(s) or other.has(s)) }
}

pub spec fn Row.difference(self, other: Row) -> Row {
  opaque

  claim every s: Size { result.has(s) == (@has(s) and not other.has(s)) }

  Row { bits: range_list(0, @bits.size).map(s => @has(s) and not other.has(s)) }
}

// Returns the nodes that have such a relative in a row.
pub spec fn with_relative(shape: Shape, relation: Relation, row: Row) -> Row {
  opaque

  claim every s in 0..shape.size() { result.has(s) == row.has_relative(shape, s, relation) }

  Row { bits: range_list(0, shape.size()).map(s => row.has_relative(shape, s, relation)) }
}

// Returns the nodes that have such a relative in a row, and within reach.
pub spec fn with_reachable(shape: Shape, relation: Relation, row: Row, boundary: Row) -> Row {
  opaque

  claim every s in 0..shape.size() {
    result.has(s) == row.has_reachable(shape, s, relation, boundary)
  }

  Row {
    bits: range_list(0, shape.size()).map(s => row.has_reachable(shape, s, relation, boundary)),
  }
}

// Returns those of a row's nodes that have a wanted rank.
pub spec fn with_rank(shape: Shape, ranks: Ranks, row: Row) -> Row {
  opaque

  claim every s in 0..shape.size() { result.has(s) == row.has_ranked(shape, s, ranks) }

  Row { bits: range_list(0, shape.size()).map(s => row.has_ranked(shape, s, ranks)) }
}

// Says whether the row has any such relative of a node.
pub spec fn Row.has_relative(self, shape: Shape, slot: Int, relation: Relation) -> Bool {
  any other in 0..shape.size() { shape.is_related(slot, relation, other) and @has(other) }
}

// Says whether `other` is such a relative of a node, with none of this row's nodes between them.
pub spec fn Row.lets_reach(self, shape: Shape, slot: Int, relation: Relation, other: Int) -> Bool {
  shape.is_related(slot, relation, other) and every middle in 0..shape.size() {
    if shape.is_between(slot, relation, other, middle) { not @has(middle) }
  }
}

// Says whether the row has any such relative of a node that's within reach.
pub spec fn Row.has_reachable(
  self,
  shape: Shape,
  slot: Int,
  relation: Relation,
  boundary: Row,
) -> Bool {
  any other in 0..shape.size() {
    boundary.lets_reach(shape, slot, relation, other) and @has(other)
  }
}

// Returns a node's number among those of its siblings that are in the row.
pub spec fn Row.rank(self, shape: Shape, slot: Int, is_from_end: Bool) -> Int {
  opaque

  claim 1 <= result <= shape.size() + 1

  ahead: Relation = if is_from_end { :later_sibling } else { :earlier_sibling }
  1 + @count_relatives(shape, slot, ahead, shape.size())
}

// Counts such relatives of a node that are in the row, in the slots before `end`.
pub spec fn Row.count_relatives(
  self,
  shape: Shape,
  slot: Int,
  relation: Relation,
  end: Int,
) -> Int {
  decreases end
  claim 0 <= result <= max(end, 0)

  if end <= 0 { return 0 }
  @count_relatives(shape, slot, relation, end - 1)
    + Int(shape.is_related(slot, relation, end - 1) and @has(end - 1))
}

// Says whether a node is in the row, with one of the wanted ranks.
pub spec fn Row.has_ranked(self, shape: Shape, slot: Int, ranks: Ranks) -> Bool {
  @has(slot) and ranks.wants(@rank(shape, slot, ranks.is_from_end))
}

// A rank only depends on the node's siblings.
pub proof fn same_rank(a: Row, b: Row, shape: Shape, slot: Int, is_from_end: Bool) {
  about a.rank(shape, slot, is_from_end), b.rank(shape, slot, is_from_end)

  require every s in 0..shape.size() {
    if shape.parent_of(s) == shape.parent_of(slot) { a.has(s) == b.has(s) }
  }

  claim a.rank(shape, slot, is_from_end) == b.rank(shape, slot, is_from_end)

  ahead: Relation = if is_from_end { :later_sibling } else { :earlier_sibling }
  prove every end in 0..=shape.size() {
    a.count_relatives(shape, slot, ahead, end) == b.count_relatives(shape, slot, ahead, end)
  }
}

// A node has at most one of each of these relatives.
pub proof fn single_relatives(row: Row, shape: Shape) {
  claim every slot in 0..shape.size() {
    row.has_relative(shape, slot, :parent) == (slot > 0 and row.has(shape.parent_of(slot)))
  }

  claim every slot in 0..shape.size() {
    row.has_relative(shape, slot, :previous_sibling)
      == (shape.is_earlier_sibling(slot - 1, slot) and row.has(slot - 1))
  }

  claim every slot in 0..shape.size() {
    row.has_relative(shape, slot, :next_sibling)
      == (shape.is_earlier_sibling(slot, slot + 1) and row.has(slot + 1))
  }
}

pub proof fn only_the_root_has_no_parent(shape: Shape, slot: Int) {
  about all_nodes(shape).has(slot)

  require 0 <= slot < shape.size()

  claim all_nodes(shape).has_relative(shape, slot, :parent) == (slot > 0)

  single_relatives(all_nodes(shape), shape)
}

// An ancestor is a node's parent, or one of the parent's ancestors.
pub proof fn ancestors_by_parent(row: Row, shape: Shape) {
  claim every slot in 0..shape.size() {
    parent = shape.parent_of(slot)
    row.has_relative(shape, slot, :ancestor)
      == (parent >= 0 and (row.has(parent) or row.has_relative(shape, parent, :ancestor)))
  }
}

// A descendant is a node's child, or one of a child's descendants.
pub proof fn descendants_by_child(row: Row, shape: Shape) {
  claim every slot in 0..shape.size() {
    row.has_relative(shape, slot, :descendant) == any child in 0..shape.size() {
      shape.parent_of(child) == slot
        and (row.has(child) or row.has_relative(shape, child, :descendant))
    }
  }

  prove every top in 0..shape.size() {
    every s in 0..shape.size() {
      shape.is_ancestor(top, s) == any child in 0..shape.size() {
        shape.parent_of(child) == top and shape.is_within(child, s)
      }
    }
  } by {
    by_way_of_a_child(shape, top, s)
  }
}

proof fn by_way_of_a_child(shape: Shape, top: Int, slot: Int) {
  require 0 <= top, 0 <= slot < shape.size()
  decreases slot
  claim shape.is_ancestor(top, slot) == any child in 0..shape.size() {
    shape.parent_of(child) == top and shape.is_within(child, slot)
  }

  if slot > 0 { by_way_of_a_child(shape, top, shape.parent_of(slot)) }
}

// A boundary changes nothing where no node can be in the way.
pub proof fn nothing_lies_between(shape: Shape, relation: Relation, row: Row, boundary: Row) {
  about with_reachable(shape, relation, row, boundary)

  require not relation.can_be_far()

  claim with_reachable(shape, relation, row, boundary) == with_relative(shape, relation, row)

  prove every s in 0..shape.size() {
    row.has_reachable(shape, s, relation, boundary) == row.has_relative(shape, s, relation)
  }
}

pub proof fn all_are_in_reach(
  row: Row,
  boundary: Row,
  shape: Shape,
  slot: Int,
  relation: Relation,
) {
  require every s in 0..shape.size() { not boundary.has(s) }
  claim row.has_reachable(shape, slot, relation, boundary)
    == row.has_relative(shape, slot, relation)
}

// Reach only depends on the node's relatives.
pub proof fn same_reach(
  row: Row,
  boundary: Row,
  other_row: Row,
  other_boundary: Row,
  shape: Shape,
  slot: Int,
  relation: Relation,
) {
  require every s in 0..shape.size() {
    if shape.is_related(slot, relation, s) {
      row.has(s) == other_row.has(s) and boundary.has(s) == other_boundary.has(s)
    }
  }

  claim row.has_reachable(shape, slot, relation, boundary)
    == other_row.has_reachable(shape, slot, relation, other_boundary)
}

// A node reaches its parent, and what the parent does unless it's a boundary node.
pub proof fn reaches_by_parent(boundary: Row, shape: Shape, slot: Int, above: Int) {
  spec parent = shape.parent_of(slot)
  claim boundary.lets_reach(shape, slot, :ancestor, above)
    == (parent >= 0
      and (above == parent
        or (not boundary.has(parent) and boundary.lets_reach(shape, parent, :ancestor, above))))
}

pub proof fn reachable_by_parent(row: Row, boundary: Row, shape: Shape, slot: Int) {
  spec parent = shape.parent_of(slot)
  claim row.has_reachable(shape, slot, :ancestor, boundary)
    == (parent >= 0
      and (row.has(parent)
        or (not boundary.has(parent) and row.has_reachable(shape, parent, :ancestor, boundary))))

  prove every above in 0..shape.size() {
    boundary.lets_reach(shape, slot, :ancestor, above)
      == (parent >= 0
        and (above == parent
          or (not boundary.has(parent) and boundary.lets_reach(shape, parent, :ancestor, above))))
  } by {
    reaches_by_parent(boundary, shape, slot, above)
  }
}

// A node reaches its children, and what each of them does unless it's a boundary node.
proof fn reaches_by_child(boundary: Row, shape: Shape, top: Int, slot: Int) {
  require 0 <= top, 0 <= slot < shape.size()
  claim boundary.lets_reach(shape, top, :descendant, slot) == any child in 0..shape.size() {
    shape.parent_of(child) == top
      and (slot == child
        or (not boundary.has(child) and boundary.lets_reach(shape, child, :descendant, slot)))
  }

  by_way_of_a_child(shape, top, slot)
  prove every child in 0..shape.size() {
    if shape.parent_of(child) == top and shape.is_within(child, slot) {
      boundary.lets_reach(shape, top, :descendant, slot)
        == (slot == child
          or (not boundary.has(child) and boundary.lets_reach(shape, child, :descendant, slot)))
    }
  } by {
    prove every middle in 0..shape.size() {
      shape.is_between(top, :descendant, slot, middle)
        == (shape.is_within(child, middle) and shape.is_ancestor(middle, slot))
    } by {
      ancestors_are_in_line(shape, middle, child, slot)
    }
  }
}

// Of two of a node's ancestors, the one with the lower slot is the other's ancestor.
pub proof fn ancestors_are_in_line(shape: Shape, high: Int, low: Int, slot: Int) {
  decreases slot
  claim if shape.is_within(low, slot) {
    shape.is_ancestor(high, low) == (high < low and shape.is_ancestor(high, slot))
  }

  if shape.parent_of(slot) >= 0 {
    ancestors_are_in_line(shape, high, low, shape.parent_of(slot))
  }
}

pub proof fn reachable_by_child(row: Row, boundary: Row, shape: Shape, slot: Int) {
  require 0 <= slot
  claim row.has_reachable(shape, slot, :descendant, boundary) == any child in 0..shape.size() {
    shape.parent_of(child) == slot
      and (row.has(child)
        or (not boundary.has(child) and row.has_reachable(shape, child, :descendant, boundary)))
  }

  prove every s in 0..shape.size() {
    boundary.lets_reach(shape, slot, :descendant, s) == any child in 0..shape.size() {
      shape.parent_of(child) == slot
        and (s == child
          or (not boundary.has(child) and boundary.lets_reach(shape, child, :descendant, s)))
    }
  } by {
    reaches_by_child(boundary, shape, slot, s)
  }
}

// A node that has such a relative has one next to it, which nothing can cut off.
pub proof fn one_is_in_reach(
  boundary: Row,
  shape: Shape,
  slot: Int,
  relation: Relation,
  other: Int,
) {
  require shape.is_related(slot, relation, other)
  claim any next in 0..shape.size() { boundary.lets_reach(shape, slot, relation, next) }

  match relation {
    :ancestor => reaches_by_parent(boundary, shape, slot, shape.parent_of(slot))
    :descendant => {
      prove every child in 0..shape.size() {
        if shape.parent_of(child) == slot { boundary.lets_reach(shape, slot, :descendant, child) }
      }
    }
    :earlier_sibling => prove boundary.lets_reach(shape, slot, relation, slot - 1)
    :later_sibling => prove boundary.lets_reach(shape, slot, relation, slot + 1)
    else => prove boundary.lets_reach(shape, slot, relation, other)
  }
}

// No other row keeps the rule in `reachable_by_child`, from the slot `start` on.
pub proof fn only_descendants(row: Row, boundary: Row, other: Row, shape: Shape, start: Int) {
  require 0 <= start <= shape.size()
  require every slot in 0..shape.size() {
    other.has(slot) == any child in 0..shape.size() {
      shape.parent_of(child) == slot
        and (row.has(child) or (not boundary.has(child) and other.has(child)))
    }
  }

  decreases shape.size() - start
  claim every slot in start..shape.size() {
    other.has(slot) == row.has_reachable(shape, slot, :descendant, boundary)
  }

  reachable_by_child(row, boundary, shape, start)
  if start < shape.size() { only_descendants(row, boundary, other, shape, start + 1) }
}
