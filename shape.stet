// How a tree's nodes are linked, without the nodes themselves.
//
// Nodes are kept in *slots*, level by level from the root. So a level is a range of slots, and so
// are a node's children, which lets a pass work on many nodes at once. A node's *position* is its
// place in document order, where a node comes before its children.

part ancestors, landmarks, reach, proofs/shape

import ./grid { Grid }
import ./rows { Row, ancestors_are_in_line, reaches_by_parent }
import ./work { Work }

// What one node can be to another. No node is its own relative.
pub type Relation =
  | parent
  | ancestor
  | child
  | descendant
  | previous_sibling  // The one just before it.
  | next_sibling
  | earlier_sibling  // Any of those before it.
  | later_sibling

// Says whether such a relative comes before the node.
internal fn Relation.looks_back(self) -> Bool {
  self is :parent | :ancestor | :previous_sibling | :earlier_sibling
}

// Says whether a node can lie between another and such a relative of it.
internal fn Relation.can_be_far(self) -> Bool {
  self is :ancestor | :descendant | :earlier_sibling | :later_sibling
}

// The slots from `start` up to, but not including, `end`.
pub data Span { start: Size, end: Size }

pub type Shape {
  // The children of slot s are child_starts[s]..child_starts[s + 1].
  child_starts: List<Size>,
  // By slot. The root's entry is never read.
  parents: List<Size>,
  // Level d is level_starts[d]..level_starts[d + 1].
  level_starts: List<Size>,
  // By slot, and counting the node itself.
  subtree_sizes: List<Size>,
  positions: List<Size>,
  slots: List<Size>,
}
  claim are_child_starts(@child_starts)
  claim are_parents(@child_starts, @parents)
  claim are_level_starts(@child_starts, @level_starts)
  claim are_subtree_sizes(@child_starts, @subtree_sizes)
  claim are_positions(@child_starts, @parents, @subtree_sizes, @positions, @slots.size)
  claim are_slots(@positions, @slots, @slots.size) and @slots.size == @child_starts.size - 1

// Returns the slot of a node's parent, or -1 if there's none.
pub spec fn Shape.parent_of(self, slot: Int) -> Int {
  opaque

  claim if 0 < slot < @size() { 0 <= result < slot } else { result == -1 }

  if 0 < slot < @size() { @parents[slot] } else { -1 }
}

pub spec fn Shape.is_ancestor(self, above: Int, slot: Int) -> Bool {
  decreases slot
  claim if result { 0 <= above < slot < @size() }

  parent = @parent_of(slot)
  parent >= 0 and (parent == above or @is_ancestor(above, parent))
}

// Siblings have their slots in the order that the user gave them.
pub spec fn Shape.is_earlier_sibling(self, earlier: Int, later: Int) -> Bool {
  0 < earlier < later < @size() and @parent_of(earlier) == @parent_of(later)
}

// Says whether `other` is such a relative of the node in `slot`.
pub spec fn Shape.is_related(self, slot: Int, relation: Relation, other: Int) -> Bool {
  claim if result { 0 <= slot < @size() and 0 <= other < @size() }

  match relation {
    :parent => other >= 0 and @parent_of(slot) == other
    :ancestor => @is_ancestor(other, slot)
    :child => slot >= 0 and @parent_of(other) == slot
    :descendant => @is_ancestor(slot, other)
    :previous_sibling => @is_earlier_sibling(other, slot) and other == slot - 1
    :next_sibling => @is_earlier_sibling(slot, other) and other == slot + 1
    :earlier_sibling => @is_earlier_sibling(other, slot)
    :later_sibling => @is_earlier_sibling(slot, other)
  }
}

// Says whether `middle` lies strictly between a node and such a relative: on the path from one to
// the other, or among the siblings in between.
pub spec fn Shape.is_between(self, slot: Int, relation: Relation, other: Int, middle: Int) -> Bool {
  @is_related(slot, relation, middle) and @is_related(middle, relation, other)
}

// The root's depth is 0.
pub spec fn Shape.depth_of(self, slot: Int) -> Int {
  decreases slot
  claim result >= 0

  if @parent_of(slot) < 0 { 0 } else { @depth_of(@parent_of(slot)) + 1 }
}

// Says whether a node is `top` or one of its descendants.
pub spec fn Shape.is_within(self, top: Int, slot: Int) -> Bool {
  slot == top or @is_ancestor(top, slot)
}

// Document order: a node comes before its descendants, and they all come before its later siblings
// and their descendants.
pub spec fn Shape.comes_before(self, a: Int, b: Int) -> Bool {
  @is_ancestor(a, b) or any earlier in 0..@size() {
    any later in 0..@size() {
      @is_earlier_sibling(earlier, later) and @is_within(earlier, a) and @is_within(later, b)
    }
  }
}

// Says that one such relative of a node is nearer than another, or of children and descendants,
// first.
pub spec fn Shape.is_nearer(self, relation: Relation, a: Int, b: Int) -> Bool {
  0 <= a < @size() and 0 <= b < @size() and @tie_break(relation, a) < @tie_break(relation, b)
}

// Says that a span only has slots of this tree.
pub spec fn Shape.is_in_range(self, span: Span) -> Bool { span.start <= span.end <= @size() }

// This is the old name, which a user's claims may have. Elsewhere, "fits" means that a node
// matches.
pub spec fn Shape.fits(self, span: Span) -> Bool { @is_in_range(span) }

// Takes the slot where each node's children start, and after those the number of nodes.
internal fn Shape.new(take child_starts: List<Size>) -> Shape {
  require child_starts.size >= 2
  proved require are_child_starts(child_starts)
  claim result.size() == (old child_starts).size - 1
  claim every s in 0..result.size() {
    result.first_child(s) == (old child_starts)[s]
      and result.first_child(s + 1) == (old child_starts)[s + 1]
  }

  size = child_starts.size - 1
  var parents: List<Size> = List.filled(size, 0), subtree_sizes: List<Size> = List.filled(size, 1)
  for parent in reverse 0..size {
    invariant every s in child_starts[parent]..size { is_child(child_starts, parents[s], s) }
    invariant every s in 0..parent { subtree_sizes[s] == 1 }
    invariant every s in parent..size { is_subtree_size(child_starts, subtree_sizes, s) }

    for child in child_starts[parent]..child_starts[parent + 1] {
      invariant subtree_sizes[parent] == 1 + subtree_sizes[child_starts[parent]..child].sum()

      parents[child] = parent
      subtree_sizes[parent] += subtree_sizes[child]
    }
  }

  var positions: List<Size> = List.filled(size, 0), slots: List<Size> = List.filled(size, 0)
  for parent in 0..size {
    var position = positions[parent] + 1
    for child in child_starts[parent]..child_starts[parent + 1] {
      invariant are_positions(child_starts, parents, subtree_sizes, positions, child)
      invariant are_slots(positions, slots, child)
      invariant position == positions[parent] + 1 + subtree_sizes[child_starts[parent]..child].sum()

      positions[child] = position
      slots[position] = child
      position += subtree_sizes[child]
    }
  }

  // The next level starts where the children of this level's first node do, even if it has none.
  var level_starts: List<Size> = []
  for slot in 0..size {
    invariant (slot == 0) == level_starts.is_empty()
    invariant level_starts.is_empty() or level_starts[0] == 0
    invariant every start in level_starts { start < slot }
    invariant every d in 1..level_starts.size {
      level_starts[d] == child_starts[level_starts[d - 1]]
    }

    invariant if level_starts.last() is some(start) { slot <= child_starts[start] }

    if level_starts.last() is some(start) and slot < child_starts[start] { continue }
    level_starts.push(slot)
  }

  level_starts.push(size)
  Shape { child_starts, parents, level_starts, subtree_sizes, positions, slots }
}

pub fn Shape.size(self) -> Size { @slots.size }
pub fn Shape.position_of(self, slot: Size) -> Size { @positions[slot] }
pub fn Shape.slot_at(self, position: Size) -> Size { @slots[position] }

pub fn Shape.parent(self, slot: Size) -> Size? {
  claim (result else -1) == @parent_of(slot)

  if slot == 0 { none } else { @parents[slot] }
}

// Ties go to the nearest relative, or to the first child or descendant. That's the one for which
// this is least.
internal fn Shape.tie_break(self, relation: Relation, relative: Size) -> Int {
  // Only descendants have slots that are out of document order.
  if relation is :descendant { return @position_of(relative) }
  if relation.looks_back() { -relative } else { relative }
}

pub fn Shape.level_count(self) -> Size {
  claim every s in 0..@size() { @depth_of(s) < result }

  proof depths_are_below(self, @level_starts.size - 1)
  @level_starts.size - 1
}

pub fn Shape.level(self, depth: Size) -> Span {
  require depth < @level_count()
  claim @is_in_range(result)
  claim every s in 0..@size() {
    (s < result.start) == (@depth_of(s) < depth) and (s < result.end) == (@depth_of(s) <= depth)
  }

  proof depths_are_below(self, depth)
  proof depths_are_below(self, depth + 1)
  Span { start: @level_starts[depth], end: @level_starts[depth + 1] }
}

// Returns the children of all the nodes in a span.
pub fn Shape.children(self, parents: Span) -> Span {
  claim if parents.start <= parents.end { @is_in_range(result) }
  claim every s in 0..@size() {
    (s < result.start) == (@parent_of(s) < parents.start)
      and (s < result.end) == (@parent_of(s) < parents.end)
  }

  Span { start: @child_starts[parents.start], end: @child_starts[parents.end] }
}

// Returns a node and its siblings. The root has none.
pub fn Shape.siblings(self, slot: Size) -> Span {
  claim @is_in_range(result) and result.has(slot)
  claim every s in 0..@size() { result.has(s) == (@parent_of(s) == @parent_of(slot)) }

  parent = @parent(slot) else return Span.of(slot)
  @children(Span.of(parent))
}

pub fn Shape.earlier_siblings(self, slot: Size) -> Span {
  claim @is_in_range(result) and result.end == slot
  claim every s in 0..@size() { result.has(s) == @is_earlier_sibling(s, slot) }

  Span { start: @siblings(slot).start, end: slot }
}

pub fn Shape.later_siblings(self, slot: Size) -> Span {
  claim @is_in_range(result) and result.start == slot + 1
  claim every s in 0..@size() { result.has(s) == @is_earlier_sibling(slot, s) }

  Span { start: slot + 1, end: @siblings(slot).end }
}

// Returns all such relatives of a node, in order of their slots.
pub fn Shape.relatives(self, slot: Size, relation: Relation) -> List<Span> {
  require slot < @size()
  claim every span in result { @is_in_range(span) }
  claim every s in 0..@size() { covers(result, s) == @is_related(slot, relation, s) }

  var spans = List<Span>()
  match relation {
    :parent => if @parent(slot) is some(parent) { spans.push(Span.of(parent)) }
    :ancestor => {
      spans = @ancestors_until(slot, _ => false)
      spans.reverse()
    }
    :child => spans.push(@children(Span.of(slot)))
    :descendant => {
      var level = @children(Span.of(slot))
      while level.start < level.end {
        invariant every s in 0..@size() {
          (covers(spans, s) or @is_under(level, s)) == @is_ancestor(slot, s)
        }

        proof one_level_down(self, level)
        spans.push(level)
        level = @children(level)
      }

      proof one_level_down(self, level)
    }
    :previous_sibling => spans.push(@earlier_siblings(slot).last_slot())
    :next_sibling => spans.push(@later_siblings(slot).first_slot())
    :earlier_sibling => spans.push(@earlier_siblings(slot))
    :later_sibling => spans.push(@later_siblings(slot))
  }

  spans
}

// Returns the slots of a node's descendants, in document order.
pub fn Shape.descendants(self, slot: Size) -> [Size] {
  require slot < @size()
  claim every s in result { @is_ancestor(slot, s) }
  claim every s in 0..@size() {
    if @is_ancestor(slot, s) { result.has(s) }
  }

  claim every i, s in result { @position_of(s) == @position_of(slot) + 1 + i }

  position = @positions[slot]
  proof descendants_are_together(self, slot)
  @slots[position + 1..position + @subtree_sizes[slot]]
}

pub fn Span.of(slot: Size) -> Span { Span { start: slot, end: slot + 1 } }

pub spec fn Span.has(self, slot: Int) -> Bool { @start <= slot < @end }

pub spec fn covers(spans: [Span], slot: Int) -> Bool {
  any span in spans { span.has(slot) }
}

// These two leave an empty span as it is.
pub fn Span.first_slot(self) -> Span { Span { start: @start, end: min(@start + 1, @end) } }
pub fn Span.last_slot(self) -> Span { Span { start: max(@start, @end - 1), end: @end } }
