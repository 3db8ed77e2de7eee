// What a Shape's lists hold, and why positions are document order.

part of shape

// Each node's children come after it, and after those of the nodes before it.
pub spec fn are_child_starts(starts: [Size]) -> Bool {
  size = starts.size - 1
  size >= 1
    and starts[0] == 1
    and starts[size] == size
    and (every s in 0..size { s < starts[s] })
    and every b in 0..starts.size {
      every a in 0..b { starts[a] <= starts[b] }
    }
}

spec fn is_child(starts: [Size], parent: Int, slot: Int) -> Bool {
  0 <= parent < starts.size - 1 and starts[parent] <= slot < starts[parent + 1]
}

spec fn are_parents(starts: [Size], parents: [Size]) -> Bool {
  parents.size == starts.size - 1 and every s in 1..parents.size { is_child(starts, parents[s], s) }
}

spec fn are_level_starts(starts: [Size], levels: [Size]) -> Bool {
  levels.size >= 2
    and levels[0] == 0
    and levels[levels.size - 1] == starts.size - 1
    and every d in 1..levels.size {
      levels[d - 1] < starts.size - 1 and levels[d] == starts[levels[d - 1]]
    }
}

spec fn is_subtree_size(starts: [Size], sizes: [Size], s: Int) -> Bool {
  0 <= s < sizes.size < starts.size
    and starts[s] <= starts[s + 1] <= sizes.size
    and sizes[s] == 1 + sizes[starts[s]..starts[s + 1]].sum()
}

spec fn are_subtree_sizes(starts: [Size], sizes: [Size]) -> Bool {
  sizes.size == starts.size - 1 and every s in 0..sizes.size { is_subtree_size(starts, sizes, s) }
}

// A node before `end` comes after its parent, and after the subtrees of its earlier siblings.
spec fn are_positions(
  starts: [Size],
  parents: [Size],
  sizes: [Size],
  positions: [Size],
  end: Int,
) -> Bool {
  1 <= end <= positions.size
    and positions.size == parents.size
    and sizes.size == parents.size
    and starts.size == parents.size + 1
    and positions[0] == 0
    and every s in 1..end {
      parents[s] < s
        and starts[parents[s]] <= s
        and positions[s] == positions[parents[s]] + 1 + sizes[starts[parents[s]]..s].sum()
    }
}

// Each node before `end` has its position listed. That no two share one is proved further down.
spec fn are_slots(positions: [Size], slots: [Size], end: Int) -> Bool {
  slots.size == positions.size and end <= slots.size and every s in 0..end {
    positions[s] < slots.size
      and slots[positions[s]] < end
      and positions[slots[positions[s]]] == positions[s]
  }
}

// Returns the slot where a node's children start, even if it has none.
pub spec fn Shape.first_child(self, slot: Int) -> Int { @child_starts.get(slot) else @size() }

// Returns the position that's just after a node's last descendant.
spec fn Shape.end_of(self, slot: Int) -> Int {
  require 0 <= slot < @size()

  @positions[slot] + @subtree_sizes[slot]
}

// This ties the relations to the lists of children that `Tree.of` claims to have stored.
pub proof fn children_are_together(shape: Shape, parent: Int) {
  require 0 <= parent < shape.size()
  claim parent < shape.first_child(parent) <= shape.first_child(parent + 1) <= shape.size()
  claim every s: Size {
    (shape.parent_of(s) == parent)
      == (shape.first_child(parent) <= s < shape.first_child(parent + 1))
  }
}

proof fn child_is_inside(shape: Shape, slot: Int) {
  require 0 < slot < shape.size()
  claim shape.positions[shape.parent_of(slot)]
    < shape.positions[slot]
    < shape.end_of(slot)
    <= shape.end_of(shape.parent_of(slot))

  parent = shape.parent_of(slot)
  prove is_subtree_size(shape.child_starts, shape.subtree_sizes, slot)
  sizes_add_up(
    shape.subtree_sizes,
    shape.child_starts[parent],
    slot,
    shape.child_starts[parent + 1],
  )
}

proof fn sizes_add_up(sizes: [Size], start: Int, at: Int, end: Int) {
  require 0 <= start <= at < end <= sizes.size
  claim 0 <= sizes[start..at].sum()
  claim sizes[start..at].sum() + sizes[at] <= sizes[start..end].sum()
}

proof fn siblings_are_apart(shape: Shape, earlier: Int, later: Int) {
  require shape.is_earlier_sibling(earlier, later)
  claim shape.end_of(earlier) <= shape.positions[later]

  sizes_add_up(shape.subtree_sizes, shape.child_starts[shape.parent_of(later)], earlier, later)
}

proof fn subtree_is_inside(shape: Shape, top: Int, slot: Int) {
  require 0 <= slot < shape.size(), shape.is_within(top, slot)
  decreases slot
  claim shape.positions[top] <= shape.positions[slot] < shape.end_of(slot) <= shape.end_of(top)
  claim slot == top or shape.positions[top] < shape.positions[slot]

  if slot != top {
    child_is_inside(shape, slot)
    subtree_is_inside(shape, top, shape.parent_of(slot))
  }
}

proof fn earlier_has_lower_position(shape: Shape, a: Int, b: Int) {
  require 0 <= a < shape.size(), 0 <= b < shape.size(), shape.comes_before(a, b)
  claim shape.positions[a] < shape.positions[b]
  claim shape.is_ancestor(a, b) == (shape.positions[b] < shape.end_of(a))

  if shape.is_ancestor(a, b) { subtree_is_inside(shape, a, b) }
  prove every earlier in 0..shape.size() {
    every later in 0..shape.size() {
      if shape.is_earlier_sibling(earlier, later)
          and shape.is_within(earlier, a)
          and shape.is_within(later, b) {
        shape.positions[a] < shape.end_of(a) <= shape.positions[b]
      }
    }
  } by {
    siblings_are_apart(shape, earlier, later)
    subtree_is_inside(shape, earlier, a)
    subtree_is_inside(shape, later, b)
  }
}

proof fn one_comes_first(shape: Shape, a: Int, b: Int) {
  require 0 <= a < b < shape.size()
  decreases b
  claim shape.comes_before(a, b) or shape.comes_before(b, a)

  parent = shape.parent_of(b)
  if a < parent { one_comes_first(shape, a, parent) }
  if parent < a { one_comes_first(shape, parent, a) }

  // Slots go level by level, so a descendant of b's parent that has a lower slot is b's sibling.
  prove if shape.is_ancestor(parent, a) { shape.is_earlier_sibling(a, b) }

  prove every top in 0..shape.size() {
    if shape.is_within(top, parent) { shape.is_within(top, b) }
  }
}

// Positions are document order.
pub proof fn positions_are_document_order(shape: Shape, a: Size, b: Size) {
  require a < shape.size(), b < shape.size()
  claim (shape.position_of(a) < shape.position_of(b)) == shape.comes_before(a, b)
  claim (shape.position_of(a) == shape.position_of(b)) == (a == b)

  if a != b { one_comes_first(shape, min(a, b), max(a, b)) }
  if shape.comes_before(a, b) { earlier_has_lower_position(shape, a, b) }
  if shape.comes_before(b, a) { earlier_has_lower_position(shape, b, a) }
}

// Each node has one position, and each position below the tree's size has one node.
pub proof fn positions_and_slots_agree(shape: Shape) {
  claim every s in 0..shape.size() {
    shape.position_of(s) < shape.size() and shape.slot_at(shape.position_of(s)) == s
  }

  claim every p in 0..shape.size() {
    shape.slot_at(p) < shape.size() and shape.position_of(shape.slot_at(p)) == p
  }

  prove every s in 0..shape.size() { shape.slots[shape.positions[s]] == s } by {
    positions_are_document_order(shape, s, shape.slots[shape.positions[s]])
  }

  pigeonhole_in_range(shape.positions, position => position, 0, shape.size())
}

proof fn depths_are_below(shape: Shape, depth: Int) {
  require 0 <= depth < shape.level_starts.size
  decreases depth
  claim every s in 0..shape.size() {
    (s < shape.level_starts[depth]) == (shape.depth_of(s) < depth)
  }

  if depth > 0 { depths_are_below(shape, depth - 1) }
}

proof fn descendants_are_together(shape: Shape, top: Int) {
  require 0 <= top < shape.size()
  claim every s in 0..shape.size() {
    shape.is_ancestor(top, s) == (shape.positions[top] < shape.positions[s] < shape.end_of(top))
  }

  claim every s in 0..shape.size() {
    shape.positions[s] < shape.size() and shape.slots[shape.positions[s]] == s
  }

  claim every p in 0..shape.size() {
    shape.slots[p] < shape.size() and shape.positions[shape.slots[p]] == p
  }

  positions_and_slots_agree(shape)
  prove every s in 0..shape.size() {
    shape.is_ancestor(top, s) == (shape.positions[top] < shape.positions[s] < shape.end_of(top))
  } by {
    positions_are_document_order(shape, top, s)
    if shape.comes_before(top, s) { earlier_has_lower_position(shape, top, s) }
  }
}

// Says whether a node is in a span, or is a descendant of one that is.
spec fn Shape.is_under(self, span: Span, slot: Int) -> Bool {
  decreases slot

  span.has(slot) or (@parent_of(slot) >= 0 and @is_under(span, @parent_of(slot)))
}

proof fn one_level_down(shape: Shape, span: Span) {
  require shape.is_in_range(span)
  claim every s in 0..shape.size() {
    shape.is_under(span, s) == (span.has(s) or shape.is_under(shape.children(span), s))
  }

  claim if span.end == span.start {
    every s in 0..shape.size() { not shape.is_under(span, s) }
  }

  claim if span.end == span.start + 1 {
    every s in 0..shape.size() {
      shape.is_under(shape.children(span), s) == shape.is_ancestor(span.start, s)
    }
  }
}

// A landmark is nearer than the relatives that are beyond it.
pub proof fn landmark_is_nearer(shape: Shape, relation: Relation, landmark: Int) {
  require 0 <= landmark < shape.size()
  claim every s in 0..shape.size() {
    if shape.is_related(landmark, relation, s) { shape.is_nearer(relation, landmark, s) }
  }

  descendants_are_together(shape, landmark)
}

pub proof fn siblings_in_reach(shape: Shape, grid: Grid, boundary: Int, earlier: Int, later: Int) {
  spec stops = grid.row(boundary)
  claim stops.lets_reach(shape, earlier, :later_sibling, later)
    == shape.are_in_reach(grid, boundary, earlier, later)
  claim stops.lets_reach(shape, later, :earlier_sibling, earlier)
    == shape.are_in_reach(grid, boundary, earlier, later)

  if shape.is_earlier_sibling(earlier, later) {
    children_are_together(shape, shape.parent_of(later))
  }
}

proof fn sibling_reach(shape: Shape, grid: Grid, boundary: Int, slot: Int) {
  claim every s in 0..shape.size() {
    grid.row(boundary).lets_reach(shape, slot, :earlier_sibling, s)
      == shape.are_in_reach(grid, boundary, s, slot)
  } by {
    siblings_in_reach(shape, grid, boundary, s, slot)
  }

  claim every s in 0..shape.size() {
    grid.row(boundary).lets_reach(shape, slot, :later_sibling, s)
      == shape.are_in_reach(grid, boundary, slot, s)
  } by {
    siblings_in_reach(shape, grid, boundary, slot, s)
  }
}

// No ancestor has a slot between those of another and its parent.
pub proof fn climbs_miss_nothing(shape: Shape, top: Int, descendant: Int) {
  require shape.is_within(top, descendant)
  claim if shape.parent_of(top) >= 0 { shape.is_ancestor(shape.parent_of(top), descendant) }

  claim every s in 0..shape.size() {
    if s < top and shape.is_ancestor(s, descendant) { s <= shape.parent_of(top) }
  }
}

// A node reaches an ancestor unless a nearer one is a boundary node.
proof fn reach_goes_up(shape: Shape, boundary: Row, slot: Int) {
  claim every s in 0..shape.size() {
    boundary.lets_reach(shape, slot, :ancestor, s)
      == (shape.is_ancestor(s, slot) and every middle in s + 1..shape.size() {
        if shape.is_ancestor(middle, slot) { not boundary.has(middle) }
      })
  }

  prove every s in 0..shape.size() {
    every middle in 0..shape.size() {
      if shape.is_ancestor(middle, slot) {
        shape.is_ancestor(s, middle) == (s < middle and shape.is_ancestor(s, slot))
      }
    }
  } by {
    ancestors_are_in_line(shape, s, middle, slot)
  }
}

// Beyond an ancestor that it reaches, a node reaches what that one does, unless it's a boundary
// node.
proof fn reach_is_passed_up(shape: Shape, boundary: Row, slot: Int, top: Int) {
  require shape.is_ancestor(top, slot)
  require every s in top + 1..shape.size() {
    if shape.is_ancestor(s, slot) { not boundary.has(s) }
  }

  claim every s in 0..shape.size() {
    boundary.lets_reach(shape, slot, :ancestor, s)
      == ((s >= top and shape.is_ancestor(s, slot))
        or (not boundary.has(top) and boundary.lets_reach(shape, top, :ancestor, s)))
  }

  prove every s in 0..shape.size() {
    shape.is_ancestor(s, top) == (s < top and shape.is_ancestor(s, slot))
  } by {
    ancestors_are_in_line(shape, s, top, slot)
  }
}

// Says that a walk through a node's descendants isn't inside any that's a boundary node.
spec fn Shape.is_clear_at(self, boundary: Row, top: Int, position: Int) -> Bool {
  0 <= top < @size() and @positions[top] < position <= @end_of(top) and every s in 0..@size() {
    if boundary.has(s) and @positions[top] < @positions[s] < position { @end_of(s) <= position }
  }
}

// Such a walk is at a node that's within reach, and can go into its subtree or past it.
proof fn steps_down(shape: Shape, boundary: Row, top: Int, position: Int, slot: Int) {
  require shape.is_clear_at(boundary, top, position), position < shape.end_of(top)
  require 0 <= slot < shape.size(), shape.positions[slot] == position
  claim boundary.lets_reach(shape, top, :descendant, slot)
  claim position < shape.end_of(slot) and shape.is_clear_at(boundary, top, shape.end_of(slot))
  claim boundary.has(slot) or shape.is_clear_at(boundary, top, position + 1)
  claim every s in 0..shape.size() { (shape.positions[s] == position) == (s == slot) }
  claim every s in 0..shape.size() {
    (not boundary.has(slot) and boundary.lets_reach(shape, slot, :descendant, s))
      == (position < shape.positions[s] < shape.end_of(slot)
        and boundary.lets_reach(shape, top, :descendant, s))
  }

  descendants_are_together(shape, top)
  subtree_is_inside(shape, top, slot)
  prove every middle in 0..shape.size() {
    every s in 0..shape.size() {
      shape.is_ancestor(middle, s)
        == (shape.positions[middle] < shape.positions[s] < shape.end_of(middle))
    }
  } by {
    descendants_are_together(shape, middle)
  }

  prove every s in 0..shape.size() {
    if shape.is_ancestor(slot, s) { shape.end_of(s) <= shape.end_of(slot) }
  }
}

// Says that a node's parent is one of these, and isn't a boundary node.
spec fn Shape.is_open_child(self, parents: Span, grid: Grid, boundary: Int, slot: Int) -> Bool {
  parents.has(@parent_of(slot)) and not grid.bit(boundary, @parent_of(slot))
}

// A node reaches its children, and the children of any that it reaches but the boundary nodes.
proof fn reach_goes_down(shape: Shape, boundary: Row, top: Int) {
  require 0 <= top < shape.size()
  claim every s in 0..shape.size() {
    parent = shape.parent_of(s)
    boundary.lets_reach(shape, top, :descendant, s)
      == (parent == top
        or (not boundary.has(parent) and boundary.lets_reach(shape, top, :descendant, parent)))
  } by {
    reaches_by_parent(boundary, shape, s, top)
  }
}

// So spans that have all of those children leave out nothing that's within reach.
proof fn all_are_reached(shape: Shape, boundary: Row, top: Int, spans: [Span], end: Int) {
  require 0 <= top < shape.size(), 0 <= end <= shape.size()
  require every s in 0..shape.size() {
    parent = shape.parent_of(s)
    if parent == top or (covers(spans, parent) and not boundary.has(parent)) { covers(spans, s) }
  }

  decreases end
  claim every s in 0..end {
    if boundary.lets_reach(shape, top, :descendant, s) { covers(spans, s) }
  }

  reach_goes_down(shape, boundary, top)
  if end > 0 { all_are_reached(shape, boundary, top, spans, end - 1) }
}
