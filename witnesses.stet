// The relatives that made a node match. They're read back from a run's bits, so no node test is
// asked again.

part of matching

// Says that `to` is such a relative of `from`, as in "the ancestor of this row is that table".
pub data Link { from: NodeId, relation: Relation, to: NodeId }

// Returns the links that a match rests on, or none if the node isn't a match. Each link starts at
// the node, or at the end of an earlier link. Where several relatives would do, it takes the
// nearest, or of children and descendants the first. What a selector rules out has no witness.
pub fn Results.witnesses(self, selector: SelectorId, node: NodeId) -> List<Link>? {
  claim (result is not none) == @is_match(selector, node)

  if not @is_match(selector, node) { return none }
  var links = Set<Link>(), seen = Set<(TermId, Size)>()
  var waiting: List<(TermId, Size)> = [(selector.term, @tree.slot_of(node))]
  while waiting.pop() is some((term, slot)) {
    if not seen.add((term, slot)) { continue }
    match @term(term) {
      :any_node | :passes(_) => {}
      :both(a, b) => waiting.extend([(b, slot), (a, slot)])
      :either(a, b) => waiting.push((if @holds(a, slot) { a } else { b }, slot))
      :without(a, _) | :nth(_, a) => waiting.push((a, slot))
      :has(relation, a) => {
        relative = @nearest(slot, relation, @row(a)) else panic("the passes found such a relative")
        links.add(Link { from: @tree.id_of(slot), relation, to: @tree.id_of(relative) })
        waiting.push((a, relative))
      }
    }
  }

  links.keys()
}

// Returns the nearest such relative that has its bit set in a row.
fn Results.nearest(self, slot: Size, relation: Relation, row: StepId) -> Size? {
  shape = @tree.shape
  match relation {
    :parent => @grid.first(row, Span.of(try shape.parent(slot)))
    :ancestor => {
      var ancestor = try shape.parent(slot)
      while not @grid.has(row, ancestor) { ancestor = try shape.parent(ancestor) }
      ancestor
    }
    :child => @grid.first(row, shape.children(Span.of(slot)))
    :descendant => shape.descendants(slot).first_where(descendant => @grid.has(row, descendant))
    :previous_sibling => @grid.first(row, shape.earlier_siblings(slot).last_slot())
    :next_sibling => @grid.first(row, shape.later_siblings(slot).first_slot())
    :earlier_sibling => @grid.last(row, shape.earlier_siblings(slot))
    :later_sibling => @grid.first(row, shape.later_siblings(slot))
  }
}
