// Finds the relatives that are within a node's reach. The boundary is given as a row of a grid.

part of shape

// Says that two nodes are siblings in this order, with no boundary node between them.
internal spec fn Shape.are_in_reach(
  self,
  grid: Grid,
  boundary: Int,
  earlier: Int,
  later: Int,
) -> Bool {
  @is_earlier_sibling(earlier, later)
    and every s in earlier + 1..later { not grid.bit(boundary, s) }
}

internal fn Shape.earlier_in_reach(self, slot: Size, grid: Grid, boundary: Size) -> Span {
  proved require @size() <= grid.width()
  claim @fits(result) and result.end == slot
  claim every s in 0..@size() { result.has(s) == @are_in_reach(grid, boundary, s, slot) }

  earlier = @earlier_siblings(slot)
  Span { start: grid.last(boundary, earlier) else earlier.start, end: slot }
}

internal fn Shape.later_in_reach(self, slot: Size, grid: Grid, boundary: Size) -> Span {
  proved require @size() <= grid.width()
  claim @fits(result) and result.start == slot + 1
  claim every s in 0..@size() { result.has(s) == @are_in_reach(grid, boundary, slot, s) }

  later = @later_siblings(slot)
  last = grid.first(boundary, later) else return later
  Span { start: later.start, end: last + 1 }
}

// Returns the relatives within reach. It may leave out those that aren't as near as one that's in
// the row `wanted`.
internal fn Shape.search_in_reach(
  self,
  slot: Size,
  relation: Relation,
  grid: Grid,
  boundary: Size,
  wanted: Size,
) -> List<Span> {
  require slot < @size()
  proved require @size() <= grid.width()
  claim @is_search(slot, relation, grid.row(boundary), grid.row(wanted), result)

  proof sibling_reach(self, grid, boundary, slot)
  match relation {
    :ancestor => @search_ancestors(slot, grid, boundary, wanted)
    :descendant => @search_descendants(slot, grid, boundary, wanted)
    :earlier_sibling => [@earlier_in_reach(slot, grid, boundary)]
    :later_sibling => [@later_in_reach(slot, grid, boundary)]
    :parent | :child | :previous_sibling | :next_sibling => @relatives(slot, relation)
  }
}

internal spec fn Shape.is_search(
  self,
  slot: Int,
  relation: Relation,
  boundary: Row,
  wanted: Row,
  spans: [Span],
) -> Bool {
  @are_runs(relation, spans)
    and (every s in 0..@size() {
      if covers(spans, s) { boundary.lets_reach(self, slot, relation, s) }
    })
    and every s in 0..@size() {
      if boundary.lets_reach(self, slot, relation, s) {
        covers(spans, s) or any found in 0..@size() {
          covers(spans, found) and wanted.has(found) and @is_nearer(relation, found, s)
        }
      }
    }
}

fn Shape.search_ancestors(
  self,
  slot: Size,
  grid: Grid,
  boundary: Size,
  wanted: Size,
) -> List<Span> {
  require slot < @size()
  proved require @size() <= grid.width()
  claim @is_search(slot, :ancestor, grid.row(boundary), grid.row(wanted), result)

  spec stops = grid.row(boundary)
  var spans = List<Span>(), below = slot
  while @parent(below) is some(ancestor) {
    invariant every s in 0..@size() {
      (covers(spans, s) or stops.lets_reach(self, below, :ancestor, s))
        == stops.lets_reach(self, slot, :ancestor, s)
    }

    proof steps_up(self, stops, below)
    spans.push(Span.of(ancestor))
    if grid.has(wanted, ancestor) or grid.has(boundary, ancestor) { return spans }
    below = ancestor
  }

  spans
}

fn Shape.search_descendants(
  self,
  slot: Size,
  grid: Grid,
  boundary: Size,
  wanted: Size,
) -> List<Span> {
  require slot < @size()
  proved require @size() <= grid.width()
  claim @is_search(slot, :descendant, grid.row(boundary), grid.row(wanted), result)

  spec stops = grid.row(boundary)
  proof descendants_are_together(self, slot)
  var spans = List<Span>(), position = @positions[slot] + 1
  while position < @positions[slot] + @subtree_sizes[slot] {
    invariant @is_clear_at(stops, slot, position) and @are_runs(:descendant, spans)
    invariant every s in 0..@size() {
      covers(spans, s)
        == (@positions[s] < position and stops.lets_reach(self, slot, :descendant, s))
    }

    descendant = @slots[position]
    proof steps_down(self, stops, slot, position, descendant)
    spans.push(Span.of(descendant))
    if grid.has(wanted, descendant) { return spans }
    position += if grid.has(boundary, descendant) { @subtree_sizes[descendant] } else { 1 }
  }

  spans
}
