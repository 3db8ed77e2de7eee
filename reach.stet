// Finds the relatives that are within a node's reach. The boundary is given as a row of a grid.

part of shape

// Says that two nodes are siblings in this order, with no boundary node between them.
internal spec fn Shape.are_in_reach(
  self,
  grid: Grid,
  boundary: Int,
  earlier: Int,
  later: Int,
) -> Bool {
  @is_earlier_sibling(earlier, later)
    and every s in earlier + 1..later { not grid.bit(boundary, s) }
}

internal fn Shape.earlier_in_reach(self, slot: Size, grid: Grid, boundary: Size) -> Span {
  proved require @size() <= grid.width()
  claim @is_in_range(result) and result.end == slot
  claim every s in 0..@size() { result.has(s) == @are_in_reach(grid, boundary, s, slot) }

  earlier = @earlier_siblings(slot)
  Span { start: grid.last(boundary, earlier) else earlier.start, end: slot }
}

internal fn Shape.later_in_reach(self, slot: Size, grid: Grid, boundary: Size) -> Span {
  proved require @size() <= grid.width()
  claim @is_in_range(result) and result.start == slot + 1
  claim every s in 0..@size() { result.has(s) == @are_in_reach(grid, boundary, slot, s) }

  later = @later_siblings(slot)
  last = grid.first(boundary, later) else return later
  Span { start: later.start, end: last + 1 }
}

// Does what `relatives` does, for those within reach.
internal fn Shape.relatives_in_reach(
  self,
  slot: Size,
  relation: Relation,
  grid: Grid,
  boundary: Size,
) -> List<Span> {
  require slot < @size()
  proved require @size() <= grid.width()
  claim @are_reached(slot, relation, grid.row(boundary), result)

  proof sibling_reach(self, grid, boundary, slot)
  match relation {
    :ancestor => @ancestors_in_reach(slot, grid, boundary)
    :descendant => @descendants_in_reach(slot, grid, boundary)
    :earlier_sibling => [@earlier_in_reach(slot, grid, boundary)]
    :later_sibling => [@later_in_reach(slot, grid, boundary)]
    :parent | :child | :previous_sibling | :next_sibling => @relatives(slot, relation)
  }
}

// Says that the spans have just the relatives within reach.
internal spec fn Shape.are_reached(
  self,
  slot: Int,
  relation: Relation,
  boundary: Row,
  spans: [Span],
) -> Bool {
  (every span in spans { @is_in_range(span) }) and every s in 0..@size() {
    covers(spans, s) == boundary.lets_reach(self, slot, relation, s)
  }
}

fn Shape.ancestors_in_reach(self, slot: Size, grid: Grid, boundary: Size) -> List<Span> {
  require slot < @size()
  proved require @size() <= grid.width()
  claim @are_reached(slot, :ancestor, grid.row(boundary), result)

  proof reach_goes_up(self, grid.row(boundary), slot)
  var spans = @ancestors_until(slot, ancestor => grid.has(boundary, ancestor))
  spans.reverse()
  spans
}

// Goes level by level, so a level is one span unless boundary nodes leave gaps in it.
fn Shape.descendants_in_reach(self, slot: Size, grid: Grid, boundary: Size) -> List<Span> {
  require slot < @size()
  proved require @size() <= grid.width()
  claim @are_reached(slot, :descendant, grid.row(boundary), result)

  spec stops = grid.row(boundary)
  proof reach_goes_down(self, stops, slot)
  var spans: List<Span> = [@children(Span.of(slot))], done = 0
  while done < spans.size {
    invariant every s in 0..@size() {
      if covers(spans, s) { stops.lets_reach(self, slot, :descendant, s) }
    }

    invariant every s in 0..@size() {
      parent = @parent_of(s)
      if parent == slot or (covers(spans[..done], parent) and not stops.has(parent)) {
        covers(spans, s)
      }
    }

    @add_open_children(spans[done], grid, boundary, edit spans)
    done += 1
  }

  proof all_are_reached(self, stops, slot, spans, @size())
  spans
}

// Adds the children of those parents that aren't boundary nodes.
inline fn Shape.add_open_children(
  self,
  parents: Span,
  grid: Grid,
  boundary: Size,
  edit spans: List<Span>,
) {
  proved require @size() <= grid.width(),
    @is_in_range(parents),
    every span in spans { @is_in_range(span) }
  claim (old spans).is_prefix_of(spans) and every span in spans { @is_in_range(span) }
  claim every s in 0..@size() {
    covers(spans, s) == (covers(old spans, s) or @is_open_child(parents, grid, boundary, s))
  }

  var rest = @children(parents)
  while rest.start < rest.end {
    invariant rest.end == @children(parents).end and rest.start >= @children(parents).start
    invariant every s in 0..@size() {
      covers(spans, s)
        == (covers(old spans, s) or (s < rest.start and @is_open_child(parents, grid, boundary, s)))
    }

    // Starting from a child skips the boundary nodes that are leaves, which leave no gap.
    others = Span { start: @parents[rest.start], end: parents.end }
    stop = grid.first(boundary, others) else {
      spans.push(rest)
      return
    }

    gap = @children(Span.of(stop))
    if rest.start < gap.start { spans.push(Span { start: rest.start, end: gap.start }) }
    rest.start = gap.end
  }
}

// Says that a choice is the nearest relative within reach that's wanted, and is only none if there
// aren't any.
internal spec fn Shape.is_nearest(
  self,
  slot: Int,
  relation: Relation,
  boundary: Row,
  wanted: Row,
  choice: Size?,
) -> Bool {
  (if choice is some(found) {
    boundary.lets_reach(self, slot, relation, found) and wanted.has(found)
  })
    and every s in 0..@size() {
      if boundary.lets_reach(self, slot, relation, s) and wanted.has(s) {
        choice is some(found) and not @is_nearer(relation, s, found)
      }
    }
}

// Returns a sibling, unless it's out of reach, as those beyond it then are too.
internal fn Shape.if_in_reach(
  self,
  slot: Size,
  relation: Relation,
  grid: Grid,
  boundary: Size,
  sibling: Size?,
) -> Size? {
  spec stops = grid.row(boundary)
  proved require @size() <= grid.width(), relation is :earlier_sibling | :later_sibling
  proved require if sibling is some(found) { @is_related(slot, relation, found) }
  claim if result is some(found) {
    sibling == found and stops.lets_reach(self, slot, relation, found)
  }

  claim every s in 0..@size() {
    if sibling is some(found) and stops.lets_reach(self, slot, relation, s) {
      result == sibling or @is_nearer(relation, s, found)
    }
  }

  found = try sibling
  proof sibling_reach(self, grid, boundary, slot)
  between = Span { start: min(slot, found) + 1, end: max(slot, found) }
  if grid.first(boundary, between) is none { found } else { none }
}

// Returns the nearest ancestor within reach that's in the row `wanted`.
internal fn Shape.find_ancestor(
  self,
  slot: Size,
  grid: Grid,
  boundary: Size,
  wanted: Size,
  edit work: Work,
) -> Size? {
  require slot < @size()
  proved require @size() <= grid.width()
  claim @is_nearest(slot, :ancestor, grid.row(boundary), grid.row(wanted), result)

  proof reach_goes_up(self, grid.row(boundary), slot)
  end = try @nearest_ancestor(
    slot,
    ancestor => grid.has(wanted, ancestor) or grid.has(boundary, ancestor),
    edit work,
  )
  if grid.has(wanted, end) { end } else { none }
}

// Returns the first descendant within reach that's in the row `wanted`.
internal fn Shape.find_descendant(
  self,
  slot: Size,
  grid: Grid,
  boundary: Size,
  wanted: Size,
  edit work: Work,
) -> Size? {
  require slot < @size()
  proved require @size() <= grid.width()
  claim @is_nearest(slot, :descendant, grid.row(boundary), grid.row(wanted), result)

  spec stops = grid.row(boundary)
  proof descendants_are_together(self, slot)
  var position = @positions[slot] + 1
  while position < @positions[slot] + @subtree_sizes[slot] {
    // The walk never enters a boundary node, so each node that it comes to is within reach.
    invariant @is_clear_at(stops, slot, position)
    invariant every s in 0..@size() {
      if @positions[s] < position and stops.lets_reach(self, slot, :descendant, s) {
        not grid.bit(wanted, s)
      }
    }

    descendant = @slots[position]
    proof steps_down(self, stops, slot, position, descendant)
    work += 1
    if grid.has(wanted, descendant) { return descendant }
    position += if grid.has(boundary, descendant) { @subtree_sizes[descendant] } else { 1 }
  }

  none
}
