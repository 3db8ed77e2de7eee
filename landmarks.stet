// Splits a node's relatives at *landmarks*, so that many nodes can share the search beyond them.

part of shape

// The relatives within a node's reach are the near ones, and those of the same kind within each
// landmark's reach. The landmarks are among the near ones.
internal data Split { near: List<Span>, landmarks: List<Size> = [] }

internal spec fn Shape.is_split(
  self,
  slot: Int,
  relation: Relation,
  boundary: Row,
  split: Split,
) -> Bool {
  @are_runs(relation, split.near)
    and (every landmark in split.landmarks { landmark < @size() and covers(split.near, landmark) })
    and every s in 0..@size() {
      boundary.lets_reach(self, slot, relation, s) == @is_in(split, relation, boundary, s)
    }
}

// Says that a tie within a span goes to one of its ends. So each descendant has a span to itself.
internal spec fn Shape.are_runs(self, relation: Relation, spans: [Span]) -> Bool {
  every span in spans {
    @is_in_range(span) and if relation is :descendant { span.end == span.start + 1 }
  }
}

spec fn Shape.is_in(self, split: Split, relation: Relation, boundary: Row, slot: Int) -> Bool {
  covers(split.near, slot)
    or any landmark in split.landmarks { boundary.lets_reach(self, landmark, relation, slot) }
}

// Closer landmarks make each search shorter, and leave more to remember.
const spacing = 32

// Siblings are searched a word at a time, so theirs can be further apart.
const sibling_spacing = 256

internal fn Shape.split(self, slot: Size, relation: Relation, grid: Grid, boundary: Size) -> Split {
  require slot < @size()
  proved require @size() <= grid.width()
  claim @is_split(slot, relation, grid.row(boundary), result)

  proof sibling_reach(self, grid, boundary, slot)
  match relation {
    :ancestor => @split_ancestors(slot, grid, boundary)
    :descendant => @split_descendants(slot, grid, boundary)
    :earlier_sibling => {
      landmark = (slot - 1).floor_div(sibling_spacing) * sibling_spacing
      if landmark >= @siblings(slot).start {
        proof sibling_reach(self, grid, boundary, landmark)
        near = Span { start: landmark, end: slot }
        if grid.first(boundary, near) is none {
          return Split { near: [near], landmarks: [landmark] }
        }
      }

      Split { near: [@earlier_in_reach(slot, grid, boundary)] }
    }
    :later_sibling => {
      landmark = (slot / sibling_spacing + 1) * sibling_spacing
      if landmark < @siblings(slot).end {
        near = Span { start: slot + 1, end: landmark + 1 }
        if grid.first(boundary, near) is none {
          return Split { near: [near], landmarks: [landmark] }
        }
      }

      Split { near: [@later_in_reach(slot, grid, boundary)] }
    }
    :parent | :child | :previous_sibling | :next_sibling => Split {
      near: @relatives(slot, relation),
    }
  }
}

// Returns how many spans a split may have.
internal fn Shape.most_near(self, slot: Size, relation: Relation) -> Size {
  match relation {
    :ancestor => spacing
    :descendant => @subtree_sizes[slot] - 1
    else => 1
  }
}

// The landmark is the nearest ancestor whose depth is a multiple of the spacing.
fn Shape.split_ancestors(self, slot: Size, grid: Grid, boundary: Size) -> Split {
  require slot < @size()
  proved require @size() <= grid.width()
  claim @is_split(slot, :ancestor, grid.row(boundary), result)

  depth = @level_starts.partition_point(start => start <= slot) - 1
  landmark_depth = max(depth - 1, 0) / spacing * spacing
  level_end = @level_starts[landmark_depth + 1]
  near = @ancestors_until(slot, ancestor => ancestor < level_end or grid.has(boundary, ancestor))
  top = near.last()?.start else return Split { near }
  proof reach_is_passed_up(self, grid.row(boundary), slot, top)
  if grid.has(boundary, top) { Split { near } } else { Split { near, landmarks: [top] } }
}

// The landmarks are the highest descendants that are in a lower size class than the node, apart
// from the lowest. Subtrees grow at each step up, so a node is only near for the ancestors in two
// classes. That's at most twice the spacing, however many near relatives one of them has.
fn Shape.split_descendants(self, slot: Size, grid: Grid, boundary: Size) -> Split {
  require slot < @size()
  proved require @size() <= grid.width()
  claim @is_split(slot, :descendant, grid.row(boundary), result)

  proof descendants_are_together(self, slot)
  var split = Split { near: [] }, position = @positions[slot] + 1
  while position < @positions[slot] + @subtree_sizes[slot] {
    // The walk never enters a boundary node, so each node that it comes to is within reach.
    invariant @is_clear_at(grid.row(boundary), slot, position)
    invariant every s in 0..@size() {
      @is_in(split, :descendant, grid.row(boundary), s)
        == (@positions[s] < position and grid.row(boundary).lets_reach(self, slot, :descendant, s))
    }

    descendant = @slots[position]
    proof steps_down(self, grid.row(boundary), slot, position, descendant)
    split.near.push(Span.of(descendant))
    if grid.has(boundary, descendant) {
      position += @subtree_sizes[descendant]
    } else if 0 < @size_class(descendant) < @size_class(slot) {
      split.landmarks.push(descendant)
      position += @subtree_sizes[descendant]
    } else {
      position += 1
    }
  }

  split
}

fn Shape.size_class(self, slot: Size) -> Size { @subtree_sizes[slot] / spacing }
