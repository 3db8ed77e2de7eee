// Splits a node's relatives at *landmarks*, so that many nodes can share the search beyond them.

part of shape

// A node's relatives are the near ones, and the same kind of relatives of each landmark. The
// landmarks are among the near ones.
internal data Split { near: List<Span>, landmarks: List<Size> = [] }

internal spec fn Shape.is_split(self, slot: Int, relation: Relation, split: Split) -> Bool {
  @are_runs(relation, split.near)
    and (every landmark in split.landmarks { landmark < @size() and covers(split.near, landmark) })
    and every s in 0..@size() { @is_related(slot, relation, s) == @is_in(split, relation, s) }
}

// Says that a tie within a span goes to one of its ends. So each descendant has a span to itself.
internal spec fn Shape.are_runs(self, relation: Relation, spans: [Span]) -> Bool {
  every span in spans {
    @fits(span) and if relation is :descendant { span.end == span.start + 1 }
  }
}

spec fn Shape.is_in(self, split: Split, relation: Relation, slot: Int) -> Bool {
  covers(split.near, slot)
    or any landmark in split.landmarks { @is_related(landmark, relation, slot) }
}

// Closer landmarks make each search shorter, and leave more to remember.
const spacing = 32

// Siblings are searched a word at a time, so theirs can be further apart.
const sibling_spacing = 256

internal fn Shape.split(self, slot: Size, relation: Relation) -> Split {
  require slot < @size()
  claim @is_split(slot, relation, result)

  match relation {
    :ancestor => return @split_ancestors(slot)
    :descendant => return @split_descendants(slot)
    :earlier_sibling => {
      landmark = (slot - 1).floor_div(sibling_spacing) * sibling_spacing
      if landmark >= @siblings(slot).start {
        return Split { near: [Span { start: landmark, end: slot }], landmarks: [landmark] }
      }
    }
    :later_sibling => {
      landmark = (slot / sibling_spacing + 1) * sibling_spacing
      if landmark < @siblings(slot).end {
        return Split { near: [Span { start: slot + 1, end: landmark + 1 }], landmarks: [landmark] }
      }
    }
    :parent | :child | :previous_sibling | :next_sibling => {}
  }

  Split { near: @relatives(slot, relation) }
}

// The landmark is the nearest ancestor whose depth is a multiple of the spacing.
fn Shape.split_ancestors(self, slot: Size) -> Split {
  require slot < @size()
  claim @is_split(slot, :ancestor, result)

  depth = @level_starts.partition_point(start => start <= slot) - 1
  var near = List<Span>(), below = slot
  while @parent(below) is some(ancestor) {
    invariant every s in 0..@size() {
      (covers(near, s) or @is_ancestor(s, below)) == @is_ancestor(s, slot)
    }

    near.push(Span.of(ancestor))
    if (depth - near.size) % spacing == 0 { return Split { near, landmarks: [ancestor] } }
    below = ancestor
  }

  Split { near }
}

// The landmarks are the highest descendants that are in a lower size class than the node, apart
// from the lowest. Subtrees grow at each step up, so a node is only near for the ancestors in two
// classes. That's at most twice the spacing, however many near relatives one of them has.
fn Shape.split_descendants(self, slot: Size) -> Split {
  require slot < @size()
  claim @is_split(slot, :descendant, result)

  proof descendants_are_together(self, slot)
  var split = Split { near: [] }, position = @positions[slot] + 1
  while position < @positions[slot] + @subtree_sizes[slot] {
    invariant @positions[slot] < position <= @end_of(slot)
    invariant every s in 0..@size() {
      @is_in(split, :descendant, s) == (@positions[slot] < @positions[s] < position)
    }

    descendant = @slots[position]
    proof descendants_are_together(self, descendant)
    proof subtree_is_inside(self, slot, descendant)
    split.near.push(Span.of(descendant))
    if 0 < @size_class(descendant) < @size_class(slot) {
      split.landmarks.push(descendant)
      position += @subtree_sizes[descendant]
    } else {
      position += 1
    }
  }

  split
}

fn Shape.size_class(self, slot: Size) -> Size { @subtree_sizes[slot] / spacing }
