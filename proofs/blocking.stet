// Why the node that's said to block the way does.

part of matching

// A climb lists just the ancestors up to its top that fit the term, from the lowest.
spec fn Results.is_climb(self, descendant: Int, term: Int, climb: Climb) -> Bool {
  @tree.shape.is_within(climb.top, descendant)
    and (every j in 0..climb.found.size {
      every i in 0..j { climb.found[i] > climb.found[j] }
    })
    and (every s in climb.found { s >= climb.top and @is_fitting_ancestor(descendant, term, s) })
    and every s in climb.top..@tree.size() {
      if @is_fitting_ancestor(descendant, term, s) { climb.found.has(s) }
    }
}

spec fn Results.is_fitting_ancestor(self, descendant: Int, term: Int, slot: Int) -> Bool {
  @tree.shape.is_ancestor(slot, descendant) and @fits(term, slot)
}

// The ancestors that are below a node have higher slots than it does.
spec fn Results.is_highest(self, slot: Int, descendant: Int, term: Int, choice: Size?) -> Bool {
  (if choice is some(best) { best > slot and @is_fitting_ancestor(descendant, term, best) })
    and every s in 0..@tree.size() {
      if s > slot and @is_fitting_ancestor(descendant, term, s) {
        choice is some(best) and best <= s
      }
    }
}

// Returns the slot of the one node that's highest, or -1 if there's none.
spec fn Results.the_highest(self, slot: Int, descendant: Int, term: Int) -> Int {
  opaque

  range_list(0, @tree.size())
      .find_where(s => s > slot and @is_fitting_ancestor(descendant, term, s))
    else -1
}

proof fn one_is_highest<Node, Test: Key + Copy + Owned>(
  results: Results<Node, Test>,
  slot: Size,
  descendant: Size,
  term: TermId,
  choice: Size?,
) {
  require results.is_highest(slot, descendant, term, choice)
  claim (choice else -1) == results.the_highest(slot, descendant, term)

  prove if choice is some(best) { range_list(0, results.tree.size())[best] == best }
}

// If a relative is out of reach, the nearest boundary node in its direction is what blocks it.
proof fn nearest_blocks<Node, Test: Key + Copy + Owned>(
  results: Results<Node, Test>,
  slot: Size,
  relation: Relation,
  boundary: TermId,
  relative: Size,
  blocker: Size,
) {
  spec shape = results.tree.shape

  require shape.is_related(slot, relation, relative),
    not results.reaches(slot, relation, boundary, relative)
  require if relation == :descendant {
    results.is_highest(slot, relative, boundary, blocker)
  } else {
    results.is_closest(slot, Search { relation, term: boundary, must_fit: true }, blocker)
  }

  claim results.is_blocker(slot, relation, boundary, relative, blocker)

  if relation != :descendant {
    ancestors_are_in_line(shape, relative, blocker, slot)
    prove every middle in 0..shape.size() {
      if shape.is_related(slot, relation, middle) and results.fits(boundary, middle) {
        not shape.is_nearer(relation, middle, blocker)
      }
    }
  }
}
