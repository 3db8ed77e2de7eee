// Finds a relative that fits but is out of reach, and the boundary node that *blocks* the way.

part of matching

// Takes a demand with a boundary that a node misses. If a relative fits all the same, returns that
// fact, and pushes the question of why the blocker matches the boundary.
inline fn Results.cut_off(
  self,
  question: Question,
  edit waiting: List<Question>,
  edit memo: Memo<Node, Test>?,
) -> Fact<Test>? {
  Question { term, slot, depth, .. } = question
  :has(relation, a, some(boundary)) = @term(term) else panic("only such a demand is asked about")
  relative = try @relative_to_follow(slot, Search { relation, term: a, must_fit: true }, edit memo)

  // Only descendants lie in more than one direction.
  found = if relation is :descendant {
    @highest_between(slot, relative, boundary)
  } else {
    @relative_to_follow(slot, Search { relation, term: boundary, must_fit: true }, edit memo)
  }

  blocker = found else panic("the relative is out of reach")
  waiting.push(Question { term: boundary, slot: blocker, depth: depth + 1 })
  :cut_off(relation, @tree.id_of(relative), @tree.id_of(blocker))
}

// Returns the highest node between a node and its descendant that fits a term.
fn Results.highest_between(self, slot: Size, descendant: Size, term: TermId) -> Size? {
  var highest: Size? = none, below = descendant
  while @tree.shape.parent(below) is some(above) and above > slot {
    if @holds(term, above) { highest = above }
    below = above
  }

  highest
}
