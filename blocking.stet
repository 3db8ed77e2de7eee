// Finds a relative that fits but is out of reach, and the boundary node that *blocks* the way.

part of matching

// Takes a demand with a boundary that a node misses. If a relative fits all the same, returns that
// fact, and pushes the question of why the blocker matches the boundary.
inline fn Results.cut_off(
  self,
  question: Question,
  edit waiting: List<Question>,
  edit memo: Memo<Node, Test>?,
) -> Fact<Test>? {
  Question { term, slot, depth, .. } = question
  :has(relation, a, some(boundary)) = @term(term) else panic("only such a demand is asked about")
  relative = try @relative_to_follow(slot, Search { relation, term: a, must_fit: true }, edit memo)

  // Only descendants lie in more than one direction.
  found = if relation is :descendant {
    @highest_between(slot, relative, boundary, edit memo)
  } else {
    @relative_to_follow(slot, Search { relation, term: boundary, must_fit: true }, edit memo)
  }

  blocker = found else panic("the relative is out of reach")
  waiting.push(Question { term: boundary, slot: blocker, depth: depth + 1 })
  :cut_off(relation, @tree.id_of(relative), @tree.id_of(blocker))
}

// A walk up from a descendant, which has got as far as `top`. It lists the nodes on the way that
// fit a term, from the lowest.
data Climb { top: Size, found: List<Size> = [] }

// Returns the highest node between a node and its descendant that fits a term.
inline fn Results.highest_between(
  self,
  slot: Size,
  descendant: Size,
  term: TermId,
  edit memo: Memo<Node, Test>?,
) -> Size? {
  if edit memo is some(known) { return known.highest_between(slot, descendant, term) }
  var climb = Climb { top: descendant }
  @climb_to(slot, term, edit climb)
}

// Takes a climb on until it's just below an ancestor, unless it's been there already. Returns the
// highest node that it has found below that one.
fn Results.climb_to(self, slot: Size, term: TermId, edit climb: Climb) -> Size? {
  while @tree.shape.parent(climb.top) is some(above) and above > slot {
    if @holds(term, above) { climb.found.push(above) }
    climb.top = above
  }

  climb.found[..climb.found.partition_point(each => each > slot)].last()
}
