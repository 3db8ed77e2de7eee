// Finds a relative that fits but is out of reach, and the boundary node that *blocks* the way.

part of matching

// Takes a demand with a boundary that a node misses. If a relative fits all the same, returns that
// fact, and pushes the question of why the blocker matches the boundary.
inline fn Results.cut_off(
  self,
  question: Question,
  edit waiting: List<Question>,
  edit memo: Memo<Node, Test>?,
) -> Fact<Test>? {
  claim (memo is none) == (old memo is none)
  claim if @owns(old memo) { @owns(memo) }
  claim if result is some(fact) { not is_in_favor(fact) }
  claim if result is some(fact) and @owns(old memo) and not @fits(question.term, question.slot) {
    @is_true_of(question.term, question.slot, fact)
  }

  claim (old waiting).is_prefix_of(waiting)
  claim every next in waiting[(old waiting).size..] {
    next.depth > question.depth and next.topic == :fit
  }

  Question { term, slot, depth, .. } = question
  :has(relation, a, some(boundary)) = @term(term) else panic("only such a demand is asked about")
  relative = try @relative_to_follow(slot, Search { relation, term: a, must_fit: true }, edit memo)

  // Only descendants lie in more than one direction.
  found = if relation is :descendant {
    @highest_between(slot, relative, boundary, edit memo)
  } else {
    @relative_to_follow(slot, Search { relation, term: boundary, must_fit: true }, edit memo)
  }

  blocker = found else panic("the relative is out of reach")
  prove if @owns(old memo) and not @fits(term, slot) {
    @is_blocker(slot, relation, boundary, relative, blocker)
  } by {
    fits_by_its_parts(self, term, slot)
    nearest_blocks(self, slot, relation, boundary, relative, blocker)
  }

  waiting.push(Question { term: boundary, slot: blocker, depth: depth + 1 })
  :cut_off(relation, @tree.id_of(relative), @tree.id_of(blocker))
}

// Says that of the boundary nodes between a node and its relative, this one is nearest to the node.
spec fn Results.is_blocker(
  self,
  slot: Int,
  relation: Relation,
  boundary: TermId,
  relative: Int,
  blocker: Int,
) -> Bool {
  @tree.shape.is_between(slot, relation, relative, blocker)
    and @fits(boundary, blocker)
    and @reaches(slot, relation, boundary, blocker)
}

// A walk up from a descendant, which has got as far as `top`. It lists the nodes on the way that
// fit a term, from the lowest. Unlike those in ancestors.stet, it can be stopped and taken up
// again.
data Climb { top: Size, found: List<Size> = [] }

// Returns the highest node between a node and its descendant that fits a term.
inline fn Results.highest_between(
  self,
  slot: Size,
  descendant: Size,
  term: TermId,
  edit memo: Memo<Node, Test>?,
) -> Size? {
  claim (memo is none) == (old memo is none)
  claim if @owns(old memo) { @owns(memo) and @is_highest(slot, descendant, term, result) }
  claim if @owns(old memo) { (result else -1) == @the_highest(slot, descendant, term) } by {
    one_is_highest(self, slot, descendant, term, result)
  }

  if edit memo is some(known) { return known.highest_between(slot, descendant, term) }
  var climb = Climb { top: descendant }
  @climb_to(slot, descendant, term, edit climb)
}

// Takes a climb on until it's just below an ancestor, unless it's been there already. Returns the
// highest node that it has found below that one.
fn Results.climb_to(self, slot: Size, descendant: Size, term: TermId, edit climb: Climb) -> Size? {
  proved require @is_climb(descendant, term, climb)
  claim @is_climb(descendant, term, climb) and @is_highest(slot, descendant, term, result)

  while @tree.shape.parent(climb.top) is some(above) and above > slot {
    proof climbs_miss_nothing(@tree.shape, climb.top, descendant)
    if @holds(term, above) { climb.found.push(above) }
    climb.top = above
  }

  proof climbs_miss_nothing(@tree.shape, climb.top, descendant)
  climb.found[..climb.found.partition_point(each => each > slot)].last()
}
