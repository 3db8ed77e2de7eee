// The search for the relative that a witness or an explanation follows. Every search starts at
// `relative_to_follow`. A *plain* one looks through all the relatives that it has to, and
// sharing.stet says when one goes by landmarks instead.

part of matching

// Asks for such a relative that fits a term, or else the one that comes closest. With `must_fit`,
// those that miss aren't compared, which for a long term is most of the work.
data Search { relation: Relation, term: TermId, boundary: TermId? = none, must_fit: Bool = false }

spec fn Results.is_candidate(self, slot: Int, search: Search, other: Int) -> Bool {
  @reaches(slot, search.relation, search.boundary, other) and @allows(search, other)
}

spec fn Results.allows(self, search: Search, other: Int) -> Bool {
  not search.must_fit or @fits(search.term, other)
}

// Says whether `other` is such a relative of a node, and is within reach.
spec fn Results.reaches(
  self,
  slot: Int,
  relation: Relation,
  boundary: TermId?,
  other: Int,
) -> Bool {
  match boundary {
    some(b) => @nodes(b).lets_reach(@tree.shape, slot, relation, other)
    none => @tree.shape.is_related(slot, relation, other)
  }
}

// Says whether such a relative within reach fits a term.
spec fn Results.has_fitting(
  self,
  slot: Int,
  relation: Relation,
  term: Int,
  boundary: TermId?,
) -> Bool {
  match boundary {
    some(b) => @nodes(term).has_reachable(@tree.shape, slot, relation, @nodes(b))
    none => @nodes(term).has_relative(@tree.shape, slot, relation)
  }
}

// Says that `a` is a better choice than `b`.
spec fn Results.is_closer(self, relation: Relation, term: Int, a: Int, b: Int) -> Bool {
  if @fits(term, a) != @fits(term, b) { return @fits(term, a) }
  if @fits(term, a) or @score(term, a) == @score(term, b) {
    @tree.shape.is_nearer(relation, a, b)
  } else {
    @score(term, a) > @score(term, b)
  }
}

spec fn Results.is_closest(self, slot: Int, search: Search, choice: Size?) -> Bool {
  @is_best(search.relation, search.term, choice, other => @is_candidate(slot, search, other))
}

// Takes a choice for each of some nodes, by slot.
spec fn Results.are_closest(self, search: Search, choices: Map<Size, Size?>) -> Bool {
  every slot, choice in choices { @is_closest(slot, search, choice) }
}

// Says that a choice is the best of the candidates, and is only none if there aren't any.
spec fn Results.is_best(
  self,
  relation: Relation,
  term: Int,
  choice: Size?,
  is_candidate: fn(Int) -> Bool,
) -> Bool {
  (if choice is some(best) { best < @tree.size() and is_candidate(best) })
    and every other in 0..@tree.size() {
      if is_candidate(other) {
        choice is some(best) and not @is_closer(relation, term, other, best)
      }
    }
}

// Returns what `closest` does, by way of the memo if there is one.
inline fn Results.relative_to_follow(
  self,
  slot: Size,
  search: Search,
  edit memo: Memo<Node, Test>?,
) -> Size? {
  claim (memo is none) == (old memo is none)
  claim if @owns(old memo) { @owns(memo) and @is_closest(slot, search, result) }
  claim if @owns(old memo) { (result else -1) == @the_closest(slot, search) } by {
    one_is_closest(self, slot, search, result)
  }

  claim if @owns(old memo) and result is some(found) {
    @fits(search.term, found) == @has_fitting(slot, search.relation, search.term, search.boundary)
  }

  claim if @owns(old memo) and result is none and not search.must_fit {
    every other in 0..@tree.size() { not @tree.shape.is_related(slot, search.relation, other) }
  } by {
    none_is_closest(self, slot, search)
  }

  if edit memo is some(known) { return known.closest(slot, search) }
  var work = 0
  @closest(slot, search, edit work)
}

// Returns a relative within reach that fits, or else the one that comes closest.
fn Results.closest(self, slot: Size, search: Search, edit work: Work) -> Size? {
  require slot < @tree.size()
  claim @is_closest(slot, search, result)

  Search { relation, term, must_fit, .. } = search
  boundary = @boundary_row(search)
  fitting = @nearest_in_reach(slot, relation, boundary, @row(term), edit work)
  if fitting is not none or must_fit { return fitting }
  if not @can_be_partly_met(term) {
    return @nearest_in_reach(slot, relation, boundary, always, edit work)
  }

  @closest_miss(@candidates(slot, relation, boundary), relation, term, edit work)
}

// Returns the row of the nodes that a search can't go past. From here on, every kind of search has
// such a row, which is `nowhere` if there's no boundary.
fn Results.boundary_row(self, search: Search) -> StepId {
  claim every slot in 0..@tree.size() {
    every other in 0..@tree.size() {
      @grid.row(result).lets_reach(@tree.shape, slot, search.relation, other)
        == @reaches(slot, search.relation, search.boundary, other)
    }
  }

  if search.boundary is some(b) { @row(b) } else { nowhere }
}

// Returns the nearest such relative that has its bit set in a row.
fn Results.nearest(self, slot: Size, relation: Relation, row: StepId, edit work: Work) -> Size? {
  require slot < @tree.size()
  claim if result is some(found) {
    @tree.shape.is_related(slot, relation, found) and @grid.bit(row, found)
  }

  claim (result is not none) == @grid.row(row).has_relative(@tree.shape, slot, relation)
  claim every s in 0..@tree.size() {
    if @tree.shape.is_related(slot, relation, s) and @grid.bit(row, s) {
      result is some(found) and not @tree.shape.is_nearer(relation, s, found)
    }
  }

  shape = @tree.shape
  match relation {
    :parent => @grid.first(row, Span.of(try shape.parent(slot)))
    :ancestor => shape.nearest_ancestor(slot, ancestor => @grid.has(row, ancestor), edit work)
    :child => @scan(shape.children(Span.of(slot)), relation, row, edit work)
    :descendant => {
      descendants = shape.descendants(slot)
      at = descendants.find_where(descendant => @grid.has(row, descendant))
      work += at else descendants.size
      descendants[try at]
    }
    :previous_sibling => @grid.first(row, shape.earlier_siblings(slot).last_slot())
    :next_sibling => @grid.first(row, shape.later_siblings(slot).first_slot())
    :earlier_sibling => @scan(shape.earlier_siblings(slot), relation, row, edit work)
    :later_sibling => @scan(shape.later_siblings(slot), relation, row, edit work)
  }
}

// Does the same for relatives that are side by side.
inline fn Results.scan(
  self,
  span: Span,
  relation: Relation,
  row: StepId,
  edit work: Work,
) -> Size? {
  proved require @tree.shape.is_in_range(span)

  if relation.looks_back() {
    found = @grid.last(row, span)
    work += (span.end - (found else span.start)) / 64
    found
  } else {
    found = @grid.first(row, span)
    work += ((found else span.end) - span.start) / 64
    found
  }
}

// Does what `nearest` does, for the relatives within reach.
fn Results.nearest_in_reach(
  self,
  slot: Size,
  relation: Relation,
  boundary: StepId,
  row: StepId,
  edit work: Work,
) -> Size? {
  require slot < @tree.size()
  claim @tree.shape.is_nearest(slot, relation, @grid.row(boundary), @grid.row(row), result)

  // The rest would give the same answer, but reads a second row as it goes.
  if boundary == nowhere { return @nearest(slot, relation, row, edit work) }
  match relation {
    :ancestor => @tree.shape.find_ancestor(slot, @grid, boundary, row, edit work)
    :descendant => @tree.shape.find_descendant(slot, @grid, boundary, row, edit work)
    :earlier_sibling | :later_sibling => {
      // The sibling is looked for first, since it may be much nearer than any boundary node.
      found = @nearest(slot, relation, row, edit work)
      @tree.shape.if_in_reach(slot, relation, @grid, boundary, found)
    }
    :parent | :child | :previous_sibling | :next_sibling => @nearest(slot, relation, row, edit work)
  }
}

// Returns the relatives within reach, in order of their slots.
fn Results.candidates(self, slot: Size, relation: Relation, boundary: StepId) -> List<Span> {
  claim @tree.shape.are_reached(slot, relation, @grid.row(boundary), result)

  // This too only saves reading an empty row.
  if boundary == nowhere { return @tree.shape.relatives(slot, relation) }
  @tree.shape.relatives_in_reach(slot, relation, @grid, boundary)
}

type Outcome = closest(Size?) | waits_for(List<Size>)

// Does what `closest` does, but only looks as far as the node's landmarks. Beyond each of those it
// takes the relative that's known to be closest for the landmark, or else says which it waits for.
fn Results.closest_by_landmarks(
  self,
  slot: Size,
  search: Search,
  known: Map<Size, Size?>,
) -> (Outcome, SplitCost) {
  require slot < @tree.size()
  proved require @are_closest(search, known)
  claim if result.0 is :closest(choice) { @is_closest(slot, search, choice) }

  Search { relation, term, .. } = search
  shape = @tree.shape
  Split { near, landmarks } = shape.split(slot, relation, @grid, @boundary_row(search))

  // Nothing beyond a relative that fits can beat it.
  var work = split_work + near.size * span_work
  fitting = @nearest_among(near, relation, @row(term), edit work)
  span_count = near.size
  spec near_spans = near
  var shortlist = take near, unknown = List<Size>()
  for done, landmark in landmarks {
    invariant every s in 0..@tree.size() {
      (if covers(near_spans, s) { covers(shortlist, s) })
        and if covers(shortlist, s) { @reaches(slot, relation, search.boundary, s) }
    }

    // For each landmark so far, the shortlist has a relative that none beyond it can beat.
    invariant if unknown.is_empty() {
      every passed in landmarks[..done] {
        any rival in 0..@tree.size() {
          covers(shortlist, rival) and every s in 0..@tree.size() {
            if @is_candidate(passed, search, s) { not @is_closer(relation, term, s, rival) }
          }
        }
      }
    }

    proof landmark_is_nearer(@tree.shape, relation, landmark)
    if fitting is some(best)
        and shape.tie_break(relation, best) <= shape.tie_break(relation, landmark) {
      continue
    }

    match known.get(landmark) {
      some(closest) => {
        // The proof is slow and unsteady without these two steps.
        prove @is_closest(landmark, search, closest)
        beyond = closest else continue
        shortlist.push(Span.of(beyond))
        prove beyond < shape.size() and covers(shortlist, beyond)  // It's the rival.
      }
      none => unknown.push(landmark)
    }
  }

  outcome: Outcome = if unknown.is_empty() {
    choice = @closest_among(shortlist, search, edit work)
    proof best_of_shortlist(self, slot, search, shortlist, choice)
    :closest(choice)
  } else {
    :waits_for(unknown)
  }

  (outcome, SplitCost { work, span_count, has_near_fit: fitting is not none })
}

// Does what `closest` does, for just some relatives.
fn Results.closest_among(self, spans: [Span], search: Search, edit work: Work) -> Size? {
  proved require @tree.shape.are_runs(search.relation, spans)
  claim @is_best(
    search.relation,
    search.term,
    result,
    other => covers(spans, other) and @allows(search, other),
  )

  Search { relation, term, must_fit, .. } = search
  if @nearest_among(spans, relation, @row(term), edit work) is some(relative) { return relative }
  if must_fit { return none }
  if not @can_be_partly_met(term) { return @nearest_among(spans, relation, always, edit work) }
  @closest_miss(spans.sorted_by(span => span.start), relation, term, edit work)
}

// Does what `nearest` does, for just some relatives.
fn Results.nearest_among(
  self,
  spans: [Span],
  relation: Relation,
  row: StepId,
  edit work: Work,
) -> Size? {
  proved require @tree.shape.are_runs(relation, spans)
  claim if result is some(found) { covers(spans, found) and @grid.bit(row, found) }
  claim every s in 0..@tree.size() {
    if covers(spans, s) and @grid.bit(row, s) {
      result is some(found) and not @tree.shape.is_nearer(relation, s, found)
    }
  }

  shape = @tree.shape
  var nearest: Size? = none
  work += spans.size * span_work
  for span in spans {
    found = @scan(span, relation, row, edit work) else continue
    if nearest is some(best)
        and shape.tie_break(relation, best) < shape.tie_break(relation, found) {
      continue
    }

    nearest = found
  }

  nearest
}
