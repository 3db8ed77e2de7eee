// Shares the searches for relatives among questions about many nodes.

part of matching

// What the searches in one call have found so far. It's filled as they need it, so a few nodes and
// a long selector don't cost a table of the whole tree for each term.
type Memo<Node, Test: Key + Copy + Owned> {
  results: read Results<Node, Test>,
  findings: Map<Search, Findings> = Map(),
  // The running totals of each row that a rank has been counted in.
  totals: Map<StepId, List<Size>> = Map(),
  // By the descendant that's cut off, and the boundary.
  climbs: Map<(Size, TermId), Climb> = Map(),
}
  claim every search, found in @findings { @results.are_closest(search, found.choices) }
  claim every row, totals in @totals { @results.grid.has_totals(row, totals) }
  claim every (descendant, term), climb in @climbs { @results.is_climb(descendant, term, climb) }
  claim every method { identical(@results, old @results) }

// What one search has found from different nodes.
data Findings {
  // By slot.
  choices: Map<Size, Size?> = Map(),
  // How many relatives the plain searches have had between them.
  searched: Int = 0,
}

spec fn Results.are_closest(self, search: Search, choices: Map<Size, Size?>) -> Bool {
  every slot, choice in choices { @is_closest(slot, search, choice) }
}

// Says that a memo, if there is one, is for these results.
spec fn Results.owns(self, memo: Memo<Node, Test>?) -> Bool {
  if memo is some(known) { identical(known.results, self) } else { true }
}

// One node has nothing to share, and is faster without a memo.
fn Results.memo_for(self, nodes: [NodeId]) -> Memo<Node, Test>? {
  from self

  if nodes.size > 1 { Memo { results: self } } else { none }
}

// Returns what `closest` does, by way of the memo if there is one.
inline fn Results.relative_to_follow(
  self,
  slot: Size,
  search: Search,
  edit memo: Memo<Node, Test>?,
) -> Size? {
  claim (memo is none) == (old memo is none)
  claim if @owns(old memo) { @owns(memo) and @is_closest(slot, search, result) }
  claim if @owns(old memo) { (result else -1) == @the_closest(slot, search) } by {
    one_is_closest(self, slot, search, result)
  }

  claim if @owns(old memo) and result is some(found) {
    @fits(search.term, found) == @has_fitting(slot, search.relation, search.term, search.boundary)
  }

  claim if @owns(old memo) and result is none and not search.must_fit {
    every other in 0..@tree.size() { not @tree.shape.is_related(slot, search.relation, other) }
  } by {
    none_is_closest(self, slot, search)
  }

  edit known = memo else return @closest(slot, search)
  known.closest(slot, search)
}

// A plain search takes thousands of relatives through a term at once, and one by landmarks only
// dozens, which is slow for a long term. So searches are plain until they've been over the tree
// this many times.
const plain_rounds = 8

// Returns what `closest` does.
fn Memo.closest(edit self, slot: Size, search: Search) -> Size? {
  require slot < @results.tree.size()
  claim @results.is_closest(slot, search, result)

  results = @results
  edit found = @findings.get_or_insert_by(search, () => Findings {})
  if found.choices.get(slot) is some(choice) { return choice }
  if found.searched >= plain_rounds * results.tree.size() {
    return results.closest_by_landmarks(slot, search, edit found.choices)
  }

  // A search among siblings may look past their boundary.
  is_sideways = search.relation is :earlier_sibling | :later_sibling
  counted = if is_sideways { Search { ..search, boundary: none } } else { search }
  found.searched += results.candidates(slot, counted).sum(span => span.end - span.start)
  choice = results.closest(slot, search)
  found.choices[slot] = choice
  choice
}

// Only looks as far as the node's landmarks, and beyond each of those takes the relative that's
// closest for the landmark.
fn Results.closest_by_landmarks(
  self,
  slot: Size,
  search: Search,
  edit choices: Map<Size, Size?>,
) -> Size? {
  require slot < @tree.size()
  proved require @are_closest(search, choices)
  claim @are_closest(search, choices) and @is_closest(slot, search, result)

  Search { relation, term, .. } = search
  shape = @tree.shape
  boundary = search.boundary.map(b => @row(b)) else nowhere

  // Landmarks can lead to others for the whole length of a tree, which is too far to recurse.
  var waiting: List<Size> = [slot]
  while waiting.pop() is some(next) {
    invariant @are_closest(search, choices)

    if choices.has(next) { continue }
    Split { near, landmarks } = shape.split(next, relation, @grid, boundary)
    proof reach_by_row(self, relation, search.boundary, boundary)

    // Nothing beyond a relative that fits can beat it.
    fitting = @nearest_among(near, relation, @row(term))
    spec near_spans = near
    var shortlist = take near, unknown = List<Size>()
    for done, landmark in landmarks {
      invariant every s in 0..@tree.size() {
        (if covers(near_spans, s) { covers(shortlist, s) })
          and if covers(shortlist, s) { @reaches(next, relation, search.boundary, s) }
      }

      // For each landmark so far, the shortlist has a relative that none beyond it can beat.
      invariant if unknown.is_empty() {
        every passed in landmarks[..done] {
          any rival in 0..@tree.size() {
            covers(shortlist, rival) and every s in 0..@tree.size() {
              if @is_candidate(passed, search, s) { not @is_closer(relation, term, s, rival) }
            }
          }
        }
      }

      proof landmark_is_nearer(@tree.shape, relation, landmark)
      if fitting is some(found)
          and shape.tie_break(relation, found) <= shape.tie_break(relation, landmark) {
        continue
      }

      match choices.get(landmark) {
        some(closest) => {
          // The proof is slow and unsteady without these two steps.
          prove @is_closest(landmark, search, closest)
          beyond = closest else continue
          shortlist.push(Span.of(beyond))
          prove beyond < shape.size() and covers(shortlist, beyond)  // It's the rival.
        }
        none => unknown.push(landmark)
      }
    }

    if unknown.is_empty() {
      choices[next] = @closest_among(shortlist, search)
    } else {
      waiting.push(next)
      waiting.append(unknown)
    }
  }

  choices.get(slot) else panic("a node waits until it has an answer")
}

// The nodes that are cut off from one descendant share a climb. Every node on its way has that
// descendant as the first that fits, so no two climbs for one demand go through the same node.
fn Memo.highest_between(edit self, slot: Size, descendant: Size, term: TermId) -> Size? {
  claim @results.is_highest(slot, descendant, term, result)

  edit climb = @climbs.get_or_insert((descendant, term), Climb { top: descendant })
  @results.climb_to(slot, descendant, term, edit climb)
}

// Returns how many of a span's slots have their bit set in a row.
fn Memo.count(edit self, row: StepId, span: Span) -> Size {
  require span.start <= span.end <= @results.tree.size()
  claim result == @results.grid.bit_count(row, span.start, span.end)

  grid = @results.grid
  totals = @totals.get_or_insert_by(row, () => grid.running_totals(row))
  grid.count_before(row, span.end, totals) - grid.count_before(row, span.start, totals)
}

// Does what `closest` does, for just some relatives.
fn Results.closest_among(self, spans: [Span], search: Search) -> Size? {
  proved require @tree.shape.are_runs(search.relation, spans)
  claim @is_best(
    search.relation,
    search.term,
    result,
    other => covers(spans, other) and @allows(search, other),
  )

  Search { relation, term, must_fit, .. } = search
  if @nearest_among(spans, relation, @row(term)) is some(relative) { return relative }
  if must_fit { return none }
  if not @can_be_partly_met(term) { return @nearest_among(spans, relation, always) }
  @closest_miss(spans.sorted_by(span => span.start), relation, term)
}

// Does what `nearest` does, for just some relatives.
fn Results.nearest_among(self, spans: [Span], relation: Relation, row: StepId) -> Size? {
  proved require @tree.shape.are_runs(relation, spans)
  claim if result is some(found) { covers(spans, found) and @grid.bit(row, found) }
  claim every s in 0..@tree.size() {
    if covers(spans, s) and @grid.bit(row, s) {
      result is some(found) and not @tree.shape.is_nearer(relation, s, found)
    }
  }

  shape = @tree.shape
  var nearest: Size? = none
  for span in spans {
    in_span = if relation.looks_back() { @grid.last(row, span) } else { @grid.first(row, span) }
    found = in_span else continue
    if nearest is some(best)
        and shape.tie_break(relation, best) < shape.tie_break(relation, found) {
      continue
    }

    nearest = found
  }

  nearest
}
